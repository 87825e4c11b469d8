import random
import ../test/calm_day { on_time }
import ./samples { tour, traveler }
import ./schedule { Aircraft }
import ./travelers { Traveler }
import ./weather { Closure, Weather }

fn party(size: Size, from: Airport, to: Airport) -> List<Traveler> {
  List.filled(size, traveler(from, to))
}

test "the bulletin counts each kind of flight and traveler" {
  weeks = [
    tour(:naxos, [(440, :paros), (480, :naxos)], fare: 20),
    tour(:naxos, [(515, :athens), (1200, :naxos)]),
    tour(:athens, [(480, :milos), (1200, :athens)]),
  ]

  aircraft = List.filled_by(3, index => {
    Aircraft { airline: "AN", number: index + 1, rotation: weeks[index] }
  })

  connecting = party(3, :paros, :athens)
  direct = party(4, :naxos, :athens)
  blown_out = party(2, :athens, :milos)
  by_ferry = party(1, :kos, :rhodes) + party(5, :rhodes, :kos)
  gale = Weather { closures: [Closure { airport: :milos, from: 420, until: 700 }] }
  crowd = connecting + direct + blown_out + by_ferry
  day = game_day.play_out(aircraft, :mon, crowd, gale, on_time(weeks, :mon))

  expect Bulletin.of(day, 7) == Bulletin {
    weekday: :mon,
    wind_beaufort: 7,
    closures: [ClosureNews { airport: :milos, from: clock(420), until: clock(700) }],
    flights: 6,
    canceled: 1,
    travelers: 15,
    tickets: 9,
    with_connections: 3,
    arrived: 7,
    unserved: [
      Unserved { from: :rhodes, to: :kos, travelers: 5 },
      Unserved { from: :kos, to: :rhodes, travelers: 1 },
    ],
  }
}

test "the bulletin lists only the 15 routes that most lacked a flight" {
  var rng = random.new(1)
  expect Bulletin.of(game_day.play([], :mon, 3, edit rng), 3).unserved.size == 15
}
