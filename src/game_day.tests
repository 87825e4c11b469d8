import ../test/calm_day
import ./airports { Airport }
import ./report { Report }
import ./samples { plain_report, random_timetable, tour, traveler }
import ./rotation { Rotation }

// The game is dull if nearly everyone flies direct, as they did when every ferry was direct too.
test "in an ordinary game, many travelers connect, and a few are stranded" {
  var rng = random.new(7), aircraft = List<Aircraft>()
  for plane, rotation in random_timetable(edit rng, 24) {
    aircraft.push(Aircraft { airline: "{plane / 3}", number: plane % 3 + 1, rotation })
  }

  day = play(aircraft, :mon, 5, edit rng)
  connecting = day.sales.tickets.count(ticket => ticket.legs.size > 1)
  expect connecting * 10 > day.sales.tickets.size
  expect 0 < day.trips.misses.size < connecting / 2
}

// Plays 20 calm Mondays on which two airlines fly the same week.
fn days_between_twins(week: Rotation) -> List<GameDay> {
  twins = ["AN", "BO"].map(airline => Aircraft { airline, number: 1, rotation: week })
  List.filled_by(20, seed => {
    var rng = random.new(seed)
    play(twins, :mon, 3, edit rng)
  })
}

fn GameDay.airline_of(self, service: Size) -> Text {
  @aircraft[@schedule.services[service].plane].airline
}

test "when two airlines tie for a traveler, each wins on some days" {
  days = days_between_twins(tour(:athens, [(480, :naxos), (600, :athens)]))
  wins = days.count(day => day.airline_of(day.sales.tickets[0].legs[0]) == "AN")
  expect 5 <= wins <= 15
}

test "when two airlines tie for a stand, each wins on some days" {
  days = days_between_twins(tour(:athens, [(480, :astypalaia), (1000, :athens)]))
  wins = days.count(day => {
    first = day.flown.outcomes.find_where(it => it is :flown(_, _)) else panic("one got the stand")
    day.airline_of(first) == "AN"
  })

  expect 5 <= wins <= 15
}

test "a day has its own weekday's travelers" {
  var rng = random.new(1)
  expect Weekday.all.map(weekday => play([], weekday, 3, edit rng).sales.by_ferry.size)
    == [2_800, 2_400, 2_400, 2_800, 3_400, 3_400, 3_400]
}

// When a day's one traveler leaves for Naxos, from two planes that go at these minutes.
fn departure_taken(wants_to_leave: Int, departures: [Int; 2]) -> Int {
  aircraft = departures.map(departs => Aircraft {
    airline: "{departs}",
    number: 1,
    rotation: tour(:athens, [(departs, :naxos), (1200, :athens)]),
  })

  day = calm_day.play(aircraft, :mon, [traveler(:athens, :naxos, wants_to_leave: wants_to_leave)])
  day.schedule.services[day.sales.tickets[0].legs[0]].flight.departs
}

test "a traveler takes the flight that's a minute nearer their time, or else the earlier" {
  (wants_to_leave, taken, other) =
    each((541, 541, 540), (541, 540, 542), (720, 541, 540), (480, 540, 541))
  expect departure_taken(wants_to_leave, each([taken, other], [other, taken])) == taken
}

// AA's report of a calm day. Each plane was parked at the first island, and its week now has a
// night at the second.
fn day_after_trading(nights: [(Airport, Airport)]) -> Report {
  aircraft = List.filled_by(nights.size, index => Aircraft {
    airline: "AA",
    number: index + 1,
    rotation: tour(nights[index].1, [(420, :athens), (1080, nights[index].1)]),
    parked_at: nights[index].0,
  })

  plain_report(calm_day.play(aircraft, :mon, []), "AA")
}

test "two planes that trade Rhodes and Astypalaia both go straight, in either order" {
  (one, other) = each((Airport.rhodes, Airport.astypalaia), (Airport.astypalaia, Airport.rhodes))
  flown = day_after_trading([(one, other), (other, one)])
  expect flown.planes.flat_map(log => log.empty_legs.map(leg => (leg.from, leg.to)))
    == [(one, other), (other, one)]
  expect flown.accounts.flying == 4_100
}

test "of two planes that trade full islands, just one goes by Athens" {
  (one, other) = each((Airport.naxos, Airport.astypalaia), (Airport.astypalaia, Airport.naxos))
  flown = day_after_trading([(one, other), (other, one), (:naxos, :naxos)])
  expect flown.planes.map(log => log.empty_legs.map(leg => leg.to)) == [[:athens, other], [one], []]
  expect flown.accounts.flying == 4_850
}
