// Flights, timetables, planes, travelers and reports for the tests.
import random { Rng }
import ./airports { Airport, flight_minutes }
import ./calendar { Weekday }
import ./game_day { GameDay }
import ./report { Report }
import ./rotation { Flight, Rotation, last_departure, turnaround }
import ./schedule { Aircraft }
import ./stand_bill { StandBill }
import ./stands
import ./travelers { Traveler }

pub fn flight(
  weekday: Weekday,
  departs: Int,
  from: Airport,
  to: Airport,
  fare: Int = 50,
) -> Flight {
  Flight { weekday, departs, from, to, fare }
}

pub fn traveler(
  from: Airport,
  to: Airport,
  time_value: Int = 60,
  wants_to_leave: Int = 480,
) -> Traveler {
  Traveler { from, to, wants_to_leave, time_value }
}

// A plane that's parked where its week begins.
pub fn plane(airline: Str, number: Int, rotation: Rotation) -> Aircraft {
  Aircraft { airline, number, rotation, parked_at: rotation.airport_at_dawn(:mon) }
}

// A plane that leaves Athens for an island at the minute `out`, and leaves there at `back`.
pub fn visit(
  island: Airport,
  out: Int,
  back: Int,
  out_on: Weekday = :mon,
  back_on: Weekday = :mon,
) -> Rotation {
  flights = [flight(out_on, out, :athens, island), flight(back_on, back, island, :athens)]
  Rotation.of(flights.sorted_by(it => it.departs_in_week())) catch _ {
    panic("a plane can't make that visit")
  }
}

// A plane that flies from `start` to each airport in turn, leaving at these minutes on Monday.
pub fn tour(start: Airport, stops: [(Int, Airport)], fare: Int = 50) -> Rotation {
  var flights = List<Flight>(), from = start
  for (departs, to) in stops {
    flights.push(Flight { weekday: :mon, departs, from, to, fare })
    from = to
  }

  Rotation.of(flights) catch _ { panic("a plane can't fly that tour") }
}

// A plane with a busy Monday, and one flight on Tuesday if it needs that to get back.
fn random_rotation(edit rng: Rng) -> Rotation {
  start = Airport.all[rng.below(Airport.all.size)]
  var flights = List<Flight>(), from = start, departs = 360 + 5 * rng.below(120)
  for _ in 0..rng.between(1, 12) {
    to = Airport.all[rng.below(Airport.all.size)]
    if to == from or departs > last_departure { continue }
    flights.push(Flight { weekday: :mon, departs, from, to, fare: rng.between(20, 90) })
    departs += flight_minutes(from, to) + turnaround + 5 * rng.below(3)
    from = to
  }

  if from != start {
    flights.push(Flight { weekday: :tue, departs: 600, from, to: start, fare: 50 })
  }

  Rotation.of(flights) catch _ { panic("a plane can fly that") }
}

// Planes whose weeks fit the stands. Those that found no room stay in Athens.
pub fn random_timetable(edit rng: Rng, planes: Size) -> List<Rotation> {
  var rotations = List.filled(planes, Rotation.grounded())
  for plane in 0..planes {
    rotations[plane] = random_rotation(edit rng)
    if stands.find_clash_minute(rotations) is not none { rotations[plane] = Rotation.grounded() }
  }

  rotations
}

// The report of an airline that has held no stands but those of the weeks that it flew.
pub fn plain_report(day: GameDay, airline: Str) -> Report {
  weeks = day.aircraft.filter(plane => plane.airline == airline).map(plane => plane.rotation)
  bill = StandBill().including(weeks, day.weekday)
  Report.of(day, airline, bill, report.missed_connections(day))
}
