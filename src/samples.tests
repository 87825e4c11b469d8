// Timetables and reports for the tests.
import random { Rng }
import ./airports { Airport, flight_minutes }
import ./game_day { GameDay }
import ./report { Report }
import ./rotation { Flight, Rotation, last_departure, turnaround }
import ./stand_bill { StandBill }
import ./stands

// A plane that flies from `start` to each airport in turn, leaving at these minutes on Monday.
pub fn tour(start: Airport, stops: [(Int, Airport)], fare: Int = 50) -> Rotation {
  var flights = List<Flight>(), from = start
  for (departs, to) in stops {
    flights.push(Flight { weekday: :mon, departs, from, to, fare })
    from = to
  }

  Rotation.of(flights) catch _ { panic("a plane can't fly that tour") }
}

// A plane with a busy Monday, and one flight on Tuesday if it needs that to get back.
fn random_rotation(edit rng: Rng) -> Rotation {
  start = Airport.all[rng.below(Airport.all.size)]
  var flights = List<Flight>(), from = start, departs = 360 + 5 * rng.below(120)
  for _ in 0..rng.between(1, 12) {
    to = Airport.all[rng.below(Airport.all.size)]
    if to == from or departs > last_departure { continue }
    flights.push(Flight { weekday: :mon, departs, from, to, fare: rng.between(20, 90) })
    departs += flight_minutes(from, to) + turnaround + 5 * rng.below(3)
    from = to
  }

  if from != start {
    flights.push(Flight { weekday: :tue, departs: 600, from, to: start, fare: 50 })
  }

  Rotation.of(flights) catch _ { panic("a plane can fly that") }
}

// Planes whose weeks fit the stands. Those that found no room stay in Athens.
pub fn random_timetable(edit rng: Rng, planes: Size) -> List<Rotation> {
  var rotations = List.filled(planes, Rotation.grounded())
  for plane in 0..planes {
    rotations[plane] = random_rotation(edit rng)
    if stands.find_clash_minute(rotations) is not none { rotations[plane] = Rotation.grounded() }
  }

  rotations
}

// The report of an airline that has held no stands but those of the weeks that it flew.
pub fn plain_report(day: GameDay, airline: Str) -> Report {
  weeks = day.aircraft.filter(plane => plane.airline == airline).map(plane => plane.rotation)
  bill = StandBill().including(weeks, day.weekday)
  Report.of(day, airline, bill, report.missed_connections(day))
}
