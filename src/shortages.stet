// Every time at which a timetable lacks stands, where `stands.find_clash` stops at the first.
import ./airports { Airport }
import ./calendar { Minute, Weekday, minutes_per_day }
import ./rotation { Rotation }
import ./stands { stands_held }

// A longest run of minutes, within one weekday, in which an airport needs more stands than it has.
pub data Shortage { airport: Airport, weekday: Weekday, from: Minute, through: Minute }

// Returns them by weekday, start and airport's name.
pub fn find(rotations: [Rotation]) -> List<Shortage> {
  var all = List<Shortage>()
  for weekday in Weekday.all {
    for airport in Airport.all { all.append(find_at(rotations, airport, weekday)) }
  }

  all.sorted_by(it => (Int(it.weekday), it.from, it.airport.name))
}

fn find_at(rotations: [Rotation], airport: Airport, weekday: Weekday) -> List<Shortage> {
  is_short = short_minutes(rotations, airport, weekday)
  var found = List<Shortage>(), from: Minute = 0
  for minute in 0..minutes_per_day {
    if not is_short[minute] { continue }
    if minute == 0 or not is_short[minute - 1] { from = minute }
    if minute == minutes_per_day - 1 or not is_short[minute + 1] {
      found.push(Shortage { airport, weekday, from, through: minute })
    }
  }

  found
}

// Whether the airport lacks stands, in each minute of the day. Counting is slow, so it's only done
// as a plane leaves for the airport, and in the minute after one has left it.
fn short_minutes(rotations: [Rotation], airport: Airport, weekday: Weekday) -> List<Bool> {
  flights = rotations
    .flat_map(rotation => rotation.flights_on(weekday))
    .filter(flight => flight.to == airport or flight.from == airport)
  var minutes = List<Bool>(), is_short = false
  for minute in 0..minutes_per_day {
    if minute == 0
        or flights.any(flight => flight.departs + Int(flight.from == airport) == minute) {
      is_short = stands_held(rotations, airport, weekday.at(minute)) > airport.stands
    }

    minutes.push(is_short)
  }

  minutes
}
