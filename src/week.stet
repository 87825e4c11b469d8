// One plane's week as players write and read it, and why one that can't be flown is refused.
import error
import json { Json }
import ./airports { Airport }
import ./calendar { ClockTime, Weekday, clock, in_words }
import ./rotation { Departure, Fare, Flight, Gap, Rotation, turnaround }

// The most that a week may take as a request's body.
pub const max_week_bytes = 65_536

pub type Days = List<Weekday> where 1 <= it.size <= 7, "must have one to seven days"

// One line of a timetable, which is flown on each of its days.
pub data Line {
  days: Days = Weekday.all,
  departs: ClockTime,
  from: Airport,
  to: Airport,
  fare: Fare,
}

pub data Week is Json { flights: List<Line> }

pub fn Week.of(rotation: Rotation) -> Week {
  var lines = List<Line>()
  for Flight { weekday, departs, from, to, fare } in rotation.flights {
    line = Line { days: [weekday], departs: clock(departs), from, to, fare }
    match lines.find_where(other => Line { ..other, days: [weekday] } == line) {
      some(at) => lines[at].days.push(weekday)
      none => lines.push(line)
    }
  }

  Week { flights: lines.sorted_by(line => line.departs.minute) }
}

// A refusal's message begins with `prefix`.
pub fn Week.rotation(self, prefix: error.Sentence = "") -> Rotation {
  var flights = List<Flight>()
  for Line { days, departs: time, from, to, fare } in @flights {
    departs = Departure.of(time.minute) else fail error.bad_request(
      "{prefix}Flights depart from 06:00 to 20:00.",
      code: "outside_hours",
    )
    if from == to {
      fail error.bad_request(
        "{prefix}A flight from {from} has to go somewhere else.",
        code: "same_airport",
      )
    }

    for weekday in days { flights.push(Flight { weekday, departs, from, to, fare }) }
  }

  flights.sort_by(flight => flight.departs_in_week())
  Rotation.of(flights) catch gap { fail explain_gap(gap, prefix) }
}

fn explain_gap(gap: Gap, prefix: error.Sentence) -> error.Error {
  Gap { reason, previous, flight } = gap
  leaving: error.Sentence =
    "{prefix}The flight from {flight.from} on {in_words(flight.weekday, flight.departs)}"
  landing: error.Sentence = "{previous.to} on {in_words(previous.weekday, previous.lands())}"
  match reason {
    :plane_elsewhere => error.bad_request(
      "{leaving} has no plane, which last landed at {landing}.",
      code: "plane_elsewhere",
    )
    :short_turnaround => error.bad_request(
      "{leaving} needs {turnaround} minutes after the plane lands at {landing}.",
      code: "short_turnaround",
    )
  }
}
