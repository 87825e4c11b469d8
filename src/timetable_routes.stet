// The routes for publishing each plane's week, and for reading what's published.
import error
import json { Json }
import server/http { Request, Response, SignedIn }
import server/verbs { Verbs }
import ./airports { Airport }
import ./calendar { ClockTime, Weekday, clock }
import ./rotation { Departure, Fare, Flight, Gap, Rotation, turnaround }
import ./schedule { Schedule, Service }
import ./stands { ClashMinute, StayView }
import ./state { Plan, PlaneNumber, State, database }

pub fn add_routes(edit router: http.Router<Text>) {
  router.write("PUT /airlines/:code/planes/:plane", publish)
  router.read("GET /airlines/:code/planes/:plane", show_week)
  router.read("GET /timetable/:weekday", show_departures)
  router.read("GET /airports/:airport/stands/:weekday", show_stands)
}

pub type Days = List<Weekday> where 1 <= it.size <= 7, "must have one to seven days"

// One line of a timetable, which is flown on each of its days.
pub data Line {
  days: Days = Weekday.all,
  departs: ClockTime,
  from: Airport,
  to: Airport,
  fare: Fare,
}

pub data Week is Json { flights: List<Line> }

pub fn Week.of(rotation: Rotation) -> Week {
  var lines = List<Line>()
  for Flight { weekday, departs, from, to, fare } in rotation.flights {
    line = Line { days: [weekday], departs: clock(departs), from, to, fare }
    match lines.find_where(other => Line { ..other, days: [weekday] } == line) {
      some(at) => lines[at].days.push(weekday)
      none => lines.push(line)
    }
  }

  Week { flights: lines.sorted_by(line => line.departs.minute) }
}

// A refusal's message begins with `prefix`.
pub fn Week.rotation(self, prefix: error.Sentence = "") -> Rotation {
  var flights = List<Flight>()
  for Line { days, departs: time, from, to, fare } in @flights {
    departs = Departure.of(time.minute) else fail error.bad_request(
      "{prefix}Flights depart from 06:00 to 20:00.",
      code: "outside_hours",
    )
    if from == to {
      fail error.bad_request(
        "{prefix}A flight from {from} has to go somewhere else.",
        code: "same_airport",
      )
    }

    for weekday in days { flights.push(Flight { weekday, departs, from, to, fare }) }
  }

  flights.sort_by(flight => flight.departs_in_week())
  Rotation.of(flights) catch gap { fail explain_gap(gap, prefix) }
}

fn explain_gap(gap: Gap, prefix: error.Sentence) -> error.Error {
  Gap { reason, previous, flight } = gap
  leaving: error.Sentence =
    "{prefix}The flight from {flight.from} on {at(flight.weekday, flight.departs)}"
  landing: error.Sentence = "{previous.to} on {at(previous.weekday, previous.lands())}"
  match reason {
    :plane_elsewhere => error.bad_request(
      "{leaving} has no plane, which last landed at {landing}.",
      code: "plane_elsewhere",
    )
    :short_turnaround => error.bad_request(
      "{leaving} needs {turnaround} minutes after the plane lands at {landing}.",
      code: "short_turnaround",
    )
  }
}

fn explain_clash(clash: ClashMinute) -> error.Error {
  error.conflict(
    "Every stand at {clash.airport} is held on {at(clash.weekday, clash.minute)}.",
    code: "no_stand",
  )
}

// A time such as "mon at 08:05", for an error's message.
fn at(weekday: Weekday, minute: calendar.Minute) -> error.Sentence {
  "{weekday} at {minute / 600}{minute / 60 % 10}:{minute % 60 / 10}{minute % 10}"
}

pub fn check_owner(state: State, code: Str, member_id: Str) {
  if error.found(state.airlines.get(code)).owner != member_id { fail error.forbidden() }
}

// Only the final timetable has to fit the stands. If it doesn't, this fails, and the change that
// it's in saves nothing.
pub fn publish_weeks(edit state: State, code: Str, plan: Plan) {
  claim succeeds == (old state).with_weeks(code, plan).fits_stands()

  state.replace_weeks(code, plan)
  if stands.find_clash_minute(state.rotations()) is some(clash) { fail explain_clash(clash) }
}

fn publish(
  caller: SignedIn<Text>,
  request: Request,
  code: Str,
  plane: PlaneNumber,
  week: Week,
) -> Response {
  rotation = week.rotation()
  database.write(request, caller, (state, tx) => {
    check_owner(state, code, tx.user_id)
    publish_weeks(edit state, code, Map.of_pairs([(plane, rotation)]))
    http.json_of(200, Week.of(rotation))
  })
}

fn show_week(_: SignedIn<Text>, request: Request, code: Str, plane: PlaneNumber) -> Week {
  database.read(request, state => {
    Week.of(error.found(state.airlines.get(code)).rotations[plane - 1])
  })
}

data DepartureView {
  departs: ClockTime,
  lands: ClockTime,
  from: Airport,
  to: Airport,
  fare: Fare,
  airline: Text,
  plane: PlaneNumber,
}

data Departures is Json { flights: List<DepartureView> }

fn show_departures(_: SignedIn<Text>, request: Request, weekday: Weekday) -> Departures {
  database.read(request, state => {
    aircraft = state.aircraft()
    schedule = Schedule.of(aircraft.map(plane => plane.rotation), weekday)
    flights = schedule.services.map((Service { plane, flight }) => DepartureView {
      departs: clock(flight.departs),
      lands: clock(flight.lands()),
      from: flight.from,
      to: flight.to,
      fare: flight.fare,
      airline: aircraft[plane].airline,
      plane: aircraft[plane].number,
    })

    Departures { flights }
  })
}

data StandsView is Json { stands: Int, held: List<StayView> }

fn show_stands(
  _: SignedIn<Text>,
  request: Request,
  airport: Airport,
  weekday: Weekday,
) -> StandsView {
  database.read(request, state => {
    StandsView { stands: airport.stands, held: stands.stays_at(state.aircraft(), airport, weekday) }
  })
}
