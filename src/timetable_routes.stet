// The routes for publishing each plane's week, and for reading what's published.
import error
import json { Json }
import server/http { Request, Response, SignedIn }
import server/verbs { Verbs }
import ./airports { Airport }
import ./calendar { ClockTime, Weekday, clock }
import ./publishing { check_owner, publish_weeks }
import ./rotation { Fare }
import ./schedule { Schedule, Service }
import ./stands { StayView }
import ./state { PlaneNumber, database }
import ./week { Week }

pub fn add_routes(edit router: http.Router<Text>) {
  router.write("PUT /airlines/:code/planes/:plane", publish)
  router.read("GET /airlines/:code/planes/:plane", show_week)
  router.read("GET /timetable/:weekday", show_departures)
  router.read("GET /airports/:airport/stands/:weekday", show_stands)
}

fn publish(
  caller: SignedIn<Text>,
  request: Request,
  code: Str,
  plane: PlaneNumber,
  week: Week,
) -> Response {
  rotation = week.rotation()
  database.write(request, caller, (state, tx) => {
    check_owner(state, code, tx.user_id)
    publish_weeks(edit state, code, Map.of_pairs([(plane, rotation)]))
    http.json_of(200, Week.of(rotation))
  })
}

fn show_week(_: SignedIn<Text>, request: Request, code: Str, plane: PlaneNumber) -> Week {
  database.read(request, state => {
    Week.of(error.found(state.airlines.get(code)).rotations[plane - 1])
  })
}

data DepartureView {
  departs: ClockTime,
  lands: ClockTime,
  from: Airport,
  to: Airport,
  fare: Fare,
  airline: Text,
  plane: PlaneNumber,
}

data Departures is Json { flights: List<DepartureView> }

fn show_departures(_: SignedIn<Text>, request: Request, weekday: Weekday) -> Departures {
  database.read(request, state => {
    aircraft = state.aircraft()
    schedule = Schedule.of(aircraft.map(plane => plane.rotation), weekday)
    flights = schedule.services.map((Service { plane, flight }) => DepartureView {
      departs: clock(flight.departs),
      lands: clock(flight.lands()),
      from: flight.from,
      to: flight.to,
      fare: flight.fare,
      airline: aircraft[plane].airline,
      plane: aircraft[plane].number,
    })

    Departures { flights }
  })
}

data StandsView is Json { stands: Int, held: List<StayView> }

fn show_stands(
  _: SignedIn<Text>,
  request: Request,
  airport: Airport,
  weekday: Weekday,
) -> StandsView {
  database.read(request, state => {
    StandsView { stands: airport.stands, held: stands.stays_at(state.aircraft(), airport, weekday) }
  })
}
