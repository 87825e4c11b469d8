// The routes for a plan, which has new weeks for several of an airline's planes.
import error
import json { Json }
import server/http { Request, Response, SignedIn }
import server/verbs { Verbs }
import ./state { Plan, PlaneNumber, State, database, planes_per_airline }
import ./timetable_routes { Line, Week, check_owner, publish_weeks }

// Room for three weeks of the 64 KiB that main allows for one, and for what's around them.
const max_plan_bytes = 4 * 65_536

pub fn add_routes(edit router: http.Router<Text>) {
  router.read("GET /airlines/:code/planes", show_weeks)
  router.with(http.Options { max_body: max_plan_bytes }, group => {
    group.write("PUT /airlines/:code/planes", publish)
  })
}

data PlaneWeek { plane: PlaneNumber, flights: List<Line> }
data Weeks is Json { planes: List<PlaneWeek> }

fn Weeks.of(state: State, code: Str) -> Weeks {
  airline = error.found(state.airlines.get(code))
  planes = List.filled_by(planes_per_airline, index => PlaneWeek {
    plane: index + 1,
    flights: Week.of(airline.rotations[index]).flights,
  })

  Weeks { planes }
}

fn Weeks.plan(self) -> Plan {
  var plan: Plan = Map()
  for PlaneWeek { plane, flights } in @planes {
    if plan.has(plane) {
      fail error.bad_request("The plan names plane {plane} twice.")
    }

    plan[plane] = Week { flights }.rotation()
  }

  plan
}

fn publish(caller: SignedIn<Text>, request: Request, code: Str, weeks: Weeks) -> Response {
  plan = weeks.plan()
  database.write(request, caller, (state, tx) => {
    check_owner(state, code, tx.user_id)
    publish_weeks(edit state, code, plan)
    http.json_of(200, Weeks.of(state, code))
  })
}

fn show_weeks(_: SignedIn<Text>, request: Request, code: Str) -> Weeks {
  database.read(request, state => Weeks.of(state, code))
}
