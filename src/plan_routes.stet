// The routes for trying and publishing a plan: new weeks for several of an airline's planes.
import error
import json { Json }
import server/http { Later, Request, Response, SignedIn }
import server/verbs { Verbs }
import ./publishing { check_owner, publish_weeks }
import ./season { Season }
import ./state { Plan, PlaneNumber, State, database, planes_per_airline }
import ./trial { Trial }
import ./week { Line, Week, max_week_bytes }

// Room for three of the largest weeks, and for what's around them.
const max_plan_bytes = 4 * max_week_bytes

pub fn add_routes(edit router: http.Router<Text>) {
  router.read("GET /airlines/:code/planes", show_weeks)
  router.with(http.Options { max_body: max_plan_bytes }, group => {
    group.write("PUT /airlines/:code/planes", publish)
    group.read("POST /airlines/:code/trial", try_plan)
  })
}

data PlaneWeek { plane: PlaneNumber, flights: List<Line> }
data Weeks is Json { planes: List<PlaneWeek> }

fn Weeks.of(state: State, code: Str) -> Weeks {
  airline = error.found(state.airlines.get(code))
  planes = List.filled_by(planes_per_airline, index => PlaneWeek {
    plane: index + 1,
    flights: Week.of(airline.rotations[index]).flights,
  })

  Weeks { planes }
}

// `sent` and `body` are the same request's body, as bytes and as JSON.
fn read_plan(sent: Later<http.Body>, body: Later<Weeks>) -> Plan {
  weeks = body.read() catch failure { fail name_plane_in(failure, sent.read().bytes) }
  var plan: Plan = Map()
  for PlaneWeek { plane, flights } in weeks.planes {
    if plan.has(plane) {
      fail error.bad_request("The plan names plane {plane} twice.")
    }

    plan[plane] = Week { flights }.rotation(prefix: "For plane {plane}: ")
  }

  plan
}

// A plan with its weeks left unread.
data Numbered { plane: Int }
data Outline is Json { planes: List<Numbered> }

// The path of a bad field only has its week's position in the list. An Error can't be reworded, so
// this makes the library's again, with the plane's number.
fn name_plane_in(failure: error.Error, sent: [u8]) -> error.Error {
  field = error.field_of(failure)
  problem = failure.problems().first_where(it => it.field == field) else return failure
  outline = json.decode<Outline>(sent) catch _ { return failure }
  for index, Numbered { plane } in outline.planes {
    if not field.starts_with("planes[{index}]") { continue }
    named = if problem.kind is :unknown {
      error.bad_request("isn't a known field, for plane {plane}", code: "unknown_name")
    } else {
      error.bad_request("{problem.reason}, for plane {plane}")
    }

    return error.with_field(named, field)
  }

  failure
}

fn publish(
  caller: SignedIn<Text>,
  request: Request,
  code: Str,
  sent: Later<http.Body>,
  body: Later<Weeks>,
) -> Response {
  plan = read_plan(sent, body)
  database.write(request, caller, (state, tx) => {
    check_owner(state, code, tx.user_id)
    publish_weeks(edit state, code, plan)
    http.json_of(200, Weeks.of(state, code))
  })
}

fn try_plan(
  caller: SignedIn<Text>,
  request: Request,
  code: Str,
  sent: Later<http.Body>,
  body: Later<Weeks>,
) -> Trial {
  // The wind and the luck are all that's worked out from the seed.
  claim never uses Season.wind
  claim never uses Season.luck
  claim never uses Random

  plan = read_plan(sent, body)
  database.read(request, state => {
    check_owner(state, code, caller.id)
    Trial.of(state, code, plan)
  })
}

fn show_weeks(_: SignedIn<Text>, request: Request, code: Str) -> Weeks {
  database.read(request, state => Weeks.of(state, code))
}
