// The routes for founding an airline.
import error
import json { Json }
import server/http { Created, Request, Response, SignedIn }
import server/verbs { Verbs }
import ./names
import ./state { AirlineName, Code, database, max_airlines }

pub fn add_routes(edit router: http.Router<Text>) { router.write("POST /airlines", found) }

// AirlineName itself has to allow these, or an old game that has one wouldn't open.
type NewName = AirlineName
  where not names.has_control(it), "can't have a control character or a direction control"

data Brand is Json { code: Code, name: NewName }

fn found(caller: SignedIn<Text>, request: Request, brand: Brand) -> Response {
  database.write(request, caller, (state, tx) => {
    if state.airlines.count_by(it => it.owner, tx.user_id) > 0 {
      fail error.conflict("You already run an airline.", code: "has_airline")
    }

    if state.airlines.has(brand.code) {
      fail error.conflict("Another airline has that code.", code: "code_taken")
    }

    if state.airlines.size() >= max_airlines { fail error.conflict("The game is full.") }
    if state.count_named(brand.name) > 0 {
      fail error.conflict("Another airline has that name.", code: "name_taken")
    }

    state.found_airline(brand.code, tx.user_id, brand.name)
    Created(brand).respond()
  })
}
