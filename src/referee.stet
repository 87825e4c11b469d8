// The referee, whose one power is to close any airline.
import error
import server/http { Request, Response, Staff }
import server/members
import server/verbs { Verbs }
import ./state { database }

// Everyone who joins has role 0.
pub const role = 1

// Adds the referee that the settings name, unless that name has been used before. An earlier one
// becomes an ordinary member, or nobody could take the power from a password that got out.
pub fn set_up() {
  members.add_admin_from_env_with(
    "REFEREE_NAME",
    "REFEREE_PASSWORD",
    database,
    role,
    (draft, new) => {
      for member in draft.tx.members.list().items {
        if member.role != role or member.id == new.id { continue }
        members.set_role(edit draft.tx, member.id, 0, members.allowed_by_app(), database)
      }
    },
  )
}

pub fn add_routes(edit router: http.Router<Text>) {
  router.write("DELETE /airlines/:code", close_airline)
}

// Removing the owner closes the airline a moment later, just as if they had left.
fn close_airline(referee: Staff<Text>, request: Request, code: Str) -> Response {
  database.write(request, referee, (state, tx) => {
    owner = error.found(state.airlines.get(code)).owner
    is_closing = tx.members.get(owner) is none

    // `as_staff` wouldn't cover the referee's own airline.
    if not is_closing {
      members.remove_account(edit tx, owner, members.allowed_by_app(), database)
    }

    http.empty(204)
  })
}
