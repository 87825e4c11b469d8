// Who may publish, and whether there are stands for it. A single week and a plan share these steps.
import error
import ./calendar { in_words }
import ./stands { ClashMinute }
import ./state { Plan, State }

pub fn check_owner(state: State, code: Str, member_id: Str) {
  if error.found(state.airlines.get(code)).owner != member_id { fail error.forbidden() }
}

// Only the final timetable has to fit the stands. If it doesn't, this fails, and the change that
// it's in saves nothing.
pub fn publish_weeks(edit state: State, code: Str, plan: Plan) {
  claim succeeds == (old state).with_weeks(code, plan).fits_stands()

  state.replace_weeks(code, plan)
  if stands.find_clash_minute(state.rotations()) is some(clash) { fail explain_clash(clash) }
}

fn explain_clash(clash: ClashMinute) -> error.Error {
  error.conflict(
    "Every stand at {clash.airport} is held on {in_words(clash.weekday, clash.minute)}.",
    code: "no_stand",
  )
}
