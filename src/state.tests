// These tests break each rule in `State.rules` on purpose. The routes never do, so nothing else
// would notice if a rule were weakened or removed.
import ./rotation { Flight }

// Returns whether the rules let `user_id` make this edit.
fn is_allowed(before: State, user_id: Str, make_edit: fn(edit State)) -> Bool {
  var after = copy before, tx = saved_state.fake_tx(user_id, Moment.epoch())
  make_edit(edit after)
  saved_state.run_rules(before, after, edit tx)
  tx.broken_rule is none
}

fn add_airline(edit state: State, code: Str, owner: Str) {
  state.airlines.put(code, Airline { owner, name: "Air {owner}" })
}

fn ann_and_bo() -> State {
  var state = State {}
  add_airline(edit state, "AN", "ann")
  add_airline(edit state, "BO", "bo")
  state
}

test "only its owner can change an airline" {
  expect is_allowed(ann_and_bo(), "ann", state => state.airlines.remove("AN"))
  expect not is_allowed(ann_and_bo(), "bo", state => state.airlines.remove("AN"))
  expect not is_allowed(ann_and_bo(), "", state => state.airlines.remove("AN"))
  expect not is_allowed(ann_and_bo(), "cy", state => add_airline(edit state, "AN", "cy"))
  expect not is_allowed(ann_and_bo(), "cy", state => add_airline(edit state, "DI", "di"))
}

test "the game has at most 40 airlines" {
  var before = State {}
  for number in 0..39 { add_airline(edit before, "{number}", "member {number}") }
  expect is_allowed(before, "ann", state => add_airline(edit state, "AN", "ann"))
  add_airline(edit before, "AN", "ann")
  expect not is_allowed(before, "bo", state => add_airline(edit state, "BO", "bo"))
}

fn visit_astypalaia(edit state: State, code: Str) {
  out = Flight { weekday: :mon, departs: 480, from: :athens, to: :astypalaia, fare: 50 }
  back = Flight { ..out, departs: 600, from: :astypalaia, to: :athens }
  week = Rotation.of([out, back]) catch _ { panic("a plane can fly that") }
  expect state.airlines.update(code, airline => { airline.rotations[2] = week })
}

test "the timetable needs no more stands than an airport has" {
  var before = ann_and_bo()
  expect is_allowed(before, "bo", state => visit_astypalaia(edit state, "BO"))
  visit_astypalaia(edit before, "AN")
  expect not is_allowed(before, "bo", state => visit_astypalaia(edit state, "BO"))
}

test "a removed member's airline is closed, and nobody else's is" {
  var state = ann_and_bo(), tx = saved_state.fake_tx("ann", Moment.epoch())
  state.remove_member(edit tx, "ann")
  expect state.airlines.all().keys() == ["BO"]
}
