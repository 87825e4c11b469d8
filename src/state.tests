// These tests break each rule in `State.rules` on purpose. The routes never do, so nothing else
// would notice if a rule were weakened or removed.
import random
import ./game_day
import ./report { Accounts, PlaneLog }
import ./rotation { Flight }

// Returns whether the rules let `user_id` make this edit.
fn is_allowed(before: State, user_id: Str, make_edit: fn(edit State)) -> Bool {
  var after = copy before, tx = saved_state.fake_tx(user_id, Moment.epoch())
  make_edit(edit after)
  saved_state.run_rules(before, after, edit tx)
  tx.broken_rule is none
}

fn add_airline(edit state: State, code: Str, owner: Str) {
  state.airlines.put(code, Airline { owner, name: "Air {owner}" })
}

fn ann_and_bo() -> State {
  var state = State {}
  add_airline(edit state, "AN", "ann")
  add_airline(edit state, "BO", "bo")
  state
}

test "only its owner can change an airline" {
  expect is_allowed(ann_and_bo(), "ann", state => state.airlines.remove("AN"))
  expect not is_allowed(ann_and_bo(), "bo", state => state.airlines.remove("AN"))
  expect not is_allowed(ann_and_bo(), "", state => state.airlines.remove("AN"))
  expect not is_allowed(ann_and_bo(), "cy", state => add_airline(edit state, "AN", "cy"))
  expect not is_allowed(ann_and_bo(), "cy", state => add_airline(edit state, "DI", "di"))
}

test "the game has at most 40 airlines" {
  var before = State {}
  for number in 0..39 { add_airline(edit before, "{number}", "member {number}") }
  expect is_allowed(before, "ann", state => add_airline(edit state, "AN", "ann"))
  add_airline(edit before, "AN", "ann")
  expect not is_allowed(before, "bo", state => add_airline(edit state, "BO", "bo"))
}

fn visit_astypalaia(edit state: State, code: Str) {
  out = Flight { weekday: :mon, departs: 480, from: :athens, to: :astypalaia, fare: 50 }
  back = Flight { ..out, departs: 600, from: :astypalaia, to: :athens }
  week = Rotation.of([out, back]) catch _ { panic("a plane can fly that") }
  expect state.airlines.update(code, airline => { airline.rotations[2] = week })
}

test "the timetable needs no more stands than an airport has" {
  var before = ann_and_bo()
  expect is_allowed(before, "bo", state => visit_astypalaia(edit state, "BO"))
  visit_astypalaia(edit before, "AN")
  expect not is_allowed(before, "bo", state => visit_astypalaia(edit state, "BO"))
}

fn set_day(edit state: State, day: Int) {
  var season = Season(0, Moment.epoch(), 24h)
  while season.day < day { season = season.next(season.flies_at) }
  state.seasons.put(season_key, season)
}

fn report_of(started_at: Airport, ended_at: Airport) -> Report {
  Report {
    accounts: Accounts { fares: 9, flying: 0, stands: 0, compensation: 0, profit: 9 },
    planes: [1, 2, 3].map(plane => PlaneLog {
      plane,
      started_at,
      ended_at,
      flights: [],
      empty_legs: [],
    }),
    missed_connections: [],
  }
}

fn fly(edit state: State, day: Int, report: Report) {
  for code in ["AN", "BO"] {
    state.books.put(code, state.books_of(code).after(report))
    state.reports.put((code, day), report)
  }

  set_day(edit state, day + 1)
}

fn after_one_day() -> State {
  var state = ann_and_bo()
  fly(edit state, 1, report_of(:athens, :kos))
  state
}

test "days are flown in order" {
  expect not is_allowed(after_one_day(), "", state => set_day(edit state, each(1, 4)))
  expect not is_allowed(after_one_day(), "", state => state.seasons.remove(season_key))
}

test "a report is written as its day is flown, and never changes" {
  report = report_of(:kos, :rhodes)
  expect not is_allowed(after_one_day(), "", state => state.reports.put(("AN", each(1, 2)), report))
  expect not is_allowed(after_one_day(), "ann", state => state.reports.remove(("AN", 1)))
}

test "a bulletin is written as its day is flown, and never changes" {
  var rng = random.new(1)
  news = Bulletin.of(game_day.play([], :mon, 3, edit rng), 3)
  expect not is_allowed(after_one_day(), "", state => state.bulletins.put(each(1, 2), news))
}

test "planes and money only move by a day that starts where the last ended" {
  before = after_one_day()
  expect is_allowed(before, "", state => fly(edit state, 2, report_of(:kos, :rhodes)))
  expect not is_allowed(before, "", state => fly(edit state, 2, report_of(:athens, :rhodes)))
  expect not is_allowed(before, "ann", state => state.books.put("AN", Books { profit: 99 }))
  expect not is_allowed(before, "ann", state => state.books.remove("AN"))
}

test "a removed member's airline is closed, and nobody else's is" {
  var state = after_one_day(), tx = saved_state.fake_tx("ann", Moment.epoch())
  state.remove_member(edit tx, "ann")
  expect state.airlines.all().keys() == ["BO"] and state.books.all().keys() == ["BO"]
  expect state.reports.all().keys() == [("BO", 1)]
  expect is_allowed(after_one_day(), "ann", after => after.remove_member(edit tx, "ann"))
}
