// These tests break each rule in `State.rules` on purpose. The routes never do, so nothing else
// would notice if a rule were weakened or removed.
import random
import ./game_day
import ./report { Accounts, PlaneLog }
import ./samples { visit }

// Returns the name of the first rule that refuses this edit by `user_id`.
fn broken_rule(before: State, user_id: Str, make_edit: fn(edit State)) -> Text? {
  var after = copy before, tx = saved_state.fake_tx(user_id, Moment.epoch())
  make_edit(edit after)
  saved_state.run_rules(before, after, edit tx)
  tx.broken_rule.map(refusal => "{refusal.text()}")
}

fn is_allowed(before: State, user_id: Str, make_edit: fn(edit State)) -> Bool {
  broken_rule(before, user_id, make_edit) is none
}

fn add_airline(edit state: State, code: Str, owner: Str) {
  state.airlines.put(code, Airline { owner, name: "Air {owner}" })
}

fn ann_and_bo() -> State {
  var state = State {}
  add_airline(edit state, "AN", "ann")
  add_airline(edit state, "BO", "bo")
  state
}

test "only its owner can change an airline" {
  expect is_allowed(ann_and_bo(), "ann", state => state.airlines.remove("AN"))
  expect not is_allowed(ann_and_bo(), "bo", state => state.airlines.remove("AN"))
  expect not is_allowed(ann_and_bo(), "", state => state.airlines.remove("AN"))
  expect not is_allowed(ann_and_bo(), "cy", state => add_airline(edit state, "AN", "cy"))
  expect not is_allowed(ann_and_bo(), "cy", state => add_airline(edit state, "DI", "di"))
}

test "the game has at most 40 airlines" {
  var before = State {}
  for number in 0..39 { add_airline(edit before, "{number}", "member {number}") }
  expect is_allowed(before, "ann", state => add_airline(edit state, "AN", "ann"))
  add_airline(edit before, "AN", "ann")
  expect not is_allowed(before, "bo", state => add_airline(edit state, "BO", "bo"))
}

fn add_named(edit state: State, code: Str, name: AirlineName) {
  state.airlines.put(code, Airline { owner: code.lower_ascii(), name })
}

test "a new name has no controls, and isn't a rival's" {
  (code, name) = (each("CY", "BO"), each("AIR ANN ", "Air\u{9b}X"))
  expect is_allowed(ann_and_bo(), code.lower_ascii(), state => add_named(edit state, code, "Zeus"))
  expect not is_allowed(
    ann_and_bo(),
    code.lower_ascii(),
    state => add_named(edit state, code, name),
  )
}

test "an airline from an old game plays on with a name that would now be refused" {
  var before = ann_and_bo()
  add_named(edit before, "CY", each("Air ann", "Air\u{9b}X"))
  expect is_allowed(before, "cy", state => visit_astypalaia(edit state, "CY"))
}

fn visit_astypalaia(edit state: State, code: Str) {
  week = visit(:astypalaia, 480, 600)
  expect state.airlines.update(code, airline => { airline.rotations[2] = week })
}

test "the timetable needs no more stands than an airport has" {
  var before = ann_and_bo()
  expect is_allowed(before, "bo", state => visit_astypalaia(edit state, "BO"))
  visit_astypalaia(edit before, "AN")
  expect not is_allowed(before, "bo", state => visit_astypalaia(edit state, "BO"))
}

fn set_day(edit state: State, day: Int) {
  var season = Season(0, Moment.epoch(), 24h)
  while season.day < day { season = season.next(season.flies_at) }
  state.seasons.put(season_key, season)
}

fn report_of(started_at: Airport, ended_at: Airport) -> Report {
  Report {
    accounts: Accounts { fares: 9, flying: 0, stands: 0, compensation: 0, profit: 9 },
    planes: [1, 2, 3].map(plane => PlaneLog {
      plane,
      started_at,
      ended_at,
      flights: [],
      empty_legs: [],
    }),
    missed_connections: [],
  }
}

fn fly(edit state: State, day: Int, report: Report) {
  for code in ["AN", "BO"] {
    state.books.put(code, state.books_of(code).after(report))
    state.reports.put((code, day), report)
  }

  set_day(edit state, day + 1)
}

fn after_one_day() -> State {
  var state = ann_and_bo()
  fly(edit state, 1, report_of(:athens, :kos))
  state
}

// An edit of a day can break several rules, so the tests below say which one has to refuse it.
fn breaks(rule: Str, user_id: Str, make_edit: fn(edit State)) -> Bool {
  broken_rule(after_one_day(), user_id, make_edit) is some(name) and name.contains(rule)
}

fn fly_day_two(edit state: State) { fly(edit state, 2, report_of(:kos, :rhodes)) }

test "days are flown in order" {
  expect is_allowed(after_one_day(), "", fly_day_two)
  expect breaks("in order", "", state => set_day(edit state, each(1, 4)))
  expect breaks("in order", "", state => state.seasons.remove(season_key))
}

test "a day's time is set at least half a day ahead" {
  var before = State {}
  set_day(edit before, 1)
  due_in = each(12h, 12h - 1ms, -1h)
  season = Season(0, Moment.epoch() + due_in - 24h, 24h)
  expect broken_rule(before, "", state => state.seasons.put(season_key, season))
    == if due_in == 12h { none } else { "a day's time is set at least half a day ahead" }
}

test "a report is written as its day is flown, and never changes" {
  report = report_of(:kos, :rhodes)
  expect breaks("a report is", "", state => state.reports.put(("AN", each(1, 2)), report))
  expect breaks("a report is", "ann", state => state.reports.remove(("AN", 1)))
  expect breaks("a report is", "", state => {
    fly_day_two(edit state)
    (code, day) = each(("AN", 1), ("CY", 2))
    state.reports.put((code, day), report)
  })
}

test "a bulletin is written as its day is flown, and never changes" {
  var rng = random.new(1)
  news = Bulletin.of(game_day.play([], :mon, 3, edit rng), 3)
  expect breaks("a bulletin is", "", state => state.bulletins.put(each(1, 2), news))
}

test "every plane starts a day where it ended the last" {
  expect breaks("where it ended", "", state => fly(edit state, 2, report_of(:athens, :rhodes)))
  expect breaks("where it ended", "", state => set_day(edit state, 3))

  // If the books were left as they were, the planes would jump back to Kos in the night.
  expect breaks("where it ended", "", state => {
    fly(edit state, 2, report_of(each(Airport.kos, Airport.athens), :rhodes))
    state.books.put("AN", Books {}.after(report_of(:athens, :kos)))
    state.books.put("BO", Books {}.after(report_of(:athens, :kos)))
  })
}

test "planes and money only move as a day is flown" {
  expect breaks("only move", "ann", state => state.books.put("AN", Books { profit: 99 }))
  expect breaks("only move", "ann", state => state.books.remove("AN"))
  expect breaks("only move", "", state => {
    fly_day_two(edit state)
    state.books.put("CY", Books { profit: 99 })
  })
}

// Day 1 is next, and AN holds Astypalaia's stand for two hours of it.
fn with_a_stand() -> State {
  var state = ann_and_bo()
  set_day(edit state, 1)
  visit_astypalaia(edit state, "AN")
  state
}

test "a stand that was held is owed until its day" {
  expect broken_rule(with_a_stand(), "ann", state => add_airline(edit state, "AN", "ann"))
    == "a stand that was held is owed until its day"
}

fn give_up_stand(edit state: State) {
  state.replace_weeks("AN", Map.of_pairs([(PlaneNumber(3), Rotation.grounded())]))
}

test "what's owed for a stand that was given up can't be dropped, passed on or charged again" {
  expect is_allowed(with_a_stand(), "ann", give_up_stand)
  var before = with_a_stand()
  give_up_stand(edit before)
  expect broken_rule(before, "ann", state => match each(1, 2, 3) {
    1 => state.replaced_week_bills.remove("AN")
    2 => state.replaced_week_bills.put(each("BO", "CY"), before.whole_bill("AN", 1))
    else => state.airlines.remove("AN")
  }) == "a stand that was held is owed until its day"

  expect broken_rule(before, "", state => fly_for_fee(edit state, 120))
    == "a stand that was given up is paid for once"
}

// Flies day 1, and charges AN this much for its stands.
fn fly_for_fee(edit state: State, fee: Int) {
  var report = report_of(:athens, :kos)
  fly(edit state, 1, report)
  report.accounts.stands = fee
  state.reports.put(("AN", 1), report)
}

test "a day charges for the stands that are owed" {
  expect is_allowed(with_a_stand(), "", state => fly_for_fee(edit state, 120))
  expect broken_rule(with_a_stand(), "", state => fly_for_fee(edit state, each(0, 121)))
    == "a day charges for the stands that are owed"
}

fn close_an(edit state: State) {
  var tx = saved_state.fake_tx("ann", Moment.epoch())
  state.remove_member(edit tx, "ann")
}

fn erase_some(edit state: State) {
  var tx = saved_state.fake_tx("", Moment.epoch())
  state.erase_some_reports(edit tx, "AN")
}

test "a closed airline leaves nothing for the next one that takes its code" {
  expect breaks("closed airline leaves", "ann", state => {
    close_an(edit state)
    match each(1, 2, 3) {
      1 => state.books.put("AN", after_one_day().books_of("AN"))
      2 => state.erasures.remove("AN")
      else => state.erasures.put("AN", Erasure { hidden_before: each(1, 3), due: Moment.epoch() })
    }
  })
}

test "only a closed airline's reports are hidden, until they're erased" {
  hiding = Erasure { hidden_before: 2, due: Moment.epoch() }
  expect breaks("are hidden", "ann", state => state.erasures.put("AN", hiding))

  var closed = after_one_day()
  close_an(edit closed)
  expect broken_rule(closed, "", state => match each(1, 2) {
    1 => state.erasures.remove("AN")
    else => state.erasures.put("AN", Erasure { ..hiding, hidden_before: each(1, 3) })
  }) == "only a closed airline's reports are hidden, until they're erased"
}

test "a removed member's airline is closed, and nobody else's is" {
  var state = after_one_day()
  close_an(edit state)
  expect state.airlines.all().keys() == ["BO"] and state.books.all().keys() == ["BO"]
  expect state.report("AN", 1) is none and state.report("BO", 1) is not none
  erase_some(edit state)
  expect state.reports.all().keys() == [("BO", 1)] and state.erasures.size() == 0
  expect is_allowed(after_one_day(), "ann", close_an)
}

fn after_days(days: Int) -> State {
  var state = after_one_day()
  for day in 2..=days { fly(edit state, day, report_of(:kos, :kos)) }
  state
}

test "no change grows with the game's age" {
  days = each(1, 40, 41, 500)
  var state = after_days(days)
  expect broken_rule(state, "ann", close_an) is none
  close_an(edit state)
  if days > 40 {
    expect broken_rule(state, "", after => _ = after.reports.remove_range(:under("AN")))
      == "a change removes few reports, however old the game"
  }

  while state.erasures.has("AN") {
    expect broken_rule(state, "", erase_some) is none
    erase_some(edit state)
  }

  expect state.reports.count_under("AN") == 0 and state.reports.count_under("BO") == days
}

type Step = fly_a_day | erase | start_over

// AN has a hundred days of reports, which take three changes to erase, when it first starts over.
test "a new airline has just its own reports, while earlier ones are erased" (steps: List<Step>) {
  var state = after_days(100), own = List<Report>()
  for step in [Step.start_over] + steps {
    today = state.season().day
    match step {
      :fly_a_day => {
        var report = report_of(:kos, :kos)
        report.accounts.profit = today
        fly(edit state, today, report)
        own.push(report)
      }
      :erase => if state.erasures.has("AN") { erase_some(edit state) }
      :start_over => {
        close_an(edit state)
        add_airline(edit state, "AN", "ann")
        own.clear()
      }
    }

    expect List.filled_by(today, i => state.report("AN", i + 1)).filter_map(it => it) == own
    expect state.latest_reports("AN", 7) == own.last_items(7).reversed()
  }

  while state.erasures.has("AN") { erase_some(edit state) }
  expect state.reports.all().under("AN").values() == own
  expect state.reports.count_under("BO") == state.season().day - 1
}
