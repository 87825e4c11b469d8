// The rules that every change to the stored data follows, by subject. Each is checked as a change
// runs, and the `proved require` below it has it proved for every route and job. One that says
// `if before.is_valid()` is proved only for a game that started out new.
part of state

pub State is saved_state.Stored {
  keeps_members = true

  fn rules(before: State, after: State, edit tx: Tx) {
    // A new table won't compile until it's listed here, so that it isn't left without rules.
    State {
      airlines: _,
      books: _,
      replaced_week_bills: _,
      reports: _,
      erasures: _,
      bulletins: _,
      seasons: _,
    } = after

    airline_rules(before, after, edit tx)
    calendar_rules(before, after, edit tx)
    result_rules(before, after, edit tx)
    stand_rules(before, after, edit tx)
    closing_rules(before, after, edit tx)

    // Only a function with a `proved require` of its own passes its helpers' on to each route.
    if not tx.skips_proof {
      proved require if before.is_valid() { after.is_valid() }
    }
  }
}

// What's true of a new game, and is proved to stay true after every change.
spec fn State.is_valid(self) -> Bool {
  @airlines.size() <= max_airlines
    and @fits_stands()
    and @has_whole_books()
    and @shows_own_reports()
}

pub proof fn new_game_is_valid() { claim State {}.is_valid() }

// The day that's next to be flown, or none before the season has started.
fn State.today(self) -> Day? { @seasons.get(season_key)?.day }

// The day that a change flies, if it flies one.
fn day_flown(before: State, after: State) -> Day? {
  if after.today() != before.today() { before.today() } else { none }
}

fn airline_rules(before: State, after: State, edit tx: Tx) {
  State { airlines, .. } = after

  only_owner = airlines.all_old_rows(before.airlines, airline => airline.owner == tx.user_id)
    and airlines.all_new_values(before.airlines, airline => airline.owner, id => id == tx.user_id)
  kept_only_owner = tx.keeps_rule("only its owner can change an airline", only_owner)
  proved require kept_only_owner

  // An airline from an old game keeps its name, whatever that is.
  fair_names = airlines.all_new_values(
    before.airlines,
    airline => airline.name,
    name => { not names.has_control(name) and after.count_named(name) == 1 },
  )

  kept_fair_names = tx.keeps_rule("a new name has no controls, and isn't a rival's", fair_names)
  proved require kept_fair_names

  has_room = airlines.size() <= max_airlines
  tx.guard_rule("the game has a limited number of airlines", has_room)
  if not tx.skips_proof {
    proved require if before.is_valid() { has_room }
  }
}

fn calendar_rules(before: State, after: State, edit tx: Tx) {
  State { seasons, .. } = after

  in_order = seasons.all_changes(before.seasons, (_, was, now) => match (was?.day, now?.day) {
    (some(old_day), some(day)) => day == old_day or day == old_day + 1
    (_, day) => day == 1
  })

  kept_in_order = tx.keeps_rule("days are flown in order", in_order)
  proved require kept_in_order

  gives_notice = seasons.all_changes(before.seasons, (_, was, now) => {
    season = now else return true
    is_as_it_was = was?.day == season.day and was?.flies_at == season.flies_at
    is_as_it_was or season.flies_at >= tx.now + season.day_length / 2
  })

  kept_gives_notice = tx.keeps_rule("a day's time is set at least half a day ahead", gives_notice)
  proved require kept_gives_notice
}

fn result_rules(before: State, after: State, edit tx: Tx) {
  State { airlines, books, reports, bulletins, .. } = after
  flown = day_flown(before, after)

  // Only a report that's already hidden can be removed.
  is_final = reports.all_changes(before.reports, ((code, day), was, now) => {
    if now is none { return day < before.hidden_before(code) }
    was is none and flown == day and airlines.has(code)
  })

  kept_is_final =
    tx.keeps_rule("a report is written as its day is flown, and never changes", is_final)
  proved require kept_is_final

  is_news = bulletins.all_changes(before.bulletins, (day, was, _) => was is none and flown == day)
  kept_is_news =
    tx.keeps_rule("a bulletin is written as its day is flown, and never changes", is_news)
  proved require kept_is_news

  all_move_on = flown is not some(day) or after.check_all_follow_on(before, day)
  tx.guard_rule("every plane starts a day where it ended the last", all_move_on)
  if not tx.skips_proof {
    proved require if before.is_valid() { all_move_on }
  }

  only_by_flying = books.all_changes(before.books, (code, _, now) => {
    if now is none { not airlines.has(code) } else { flown is not none and airlines.has(code) }
  })

  kept_only_by_flying =
    tx.keeps_rule("planes and money only move as a day is flown", only_by_flying)
  proved require kept_only_by_flying
}

fn stand_rules(before: State, after: State, edit tx: Tx) {
  State { airlines, replaced_week_bills, reports, .. } = after
  (today, flown) = (before.today(), day_flown(before, after))

  // A change that adds no flight needs no island's stand, and Athens has room for every plane.
  // That only saves the guard some time. The proof covers those changes too.
  adds_no_flight = airlines.all_changes(before.airlines, (_, _, airline) => {
    airline is not some(saved) or saved.rotations.all(rotation => rotation.flights.is_empty())
  })

  fits = adds_no_flight or stands.find_clash_minute(after.rotations()) is none
  tx.guard_rule("the timetable needs no more stands than an airport has", fits)
  if not tx.skips_proof {
    proved require if before.is_valid() { fits }
  }

  stays_owed = today is not some(day) or flown is not none or after.all_still_owe(before, day)
  kept_stays_owed = tx.keeps_rule("a stand that was held is owed until its day", stays_owed)
  proved require kept_stays_owed

  is_charged = reports.all_changes(before.reports, ((code, day), _, now) => {
    now is not some(saved) or saved.accounts.stands == costs.of_stands(before.whole_bill(code, day))
  })

  kept_is_charged = tx.keeps_rule("a day charges for the stands that are owed", is_charged)
  proved require kept_is_charged

  is_settled = flown is none or replaced_week_bills.size() == 0
  kept_is_settled = tx.keeps_rule("a stand that was given up is paid for once", is_settled)
  proved require kept_is_settled
}

// Whether an airline owes for all that it did `before` and for its weeks now, and for nothing else.
// One that has closed owes nothing.
fn State.still_owes(self, before: State, code: Str, day: Day) -> Bool {
  airline = @airlines.get(code) else return not @replaced_week_bills.has(code)
  @whole_bill(code, day)
    == before.whole_bill(code, day).including(airline.rotations, weekday_of(day))
}

fn State.all_still_owe(self, before: State, day: Day) -> Bool {
  @airlines.all_changes(before.airlines, (code, _, _) => @still_owes(before, code, day))
    and @replaced_week_bills.all_changes(before.replaced_week_bills, (code, _, _) => {
      @still_owes(before, code, day)
    })
}

fn closing_rules(before: State, after: State, edit tx: Tx) {
  State { airlines, books, reports, erasures, .. } = after
  today = before.today()

  shows_nothing = airlines.all_changes(before.airlines, (code, _, now) => {
    shows_no_report = reports.count_under(code) == 0 or today == after.hidden_before(code)
    now is not none or (not books.has(code) and shows_no_report)
  })

  kept_shows_nothing =
    tx.keeps_rule("a closed airline leaves no books, and no reports on show", shows_nothing)
  proved require kept_shows_nothing

  erases_fairly = erasures.all_changes(before.erasures, (code, _, now) => {
    if now is none {
      return not after.has_report_before(code, before.hidden_before(code))
    }

    after.hidden_before(code) == before.hidden_before(code)
      or (not airlines.has(code) and today == after.hidden_before(code))
  })

  kept_erases_fairly =
    tx.keeps_rule("only a closed airline's reports are hidden, until they're erased", erases_fairly)
  proved require kept_erases_fairly

  is_small = before.reports.size() - reports.size() <= max_reports_removed
  kept_is_small = tx.keeps_rule("a change removes few reports, however old the game", is_small)
  proved require kept_is_small
}
