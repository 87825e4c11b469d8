// Saving a flown day, so that every plane starts the next one where it ended.
part of state

// Whether all of the books say where each of their three planes is.
spec fn State.has_whole_books(self) -> Bool {
  every code: Text {
    if @books.row(code) is some(books) { books.parked_at.size == planes_per_airline }
  }
}

// Saves every airline's report of a day, which settles its stands, and moves its books on.
pub fn State.record(edit self, number: Day, day: GameDay) {
  proved require day.keeps_rules()
  proved require every code: Text {
    @airlines.row(code) is none or is_permutation(lineup(day.aircraft, code), @lineup(code))
  }

  claim if (old self).has_whole_books() { @has_whole_books() and @all_follow_on(old self, number) }

  // The only reports that it writes are the day's new ones, and the only books are of airlines that
  // exist.
  claim every code: Text {
    @airlines.row(code) is not none or @books.row(code) == (old self).books.row(code)
  }

  claim every key: (Text, Int) {
    @reports.row(key) == (old self).reports.row(key)
      or ((old self).reports.row(key) is none
        and key.1 == number
        and @airlines.row(key.0) is not none)
  }

  claim every key: (Text, Int) {
    if (old self).reports.row(key) is none and @reports.row(key) is some(saved) {
      saved.accounts.stands == costs.of_stands((old self).whole_bill(key.0, number))
    }
  }

  missed = report.missed_connections(day)
  codes = @airlines.all().keys()
  for done, code in codes {
    invariant every i in done..codes.size { @books.row(codes[i]) == (old self).books.row(codes[i]) }
    invariant if (old self).has_whole_books() { @has_whole_books() }
    invariant if (old self).has_whole_books() {
      every i in 0..done { @follows_on(old self, codes[i], number) }
    }

    @add_report(code, number, Report.of(day, code, @whole_bill(code, number), missed))
  }

  @replaced_week_bills.clear()
}

fn State.add_report(edit self, code: Str, day: Int, report: Report) {
  proved require report.lists(@lineup(code))
  claim if (old self).has_whole_books() { @has_whole_books() and @follows_on(old self, code, day) }
  claim @books.differs_only_at(old @books, code)
    and @reports.differs_only_at(old @reports, (code, day))
  claim (old self).reports.row((code, day)) is none
  claim @reports.row((code, day))?.accounts.stands == report.accounts.stands

  books = @books_of(code)
  prove if @has_whole_books() {
    report.planes.map(plane => plane.started_at) == books.parked_at
  } by {
    starts_in_order(report, books.parked_at, @lineup(code))
  }

  @books.put(code, books.after(report))
  @reports.insert((code, day), report)
}

proof fn starts_in_order(report: Report, parked_at: [Airport], parked: [(Int, Airport)]) {
  require parked_at.size == 3,
    parked.size == 3,
    every i in 0..3 { parked[i] == (i + 1, parked_at[i]) }
  require report.lists(parked)
  claim report.planes.map(plane => plane.started_at) == parked_at
}

// Whether the airline has a report for this day that starts from its books as they were `before`,
// and ends with its books as they are now. It shares no helper with the code that flies a day.
spec fn State.follows_on(self, before: State, code: Str, day: Int) -> Bool {
  report = @reports.row((code, day)) else return false
  now = @books.row(code) else return false
  was = before.books.row(code) else Books {}
  report.planes.map(plane => plane.started_at) == was.parked_at
    and report.planes.map(plane => plane.ended_at) == now.parked_at
    and now.profit == was.profit + report.accounts.profit
    and now.passengers
      == was.passengers
        + report.planes.sum(plane => plane.flights.sum(flight => flight.load.boarded))
}

spec fn State.all_follow_on(self, before: State, day: Int) -> Bool {
  every code: Text {
    @airlines.row(code) is none or @follows_on(before, code, day)
  }
}

// This and the next are what the guard in `result_rules` runs.
fn State.check_all_follow_on(self, before: State, day: Int) -> Bool {
  claim result == @all_follow_on(before, day)

  codes = @airlines.all().keys()
  for done, code in codes {
    invariant every i in 0..done { @follows_on(before, codes[i], day) }

    if not @check_follows_on(before, code, day) { return false }
  }

  true
}

fn State.check_follows_on(self, before: State, code: Str, day: Int) -> Bool {
  claim result == @follows_on(before, code, day)

  report = @reports.get((code, day)) else return false
  was = before.books_of(code)
  report.planes.map(plane => plane.started_at) == was.parked_at
    and @books.get(code) == was.after(report)
}
