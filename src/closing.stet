// Closing an airline. That's one small change however old the game is, since it only hides the
// airline's reports. A job then erases them, a few at a time.
part of state

// A change holds each report that it removes in memory, so none may remove more than a day writes.
const max_reports_removed = max_airlines

// A code's reports from before `hidden_before` are a closed airline's, and are waiting to be
// erased. Any others are a new airline's.
pub data Erasure { hidden_before: Day, due: Moment }
pub Erasure is store.Row { hidden_before as "first_day" }

pub data ErasureIndexes { due: store.Due }

pub ErasureIndexes is store.Indexes<Text, Erasure> {
  fn add_keys(edit self, _code: Text, erasure: Erasure) { @due.add(erasure.due) }
}

// A code's reports from before this day are hidden. It's 1, which hides none, unless a closed
// airline's are still being erased.
fn State.hidden_before(self, code: Str) -> Day { @erasures.get(code)?.hidden_before else 1 }

pub fn State.report(self, code: Str, day: Day) -> Report? {
  if day < @hidden_before(code) { none } else { @reports.get((code, day)) }
}

pub fn State.latest_reports(self, code: Str, count: Int) -> List<Report> {
  @reports.all().under(code).from((code, @hidden_before(code))).reversed().limit(count).values()
}

// Every report is of a day that has been flown, and only an open airline has any on show. None of
// the days to come is hidden.
spec fn State.shows_own_reports(self) -> Bool {
  today = @seasons.row(season_key)?.day else 1
  (every code: Text { @hidden_before(code) <= today }) and every key: (Text, Int) {
    @reports.row(key) is none
      or (1 <= key.1 < today
        and (key.1 < @hidden_before(key.0) or @airlines.row(key.0) is not none))
  }
}

// Closes a removed member's airline. The library calls it as that member.
pub fn State.remove_member(edit self, edit tx: Tx, _member_id: Str) {
  // A new table won't compile until it's listed here.
  State {
    airlines: _,
    books: _,
    replaced_week_bills: _,
    reports: _,
    erasures: _,
    bulletins: _,
    seasons: _,
  } = self

  (code, _) = @airlines.find(it => it.owner, tx.user_id) else return
  tx.allow_when_full()
  @airlines.remove(code)
  @books.remove(code)
  @replaced_week_bills.remove(code)
  @erasures.put(code, Erasure { hidden_before: @season().day, due: tx.now })
}

fn State.has_report_before(self, code: Str, day: Day) -> Bool {
  claim every key: (Text, Int) {
    if key.0 == code and key.1 < day and @reports.row(key) is not none { result }
  }

  @reports.all().under(code).before((code, day)).count() > 0
}

// Erases some of a closed airline's reports, and is due again at once if there are more.
pub fn State.erase_some_reports(edit self, edit tx: Tx, code: Str) {
  erasure = @erasures.get(code) else panic("a row that's due is there")
  tx.allow_when_full()
  @remove_some_reports(code, erasure.hidden_before)
  if @has_report_before(code, erasure.hidden_before) {
    @erasures.put(code, Erasure { ..erasure, due: erasure.due + 1ms })
  } else {
    @erasures.remove(code)
  }
}

fn State.remove_some_reports(edit self, code: Str, before: Day) {
  claim old @reports.size() - @reports.size() <= max_reports_removed
  claim every key: (Text, Int) {
    identical(@reports.row(key), (old self).reports.row(key))
      or (@reports.row(key) is none and key.0 == code and key.1 < before)
  }

  keys = @reports.all().under(code).before((code, before)).limit(max_reports_removed).keys()
  for done, key in keys {
    invariant old @reports.size() - @reports.size() <= done

    @reports.remove(key)
  }
}
