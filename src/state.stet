// The stored data, and the rules that every change to it follows.
part closing, records

import server/saved_state { Tx }
import server/store
import ./airports { Airport }
import ./bulletin { Bulletin }
import ./costs
import ./game_day { GameDay }
import ./held_stands { HeldStands }
import ./names
import ./report { Report }
import ./rotation { Rotation }
import ./schedule { Aircraft, lineup }
import ./season { Day, Season, weekday_of }
import ./stands
import ./calendar

pub const max_airlines = 40
pub const planes_per_airline = 3
pub type PlaneNumber = Int where 1 <= it <= planes_per_airline

// An airline's two-letter code, such as "MK".
pub type Code = Text
  where it.size == 2 and it.bytes.all(letter => letter is 'A'..='Z'), "must be two capital letters"

pub type AirlineName = Text where it.size <= 200 and not it.is_blank(), "must be 1 to 200 bytes"

pub data Airline {
  owner: Text,  // The id of the member who runs it.
  name: AirlineName,
  rotations: [Rotation; planes_per_airline] = [Rotation.grounded(); planes_per_airline],
}

// `name` isn't unique, because an old game may have two airlines with the same one.
pub data AirlineIndexes { owner: store.Index<Text>, name: store.Index<Text> }

pub AirlineIndexes is store.Indexes<Text, Airline> {
  fn add_keys(edit self, _code: Text, airline: Airline) {
    @owner.add_unique(airline.owner)
    @name.add(names.key(airline.name))
  }
}

// An airline's totals so far, and where its planes last landed. New planes are in Athens.
pub data Books {
  profit: Int = 0,
  passengers: Int = 0,
  parked_at: List<Airport> = List.filled(planes_per_airline, Airport.athens),
}

pub fn Books.after(self, report: Report) -> Books {
  Books {
    profit: @profit + report.accounts.profit,
    passengers: @passengers + report.passengers(),
    parked_at: report.planes.map(plane => plane.ended_at),
  }
}

// The season is the only row of its table, which it needs for the index that schedules each day.
pub const season_key = 0

pub data SeasonIndexes { flies_at: store.Due }

pub SeasonIndexes is store.Indexes<Int, Season> {
  fn add_keys(edit self, _key: Int, season: Season) { @flies_at.add(season.flies_at) }
}

// A Text in a key is an airline's code, and reports and bulletins are keyed by their day.
pub type State {
  pub airlines: store.Table<Text, Airline, store.InMemory, AirlineIndexes> = store.Table(),
  pub books: store.Table<Text, Books> = store.Table(),
  // What the weeks that were replaced since the last day held, on the next day to be flown.
  pub earlier_stands: store.Table<Text, HeldStands> = store.Table(),
  // Some may be a closed airline's, so other modules go through `report` and `latest_reports`.
  reports: store.Table<(Text, Int), Report> = store.Table(),
  pub erasures: store.Table<Text, Erasure, store.InMemory, ErasureIndexes> = store.Table(),
  pub bulletins: store.Table<Int, Bulletin> = store.Table(),
  pub seasons: store.Table<Int, Season, store.InMemory, SeasonIndexes> = store.Table(),
}

pub State is store.Tables

pub const database = saved_state.Database<State>.new()

pub fn State.season(self) -> Season {
  @seasons.get(season_key) else panic("main starts the season")
}

pub fn State.books_of(self, code: Str) -> Books { @books.get(code) else Books {} }

// The stands that an airline has to pay for on `day`, which is the next to be flown.
pub fn State.stands_owed(self, code: Str, day: Day) -> HeldStands {
  earlier = @earlier_stands.get(code) else HeldStands()
  airline = @airlines.get(code) else return earlier
  earlier.including(airline.rotations, weekday_of(day))
}

// Whether an airline owes for all that it did `before` and for its weeks now, and for nothing else.
// One that has closed owes nothing.
fn State.still_owes(self, before: State, code: Str, day: Day) -> Bool {
  airline = @airlines.get(code) else return not @earlier_stands.has(code)
  @stands_owed(code, day)
    == before.stands_owed(code, day).including(airline.rotations, weekday_of(day))
}

fn State.all_still_owe(self, before: State, day: Day) -> Bool {
  @airlines.all_changes(before.airlines, (code, _, _) => @still_owes(before, code, day))
    and @earlier_stands.all_changes(before.earlier_stands, (code, _, _) => {
      @still_owes(before, code, day)
    })
}

pub fn State.count_named(self, name: Str) -> Int {
  @airlines.count_by(it => it.name, names.key(name))
}

// The number of each of an airline's planes, and where its books say that it's parked.
pub spec fn State.lineup(self, code: Str) -> List<(Int, Airport)> {
  [first, second, third, ..] = (@books.row(code) else Books {}).parked_at else return []
  [(1, first), (2, second), (3, third)]
}

// Every plane in the game.
pub fn State.aircraft(self) -> List<Aircraft> {
  claim every plane in result {
    @airlines.row(plane.airline) is some(airline)
      and airline.rotations.get(plane.number - 1) == plane.rotation
  }

  claim every code: Text {
    lineup(result, code) == if @airlines.row(code) is none { [] } else { @lineup(code) }
  }

  var all = List<Aircraft>()
  rows = @airlines.all().to_list()
  for done, (code, airline) in rows {
    invariant every other: Text {
      lineup(all, other)
        == if rows[..done].any(row => row.0 == other) { @lineup(other) } else { [] }
    }

    prove not rows[..done].any(row => row.0 == code)
    all.append(@aircraft_of(code, airline))
  }

  all
}

fn State.aircraft_of(self, code: Str, airline: Airline) -> List<Aircraft> {
  claim every other: Text {
    lineup(result, other) == if other == code { @lineup(code) } else { [] }
  }

  books = @books_of(code)
  List.filled_by(planes_per_airline, index => Aircraft {
    airline: code,
    number: index + 1,
    rotation: airline.rotations[index],
    parked_at: books.parked_at[index],
  })
}

pub fn State.rotations(self) -> List<Rotation> {
  claim every airport: Airport {
    every minute: Int {
      stands.stands_held(result, airport, minute) == @stands_held(airport, minute)
    }
  }

  var all = List<Rotation>()
  rows = @airlines.all().to_list()
  for done, (_, airline) in rows {
    invariant every airport: Airport {
      every minute: Int {
        stands.stands_held(all, airport, minute)
          == rows[..done].sum(row => row.1.stands_held(airport, minute))
      }
    }

    all.extend(airline.rotations)
  }

  all
}

spec fn Airline.stands_held(self, airport: Airport, minute: Int) -> Int {
  @rotations.count(rotation => stands.holds_stand(rotation, airport, minute))
}

spec fn State.stands_held(self, airport: Airport, minute: Int) -> Int {
  @airlines.entries().sum(row => row.1.stands_held(airport, minute))
}

// In no minute of the week does the saved timetable need more stands than an airport has.
pub spec fn State.fits_stands(self) -> Bool {
  every airport: Airport {
    every minute in 0..calendar.minutes_per_week { @stands_held(airport, minute) <= airport.stands }
  }
}

// What's true of a new game, and is proved to stay true after every change.
spec fn State.is_valid(self) -> Bool {
  @airlines.size() <= max_airlines
    and @fits_stands()
    and @has_whole_books()
    and @shows_own_reports()
}

pub proof fn new_game_is_valid() { claim State {}.is_valid() }

// A new airline's planes wait in Athens, which has a stand for every plane in a full game.
pub fn State.found_airline(edit self, code: Code, owner: Str, name: AirlineName) {
  require @airlines.size() < max_airlines
  claim if (old self).fits_stands() { @fits_stands() }

  @airlines.insert(code, Airline { owner, name })
  prove every minute: Int {
    @stands_held(:athens, minute) <= planes_per_airline * @airlines.entries().size
  }
}

// New weeks for some of an airline's planes. The others keep theirs.
pub type Plan = Map<PlaneNumber, Rotation>

// The stands that the old weeks held are free at once, but are still paid for on the next day.
pub fn State.replace_weeks(edit self, code: Str, plan: Plan) {
  claim @airlines.differs_only_at(old @airlines, code)
  claim (old self).airlines.row(code) is some(was)
    and @airlines.row(code) is some(now)
    and every plane: PlaneNumber {
      now.rotations[plane - 1] == (plan.get(plane) else was.rotations[plane - 1])
    }

  var airline = @airlines.get(code) else panic("the caller has found the airline")
  @earlier_stands.put(code, @stands_owed(code, @season().day))
  for plane in 1..=planes_per_airline {
    if plan.get(plane) is some(week) { airline.rotations[plane - 1] = week }
  }

  @airlines.put(code, airline)
}

// A copy of the game, as it would be with this plan.
pub fn State.with_weeks(self, code: Str, plan: Plan) -> State {
  var game = copy self
  game.replace_weeks(code, plan)
  game
}

pub State is saved_state.Stored {
  keeps_members = true

  fn rules(before: State, after: State, edit tx: Tx) {
    // A new table won't compile until it's listed here.
    State { airlines, books, earlier_stands, reports, erasures, bulletins, seasons } = after

    only_owner = airlines.all_old_rows(before.airlines, airline => airline.owner == tx.user_id)
      and airlines.all_new_values(before.airlines, airline => airline.owner, id => id == tx.user_id)
    kept_only_owner = tx.keeps_rule("only its owner can change an airline", only_owner)
    proved require kept_only_owner

    // An airline from an old game keeps its name, whatever that is.
    fair_names = airlines.all_new_values(
      before.airlines,
      airline => airline.name,
      name => { not names.has_control(name) and after.count_named(name) == 1 },
    )

    kept_fair_names = tx.keeps_rule("a new name has no controls, and isn't a rival's", fair_names)
    proved require kept_fair_names

    has_room = airlines.size() <= max_airlines
    tx.guard_rule("the game has a limited number of airlines", has_room)

    // A change that adds no flight needs no island's stand, and Athens has room for every plane.
    // That only saves the guard some time. The proof covers those changes too.
    adds_no_flight = airlines.all_changes(before.airlines, (_, _, airline) => {
      airline is not some(saved) or saved.rotations.all(rotation => rotation.flights.is_empty())
    })

    fits = adds_no_flight or stands.find_clash(after.rotations()) is none
    tx.guard_rule("the timetable needs no more stands than an airport has", fits)

    in_order = seasons.all_changes(before.seasons, (_, was, now) => match (was?.day, now?.day) {
      (some(old_day), some(day)) => day == old_day or day == old_day + 1
      (_, day) => day == 1
    })

    kept_in_order = tx.keeps_rule("days are flown in order", in_order)
    proved require kept_in_order

    gives_notice = seasons.all_changes(before.seasons, (_, was, now) => {
      season = now else return true
      is_as_it_was = was?.day == season.day and was?.flies_at == season.flies_at
      is_as_it_was or season.flies_at >= tx.now + season.day_length / 2
    })

    kept_gives_notice = tx.keeps_rule("a day's time is set at least half a day ahead", gives_notice)
    proved require kept_gives_notice

    today = before.seasons.get(season_key)?.day
    flown = if seasons.get(season_key)?.day != today { today } else { none }
    is_final = reports.all_changes(before.reports, ((code, day), was, now) => {
      if now is none { return day < before.first_day(code) }
      was is none and flown == day and airlines.has(code)
    })

    kept_is_final =
      tx.keeps_rule("a report is written as its day is flown, and never changes", is_final)
    proved require kept_is_final

    is_small = before.reports.size() - reports.size() <= max_reports_removed
    kept_is_small = tx.keeps_rule("a change removes few reports, however old the game", is_small)
    proved require kept_is_small

    is_news = bulletins.all_changes(before.bulletins, (day, was, _) => was is none and flown == day)
    kept_is_news =
      tx.keeps_rule("a bulletin is written as its day is flown, and never changes", is_news)
    proved require kept_is_news

    all_move_on = flown is not some(day) or after.check_all_follow_on(before, day)
    tx.guard_rule("every plane starts a day where it ended the last", all_move_on)

    only_by_flying = books.all_changes(before.books, (code, _, now) => {
      if now is none { not airlines.has(code) } else { flown is not none and airlines.has(code) }
    })

    kept_only_by_flying =
      tx.keeps_rule("planes and money only move as a day is flown", only_by_flying)
    proved require kept_only_by_flying

    stays_owed = today is not some(day) or flown is not none or after.all_still_owe(before, day)
    kept_stays_owed = tx.keeps_rule("a stand that was held is owed until its day", stays_owed)
    proved require kept_stays_owed

    is_charged = reports.all_changes(before.reports, ((code, day), _, now) => {
      now is not some(saved)
        or saved.accounts.stands == costs.of_stands(before.stands_owed(code, day))
    })

    kept_is_charged = tx.keeps_rule("a day charges for the stands that are owed", is_charged)
    proved require kept_is_charged

    is_settled = flown is none or earlier_stands.size() == 0
    kept_is_settled = tx.keeps_rule("a stand that was given up is paid for once", is_settled)
    proved require kept_is_settled

    leaves_nothing = airlines.all_changes(before.airlines, (code, _, now) => {
      shows_none = reports.count_under(code) == 0 or today == after.first_day(code)
      now is not none or (not books.has(code) and shows_none)
    })

    kept_leaves_nothing =
      tx.keeps_rule("a closed airline leaves no books or reports", leaves_nothing)
    proved require kept_leaves_nothing

    erases_fairly = erasures.all_changes(before.erasures, (code, _, now) => {
      if now is none {
        return not after.has_report_before(code, before.first_day(code))
      }

      after.first_day(code) == before.first_day(code)
        or (not airlines.has(code) and today == after.first_day(code))
    })

    kept_erases_fairly = tx.keeps_rule(
      "only a closed airline's reports are hidden, until they're erased",
      erases_fairly,
    )
    proved require kept_erases_fairly

    // The other three rules are proved too, for any game that started out new.
    if not tx.skips_proof {
      proved require if before.is_valid() { after.is_valid() }
      proved require if before.is_valid() { has_room and fits }
      proved require if before.is_valid() { all_move_on }
    }
  }
}
