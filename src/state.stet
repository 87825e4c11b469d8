// The stored data. The rules that every change to it follows are in state_rules.stet.
part closing, records, state_rules

import server/saved_state { Tx }
import server/store
import ./airports { Airport }
import ./bulletin { Bulletin }
import ./costs
import ./game_day { GameDay }
import ./names
import ./report { Report }
import ./rotation { Rotation }
import ./schedule { Aircraft, lineup }
import ./season { Day, Season, weekday_of }
import ./stand_bill { StandBill }
import ./stands
import ./calendar

pub const max_airlines = 40
pub const planes_per_airline = 3
pub type PlaneNumber = Int where 1 <= it <= planes_per_airline

// An airline's two-letter code, such as "MK".
pub type Code = Text
  where it.size == 2 and it.bytes.all(letter => letter is 'A'..='Z'), "must be two capital letters"

pub type AirlineName = Text where it.size <= 200 and not it.is_blank(), "must be 1 to 200 bytes"

pub data Airline {
  owner: Text,  // The id of the member who runs it.
  name: AirlineName,
  rotations: [Rotation; planes_per_airline] = [Rotation.grounded(); planes_per_airline],
}

// `name` isn't unique, because an old game may have two airlines with the same one.
pub data AirlineIndexes { owner: store.Index<Text>, name: store.Index<Text> }

pub AirlineIndexes is store.Indexes<Text, Airline> {
  fn add_keys(edit self, _code: Text, airline: Airline) {
    @owner.add_unique(airline.owner)
    @name.add(names.key(airline.name))
  }
}

// An airline's totals so far, and where its planes last landed. New planes are in Athens.
pub data Books {
  profit: Int = 0,
  passengers: Int = 0,
  parked_at: List<Airport> = List.filled(planes_per_airline, Airport.athens),
}

pub fn Books.after(self, report: Report) -> Books {
  Books {
    profit: @profit + report.accounts.profit,
    passengers: @passengers + report.passengers(),
    parked_at: report.planes.map(plane => plane.ended_at),
  }
}

// The season is the only row of its table, which it needs for the index that schedules each day.
pub const season_key = 0

pub data SeasonIndexes { flies_at: store.Due }

pub SeasonIndexes is store.Indexes<Int, Season> {
  fn add_keys(edit self, _key: Int, season: Season) { @flies_at.add(season.flies_at) }
}

// A Text in a key is an airline's code, and reports and bulletins are keyed by their day.
pub type State {
  pub airlines: store.Table<Text, Airline, store.InMemory, AirlineIndexes> = store.Table(),
  pub books: store.Table<Text, Books> = store.Table(),
  // The part of the next day's bill that's for weeks which have been replaced since the last day.
  pub replaced_week_bills: store.Table<Text, StandBill> = store.Table(),
  // Some may be a closed airline's, so other modules go through `report` and `latest_reports`.
  reports: store.Table<(Text, Int), Report> = store.Table(),
  pub erasures: store.Table<Text, Erasure, store.InMemory, ErasureIndexes> = store.Table(),
  pub bulletins: store.Table<Int, Bulletin> = store.Table(),
  pub seasons: store.Table<Int, Season, store.InMemory, SeasonIndexes> = store.Table(),
}

// Saved games have that table under its first name.
pub State is store.Tables { replaced_week_bills as "earlier_stands" }

pub const database = saved_state.Database<State>.new()

pub fn State.season(self) -> Season {
  @seasons.get(season_key) else panic("main starts the season")
}

pub fn State.books_of(self, code: Str) -> Books { @books.get(code) else Books {} }

// An airline's bill for `day`, which is the next to be flown: for the weeks that it has replaced,
// and for those that it has now.
pub fn State.whole_bill(self, code: Str, day: Day) -> StandBill {
  replaced = @replaced_week_bills.get(code) else StandBill()
  airline = @airlines.get(code) else return replaced
  replaced.including(airline.rotations, weekday_of(day))
}

pub fn State.count_named(self, name: Str) -> Int {
  @airlines.count_by(it => it.name, names.key(name))
}

// The number of each of an airline's planes, and where its books say that it's parked.
pub spec fn State.lineup(self, code: Str) -> List<(Int, Airport)> {
  [first, second, third, ..] = (@books.row(code) else Books {}).parked_at else return []
  [(1, first), (2, second), (3, third)]
}

// Every plane in the game.
pub fn State.aircraft(self) -> List<Aircraft> {
  claim every plane in result {
    @airlines.row(plane.airline) is some(airline)
      and airline.rotations.get(plane.number - 1) == plane.rotation
  }

  claim every code: Text {
    lineup(result, code) == if @airlines.row(code) is none { [] } else { @lineup(code) }
  }

  var all = List<Aircraft>()
  rows = @airlines.all().to_list()
  for done, (code, airline) in rows {
    invariant every other: Text {
      lineup(all, other)
        == if rows[..done].any(row => row.0 == other) { @lineup(other) } else { [] }
    }

    prove not rows[..done].any(row => row.0 == code)
    all.append(@aircraft_of(code, airline))
  }

  all
}

fn State.aircraft_of(self, code: Str, airline: Airline) -> List<Aircraft> {
  claim every other: Text {
    lineup(result, other) == if other == code { @lineup(code) } else { [] }
  }

  books = @books_of(code)
  List.filled_by(planes_per_airline, index => Aircraft {
    airline: code,
    number: index + 1,
    rotation: airline.rotations[index],
    parked_at: books.parked_at[index],
  })
}

pub fn State.rotations(self) -> List<Rotation> {
  claim every airport: Airport {
    every minute: Int {
      stands.planes_holding(result, airport, minute) == @planes_holding(airport, minute)
    }
  }

  var all = List<Rotation>()
  rows = @airlines.all().to_list()
  for done, (_, airline) in rows {
    invariant every airport: Airport {
      every minute: Int {
        stands.planes_holding(all, airport, minute)
          == rows[..done].sum(row => row.1.planes_holding(airport, minute))
      }
    }

    all.extend(airline.rotations)
  }

  all
}

spec fn Airline.planes_holding(self, airport: Airport, minute: Int) -> Int {
  @rotations.count(rotation => stands.holds_stand(rotation, airport, minute))
}

spec fn State.planes_holding(self, airport: Airport, minute: Int) -> Int {
  @airlines.entries().sum(row => row.1.planes_holding(airport, minute))
}

// In no minute of the week does the saved timetable need more stands than an airport has.
pub spec fn State.fits_stands(self) -> Bool {
  every airport: Airport {
    every minute in 0..calendar.minutes_per_week {
      @planes_holding(airport, minute) <= airport.stands
    }
  }
}

// A new airline's planes wait in Athens, which has a stand for every plane in a full game.
pub fn State.found_airline(edit self, code: Code, owner: Str, name: AirlineName) {
  proved require @airlines.size() < max_airlines
  claim if (old self).fits_stands() { @fits_stands() }

  @airlines.insert(code, Airline { owner, name })
  prove every minute: Int {
    @planes_holding(:athens, minute) <= planes_per_airline * @airlines.entries().size
  }
}

// New weeks for some of an airline's planes. The others keep theirs.
pub type Plan = Map<PlaneNumber, Rotation>

// The stands that the old weeks held are free at once, but are still paid for on the next day.
pub fn State.replace_weeks(edit self, code: Str, plan: Plan) {
  claim @airlines.differs_only_at(old @airlines, code)
  claim (old self).airlines.row(code) is some(was)
    and @airlines.row(code) is some(now)
    and every plane: PlaneNumber {
      now.rotations[plane - 1] == (plan.get(plane) else was.rotations[plane - 1])
    }

  var airline = @airlines.get(code) else panic("the caller has found the airline")
  @replaced_week_bills.put(code, @whole_bill(code, @season().day))
  for plane in 1..=planes_per_airline {
    if plan.get(plane) is some(week) { airline.rotations[plane - 1] = week }
  }

  @airlines.put(code, airline)
}

// A copy of the game, as it would be with this plan.
pub fn State.with_weeks(self, code: Str, plan: Plan) -> State {
  var game = copy self
  game.replace_weeks(code, plan)
  game
}
