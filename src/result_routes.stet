// The routes for the day ahead, and for the days that have been flown.
import error
import json { Json }
import server/http { Request, SignedIn }
import server/verbs { Verbs }
import ./bulletin { Bulletin }
import ./calendar { Weekday }
import ./report { Report }
import ./season { Day, Season, weekday_of }
import ./state { State, database }

pub fn add_routes(edit router: http.Router<Text>) {
  router.read("GET /today", show_today)
  router.read("GET /airlines/:code/days/:day", show_report)
  router.read("GET /days/:day", show_bulletin)
  router.read("GET /airlines", show_standings)
}

data Today is Json { day: Day, weekday: Weekday, flies_at: Moment, wind_beaufort: Int }

fn Today.of(season: Season) -> Today {
  Today {
    day: season.day,
    weekday: weekday_of(season.day),
    flies_at: season.flies_at,
    wind_beaufort: season.wind(),
  }
}

// Two seasons with the same forecast look the same to a player, whatever their seeds.
pub proof fn today_hides_the_seed(one: Season, other: Season) {
  require one.day == other.day, one.flies_at == other.flies_at, one.wind() == other.wind()
  claim Today.of(one) == Today.of(other)
}

fn show_today(_: SignedIn<Text>, request: Request) -> Today {
  database.read(request, state => Today.of(state.season()))
}

fn show_report(_: SignedIn<Text>, request: Request, code: Str, day: Day) -> Report {
  database.read(request, state => error.found(state.report(code, day)))
}

fn show_bulletin(_: SignedIn<Text>, request: Request, day: Day) -> Bulletin {
  database.read(request, state => error.found(state.bulletins.get(day)))
}

// `last_week` is the profit of the last seven days, which gives a newcomer something to win.
data Standing {
  code: Text,
  name: Text,
  is_yours: Bool,
  profit: Int,
  last_week: Int,
  passengers: Int,
}

data Standings is Json { airlines: List<Standing> }

fn profit_last_week(state: State, code: Str) -> Int {
  state.latest_reports(code, 7).sum(report => report.accounts.profit)
}

fn show_standings(caller: SignedIn<Text>, request: Request) -> Standings {
  database.read(request, state => {
    airlines = state.airlines.all().to_list().map(((code, airline)) => Standing {
      code,
      name: airline.name,
      is_yours: airline.owner == caller.id,
      profit: state.books_of(code).profit,
      last_week: profit_last_week(state, code),
      passengers: state.books_of(code).passengers,
    })

    Standings { airlines: airlines.sorted_by(standing => -standing.profit) }
  })
}
