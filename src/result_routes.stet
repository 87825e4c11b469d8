// The routes for the day ahead, and for the days that have been flown.
import error
import json { Json }
import server/http { Request, SignedIn }
import server/verbs { Verbs }
import ./calendar { Weekday }
import ./report { Report }
import ./season { Day, weekday_of }
import ./state { database }

pub fn add_routes(edit router: http.Router<Text>) {
  router.read("GET /today", show_today)
  router.read("GET /airlines/:code/days/:day", show_report)
}

data Today is Json { day: Day, weekday: Weekday, flies_at: Moment, wind_beaufort: Int }

fn show_today(_: SignedIn<Text>, request: Request) -> Today {
  season = database.read(request, state => state.season())
  Today {
    day: season.day,
    weekday: weekday_of(season.day),
    flies_at: season.flies_at,
    wind_beaufort: season.wind(),
  }
}

fn show_report(_: SignedIn<Text>, request: Request, code: Str, day: Day) -> Report {
  database.read(request, state => error.found(state.reports.get((code, day))))
}
