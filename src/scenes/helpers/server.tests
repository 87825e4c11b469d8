// Ways to start the real server on a simulated network, disk and clock, and to let its days pass.
import json
import settings
import server/rules
import server/saved_state
import server/scenarios { day, move_clock, wait }
import /src/main
import /src/season { Season }
import /src/state { database, season_key }

pub fn with_server(scenario: fn()) { scenarios.run(main.main, scenario) }

pub const referee_settings: [Str] = ["REFEREE_NAME=ref", "REFEREE_PASSWORD=ref password"]

pub fn with_referee(scenario: fn()) {
  scenarios.run(main.main, settings: referee_settings, scenario)
}

pub fn end_the_day() {
  move_clock(day)
  wait(5s)
}

// No route shows the seed, so this reads it from the server's disk.
pub fn saved_seed() -> Int {
  json.parse(scenarios.stored_rows("seasons")[0].value).at("seed").int()
}

// Until day 1 has flown, `start(["SEED=7"])` gives this server's game that seed.
pub fn with_choice_of_seed(scenario: fn()) { scenarios.run(main_with_seed, scenario) }

fn main_with_seed() -> u8 {
  replace_seed() catch _ { return 1 }
  main.main()
}

fn replace_seed() {
  seed = settings.int("SEED", min: 0) else return
  with saved_state.Store = database.open() {
    database.change(rules.no_caller(), (state, _) => {
      state.seasons.put(season_key, Season(seed, state.season().flies_at - day, day))
    })
  }
}

// The wind's force on each of the first days of a game with this seed.
pub fn forecasts(seed: Int, days: Size) -> List<Int> {
  var season = Season(seed, Moment.epoch(), day), forces = List<Int>()
  for _ in 0..days {
    forces.push(season.wind())
    season = season.next(season.flies_at)
  }

  forces
}
