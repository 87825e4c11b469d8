// Starts the season, and flies each day when it's due.
import server/http
import server/jobs
import server/rules
import server/saved_state { Tx }
import ./bulletin { Bulletin }
import ./game_day
import ./season { DayLength, Season, weekday_of }
import ./state { State, database, season_key }

// Begins a season if there's none, and otherwise goes on with it.
pub fn start_season(day_length: DayLength) {
  seed = Random.below(Int.max_value())
  database.change(rules.no_caller(), (state, tx) => {
    current = state.seasons.get(season_key) else Season(seed, tx.now, day_length)
    state.seasons.put(season_key, current.resumed(tx.now, day_length))
  })
}

pub fn add_job(edit router: http.Router<Text>) {
  router.background(() => jobs.when_due(database, s => s.seasons.times(it => it.flies_at), fly_day))
}

// This is all one change, so a crash can't leave a day half flown, or fly it twice.
fn fly_day(edit state: State, edit tx: Tx, _key: Int) {
  season = state.season()
  var luck = season.luck()
  day = game_day.play(state.aircraft(), weekday_of(season.day), season.wind(), edit luck)
  state.record(season.day, day)
  state.bulletins.insert(season.day, Bulletin.of(day, season.wind()))
  state.seasons.put(season_key, season.next(tx.now))
  tx.log_after_commit("flew day {season.day}, with {day.schedule.services.size} flights")
}
