// Island Hopper Airlines: a game in which each member runs an airline of three small planes.
//
// What must never happen, and what stops it (`State.rules` is in state_rules.stet):
// - A plane departs from the wrong airport, or too soon. See the claims on Rotation for the
//   timetable, those on Plane for the day, and records.stet for the night between two days.
// - An airport holds more planes than it has stands. `State.rules` proves that every change keeps
//   the timetable within them, and Fleet's claims cover the day.
// - A plane takes off or lands at a closed airport. See Fleet's claims, and game_day.play's.
// - A traveler is sold too tight a connection, or a flight is oversold. See Sales.is_valid_for.
// - A rebooked traveler has too tight a change, lands elsewhere, or joins a full plane. See
//   Trips.rebooks_fairly.
// - A carrier earns 40 euros that the airline at fault didn't pay. See Trips.rebooks_fairly again,
//   and the claims on report.missed_connections and Report.of.
// - Someone changes another member's airline. `State.rules` proves that no route does.
// - Someone but its owner or the referee closes an airline. It closes only as its owner's account
//   is removed, and package.stet lets only the referee's route remove someone else's.
// - A closed airline leaves something on show, or is too old to close. `State.rules` proves that
//   its reports are hidden at once, and that no change removes more than a few. See closing.stet.
// - A new airline has a rival's name, or one that garbles a terminal. See `State.rules` again.
// - An airline keeps a stand from its rivals without paying. `State.rules` proves that it stays
//   owed until its day, which charges for it.
// - A day is flown twice, or its results change. `State.rules` proves that too.
// - Two days fly less than half a day apart. See `State.rules`, and restart_keeps_the_time.
// - A player learns the closures in advance. Season's seed is private. See today_hides_the_seed.
// - A trial changes the game, or gives away a day's luck. Its route is a `read`, which can't save.
//   See the claims on plan_routes.try_plan too.
// - A trial and publishing disagree on whether a plan fits. See Trial.of and publish_weeks.
// - Half of a plan is published. See State.replace_weeks, which is called in one change.

import cores
import settings
import system
import server/auth
import server/config
import server/http
import server/members
import server/saved_state
import ./accounts
import ./airline_routes
import ./closing_jobs
import ./daily
import ./map_routes
import ./plan_routes
import ./referee
import ./result_routes
import ./season { DayLength }
import ./state { database }
import ./timetable_routes
import ./week { max_week_bytes }

fn add_routes(edit router: http.Router<Text>) {
  accounts.add_routes(edit router)
  airline_routes.add_routes(edit router)
  referee.add_routes(edit router)
  map_routes.add_routes(edit router)
  timetable_routes.add_routes(edit router)
  plan_routes.add_routes(edit router)
  result_routes.add_routes(edit router)
  closing_jobs.add_jobs(edit router)
  daily.add_job(edit router)
  router.health("/healthz", () => true)
}

fn sign_in(request: http.SignInRequest) -> auth.SignIn<Text> {
  members.identify_caller(request, database.members())
}

// HOSTS lists the names that the server answers to, DATA is the folder for its data, and DAY_LENGTH
// is the real time from one of the game's days to the next. REFEREE_NAME and REFEREE_PASSWORD set
// up the referee.
fn main() {
  system.private_file_modes()  // so that this machine's other users can't read what it saves
  host = settings.host("HOST") else "127.0.0.1"
  port = settings.port("PORT") else 8080
  day_length = DayLength.of(settings.duration("DAY_LENGTH") else 24h)
    else fail settings.invalid("DAY_LENGTH", "it has to be at least 1s")

  // Only a plan needs more room than a week, and its routes set their own limit.
  http_config = http.Config { max_body: max_week_bytes, staff_role: referee.role }

  // Check the settings first, since opening the data may upgrade it, and that can't be undone.
  http_config.validate(host)
  with saved_state.Store = database.open() {
    referee.set_up()
    daily.start_season(day_length)
    cores.each(config.core_count(port), _ => {
      http.serve(
        host,
        port,
        http_config,
        sign_in,
        http.coded_errors,
        add_routes,
        store: database.upkeep(),
      )
    })
  }
}
