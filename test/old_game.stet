// Closes airlines that have 10,000 days of reports, on the built server with little memory, since a
// scene has no memory limit. PORT is a free port, and URL is its address.
import exec
import json { Json }
import settings
import tasks
import web
import server/rules
import server/saved_state
import ../src/season { weekday_of }
import ../src/state { State, database, season_key }
import ./built_server { Week, join, line, publish, start }
import ./calm_day

const days = 10_000

data Standing { code: Text }
data Standings is Json { airlines: List<Standing> }

// Six round trips a day between Athens and Mykonos.
fn mykonos_week(first_departure: Int) -> Week {
  trips = List.filled_by(6, trip => first_departure + 140 * trip)
  flights = trips.flat_map(out => [
    line(out, "athens", "mykonos", fare: 45),
    line(out + 60, "mykonos", "athens", fare: 45),
  ])

  Week { flights }
}

// Selling takes most of a real day's time, so this one has no travelers. Its reports take as much
// memory to read as real ones.
fn fly_quiet_day(edit state: State, now: Moment) {
  season = state.season()
  state.record(season.day, calm_day.play(state.aircraft(), weekday_of(season.day), []))
  state.seasons.put(season_key, season.next(now))
}

// The server has to be stopped.
fn age_the_game() {
  with saved_state.Store = database.open() {
    for _ in 0..days {
      database.change(rules.no_caller(), (state, tx) => fly_quiet_day(edit state, tx.now))
    }
  }
}

fn leave(api: web.Client) { _ = api.request("/me", web.Request { method: "DELETE" }) }

// The rival publishes throughout.
fn wait_until_alone(rival: web.Client, code: Str) {
  deadline = Clock.monotonic() + 10s
  loop {
    publish(rival, code, 1, mykonos_week(430))
    if rival.get_json<Standings>("/airlines").airlines == [Standing { code }] { return }
    if Clock.monotonic() > deadline { panic("an airline didn't close in ten seconds") }
    _ = tasks.sleep(50ms)
  }
}

fn found_afresh(url: Url, code: Str) -> web.Client {
  api = join(url, code)
  for day in [1, days / 2, days] {
    if api.send("/airlines/{code}/days/{day}", web.Request {}).status() != some(404) {
      panic("a new airline has an old one's report")
    }
  }

  api
}

fn main() {
  url = settings.url("URL") else panic("URL isn't set")
  var server = start("STET_MEMORY", "64M")
  (aa, ab) = (join(url, "AA"), join(url, "AB"))
  for plane in 1..=3 {
    publish(aa, "AA", plane, mykonos_week(360))
    publish(ab, "AB", plane, mykonos_week(430))
  }

  _ = exec.stop(server, :term, 10s)
  age_the_game()
  server = start("STET_MEMORY", "64M")
  leave(aa)
  wait_until_alone(ab, "AB")
  new_aa = found_afresh(url, "AA")
  _ = ab.get("/airlines/AB/days/1")

  leave(ab)
  _ = exec.stop(server, :kill, 0s)
  server = start("STET_MEMORY", "64M")
  wait_until_alone(new_aa, "AA")
  _ = found_afresh(url, "AB")
  _ = exec.stop(server, :term, 10s)
}
