// Plays a full game on the built server, for what a simulation can't show: real sockets and files,
// and speed. It has 40 airlines, every island's stands are busy all week, and every seat costs 1
// euro. PROGRAM is the program's path, PORT is a free port, and URL is its address.
import exec
import json { Json }
import settings
import tasks
import unix
import web
import ./built_server { Line, Week, join, line, publish, start }

data Airport { name: Text, stands: Int, minutes_to: Map<Text, Int> }
data Airports is Json { airports: List<Airport> }
data PlaneWeek { plane: Int, flights: List<Line> }
data Plan is Json { planes: List<PlaneWeek> }
data Clash { airport: Text }
data Trial is Json { fits: Bool, clashes: List<Clash> }
data Today is Json { day: Int }
data Bulletin is Json { flights: Int, tickets: Int, with_connections: Int }
data Accounts { stands: Int }
data Load { boarded: Int, rebooked: Int = 0 }
data FlightLog { load: Load }
data PlaneLog { flights: List<FlightLog> }
data Missed { at_fault: Text, rebooked: Int = 0 }
data Report is Json { accounts: Accounts, planes: List<PlaneLog>, missed_connections: List<Missed> }

fn code_of(number: Int) -> Text { "{Char(u8(65 + number / 26))}{Char(u8(65 + number % 26))}" }

// Two planes from Athens take turns on each stand, and each takes it a minute after the other left.
fn shuttles(airports: [Airport]) -> List<Week> {
  var weeks = List<Week>()
  for island in airports {
    hold = (island.minutes_to.get("athens") else continue) + 25
    for shuttle in 0..2 * island.stands {
      var flights = List<Line>(), out = 360 + shuttle % 2 * (hold + 1)
      while out + hold <= 1200 {
        flights.push(line(out, "athens", island.name))
        flights.push(line(out + hold, island.name, "athens"))
        out += 2 * (hold + 1)
      }

      weeks.push(Week { flights })
    }
  }

  weeks
}

// The most that an airline can owe for: as many of its planes as fit stay all day on each island
// in turn, and are then withdrawn.
fn hold_every_island(api: web.Client, code: Str, airports: [Airport]) {
  for island in airports.filter(airport => airport.name != "athens") {
    stay = Week { flights: [line(360, "athens", island.name), line(1200, island.name, "athens")] }
    planes = min(3, island.stands)
    for plane in 1..=planes { publish(api, code, plane, stay) }
    for plane in 1..=planes { publish(api, code, plane, Week { flights: [] }) }
  }
}

// The most flights that a plan can have: each plane goes between Paros and Naxos every 40 minutes.
fn busiest_plan() -> Plan {
  islands = ["paros", "naxos"]
  flights = List.filled_by(22, i => line(360 + 40 * i, islands[i % 2], islands[1 - i % 2]))
  Plan { planes: [1, 2, 3].map(plane => PlaneWeek { plane, flights }) }
}

// Returns how long the trial took.
fn try_busiest_plan(api: web.Client, code: Str) -> Duration {
  started = Clock.monotonic()
  trial = api.post_json<Trial>("/airlines/{code}/trial", json.encode(busiest_plan()))
  if trial.fits or trial.clashes.size < 7 { panic("a trial missed some clashes") }
  Clock.monotonic() - started
}

// This needs an optimized server, which only `stet test --thorough --scripts` builds. Without
// `--thorough`, a script gets a development build, whose trials take over a second, so this fails.
fn check_trial_speed(players: [web.Client]) {
  // One quick trial of three is enough, since other tests share the machine.
  if [1, 2, 3].all(_ => try_busiest_plan(players[39], code_of(39)) >= 1s) {
    panic("a trial took a second, which is to be expected only without --thorough")
  }
}

fn check_trials_at_once(players: [web.Client]) {
  _ = tasks.map_index(8, number => try_busiest_plan(players[number], code_of(number)))
}

fn check_republishing(players: [web.Client]) {
  for number, player in players {
    path: Url = "/airlines/{code_of(number)}/planes"
    published = player.get_json<json.RawJson>(path)
    _ = player.request(path, web.Request { method: "PUT", body: :json(json.encode(published)) })
  }
}

fn wait_for_a_week(api: web.Client) {
  deadline = Clock.monotonic() + 60s
  while api.get_json<Today>("/today").day <= 7 {
    if Clock.monotonic() > deadline { panic("a week wasn't flown in a minute") }
    _ = tasks.sleep(200ms)
  }
}

fn check_flights_and_sales(api: web.Client, weeks: [Week]) {
  sunday = api.get_json<Bulletin>("/days/7")
  if sunday.flights != weeks.sum(week => week.flights.size) { panic("flights were lost") }
  if sunday.tickets < 3_000 or sunday.with_connections < 1_000 {
    panic("too few tickets were sold")
  }
}

// The islands have 24 stands, if none is counted as having more than an airline's three planes.
fn check_stand_charges(api: web.Client) {
  for number in 0..40 {
    monday = api.get_json<Report>("/airlines/{code_of(number)}/days/1")
    if monday.accounts.stands != 24 * 840 { panic("stands that were given up weren't charged") }
  }
}

// Returns how many travelers were rebooked on this day, and checks that each was paid for.
fn count_rebooked(api: web.Client, day: Int) -> Int {
  var carried = 0, paid_for = 0
  for number in 0..40 {
    code = code_of(number)
    report = api.get_json<Report>("/airlines/{code}/days/{day}")
    loads = report.planes.flat_map(plane => plane.flights.map(flight => flight.load))
    if loads.any(load => load.boarded > 19) { panic("a plane carried too many") }
    carried += loads.sum(load => load.rebooked)
    paid_for += report.missed_connections.filter(it => it.at_fault == code).sum(it => it.rebooked)
  }

  if carried != paid_for {
    panic("the rebooked who were carried aren't those who were paid for")
  }

  carried
}

fn check_rebooking(api: web.Client) {
  rebooked = [1, 2, 3, 4, 5, 6, 7].map(day => count_rebooked(api, day))
  if rebooked.sum() == 0 { panic("nobody was rebooked all week") }
}

// `get` fails unless the reply is a success.
fn check_largest_pages(api: web.Client) {
  _ = api.get("/airlines")
  _ = api.get("/airlines/AA/days/7")
  _ = api.get("/timetable/sun")
  _ = api.get("/airports/athens/stands/sun")
}

fn check_clean_stop(server: exec.Child) {
  // On Windows, :term is a kill.
  stopped = exec.stop(server, :term, 10s)
  if stopped is not :exited(0) and Process.system() is not :windows {
    panic("the server didn't stop cleanly")
  }
}

fn main() {
  url = settings.url("URL") else panic("URL isn't set")
  var server = start("DAY_LENGTH", "24h")
  players = List.filled_by(40, number => join(url, code_of(number)))
  api = players[0]
  airports = api.get_json<Airports>("/airports").airports
  for number, player in players { hold_every_island(player, code_of(number), airports) }
  weeks = shuttles(airports)
  for index, week in weeks {
    publish(players[index % 40], code_of(index % 40), index / 40 + 1, week)
  }

  check_trial_speed(players)
  check_trials_at_once(players)
  check_republishing(players)

  // The checks after this kill also show that the timetables and bills were really on the disk.
  _ = exec.stop(server, :kill, 0s)
  server = start("DAY_LENGTH", "1s")
  wait_for_a_week(api)

  check_flights_and_sales(api, weeks)
  check_stand_charges(api)
  check_rebooking(api)
  check_largest_pages(api)
  check_clean_stop(server)
}
