// Tries every route as every kind of caller.
import server/access_test { Customer }
import server/request_search
import server/scenarios { anonymous, wait }
import /src/calendar { Weekday, clock }
import /src/main
import ./helpers/players {
  code_of, found, log_in, player, publish, publish_plan, send_trial, sign_up,
}
import ./helpers/server { end_the_day, referee_settings, with_server }
import ./helpers/weeks { line, round_trip }

test "every route refuses a guest, and a session that has logged out" with scenarios {
  with_server(() => {
    (ann, spare) = (player("ann"), log_in("ann"))
    expect publish(spare, "AN", 1, round_trip("naxos")).status() == 200
    end_the_day()
    expect spare.post("/logout", "").status() == 204

    for (method, pattern) in scenarios.served_routes() {
      if pattern is "/join" | "/login" | "/healthz" { continue }
      for path in scenarios.fill_in_path(pattern, ["AN", "1", "mon", "naxos"]) {
        for client in [spare, anonymous()] { expect client.call(method, path, "").status() == 401 }
      }
    }

    expect ann.get("/airlines/AN/planes/1").int_at("flights.size") == 2
  })
}

// With one-minute days, one passes during each set-up, while its sessions are still new enough to
// close an account.
fn with_referee_and_short_days(scenario: fn()) {
  scenarios.run(main.main, settings: referee_settings + ["DAY_LENGTH=1m"], scenario)
}

// A day's tour of every airport.
fn grand_tour(weekday: Weekday) -> List<Text> {
  stops = [
    "athens", "syros", "mykonos", "paros", "naxos", "milos", "santorini", "heraklion", "astypalaia",
    "rhodes", "kos", "athens",
  ]

  List.filled_by(stops.size - 1, i => {
    line("{clock(360 + 80 * i)}", stops[i], stops[i + 1], days: [weekday.name])
  })
}

// Each customer makes its tour on a different day, since Astypalaia has one stand.
fn set_up_customer(name: Str) -> Customer {
  (owner, spare) = (sign_up(name), log_in(name))
  expect spare.post("/logout", "").status() == 204

  turn = access_test.names.find_where(it => it == name) else panic("that's one of the names")
  expect found(owner, code_of(name)).status() == 201
  expect publish(owner, code_of(name), 1, round_trip("rhodes")).status() == 200
  expect publish(owner, code_of(name), 2, grand_tour(Weekday.all[turn])).status() == 200
  expect send_trial(owner, code_of(name), [(2, grand_tour(Weekday.all[turn]))]).status() == 200
  expect publish_plan(owner, code_of(name), [(2, grand_tour(Weekday.all[turn]))]).status() == 200
  wait(1m)

  // The spare isn't among the `leavers`, who may still use what's shared, as every read is.
  Customer {
    people: [owner],
    refused: [(spare, "/* except /join /login /healthz")],
    staff: [log_in("ref")],
    staff_only: ["DELETE /airlines/:code"],
  }
}

test "no route lets a player change a rival's airline" with scenarios {
  set_time_limit(5m)
  access_test.run(with_referee_and_short_days, set_up_customer, [:shared("GET /*")])
}

// POST /airlines only works with a free code, for a member who has no airline. So this also has an
// airline that has closed, whose request the search can copy, and a newcomer to send it. The
// referee closes another.
fn set_up_with_newcomer(name: Str) -> Customer {
  expect player("z{name}").delete("/me").status() == 204
  _ = player("y{name}")
  expect log_in("ref").delete("/airlines/{code_of("y{name}")}").status() == 204
  customer = set_up_customer(name)
  Customer { ..customer, people: customer.people + [sign_up("new{name}")] }
}

test "no sequence of requests breaks a rule" (seed: request_search.Seed) with scenarios {
  request_search.run(with_referee_and_short_days, seed, set_up_with_newcomer)
}
