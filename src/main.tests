// These tests run the real server on a simulated network, disk and clock.
import tasks
import server/access_test { Customer }
import server/request_search
import server/scenarios { TestClient, anonymous, day, start, wait }
import ./calendar { Weekday, clock }
import ./scenes/helpers/players {
  code_of, found, log_in, player, publish, publish_each, publish_plan, report_on, send_trial,
  sign_up,
}
import ./scenes/helpers/server { end_the_day, referee_settings, with_referee, with_server }
import ./scenes/helpers/weeks { all_to, line, parking, round_trip }

test "every route refuses a guest, and a session that has logged out" with scenarios {
  with_server(() => {
    (ann, spare) = (player("ann"), log_in("ann"))
    expect publish(spare, "AN", 1, round_trip("naxos")).status() == 200
    end_the_day()
    expect spare.post("/logout", "").status() == 204

    for (method, pattern) in scenarios.served_routes() {
      if pattern is "/join" | "/login" | "/healthz" { continue }
      for path in scenarios.fill_in_path(pattern, ["AN", "1", "mon", "naxos"]) {
        for client in [spare, anonymous()] { expect client.call(method, path, "").status() == 401 }
      }
    }

    expect ann.get("/airlines/AN/planes/1").int_at("flights.size") == 2
  })
}

test "an old session needs the password to leave, which frees the airline's code" with scenarios {
  with_server(() => {
    (ann, bo) = (player("ann"), sign_up("bo"))
    wait(day)
    expect ann.delete("/me").status() == 403
    expect ann.call("DELETE", "/me", `{"password":"ann password"}`).status() == 204
    wait(1m)
    expect found(bo, "AN").status() == 201
  })
}

// Starts on a game that an older build saved.
fn with_saved_game(data: [(Str, [u8])], settings: [Str], scenario: fn()) {
  files = data.map(((name, bytes)) => ("data/{name}", bytes))
  scenarios.run(
    main,
    settings: settings,
    files: files.map(((path, bytes)) => (path[..], bytes)),
    scenario,
  )
}

// Each of the four lines has a path, and what the older build sent for it.
fn expect_old_replies(client: TestClient, replies: Str) {
  expect replies.lines().size == 4
  for saved in replies.lines() {
    (path, body) = saved.cut(' ')
    expect body == client.get(path).body[..]
  }
}

// The last build without rebooking saved this game, in which a traveler was stranded on day 1
// though a later flight had room.
const before_rebooking = embed "../test/before_rebooking/data/"
const replies_before_rebooking: Str = embed "../test/before_rebooking/replies.txt"

test "a game that was saved before rebooking reads as it did, and plays on" with scenarios {
  with_saved_game(before_rebooking, [], () => {
    visitor = sign_up("visitor")
    expect_old_replies(visitor, replies_before_rebooking)
    end_the_day()
    expect report_on(visitor, "BB", 2).planes[0].flights.size == 4
  })
}

fn open_airlines(client: TestClient) -> List<Text> {
  standings = client.get("/airlines")
  List.filled_by(standings.int_at("airlines.size"), i => standings.text_at("airlines.{i}.code"))
}

// Expects that AA is nowhere to be seen, and that a newcomer who founds it again starts afresh.
fn expect_no_trace_of_aa(client: TestClient) {
  expect not open_airlines(client).has("AA")
  expect not client.get("/timetable/sun").contains(`"AA"`)
  expect not client.get("/airports/astypalaia/stands/mon").contains(`"AA"`)
  expect client.get("/airlines/AA/days/1").status() == 404

  newcomer = sign_up("newcomer")
  expect found(newcomer, "AA").status() == 201
  expect newcomer.get("/airlines")
    .contains(`"code":"AA","name":"Air AA","is_yours":true,"profit":0,"last_week":0,"passengers":0`)
  for number in 1..=newcomer.get("/today").int_at("day") {
    expect newcomer.get("/airlines/AA/days/{number}").status() == 404
  }
}

// The last build without a referee saved this game after two days, in which AA's week is
// `parking()`. The replies are BB's reports and the bulletins.
const before_referee = embed "../test/before_referee/data/"
const replies_before_referee: Str = embed "../test/before_referee/replies.txt"

test "the referee frees an island in a game that was saved before there was one" with scenarios {
  with_saved_game(before_referee, referee_settings, () => {
    cc = player("cc")
    expect publish(cc, "CC", 1, round_trip("astypalaia")).status() == 409
    expect log_in("ref").delete("/airlines/AA").status() == 204
    wait(1s)
    expect publish(cc, "CC", 1, round_trip("astypalaia")).status() == 200
    expect_no_trace_of_aa(cc)
    expect_old_replies(cc, replies_before_referee)
  })
}

test "closing an airline removes its owner's account, and leaves its rival alone" with scenarios {
  with_server(() => {
    (aa, bb) = (player("aa"), player("bb"))
    publish_each(aa, 1, [parking()])
    end_the_day()
    expect publish(bb, "BB", 1, round_trip("astypalaia")).status() == 409
    before = report_on(bb, "BB", 1)

    start(referee_settings.map(it => copy it))
    expect log_in("ref").delete("/airlines/AA").status() == 204
    expect aa.get("/today").status() == 401
    expect anonymous().post("/login", "name=aa&password=aa+password", :form).status() == 401
    wait(1s)
    expect publish(bb, "BB", 1, round_trip("astypalaia")).status() == 200
    expect report_on(bb, "BB", 1) == before
    expect_no_trace_of_aa(bb)
  })
}

test "only the referee can close an airline by its code, and has no other power" with scenarios {
  with_referee(() => {
    (aa, bb, ref) = (player("aa"), player("bb"), log_in("ref"))
    before = publish_plan(aa, "AA", all_to("kos")).body
    expect anonymous().delete("/airlines/AA").status() == 401
    for member in [aa, bb] {
      for code in ["AA", "ZZ"] { expect member.delete("/airlines/{code}").status() == 403 }
    }

    expect ref.delete("/airlines/ZZ").status() == 404
    expect publish(ref, "AA", 1, []).status() == 403
    expect publish_plan(ref, "AA", [(1, [])]).status() == 403
    expect send_trial(ref, "AA", []).status() == 403
    wait(1m)
    expect aa.get("/airlines/AA/planes").body == before
  })
}

test "nobody becomes the referee by joining, even under the name that's later set" with scenarios {
  with_server(() => {
    (first, aa) = (sign_up("ref"), player("aa"))
    for member in [first, aa, sign_up("referee"), sign_up("admin")] {
      expect member.delete("/airlines/AA").status() == 403
    }

    start(referee_settings.map(it => copy it))
    expect first.delete("/airlines/AA").status() == 403
    expect log_in("ref").delete("/airlines/AA").status() == 403
    wait(1m)
    expect open_airlines(aa) == ["AA"]
  })
}

test "the referee stays through restarts, until a new name replaces them" with scenarios {
  with_referee(() => {
    first = log_in("ref")
    expect found(first, "AA").status() == 201
    start([])
    expect first.delete("/airlines/ZZ").status() == 404

    start(["REFEREE_NAME=second", "REFEREE_PASSWORD=second password"])
    expect first.delete("/airlines/AA").status() == 403
    expect log_in("second").delete("/airlines/AA").status() == 204
    expect first.get("/today").status() == 401
  })
}

test "a referee who plays can close their own airline, which removes them too" with scenarios {
  with_referee(() => {
    (ref, bb) = (log_in("ref"), player("bb"))
    expect found(ref, "AA").status() == 201
    expect ref.delete("/airlines/AA").status() == 204
    wait(1s)
    expect ref.get("/today").status() == 401
    expect_no_trace_of_aa(bb)
  })
}

test "an airline closes once, if its owner publishes and leaves as the referee closes it"
    with scenarios {
  set_time_limit(5m)
  with_referee(() => {
    (aa, bb, ref) = (player("aa"), player("bb"), log_in("ref"))
    statuses = simulate(only: [], () => tasks.map_index(3, turn => match turn {
      0 => ref.delete("/airlines/AA").status()
      1 => aa.delete("/me").status()
      else => publish(aa, "AA", 1, parking()).status()
    }))

    expect (statuses[0], statuses[1]) is (204, 204) | (204, 401) | (404, 204)
    expect statuses[2] is 200 | 401
    wait(1s)
    expect_no_trace_of_aa(bb)
  })
}

test "whatever fails, a closed airline leaves nothing behind" with scenarios {
  set_time_limit(5m)
  with_referee(() => {
    (aa, bb, ref) = (player("aa"), player("bb"), log_in("ref"))
    publish_each(aa, 1, [parking()])
    end_the_day()
    publish_each(aa, 1, [parking()])
    reply = simulate(() => {
      closed = ref.delete("/airlines/AA")
      wait(1s)
      closed
    })

    wait(2m)
    if reply.end is not :status(204) and aa.get("/today").status() == 200 {
      expect open_airlines(bb).has("AA") and aa.get("/airlines/AA/days/1").status() == 200
      return
    }

    for name in ["airlines", "books", "reports"] { expect scenarios.stored_rows(name).size == 1 }
    for name in ["earlier_stands", "erasures"] { expect scenarios.stored_rows(name).is_empty() }
    expect_no_trace_of_aa(bb)
  })
}

// With one-minute days, one passes during each set-up, while its sessions are still new enough to
// close an account.
fn with_referee_and_short_days(scenario: fn()) {
  scenarios.run(main, settings: referee_settings + ["DAY_LENGTH=1m"], scenario)
}

// A day's tour of every airport.
fn grand_tour(weekday: Weekday) -> List<Text> {
  stops = [
    "athens", "syros", "mykonos", "paros", "naxos", "milos", "santorini", "heraklion", "astypalaia",
    "rhodes", "kos", "athens",
  ]

  List.filled_by(stops.size - 1, i => {
    line("{clock(360 + 80 * i)}", stops[i], stops[i + 1], days: [weekday.name])
  })
}

// Each customer makes its tour on a different day, since Astypalaia has one stand.
fn set_up_customer(name: Str) -> Customer {
  (owner, spare) = (sign_up(name), log_in(name))
  expect spare.post("/logout", "").status() == 204

  turn = access_test.names.find_where(it => it == name) else panic("that's one of the names")
  expect found(owner, code_of(name)).status() == 201
  expect publish(owner, code_of(name), 1, round_trip("rhodes")).status() == 200
  expect publish(owner, code_of(name), 2, grand_tour(Weekday.all[turn])).status() == 200
  expect send_trial(owner, code_of(name), [(2, grand_tour(Weekday.all[turn]))]).status() == 200
  expect publish_plan(owner, code_of(name), [(2, grand_tour(Weekday.all[turn]))]).status() == 200
  wait(1m)

  // The spare isn't among the `leavers`, who may still use what's shared, as every read is.
  Customer {
    people: [owner],
    refused: [(spare, "/* except /join /login /healthz")],
    staff: [log_in("ref")],
    staff_only: ["DELETE /airlines/:code"],
  }
}

test "no route lets a player change a rival's airline" with scenarios {
  set_time_limit(5m)
  access_test.run(with_referee_and_short_days, set_up_customer, [:shared("GET /*")])
}

// POST /airlines only works with a free code, for a member who has no airline. So this also has an
// airline that has closed, whose request the search can copy, and a newcomer to send it. The
// referee closes another.
fn set_up_with_newcomer(name: Str) -> Customer {
  expect player("z{name}").delete("/me").status() == 204
  _ = player("y{name}")
  expect log_in("ref").delete("/airlines/{code_of("y{name}")}").status() == 204
  customer = set_up_customer(name)
  Customer { ..customer, people: customer.people + [sign_up("new{name}")] }
}

test "no sequence of requests breaks a rule" (seed: request_search.Seed) with scenarios {
  request_search.run(with_referee_and_short_days, seed, set_up_with_newcomer)
}
