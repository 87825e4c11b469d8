// These tests run the real server on a simulated network, disk and clock.
import json
import tasks
import server/access_test { Customer }
import server/request_search
import server/scenarios { Reply, TestClient, anonymous, day, kill, move_clock, start, wait }
import ./bulletin { Bulletin }
import ./calendar { Weekday, clock }
import ./game_day
import ./rotation { Rotation }
import ./samples { plain_report, tour }
import ./schedule { Aircraft }
import ./season { Season, weekday_of }
import ./scenes/helpers/players {
  bulletin_on, code_of, found, log_in, player, publish, publish_each, publish_plan, report_on,
  send_trial, sign_up,
}
import ./scenes/helpers/server {
  end_the_day, referee_settings, saved_seed, with_choice_of_seed, with_referee, with_server,
}
import ./scenes/helpers/weeks { all_to, line, onward_from_paros, parking, round_trip }

test "every route refuses a guest, and a session that has logged out" with scenarios {
  with_server(() => {
    (ann, spare) = (player("ann"), log_in("ann"))
    expect publish(spare, "AN", 1, round_trip("naxos")).status() == 200
    end_the_day()
    expect spare.post("/logout", "").status() == 204

    for (method, pattern) in scenarios.served_routes() {
      if pattern is "/join" | "/login" | "/healthz" { continue }
      for path in scenarios.fill_in_path(pattern, ["AN", "1", "mon", "naxos"]) {
        for client in [spare, anonymous()] { expect client.call(method, path, "").status() == 401 }
      }
    }

    expect ann.get("/airlines/AN/planes/1").int_at("flights.size") == 2
  })
}

test "an old session needs the password to leave, which frees the airline's code" with scenarios {
  with_server(() => {
    (ann, bo) = (player("ann"), sign_up("bo"))
    wait(day)
    expect ann.delete("/me").status() == 403
    expect ann.call("DELETE", "/me", `{"password":"ann password"}`).status() == 204
    wait(1m)
    expect found(bo, "AN").status() == 201
  })
}

test "each day flies that weekday's timetable, from where the planes last landed" with scenarios {
  with_server(() => {
    ann = player("ann")
    _ = publish(ann, "AN", 1, [
      line("06:00", "athens", "rhodes", fare: 60, days: ["tue"]),
      line("06:00", "rhodes", "athens", fare: 60, days: ["mon"]),
    ])
    expect ann.get("/today").text_at("weekday") == "mon"
    expect ann.get("/today").is_time_near("flies_at", day)
    expect ann.get("/airlines/AN/days/1").status() == 404

    for _ in 0..2 { end_the_day() }
    _ = publish(ann, "AN", 1, [])
    end_the_day()
    expect ann.get("/today").int_at("day") == 4

    planes = [1, 2, 3].map(number => copy report_on(ann, "AN", number).planes[0])
    expect planes.map(it => (it.started_at, it.empty_legs.size, it.flights.size, it.ended_at))
      == [(:athens, 1, 1, :athens), (:athens, 0, 1, :rhodes), (:rhodes, 1, 0, :athens)]
    expect planes[0].flights[0].load.boarded > 0
  })
}

test "the bulletin and the standings agree with the reports" with scenarios {
  with_server(() => {
    (ann, bo) = (player("ann"), player("bo"))
    _ = publish(ann, "AN", 1, round_trip("kos", fare: 999))
    _ = publish(bo, "BO", 1, round_trip("santorini"))
    forecast = ann.get("/today").int_at("wind_beaufort")
    expect ann.get("/days/1").status() == 404
    for _ in 0..8 { end_the_day() }

    (news, reports) = (ann.get("/days/1"), List.filled_by(8, i => report_on(bo, "BO", i + 1)))
    expect news.int_at("wind_beaufort") == forecast and news.int_at("flights") == 4
    expect news.int_at("travelers") == 2_800 and news.int_at("arrived") == reports[0].passengers()
    expect news.int_at("unserved.0.travelers") >= news.int_at("unserved.14.travelers")

    standings = ann.get("/airlines")
    expect standings.text_at("airlines.0.code") == "BO"
    expect standings.int_at("airlines.0.profit") == reports.sum(it => it.accounts.profit)
    expect standings.int_at("airlines.0.last_week") == reports[1..].sum(it => it.accounts.profit)
    expect standings.int_at("airlines.0.passengers") == reports.sum(it => it.passengers())
    expect standings.json_at("airlines.0.is_yours") == "false"
    expect standings.json_at("airlines.1.is_yours") == "true"
    expect standings.int_at("airlines.1.passengers") == 0
  })
}

test "the wind that's forecast closes airports, and holds up their flights" with scenarios {
  set_time_limit(120s)
  with_server(() => {
    ann = player("ann")
    _ = publish(ann, "AN", 1, [8, 11, 14, 17].flat_map(hour => {
      round_trip("mykonos", "{clock(60 * hour)}", "{clock(60 * hour + 90)}")
    }))

    var calm_days = 0, held_up = 0
    for number in 1..=21 {
      forecast = ann.get("/today").int_at("wind_beaufort")
      end_the_day()
      closures = bulletin_on(ann, number).closures
      expect closures.all(it => it.airport.closes_at is some(limit) and forecast >= limit)
      calm_days += Int(closures.is_empty())

      for flight in report_on(ann, "AN", number).planes[0].flights {
        if flight.canceled == :wind or (flight.flown?.delay.wind else 0) > 0 {
          held_up += 1
          expect closures.any(it => it.airport == :mykonos)
        }

        flown = flight.flown else continue
        there = if flight.to == :mykonos { flown.landed.minute } else { flown.left.minute }
        expect not closures.any(it => {
          it.airport == :mykonos and it.from.minute <= there < it.until.minute
        })
      }
    }

    expect calm_days > 0 and held_up > 0
  })
}

test "each day is played with its own weekday, wind and luck, across restarts" with scenarios {
  set_time_limit(120s)
  with_server(() => {
    ann = player("ann")
    _ = publish(ann, "AN", 2, round_trip("naxos", days: ["mon"]))

    weeks = [
      Rotation.grounded(),
      tour(:athens, [(480, :naxos), (600, :athens)]),
      Rotation.grounded(),
    ]
    var aircraft =
      List.filled_by(3, i => Aircraft { airline: "AN", number: i + 1, rotation: weeks[i] })
    var season = Season(saved_seed(), Moment.epoch(), day)
    for number in 1..=9 {
      if number == 4 { start([]) }
      expect ann.get("/today").int_at("wind_beaufort") == season.wind()
      end_the_day()

      var luck = season.luck()
      played = game_day.play(aircraft, weekday_of(number), season.wind(), edit luck)
      result = plain_report(played, "AN")
      expect bulletin_on(ann, number) == Bulletin.of(played, season.wind())
      expect report_on(ann, "AN", number) == result
      for index, log in result.planes { aircraft[index].parked_at = log.ended_at }
      season = season.next(season.flies_at)
    }
  })
}

// What airline AN's owner is sent by a few writes, and then by every GET route, with values that
// work and some that don't. Calling this again changes nothing.
fn everything_seen_by(client: TestClient) -> List<Reply> {
  paths = scenarios.served_routes()
    .filter(((method, _)) => method == "GET")
    .flat_map(((_, pattern)) => scenarios.fill_in_path(pattern, ["AN", "1", "2", "mon", "naxos"]))
  writes = [
    found(client, "XY"),
    publish(client, "AN", 1, round_trip("astypalaia")),
    publish(client, "AN", 2, round_trip("astypalaia")),
    send_trial(client, "AN", [(2, round_trip("astypalaia"))]),
    publish_plan(client, "AN", []),
  ]

  writes + paths.map(path => client.get(path))
}

test "no reply has the seed, before or after a day is flown" with scenarios {
  with_server(() => {
    (ann, seed) = (player("ann"), saved_seed())
    for _ in 0..2 {
      expect not everything_seen_by(ann).any(reply => reply.contains("{seed}"))
      end_the_day()
    }
  })
}

test "no reply tells two seeds apart, unless their forecasts differ" with scenarios {
  set_time_limit(120s)
  seeds =
    List.filled_by(100, seed => seed).group_by(seed => Season(seed, Moment.epoch(), day).wind())
  with_choice_of_seed(() => {
    ann = player("ann")
    seen = [seeds[8][0], seeds[8][1], seeds[3][0]].map(seed => {
      start(["SEED={seed}"])
      everything_seen_by(ann).map(reply => (reply.status(), copy reply.body))
    })

    expect seen[0] == seen[1] and seen[0] != seen[2]
  })
}

test "a trial is the same whatever the seed or the forecast, and after a restart" with scenarios {
  set_time_limit(120s)
  seeds =
    List.filled_by(100, seed => seed).group_by(seed => Season(seed, Moment.epoch(), day).wind())
  with_choice_of_seed(() => {
    (aa, bb, plan) = (player("aa"), player("bb"), onward_from_paros("08:55"))
    expect publish(bb, "BB", 1, round_trip("paros", "08:00", "12:00", fare: 1)).status() == 200
    first = send_trial(aa, "AA", plan)
    expect send_trial(aa, "AA", plan).body == first.body
    for seed in [seeds[3][0], seeds[8][0]] {
      start(["SEED={seed}"])
      expect saved_seed() == seed and send_trial(aa, "AA", plan).body == first.body
    }

    end_the_day()
    expect aa.get("/today").int_at("day") == 2
    expect send_trial(aa, "AA", plan).json_at("days") == first.json_at("days")
  })
}

test "whatever fails, a day is flown once" with scenarios {
  set_time_limit(5m)
  with_server(() => {
    ann = player("ann")
    _ = publish(ann, "AN", 1, round_trip("naxos"))
    simulate(() => end_the_day())
    wait(2m)
    expect ann.get("/today").int_at("day") == 2
    expect report_on(ann, "AN", 1).planes[0].flights.size == 2
  })
}

test "the game pauses while the server is down, and days can be made shorter" with scenarios {
  with_server(() => {
    ann = player("ann")
    kill()
    move_clock(day * 5)
    start([])
    wait(5s)
    expect ann.get("/today").int_at("day") == 2

    kill()
    start(["DAY_LENGTH=1m"])
    wait(150s)
    expect ann.get("/today").int_at("day") == 4
  })
}

fn next_flight(client: TestClient) -> (Int, Moment) {
  today = client.get("/today")
  (today.int_at("day"), json.decode<Moment>(today.json_at("flies_at")))
}

test "after an outage, the next day flies at the first usual hour that's half a day away"
    with scenarios {
  with_server(() => {
    ann = sign_up("ann")
    (_, due) = next_flight(ann)
    (outage, days_later) = each((5s, 1), (12h - 1m, 1), (12h + 1m, 2), (23h, 2), (80h, 4))
    kill()
    move_clock(day + outage)
    for _ in 0..2 {
      start([])
      wait(5s)
      expect next_flight(ann) == (2, due + day * days_later)
    }
  })
}

// Starts on a game that an older build saved.
fn with_saved_game(data: [(Str, [u8])], settings: [Str], scenario: fn()) {
  files = data.map(((name, bytes)) => ("data/{name}", bytes))
  scenarios.run(
    main,
    settings: settings,
    files: files.map(((path, bytes)) => (path[..], bytes)),
    scenario,
  )
}

// Each of the four lines has a path, and what the older build sent for it.
fn expect_old_replies(client: TestClient, replies: Str) {
  expect replies.lines().size == 4
  for saved in replies.lines() {
    (path, body) = saved.cut(' ')
    expect body == client.get(path).body[..]
  }
}

// The last build without rebooking saved this game, in which a traveler was stranded on day 1
// though a later flight had room.
const before_rebooking = embed "../test/before_rebooking/data/"
const replies_before_rebooking: Str = embed "../test/before_rebooking/replies.txt"

test "a game that was saved before rebooking reads as it did, and plays on" with scenarios {
  with_saved_game(before_rebooking, [], () => {
    visitor = sign_up("visitor")
    expect_old_replies(visitor, replies_before_rebooking)
    end_the_day()
    expect report_on(visitor, "BB", 2).planes[0].flights.size == 4
  })
}

fn open_airlines(client: TestClient) -> List<Text> {
  standings = client.get("/airlines")
  List.filled_by(standings.int_at("airlines.size"), i => standings.text_at("airlines.{i}.code"))
}

// Expects that AA is nowhere to be seen, and that a newcomer who founds it again starts afresh.
fn expect_no_trace_of_aa(client: TestClient) {
  expect not open_airlines(client).has("AA")
  expect not client.get("/timetable/sun").contains(`"AA"`)
  expect not client.get("/airports/astypalaia/stands/mon").contains(`"AA"`)
  expect client.get("/airlines/AA/days/1").status() == 404

  newcomer = sign_up("newcomer")
  expect found(newcomer, "AA").status() == 201
  expect newcomer.get("/airlines")
    .contains(`"code":"AA","name":"Air AA","is_yours":true,"profit":0,"last_week":0,"passengers":0`)
  for number in 1..=newcomer.get("/today").int_at("day") {
    expect newcomer.get("/airlines/AA/days/{number}").status() == 404
  }
}

// The last build without a referee saved this game after two days, in which AA's week is
// `parking()`. The replies are BB's reports and the bulletins.
const before_referee = embed "../test/before_referee/data/"
const replies_before_referee: Str = embed "../test/before_referee/replies.txt"

test "the referee frees an island in a game that was saved before there was one" with scenarios {
  with_saved_game(before_referee, referee_settings, () => {
    cc = player("cc")
    expect publish(cc, "CC", 1, round_trip("astypalaia")).status() == 409
    expect log_in("ref").delete("/airlines/AA").status() == 204
    wait(1s)
    expect publish(cc, "CC", 1, round_trip("astypalaia")).status() == 200
    expect_no_trace_of_aa(cc)
    expect_old_replies(cc, replies_before_referee)
  })
}

test "closing an airline removes its owner's account, and leaves its rival alone" with scenarios {
  with_server(() => {
    (aa, bb) = (player("aa"), player("bb"))
    publish_each(aa, 1, [parking()])
    end_the_day()
    expect publish(bb, "BB", 1, round_trip("astypalaia")).status() == 409
    before = report_on(bb, "BB", 1)

    start(referee_settings.map(it => copy it))
    expect log_in("ref").delete("/airlines/AA").status() == 204
    expect aa.get("/today").status() == 401
    expect anonymous().post("/login", "name=aa&password=aa+password", :form).status() == 401
    wait(1s)
    expect publish(bb, "BB", 1, round_trip("astypalaia")).status() == 200
    expect report_on(bb, "BB", 1) == before
    expect_no_trace_of_aa(bb)
  })
}

test "only the referee can close an airline by its code, and has no other power" with scenarios {
  with_referee(() => {
    (aa, bb, ref) = (player("aa"), player("bb"), log_in("ref"))
    before = publish_plan(aa, "AA", all_to("kos")).body
    expect anonymous().delete("/airlines/AA").status() == 401
    for member in [aa, bb] {
      for code in ["AA", "ZZ"] { expect member.delete("/airlines/{code}").status() == 403 }
    }

    expect ref.delete("/airlines/ZZ").status() == 404
    expect publish(ref, "AA", 1, []).status() == 403
    expect publish_plan(ref, "AA", [(1, [])]).status() == 403
    expect send_trial(ref, "AA", []).status() == 403
    wait(1m)
    expect aa.get("/airlines/AA/planes").body == before
  })
}

test "nobody becomes the referee by joining, even under the name that's later set" with scenarios {
  with_server(() => {
    (first, aa) = (sign_up("ref"), player("aa"))
    for member in [first, aa, sign_up("referee"), sign_up("admin")] {
      expect member.delete("/airlines/AA").status() == 403
    }

    start(referee_settings.map(it => copy it))
    expect first.delete("/airlines/AA").status() == 403
    expect log_in("ref").delete("/airlines/AA").status() == 403
    wait(1m)
    expect open_airlines(aa) == ["AA"]
  })
}

test "the referee stays through restarts, until a new name replaces them" with scenarios {
  with_referee(() => {
    first = log_in("ref")
    expect found(first, "AA").status() == 201
    start([])
    expect first.delete("/airlines/ZZ").status() == 404

    start(["REFEREE_NAME=second", "REFEREE_PASSWORD=second password"])
    expect first.delete("/airlines/AA").status() == 403
    expect log_in("second").delete("/airlines/AA").status() == 204
    expect first.get("/today").status() == 401
  })
}

test "a referee who plays can close their own airline, which removes them too" with scenarios {
  with_referee(() => {
    (ref, bb) = (log_in("ref"), player("bb"))
    expect found(ref, "AA").status() == 201
    expect ref.delete("/airlines/AA").status() == 204
    wait(1s)
    expect ref.get("/today").status() == 401
    expect_no_trace_of_aa(bb)
  })
}

test "an airline closes once, if its owner publishes and leaves as the referee closes it"
    with scenarios {
  set_time_limit(5m)
  with_referee(() => {
    (aa, bb, ref) = (player("aa"), player("bb"), log_in("ref"))
    statuses = simulate(only: [], () => tasks.map_index(3, turn => match turn {
      0 => ref.delete("/airlines/AA").status()
      1 => aa.delete("/me").status()
      else => publish(aa, "AA", 1, parking()).status()
    }))

    expect (statuses[0], statuses[1]) is (204, 204) | (204, 401) | (404, 204)
    expect statuses[2] is 200 | 401
    wait(1s)
    expect_no_trace_of_aa(bb)
  })
}

test "whatever fails, a closed airline leaves nothing behind" with scenarios {
  set_time_limit(5m)
  with_referee(() => {
    (aa, bb, ref) = (player("aa"), player("bb"), log_in("ref"))
    publish_each(aa, 1, [parking()])
    end_the_day()
    publish_each(aa, 1, [parking()])
    reply = simulate(() => {
      closed = ref.delete("/airlines/AA")
      wait(1s)
      closed
    })

    wait(2m)
    if reply.end is not :status(204) and aa.get("/today").status() == 200 {
      expect open_airlines(bb).has("AA") and aa.get("/airlines/AA/days/1").status() == 200
      return
    }

    for name in ["airlines", "books", "reports"] { expect scenarios.stored_rows(name).size == 1 }
    for name in ["earlier_stands", "erasures"] { expect scenarios.stored_rows(name).is_empty() }
    expect_no_trace_of_aa(bb)
  })
}

// With one-minute days, one passes during each set-up, while its sessions are still new enough to
// close an account.
fn with_referee_and_short_days(scenario: fn()) {
  scenarios.run(main, settings: referee_settings + ["DAY_LENGTH=1m"], scenario)
}

// A day's tour of every airport.
fn grand_tour(weekday: Weekday) -> List<Text> {
  stops = [
    "athens", "syros", "mykonos", "paros", "naxos", "milos", "santorini", "heraklion", "astypalaia",
    "rhodes", "kos", "athens",
  ]

  List.filled_by(stops.size - 1, i => {
    line("{clock(360 + 80 * i)}", stops[i], stops[i + 1], days: [weekday.name])
  })
}

// Each customer makes its tour on a different day, since Astypalaia has one stand.
fn set_up_customer(name: Str) -> Customer {
  (owner, spare) = (sign_up(name), log_in(name))
  expect spare.post("/logout", "").status() == 204

  turn = access_test.names.find_where(it => it == name) else panic("that's one of the names")
  expect found(owner, code_of(name)).status() == 201
  expect publish(owner, code_of(name), 1, round_trip("rhodes")).status() == 200
  expect publish(owner, code_of(name), 2, grand_tour(Weekday.all[turn])).status() == 200
  expect send_trial(owner, code_of(name), [(2, grand_tour(Weekday.all[turn]))]).status() == 200
  expect publish_plan(owner, code_of(name), [(2, grand_tour(Weekday.all[turn]))]).status() == 200
  wait(1m)

  // The spare isn't among the `leavers`, who may still use what's shared, as every read is.
  Customer {
    people: [owner],
    refused: [(spare, "/* except /join /login /healthz")],
    staff: [log_in("ref")],
    staff_only: ["DELETE /airlines/:code"],
  }
}

test "no route lets a player change a rival's airline" with scenarios {
  set_time_limit(5m)
  access_test.run(with_referee_and_short_days, set_up_customer, [:shared("GET /*")])
}

// POST /airlines only works with a free code, for a member who has no airline. So this also has an
// airline that has closed, whose request the search can copy, and a newcomer to send it. The
// referee closes another.
fn set_up_with_newcomer(name: Str) -> Customer {
  expect player("z{name}").delete("/me").status() == 204
  _ = player("y{name}")
  expect log_in("ref").delete("/airlines/{code_of("y{name}")}").status() == 204
  customer = set_up_customer(name)
  Customer { ..customer, people: customer.people + [sign_up("new{name}")] }
}

test "no sequence of requests breaks a rule" (seed: request_search.Seed) with scenarios {
  request_search.run(with_referee_and_short_days, seed, set_up_with_newcomer)
}
