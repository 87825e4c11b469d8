// Publishing new weeks for several planes at once.
import tasks
import server/scenarios { day, move_clock, wait }
import /src/calendar { Weekday }
import ./helpers/players {
  clash_times, next_fees, player, publish, publish_each, publish_plan, report_on, send_trial,
  trial_of,
}
import ./helpers/server { with_server }
import ./helpers/weeks { all_to, line, parking, plan_of, round_trip }

test "two planes trade their stands in one plan, which anyone can read" with scenarios {
  with_server(() => {
    (aa, bb, naxos) = (player("aa"), player("bb"), round_trip("naxos", fare: 1))
    parked = publish(aa, "AA", 1, parking()).json_at("flights")
    to_naxos = publish(aa, "AA", 2, naxos).json_at("flights")
    expect publish_plan(aa, "AA", [(2, parking())]).text_at("error") == "no_stand"

    expect clash_times(trial_of(aa, "AA", [(2, parking())]))
      == Weekday.all[..6].map(weekday => "{weekday} 00:00 23:59")
        + ["sun 00:00 08:00", "sun 10:00 23:59"]
    swap_trial = trial_of(aa, "AA", [(2, parking()), (1, naxos)])
    expect swap_trial.fits and swap_trial.next_day_stands == 960

    swapped = publish_plan(aa, "AA", [(2, parking()), (1, naxos)])
    expect swapped.status() == 200
    expect swapped.body
      == `{"planes":[{"plane":1,"flights":`
        + to_naxos
        + `},{"plane":2,"flights":`
        + parked
        + `},{"plane":3,"flights":[]}]}`
    expect bb.get("/airlines/AA/planes").body == swapped.body
    expect bb.get("/airlines/ZZ/planes").status() == 404

    // It can be published again, and a plane that's left out keeps its week.
    expect aa.put("/airlines/AA/planes", swapped.body).body == swapped.body
    expect publish_plan(aa, "AA", [(3, [])]).body == swapped.body
    expect publish_plan(aa, "AA", []).body == swapped.body
    expect next_fees(aa, ["AA"]) == [960]
  })
}

test "a plan that gives a trip to another plane pays for one stand" with scenarios {
  with_server(() => {
    aa = player("aa")
    publish_each(aa, 1, [round_trip("naxos", fare: 1)])
    moved = trial_of(aa, "AA", [(1, round_trip("paros", fare: 1))])
    expect moved.days.all(it => it.accounts.stands == 120) and moved.next_day_stands == 240
    as_it_is = trial_of(aa, "AA", [])
    expect as_it_is.days.all(it => it.flights.map(flight => flight.to) == [:naxos, :athens])
    expect as_it_is.next_day_stands == 120

    expect publish_plan(aa, "AA", [(2, round_trip("naxos", fare: 1)), (1, [])]).status() == 200
    expect next_fees(aa, ["AA"]) == [120]
  })
}

test "a refused plan publishes none of its weeks, and costs nothing" with scenarios {
  with_server(() => {
    (aa, bb, naxos) = (player("aa"), player("bb"), round_trip("naxos", fare: 1))
    expect publish(bb, "BB", 1, parking()).status() == 200
    clash = publish_plan(aa, "AA", [(1, naxos), (2, parking())])
    expect clash.status() == 409 and clash.text_at("error") == "no_stand"

    rushed = round_trip("paros", back: "08:59")
    for (method, route) in [("PUT", "planes"), ("POST", "trial")] {
      path = "/airlines/AA/{route}"
      refusal = aa.call(method, path, plan_of([(1, naxos), (2, rushed)]))
      expect refusal.status() == 400 and refusal.text_at("error") == "short_turnaround"
      expect refusal.text_at("message").contains("plane 2")
      for plane in [0, 1, 4] {
        expect aa.call(method, path, plan_of([(1, naxos), (plane, [])])).status() == 400
      }

      expect bb.call(method, path, plan_of([(1, naxos)])).status() == 403
      expect aa.call(method, "/airlines/ZZ/{route}", plan_of([(1, naxos)])).status() == 404
    }

    expect aa.get("/airlines/AA/planes").body == plan_of([(1, []), (2, []), (3, [])])
    expect next_fees(aa, ["AA"]) == [0]
  })
}

test "a bad week in a plan gets a week's own refusal, with its plane's number" with scenarios {
  with_server(() => {
    (aa, out) = (player("aa"), line("08:00", "athens", "paros"))
    unflyable: List<List<Text>> = [
      [out, line("08:59", "paros", "athens")],
      [out],
      [out, line("20:01", "paros", "athens")],
      [line("08:00", "kos", "kos")],
    ]

    for week in unflyable {
      (alone, in_plan) = (publish(aa, "AA", 2, week), publish_plan(aa, "AA", [(3, []), (2, week)]))
      expect in_plan.status() == 400 and in_plan.text_at("error") == alone.text_at("error")
      expect in_plan.text_at("message") == "For plane 2: " + alone.text_at("message")
    }

    unreadable: List<Text> = [
      line("10:00", "paros", "athens", fare: 0),
      line("10:00", "paros", "atlantis"),
      line("10", "paros", "athens"),
      out.replace("departs", "leaves"),
      out.replace(`"fare"`, `"days":[],"fare"`),
      out.replace(`"fare"`, `"gate":1,"fare"`),
      out.replace(`"fare"`, `"fare":1,"fare"`),
      `{"fare":0,"gate":1}`,
      `{"gate":1,"fare":0}`,
      `{}`,
      "null",
    ]

    for bad in unreadable {
      alone = publish(aa, "AA", 3, [out, bad])
      in_plan = publish_plan(aa, "AA", [(2, []), (3, [out, bad])])
      expect in_plan.status() == 400 and in_plan.text_at("error") == alone.text_at("error")
      expect in_plan.text_at("field") == "planes[1]." + alone.text_at("field")
      expect in_plan.text_at("message") == "planes[1]." + alone.text_at("message") + ", for plane 3"
    }

    expect aa.put("/airlines/AA/planes", `{"planes":[{"plane":2}]}`).text_at("message")
      == "planes[0].flights: is needed, for plane 2"
    expect aa.put("/airlines/AA/planes", each(`{}`, `{"planes":[`, `{"flights":[]}`)).status()
      == 400
  })
}

test "a bad week or plan gets its 400 before any 403 or 404" with scenarios {
  with_server(() => {
    _ = player("aa")
    (bb, week) = (player("bb"), [line("08:00", "kos", "kos")])
    for code in ["AA", "ZZ"] {
      refusals = [
        publish_plan(bb, code, [(1, week)]),
        send_trial(bb, code, [(1, week)]),
        publish(bb, code, 1, week),
      ]

      for refusal in refusals {
        expect refusal.status() == 400 and refusal.text_at("error") == "same_airport"
      }
    }
  })
}

test "a plan has room for three of the largest weeks" with scenarios {
  with_server(() => {
    (aa, padded) = (player("aa"), round_trip("kos", fare: 1))
    largest = [
      " ".repeat(65_536 - `{"flights":[,]}`.size - padded.sum(it => it.size)) + padded[0],
      padded[1],
    ]
    expect publish(aa, "AA", 1, largest).status() == 200
    expect publish(aa, "AA", 1, [" " + largest[0], largest[1]]).status() == 413
    expect publish_plan(aa, "AA", [1, 2, 3].map(plane => (plane, List<Text>() + largest))).status()
      == 200
  })
}

test "a plan or a trial may take 256 KiB, and not a byte more" with scenarios {
  with_server(() => {
    (aa, largest) = (player("aa"), `{"planes":[]}`.pad_end(262_144))
    for (method, path) in [("PUT", "/airlines/AA/planes"), ("POST", "/airlines/AA/trial")] {
      expect aa.call(method, path, largest).status() == 200
      expect aa.call(method, path, largest + " ").status() == 413
    }
  })
}

test "whatever fails, a plan is saved whole or not at all" with scenarios {
  set_time_limit(5m)
  with_server(() => {
    aa = player("aa")
    before = publish_plan(aa, "AA", all_to("kos")).body
    reply = simulate(() => publish_plan(aa, "AA", all_to("rhodes")))
    wait(2m)

    saved = aa.get("/airlines/AA/planes").body
    expect saved == before.replace("kos", "rhodes")
      or (saved == before and reply.end is not :status(200))
    expect next_fees(aa, ["AA"]) == if saved == before { [360] } else { [720] }
  })
}

test "nobody sees half of a plan, and no day flies half of one" with scenarios {
  set_time_limit(5m)
  with_server(() => {
    (aa, bb) = (player("aa"), player("bb"))
    before = publish_plan(aa, "AA", all_to("kos")).body
    simulate(only: [], () => {
      _ = tasks.map_index(3, turn => match turn {
        0 => move_clock(day)
        1 => expect publish_plan(aa, "AA", all_to("rhodes")).status() == 200
        else => {
          seen = bb.get("/airlines/AA/planes").body
          expect seen == before or seen == before.replace("kos", "rhodes")
        }
      })
    })

    wait(1m)
    islands = report_on(aa, "AA", 1).planes.map(plane => plane.flights[0].to)
    expect islands == [:kos, :kos, :kos] or islands == [:rhodes, :rhodes, :rhodes]
  })
}

test "when two plans race for an island's stands, one gets them all" with scenarios {
  with_server(() => {
    (players, codes) = ([player("aa"), player("bb")], ["AA", "BB"])
    statuses = simulate(only: [], () => {
      tasks.map_index(2, i => publish_plan(players[i], codes[i], all_to("rhodes")).status())
    })

    expect statuses.sorted() == [200, 409]
    expect players[0].get("/airports/rhodes/stands/mon").int_at("held.size") == 3
  })
}
