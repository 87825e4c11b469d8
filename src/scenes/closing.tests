// Closing an airline, as its owner leaves or the referee removes them.
import tasks
import server/scenarios { day, start, wait }
import ./helpers/players {
  expect_no_trace_of_aa, found, log_in, open_airlines, player, publish, publish_each, report_on,
  send_password, sign_up,
}
import ./helpers/server { end_the_day, referee_settings, with_referee, with_server }
import ./helpers/weeks { parking, round_trip }

test "an old session needs the password to leave, which frees the airline's code" with scenarios {
  with_server(() => {
    (ann, bo) = (player("ann"), sign_up("bo"))
    wait(day)
    expect ann.delete("/me").status() == 403
    expect ann.call("DELETE", "/me", `{"password":"ann password"}`).status() == 204
    wait(1m)
    expect found(bo, "AN").status() == 201
  })
}

test "closing an airline removes its owner's account, and leaves its rival alone" with scenarios {
  with_server(() => {
    (aa, bb) = (player("aa"), player("bb"))
    publish_each(aa, 1, [parking()])
    end_the_day()
    expect publish(bb, "BB", 1, round_trip("astypalaia")).status() == 409
    before = report_on(bb, "BB", 1)

    start(referee_settings.map(it => copy it))
    expect log_in("ref").delete("/airlines/AA").status() == 204
    expect aa.get("/today").status() == 401
    expect send_password("/login", "aa", "aa password").status() == 401
    wait(1s)
    expect publish(bb, "BB", 1, round_trip("astypalaia")).status() == 200
    expect report_on(bb, "BB", 1) == before
    expect_no_trace_of_aa(bb)
  })
}

test "an airline closes once, if its owner publishes and leaves as the referee closes it"
    with scenarios {
  set_time_limit(5m)
  with_referee(() => {
    (aa, bb, ref) = (player("aa"), player("bb"), log_in("ref"))
    statuses = simulate(only: [], () => tasks.map_index(3, turn => match turn {
      0 => ref.delete("/airlines/AA").status()
      1 => aa.delete("/me").status()
      else => publish(aa, "AA", 1, parking()).status()
    }))

    expect (statuses[0], statuses[1]) is (204, 204) | (204, 401) | (404, 204)
    expect statuses[2] is 200 | 401
    wait(1s)
    expect_no_trace_of_aa(bb)
  })
}

test "whatever fails, a closed airline leaves nothing behind" with scenarios {
  set_time_limit(5m)
  with_referee(() => {
    (aa, bb, ref) = (player("aa"), player("bb"), log_in("ref"))
    publish_each(aa, 1, [parking()])
    end_the_day()
    publish_each(aa, 1, [parking()])
    reply = simulate(() => {
      closed = ref.delete("/airlines/AA")
      wait(1s)
      closed
    })

    wait(2m)
    if reply.end is not :status(204) and aa.get("/today").status() == 200 {
      expect open_airlines(bb).has("AA") and aa.get("/airlines/AA/days/1").status() == 200
      return
    }

    for name in ["airlines", "books", "reports"] { expect scenarios.stored_rows(name).size == 1 }
    for name in ["earlier_stands", "erasures"] { expect scenarios.stored_rows(name).is_empty() }
    expect_no_trace_of_aa(bb)
  })
}
