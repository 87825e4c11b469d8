// Who the referee is, and what they may do.
import server/scenarios { anonymous, start, wait }
import ./helpers/players {
  expect_no_trace_of_aa, found, log_in, open_airlines, player, publish, publish_plan, send_password,
  send_trial, sign_up,
}
import ./helpers/server { referee_settings, with_referee, with_server }
import ./helpers/weeks { all_to }

test "only the referee can close an airline by its code, and has no other power" with scenarios {
  with_referee(() => {
    (aa, bb, ref) = (player("aa"), player("bb"), log_in("ref"))
    before = publish_plan(aa, "AA", all_to("kos")).body
    expect anonymous().delete("/airlines/AA").status() == 401
    for member in [aa, bb] {
      for code in ["AA", "ZZ"] { expect member.delete("/airlines/{code}").status() == 403 }
    }

    expect ref.delete("/airlines/ZZ").status() == 404
    expect publish(ref, "AA", 1, []).status() == 403
    expect publish_plan(ref, "AA", [(1, [])]).status() == 403
    expect send_trial(ref, "AA", []).status() == 403
    wait(1m)
    expect aa.get("/airlines/AA/planes").body == before
  })
}

test "nobody becomes the referee by joining, even under the name that's later set" with scenarios {
  with_server(() => {
    (first, aa) = (sign_up("ref"), player("aa"))
    for member in [first, aa, sign_up("referee"), sign_up("admin")] {
      expect member.delete("/airlines/AA").status() == 403
    }

    start(referee_settings.map(it => copy it))
    expect first.delete("/airlines/AA").status() == 403
    expect log_in("ref").delete("/airlines/AA").status() == 403
    wait(1m)
    expect open_airlines(aa) == ["AA"]
  })
}

fn start_with_referee(name: Str, password: Str) {
  start(["REFEREE_NAME={name}", "REFEREE_PASSWORD={password}"])
}

test "the referee stays through restarts, until a new name replaces them" with scenarios {
  with_referee(() => {
    first = log_in("ref")
    expect found(first, "AA").status() == 201
    start([])
    expect first.delete("/airlines/ZZ").status() == 404

    start_with_referee("second", "second password")
    expect first.delete("/airlines/AA").status() == 403
    expect log_in("second").delete("/airlines/AA").status() == 204
    expect first.get("/today").status() == 401
  })
}

test "a referee's name works once, so it can't set a new password or bring them back"
    with scenarios {
  with_server(() => {
    start_with_referee("first", "first password")
    start_with_referee("first", "another password")
    expect send_password("/login", "first", "another password").status() == 401
    expect log_in("first").delete("/airlines/ZZ").status() == 404
    expect send_password("/join", "FIRST", "a long password").status() == 409

    start_with_referee("second", "second password")
    start_with_referee("first", "first password")
    expect log_in("first").delete("/airlines/ZZ").status() == 403
    expect log_in("second").delete("/airlines/ZZ").status() == 404
  })
}

test "a weak password adds no referee, and the game starts with the one that it had"
    with scenarios {
  with_server(() => {
    _ = player("aa")
    start_with_referee("second", "second password")
    start_with_referee("third", "x")
    expect send_password("/login", "third", "x").status() == 401
    expect log_in("second").delete("/airlines/ZZ").status() == 404
  })
}

test "a referee who plays can close their own airline, which removes them too" with scenarios {
  with_referee(() => {
    (ref, bb) = (log_in("ref"), player("bb"))
    expect found(ref, "AA").status() == 201
    expect ref.delete("/airlines/AA").status() == 204
    wait(1s)
    expect ref.get("/today").status() == 401
    expect_no_trace_of_aa(bb)
  })
}
