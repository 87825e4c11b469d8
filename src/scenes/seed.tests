// No reply gives away the seed, which decides every day's luck.
import server/scenarios { Reply, TestClient, day, start }
import ./helpers/players { found, player, publish, publish_plan, send_trial }
import ./helpers/server { end_the_day, forecasts, saved_seed, with_choice_of_seed, with_server }
import ./helpers/weeks { onward_from_paros, round_trip }

// What airline AN's owner is sent by a few writes, and then by every GET route, with values that
// work and some that don't. Calling this again changes nothing.
fn everything_seen_by(client: TestClient) -> List<Reply> {
  paths = scenarios.served_routes()
    .filter(((method, _)) => method == "GET")
    .flat_map(((_, pattern)) => scenarios.fill_in_path(pattern, ["AN", "1", "2", "mon", "naxos"]))
  writes = [
    found(client, "XY"),
    publish(client, "AN", 1, round_trip("astypalaia")),
    publish(client, "AN", 2, round_trip("astypalaia")),
    send_trial(client, "AN", [(2, round_trip("astypalaia"))]),
    publish_plan(client, "AN", []),
  ]

  writes + paths.map(path => client.get(path))
}

test "no reply has the seed, before or after a day is flown" with scenarios {
  with_server(() => {
    (ann, seed) = (player("ann"), saved_seed())
    for _ in 0..2 {
      expect not everything_seen_by(ann).any(reply => reply.contains("{seed}"))
      end_the_day()
    }
  })
}

fn seeds_by_first_forecast() -> Map<Int, List<Int>> {
  List.filled_by(100, seed => seed).group_by(seed => forecasts(seed, 1)[0])
}

test "no reply tells two seeds apart, unless their forecasts differ" with scenarios {
  set_time_limit(120s)
  seeds = seeds_by_first_forecast()
  with_choice_of_seed(() => {
    ann = player("ann")
    seen = [seeds[8][0], seeds[8][1], seeds[3][0]].map(seed => {
      start(["SEED={seed}"])
      everything_seen_by(ann).map(reply => (reply.status(), copy reply.body))
    })

    expect seen[0] == seen[1] and seen[0] != seen[2]
  })
}

test "a trial is the same whatever the seed or the forecast, and after a restart" with scenarios {
  set_time_limit(120s)
  seeds = seeds_by_first_forecast()
  with_choice_of_seed(() => {
    (aa, bb, plan) = (player("aa"), player("bb"), onward_from_paros("08:55"))
    expect publish(bb, "BB", 1, round_trip("paros", "08:00", "12:00", fare: 1)).status() == 200
    first = send_trial(aa, "AA", plan)
    expect send_trial(aa, "AA", plan).body == first.body
    for seed in [seeds[3][0], seeds[8][0]] {
      start(["SEED={seed}"])
      expect saved_seed() == seed and send_trial(aa, "AA", plan).body == first.body
    }

    end_the_day()
    expect aa.get("/today").int_at("day") == 2
    expect send_trial(aa, "AA", plan).json_at("days") == first.json_at("days")
  })
}
