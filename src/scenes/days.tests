// Flying each day, when it's due, and reading its results.
import json
import server/scenarios { TestClient, day, kill, move_clock, run_command, start, wait }
import /src/bulletin { Bulletin }
import /src/calendar { clock }
import /src/game_day
import /src/rotation { Rotation }
import /src/samples { plain_report, tour }
import /src/schedule { Aircraft }
import /src/season { Season, weekday_of }
import ./helpers/players { bulletin_on, player, publish, report_on, sign_up }
import ./helpers/server { end_the_day, forecasts, saved_seed, with_choice_of_seed, with_server }
import ./helpers/weeks { line, round_trip }

test "each day flies that weekday's timetable, from where the planes last landed" with scenarios {
  with_server(() => {
    ann = player("ann")
    _ = publish(ann, "AN", 1, [
      line("06:00", "athens", "rhodes", fare: 60, days: ["tue"]),
      line("06:00", "rhodes", "athens", fare: 60, days: ["mon"]),
    ])
    expect ann.get("/today").text_at("weekday") == "mon"
    expect ann.get("/today").is_time_near("flies_at", day)
    expect ann.get("/airlines/AN/days/1").status() == 404

    for _ in 0..2 { end_the_day() }
    _ = publish(ann, "AN", 1, [])
    end_the_day()
    expect ann.get("/today").int_at("day") == 4

    planes = [1, 2, 3].map(number => copy report_on(ann, "AN", number).planes[0])
    expect planes.map(it => (it.started_at, it.empty_legs.size, it.flights.size, it.ended_at))
      == [(:athens, 1, 1, :athens), (:athens, 0, 1, :rhodes), (:rhodes, 1, 0, :athens)]
    expect planes[0].flights[0].load.boarded > 0
  })
}

test "the bulletin and the standings agree with the reports" with scenarios {
  with_server(() => {
    (ann, bo) = (player("ann"), player("bo"))
    _ = publish(ann, "AN", 1, round_trip("kos", fare: 999))
    _ = publish(bo, "BO", 1, round_trip("santorini"))
    forecast = ann.get("/today").int_at("wind_beaufort")
    expect ann.get("/days/1").status() == 404
    for _ in 0..8 { end_the_day() }

    (news, reports) = (ann.get("/days/1"), List.filled_by(8, i => report_on(bo, "BO", i + 1)))
    expect news.int_at("wind_beaufort") == forecast and news.int_at("flights") == 4
    expect news.int_at("travelers") == 2_800 and news.int_at("arrived") == reports[0].passengers()
    expect news.int_at("unserved.0.travelers") >= news.int_at("unserved.14.travelers")

    standings = ann.get("/airlines")
    expect standings.text_at("airlines.0.code") == "BO"
    expect standings.int_at("airlines.0.profit") == reports.sum(it => it.accounts.profit)
    expect standings.int_at("airlines.0.last_week") == reports[1..].sum(it => it.accounts.profit)
    expect standings.int_at("airlines.0.passengers") == reports.sum(it => it.passengers())
    expect standings.json_at("airlines.0.is_yours") == "false"
    expect standings.json_at("airlines.1.is_yours") == "true"
    expect standings.int_at("airlines.1.passengers") == 0
  })
}

// Three weeks of just any seed may never hold up a flight. Force 8 closes Mykonos nine times in
// ten, for longer than the gap between these flights, and force 3 closes nothing.
fn seed_with_gales_and_calm() -> Int {
  List.filled_by(1_000, seed => seed).first_where(seed => {
    forces = forecasts(seed, 21)
    forces.count(force => force == 8) >= 6 and forces.has(3)
  }) else panic("some seed has such weather")
}

test "the wind that's forecast closes airports, and holds up their flights" with scenarios {
  set_time_limit(120s)
  with_choice_of_seed(() => {
    start(["SEED={seed_with_gales_and_calm()}"])
    ann = player("ann")
    _ = publish(ann, "AN", 1, [8, 11, 14, 17].flat_map(hour => {
      round_trip("mykonos", "{clock(60 * hour)}", "{clock(60 * hour + 90)}")
    }))

    var calm_days = 0, held_up = 0
    for number in 1..=21 {
      forecast = ann.get("/today").int_at("wind_beaufort")
      end_the_day()
      closures = bulletin_on(ann, number).closures
      expect closures.all(it => it.airport.closes_at is some(limit) and forecast >= limit)
      calm_days += Int(closures.is_empty())

      for flight in report_on(ann, "AN", number).planes[0].flights {
        if flight.canceled == :wind or (flight.flown?.delay.wind else 0) > 0 {
          held_up += 1
          expect closures.any(it => it.airport == :mykonos)
        }

        flown = flight.flown else continue
        there = if flight.to == :mykonos { flown.landed.minute } else { flown.left.minute }
        expect not closures.any(it => {
          it.airport == :mykonos and it.from.minute <= there < it.until.minute
        })
      }
    }

    expect calm_days > 0 and held_up > 0
  })
}

test "each day is played with its own weekday, wind and luck, across restarts" with scenarios {
  set_time_limit(120s)
  with_server(() => {
    ann = player("ann")
    _ = publish(ann, "AN", 2, round_trip("naxos", days: ["mon"]))

    weeks = [
      Rotation.grounded(),
      tour(:athens, [(480, :naxos), (600, :athens)]),
      Rotation.grounded(),
    ]
    var aircraft =
      List.filled_by(3, i => Aircraft { airline: "AN", number: i + 1, rotation: weeks[i] })
    var season = Season(saved_seed(), Moment.epoch(), day)
    for number in 1..=9 {
      if number == 4 { start([]) }
      expect ann.get("/today").int_at("wind_beaufort") == season.wind()
      end_the_day()

      var luck = season.luck()
      played = game_day.play(aircraft, weekday_of(number), season.wind(), edit luck)
      result = plain_report(played, "AN")
      expect bulletin_on(ann, number) == Bulletin.of(played, season.wind())
      expect report_on(ann, "AN", number) == result
      for index, log in result.planes { aircraft[index].parked_at = log.ended_at }
      season = season.next(season.flies_at)
    }
  })
}

test "whatever fails, a day is flown once" with scenarios {
  set_time_limit(5m)
  with_server(() => {
    ann = player("ann")
    _ = publish(ann, "AN", 1, round_trip("naxos"))
    simulate(() => end_the_day())
    wait(2m)
    expect ann.get("/today").int_at("day") == 2
    expect report_on(ann, "AN", 1).planes[0].flights.size == 2
  })
}

test "the game pauses while the server is down, and days can be made shorter" with scenarios {
  with_server(() => {
    ann = player("ann")
    kill()
    move_clock(day * 5)
    start([])
    wait(5s)
    expect ann.get("/today").int_at("day") == 2

    kill()
    start(["DAY_LENGTH=1m"])
    wait(150s)
    expect ann.get("/today").int_at("day") == 4
  })
}

test "a start with days of under a second is refused, and leaves the game as it was"
    with scenarios {
  with_server(() => {
    ann = sign_up("ann")
    before = ann.get("/today").body
    kill()
    refused = run_command("DAY_LENGTH=999ms")
    expect refused.exit_code == 2
    expect refused.stderr.contains("DAY_LENGTH: it has to be at least 1s")
    start([])
    expect ann.get("/today").body == before
  })
}

fn next_flight(client: TestClient) -> (Int, Moment) {
  today = client.get("/today")
  (today.int_at("day"), json.decode<Moment>(today.json_at("flies_at")))
}

test "after an outage, the next day flies at the first usual hour that's half a day away"
    with scenarios {
  with_server(() => {
    ann = sign_up("ann")
    (_, due) = next_flight(ann)
    (outage, days_later) = each((5s, 1), (12h - 1m, 1), (12h + 1m, 2), (23h, 2), (80h, 4))
    kill()
    move_clock(day + outage)
    for _ in 0..2 {
      start([])
      wait(5s)
      expect next_flight(ann) == (2, due + day * days_later)
    }
  })
}
