// Trying a plan. seed.tests checks that a trial gives away no luck.
import server/scenarios { TestClient }
import /src/calendar { Weekday }
import ./helpers/players {
  clash_times, player, publish, publish_plan, report_on, send_trial, trial_of,
}
import ./helpers/server { end_the_day, with_server }
import ./helpers/weeks { onward_from_paros, round_trip }

test "a trial estimates each weekday, and changes nothing" with scenarios {
  with_server(() => {
    aa = player("aa")
    reply = send_trial(aa, "AA", [(1, round_trip("naxos", fare: 1))])
    expect reply.json_at("fits") == "true" and reply.json_at("clashes") == "[]"
    expect reply.int_at("next_day_stands") == 120 and reply.int_at("profit") == -7574
    expect reply.int_at("days.size") == 7
    for index, weekday in Weekday.all {
      expect reply.json_at("days.{index}")
        == `{"weekday":"`
          + weekday.name
          + `","flights":[`
          + `{"plane":1,"departs":"08:00","from":"athens","to":"naxos","fare":1,"sold":19},`
          + `{"plane":1,"departs":"10:00","from":"naxos","to":"athens","fare":1,"sold":19}],`
          + `"connections":[],"accounts":{"fares":38,"flying":1000,"stands":120,"profit":-1082}}`
    }

    dear = trial_of(aa, "AA", [(1, round_trip("naxos", fare: 1_000))])
    expect dear.days.all(it => it.flights.all(flight => flight.sold == 0)) and dear.profit == -7840

    expect aa.get("/timetable/mon").int_at("flights.size") == 0
    end_the_day()
    expect report_on(aa, "AA", 1).accounts.profit == 0
  })
}

test "a trial's next day is the next to be flown, whatever its weekday" with scenarios {
  with_server(() => {
    aa = player("aa")
    tuesday = [(1, round_trip("naxos", fare: 1, days: ["tue"]))]
    for fee in [0, 120, 0] {
      trial = trial_of(aa, "AA", tuesday)
      expect trial.next_day_stands == fee
      expect trial.days.map(it => it.accounts.stands) == [0, 120, 0, 0, 0, 0, 0]
      end_the_day()
    }
  })
}

test "a trial shows every clash, and who holds the stands then" with scenarios {
  with_server(() => {
    (aa, bb) = (player("aa"), player("bb"))
    two_days = round_trip("astypalaia", fare: 1, days: ["mon", "tue"])
    expect publish(bb, "BB", 1, two_days).status() == 200

    overlapping = [(1, round_trip("astypalaia", "09:00", "11:00", fare: 1))]
    reply = send_trial(aa, "AA", overlapping)
    expect reply.json_at("fits") == "false" and reply.int_at("days.size") == 7
    expect reply.int_at("clashes.size") == 2
    for index, weekday in ["mon", "tue"] {
      expect reply.json_at("clashes.{index}")
        == `{"airport":"astypalaia","weekday":"`
          + weekday
          + `","from":"09:00","through":"10:00","held":[`
          + `{"from":"08:00","through":"10:00","airline":"BB","plane":1},`
          + `{"from":"09:00","through":"11:00","airline":"AA","plane":1}]}`
    }

    expect publish_plan(aa, "AA", overlapping).text_at("error") == "no_stand"
    touching = trial_of(aa, "AA", [(1, round_trip("astypalaia", "10:00", "12:00", fare: 1))])
    expect clash_times(touching) == ["mon 10:00 10:00", "tue 10:00 10:00"]
    expect touching.clashes.all(clash => clash.held.size == 2)

    // Stays that begin together go by code, and one that's clear of the clash isn't listed.
    together = trial_of(aa, "AA", [
      (3, round_trip("astypalaia", fare: 1)),
      (1, round_trip("astypalaia", "10:01", "12:00", fare: 1)),
    ])
    expect together.clashes[0].held.map(it => "{it.airline} {it.plane}") == ["AA 3", "BB 1"]

    just_after = [(1, round_trip("astypalaia", "10:01", "12:00", fare: 1))]
    expect trial_of(aa, "AA", just_after).fits
    expect publish_plan(aa, "AA", just_after).status() == 200
  })
}

test "a trial shows a connection from a rival, if it has 20 minutes" with scenarios {
  with_server(() => {
    (aa, bb) = (player("aa"), player("bb"))
    expect publish(bb, "BB", 1, round_trip("paros", "08:00", "12:00", fare: 1)).status() == 200
    reply = send_trial(aa, "AA", onward_from_paros("08:55"))
    travelers = reply.int_at("days.0.connections.0.travelers")
    expect travelers >= 1
    expect reply.json_at("days.0.connections.0")
      == `{"at":"paros","travelers":`
        + "{travelers}"
        + `,"inbound":{"airline":"BB","plane":1,"departs":"08:00","from":"athens","to":"paros"}`
        + `,"onward":{"airline":"AA","plane":1,"departs":"08:55","from":"paros","to":"naxos"}`
        + `,"minutes":20}`

    too_soon = trial_of(aa, "AA", onward_from_paros("08:54"))
    expect too_soon.days.all(it => it.connections.all(change => change.onward.to != :naxos))
  })
}

test "a trial wins no traveler by copying a rival's week" with scenarios {
  with_server(() => {
    (aa, bb) = (player("aa"), player("bb"))
    week = round_trip("syros", fare: 90)
    expect publish(bb, "BB", 1, week).status() == 200
    expect trial_of(aa, "AA", [(1, week)]).days
      .all(it => it.flights.map(flight => flight.sold) == [0, 0])
    expect trial_of(bb, "BB", []).days.any(it => it.flights.any(flight => flight.sold > 0))
  })
}

// The seats that an airline's trial sells on its first flight of each weekday.
fn first_flight_sales(client: TestClient, code: Str, weeks: [(Int, List<Text>)]) -> List<Int> {
  trial_of(client, code, weeks).days.map(it => it.flights[0].sold)
}

test "leaving a minute before a rival wins only those who want to leave by then" with scenarios {
  with_server(() => {
    (aa, bb) = (player("aa"), player("bb"))
    at_six = round_trip("naxos", "06:00", "12:00", fare: 90, fare_back: 1_000)
    a_minute_later = round_trip("naxos", "06:01", "12:00", fare: 90, fare_back: 1_000)
    expect publish(bb, "BB", 1, a_minute_later).status() == 200
    expect first_flight_sales(bb, "BB", []) == [12, 6, 7, 10, 18, 12, 14]
    expect first_flight_sales(aa, "AA", [(1, at_six)]) == [0, 0, 0, 0, 1, 0, 1]
    expect first_flight_sales(aa, "AA", [(1, a_minute_later)]) == [0, 0, 0, 0, 0, 0, 0]

    expect publish(bb, "BB", 1, at_six).status() == 200
    expect first_flight_sales(aa, "AA", [(1, a_minute_later)]) == [12, 6, 7, 10, 17, 12, 13]
  })
}
