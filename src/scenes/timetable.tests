// Publishing one plane's week, and reading the map, the timetable and the stands.
import tasks
import server/scenarios { day, move_clock, wait }
import /src/calendar { Weekday }
import ./helpers/players { code_of, player, publish, report_on, sign_up }
import ./helpers/server { end_the_day, with_server }
import ./helpers/weeks { line, round_trip }

test "the map has each airport's stands and flight times" with scenarios {
  with_server(() => {
    map = sign_up("ann").get("/airports")
    expect map.text_at("airports.6.name") == "naxos" and map.int_at("airports.6.stands") == 2
    expect map.int_at("airports.6.minutes_to.athens") == 40
    expect map.int_at("airports.6.closes_at_beaufort") == 6

    // A saved timetable may not fit if one of these is lowered, which no proof would notice.
    expect List.filled_by(11, i => map.int_at("airports.{i}.stands"))
      == [120, 1, 4, 3, 2, 3, 2, 2, 4, 3, 2]
  })
}

test "a published week reads back in a form that can be published again" with scenarios {
  with_server(() => {
    (ann, bo) = (player("ann"), player("bo"))
    weekend: List<Text> = [
      line("06:00", "kos", "athens", fare: 90, days: ["sun"]),
      line("20:00", "athens", "kos", fare: 80, days: ["sat"]),
    ]
    expect publish(ann, "AN", 2, weekend + round_trip("naxos")).status() == 200

    week = bo.get("/airlines/AN/planes/2")
    expect week.int_at("flights.size") == 4 and week.int_at("flights.1.days.size") == 7
    expect week.json_at("flights.0")
      == `{"days":["sun"],"departs":"06:00","from":"kos","to":"athens","fare":90}`
    expect ann.put("/airlines/AN/planes/2", week.body).body == week.body
    expect bo.get("/airlines/AN/planes/1").int_at("flights.size") == 0
  })
}

test "a week that can't be flown is refused, and the old one stays" with scenarios {
  with_server(() => {
    ann = player("ann")
    before = publish(ann, "AN", 1, round_trip("naxos")).body
    out = line("08:00", "athens", "naxos")

    expect publish(ann, "AN", 1, [out, line("09:04", "naxos", "athens")]).text_at("message")
      == "The flight from naxos on mon at 09:04 needs 25 minutes after the plane lands at naxos on mon at 08:40."
    expect publish(ann, "AN", 1, [out]).text_at("error") == "plane_elsewhere"
    for time in ["05:59", "20:01"] {
      reply = publish(ann, "AN", 1, [out, line(time, "naxos", "athens")])
      expect reply.text_at("error") == "outside_hours"
    }

    expect publish(ann, "AN", 1, [line("08:00", "kos", "kos")]).text_at("error") == "same_airport"
    expect publish(ann, "AN", 1, [out, line("10:00", "naxos", "athens", fare: 0)]).status() == 400
    expect publish(ann, "AN", 4, []).status() == 404
    expect publish(ann, "ZZ", 1, []).status() == 404
    expect publish(player("bo"), "AN", 1, []).status() == 403
    expect ann.get("/airlines/AN/planes/1").body == before
  })
}

test "a weekday that's named twice is two flights, which one plane can't fly" with scenarios {
  with_server(() => {
    refusal = publish(player("ann"), "AN", 1, round_trip("naxos", days: ["mon", "mon"]))
    expect refusal.status() == 400 and refusal.text_at("error") == "plane_elsewhere"
    expect refusal.text_at("message")
      == "The flight from athens on mon at 08:00 has no plane, which last landed at naxos on mon at 08:40."
  })
}

test "a stand belongs to whoever published first, until they give it up" with scenarios {
  with_server(() => {
    (ann, bo) = (player("ann"), player("bo"))
    for _ in 0..2 {
      expect publish(ann, "AN", 1, round_trip("astypalaia")).status() == 200
    }

    expect publish(ann, "AN", 2, round_trip("astypalaia")).status() == 409
    expect publish(bo, "BO", 1, round_trip("astypalaia")).text_at("message")
      == "Every stand at astypalaia is held on mon at 08:00."
    expect bo.get("/airlines/BO/planes/1").int_at("flights.size") == 0

    expect publish(ann, "AN", 1, []).status() == 200
    expect publish(bo, "BO", 1, round_trip("astypalaia")).status() == 200
  })
}

test "when three players race for two stands, two get one" with scenarios {
  with_server(() => {
    names = ["ann", "bo", "cy"]
    players = names.map(name => player(name))
    statuses = simulate(only: [], () => tasks.map_index(3, i => {
      publish(players[i], code_of(names[i]), 1, round_trip("naxos")).status()
    }))

    expect statuses.sorted() == [200, 200, 409]
  })
}

test "players see their rivals' flights, and who holds each island's stands" with scenarios {
  with_server(() => {
    (ann, bo) = (player("ann"), player("bo"))
    _ = publish(ann, "AN", 3, round_trip("naxos"))
    _ = publish(bo, "BO", 1, [line("09:00", "naxos", "paros"), line("12:00", "paros", "naxos")])

    timetable = bo.get("/timetable/wed")
    expect timetable.int_at("flights.size") == 4 and timetable.text_at("flights.1.airline") == "BO"
    expect timetable.json_at("flights.0")
      == `{"departs":"08:00","lands":"08:40","from":"athens","to":"naxos","fare":50,"airline":"AN","plane":3}`

    naxos = bo.get("/airports/naxos/stands/wed")
    expect naxos.int_at("held.size") == 3 and naxos.text_at("held.2.through") == "23:59"
    expect naxos.json_at("held.1") == `{"from":"08:00","through":"10:00","airline":"AN","plane":3}`
    expect bo.get("/airports/atlantis/stands/wed").status() == 404
  })
}

test "a flight on one weekday is shown, and holds a stand, on that day alone" with scenarios {
  with_server(() => {
    ann = player("ann")
    friday = round_trip("astypalaia", fare: 1_000, fare_back: 1, days: ["fri"])
    expect publish(ann, "AN", 1, friday).json_at("flights.0") == friday[0]
    for weekday in Weekday.all {
      visits = Int(weekday == :fri)
      expect ann.get("/timetable/{weekday}").int_at("flights.size") == 2 * visits
      expect ann.get("/airports/astypalaia/stands/{weekday}").int_at("held.size") == visits
    }

    expect publish(ann, "AN", 2, round_trip("astypalaia")).text_at("message")
      == "Every stand at astypalaia is held on fri at 08:00."
  })
}

test "a week that's published as the day flies is flown whole, on that day or the next"
    with scenarios {
  set_time_limit(5m)
  with_server(() => {
    (ann, bo) = (player("ann"), player("bo"))
    _ = publish(ann, "AN", 1, round_trip("naxos"))
    _ = publish(bo, "BO", 1, round_trip("naxos"))
    simulate(only: [], () => {
      _ = tasks.map_index(3, turn => match turn {
        0 => move_clock(day)
        1 => expect publish(ann, "AN", 1, round_trip("kos")).status() == 200
        else => expect bo.call("DELETE", "/me", `{"password":"bo password"}`).status() == 204
      })
    })

    wait(1m)
    end_the_day()
    routes = [1, 2].map(number => report_on(ann, "AN", number).planes[0].flights.map(it => it.to))
    expect routes[0] == [:naxos, :athens] or routes[0] == [:kos, :athens]
    expect routes[1] == [:kos, :athens]

    // The day on which the trip moved pays for both islands.
    fees = [1, 2].map(number => report_on(ann, "AN", number).accounts.stands)
    expect fees == if routes[0][0] == :kos { [240, 120] } else { [120, 240] }
    expect ann.get("/airlines/BO/days/1").status() == 404
  })
}
