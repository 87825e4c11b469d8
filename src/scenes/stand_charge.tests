// What a day charges for stands, as weeks are published and withdrawn.
import server/scenarios { kill, start }
import /src/calendar { clock }
import ./helpers/players { next_fees, player, publish, publish_each, report_on }
import ./helpers/server { with_server }
import ./helpers/weeks { parking, round_trip }

test "a stand that's given up is paid for on the next day, even after a crash" with scenarios {
  with_server(() => {
    aa = player("aa")
    publish_each(aa, 1, [parking(), []])
    kill()
    start([])
    expect next_fees(aa, ["AA"]) == [840]

    monday = report_on(aa, "AA", 1)
    expect monday.accounts.profit == -840 and monday.planes.all(log => log.flights.is_empty())
    expect aa.get("/airlines").int_at("airlines.0.profit") == -840
    expect next_fees(aa, ["AA"]) == [0]
  })
}

test "a stand from before the last day is paid for too, but is free for a rival" with scenarios {
  with_server(() => {
    (aa, bb) = (player("aa"), player("bb"))
    publish_each(aa, 1, [parking()])
    expect next_fees(aa, ["AA"]) == [840]
    publish_each(aa, 1, [[]])
    expect publish(bb, "BB", 1, round_trip("astypalaia")).status() == 200
    expect next_fees(aa, ["AA", "BB"]) == [840, 120]
    expect next_fees(aa, ["AA", "BB"]) == [0, 120]
  })
}

test "new fares cost nothing, and new times cost only the minutes that they add" with scenarios {
  with_server(() => {
    aa = player("aa")
    publish_each(aa, 1, [
      round_trip("naxos"),
      round_trip("naxos", fare: 70, fare_back: 80),
      round_trip("naxos", "09:00", "11:00"),
    ])

    expect next_fees(aa, ["AA"]) == [180]
    expect report_on(aa, "AA", 1).planes[0].flights.map(it => "{it.departs}") == ["09:00", "11:00"]
    expect next_fees(aa, ["AA"]) == [120]
  })
}

test "a trip that's moved to another island pays for both" with scenarios {
  with_server(() => {
    aa = player("aa")
    publish_each(aa, 1, [round_trip("naxos"), round_trip("paros")])
    expect next_fees(aa, ["AA"]) == [240]
    expect next_fees(aa, ["AA"]) == [120]
  })
}

test "a trip that's given to another plane costs more only if both had it at once" with scenarios {
  with_server(() => {
    (aa, both_at_once) = (player("aa"), each(false, true))
    publish_each(aa, 1, [round_trip("naxos")])
    if both_at_once { publish_each(aa, 2, [round_trip("naxos")]) }
    publish_each(aa, 1, [[]])
    if not both_at_once { publish_each(aa, 2, [round_trip("naxos")]) }
    expect next_fees(aa, ["AA"]) == if both_at_once { [240] } else { [120] }
  })
}

test "a refused week costs nothing, and nor does a stand on another weekday" with scenarios {
  with_server(() => {
    (aa, bb) = (player("aa"), player("bb"))
    expect publish(bb, "BB", 1, parking()).status() == 200
    expect publish(aa, "AA", 1, parking()).status() == 409
    publish_each(aa, 1, [round_trip("naxos", days: ["tue"]), []])
    for _ in 0..2 { expect next_fees(aa, ["AA"]) == [0] }
  })
}

test "a stand that's held just for the night is free, but refuses a rival's night" with scenarios {
  with_server(() => {
    (aa, bb) = (player("aa"), player("bb"))
    publish_each(aa, 1, [round_trip("astypalaia", "20:00", "06:00")])
    refusal = publish(bb, "BB", 1, round_trip("astypalaia", "19:00", "07:00"))
    expect refusal.status() == 409
    expect refusal.text_at("message") == "Every stand at astypalaia is held on mon at 00:00."

    expect publish(bb, "BB", 1, round_trip("astypalaia", "06:01", "19:59")).status() == 200
    expect next_fees(aa, ["AA", "BB"]) == [0, 838]
  })
}

test "republishing keeps one count for each island and minute, until the day flies" with scenarios {
  set_time_limit(120s)
  with_server(() => {
    aa = player("aa")
    saved_sizes = [6 * 60, 7 * 60].map(hour => {
      publish_each(aa, 1, List.filled_by(60, minute => {
        round_trip("naxos", "{clock(hour + minute)}", "{clock(hour + minute + 120)}")
      }))

      scenarios.stored_rows("earlier_stands").map(row => row.value.size)
    })

    expect saved_sizes[0].size == 1 and saved_sizes[0] == saved_sizes[1]
    expect next_fees(aa, ["AA"]) == [239]
    expect scenarios.stored_rows("earlier_stands").is_empty()
  })
}
