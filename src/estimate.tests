import ../test/calm_day
import ./samples { plain_report, plane, random_timetable, tour, traveler }

test "each weekday's sample crowd is its own, of the usual size" {
  crowds = Weekday.all.map(weekday => sample_crowd(weekday))
  expect crowds.map(crowd => crowd.size) == [2_800, 2_400, 2_400, 2_800, 3_400, 3_400, 3_400]
  expect Set.of(crowds.map(crowd => crowd[0])).size == 7
}

test "a tie in the same minute goes to a rival, and then to the plane with the lower number" {
  week = tour(:athens, [(480, :naxos), (600, :athens)])
  aircraft = [plane("MM", 2, week), plane("MM", 1, week), plane(each("AA", "ZZ"), 3, week)]
  estimate = Estimate.of(aircraft, "MM", :mon, [traveler(:athens, :naxos); 40])
  expect estimate.flights.map(it => (it.plane, it.departs.minute, it.sold))
    == [(1, 480, 19), (1, 600, 0), (2, 480, 2), (2, 600, 0)]
  expect estimate.accounts == CalmAccounts { fares: 1050, flying: 2000, stands: 240, profit: -1190 }
}

test "rivals who tie go by code, and only connections with my flights are listed" {
  feeder = tour(:athens, [(480, :paros), (1200, :athens)], fare: 1)
  aircraft = [
    plane("CC", 1, feeder),
    plane("BB", 2, feeder),
    plane("AA", 1, tour(:paros, [(540, :naxos), (1200, :paros)], fare: 1)),
    plane("DD", 1, tour(:paros, [(540, :milos), (1200, :paros)], fare: 1)),
  ]

  crowd = [traveler(:athens, :milos)] + List.filled(19, traveler(:athens, :naxos))
  expect Estimate.of(aircraft, "AA", :mon, crowd).connections
      .map(it => (it.at, it.inbound.airline, it.onward.airline, it.travelers, it.minutes))
    == [(:paros, "BB", "AA", 18, 25), (:paros, "CC", "AA", 1, 25)]
  expect Estimate.of(aircraft, "BB", :mon, crowd).connections
      .map(it => (it.inbound.plane, it.onward.airline, it.travelers))
    == [(2, "AA", 1)]
}

test "an estimate agrees with a calm day that's really flown for the same crowd" (seed: Int) {
  set_time_limit(120s)
  var rng = random.new(seed), aircraft = List<Aircraft>()
  for index, rotation in random_timetable(edit rng, 12) {
    aircraft.push(plane(["AA", "CC", "DD", "BB"][index / 3], index % 3 + 1, rotation))
  }

  crowd = sample_crowd(:mon).first_items(600)
  day = calm_day.play(aircraft, :mon, crowd)
  flown = plain_report(day, "BB")
  rng.shuffle(edit aircraft)
  estimate = Estimate.of(aircraft, "BB", :mon, crowd)

  CalmAccounts { fares, flying, stands, profit } = estimate.accounts
  expect flown.accounts == report.Accounts { fares, flying, stands, compensation: 0, profit }
  expect estimate.flights.map(it => (it.plane, it.departs, it.from, it.to, it.fare, it.sold))
    == flown.planes.flat_map(log => log.flights.map(it => {
      (log.plane, it.departs, it.from, it.to, it.fare, it.load.boarded)
    }))

  names = day.schedule.services.map(service => FlightName.of(service, day.aircraft))
  changes = day.sales.tickets
    .flat_map(
      it => List.filled_by(it.legs.size - 1, i => (names[it.legs[i]], names[it.legs[i + 1]]))
    )
    .filter(((inbound, onward)) => inbound.airline == "BB" or onward.airline == "BB")
  expect estimate.connections.sum(it => it.travelers) == changes.size
  expect estimate.connections
    .map(it => (it.onward.departs.minute, it.inbound.departs.minute))
    .is_sorted()
  for it in estimate.connections {
    expect it.travelers == changes.count(pair => pair == (it.inbound, it.onward))
    expect it.minutes >= 20 and it.at == it.onward.from
  }
}
