import random
import ./calendar { Weekday }
import ./rotation { Rotation }
import ./samples { plain_report, random_timetable, tour, traveler }
import ./schedule { Aircraft }
import ./weather { Beaufort, Closure, Weather }

// Three travelers go from Paros to Athens. AN takes them to Naxos, where they have 20 minutes to
// change to BO. `overrun` holds up AN's turnaround on Paros.
fn reports(overrun: Int, closures: [Closure] = []) -> (Report, Report) {
  feeder = tour(:naxos, [(440, :paros), (480, :naxos)], fare: 20)
  trunk = tour(:naxos, [(515, :athens), (1200, :naxos)], fare: 50)
  aircraft: List<Aircraft> = [
    Aircraft { airline: "AN", number: 1, rotation: feeder, parked_at: :naxos },
    Aircraft { airline: "BO", number: 2, rotation: trunk },
  ]

  weather = Weather { closures: copy closures }
  day = game_day.play_out(aircraft, :mon, [traveler(:paros, :athens); 3], weather, [
    0,
    overrun,
    0,
    0,
  ])
  (plain_report(day, "AN"), plain_report(day, "BO"))
}

test "on a good day, each airline earns its own fares and pays its own costs" {
  (ann, bo) = reports(0)
  expect ann.missed_connections.is_empty() and ann.passengers() == 3 and bo.passengers() == 3

  // AN makes two 15-minute flights, and holds an island's stand for all 14 hours.
  expect ann.accounts
    == Accounts { fares: 60, flying: 500, stands: 840, compensation: 0, profit: -1280 }

  // BO makes three 40-minute flights, one of them to get to Naxos, and leaves there at 08:35.
  expect bo.accounts
    == Accounts { fares: 150, flying: 1500, stands: 155, compensation: 0, profit: -1505 }
  expect bo.planes[0].started_at == :athens and bo.planes[0].ended_at == :naxos
  expect bo.planes[0].empty_legs
    == [EmptyLegLog { left: clock(60), landed: clock(100), from: :athens, to: :naxos }]
}

test "a late airline pays for the connection that it breaks, and its rival loses the fares" {
  (ann, bo) = reports(5)
  expect ann.planes[0].flights[1].flown == Flown {
    left: clock(485),
    landed: clock(500),
    minutes_late: 5,
    delay: Delay { turnaround: 5 },
  }

  expect bo.planes[0].flights[0].load == Load { sold: 3, boarded: 0, missed: 3 }
  expect ann.missed_connections == bo.missed_connections
  expect ann.missed_connections is [Missed { at: :naxos, travelers: 3, reason: :inbound_late, .. }]
  expect (ann.accounts.compensation, bo.accounts.compensation, bo.accounts.fares) == (120, 0, 0)
  expect ann.accounts.profit == -1400
}

test "an airline that cancels pays those who had come to change to it" {
  (ann, bo) = reports(0, [Closure { airport: :naxos, from: 500, until: 800 }])
  expect bo.planes[0].flights[0].canceled == :wind
  expect bo.missed_connections is [Missed { reason: :onward_canceled, .. }]
  expect (ann.accounts.compensation, bo.accounts.compensation) == (0, 120)
}

// A take-off as a player reads it in a report.
data Move { left: Int, landed: Int, from: Airport, to: Airport }

fn PlaneLog.moves(self) -> List<Move> {
  empty = @empty_legs.map(it => Move {
    left: it.left.minute,
    landed: it.landed.minute,
    from: it.from,
    to: it.to,
  })

  flown = @flights.filter_map(it => {
    times = try it.flown
    Move { left: times.left.minute, landed: times.landed.minute, from: it.from, to: it.to }
  })

  (empty + flown).sorted_by(move => move.left)
}

// This checks the rules on what players are shown, which is past the end of the proofs.
fn audit(logs: [PlaneLog], closures: [Closure]) {
  var parked = List<(Airport, Int, Int)>()
  for log in logs {
    var at = log.started_at, since = -25
    for move in log.moves() {
      expect move.from == at and move.left >= since + 25
      for closed in closures {
        expect closed.airport != move.from or not (closed.from <= move.left < closed.until)
        expect closed.airport != move.to or not (closed.from <= move.landed < closed.until)
      }

      parked.push((at, since, move.left))
      at = move.to
      since = move.landed
    }

    expect log.ended_at == at
    for FlightLog { load, .. } in log.flights {
      expect 0 <= load.boarded - load.rebooked <= load.sold <= 19 and load.boarded <= 19
    }

    parked.push((at, since, 1440))
  }

  for (airport, minute, _) in parked {
    expect parked.count(((at, from, to)) => at == airport and from <= minute <= to)
      <= airport.stands
  }
}

test "reports keep the rules through gales and new timetables" (seed: Int, wind: Beaufort) {
  set_time_limit(120s)
  var rng = random.new(seed), parked = List.filled(15, Airport.athens)
  for _ in 0..2 {
    rotations = random_timetable(edit rng, parked.size)
    aircraft = List.filled_by(parked.size, number => {
      Aircraft { airline: "AN", number, rotation: rotations[number], parked_at: parked[number] }
    })

    day = game_day.play(aircraft, :mon, wind, edit rng)
    logs = plain_report(day, "AN").planes
    expect logs.map(log => log.started_at) == parked
    audit(logs, day.flown.fleet.weather.closures)
    parked = logs.map(log => log.ended_at)
  }
}

// A plain model of the stands' fee, which asks for each minute where the timetable last sent the
// plane.
fn model_stand_fee(week: Rotation, weekday: Weekday) -> Int {
  var fee = 0
  for minute in 6 * 60..20 * 60 {
    latest =
      week.flights.last_where(it => (Int(it.weekday), Int(it.departs)) <= (Int(weekday), minute))
    if (latest else week.flights.last()) is some(flight) and flight.to != :athens { fee += 1 }
  }

  fee
}

// Five airlines' reports, by their codes "0" to "4", and their planes in order.
fn busy_day(seed: Int, weekday: Weekday) -> (List<Report>, List<Aircraft>) {
  var rng = random.new(seed), aircraft = List<Aircraft>()
  for plane, rotation in random_timetable(edit rng, 15) {
    aircraft.push(Aircraft { airline: "{plane / 3}", number: plane % 3 + 1, rotation })
  }

  day = game_day.play(aircraft, weekday, 7, edit rng)
  (List.filled_by(5, code => plain_report(day, "{code}")), aircraft)
}

test "each airline's accounts follow from its report, at the README's prices" (seed: Int) {
  set_time_limit(120s)
  weekday = [Weekday.mon, Weekday.tue][seed.floor_mod(2)]
  (all, aircraft) = busy_day(seed, weekday)
  for code, Report { accounts, planes, missed_connections: missed } in all {
    fares = planes.flat_map(log => copy log.flights).sum(it => {
      it.fare * (it.load.boarded - it.load.rebooked) + 40 * it.load.rebooked
    })

    flying = planes.flat_map(log => log.moves()).sum(it => 100 + 10 * (it.landed - it.left))
    stands = aircraft[3 * code..3 * code + 3].sum(it => model_stand_fee(it.rotation, weekday))
    compensation = 40 * missed.filter(it => it.at_fault == "{code}").sum(it => it.travelers)
    profit = fares - flying - stands - compensation
    expect accounts == Accounts { fares, flying, stands, compensation, profit }
  }
}

fn report_of(all: [Report], name: FlightName) -> Report {
  all[name.airline.to_int() else panic("the codes are numbers")]
}

fn log_of(all: [Report], name: FlightName) -> FlightLog {
  report_of(all, name).planes[name.plane - 1].flights
      .first_where(it => (it.departs, it.from, it.to) == (name.departs, name.from, name.to))
    else panic("that plane has that flight")
}

test "a missed connection was sold in good time, and both airlines see why it broke" (seed: Int) {
  set_time_limit(120s)
  (all, _) = busy_day(seed, :mon)
  for code, report in all {
    expect report.missed_connections.map(it => it.onward.departs.minute).is_sorted()
    for missed in report.missed_connections {
      names = [missed.inbound, missed.onward]
      expect names.any(name => name.airline == "{code}")
      expect names.all(name => report_of(all, name).missed_connections.has(missed))

      (inbound, onward) = (log_of(all, missed.inbound), log_of(all, missed.onward))
      came = inbound.flown else panic("they flew the first flight")
      expect inbound.to == missed.at and onward.from == missed.at
      expect onward.departs.minute >= came.landed.minute - came.minutes_late + 20
      if onward.flown is some(went) {
        expect went.left.minute < came.landed.minute + 20 and onward.load.missed >= missed.travelers
        expect missed.reason == :inbound_late and missed.at_fault == missed.inbound.airline
      } else {
        expect missed.reason == :onward_canceled and missed.at_fault == missed.onward.airline
      }
    }
  }
}
