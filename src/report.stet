// What a player comes back to: their airline's day, plane by plane. Money is in euros.
import json { Json }
import ./airports { Airport }
import ./calendar { ClockTime, clock }
import ./costs
import ./dispatch { Cause, Delay }
import ./game_day { GameDay }
import ./schedule { Aircraft, Service, lineup }
import ./stand_bill { StandBill }
import ./trips { Connection, Load, Miss }

pub data Report { accounts: Accounts, planes: List<PlaneLog>, missed_connections: List<Missed> }
pub Report is Json

pub data Accounts { fares: Int, flying: Int, stands: Int, compensation: Int, profit: Int }

pub data PlaneLog {
  plane: Int,
  started_at: Airport,
  ended_at: Airport,
  flights: List<FlightLog>,
  empty_legs: List<EmptyLegLog>,
}

// A flight has either `flown` or `canceled`.
pub data FlightLog {
  departs: ClockTime,
  from: Airport,
  to: Airport,
  fare: Int,
  load: Load,
  flown: Flown? = none,
  canceled: Cause? = none,
}

pub data Flown { left: ClockTime, landed: ClockTime, minutes_late: Int, delay: Delay }

pub data EmptyLegLog { left: ClockTime, landed: ClockTime, from: Airport, to: Airport }

// The airline that's `at_fault` pays for all of these travelers, including the `rebooked`, who went
// on. Both airlines see this in their reports.
pub data Missed {
  at: Airport,
  travelers: Int,
  rebooked: Int = 0,
  inbound: FlightName,
  onward: FlightName,
  reason: MissedReason,
  at_fault: Text,
}

pub Missed is Json { omits_defaults = true }

pub type MissedReason = inbound_late | onward_canceled
pub data FlightName { airline: Text, plane: Int, departs: ClockTime, from: Airport, to: Airport }

// A rebooked traveler brings their compensation, in place of the flight's own fare.
fn FlightLog.fares(self) -> Int {
  @fare * (@load.boarded - @load.rebooked) + costs.per_missed_connection * @load.rebooked
}

pub fn Report.passengers(self) -> Int {
  @planes.sum(plane => plane.flights.sum(flight => flight.load.boarded))
}

// Whether it has just these planes, in order of number, each starting from where it's parked.
pub spec fn Report.lists(self, parked: [(Int, Airport)]) -> Bool {
  is_permutation(@planes.map(log => (log.plane, log.started_at)), parked)
    and every i in 1..@planes.size { @planes[i - 1].plane <= @planes[i].plane }
}

// Whether this log ends where that plane of the airline last landed.
spec fn PlaneLog.ends_as_flown(self, day: GameDay, airline: Str) -> Bool {
  any plane, aircraft in day.aircraft {
    aircraft.airline == airline
      and aircraft.number == @plane
      and day.flown.fleet.planes.get(plane) is some(track)
      and @ended_at == track.airport()
  }
}

spec fn charged_to(all_missed: [Missed], airline: Str) -> Int {
  all_missed.sum(it => if it.at_fault == airline { it.travelers } else { 0 })
}

// Whether this airline canceled the onward flight, or else brought the traveler too late for it.
spec fn is_at_fault(day: GameDay, connection: Connection, airline: Str) -> Bool {
  is_canceled = day.flown.outcomes.get(connection.onward) is some(:canceled(_))
  leg = if is_canceled { connection.onward } else { connection.inbound }
  day.schedule.services.get(leg) is some(service)
    and day.aircraft.get(service.plane) is some(aircraft)
    and aircraft.airline == airline
}

// `all_missed` is the day's `missed_connections`.
pub fn Report.of(day: GameDay, airline: Str, bill: StandBill, all_missed: [Missed]) -> Report {
  proved require day.flown.fleet.starts() == day.aircraft.map(plane => plane.parked_at)

  proved require every it in all_missed {
    it.at_fault == it.inbound.airline or it.at_fault == it.onward.airline
  }

  claim result.lists(lineup(day.aircraft, airline))
  claim every log in result.planes { log.ends_as_flown(day, airline) }
  claim result.accounts.stands == costs.of_stands(bill)
  claim result.accounts.compensation == 40 * charged_to(all_missed, airline)

  var planes = List<PlaneLog>(), flying = 0
  for plane, aircraft in day.aircraft {
    invariant planes.map(log => (log.plane, log.started_at))
      == lineup(day.aircraft[..plane], airline)

    if aircraft.airline != airline { continue }
    planes.push(plane_log(day, plane))
    flying += day.flown.fleet.planes[plane].hops.sum(hop => costs.of_hop(hop))
  }

  missed = all_missed.filter(it => it.inbound.airline == airline or it.onward.airline == airline)
  let_down = missed.filter(it => it.at_fault == airline).sum(it => it.travelers)
  compensation = let_down * costs.per_missed_connection
  fares = planes.sum(plane => plane.flights.sum(flight => flight.fares()))
  stands = costs.of_stands(bill)
  profit = fares - flying - stands - compensation
  Report {
    accounts: Accounts { fares, flying, stands, compensation, profit },
    planes: planes.sorted_by(log => log.plane),
    missed_connections: missed,
  }
}

fn plane_log(day: GameDay, plane: Size) -> PlaneLog {
  var flights = List<FlightLog>()
  for index, service in day.schedule.services {
    if service.plane == plane { flights.push(flight_log(day, index)) }
  }

  empty_legs = day.flown.empty_legs.filter(leg => leg.plane == plane).map(leg => EmptyLegLog {
    left: clock(leg.hop.departs),
    landed: clock(leg.hop.lands),
    from: leg.hop.from,
    to: leg.hop.to,
  })

  track = day.flown.fleet.planes[plane]
  PlaneLog {
    plane: day.aircraft[plane].number,
    started_at: track.start,
    ended_at: track.airport(),
    flights,
    empty_legs,
  }
}

fn flight_log(day: GameDay, index: Size) -> FlightLog {
  flight = day.schedule.services[index].flight
  log = FlightLog {
    departs: clock(flight.departs),
    from: flight.from,
    to: flight.to,
    fare: flight.fare,
    load: day.trips.loads[index],
  }

  match day.flown.outcomes[index] {
    :canceled(cause) => FlightLog { ..log, canceled: cause }
    :flown(hop, delay) => {
      (left, landed) = (clock(hop.departs), clock(hop.lands))
      FlightLog { ..log, flown: Flown { left, landed, minutes_late: delay.total(), delay } }
    }
  }
}

// Returns every airline's, in order of time.
pub fn missed_connections(day: GameDay) -> List<Missed> {
  claim every it in result {
    it.at_fault == it.inbound.airline or it.at_fault == it.onward.airline
  }

  // Each traveler is charged once, to the airline at fault, whether or not they were rebooked.
  claim every airline: Text {
    charged_to(result, airline)
      == day.trips.misses.count(miss => is_at_fault(day, miss.connection, airline))
  }

  by_connection = day.trips.misses.group_by(miss => miss.connection)
  missed = by_connection.map((connection, misses) => describe(day, connection, misses))
  prove every airline: Text {
    charged_to(missed, airline)
      == day.trips.misses.count(miss => is_at_fault(day, miss.connection, airline))
  } by {
    sum_by_groups(
      day.trips.misses,
      miss => miss.connection,
      by_connection,
      miss => Int(is_at_fault(day, miss.connection, airline)),
    )
    prove every connection, misses in by_connection {
      misses.sum(miss => Int(is_at_fault(day, miss.connection, airline)))
        == if is_at_fault(day, connection, airline) { misses.size } else { 0 }
    }
  }

  missed.sorted_by(it => (it.onward.departs.minute, it.inbound.departs.minute))
}

fn describe(day: GameDay, connection: Connection, misses: [Miss]) -> Missed {
  claim result.travelers == misses.size and 0 <= result.rebooked <= result.travelers
  claim every airline: Text {
    (result.at_fault == airline) == is_at_fault(day, connection, airline)
  }

  (inbound, onward) = (name_of(day, connection.inbound), name_of(day, connection.onward))
  (reason, at_fault) = match day.flown.outcomes[connection.onward] {
    :canceled(_) => (MissedReason.onward_canceled, onward.airline)
    :flown(_, _) => (MissedReason.inbound_late, inbound.airline)
  }

  rebooked = misses.count(miss => miss.rebooked_on is not none)
  Missed { at: inbound.to, travelers: misses.size, rebooked, inbound, onward, reason, at_fault }
}

fn name_of(day: GameDay, index: Size) -> FlightName {
  FlightName.of(day.schedule.services[index], day.aircraft)
}

pub fn FlightName.of(service: Service, all_aircraft: [Aircraft]) -> FlightName {
  aircraft = all_aircraft[service.plane]
  FlightName {
    airline: aircraft.airline,
    plane: aircraft.number,
    departs: clock(service.flight.departs),
    from: service.flight.from,
    to: service.flight.to,
  }
}
