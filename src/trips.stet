// Follows each ticket through the day as it was really flown, and rebooks those who miss a
// connection.
import json { Json }
import ./airports { Airport }
import ./dispatch { Outcome }
import ./rotation { Flight }
import ./sales { Ticket, change_time, seats }

// `missed` counts those who held a seat but hadn't got to the airport in time. The `rebooked` count
// in `boarded`, but not in `sold`. Only they have a default, so only they are left out when 0.
pub data Load { sold: Int, boarded: Int, missed: Int, rebooked: Int = 0 }
pub Load is Json { omits_defaults = true }

// Two positions in the day's flights.
pub data Connection { inbound: Size, onward: Size }

// A traveler who flew a connection's first flight, but not its second. Unless they were rebooked on
// another of the day's flights, they're stranded.
pub data Miss { connection: Connection, destination: Airport, rebooked_on: Size? = none }

// `misses` are in the order that their tickets were sold.
pub data Trips { loads: List<Load>, misses: List<Miss> = [], arrived: Int = 0 }

// Whether this flight really went from where the traveler landed to their destination, with time to
// change planes, and was published to depart after the one that they missed.
spec fn Miss.can_take(self, leg: Int, flights: [Flight], outcomes: [Outcome]) -> Bool {
  outcomes.get(@connection.inbound) is some(:flown(came, _))
    and outcomes.get(leg) is some(:flown(went, _))
    and went.from == came.to
    and went.to == @destination
    and went.departs - came.lands >= 20
    and flights.get(@connection.onward) is some(missed)
    and flights.get(leg) is some(flight)
    and flight.departs > missed.departs
}

// Whether the traveler got a flight that can take them, or none, and every earlier one that could
// have taken them is full.
spec fn Miss.is_settled(self, flights: [Flight], outcomes: [Outcome], loads: [Load]) -> Bool {
  is_safe = if @rebooked_on is some(leg) { @can_take(leg, flights, outcomes) } else { true }
  is_safe and every leg, load in loads {
    if leg < (@rebooked_on else loads.size) and @can_take(leg, flights, outcomes) {
      load.boarded >= 19
    }
  }
}

// Whether this is one of the ticket's connections, and its traveler's destination.
spec fn Miss.is_on(self, ticket: Ticket) -> Bool {
  @destination == ticket.traveler.to and any i in 1..ticket.legs.size {
    ticket.legs[i - 1] == @connection.inbound and ticket.legs[i] == @connection.onward
  }
}

// Everyone who missed a connection got the first flight that could take them, if there was one.
// Each counts once in its load, and none joined a plane that was full.
pub spec fn Trips.rebooks_fairly(
  self,
  tickets: [Ticket],
  flights: [Flight],
  outcomes: [Outcome],
) -> Bool {
  @loads.size == flights.size
    and every miss in @misses { tickets.any(ticket => miss.is_on(ticket)) }
    and every miss in @misses { miss.is_settled(flights, outcomes, @loads) }
    and every leg, load in @loads {
      load.rebooked == @misses.count(miss => miss.rebooked_on == leg)
    }
    and every load in @loads { load.rebooked == 0 or load.boarded <= 19 }
}

// Returns how many of its legs a traveler flies. Nobody holds a plane for them.
fn legs_flown(legs: [Size], outcomes: [Outcome]) -> Size {
  var can_leave_at = 0
  for done, leg in legs {
    :flown(hop, _) = outcomes[leg] else return done
    if hop.departs < can_leave_at { return done }
    can_leave_at = hop.lands + change_time
  }

  legs.size
}

// `flights` are in order of departure, and then in the day's order of planes.
pub fn follow(tickets: [Ticket], flights: [Flight], outcomes: [Outcome]) -> Trips {
  require flights.size == outcomes.size
  claim result.rebooks_fairly(tickets, flights, outcomes)

  // Everyone with a ticket boards first, so that none of them loses their seat.
  claim every leg, load in follow_tickets(tickets, outcomes).loads {
    result.loads[leg].boarded == load.boarded + result.loads[leg].rebooked
  }

  var trips = follow_tickets(tickets, outcomes)
  for edit miss in trips.misses {
    leg = first_to_take(miss, flights, outcomes, trips.loads) else continue
    miss.rebooked_on = leg
    trips.loads[leg].boarded += 1
    trips.loads[leg].rebooked += 1
    trips.arrived += 1
  }

  trips
}

fn follow_tickets(tickets: [Ticket], outcomes: [Outcome]) -> Trips {
  claim result.loads.size == outcomes.size and every load in result.loads { load.rebooked == 0 }
  claim every miss in result.misses {
    miss.rebooked_on is none and tickets.any(ticket => miss.is_on(ticket))
  }

  var trips = Trips { loads: List.filled(outcomes.size, Load { sold: 0, boarded: 0, missed: 0 }) }
  for Ticket { traveler, legs } in tickets {
    flown = legs_flown(legs, outcomes)
    for position, leg in legs {
      edit load = trips.loads[leg]
      load.sold += 1
      if position < flown {
        load.boarded += 1
      } else if outcomes[leg] is :flown(_, _) {
        load.missed += 1
      }
    }

    if flown == legs.size {
      trips.arrived += 1
    } else if flown > 0 {
      connection = Connection { inbound: legs[flown - 1], onward: legs[flown] }
      trips.misses.push(Miss { connection, destination: traveler.to })
    }
  }

  trips
}

// Returns the first flight that can take this traveler the rest of the way, and has an empty seat.
fn first_to_take(miss: Miss, flights: [Flight], outcomes: [Outcome], loads: [Load]) -> Size? {
  claim if result is some(leg) {
    miss.can_take(leg, flights, outcomes) and leg < loads.size and loads[leg].boarded < 19
  }

  claim every leg, load in loads {
    if leg < (result else loads.size) and miss.can_take(leg, flights, outcomes) {
      load.boarded >= 19
    }
  }

  Connection { inbound, onward } = miss.connection
  :flown(came, _) = outcomes[inbound] else panic("they flew the connection's first flight")
  for leg, flight in flights {
    :flown(hop, _) = outcomes[leg] else continue
    if hop.from != came.to or hop.to != miss.destination { continue }
    is_in_time =
      flight.departs > flights[onward].departs and hop.departs >= came.lands + change_time
    if is_in_time and loads[leg].boarded < seats { return leg }
  }

  none
}
