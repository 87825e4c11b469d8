// Follows each ticket through the day as it was really flown, and rebooks those who miss a
// connection.
import json { Json }
import ./airports { Airport }
import ./dispatch { Outcome }
import ./rotation { Flight }
import ./sales { Ticket, change_time, seats }

// `missed` counts those who held a seat but hadn't got to the airport in time. The `rebooked` count
// in `boarded`, but not in `sold`. Only they have a default, so only they are left out when 0.
pub data Load { sold: Int, boarded: Int, missed: Int, rebooked: Int = 0 }
pub Load is Json { omits_defaults = true }

// Two positions in the day's flights.
pub data Connection { inbound: Size, onward: Size }

// A traveler who flew a connection's first flight, but not its second. Unless they were rebooked on
// another of the day's flights, they're stranded.
pub data Miss { connection: Connection, destination: Airport, rebooked_on: Size? = none }

// `misses` are in the order that their tickets were sold.
pub data Trips { loads: List<Load>, misses: List<Miss> = [], arrived: Int = 0 }

// Returns how many of its legs a traveler flies. Nobody holds a plane for them.
fn legs_flown(legs: [Size], outcomes: [Outcome]) -> Size {
  var can_leave_at = 0
  for done, leg in legs {
    :flown(hop, _) = outcomes[leg] else return done
    if hop.departs < can_leave_at { return done }
    can_leave_at = hop.lands + change_time
  }

  legs.size
}

// `flights` are in order of departure, and then in the day's order of planes.
pub fn follow(tickets: [Ticket], flights: [Flight], outcomes: [Outcome]) -> Trips {
  // Everyone with a ticket boards first, so that none of them loses their seat.
  var trips = follow_tickets(tickets, outcomes)
  for edit miss in trips.misses {
    leg = first_to_take(miss, flights, outcomes, trips.loads) else continue
    miss.rebooked_on = leg
    trips.loads[leg].boarded += 1
    trips.loads[leg].rebooked += 1
    trips.arrived += 1
  }

  trips
}

fn follow_tickets(tickets: [Ticket], outcomes: [Outcome]) -> Trips {
  var trips = Trips { loads: List.filled(outcomes.size, Load { sold: 0, boarded: 0, missed: 0 }) }
  for Ticket { traveler, legs } in tickets {
    flown = legs_flown(legs, outcomes)
    for position, leg in legs {
      edit load = trips.loads[leg]
      load.sold += 1
      if position < flown {
        load.boarded += 1
      } else if outcomes[leg] is :flown(_, _) {
        load.missed += 1
      }
    }

    if flown == legs.size {
      trips.arrived += 1
    } else if flown > 0 {
      connection = Connection { inbound: legs[flown - 1], onward: legs[flown] }
      trips.misses.push(Miss { connection, destination: traveler.to })
    }
  }

  trips
}

// Returns the first flight that can take this traveler the rest of the way, and has an empty seat.
fn first_to_take(miss: Miss, flights: [Flight], outcomes: [Outcome], loads: [Load]) -> Size? {
  Connection { inbound, onward } = miss.connection
  :flown(came, _) = outcomes[inbound] else panic("they flew the connection's first flight")
  for leg, flight in flights {
    :flown(hop, _) = outcomes[leg] else continue
    if hop.from != came.to or hop.to != miss.destination { continue }
    is_in_time =
      flight.departs > flights[onward].departs and hop.departs >= came.lands + change_time
    if is_in_time and loads[leg].boarded < seats { return leg }
  }

  none
}
