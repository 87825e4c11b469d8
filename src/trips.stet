// Follows each ticket through the day as it was really flown.
import ./dispatch { Outcome }
import ./sales { Ticket, change_time }

// `missed` counts those who held a seat but hadn't got to the airport in time.
pub data Load { sold: Int = 0, boarded: Int = 0, missed: Int = 0 }

// Two positions in the day's flights.
pub data Connection { inbound: Size, onward: Size }

// `broken` counts the travelers who flew a connection's first flight, and got no further.
pub data Trips { loads: List<Load>, broken: Map<Connection, Int> = Map(), arrived: Int = 0 }

// Returns how many of its legs a traveler flies. Nobody holds a plane for them, or rebooks them.
fn legs_flown(legs: [Size], outcomes: [Outcome]) -> Size {
  var can_leave_at = 0
  for done, leg in legs {
    :flown(hop, _) = outcomes[leg] else return done
    if hop.departs < can_leave_at { return done }
    can_leave_at = hop.lands + change_time
  }

  legs.size
}

pub fn follow(tickets: [Ticket], outcomes: [Outcome]) -> Trips {
  var trips = Trips { loads: List.filled(outcomes.size, Load {}) }
  for Ticket { legs, .. } in tickets {
    flown = legs_flown(legs, outcomes)
    for position, leg in legs {
      edit load = trips.loads[leg]
      load.sold += 1
      if position < flown {
        load.boarded += 1
      } else if outcomes[leg] is :flown(_, _) {
        load.missed += 1
      }
    }

    if flown == legs.size {
      trips.arrived += 1
    } else if flown > 0 {
      trips.broken.increment(Connection { inbound: legs[flown - 1], onward: legs[flown] })
    }
  }

  trips
}
