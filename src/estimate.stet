// What an airline would earn on a calm day, from a sample crowd. Money is in euros.
import random
import ./airports { Airport, flight_minutes }
import ./calendar { ClockTime, Weekday, clock }
import ./costs
import ./report { FlightName }
import ./sales { Ticket }
import ./schedule { Aircraft, Schedule, Service }
import ./stand_bill { StandBill }
import ./travelers { Traveler }
import ./trips { Connection }

pub data Estimate {
  weekday: Weekday,
  flights: List<SoldFlight>,
  connections: List<SoldConnection>,
  accounts: CalmAccounts,
}

pub data SoldFlight {
  plane: Int,
  departs: ClockTime,
  from: Airport,
  to: Airport,
  fare: Int,
  sold: Int,
}

// `minutes` is the time from the inbound's landing to the onward departure.
pub data SoldConnection {
  at: Airport,
  travelers: Int,
  inbound: FlightName,
  onward: FlightName,
  minutes: Int,
}

pub data CalmAccounts { fares: Int, flying: Int, stands: Int, profit: Int }

// This has nothing to do with a game's seed. Changing it would change every estimate.
const sample_seed = -1

// The same travelers in every trial and every game.
pub fn sample_crowd(weekday: Weekday) -> List<Traveler> {
  var rng = random.stream(sample_seed, Int(weekday))
  travelers.draw(edit rng, weekday)
}

pub fn Estimate.of(all: [Aircraft], airline: Str, weekday: Weekday, crowd: [Traveler]) -> Estimate {
  // Between flights of the same minute, a tie for a traveler goes to the earlier plane. This
  // airline's planes go last, so it wins no such tie against a rival.
  aircraft = all.sorted_by(plane => (plane.airline == airline, plane.airline[..], plane.number))
  services = Schedule.of(aircraft.map(plane => plane.rotation), weekday).services
  tickets = sales.sell(services.map(service => service.flight), crowd).tickets

  flights = sold_flights(aircraft, services, tickets, airline)
  connections = sold_connections(aircraft, services, tickets)
    .filter(it => it.inbound.airline == airline or it.onward.airline == airline)

  weeks = aircraft.filter(plane => plane.airline == airline).map(plane => plane.rotation)
  fares = flights.sum(flight => flight.fare * flight.sold)
  flying = flights.sum(flight => costs.of_flying(flight_minutes(flight.from, flight.to)))
  stands = costs.of_stands(StandBill().including(weeks, weekday))
  accounts = CalmAccounts { fares, flying, stands, profit: fares - flying - stands }
  Estimate { weekday, flights, connections, accounts }
}

// Returns this airline's, by plane and then time.
fn sold_flights(
  aircraft: [Aircraft],
  services: [Service],
  tickets: [Ticket],
  airline: Str,
) -> List<SoldFlight> {
  var flights = List<SoldFlight>()
  for leg, Service { plane, flight } in services {
    if aircraft[plane].airline != airline { continue }
    flights.push(SoldFlight {
      plane: aircraft[plane].number,
      departs: clock(flight.departs),
      from: flight.from,
      to: flight.to,
      fare: flight.fare,
      sold: tickets.count(ticket => ticket.legs.has(leg)),
    })
  }

  flights.sorted_by(flight => flight.plane)
}

// Returns every airline's, by the onward departure and then the inbound's.
fn sold_connections(
  aircraft: [Aircraft],
  services: [Service],
  tickets: [Ticket],
) -> List<SoldConnection> {
  var counts = Map<Connection, Int>()
  for Ticket { legs, .. } in tickets {
    for i in 1..legs.size {
      counts.increment(Connection { inbound: legs[i - 1], onward: legs[i] })
    }
  }

  in_order = counts.entry_list().sorted_by(entry => {
    Connection { inbound, onward } = entry.key
    (services[onward].flight.departs, services[inbound].flight.departs, onward, inbound)
  })

  in_order.map(entry => {
    (inbound, onward) = (services[entry.key.inbound], services[entry.key.onward])
    SoldConnection {
      at: inbound.flight.to,
      travelers: entry.value,
      inbound: FlightName.of(inbound, aircraft),
      onward: FlightName.of(onward, aircraft),
      minutes: onward.flight.departs - inbound.flight.lands(),
    }
  })
}
