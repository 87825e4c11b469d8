// Lets each traveler put together their own journey from every airline's published flights.
import ./airports { Airport }
import ./rotation { Flight }
import ./travelers { HalfCents, Traveler }

pub const seats = 19

// The least time between landing and departing in which a traveler can change planes.
pub const change_time = 20

// `legs` are positions in the day's flights.
pub data Ticket { traveler: Traveler, legs: List<Size> }

// `by_ferry` are those who found no journey that was worth its price and time.
pub data Sales { tickets: List<Ticket>, by_ferry: List<Traveler> }

// Whether these legs set out from `origin`, and leave time to change planes at each stop.
spec fn is_journey(flights: [Flight], origin: Airport, legs: [Size]) -> Bool {
  legs.size > 0
    and every leg in legs { leg < flights.size }
    and flights[legs[0]].from == origin
    and every i in 1..legs.size {
      flights[legs[i]].from == flights[legs[i - 1]].to
        and flights[legs[i]].departs >= flights[legs[i - 1]].lands() + change_time
    }
}

// Every ticket takes its traveler where they're going, with time for each connection, and no flight
// is oversold.
pub spec fn Sales.is_valid_for(self, flights: [Flight]) -> Bool {
  has_time = every ticket in @tickets {
    is_journey(flights, ticket.traveler.from, ticket.legs)
      and flights[ticket.legs[ticket.legs.size - 1]].to == ticket.traveler.to
  }

  has_time and every leg in 0..flights.size { @tickets.count(it => it.legs.has(leg)) <= seats }
}

// The flights have to be in order of departure, or travelers will overlook some connections.
pub fn sell(flights: [Flight], travelers: [Traveler]) -> Sales {
  claim result.is_valid_for(flights)
  claim result.tickets.size + result.by_ferry.size == travelers.size

  var tickets = List<Ticket>(), by_ferry = List<Traveler>(), sold = List.filled(flights.size, 0)
  for traveler in travelers {
    invariant every leg in 0..flights.size {
      tickets.count(it => it.legs.has(leg)) <= min(sold[leg], seats)
    }

    match best_journey(flights, sold, traveler) {
      some(legs) => {
        take_seats(edit sold, legs)
        tickets.push(Ticket { traveler, legs })
      }
      none => by_ferry.push(traveler)
    }
  }

  Sales { tickets, by_ferry }
}

fn take_seats(edit sold: [Int], legs: [Size]) {
  claim every leg in 0..sold.size { sold[leg] >= old sold[leg] + Int(legs.has(leg)) }

  for leg in legs { sold[leg] += 1 }
}

// A journey, or the start of one, with what it has cost the traveler so far.
data Offer { legs: List<Size>, cost: HalfCents }

spec fn is_on_sale(flights: [Flight], sold: [Int], origin: Airport, legs: [Size]) -> Bool {
  is_journey(flights, origin, legs) and every leg in legs { leg < sold.size and sold[leg] < seats }
}

// Returns the journey that costs this traveler least, if it beats the ferry. One pass over the
// flights is enough, since the best way onto a flight only depends on those that left before it.
// Of journeys that are exactly as good, it keeps the one whose last flight comes first.
fn best_journey(flights: [Flight], sold: [Int], traveler: Traveler) -> List<Size>? {
  require sold.size == flights.size
  claim if result is some(legs) {
    is_on_sale(flights, sold, traveler.from, legs)
      and flights[legs[legs.size - 1]].to == traveler.to
  }

  var best: List<Size>? = none, to_beat = traveler.cost_of_ferry()
  var arrivals = List.filled(Airport.all.size, List<Offer>())  // by airport
  for leg, flight in flights {
    if sold[leg] >= seats { continue }
    offer =
      best_way_onto(flights, sold, leg, traveler, arrivals[Int(flight.from)], to_beat) else continue
    if flight.to == traveler.to {
      to_beat = offer.cost
      best = offer.legs
    } else {
      arrivals[Int(flight.to)].push(offer)
    }
  }

  best
}

// Returns the cheapest journey that ends with `leg`, if it costs less than `to_beat`.
fn best_way_onto(
  flights: [Flight],
  sold: [Int],
  leg: Size,
  traveler: Traveler,
  arrivals: [Offer],
  to_beat: HalfCents,
) -> Offer? {
  proved require leg < flights.size and leg < sold.size and sold[leg] < seats
  proved require every offer in arrivals { is_on_sale(flights, sold, traveler.from, offer.legs) }
  claim if result is some(offer) {
    is_on_sale(flights, sold, traveler.from, offer.legs) and offer.legs[offer.legs.size - 1] == leg
  }

  flight = flights[leg]
  if flight.from == traveler.from {
    cost = traveler.cost_to_start(flight)
    return if cost < to_beat { Offer { legs: [leg], cost } } else { none }
  }

  var best: Size? = none, lowest = to_beat
  for at, arrival in arrivals {
    // The best arrival so far leaves time to change planes.
    invariant if best is some(found) {
      found < arrivals.size and connects(flights[arrivals[found].last_leg()], flight)
    }

    inbound = flights[arrival.last_leg()]
    cost = arrival.cost + traveler.cost_to_continue(inbound, flight)
    if cost < lowest and connects(inbound, flight) {
      best = at
      lowest = cost
    }
  }

  Offer { legs: arrivals[try best].legs + [leg], cost: lowest }
}

fn Offer.last_leg(self) -> Size { @legs[@legs.size - 1] }

fn connects(inbound: Flight, onward: Flight) -> Bool {
  inbound.to == onward.from and onward.departs - inbound.lands() >= change_time
}
