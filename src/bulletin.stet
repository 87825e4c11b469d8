// The news of one day, which is the same for every player.
import json { Json }
import ./airports { Airport }
import ./calendar { ClockTime, Weekday, clock }
import ./game_day { GameDay }

const unserved_routes_shown = 15

// Of the travelers who bought a ticket, `arrived` got all the way. `unserved` has the routes on
// which the most took the ferry instead.
pub data Bulletin {
  weekday: Weekday,
  wind_beaufort: Int,
  closures: List<ClosureNews>,
  flights: Int,
  canceled: Int,
  travelers: Int,
  tickets: Int,
  with_connections: Int,
  arrived: Int,
  unserved: List<Unserved>,
}

pub Bulletin is Json

pub data ClosureNews { airport: Airport, from: ClockTime, until: ClockTime }
pub data Unserved { from: Airport, to: Airport, travelers: Int }

pub fn Bulletin.of(day: GameDay, wind_beaufort: Int) -> Bulletin {
  var by_route = Map<(Airport, Airport), Int>()
  for traveler in day.sales.by_ferry { by_route.increment((traveler.from, traveler.to)) }
  unserved = by_route.map(((from, to), travelers) => Unserved { from, to, travelers })

  Bulletin {
    weekday: day.weekday,
    wind_beaufort,
    closures: day.flown.fleet.weather.closures.map(it => {
      ClosureNews { airport: it.airport, from: clock(it.from), until: clock(it.until) }
    }),
    flights: day.flown.outcomes.size,
    canceled: day.flown.outcomes.count(outcome => outcome is :canceled(_)),
    travelers: day.sales.tickets.size + day.sales.by_ferry.size,
    tickets: day.sales.tickets.size,
    with_connections: day.sales.tickets.count(ticket => ticket.legs.size > 1),
    arrived: day.trips.arrived,
    unserved: copy unserved.sorted_by(route => -route.travelers).first_items(unserved_routes_shown),
  }
}
