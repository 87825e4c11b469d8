// The route that shows the map.
import json { Json }
import server/http { SignedIn }
import server/verbs { Verbs }
import ./airports { Airport, flight_minutes }

pub fn add_routes(edit router: http.Router<Text>) { router.read("GET /airports", list_airports) }

data AirportView is Json {
  name: Airport,
  stands: Int,
  appeal: Int,
  closes_at_beaufort: Int?,
  minutes_to: Map<Text, Int>,
}

data AirportsView is Json { airports: List<AirportView> }

fn view_of(airport: Airport) -> AirportView {
  others = Airport.all.filter(other => other != airport)
  AirportView {
    name: airport,
    stands: airport.stands,
    appeal: airport.appeal,
    closes_at_beaufort: airport.closes_at,
    minutes_to: Map.of(others, other => (Text(other.name), Int(flight_minutes(airport, other)))),
  }
}

fn list_airports(_: SignedIn<Text>) -> AirportsView {
  AirportsView { airports: Airport.all.map(view_of) }
}
