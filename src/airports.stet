// The map: Athens and ten islands.
import json { Json }

// `east` and `north` are kilometers from Athens. `appeal` is an airport's share of the travelers,
// and the wind may close it on a day when it blows at `closes_at` on the Beaufort scale, or harder.
//
// Athens never closes, and has a stand for every plane in the game, so a plane can always go there.
pub table Airport | stands: Int | east: Int | north: Int | appeal: Int | closes_at: Int? {
  athens          | 120         | 0         | 0          | 30          | none
  astypalaia      | 1           | 217       | -151       | 2           | 6
  heraklion       | 4           | 110       | -289       | 9           | 8
  kos             | 3           | 280       | -128       | 5           | 8
  milos           | 2           | 48        | -138       | 6           | 7
  mykonos         | 3           | 125       | -56        | 13          | 6
  naxos           | 2           | 127       | -95        | 7           | 6
  paros           | 2           | 104       | -102       | 8           | 7
  rhodes          | 4           | 369       | -170       | 8           | 8
  santorini       | 3           | 137       | -171       | 15          | 7
  syros           | 2           | 89        | -58        | 3           | 7
}

pub Airport is Json

pub const longest_flight = 80
pub type FlightMinutes = Int where 10 <= it <= longest_flight

const flight_times: List<List<FlightMinutes>> =
  Airport.all.map(from => Airport.all.map(to => work_out_minutes(from, to)))

// Ten minutes to taxi and climb, and then 6 km a minute, rounded up to five minutes.
fn work_out_minutes(from: Airport, to: Airport) -> FlightMinutes {
  kilometers = ((from.east - to.east).pow(2) + (from.north - to.north).pow(2)).isqrt()
  FlightMinutes.of(10 + kilometers.ceil_div(6).round_up(5)) else panic("a flight is too long")
}

pub fn flight_minutes(from: Airport, to: Airport) -> FlightMinutes {
  flight_times[Int(from)][Int(to)]
}

expect flight_minutes(:paros, :naxos) == 15
expect flight_minutes(:athens, :naxos) == 40
expect flight_minutes(:athens, :rhodes) == 80

test "a flight takes as long in both directions" {
  (from, to) = (each(Airport.all), each(Airport.all))
  expect flight_minutes(from, to) == flight_minutes(to, from)
}
