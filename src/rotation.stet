// One plane's published week: a sequence of flights that it can really fly, week after week.
import server/store
import ./airports { Airport, flight_minutes }
import ./calendar { Minute, Weekday, minutes_per_week }

// The least time that a plane spends on the ground between two flights.
pub const turnaround = 25

pub const first_departure = 6 * 60
pub const last_departure = 20 * 60
pub type Departure = Int where first_departure <= it <= last_departure

// The price of a seat, in euros.
pub type Fare = Int where 1 <= it <= 1_000

pub data Flight { weekday: Weekday, departs: Departure, from: Airport, to: Airport, fare: Fare }
  where from != to

pub fn Flight.lands(self) -> Minute { @departs + flight_minutes(@from, @to) }
pub fn Flight.departs_in_week(self) -> Int { @weekday.at(@departs) }
pub fn Flight.lands_in_week(self) -> Int { @weekday.at(@lands()) }

// A plane with no flights stays in Athens.
pub type Rotation { pub readonly flights: List<Flight> = [] }
  // Each flight departs from where the one before it landed, after a full turnaround.
  claim every i in 1..@flights.size {
    @flights[i].from == @flights[i - 1].to
      and @flights[i].departs_in_week() >= @flights[i - 1].lands_in_week() + turnaround
  }
  // So does the first flight of the next week.
  claim if @flights.size > 0 {
    @flights[0].from == @flights[@flights.size - 1].to
      and @flights[0].departs_in_week() + minutes_per_week
        >= @flights[@flights.size - 1].lands_in_week() + turnaround
  }

pub Rotation is store.Row

// Why a plane can't fly `flight` after `previous`.
pub data Gap { reason: GapReason, previous: Flight, flight: Flight }
pub type GapReason = plane_elsewhere | short_turnaround

pub fn Rotation.grounded() -> Rotation { Rotation {} }

// Whether one plane could fly these, and be back where it began for the next week.
spec fn can_be_flown(flights: [Flight]) -> Bool {
  is_chain = every i in 1..flights.size {
    flights[i].from == flights[i - 1].to
      and flights[i].departs_in_week() >= flights[i - 1].lands_in_week() + turnaround
  }

  is_chain and flights.first()?.from == flights.last()?.to
}

// The flights have to be in order of departure. Fails with the first Gap between them.
pub fn Rotation.of(take flights: List<Flight>) -> Rotation {
  claim succeeds == can_be_flown(old flights)
  claim if succeeds { result.flights == old flights }

  for i in 1..flights.size {
    (previous, flight) = (flights[i - 1], flights[i])
    if flight.from != previous.to { fail Gap { reason: :plane_elsewhere, previous, flight } }
    if flight.departs_in_week() < previous.lands_in_week() + turnaround {
      fail Gap { reason: :short_turnaround, previous, flight }
    }
  }

  if flights.first() is some(flight) and flights.last() is some(previous) {
    if flight.from != previous.to { fail Gap { reason: :plane_elsewhere, previous, flight } }
  }

  Rotation { flights }
}

pub fn Rotation.flights_on(self, weekday: Weekday) -> List<Flight> {
  @flights.filter(flight => flight.weekday == weekday)
}

// Where the timetable has the plane before that day's flights.
pub fn Rotation.airport_at_dawn(self, weekday: Weekday) -> Airport {
  next = @flights.first_where(flight => Int(flight.weekday) >= Int(weekday)) else @flights.first()
  next?.from else :athens
}
