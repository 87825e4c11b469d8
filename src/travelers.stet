// The people who want to get somewhere each day, and how they weigh price against time.
import random { Rng }
import ./airports { Airport, flight_minutes }
import ./calendar { Minute, Weekday }
import ./rotation { Flight, first_departure, last_departure }

pub type CentsPerMinute = Int where 10 <= it <= 60

pub data Traveler { from: Airport, to: Airport, wants_to_leave: Minute, time_value: CentsPerMinute }
  where from != to

// Each connection feels like this many more minutes.
const bother_of_connecting = 20

// The costs below add what a traveler pays to what their time is worth. They're in half cents, so
// that half a minute is never rounded.
pub type HalfCents = Int

// A minute before or after they wanted to leave counts as half a minute of traveling.
pub fn Traveler.cost_to_start(self, flight: Flight) -> HalfCents {
  off_time = (flight.departs - @wants_to_leave).abs()
  2 * (flight.fare * 100 + (flight.lands() - flight.departs) * @time_value) + off_time * @time_value
}

// Of two flights that differ only in when they leave, the one that's nearer the chosen time is
// better, if only by a minute.
pub proof fn every_minute_counts(traveler: Traveler, one: Flight, other: Flight) {
  require one.from == other.from, one.to == other.to, one.fare == other.fare
  claim (traveler.cost_to_start(one) < traveler.cost_to_start(other))
    == ((one.departs - traveler.wants_to_leave).abs()
      < (other.departs - traveler.wants_to_leave).abs())
}

pub fn Traveler.cost_to_continue(self, inbound: Flight, onward: Flight) -> HalfCents {
  minutes = onward.lands() - inbound.lands() + bother_of_connecting
  2 * (onward.fare * 100 + minutes * @time_value)
}

// The ferry is cheap and slow, and takes everyone who finds nothing better. Its lines fan out from
// Athens, so going from one island to another takes a second boat and a long wait. That's what
// makes two flights worth their two fares.
pub fn Traveler.cost_of_ferry(self) -> HalfCents {
  by_air = flight_minutes(@from, @to)
  one_boat = 2_000 + 60 * by_air + (90 + 5 * by_air) * @time_value
  second_boat = if @from == :athens or @to == :athens { 0 } else { 4_000 + 300 * @time_value }
  2 * (one_boat + second_boat)
}

table count_on(weekday: Weekday) -> Size {
  :tue or :wed         => 2_400
  :mon or :thu         => 2_800
  :fri or :sat or :sun => 3_400
}

// Returns a day's travelers, in the order that they book.
pub fn draw(edit rng: Rng, weekday: Weekday) -> List<Traveler> {
  appeals = Airport.all.map(airport => F64(airport.appeal))
  var travelers = List<Traveler>()
  while travelers.size < count_on(weekday) {
    from = Airport.all[rng.weighted(appeals) else panic("airports have appeal")]
    to = Airport.all[rng.weighted(appeals) else panic("airports have appeal")]
    if from == to { continue }
    wants_to_leave = rng.between(first_departure, last_departure)
    time_value = min(rng.between(10, 60), rng.between(10, 60))  // Few are in a hurry.
    travelers.push(Traveler { from, to, wants_to_leave, time_value })
  }

  travelers
}

test "weekends are busier, and so are the popular islands" {
  var rng = random.new(1)
  (tuesday, saturday) = (draw(edit rng, :tue), draw(edit rng, :sat))
  expect tuesday.size < saturday.size
  expect saturday.count(it => it.to == :santorini) > 3 * saturday.count(it => it.to == :syros)
}
