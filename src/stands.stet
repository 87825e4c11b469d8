// Who holds the stands on the published timetable.
//
// A plane never takes off without a stand to land on. So it holds one from the minute that it
// leaves for an airport, through the minute that it leaves there again. Counting both of those
// minutes means that no take-off on the timetable depends on another in the same minute.
import ./airports { Airport }
import ./calendar { ClockTime, Minute, Weekday, clock }
import ./rotation { Flight, Rotation }
import ./schedule { Aircraft }

// `minute` counts from the start of the week, here and below.
pub fn holds_stand(rotation: Rotation, airport: Airport, minute: Int) -> Bool {
  flights = rotation.flights
  first = flights.first() else return airport == :athens
  if airport == first.from {
    if minute <= first.departs_in_week() { return true }
    if minute >= flights[flights.size - 1].departs_in_week() { return true }
  }

  any i in 1..flights.size {
    flights[i].from == airport
      and flights[i - 1].departs_in_week() <= minute <= flights[i].departs_in_week()
  }
}

// A plane that's on the ground is always counted, between two flights or over the end of the week.
pub proof fn parked_plane_holds_stand(rotation: Rotation, minute: Int) {
  spec flights = rotation.flights
  claim every i in 1..flights.size {
    if flights[i - 1].lands_in_week() <= minute <= flights[i].departs_in_week() {
      holds_stand(rotation, flights[i - 1].to, minute)
    }
  }

  claim if flights.first() is some(first) and flights.last() is some(last) {
    if minute <= first.departs_in_week() or minute >= last.lands_in_week() {
      holds_stand(rotation, last.to, minute)
    }
  }
}

// How many of these planes hold a stand at the airport in that minute.
pub fn planes_holding(rotations: [Rotation], airport: Airport, minute: Int) -> Int {
  rotations.count(rotation => holds_stand(rotation, airport, minute))
}

// A plane holds a stand at `airport` in both of these minutes, and in all of those between.
pub data Stay { airport: Airport, from: Minute, through: Minute }

// Returns the stands that a plane holds on one day, in order.
pub fn stays_on(rotation: Rotation, weekday: Weekday) -> List<Stay> {
  var stays = List<Stay>(), airport = rotation.airport_at_dawn(weekday), from: Minute = 0
  for flight in rotation.flights_on(weekday) {
    stays.push(Stay { airport, from, through: flight.departs })
    airport = flight.to
    from = flight.departs
  }

  stays + [Stay { airport, from, through: calendar.minutes_per_day - 1 }]
}

pub data StayView { from: ClockTime, through: ClockTime, airline: Text, plane: Int }

// Returns who holds an airport's stands on one day, as players are shown it.
pub fn stays_at(aircraft: [Aircraft], airport: Airport, weekday: Weekday) -> List<StayView> {
  var held = List<StayView>()
  for plane in aircraft {
    for stay in stays_on(plane.rotation, weekday) {
      if stay.airport != airport { continue }
      (from, through) = (clock(stay.from), clock(stay.through))
      held.push(StayView { from, through, airline: plane.airline, plane: plane.number })
    }
  }

  held.sorted_by(stay => stay.from.minute)
}

// One minute in which an airport would need more stands than it has. A `clashes.Clash` is a whole
// run of these.
pub data ClashMinute { airport: Airport, weekday: Weekday, minute: Minute }

// Returns none if all of these planes can be given the stands that they need.
pub fn find_clash_minute(rotations: [Rotation]) -> ClashMinute? {
  claim if result is none {
    every airport: Airport {
      every minute in 0..calendar.minutes_per_week {
        planes_holding(rotations, airport, minute) <= airport.stands
      }
    }
  }

  claim if result is some(clash) {
    planes_holding(rotations, clash.airport, clash.weekday.at(clash.minute)) > clash.airport.stands
  }

  if Airport.all.first_where(it => planes_holding(rotations, it, 0) > it.stands) is some(airport) {
    return ClashMinute { airport, weekday: :mon, minute: 0 }
  }

  // An airport only gets fuller when a plane leaves for it.
  for rotation in rotations {
    if rotation.flights.first_where(it => not has_stand(rotations, it)) is some(flight) {
      return ClashMinute { airport: flight.to, weekday: flight.weekday, minute: flight.departs }
    }
  }

  prove every airport: Airport {
    every minute in 0..calendar.minutes_per_week {
      planes_holding(rotations, airport, minute) <= airport.stands
    }
  } by {
    departures_suffice(rotations, airport, minute)
  }

  none
}

fn has_stand(rotations: [Rotation], flight: Flight) -> Bool {
  planes_holding(rotations, flight.to, flight.departs_in_week()) <= flight.to.stands
}

proof fn departures_suffice(rotations: [Rotation], airport: Airport, minute: Int) {
  require 0 <= minute < calendar.minutes_per_week
  require planes_holding(rotations, airport, 0) <= airport.stands
  require every rotation in rotations {
    every flight in rotation.flights { has_stand(rotations, flight) }
  }

  claim planes_holding(rotations, airport, minute) <= airport.stands

  is_departure = any rotation in rotations {
    any flight in rotation.flights { flight.to == airport and flight.departs_in_week() == minute }
  }

  if minute > 0 and not is_departure {
    departures_suffice(rotations, airport, minute - 1)
    prove every rotation in rotations {
      if holds_stand(rotation, airport, minute) { holds_stand(rotation, airport, minute - 1) }
    }
  }
}
