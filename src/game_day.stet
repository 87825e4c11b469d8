// Plays one day: sells the published schedule, and then flies it.
import random { Rng }
import ./calendar { Weekday }
import ./dispatch { FlownDay }
import ./fleet { Fleet, Overrun }
import ./sales { Sales }
import ./schedule { Aircraft, Schedule, are_published, lineup }
import ./travelers { Traveler }
import ./trips { Trips }
import ./weather { Beaufort, Weather }

// A plane's position is the same in `aircraft`, the schedule and the fleet.
pub data GameDay {
  weekday: Weekday,
  aircraft: List<Aircraft>,
  schedule: Schedule,
  sales: Sales,
  flown: FlownDay,
  trips: Trips,
}

// Whether the published flights were sold, with time for each connection and a seat for each
// ticket, and each plane set out from where it was parked.
pub spec fn GameDay.keeps_rules(self) -> Bool {
  are_published(@schedule.services, @aircraft.map(plane => plane.rotation), @weekday)
    and @sales.is_valid_for(@schedule.services.map(service => service.flight))
    and @flown.fleet.starts() == @aircraft.map(plane => plane.parked_at)
}

pub spec fn GameDay.rebooks_fairly(self) -> Bool {
  @trips.rebooks_fairly(
    @sales.tickets,
    @schedule.services.map(service => service.flight),
    @flown.outcomes,
  )
}

pub fn play(
  take aircraft: List<Aircraft>,
  weekday: Weekday,
  wind: Beaufort,
  edit rng: Rng,
) -> GameDay {
  claim result.keeps_rules() and result.weekday == weekday
  claim result.rebooks_fairly()
  claim is_permutation(result.aircraft, old aircraft)
  claim every airline: Text {
    is_permutation(lineup(result.aircraft, airline), lineup(old aircraft, airline))
  }

  // The planes fly through the closures that were drawn for this wind.
  claim last weather.draw(_, force) returned drawn
    and force == wind
    and result.flown.fleet.weather == drawn

  closures = weather.draw(edit rng, wind)
  public = travelers.draw(edit rng, weekday)

  // Between flights of the same minute, a tie for a traveler or a stand goes to the earlier plane.
  // So each day has its own order of planes.
  rng.shuffle(edit aircraft)
  flight_count = aircraft.sum(plane => plane.rotation.flights_on(weekday).size)
  overruns = List.filled_by(flight_count, _ => dispatch.draw_overrun(edit rng))
  play_out(aircraft, weekday, public, closures, overruns)
}

// The part of a day that leaves nothing to chance.
pub fn play_out(
  take aircraft: List<Aircraft>,
  weekday: Weekday,
  public: [Traveler],
  take weather: Weather,
  overruns: [Overrun],
) -> GameDay {
  claim result.keeps_rules() and result.weekday == weekday
  claim result.rebooks_fairly()
  claim identical(result.aircraft, old aircraft) and result.flown.fleet.weather == old weather

  schedule = Schedule.of(aircraft.map(plane => plane.rotation), weekday)
  flights = schedule.services.map(service => service.flight)
  sold = sales.sell(flights, public)
  fleet = Fleet.at_midnight(aircraft.map(plane => plane.parked_at), weather)
    else panic("the planes fitted the stands last night, and new ones are in Athens")
  flown = dispatch.fly(fleet, schedule, overruns)
  journeys = trips.follow(sold.tickets, flights, flown.outcomes)
  GameDay { weekday, aircraft, schedule, sales: sold, flown, trips: journeys }
}
