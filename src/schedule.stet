// One day of the published timetable, for all of the airlines together.
import ./airports { Airport }
import ./calendar { Weekday }
import ./rotation { Flight, Rotation }

// One of an airline's planes, with its published week.
pub data Aircraft { airline: Text, number: Int, rotation: Rotation, parked_at: Airport = :athens }

// The number of each of an airline's planes, and where it's parked.
pub spec fn lineup(aircraft: [Aircraft], airline: Str) -> List<(Int, Airport)> {
  aircraft.filter(plane => plane.airline == airline).map(plane => (plane.number, plane.parked_at))
}

// A flight, and the position of its plane among all of the game's.
pub data Service { plane: Size, flight: Flight }

// `dawn` says where each plane begins the day, and `services` are in order of departure.
pub data Schedule { dawn: List<Airport>, services: List<Service> }

// Whether these are that weekday's published flights and no others, each with its own plane.
pub spec fn are_published(services: [Service], rotations: [Rotation], weekday: Weekday) -> Bool {
  every service: Service {
    services.has(service)
      == (service.plane < rotations.size
        and rotations[service.plane].flights.has(service.flight)
        and service.flight.weekday == weekday)
  }
}

pub fn Schedule.of(rotations: [Rotation], weekday: Weekday) -> Schedule {
  claim are_published(result.services, rotations, weekday)
  claim every i in 1..result.services.size {
    result.services[i - 1].flight.departs <= result.services[i].flight.departs
  }

  var services = List<Service>()
  for plane, rotation in rotations {
    invariant are_published(services, rotations[..plane], weekday)

    services.append(rotation.flights_on(weekday).map(flight => Service { plane, flight }))
  }

  services.sort_by(service => service.flight.departs)
  Schedule { dawn: rotations.map(rotation => rotation.airport_at_dawn(weekday)), services }
}
