// One day of the published timetable, for all of the airlines together.
import ./airports { Airport }
import ./calendar { Weekday }
import ./rotation { Flight, Rotation }

// One of an airline's planes, with its published week.
pub data Aircraft { airline: Text, number: Int, rotation: Rotation, parked_at: Airport = :athens }

// A flight, and the position of its plane among all of the game's.
pub data Service { plane: Size, flight: Flight }

// `dawn` says where each plane begins the day, and `services` are in order of departure.
pub data Schedule { dawn: List<Airport>, services: List<Service> }

pub fn Schedule.of(rotations: [Rotation], weekday: Weekday) -> Schedule {
  var services = List<Service>()
  for plane, rotation in rotations {
    for flight in rotation.flights_on(weekday) { services.push(Service { plane, flight }) }
  }

  services.sort_by(service => service.flight.departs)
  Schedule { dawn: rotations.map(rotation => rotation.airport_at_dawn(weekday)), services }
}
