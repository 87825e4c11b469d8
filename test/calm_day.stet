// Days on which no turnaround runs late. Tests in src use this too, but it can't be in a .tests
// file, since a script can't import one.
import ../src/calendar { Weekday }
import ../src/fleet { Overrun }
import ../src/game_day { GameDay }
import ../src/rotation { Rotation }
import ../src/schedule { Aircraft }
import ../src/travelers { Traveler }
import ../src/weather { Weather }

// An overrun of 0 for each of that weekday's flights.
pub fn on_time(weeks: [Rotation], weekday: Weekday) -> List<Overrun> {
  List.filled(weeks.sum(week => week.flights_on(weekday).size), Overrun(0))
}

// Plays a day on which no airport closes either.
pub fn play(take aircraft: List<Aircraft>, weekday: Weekday, crowd: [Traveler]) -> GameDay {
  overruns = on_time(aircraft.map(plane => plane.rotation), weekday)
  game_day.play_out(aircraft, weekday, crowd, Weather { closures: [] }, overruns)
}
