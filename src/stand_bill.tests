import random
import ./samples { random_timetable }

test "an airline pays for the most stands that it kept from its rivals at once" (seed: Int) {
  set_time_limit(120s)
  var rng = random.new(seed), bill = StandBill()
  weekday = [Weekday.mon, Weekday.tue, Weekday.sun][seed.floor_mod(3)]
  timetables = List.filled_by(3, _ => random_timetable(edit rng, 3))
  for rotations in timetables { bill = bill.including(rotations, weekday) }

  // This goes by `holds_stand`, which is what refuses a rival's week.
  var minutes = 0
  for island in Airport.all.filter(airport => airport != :athens) {
    for minute in weekday.at(6 * 60)..weekday.at(20 * 60) {
      counts = timetables.map(rotations => rotations.count(week => {
        stands.holds_stand(week, island, minute) and stands.holds_stand(week, island, minute + 1)
      }))

      minutes += counts.max() else 0
    }
  }

  expect bill.total_minutes() == minutes
  expect bill.including(timetables[0], weekday) == bill
}
