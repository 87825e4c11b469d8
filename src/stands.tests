import random
import ./samples { random_timetable }
import ./state

fn flight(weekday: Weekday, departs: Int, from: Airport, to: Airport) -> Flight {
  Flight { weekday, departs, from, to, fare: 50 }
}

// Astypalaia has one stand, and is 55 minutes from Athens.
fn visit(out: (Weekday, Int), back: (Weekday, Int)) -> Rotation {
  flights = [
    flight(out.0, out.1, :athens, :astypalaia),
    flight(back.0, back.1, :astypalaia, :athens),
  ]
  Rotation.of(flights.sorted_by(it => it.departs_in_week()))
}

test "a stand is free from the minute after its plane leaves" {
  first = visit((:mon, 480), (:mon, 600))
  expect find_clash_minute([first, visit((:mon, 601), (:mon, 700))]) is none
  expect find_clash_minute([first, visit((:mon, 600), (:mon, 700))])
    == ClashMinute { airport: :astypalaia, weekday: :mon, minute: 600 }
}

test "a stand is held overnight, and over the end of the week" {
  weekend = visit((:sat, 480), (:tue, 600))
  expect find_clash_minute([weekend, visit((:wed, 480), (:fri, 600))]) is none
  for day in [Weekday.sun, Weekday.mon] {
    expect find_clash_minute([weekend, visit((day, 480), (day, 600))]) is not none
  }
}

test "Athens has a stand for every plane in the game" {
  expect Airport.athens.stands >= state.max_airlines * state.planes_per_airline
  expect find_clash_minute(List.filled(120, Rotation.grounded())) is none
}

test "the stays that players see are the stands that are counted" (seed: Int, minute: Minute) {
  var rng = random.new(seed)
  for rotation in random_timetable(edit rng, 3) {
    for weekday in Weekday.all {
      stays = stays_on(rotation, weekday).filter(stay => stay.from <= minute <= stay.through)
      for airport in Airport.all {
        expect stays.any(stay => stay.airport == airport)
          == holds_stand(rotation, airport, weekday.at(minute))
      }
    }
  }
}
