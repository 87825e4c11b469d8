import random
import ./samples { random_timetable, visit }
import ./state

// Astypalaia has one stand, and is 55 minutes from Athens.
test "a stand is free from the minute after its plane leaves" {
  first = visit(:astypalaia, 480, 600)
  expect find_clash_minute([first, visit(:astypalaia, 601, 700)]) is none
  expect find_clash_minute([first, visit(:astypalaia, 600, 700)])
    == ClashMinute { airport: :astypalaia, weekday: :mon, minute: 600 }
}

test "a stand is held overnight, and over the end of the week" {
  weekend = visit(:astypalaia, 480, 600, :sat, :tue)
  expect find_clash_minute([weekend, visit(:astypalaia, 480, 600, :wed, :fri)]) is none
  for day in [Weekday.sun, Weekday.mon] {
    expect find_clash_minute([weekend, visit(:astypalaia, 480, 600, day, day)]) is not none
  }
}

test "Athens has a stand for every plane in the game" {
  expect Airport.athens.stands >= state.max_airlines * state.planes_per_airline
  expect find_clash_minute(List.filled(120, Rotation.grounded())) is none
}

test "the stays that players see are the stands that are counted" (seed: Int, minute: Minute) {
  var rng = random.new(seed)
  for rotation in random_timetable(edit rng, 3) {
    for weekday in Weekday.all {
      stays = stays_on(rotation, weekday).filter(stay => stay.from <= minute <= stay.through)
      for airport in Airport.all {
        expect stays.any(stay => stay.airport == airport)
          == holds_stand(rotation, airport, weekday.at(minute))
      }
    }
  }
}
