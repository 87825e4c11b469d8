import random
import ./samples { random_timetable, visit }

fn on_monday(airport: Airport, from: Minute, through: Minute) -> Clash {
  Clash { airport, weekday: :mon, from, through }
}

test "a clash lasts as long as it can, whichever planes cause it" {
  all_day = visit(:astypalaia, 360, 1200)
  early = visit(:astypalaia, 480, 600)
  expect find([all_day, early, visit(:astypalaia, each(500, 600, 601), 700)])
    == [on_monday(:astypalaia, 480, 700)]
  expect find([all_day, early, visit(:astypalaia, 602, 700)])
    == [on_monday(:astypalaia, 480, 600), on_monday(:astypalaia, 602, 700)]
  expect find([all_day]).is_empty() and find([]).is_empty()
}

test "clashes go by their start, and then by airport" {
  weeks = [visit(:syros, 480, 600), visit(:naxos, 481, 600), visit(:paros, 480, 700)]
  expect find(weeks.flat_map(week => List.filled(3, week)))
    == [on_monday(:paros, 480, 700), on_monday(:syros, 480, 600), on_monday(:naxos, 481, 600)]
}

// A plain model, which counts the stays that players are shown, in every minute of the week.
fn model(rotations: [Rotation]) -> List<Clash> {
  var found = List<Clash>()
  for weekday in Weekday.all {
    stays = rotations.flat_map(rotation => stands.stays_on(rotation, weekday))
    for airport in Airport.all.sorted_by(it => it.name) {
      here = stays.filter(stay => stay.airport == airport)
      if here.size <= airport.stands { continue }
      var from: Minute? = none
      for minute in 0..=1440 {
        if here.count(stay => stay.from <= minute <= stay.through) > airport.stands {
          from = from else minute
        } else if from.take() is some(start) {
          found.push(Clash { airport, weekday, from: start, through: minute - 1 })
        }
      }
    }
  }

  found.sorted_by(it => it.weekday.at(it.from))
}

test "the clashes are a plain model's, and there are some just when a week is refused" (seed: Int) {
  set_time_limit(120s)
  var rng = random.new(seed)
  rotations = random_timetable(edit rng, 6) + random_timetable(edit rng, 3)
  found = find(rotations)
  expect found == model(rotations)
  expect found.is_empty() == (stands.find_clash_minute(rotations) is none)
}
