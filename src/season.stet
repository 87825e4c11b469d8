// The game's own calendar. Day 1 is a Monday, and each day is flown when its time is up.
import random { Rng }
import server/store
import ./calendar { Weekday }
import ./weather { Beaufort }

pub type Day = Int where it >= 1
pub type DayLength = Duration where it >= 1s

// `day` is the next to be flown. `seed` decides every closure and traveler, so it's private.
pub type Season {
  seed: Int,
  pub readonly day: Day = 1,
  pub readonly flies_at: Moment,
  pub readonly day_length: DayLength,
}

pub Season is store.Row

pub fn Season.new(seed: Int, now: Moment, day_length: DayLength) -> Season {
  Season { seed, flies_at: now + day_length, day_length }
}

// If days have been made shorter, so is the one that's under way. Otherwise the wait is cut only if
// it's longer than `next` ever makes it, which means that the clock has been set back.
pub fn Season.resumed(self, now: Moment, day_length: DayLength) -> Season {
  longest_wait = if day_length < @day_length { day_length } else { day_length + day_length / 2 }
  flies_at = if @flies_at > now + longest_wait { now + day_length } else { @flies_at }
  Season { ..self, flies_at, day_length }
}

pub fn weekday_of(day: Day) -> Weekday { Weekday.all[(day - 1) % 7] }

// The wind blows in spells of three days, and varies within them.
pub fn Season.wind(self) -> Beaufort {
  var spell = random.stream(@seed, 3 * (@day / 3)), today = random.stream(@seed, 3 * @day + 1)
  3 + spell.below(4) + today.below(3)
}

// This gives away the whole day, so package.stet lets only the daily job call it.
pub fn Season.luck(self) -> Rng { random.stream(@seed, 3 * @day + 2) }

// Days that passed while the server was down aren't made up, since nobody could plan for them. The
// next keeps the usual hour, and leaves at least half a day to act on its forecast.
pub fn Season.next(self, now: Moment) -> Season {
  earliest = now + @day_length / 2
  wait = max(earliest - @flies_at, @day_length).round_up(@day_length)
  Season { ..self, day: @day + 1, flies_at: @flies_at + wait }
}

// A restart doesn't move the next day, as long as days stay the same length.
pub proof fn restart_keeps_the_time(season: Season, flown_at: Moment, restarted_at: Moment) {
  require season.flies_at <= flown_at <= restarted_at
  claim season.next(flown_at).resumed(restarted_at, season.day_length) == season.next(flown_at)
}

// Nor does it move a new season's first day.
pub proof fn restart_keeps_the_first_time(
  seed: Int,
  began: Moment,
  restarted_at: Moment,
  length: DayLength,
) {
  require began <= restarted_at
  claim Season(seed, began, length).resumed(restarted_at, length) == Season(seed, began, length)
}

expect [1, 7, 8].map(day => weekday_of(day)) == [:mon, :sun, :mon]

test "the next day keeps the usual hour, at least half a day after this one was flown" {
  noon = Moment.epoch() + 12h
  season = Season { seed: 0, flies_at: noon, day_length: 24h }
  expect season.next(noon + each(0s, 5s, 12h)) == Season { ..season, day: 2, flies_at: noon + 24h }
  expect season.next(noon + each(12h + 1ms, 12h + 1m, 23h)).flies_at == noon + 48h
  expect season.next(noon + each(72h, 80h)) == Season { ..season, day: 2, flies_at: noon + 96h }
}

test "a wait of over a day is cut only if days are made shorter, or the clock is set back" {
  now = Moment.epoch()
  season = Season { seed: 0, flies_at: now + 35h, day_length: 24h }
  expect season.resumed(now, each(24h, 25h, 48h)).flies_at == now + 35h
  expect season.resumed(now, 23h + 59m).flies_at == now + 23h + 59m
  expect season.resumed(now - 100h, 24h).flies_at == now - 76h
}

test "a season has every force of wind, and no two days or seasons have the same luck" {
  var winds = Set<Int>(), draws = Set<u64>()
  for seed in 0..3 {
    for day in 1..=90 {
      season = Season { seed, day, flies_at: Moment.epoch(), day_length: 24h }
      var luck = season.luck()
      winds.add(season.wind())
      draws.add(luck.next())
    }
  }

  expect winds.size == 6 and draws.size == 3 * 90
}
