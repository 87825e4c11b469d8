// The meltemi, which is the summer wind of the Aegean. It rises in the morning and drops at night.
import random { Rng }
import ./airports { Airport }
import ./calendar { Minute }

pub type Beaufort = Int where 3 <= it <= 8

const earliest_closure = 7 * 60
const latest_opening = 21 * 60

// An airport is closed from the minute `from`, and open again in the minute `until`.
pub data Closure { airport: Airport, from: Minute, until: Minute }
  where earliest_closure <= from < until <= latest_opening

pub data Weather { closures: List<Closure> = [] }

pub fn Weather.is_open(self, airport: Airport, minute: Minute) -> Bool {
  not @closures.any(it => it.airport == airport and it.from <= minute < it.until)
}

// Players are told the wind's force in advance, but not which airports it will close, or when.
pub fn draw(edit rng: Rng, wind: Beaufort) -> Weather {
  var closures = List<Closure>()
  for airport in Airport.all {
    excess = wind - (airport.closes_at else continue)
    if excess < 0 or rng.below(100) >= 40 + 25 * excess { continue }
    minutes = rng.between(60, 180) + 90 * excess
    from = rng.between(earliest_closure, latest_opening - minutes)
    closures.push(Closure { airport, from, until: from + minutes })
  }

  Weather { closures }
}

test "a closure covers its first minute and not its last, at one airport" {
  weather = Weather { closures: [Closure { airport: :naxos, from: 600, until: 660 }] }
  expect [599, 600, 659, 660].map(at => weather.is_open(:naxos, at)) == [true, false, false, true]
  expect weather.is_open(:paros, 600)
}

test "only a wind that's strong enough closes an airport" (seed: Int, wind: Beaufort) {
  var rng = random.new(seed)
  for closure in draw(edit rng, wind).closures {
    expect closure.airport != :athens
    expect closure.airport.closes_at is some(limit) and wind >= limit
  }
}

test "the harder it blows, the more often and the longer an airport is closed" {
  var rng = random.new(1)
  for (wind, percent, shortest) in [(6, 40, 60), (7, 65, 150), (8, 90, 240)] {
    closures = List
      .filled_by(1_000, _ => draw(edit rng, wind).closures)
      .flat_map(it => it.filter(closure => closure.airport == :naxos))
    expect (closures.size - 10 * percent).abs() < 50
    expect closures.all(it => shortest <= it.until - it.from <= shortest + 120)
  }
}
