import ../test/calm_day { on_time }
import ./rotation { Rotation }
import ./samples { random_timetable, tour }
import ./weather { Closure, Weather }

// Unless it's given `overruns`, no turnaround runs late.
fn fly_monday(
  rotations: [Rotation],
  overruns: List<Overrun>? = none,
  closures: [Closure] = [],
  starts: List<Airport>? = none,
) -> FlownDay {
  schedule = Schedule.of(rotations, :mon)
  fleet = Fleet.at_midnight(starts else schedule.dawn, Weather { closures: copy closures })
  fly(fleet else panic("the planes fit"), schedule, overruns else on_time(rotations, :mon))
}

fn FlownDay.delay(self, index: Size) -> Delay {
  :flown(_, delay) = @outcomes[index] else panic("that flight was canceled")
  delay
}

// Its third turnaround has 20 minutes to spare, and the others have none.
fn tight_tour() -> Rotation {
  tour(:athens, [(480, :naxos), (545, :paros), (585, :naxos), (645, :athens)])
}

test "a late turnaround is carried into the next flights, until slack absorbs it" {
  day = fly_monday([tight_tour()], [0, 30, 0, 0])
  expect [0, 1, 2, 3].map(index => day.delay(index))
    == [Delay {}, Delay { turnaround: 30 }, Delay { carried: 30 }, Delay { carried: 10 }]
}

test "one turnaround in four runs late, and a few of those by up to an hour" {
  var rng = random.new(1)
  overruns = List.filled_by(10_000, _ => draw_overrun(edit rng))
  expect 2_300 < overruns.count(it => it > 0) < 2_700 and 300 < overruns.count(it => it > 20) < 500
  expect overruns.min() == 0 and overruns.max() == 60
}

test "a flight waits two hours for the wind to drop, and no longer" {
  closure = Closure { airport: :naxos, from: 500, until: 640 }
  expect fly_monday([tight_tour()], closures: [closure]).delay(0) == Delay { wind: 120 }
  expect fly_monday([tight_tour()], closures: [Closure { ..closure, until: 641 }]).outcomes[0]
    == :canceled(:wind)
}

test "after a cancellation, a plane flies empty to the first flight that it can still make" {
  week = tour(:athens, [(480, :naxos), (545, :paros), (800, :athens)])
  day = fly_monday([week], closures: [Closure { airport: :naxos, from: 420, until: 1200 }])
  expect day.outcomes[1] == :canceled(:plane_elsewhere) and day.delay(2) == Delay {}
  expect day.empty_legs.map(leg => (leg.hop.from, leg.hop.to)) == [(:athens, :paros)]
}

// The wind holds the plane until it lands on Naxos at 10:30, and its turnaround there runs an hour
// late, until 11:55. So the flight at 09:05 is canceled at 11:05.
test "canceling a flight doesn't cut its plane's late turnaround short" {
  leaves_empty = tour(:athens, [(480, :naxos), (545, :paros), (800, :athens)])
  leaves_full = tight_tour()
  week = each(leaves_empty, leaves_full)
  overruns = week.flights.map(flight => Overrun(if flight.departs == 545 { 60 } else { 0 }))
  day = fly_monday([week], overruns, [Closure { airport: :naxos, from: 500, until: 630 }])

  hops = day.fleet.planes[0].hops
  expect hops[0].lands == 630 and day.outcomes[1] == :canceled(:late_plane)
  expect hops[1].departs == 715
}

test "a plane that turned around for a canceled flight is ready for its next one" {
  day = fly_monday(
    [tight_tour()],
    [0, 0, 0, 60],
    [
      Closure { airport: :naxos, from: 500, until: 630 },
      Closure { airport: :paros, from: 500, until: 900 },
    ],
  )
  expect day.outcomes[1] == :canceled(:late_plane) and day.delay(3) == Delay { carried: 21 }
}

test "a late plane keeps a rival waiting for its stand" {
  first = tour(:athens, [(480, :astypalaia), (560, :athens)])
  second = tour(:athens, [(570, :astypalaia), (800, :athens)])
  expect fly_monday([first, second], [0, 45, 0, 0]).delay(2) == Delay { stand: 35 }
}

// With an overrun of 100 minutes, this plane holds Astypalaia's only stand until 11:00.
fn squatter() -> Rotation { tour(:athens, [(480, :astypalaia), (560, :athens)]) }

test "a free stand goes to the flight that was due first, whichever plane is listed first" {
  early = tour(:athens, [(570, :astypalaia), (650, :athens)])
  late = tour(:athens, [(651, :astypalaia), (900, :athens)])
  rotations = each([squatter(), early, late], [late, early, squatter()])
  day = fly_monday(rotations, [0, 100, 0, 0, 0, 0])
  expect day.delay(2) == Delay { stand: 90 } and day.delay(4) == Delay { stand: 89 }
}

test "a free stand goes to an empty plane last, even if its flight was due first" {
  stranded = tour(:athens, [(390, :naxos), (561, :astypalaia), (640, :athens)])
  full = tour(:athens, [(641, :astypalaia), (900, :athens)])
  gale = Closure { airport: :naxos, from: 420, until: 1200 }

  // The stranded plane would take the stand at 11:00, if nobody else wanted it.
  alone = fly_monday([stranded, squatter()], [0, 0, 100, 0, 0], [gale])
  expect alone.empty_legs.map(leg => (leg.hop.departs, leg.hop.to)) == [(660, :astypalaia)]

  day = fly_monday([stranded, squatter(), full], [0, 0, 100, 0, 0, 0, 0], [gale])
  expect day.delay(5) == Delay { stand: 19 } and day.outcomes[4] == :canceled(:plane_elsewhere)
}

test "a flight that never gets a stand is canceled for that" {
  all_day = tour(:astypalaia, [(1100, :athens), (1200, :astypalaia)])
  visitor = tour(:athens, [(480, :astypalaia), (600, :athens)])
  expect fly_monday([all_day, visitor]).outcomes[0] == :canceled(:stand)
}

test "a cancellation is blamed on the late plane or its turnaround, whichever took longer" {
  expect fly_monday([tight_tour()], [0, 121, 0, 0]).outcomes[1] == :canceled(:turnaround)
  expect fly_monday([tight_tour()], [0, 60, 61, 0]).outcomes[2] == :canceled(:turnaround)
  expect fly_monday([tight_tour()], [0, 61, 60, 0]).outcomes[2] == :canceled(:late_plane)
}

test "a tie for the blame goes to the wind, then the stand, then the turnaround" {
  expect Delay { carried: 9, turnaround: 9, wind: 9, stand: 9 }.main_cause() == :wind
  expect Delay { carried: 9, turnaround: 9, stand: 9 }.main_cause() == :stand
  expect Delay { carried: 9, turnaround: 9 }.main_cause() == :turnaround
}

test "planes on each other's full islands change places overnight, by way of Athens" {
  on = [Airport.astypalaia, Airport.naxos, Airport.naxos].map(island => tour(island, [
    (360, :athens),
    (600, island),
  ]))
  day = fly_monday(on, starts: [:naxos, :astypalaia, :naxos])
  expect day.empty_legs.map(leg => (leg.plane, leg.hop.to))
    == [(0, :athens), (1, :naxos), (0, :astypalaia)]
}

// Places for seven planes, in Athens or on the eight stands of four small islands.
fn crowded_places(edit rng: Rng) -> List<Airport> {
  var places: List<Airport> = [
    :athens,
    :astypalaia,
    :naxos,
    :naxos,
    :milos,
    :milos,
    :kos,
    :kos,
    :kos,
  ]
  rng.shuffle(edit places)
  places.truncate(7)
  places
}

// A plain model, which tries every order of leaving, and both ways for each plane.
fn fewest_by_athens(starts: List<Airport>, dawn: [Airport]) -> Int {
  var seen = Set.of([starts]), to_try: List<List<Airport>> = [starts], fewest = starts.size
  while to_try.pop() is some(at) {
    waiting = List
      .filled_by(at.size, plane => plane)
      .filter(plane => at[plane] != dawn[plane] and at[plane] != :athens)
    if waiting.is_empty() {
      by_athens =
        List.filled_by(at.size, plane => at[plane] != dawn[plane] and at[plane] != starts[plane])
      fewest = min(fewest, by_athens.count(it => it))
    }

    for plane in waiting {
      for to in [dawn[plane], Airport.athens] {
        var next = copy at
        next[plane] = to
        if next.count(it => it == to) <= to.stands and not seen.has(next) {
          seen.add(next)
          to_try.push(next)
        }
      }
    }
  }

  fewest
}

test "in the night, no more planes go by Athens than have to" (seed: Int) {
  set_time_limit(120s)
  var rng = random.new(seed)
  for _ in 0..5 {
    (starts, dawn) = (crowded_places(edit rng), crowded_places(edit rng))
    fleet = Fleet.at_midnight(starts, Weather { closures: [] }) else panic("the planes fit")
    night = fly(fleet, Schedule { dawn, services: [] }, [])
    expect night.fleet.planes.map(plane => plane.airport()) == dawn
    moves = List.filled_by(starts.size, plane => Int(starts[plane] != dawn[plane])).sum()
    expect night.empty_legs.size == moves + fewest_by_athens(starts, dawn)
  }
}

// If the plane from Milos took Naxos's free stand first, the other two would be left waiting for
// each other. Once they've traded, it's free again.
test "a free stand goes first to a plane that's holding up a trade" {
  var moves: List<(Airport, Airport)> = [
    (:milos, :naxos),
    (:astypalaia, :naxos),
    (:naxos, :astypalaia),
  ]
  moves.swap(0, each(0..3))
  moves.swap(1, each(1..3))
  weeks = moves.map(((_, island)) => tour(island, [(360, :athens), (600, island)]))
  expect fly_monday(weeks, starts: moves.map(it => it.0)).empty_legs.size == 3
}

test "on a calm day, any timetable that fits runs on time, wherever its planes were" (seed: Int) {
  var rng = random.new(seed)
  (yesterday, rotations) = (random_timetable(edit rng, 12), random_timetable(edit rng, 12))
  day = fly_monday(rotations, starts: Schedule.of(yesterday, :tue).dawn)
  expect day.outcomes.all(outcome => outcome is :flown(_, delay) and delay == Delay {})
}

test "in a gale, each flight is flown as published but late, or else canceled" (seed: Int) {
  var rng = random.new(seed)
  rotations = random_timetable(edit rng, 20)
  services = Schedule.of(rotations, :mon).services
  overruns = services.map(_ => draw_overrun(edit rng))
  day = fly_monday(rotations, overruns, weather.draw(edit rng, 8).closures)

  var flown = 0
  for index, Service { plane, flight } in services {
    :flown(hop, delay) = day.outcomes[index] else continue
    flown += 1
    hops = day.fleet.planes[plane].hops
    at = hops.find(hop) else panic("its plane made that hop")
    expect hop.from == flight.from and hop.to == flight.to
    expect hop.departs == flight.departs + delay.total() and delay.total() <= 120
    expect [delay.carried, delay.turnaround, delay.wind, delay.stand].all(part => part >= 0)
    if at > 0 and day.service_after(hops[at - 1], plane, services) == index {
      expect hop.departs >= hops[at - 1].lands + 25 + overruns[index]
    }
  }

  // By day, a plane only flies empty to a flight that it can still make.
  for EmptyLeg { plane, hop } in day.empty_legs {
    expect services.any(it => {
      it.plane == plane and it.flight.from == hop.to and hop.lands + 25 <= it.flight.departs + 120
    })
  }

  expect flown + day.empty_legs.size == day.fleet.planes.sum(plane => plane.hops.size)
}

// The service that a plane was to fly from where this hop took it, going by the outcomes alone.
fn FlownDay.service_after(self, hop: Hop, plane: Size, services: [Service]) -> Size? {
  for index, service in services {
    settled_at = match @outcomes[index] {
      :flown(flown, _) => Int(flown.departs)
      :canceled(:plane_elsewhere) => continue
      :canceled(_) => service.flight.departs + 120
    }

    if service.plane == plane and settled_at > hop.departs {
      return if service.flight.from == hop.to { index } else { none }
    }
  }

  none
}

// Plane's claim covers whatever overrun a hop has. This checks that it has the one that was drawn.
test "a plane sits out every late turnaround, whatever becomes of its flight" (seed: Int) {
  var rng = random.new(seed)
  (yesterday, rotations) = (random_timetable(edit rng, 20), random_timetable(edit rng, 20))
  services = Schedule.of(rotations, :mon).services
  overruns = services.map(_ => Overrun(rng.between(1, 60)))
  gale = weather.draw(edit rng, 8).closures
  day = fly_monday(rotations, overruns, gale, starts: Schedule.of(yesterday, :tue).dawn)

  for plane, track in day.fleet.planes {
    for at, hop in track.hops {
      overrun = day.service_after(hop, plane, services).map(index => overruns[index]) else 0
      expect hop.overrun == overrun
      if track.hops.get(at + 1) is some(next) { expect next.departs >= hop.lands + 25 + overrun }
    }
  }
}
