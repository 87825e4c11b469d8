// Flies one day's schedule, a minute at a time, and records why each flight was late or canceled.
import random { Rng }
import ./airports { Airport, flight_minutes }
import ./fleet { Fleet, Hop, Obstacle, Overrun, last_take_off }
import ./rotation { first_departure, turnaround }
import ./schedule { Schedule, Service }

// A flight that can't leave within this many minutes of its published time is canceled.
pub const max_delay = 120

// By now, any plane that left at `fleet.first_take_off` has landed and turned around.
const second_night_wave = 3 * 60

// The minutes that a flight left late, by cause. `carried` is what its plane brought with it.
pub data Delay { carried: Int = 0, turnaround: Int = 0, wind: Int = 0, stand: Int = 0 }

pub fn Delay.total(self) -> Int { @carried + @turnaround + @wind + @stand }

pub type Cause = late_plane | plane_elsewhere | turnaround | wind | stand

spec fn Delay.minutes_for(self, cause: Cause) -> Int? {
  match cause {
    :late_plane => @carried
    :turnaround => @turnaround
    :wind => @wind
    :stand => @stand
    :plane_elsewhere => none
  }
}

fn Delay.main_cause(self) -> Cause {
  // Nothing held the flight up for longer than the cause that's named.
  claim @minutes_for(result) is some(minutes)
    and every other in [@carried, @turnaround, @wind, @stand] { other <= minutes }

  most = max(max(@carried, @turnaround), max(@wind, @stand))
  if @wind == most { return :wind }
  if @stand == most { return :stand }
  if @turnaround == most { :turnaround } else { :late_plane }
}

pub type Outcome = flown(hop: Hop, delay: Delay) | canceled(Cause)

// A flight without passengers, which takes a plane to where its timetable needs it.
pub data EmptyLeg { plane: Size, hop: Hop }

// `outcomes` has one item for each of the schedule's services.
pub data FlownDay { fleet: Fleet, outcomes: List<Outcome>, empty_legs: List<EmptyLeg> }

// Three turnarounds in four don't run late.
pub fn draw_overrun(edit rng: Rng) -> Overrun {
  match rng.below(100) {
    0..=3 => rng.between(21, 60)
    4..=24 => rng.between(5, 20)
    else => 0
  }
}

// Whether a service that's said to have flown did so with its own plane, on its published route,
// and not before its time.
spec fn is_true_outcome(outcome: Outcome, service: Service, fleet: Fleet) -> Bool {
  :flown(hop, _) = outcome else return true
  fleet.planes.get(service.plane) is some(plane)
    and plane.hops.has(hop)
    and hop.from == service.flight.from
    and hop.to == service.flight.to
    and hop.departs >= service.flight.departs
}

// `overruns` has, for each service, the minutes by which the turnaround before it runs late. A
// plane turns around once after each landing, for the service that it came to fly, even if that's
// canceled.
pub fn fly(take fleet: Fleet, schedule: Schedule, overruns: [Overrun]) -> FlownDay {
  require fleet.planes.size == schedule.dawn.size, overruns.size == schedule.services.size
  claim result.fleet.starts() == (old fleet).starts() and result.fleet.weather == old fleet.weather
  claim result.outcomes.size == schedule.services.size
  claim every index, service in schedule.services {
    is_true_outcome(result.outcomes[index], service, result.fleet)
  }

  var dispatcher = Dispatcher {
    fleet,
    services: schedule.services,
    overruns,
    queues: List.filled(schedule.dawn.size, Deque<Size>()),
    waits: List.filled(overruns.size, Delay {}),
    outcomes: List.filled(overruns.size, none),
  }

  for index, service in schedule.services { dispatcher.queues[service.plane].push_back(index) }
  dispatcher.position_overnight(schedule.dawn)
  for minute in first_departure..=last_take_off { dispatcher.run_minute(minute) }

  outcomes = dispatcher.outcomes.map(outcome => outcome else panic("every flight has been settled"))
  FlownDay { fleet: dispatcher.fleet, outcomes, empty_legs: dispatcher.empty_legs }
}

type Dispatcher {
  fleet: Fleet,
  services: [Service],
  overruns: [Overrun],
  queues: List<Deque<Size>>,  // For each plane, the services that it still has to fly.
  waits: List<Delay>,         // For each service, its delay so far, apart from what's carried.
  outcomes: List<Outcome?>,
  empty_legs: List<EmptyLeg> = [],
}
  claim @outcomes.size == @services.size
  claim every index, service in @services {
    if @outcomes[index] is some(outcome) { is_true_outcome(outcome, service, @fleet) }
  }

// Planes go straight for as long as any can. Those that are left are waiting for each other's
// stands, so one stops in Athens. It has a stand in the second wave, since the timetable fits.
fn Dispatcher.position_overnight(edit self, dawn: [Airport]) {
  loop {
    // A plane that was sent to Athens still has a move to make, but not until the second wave.
    waiting = @moves_to(dawn).filter(move => not @has_taken_off(move.plane))
    ready = waiting.filter(move => @fleet.obstacle(move.plane, move.to) is none)

    // Planes that trade places in a ring go first. They need a free stand to start, and leave one
    // free, so they'd be stuck if another plane took it for the night.
    if (ready.first_where(move => move.is_in_ring(waiting)) else ready.first()) is some(move) {
      @fly_empty(move.plane, move.to)
    } else {
      stuck = waiting.first_where(move => move.from != :athens) else break
      @fly_empty(stuck.plane, :athens)
    }
  }

  @fleet.advance_to(second_night_wave)
  for Move { plane, to, .. } in @moves_to(dawn) {
    if @fleet.obstacle(plane, to) is none { @fly_empty(plane, to) }
  }
}

fn Dispatcher.has_taken_off(self, plane: Size) -> Bool { not @fleet.planes[plane].hops.is_empty() }

// A plane that isn't where its day begins.
data Move { plane: Size, from: Airport, to: Airport }

fn Dispatcher.moves_to(self, dawn: [Airport]) -> List<Move> {
  all = List.filled_by(dawn.size, plane => {
    Move { plane, from: @fleet.planes[plane].airport(), to: dawn[plane] }
  })

  all.filter(move => move.from != move.to)
}

// Whether a chain of these moves leads from where this one ends back to where it starts.
fn Move.is_in_ring(self, moves: [Move]) -> Bool {
  var reached = Set.of([@to])
  while moves.first_where(it => reached.has(it.from) and not reached.has(it.to)) is some(next) {
    reached.add(next.to)
  }

  reached.has(@from)
}

// How late the turnaround at `airport` runs, for a plane whose next service is `next`.
fn Dispatcher.overrun_at(self, airport: Airport, next: Size?) -> Overrun {
  if next is some(index) and @services[index].flight.from == airport { @overruns[index] } else { 0 }
}

fn Dispatcher.fly_empty(edit self, plane: Size, to: Airport) {
  overrun = @overrun_at(to, @queues[plane].first())
  hop = @fleet.take_off(plane, to, overrun) else panic("nothing is in its way")
  @empty_legs.push(EmptyLeg { plane, hop })
}

fn Dispatcher.run_minute(edit self, minute: Int) {
  @fleet.advance_to(minute)

  // One take-off may free the stand that another needs.
  while @next_to_go() is some(index) { @send(index) }

  for plane in 0..@queues.size {
    if @queues[plane].first() is some(index) { @count_wait(index) }
    while @queues[plane].first() is some(index) and @is_hopeless(index) { @cancel(index) }
  }
}

fn Dispatcher.is_in_place(self, service: Service) -> Bool {
  @fleet.planes[service.plane].airport() == service.flight.from
}

// What keeps a service from leaving, if its plane is in place.
fn Dispatcher.obstacle(self, index: Size) -> Obstacle? {
  Service { plane, flight } = @services[index]
  @fleet.obstacle(plane, flight.to)
}

// Whether a service can leave now, or else its plane can leave to fetch it.
fn Dispatcher.can_go(self, index: Size) -> Bool {
  service = @services[index]
  if not @is_in_place(service) {
    return @fleet.obstacle(service.plane, service.flight.from) is none
  }

  @fleet.now >= service.flight.departs and @obstacle(index) is none
}

// Passengers go before empty planes, and the flight that was due first goes before the others.
fn Dispatcher.next_to_go(self) -> Size? {
  ready = @queues.filter_map(queue => {
    index = try queue.first()
    if @can_go(index) { index } else { none }
  })

  ready.min_by(index => (not @is_in_place(@services[index]), index))
}

fn Dispatcher.send(edit self, index: Size) {
  proved require index < @services.size
  proved require not @is_in_place(@services[index]) or @fleet.now >= @services[index].flight.departs

  service = @services[index]
  if not @is_in_place(service) { return @fly_empty(service.plane, service.flight.from) }
  overrun = @overrun_at(service.flight.to, @queues[service.plane].get(1))
  hop = @fleet.take_off(service.plane, service.flight.to, overrun)
    else panic("nothing is in its way")
  @settle(index, :flown(hop, @delay_of(index, hop.departs - service.flight.departs)))
}

// Blames this minute on something, if the service is due and only its own troubles hold it up.
fn Dispatcher.count_wait(edit self, index: Size) {
  service = @services[index]
  is_due = @fleet.now >= max(service.flight.departs, @fleet.planes[service.plane].due_ready_at())
  if not is_due or not @is_in_place(service) { return }
  match @obstacle(index) else panic("a flight that could leave has left") {
    :turnaround => @waits[index].turnaround += 1
    :wind => @waits[index].wind += 1
    :stand => @waits[index].stand += 1
  }
}

// For the minutes that weren't blamed on anything else, the plane was busy with earlier flights.
fn Dispatcher.delay_of(self, index: Size, minutes: Int) -> Delay {
  Delay { ..@waits[index], carried: minutes - @waits[index].total() }
}

// Whether a service that hasn't left in this minute is sure to be too late.
fn Dispatcher.is_hopeless(self, index: Size) -> Bool {
  service = @services[index]
  plane = @fleet.planes[service.plane]
  var earliest = @fleet.now + 1
  if not @is_in_place(service) {
    earliest += flight_minutes(plane.airport(), service.flight.from) + turnaround
  }

  earliest > service.flight.departs + max_delay
}

fn Dispatcher.cancel(edit self, index: Size) {
  cause = if @is_in_place(@services[index]) {
    @delay_of(index, max_delay + 1).main_cause()
  } else {
    Cause.plane_elsewhere
  }

  @settle(index, :canceled(cause))
}

fn Dispatcher.settle(edit self, index: Size, outcome: Outcome) {
  proved require index < @services.size and is_true_outcome(outcome, @services[index], @fleet)

  @outcomes[index] = outcome
  _ = @queues[@services[index].plane].pop_front()
}
