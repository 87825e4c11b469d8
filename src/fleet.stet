// Where every plane really goes during one day. Planes move only by `Fleet.take_off`, so the claims
// here hold whatever the dispatcher decides.
import ./airports { Airport, flight_minutes, longest_flight }
import ./calendar { Minute, minutes_per_day }
import ./rotation { turnaround }
import ./weather { Closure, Weather }

pub const first_take_off = 60
pub const last_take_off = 22 * 60
pub type TakeOffTime = Int where first_take_off <= it <= last_take_off

// The minutes by which a turnaround runs late.
pub type Overrun = Int where it >= 0

// A flight that took place, with or without passengers. `overrun` is for the turnaround after it.
pub data Hop {
  from: Airport,
  to: Airport,
  departs: TakeOffTime,
  lands: Minute,
  overrun: Overrun = 0,
} where departs < lands <= departs + longest_flight

// The night is long enough for a turnaround that runs an hour late, which is the most that's drawn.
// So one day's times never affect the next.
pub proof fn turns_around_overnight(tonight: Hop, tomorrow: Hop) {
  claim minutes_per_day + tomorrow.departs >= tonight.lands + turnaround + 60
}

// `start` is where the plane was at midnight.
pub type Plane { pub readonly start: Airport, pub readonly hops: List<Hop> = [] }
  // A plane departs only from the airport where it last landed, after its full turnaround,
  // however late that runs.
  claim if @hops.size > 0 { @hops[0].from == @start }
  claim every i in 1..@hops.size {
    @hops[i].from == @hops[i - 1].to
      and @hops[i].departs >= @hops[i - 1].lands + turnaround + @hops[i - 1].overrun
  }

// The airport that the plane is at or flying to, where it holds a stand.
pub fn Plane.airport(self) -> Airport { @hops.last()?.to else @start }

// When the plane's turnaround would end, if it didn't run late.
pub fn Plane.due_ready_at(self) -> Int {
  if @hops.last() is some(hop) { hop.lands + turnaround } else { 0 }
}

fn Plane.ready_at(self) -> Int { @due_ready_at() + (@hops.last()?.overrun else 0) }

// Whether the plane has landed at this airport by the end of this minute, and hasn't left again.
spec fn Plane.is_parked(self, airport: Airport, minute: Int) -> Bool {
  match @hops.last_where(hop => hop.departs <= minute) {
    some(hop) => hop.to == airport and hop.lands <= minute
    none => @start == airport
  }
}

spec fn flies_into(closure: Closure, hop: Hop) -> Bool {
  (closure.airport == hop.from and closure.from <= hop.departs < closure.until)
    or (closure.airport == hop.to and closure.from <= hop.lands < closure.until)
}

pub type Fleet {
  pub readonly planes: List<Plane>,
  pub readonly weather: Weather,
  pub readonly now: TakeOffTime = first_take_off,
}
  // No airport ever holds more planes than it has stands.
  claim every airport: Airport {
    every minute: Int {
      @planes.count(plane => plane.is_parked(airport, minute)) <= airport.stands
    }
  }
  // Nor does it when the planes that are on their way have landed.
  claim every airport: Airport {
    @planes.count(plane => plane.airport() == airport) <= airport.stands
  }
  // No plane takes off or lands at an airport that's closed.
  claim every plane in @planes {
    every hop in plane.hops {
      every closure in @weather.closures { not flies_into(closure, hop) }
    }
  }
  claim every plane in @planes {
    every hop in plane.hops { hop.departs <= @now }
  }

pub spec fn Fleet.starts(self) -> List<Airport> { @planes.map(plane => plane.start) }

// Returns none if that's too many planes for some airport.
pub fn Fleet.at_midnight(starts: [Airport], take weather: Weather) -> Fleet? {
  claim (result is none)
    == any airport: Airport { starts.count(it => it == airport) > airport.stands }
  claim if result is some(fleet) { fleet.starts() == starts and fleet.weather == old weather }

  planes = starts.map(start => Plane { start })
  if Airport.all.any(it => planes.count(plane => plane.airport() == it) > it.stands) { return none }
  Fleet { planes, weather }
}

pub fn Fleet.advance_to(edit self, minute: TakeOffTime) {
  require minute >= @now

  @now = minute
}

pub type Obstacle = turnaround | wind | stand

// Returns what keeps this plane from taking off for `to` now, if anything does.
pub fn Fleet.obstacle(self, plane: Size, to: Airport) -> Obstacle? {
  require plane < @planes.size

  from = @planes[plane].airport()
  if @now < @planes[plane].ready_at() { return :turnaround }
  if not @weather.is_open(from, @now) { return :wind }
  if not @weather.is_open(to, @now + flight_minutes(from, to)) { return :wind }
  if @planes.count(other => other.airport() == to) >= to.stands { return :stand }
  none
}

// Returns none, and moves nothing, if there's an obstacle. `overrun` is for the turnaround at `to`.
pub fn Fleet.take_off(edit self, plane: Size, to: Airport, overrun: Overrun) -> Hop? {
  require plane < @planes.size
  claim (result is none) == ((old self).obstacle(plane, to) is not none)
  claim if result is some(hop) { @planes[plane].hops == old @planes[plane].hops + [hop] }

  if @obstacle(plane, to) is not none { return none }
  from = @planes[plane].airport()
  hop = Hop { from, to, departs: @now, lands: @now + flight_minutes(from, to), overrun }
  @planes[plane].hops.push(hop)
  hop
}
