// Whole days on which three travelers hold the same ticket, from Syros by way of Athens.
import json
import ./airports { Airport }
import ./bulletin { Bulletin }
import ./fleet { Overrun }
import ./game_day { GameDay }
import ./report { Missed }
import ./rotation { Rotation }
import ./samples { plain_report, tour }
import ./schedule { Aircraft, Schedule }
import ./state { Books }
import ./travelers { Traveler }
import ./trips { Load }
import ./weather { Closure, Weather }

fn plane(airline: Str, rotation: Rotation) -> Aircraft {
  Aircraft { airline, number: 1, rotation, parked_at: rotation.airport_at_dawn(:mon) }
}

// Nobody buys this flight, at its price.
fn dear_flight(airline: Str, departs: Int, from: Airport, to: Airport) -> Aircraft {
  plane(airline, tour(from, [(departs, to), (1200, from)], fare: 1_000))
}

const aa = plane("AA", tour(:syros, [(480, :athens), (1200, :syros)]))
const bb = plane("BB", tour(:athens, [(540, :mykonos), (1200, :athens)]))
const cc = dear_flight("CC", 600, :athens, :mykonos)

fn syros_closed(until: Int) -> Closure { Closure { airport: :syros, from: 420, until } }

// `overrun` holds up the turnaround before each 10:00 flight.
fn fly(
  aircraft: [Aircraft],
  closure: Closure,
  to: Airport = :mykonos,
  overrun: Overrun = 0,
) -> GameDay {
  traveler = Traveler { from: :syros, to, wants_to_leave: 480, time_value: 60 }
  services = Schedule.of(aircraft.map(it => it.rotation), :mon).services
  overruns = services.map(it => if it.flight.departs == 600 { overrun } else { Overrun(0) })
  day = game_day.play_out(
    copy aircraft,
    :mon,
    [traveler; 3],
    Weather { closures: [closure] },
    overruns,
  )
  expect day.sales.tickets.size == 3
  day
}

// An airline's `fares` and `compensation`.
fn money(day: GameDay, airline: Str) -> (Int, Int) {
  accounts = plain_report(day, airline).accounts
  (accounts.fares, accounts.compensation)
}

fn load(day: GameDay, airline: Str, flight: Size = 0) -> Load {
  plain_report(day, airline).planes[0].flights[flight].load
}

// When an airline's first flight left.
fn left(day: GameDay, airline: Str) -> Int? {
  plain_report(day, airline).planes[0].flights[0].flown?.left.minute
}

fn passengers(day: GameDay, airline: Str) -> Int {
  Books {}.after(plain_report(day, airline)).passengers
}

fn arrived(day: GameDay) -> Int { Bulletin.of(day, 7).arrived }

fn mentions_rebooking(day: GameDay) -> Bool {
  day.aircraft.any(it => json.encode(plain_report(day, it.airline)).contains("rebooked"))
}

test "travelers who miss a connection go on with a third airline, which gets the compensation" {
  day = fly([aa, bb, cc], syros_closed(500))
  expect json.encode(load(day, "CC")) == `{"sold":0,"boarded":3,"missed":0,"rebooked":3}`
  expect json.encode(load(day, "BB")) == `{"sold":3,"boarded":0,"missed":3}`
  expect ["AA", "BB", "CC"].map(it => money(day, it)) == [(150, 120), (0, 0), (120, 0)]
  expect passengers(day, "CC") == 3 and arrived(day) == 3

  expect json.encode(plain_report(day, each("AA", "BB")).missed_connections)
    == `[{"at":"athens","travelers":3,"rebooked":3,`
      + `"inbound":{"airline":"AA","plane":1,"departs":"08:00","from":"syros","to":"athens"},`
      + `"onward":{"airline":"BB","plane":1,"departs":"09:00","from":"athens","to":"mykonos"},`
      + `"reason":"inbound_late","at_fault":"AA"}]`
  expect plain_report(day, "CC").missed_connections.is_empty()
}

test "with 20 minutes to change they go on, and with 19 they're stranded" {
  expect load(fly([aa, bb, cc], syros_closed(550)), "CC").rebooked == 3

  day = fly([aa, bb, cc], syros_closed(551))
  expect left(day, "CC") == 600 and load(day, "CC").boarded == 0 and not mentions_rebooking(day)
  expect money(day, "AA") == (150, 120) and arrived(day) == 0
}

test "a late turnaround can give them the minute that they lacked" {
  stops = [(535, Airport.athens), (600, Airport.mykonos), (1200, Airport.paros)]
  from_paros = plane("CC", tour(:paros, stops, fare: 1_000))
  day = fly([aa, bb, from_paros], syros_closed(551), overrun: 6)
  flight = plain_report(day, "CC").planes[0].flights[1]
  expect flight.flown?.left.minute == 601 and flight.load.rebooked == 3
}

test "they take the first flight that they can make" {
  aircraft = [aa, bb, dear_flight("DD", 720, :athens, :mykonos), cc]
  (early, late) = (fly(aircraft, syros_closed(500)), fly(aircraft, syros_closed(551)))
  expect money(early, "CC") == (120, 0) and money(early, "DD") == (0, 0)
  expect money(late, "CC") == (0, 0) and money(late, "DD") == (120, 0)
}

test "a tie between two flights goes by the day's order of planes" {
  dd = dear_flight("DD", 600, :athens, :mykonos)
  (first, second) = each((cc, dd), (dd, cc))
  day = fly([first, aa, bb, second], syros_closed(500))
  expect load(day, first.airline).rebooked == 3 and load(day, second.airline).rebooked == 0
}

test "an airline that cancels the onward flight pays for the rebooking" {
  day = fly([aa, bb, cc], Closure { airport: :mykonos, from: 540, until: 720 })
  expect left(day, "BB") is none and left(day, "CC") == 685
  expect ["AA", "BB", "CC"].map(it => money(day, it)) == [(150, 0), (0, 120), (120, 0)]
  expect plain_report(day, "BB").missed_connections
    is [Missed { reason: :onward_canceled, travelers: 3, rebooked: 3, .. }]
}

test "an airline that carries those it made late both pays and earns" {
  day = fly([aa, bb, Aircraft { ..cc, airline: "AA", number: 2 }], syros_closed(500))
  expect money(day, "AA") == (270, 120) and passengers(day, "AA") == 6
}

test "only a flight to their final destination takes them" {
  by_mykonos = plane("BB", tour(:athens, [(540, :mykonos), (600, :kos), (1200, :athens)]))
  stranded = fly([aa, by_mykonos, cc], syros_closed(500), to: :kos)
  expect not mentions_rebooking(stranded) and arrived(stranded) == 0

  to_kos = dear_flight("DD", 720, :athens, :kos)
  carried = fly([aa, by_mykonos, cc, to_kos], syros_closed(500), to: :kos)
  expect load(carried, "DD").rebooked == 3 and arrived(carried) == 3

  for day in [stranded, carried] {
    expect load(day, "BB", 0).missed == 3 and load(day, "BB", 1).missed == 3
    expect money(day, "AA") == (150, 120) and load(day, "CC").boarded == 0
  }
}

test "someone whose first flight is canceled isn't rebooked" {
  day = fly([aa, bb, cc, dear_flight("DD", 720, :syros, :mykonos)], syros_closed(601))
  expect left(day, "AA") is none and left(day, "DD") == 720
  expect ["AA", "BB", "CC", "DD"].all(it => money(day, it) == (0, 0))
  expect not mentions_rebooking(day) and arrived(day) == 0
}
