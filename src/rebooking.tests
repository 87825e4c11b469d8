// Rebooking on whole days, as the reports show it.
import json
import random
import ./airports { Airport, flight_minutes }
import ./bulletin { Bulletin }
import ./fleet { Overrun }
import ./game_day { GameDay }
import ./report { FlightLog, FlightName, Missed }
import ./rotation { Rotation }
import ./samples { plain_report, plane, random_timetable, tour, traveler }
import ./schedule { Aircraft, Schedule }
import ./stands
import ./state { Books }
import ./trips { Load }
import ./weather { Beaufort, Closure, Weather }

// Nobody buys this flight, at its price.
fn dear_flight(airline: Str, departs: Int, from: Airport, to: Airport) -> Aircraft {
  plane(airline, 1, tour(from, [(departs, to), (1200, from)], fare: 1_000))
}

const aa = plane("AA", 1, tour(:syros, [(480, :athens), (1200, :syros)]))
const bb = plane("BB", 1, tour(:athens, [(540, :mykonos), (1200, :athens)]))
const cc = dear_flight("CC", 600, :athens, :mykonos)

fn syros_closed(until: Int) -> Closure { Closure { airport: :syros, from: 420, until } }

// Three travelers hold the same ticket from Syros, by way of Athens. `overrun` holds up the
// turnaround before each 10:00 flight.
fn fly(
  aircraft: [Aircraft],
  closure: Closure,
  to: Airport = :mykonos,
  overrun: Overrun = 0,
) -> GameDay {
  services = Schedule.of(aircraft.map(it => it.rotation), :mon).services
  overruns = services.map(it => if it.flight.departs == 600 { overrun } else { Overrun(0) })
  day = game_day.play_out(
    copy aircraft,
    :mon,
    [traveler(:syros, to); 3],
    Weather { closures: [closure] },
    overruns,
  )
  expect day.sales.tickets.size == 3
  day
}

// An airline's `fares` and `compensation`.
fn money(day: GameDay, airline: Str) -> (Int, Int) {
  accounts = plain_report(day, airline).accounts
  (accounts.fares, accounts.compensation)
}

fn load(day: GameDay, airline: Str, flight: Size = 0) -> Load {
  plain_report(day, airline).planes[0].flights[flight].load
}

// When an airline's first flight left.
fn left(day: GameDay, airline: Str) -> Int? {
  plain_report(day, airline).planes[0].flights[0].flown?.left.minute
}

fn passengers(day: GameDay, airline: Str) -> Int {
  Books {}.after(plain_report(day, airline)).passengers
}

fn arrived(day: GameDay) -> Int { Bulletin.of(day, 7).arrived }

fn mentions_rebooking(day: GameDay) -> Bool {
  day.aircraft.any(it => json.encode(plain_report(day, it.airline)).contains("rebooked"))
}

test "travelers who miss a connection go on with a third airline, which gets the compensation" {
  day = fly([aa, bb, cc], syros_closed(500))
  expect json.encode(load(day, "CC")) == `{"sold":0,"boarded":3,"missed":0,"rebooked":3}`
  expect json.encode(load(day, "BB")) == `{"sold":3,"boarded":0,"missed":3}`
  expect ["AA", "BB", "CC"].map(it => money(day, it)) == [(150, 120), (0, 0), (120, 0)]
  expect passengers(day, "CC") == 3 and arrived(day) == 3

  expect json.encode(plain_report(day, each("AA", "BB")).missed_connections)
    == `[{"at":"athens","travelers":3,"rebooked":3,`
      + `"inbound":{"airline":"AA","plane":1,"departs":"08:00","from":"syros","to":"athens"},`
      + `"onward":{"airline":"BB","plane":1,"departs":"09:00","from":"athens","to":"mykonos"},`
      + `"reason":"inbound_late","at_fault":"AA"}]`
  expect plain_report(day, "CC").missed_connections.is_empty()
}

test "with 20 minutes to change they go on, and with 19 they're stranded" {
  expect load(fly([aa, bb, cc], syros_closed(550)), "CC").rebooked == 3

  day = fly([aa, bb, cc], syros_closed(551))
  expect left(day, "CC") == 600 and load(day, "CC").boarded == 0 and not mentions_rebooking(day)
  expect money(day, "AA") == (150, 120) and arrived(day) == 0
}

test "a late turnaround can give them the minute that they lacked" {
  stops = [(535, Airport.athens), (600, Airport.mykonos), (1200, Airport.paros)]
  from_paros = plane("CC", 1, tour(:paros, stops, fare: 1_000))
  day = fly([aa, bb, from_paros], syros_closed(551), overrun: 6)
  flight = plain_report(day, "CC").planes[0].flights[1]
  expect flight.flown?.left.minute == 601 and flight.load.rebooked == 3
}

test "they take the first flight that they can make" {
  aircraft = [aa, bb, dear_flight("DD", 720, :athens, :mykonos), cc]
  (early, late) = (fly(aircraft, syros_closed(500)), fly(aircraft, syros_closed(551)))
  expect money(early, "CC") == (120, 0) and money(early, "DD") == (0, 0)
  expect money(late, "CC") == (0, 0) and money(late, "DD") == (120, 0)
}

test "a tie between two flights goes by the day's order of planes" {
  dd = dear_flight("DD", 600, :athens, :mykonos)
  (first, second) = each((cc, dd), (dd, cc))
  day = fly([first, aa, bb, second], syros_closed(500))
  expect load(day, first.airline).rebooked == 3 and load(day, second.airline).rebooked == 0
}

test "an airline that cancels the onward flight pays for the rebooking" {
  day = fly([aa, bb, cc], Closure { airport: :mykonos, from: 540, until: 720 })
  expect left(day, "BB") is none and left(day, "CC") == 685
  expect ["AA", "BB", "CC"].map(it => money(day, it)) == [(150, 0), (0, 120), (120, 0)]
  expect plain_report(day, "BB").missed_connections
    is [Missed { reason: :onward_canceled, travelers: 3, rebooked: 3, .. }]
}

test "an airline that carries those it made late both pays and earns" {
  day = fly([aa, bb, Aircraft { ..cc, airline: "AA", number: 2 }], syros_closed(500))
  expect money(day, "AA") == (270, 120) and passengers(day, "AA") == 6
}

test "only a flight to their final destination takes them" {
  by_mykonos = plane("BB", 1, tour(:athens, [(540, :mykonos), (600, :kos), (1200, :athens)]))
  stranded = fly([aa, by_mykonos, cc], syros_closed(500), to: :kos)
  expect not mentions_rebooking(stranded) and arrived(stranded) == 0

  to_kos = dear_flight("DD", 720, :athens, :kos)
  carried = fly([aa, by_mykonos, cc, to_kos], syros_closed(500), to: :kos)
  expect load(carried, "DD").rebooked == 3 and arrived(carried) == 3

  for day in [stranded, carried] {
    expect load(day, "BB", 0).missed == 3 and load(day, "BB", 1).missed == 3
    expect money(day, "AA") == (150, 120) and load(day, "CC").boarded == 0
  }
}

test "someone whose first flight is canceled isn't rebooked" {
  day = fly([aa, bb, cc, dear_flight("DD", 720, :syros, :mykonos)], syros_closed(601))
  expect left(day, "AA") is none and left(day, "DD") == 720
  expect ["AA", "BB", "CC", "DD"].all(it => money(day, it) == (0, 0))
  expect not mentions_rebooking(day) and arrived(day) == 0
}

const codes = ["AA", "BB", "CC", "DD", "EE", "FF", "GG", "HH", "II", "JJ"]

// A plane that goes between Athens and one island all day, with little time to spare.
fn random_shuttle(edit rng: random.Rng) -> Rotation {
  island = Airport.all[rng.between(1, Airport.all.size - 1)]
  gap = flight_minutes(:athens, island) + 25 + 5 * rng.below(3)
  var stops = List<(Int, Airport)>(), out = 360 + 5 * rng.below(60)
  while out + gap <= 1200 {
    stops.extend([(out, island), (out + gap, Airport.athens)])
    out += 2 * gap
  }

  tour(:athens, stops, fare: rng.between(1, 60))
}

// Half of the planes are shuttles, since random routes seldom have a second flight to rebook on.
fn crowded_day(seed: Int, wind: Beaufort) -> GameDay {
  var rng = random.new(seed), weeks = random_timetable(edit rng, 15)
  for _ in 0..15 {
    week = random_shuttle(edit rng)
    weeks.push(
      if stands.find_clash_minute(weeks + [week]) is none { week } else { Rotation.grounded() }
    )
  }

  aircraft = List.filled_by(weeks.size, index => {
    Aircraft {
      airline: codes[index % codes.size],
      number: index / codes.size + 1,
      rotation: weeks[index],
    }
  })

  game_day.play(aircraft, :mon, wind, edit rng)
}

// A flight as its report shows it, and its plane's place in the day's order.
data Shown { name: FlightName, turn: Int, log: FlightLog }

fn shown_flights(day: GameDay) -> List<Shown> {
  reports = Map.of(codes, code => (code, plain_report(day, code)))
  day.schedule.services.map(service => {
    name = FlightName.of(service, day.aircraft)
    log = reports[name.airline].planes[name.plane - 1].flights.first_where(
      it => it.departs == name.departs
    ) else panic("that plane has that flight")
    Shown { name, turn: service.plane, log }
  })
}

fn can_change(inbound: Shown, onward: Shown) -> Bool {
  inbound.log.flown is some(came)
    and onward.log.flown is some(went)
    and went.left.minute - came.landed.minute >= 20
}

// `carrier` is the flight that took the traveler on.
data ModelMiss { inbound: FlightName, onward: FlightName, carrier: FlightName? }

// A plain model of the rules, which goes by the tickets and the times in the reports. It returns
// those who missed a connection, and a flight's name for each person who flew on it.
fn model_day(day: GameDay, flights: [Shown]) -> (List<ModelMiss>, List<FlightName>) {
  var aboard = List<FlightName>(), waiting = List<(Shown, Shown, Airport)>()
  for ticket in day.sales.tickets {
    legs = ticket.legs.map(leg => flights[leg])
    if legs[0].log.canceled is not none { continue }
    for i, leg in legs {
      if i > 0 and not can_change(legs[i - 1], leg) {
        waiting.push((legs[i - 1], leg, ticket.traveler.to))
        break
      }

      aboard.push(leg.name)
    }
  }

  var misses = List<ModelMiss>()
  for (inbound, onward, destination) in waiting {
    carrier = flights
      .filter(it => it.name.from == inbound.name.to and it.name.to == destination)
      .filter(it => it.name.departs.minute > onward.name.departs.minute and can_change(inbound, it))
      .filter(it => aboard.count(name => name == it.name) < 19)
      .min_by(it => (it.name.departs.minute, it.turn))?.name
    if carrier is some(name) { aboard.push(name) }
    misses.push(ModelMiss { inbound: inbound.name, onward: onward.name, carrier })
  }

  (misses, aboard)
}

fn compare_with_model(day: GameDay) {
  flights = shown_flights(day)
  (misses, aboard) = model_day(day, flights)
  for Shown { name, log, .. } in flights {
    expect log.load.boarded == aboard.count(it => it == name)
    expect log.load.rebooked == misses.count(it => it.carrier == name)
  }

  var paid = 0
  for code in codes {
    result = plain_report(day, code)
    paid += result.accounts.compensation
    for missed in result.missed_connections {
      party = misses.filter(it => it.inbound == missed.inbound and it.onward == missed.onward)
      expect missed.travelers == party.size
      expect missed.rebooked == party.count(it => it.carrier is not none)
    }
  }

  set_out = day.sales.tickets.count(ticket => flights[ticket.legs[0]].log.canceled is none)
  expect arrived(day) == set_out - misses.count(it => it.carrier is none)
  expect paid == 40 * misses.size
}

test "a crowded day's reports agree with a plain model of rebooking" (seed: Int, wind: Beaufort) {
  set_time_limit(120s)
  compare_with_model(crowded_day(seed, wind))
}

// This makes sure that the limit on seats is among what's compared.
test "the reports agree with the model on days when rebooking fills planes" {
  days = List.filled_by(20, seed => crowded_day(seed, 6))
  for day in days { compare_with_model(day) }
  expect days
      .flat_map(day => copy day.trips.loads)
      .count(it => it.rebooked > 0 and it.boarded == 19)
    >= 5
}
