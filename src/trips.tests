import ./dispatch { Delay }
import ./fleet { Hop }
import ./samples { flight, traveler }

// Only the times matter here.
fn flown(departs: Int) -> Outcome {
  :flown(Hop { from: :athens, to: :naxos, departs, lands: departs + 40 }, Delay {})
}

// One traveler has a ticket for all of these flights, and none of them goes where they're going.
fn follow_one(outcomes: [Outcome]) -> Trips {
  flights = outcomes.map(_ => flight(:mon, 480, :athens, :naxos))
  legs = List.filled_by(outcomes.size, leg => Size(leg))
  follow([Ticket { traveler: traveler(:athens, :kos), legs }], flights, outcomes)
}

const aboard = Load { sold: 1, boarded: 1, missed: 0 }
const left_behind = Load { sold: 1, boarded: 0, missed: 1 }
const canceled = Load { sold: 1, boarded: 0, missed: 0 }

test "a traveler makes a connection that really leaves 20 minutes" {
  expect follow_one([flown(480), flown(540)]) == Trips { loads: [aboard, aboard], arrived: 1 }
}

test "a traveler who misses a connection misses the rest of the journey too" {
  trips = follow_one([flown(481), flown(540), flown(900)])
  expect trips.loads == [aboard, left_behind, left_behind] and trips.arrived == 0
  expect trips.misses
    == [Miss { connection: Connection { inbound: 0, onward: 1 }, destination: :kos }]
}

test "the connection that broke is the one where the traveler was left" {
  trips = follow_one([flown(480), flown(541), flown(600)])
  expect trips.misses
    == [Miss { connection: Connection { inbound: 1, onward: 2 }, destination: :kos }]
}

test "a canceled onward flight breaks a connection" {
  trips = follow_one([flown(480), :canceled(:wind)])
  expect trips.loads == [aboard, canceled] and trips.misses.size == 1
}

test "a traveler whose first flight is canceled never sets out" {
  expect follow_one([:canceled(:wind), flown(540)]) == Trips { loads: [canceled, left_behind] }
}

// A half-hour flight that leaves this many minutes late, or else is canceled.
data Leg { departs: Int, from: Airport = :athens, to: Airport = :kos, late: Int? = 0 }

// Each party is a number of travelers to Kos, and their ticket's legs.
fn follow_parties(legs: [Leg], parties: [(Size, List<Size>)]) -> Trips {
  flights = legs.map(it => flight(:mon, it.departs, it.from, it.to))
  outcomes = legs.map(it => {
    departs = it.departs + (it.late else return Outcome.canceled(:wind))
    Outcome.flown(Hop { from: it.from, to: it.to, departs, lands: departs + 30 }, Delay {})
  })

  tickets = parties.flat_map(((size, ticket_legs)) => {
    from = legs[ticket_legs[0]].from
    List.filled(size, Ticket { traveler: traveler(from, :kos), legs: ticket_legs })
  })

  follow(tickets, flights, outcomes)
}

// The first flight lands in Athens at 09:30, which is too late for the second.
const late_feeder = Leg { departs: 480, from: :syros, to: :athens, late: 60 }
const on_to_kos = Leg { departs: 540 }

// Returns which of the `others` takes a traveler who missed that connection.
fn taken_by(others: [Leg]) -> Int? {
  trips = follow_parties([late_feeder, on_to_kos] + others, [(1, [0, 1])])
  trips.misses[0].rebooked_on.map(leg => leg - 2)
}

test "a rebooking needs a flight that really leaves 20 minutes after the traveler landed" {
  expect taken_by([Leg { departs: 590 }]) == 0 and taken_by([Leg { departs: 589 }]) is none
  expect taken_by([Leg { departs: 541, late: 49 }]) == 0
  expect taken_by([Leg { departs: 600, late: none }, Leg { departs: 1200 }]) == 1
}

test "a rebooking needs a flight that's published later than the missed one, and goes straight" {
  expect taken_by([Leg { departs: 540, late: 100 }]) is none
  expect taken_by([Leg { departs: 600, to: :naxos }, Leg { departs: 700, from: :naxos }]) is none
}

test "the first flight is the one that's published first, even if another leaves before it" {
  expect taken_by([Leg { departs: 600, late: 100 }, Leg { departs: each(600, 601) }]) == 0
}

test "a full flight takes nobody, even if its tickets were sold last" {
  legs = [late_feeder, on_to_kos, Leg { departs: 600 }, Leg { departs: 660 }, Leg { departs: 720 }]
  trips = follow_parties(legs, [(4, [0, 1]), (19, [2]), (17, [3]), (18, [4])])
  expect trips.misses.map(miss => miss.rebooked_on) == [some(3), some(3), some(4), none]
  expect trips.loads[2..].map(it => (it.sold, it.boarded, it.rebooked))
    == [(19, 19, 0), (17, 19, 2), (18, 19, 1)]
  expect trips.arrived == 57
}

test "a seat that was sold to someone who didn't come can be taken" {
  never_came = Leg { departs: 545, from: :milos, to: :athens, late: none }
  legs = [late_feeder, on_to_kos, never_came, Leg { departs: 600 }]
  expect follow_parties(legs, [(3, [0, 1]), (2, [2, 3]), (17, [3])]).loads[3]
    == Load { sold: 19, boarded: 19, missed: 2, rebooked: 2 }
}

test "the last seat goes to whoever bought their ticket first, though they landed last" {
  later_feeder = Leg { departs: 480, from: :milos, to: :athens, late: 70 }
  legs = [late_feeder, later_feeder, on_to_kos, Leg { departs: 600 }]
  trips = follow_parties(legs, [(1, [1, 2]), (1, [0, 2]), (18, [3])])
  expect trips.misses.map(it => (it.connection.inbound, it.rebooked_on))
    == [(1, some(3)), (0, none)]
}
