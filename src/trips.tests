import ./dispatch { Delay }
import ./fleet { Hop }
import ./travelers { Traveler }

// Only the times matter here.
fn flown(departs: Int) -> Outcome {
  :flown(Hop { from: :athens, to: :naxos, departs, lands: departs + 40 }, Delay {})
}

fn follow_one(outcomes: [Outcome]) -> Trips {
  traveler = Traveler { from: :athens, to: :kos, wants_to_leave: 480, time_value: 30 }
  follow([Ticket { traveler, legs: List.filled_by(outcomes.size, leg => leg) }], outcomes)
}

const aboard = Load { sold: 1, boarded: 1 }
const left_behind = Load { sold: 1, missed: 1 }

test "a traveler makes a connection that really leaves 20 minutes" {
  expect follow_one([flown(480), flown(540)]) == Trips { loads: [aboard, aboard], arrived: 1 }
}

test "a traveler who misses a connection misses the rest of the journey too" {
  trips = follow_one([flown(481), flown(540), flown(900)])
  expect trips.loads == [aboard, left_behind, left_behind] and trips.arrived == 0
  expect trips.broken == Map.of_pairs([(Connection { inbound: 0, onward: 1 }, 1)])
}

test "the connection that broke is the one where the traveler was left" {
  trips = follow_one([flown(480), flown(541), flown(600)])
  expect trips.broken == Map.of_pairs([(Connection { inbound: 1, onward: 2 }, 1)])
}

test "a canceled onward flight breaks a connection" {
  trips = follow_one([flown(480), :canceled(:wind)])
  expect trips.loads == [aboard, Load { sold: 1 }] and trips.broken.size == 1
}

test "a traveler whose first flight is canceled never sets out" {
  expect follow_one([:canceled(:wind), flown(540)])
    == Trips { loads: [Load { sold: 1 }, left_behind] }
}
