fn fleet_at(starts: [Airport], closures: [Closure] = []) -> Fleet {
  Fleet.at_midnight(starts, Weather { closures: copy closures }) else panic("the planes fit")
}

expect Fleet.at_midnight([:naxos, :naxos, :naxos], Weather {}) is none

test "a plane goes on from where it landed, once it has turned around" {
  var fleet = fleet_at([:athens])
  fleet.advance_to(480)
  expect fleet.take_off(0, :naxos, 0) == Hop { from: :athens, to: :naxos, departs: 480, lands: 520 }
  fleet.advance_to(544)
  expect fleet.obstacle(0, :paros) == :turnaround and fleet.take_off(0, :paros, 0) is none
  fleet.advance_to(545)
  expect fleet.take_off(0, :paros, 0) == Hop { from: :naxos, to: :paros, departs: 545, lands: 560 }
}

test "a stand is held by a plane that's parked on it or on its way to it" {
  var fleet = fleet_at([:naxos, :athens, :athens])
  _ = fleet.take_off(1, :naxos, 0)
  expect fleet.obstacle(2, :naxos) == :stand
  _ = fleet.take_off(0, :paros, 0)
  expect fleet.obstacle(2, :naxos) is none
}

test "a plane waits if its airport is closed now, or the next one will be when it lands" {
  var fleet = fleet_at([:athens, :naxos], [Closure { airport: :naxos, from: 600, until: 660 }])
  fleet.advance_to(559)
  expect fleet.obstacle(0, :naxos) is none
  fleet.advance_to(560)
  expect fleet.obstacle(0, :naxos) == :wind and fleet.obstacle(1, :athens) is none
  fleet.advance_to(620)
  expect fleet.obstacle(0, :naxos) is none and fleet.obstacle(1, :athens) == :wind
}
