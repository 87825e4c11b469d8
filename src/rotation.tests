import ./samples { flight }

const to_naxos = flight(:mon, 480, :athens, :naxos)  // It lands at 520.

test "a plane needs its whole turnaround, and no more" {
  expect Rotation.of([to_naxos, flight(:mon, 545, :naxos, :athens)]).flights.size == 2
  expect Rotation.of([to_naxos, flight(:mon, each(480, 520, 544), :naxos, :athens)]) fails Gap {
    reason: :short_turnaround,
    ..,
  }
}

test "a plane may spend nights on an island" {
  expect Rotation.of([to_naxos, flight(:sun, 360, :naxos, :athens)]).flights.size == 2
}

test "a plane departs from where it landed" {
  expect Rotation.of([to_naxos, flight(:tue, 600, :paros, :athens)]) fails Gap {
    reason: :plane_elsewhere,
    ..,
  }
}

test "the week ends where it began" {
  expect Rotation.of([to_naxos]) fails Gap { reason: :plane_elsewhere, .. }
  expect Rotation.of([to_naxos, flight(:tue, 600, :naxos, :paros)]) fails Gap {
    reason: :plane_elsewhere,
    ..,
  }
}

test "flights that are out of order are refused" {
  expect Rotation.of([flight(:tue, 600, :naxos, :athens), to_naxos]) fails Gap { .. }
}

test "a plane begins each day where it last landed, even if that was last week" {
  week = Rotation.of([flight(:tue, 600, :naxos, :athens), flight(:fri, 600, :athens, :naxos)])
  expect Weekday.all.map(day => week.airport_at_dawn(day))
    == [:naxos, :naxos, :athens, :athens, :athens, :naxos, :naxos]
  expect Rotation.grounded().airport_at_dawn(:wed) == :athens
}
