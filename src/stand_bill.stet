// The stands that one airline has to pay for on one day.
import server/store
import ./airports { Airport }
import ./calendar { Weekday }
import ./rotation { Rotation, first_departure, last_departure }
import ./stands { Stay }

// Stands are paid for in the hours when flights depart.
const paid_minutes = last_departure - first_departure

// How many stands were held on one island, in each paid minute.
type Counts = List<Int> where it.size == paid_minutes

// The most stands that its planes held at once. It has just the islands where they held any, and
// `costs.of_stands` gives its price.
pub type StandBill { most: Map<Airport, Counts> = Map() }

pub StandBill is store.Row

pub fn StandBill.new() -> StandBill { StandBill {} }

// `minute` counts from the first that's paid for, here and below.
fn StandBill.at(self, island: Airport, minute: Int) -> Int {
  require 0 <= minute < paid_minutes

  counts = @most.get(island) else return 0
  counts[minute]
}

// The minute in which a plane leaves isn't paid for, so 08:00 to 10:00 is 120 minutes.
fn count_at(stays: [Stay], island: Airport, minute: Int) -> Int {
  stays.count(
    stay => stay.airport == island and stay.from <= first_departure + minute < stay.through
  )
}

// Also counts the stands of planes that have these weeks, all at the same time.
pub fn StandBill.including(self, rotations: [Rotation], weekday: Weekday) -> StandBill {
  // No stand that was held is forgotten.
  claim every island: Airport {
    every minute in 0..paid_minutes { result.at(island, minute) >= @at(island, minute) }
  }

  stays = rotations.flat_map(rotation => stands.stays_on(rotation, weekday))
  var most = @most
  for island in Airport.all {
    if island == :athens or not stays.any(stay => stay.airport == island) { continue }
    most[island] = List.filled_by(paid_minutes, minute => {
      max(@at(island, minute), count_at(stays, island, minute))
    })
  }

  StandBill { most }
}

pub fn StandBill.total_minutes(self) -> Int { @most.values().sum(counts => counts.sum()) }
