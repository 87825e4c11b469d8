// What it costs to run an airline, in euros.
import ./calendar { Weekday }
import ./fleet { Hop }
import ./rotation { Rotation, first_departure, last_departure }
import ./stands

const per_landing = 100
const per_minute_flown = 10
const per_minute_on_island_stand = 1
pub const per_stranded_traveler = 40

pub fn of_hop(hop: Hop) -> Int { per_landing + per_minute_flown * (hop.lands - hop.departs) }

// A plane pays for the island stands that its timetable holds, in the hours when flights depart.
pub fn of_stands(rotation: Rotation, weekday: Weekday) -> Int {
  stays = stands.stays_on(rotation, weekday).filter(stay => stay.airport != :athens)
  minutes = stays.sum(stay => min(stay.through, last_departure) - max(stay.from, first_departure))
  minutes * per_minute_on_island_stand
}
