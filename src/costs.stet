// What it costs to run an airline, in euros.
import ./fleet { Hop }
import ./stand_bill { StandBill }

const per_landing = 100
const per_minute_flown = 10
const per_minute_on_island_stand = 1

// The airline at fault pays this for each traveler, and one that rebooks them earns it.
pub const per_missed_connection = 40

pub fn of_flying(minutes: Int) -> Int { per_landing + per_minute_flown * minutes }

pub fn of_hop(hop: Hop) -> Int { of_flying(hop.lands - hop.departs) }

pub fn of_stands(bill: StandBill) -> Int { bill.total_minutes() * per_minute_on_island_stand }
