// The stored data, and the rules that every change to it follows.
import server/saved_state { Tx }
import server/store
import ./rotation { Rotation }
import ./schedule { Aircraft }
import ./stands

pub const max_airlines = 40
pub const planes_per_airline = 3
pub type PlaneNumber = Int where 1 <= it <= planes_per_airline

// An airline's two-letter code, such as "MK".
pub type Code = Text
  where it.size == 2 and it.bytes.all(letter => letter is 'A'..='Z'), "must be two capital letters"

pub type AirlineName = Text where it.size <= 200 and not it.is_blank(), "must be 1 to 200 bytes"

pub data Airline {
  owner: Text,  // The id of the member who runs it.
  name: AirlineName,
  rotations: [Rotation; planes_per_airline] = [Rotation.grounded(); planes_per_airline],
}

pub data AirlineIndexes { owner: store.Index<Text> }

pub AirlineIndexes is store.Indexes<Text, Airline> {
  fn add_keys(edit self, _code: Text, airline: Airline) { @owner.add_unique(airline.owner) }
}

pub type State {
  pub airlines: store.Table<Text, Airline, store.InMemory, AirlineIndexes> = store.Table(),
}

pub State is store.Tables

pub const database = saved_state.Database<State>.new()

// Every plane in the game.
pub fn State.aircraft(self) -> List<Aircraft> {
  var all = List<Aircraft>()
  for row in @airlines.all() {
    for index, rotation in row.value().rotations {
      all.push(Aircraft { airline: row.key(), number: index + 1, rotation })
    }
  }

  all
}

pub fn State.rotations(self) -> List<Rotation> { @aircraft().map(plane => plane.rotation) }

// Closes a removed member's airline. The library calls it as that member.
pub fn State.remove_member(edit self, edit tx: Tx, _member_id: Str) {
  State { airlines: _ } = self  // A new table won't compile until it's listed here.
  (code, _) = @airlines.find(it => it.owner, tx.user_id) else return
  @airlines.remove(code)
}

pub State is saved_state.Stored {
  keeps_members = true

  fn rules(before: State, after: State, edit tx: Tx) {
    State { airlines } = after  // A new table won't compile until it's listed here.

    only_owner = airlines.all_old_rows(before.airlines, airline => airline.owner == tx.user_id)
      and airlines.all_new_values(before.airlines, airline => airline.owner, id => id == tx.user_id)
    tx.guard_rule("only its owner can change an airline", only_owner)

    tx.guard_rule(
      "the game has a limited number of airlines",
      airlines.size() <= max_airlines,
      message: "The game is full.",
    )

    // A change that adds no flight needs no island's stand, and Athens has room for every plane.
    adds_no_flight = airlines.all_changes(before.airlines, (_, _, airline) => {
      airline is not some(saved) or saved.rotations.all(rotation => rotation.flights.is_empty())
    })

    fits = adds_no_flight or stands.find_clash(after.rotations()) is none
    tx.guard_rule("the timetable needs no more stands than an airport has", fits)
  }
}
