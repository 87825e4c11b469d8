// Weeks and plans, in the JSON that a player sends. A week is a list of lines.
import json

// One line of a timetable. If it's given no `days`, it leaves that field out, and flies every day.
pub fn line(departs: Str, from: Str, to: Str, fare: Int = 50, days: [Str] = []) -> Text {
  fields = if days.is_empty() { json.object() } else { json.object().put("days", days) }
  fields.put("departs", departs).put("from", from).put("to", to).put("fare", fare).finish()
}

// From Athens to an island, and back. Both ways cost `fare`, unless there's a `fare_back`.
pub fn round_trip(
  island: Str,
  out: Str = "08:00",
  back: Str = "10:00",
  fare: Int = 50,
  fare_back: Int? = none,
  days: [Str] = [],
) -> List<Text> {
  [line(out, "athens", island, fare, days), line(back, island, "athens", fare_back else fare, days)]
}

// A week that keeps a plane on Astypalaia's only stand, except for two hours on Sunday.
pub fn parking() -> List<Text> {
  [
    line("08:00", "astypalaia", "athens", days: ["sun"]),
    line("10:00", "athens", "astypalaia", days: ["sun"]),
  ]
}

// A plan's JSON, from the number and the lines of each plane that it names.
pub fn plan_of(weeks: [(Int, List<Text>)]) -> Text {
  planes =
    weeks.map(((plane, lines)) => `{"plane":` + "{plane}" + `,"flights":[` + lines.join(",") + "]}")
  `{"planes":[` + planes.join(",") + "]}"
}

// A plan in which each of the three planes makes a day trip to this island.
pub fn all_to(island: Str) -> List<(Int, List<Text>)> {
  [1, 2, 3].map(plane => (plane, round_trip(island)))
}

// A plan whose plane 1 leaves Paros for Naxos at this time.
pub fn onward_from_paros(departs: Str) -> List<(Int, List<Text>)> {
  [(1, [line(departs, "paros", "naxos", fare: 1), line("10:00", "naxos", "paros", fare: 1)])]
}
