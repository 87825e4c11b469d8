import ./samples { random_timetable }

// The game is dull if nearly everyone flies direct, as they did when every ferry was direct too.
test "in an ordinary game, many travelers connect, and a few are stranded" {
  var rng = random.new(7), aircraft = List<Aircraft>()
  for plane, rotation in random_timetable(edit rng, 24) {
    aircraft.push(Aircraft { airline: "{plane / 3}", number: plane % 3 + 1, rotation })
  }

  day = play(aircraft, :mon, 5, edit rng)
  connecting = day.sales.tickets.count(ticket => ticket.legs.size > 1)
  expect connecting * 10 > day.sales.tickets.size
  expect 0 < day.trips.broken.values().sum() < connecting / 2
}
