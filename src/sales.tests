import random
import ./airports { flight_minutes }
import ./samples { flight, random_timetable, traveler }
import ./schedule { Schedule }

fn choice(flights: [Flight], traveler: Traveler) -> List<Size>? {
  sell(flights, [traveler]).tickets.first()?.legs
}

test "a connection is sold with 20 minutes to change planes, and not with 19" {
  first = flight(:mon, 480, :athens, :naxos, 30)  // It lands at 520.
  to_paros = traveler(:athens, :paros, time_value: 30)
  expect choice([first, flight(:mon, 540, :naxos, :paros, 20)], to_paros) == [0, 1]
  expect choice([first, flight(:mon, each(500, 520, 539), :naxos, :paros, 20)], to_paros) is none
}

test "one traveler pays to leave on time, and another waits for the cheaper flight" {
  flights = [flight(:mon, 480, :athens, :naxos, 70), flight(:mon, 720, :athens, :naxos, 40)]
  expect choice(flights, traveler(:athens, :naxos, time_value: 60)) == [0]
  expect choice(flights, traveler(:athens, :naxos, time_value: 10)) == [1]
}

test "a fare that's too high sends a traveler to the ferry" {
  dear = flight(:mon, 480, :athens, :naxos, 300)
  expect sell([dear], [traveler(:athens, :naxos, time_value: 30)]).by_ferry.size == 1
}

test "once a flight is full, travelers take the next best" {
  flights = [flight(:mon, 480, :athens, :naxos, 40), flight(:mon, 500, :athens, :naxos, 50)]
  sales = sell(flights, List.filled(40, traveler(:athens, :naxos, time_value: 30)))
  expect sales.tickets.map(it => it.legs[0]) == List.filled(19, Size(0)) + List.filled(19, Size(1))
  expect sales.by_ferry.size == 2
}

// A plain model, which prices a whole journey at once, and tries every journey. Its costs are in
// cents, which a float holds exactly, halves and all.
fn model_cost(journey: [Flight], traveler: Traveler) -> F64 {
  (first, last) = (journey[0], journey[journey.size - 1])
  off_time = F64((first.departs - traveler.wants_to_leave).abs()) * 0.5
  minutes = F64(last.lands() - first.departs + 20 * (journey.size - 1)) + off_time
  F64(journey.sum(it => it.fare * 100)) + minutes * F64(traveler.time_value)
}

fn model_ferry_cost(traveler: Traveler) -> F64 {
  by_air = flight_minutes(traveler.from, traveler.to)
  second_boats = Int(traveler.from != :athens and traveler.to != :athens)
  minutes = 90 + 5 * by_air + 300 * second_boats
  F64(2_000 + 60 * by_air + 4_000 * second_boats + minutes * traveler.time_value)
}

// Every journey with seats that starts with `so_far`, and beats the ferry.
fn model_journeys(
  flights: [Flight],
  sold: [Int],
  so_far: List<Size>,
  traveler: Traveler,
) -> List<List<Size>> {
  var journeys = List<List<Size>>()
  for leg, next in flights {
    can_board = match so_far.last() {
      some(last) => next.from == flights[last].to and next.departs >= flights[last].lands() + 20
      none => next.from == traveler.from
    }

    if not can_board or sold[leg] == 19 { continue }
    legs = so_far + [leg]
    if model_cost(legs.map(it => flights[it]), traveler) >= model_ferry_cost(traveler) { continue }
    if next.to == traveler.to {
      journeys.push(legs)
    } else {
      journeys.append(model_journeys(flights, sold, legs, traveler))
    }
  }

  journeys
}

// The lowest is best. A flight's position stands for the order of planes.
fn model_rank(flights: [Flight], legs: [Size], traveler: Traveler) -> (F64, Int, Int) {
  last = legs[legs.size - 1]
  (model_cost(legs.map(leg => flights[leg]), traveler), flights[last].departs, last)
}

test "each traveler gets the best journey that has seats" (seed: Int) {
  set_time_limit(120s)
  var rng = random.new(seed)
  var flights = Schedule.of(random_timetable(edit rng, 15), :mon).services
    .map(it => Flight { ..it.flight, fare: it.flight.fare / 4 })

  // Rivals copy some of them, to the minute or nearly.
  for original in flights.filter(it => it.departs <= 1198 and rng.below(3) == 0) {
    flights.push(Flight { ..original, departs: original.departs + rng.below(3) })
  }

  flights.sort_by(it => it.departs)
  sold = flights.map(_ => rng.between(15, 19))
  for traveler in travelers.draw(edit rng, :tue).first_items(30) {
    ranks =
      model_journeys(flights, sold, [], traveler).map(legs => model_rank(flights, legs, traveler))
    expect best_journey(flights, sold, traveler).map(legs => model_rank(flights, legs, traveler))
      == ranks.min_by(rank => rank)
  }
}
