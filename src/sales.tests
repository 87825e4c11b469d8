import random
import ./samples { random_timetable }
import ./schedule { Schedule }

fn flight(departs: Int, from: Airport, to: Airport, fare: Int) -> Flight {
  Flight { weekday: :mon, departs, from, to, fare }
}

fn traveler(to: Airport, time_value: Int = 30) -> Traveler {
  Traveler { from: :athens, to, wants_to_leave: 480, time_value }
}

fn choice(flights: [Flight], traveler: Traveler) -> List<Size>? {
  sell(flights, [traveler]).tickets.first()?.legs
}

test "a connection is sold with 20 minutes to change planes, and not with 19" {
  first = flight(480, :athens, :naxos, 30)  // It lands at 520.
  expect choice([first, flight(540, :naxos, :paros, 20)], traveler(:paros)) == [0, 1]
  expect choice([first, flight(each(500, 520, 539), :naxos, :paros, 20)], traveler(:paros)) is none
}

test "one traveler pays to leave on time, and another waits for the cheaper flight" {
  flights = [flight(480, :athens, :naxos, 70), flight(720, :athens, :naxos, 40)]
  expect choice(flights, traveler(:naxos, time_value: 60)) == [0]
  expect choice(flights, traveler(:naxos, time_value: 10)) == [1]
}

test "a fare that's too high sends a traveler to the ferry" {
  expect sell([flight(480, :athens, :naxos, 300)], [traveler(:naxos)]).by_ferry.size == 1
}

test "once a flight is full, travelers take the next best" {
  flights = [flight(480, :athens, :naxos, 40), flight(500, :athens, :naxos, 50)]
  sales = sell(flights, List.filled(40, traveler(:naxos)))
  expect sales.tickets.map(it => it.legs[0]) == List.filled(19, Size(0)) + List.filled(19, Size(1))
  expect sales.by_ferry.size == 2
}

// A plain model, which prices a whole journey at once, and tries every journey.
fn model_cost(journey: [Flight], traveler: Traveler) -> Int {
  (first, last) = (journey[0], journey[journey.size - 1])
  off_time = (first.departs - traveler.wants_to_leave).abs() / 2
  minutes = last.lands() - first.departs + off_time + 20 * (journey.size - 1)
  journey.sum(it => it.fare * 100) + minutes * traveler.time_value
}

fn model_lowest_cost(open: [Flight], so_far: List<Flight>, traveler: Traveler) -> Int {
  var lowest = traveler.cost_of_ferry()
  for next in open {
    can_board = match so_far.last() {
      some(last) => next.from == last.to and next.departs >= last.lands() + 20
      none => next.from == traveler.from
    }

    if not can_board { continue }
    journey = so_far + [next]
    cost = model_cost(journey, traveler)
    if cost >= lowest { continue }
    lowest = if next.to == traveler.to {
      cost
    } else {
      min(lowest, model_lowest_cost(open, journey, traveler))
    }
  }

  lowest
}

test "each traveler gets the best journey that has seats" (seed: Int) {
  var rng = random.new(seed)
  flights = Schedule.of(random_timetable(edit rng, 15), :mon).services
    .map(it => Flight { ..it.flight, fare: it.flight.fare / 4 })
  sold = flights.map(_ => rng.between(15, 19))
  open =
    List.filled_by(flights.size, leg => leg).filter(leg => sold[leg] < 19).map(leg => flights[leg])
  for traveler in travelers.draw(edit rng, :tue).first_items(30) {
    lowest = model_lowest_cost(open, [], traveler)
    match best_journey(flights, sold, traveler) {
      some(legs) => expect model_cost(legs.map(leg => flights[leg]), traveler) == lowest
      none => expect lowest == traveler.cost_of_ferry()
    }
  }
}
