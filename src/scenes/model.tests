// Compares the server with a plain model of the stands, their charge and where planes spend the
// night. The model shares none of that code with the server, or one slip would change both.
import json
import server/scenarios { TestClient, kill, start, wait }
import /src/airports { Airport }
import /src/calendar { clock }
import /src/report { Report }
import /src/state { PlaneNumber }
import ./helpers/players { code_of, player, publish, publish_plan, report_on, trial_of }
import ./helpers/server { end_the_day, with_server }
import ./helpers/weeks { round_trip }

type Member = ann | bo
type Island = astypalaia | naxos

// A daily visit to an island. Some of these overlap by just one minute, and some miss by one.
table Visit  | out: Int | back: Int {
  early      | 480      | 600
  on_its_end | 600      | 720
  just_after | 601      | 720
  overnight  | 720      | 479
}

// What a plan does with one plane.
type Change = left_out | grounded | visits(Island, Visit)

type Action =
  | visit(Member, PlaneNumber, Island, Visit)
  | ground(Member, PlaneNumber)
  | plan(Member, [Change; 3])
  | start_over(Member)
  | fly_a_day
  | crash

type Actions = List<Action> where it.size <= 24

data ModelPlane { visit: (Island, Visit)? = none, parked_at: Airport = :athens }

fn Visit.holds_stand(self, minute: Int) -> Bool {
  if @out < @back { @out <= minute <= @back } else { minute >= @out or minute <= @back }
}

fn Visit.lines(self, island: Island) -> List<Text> {
  round_trip(island.name, "{clock(@out)}", "{clock(@back)}")
}

fn model_fits(planes: [ModelPlane]) -> Bool {
  visits = planes.filter_map(plane => plane.visit)
  every minute in 0..24 * 60 {
    there = visits.filter(((_, visit)) => visit.holds_stand(minute)).map(((island, _)) => island)
    there.count(it => it == :astypalaia) <= 1 and there.count(it => it == :naxos) <= 2
  }
}

// `timetables` has all six planes, as they were at each point since the last day was flown. A stay
// is paid for until the minute that it ends.
fn model_stand_fee(timetables: [List<ModelPlane>], member: Member) -> Int {
  visits = timetables.map(planes => planes[3 * Int(member)..][..3].filter_map(plane => plane.visit))
  var fee = 0
  for island in Island.all {
    for minute in 6 * 60..20 * 60 {
      counts = visits.map(at_once => at_once.count(((to, visit)) => {
        to == island and visit.holds_stand(minute) and minute != visit.back
      }))

      fee += counts.max() else 0
    }
  }

  fee
}

// Tries a plan and then publishes it. Returns all six planes, as the model then has them.
fn compare_plan(
  client: TestClient,
  member: Member,
  changes: [Change; 3],
  timetables: [List<ModelPlane>],
) -> List<ModelPlane> {
  planes = timetables.last() else panic("the last one is the timetable as it is now")
  var wanted = copy planes, weeks = List<(Int, List<Text>)>()
  for index, change in changes {
    edit plane = wanted[3 * Int(member) + index]
    match change {
      :left_out => {}
      :grounded => {
        plane.visit = none
        weeks.push((index + 1, []))
      }
      :visits(island, visit) => {
        plane.visit = (island, visit)
        weeks.push((index + 1, visit.lines(island)))
      }
    }
  }

  trial = trial_of(client, code_of(member.name), weeks)
  expect trial.fits == model_fits(wanted)
  expect trial.next_day_stands == model_stand_fee(timetables + [wanted], member)
  expect trial.days.map(it => it.accounts.stands)
    == List.filled(7, model_stand_fee([wanted], member))
  expect publish_plan(client, code_of(member.name), weeks).status()
    == if trial.fits { 200 } else { 409 }
  if trial.fits { wanted } else { planes }
}

fn compare_with_model(actions: List<Action>) {
  with_server(() => {
    var clients = Member.all.map(member => player(member.name)), today = 1
    var planes = List.filled(6, ModelPlane {}), history = List<(Member, Int, Report)>()
    var since_last_day = List<List<ModelPlane>>()
    for action in actions + [Action.fly_a_day] {
      since_last_day.push(planes)
      match action {
        :visit(member, number, island, visit) => {
          var wanted = copy planes
          wanted[3 * Int(member) + number - 1].visit = (island, visit)
          reply = publish(clients[Int(member)], code_of(member.name), number, visit.lines(island))
          expect reply.status() == if model_fits(wanted) { 200 } else { 409 }
          if model_fits(wanted) { planes = wanted }
        }
        :ground(member, number) => {
          expect publish(clients[Int(member)], code_of(member.name), number, []).status() == 200
          planes[3 * Int(member) + number - 1].visit = none
        }
        :plan(member, changes) => {
          planes = compare_plan(clients[Int(member)], member, changes, since_last_day)
        }
        :start_over(member) => {
          password = json.object().put("password", "{member} password").finish()
          expect clients[Int(member)].call("DELETE", "/me", password).status() == 204
          wait(5m)
          clients[Int(member)] = player(member.name)
          expect clients[0].get("/airlines/{code_of(member.name)}/days/1").status() == 404
          for index in 3 * Int(member)..3 * Int(member) + 3 {
            planes[index] = ModelPlane {}
            for edit earlier in since_last_day { earlier[index] = ModelPlane {} }
          }

          history.retain(it => it.0 != member)
        }
        :fly_a_day => {
          end_the_day()
          for member in Member.all {
            result = report_on(clients[0], code_of(member.name), today)
            expect result.accounts.stands == model_stand_fee(since_last_day, member)
            for index, log in result.planes {
              edit plane = planes[3 * Int(member) + index]
              expect log.started_at == plane.parked_at
              expect log.flights.size == if plane.visit is none { 0 } else { 2 }
              plane.parked_at = log.ended_at
            }

            history.push((member, today, result))
          }

          today += 1
          since_last_day.clear()
        }
        :crash => {
          kill()
          start([])
        }
      }
    }

    for (member, number, result) in history {
      expect report_on(clients[0], code_of(member.name), number) == result
    }
  })
}

test "the server agrees with a plain model of the stands and the nights" (actions: Actions)
    with scenarios {
  set_time_limit(5m)
  compare_with_model(actions)
}

// Short generated games seldom fill an island.
test "the server agrees with the model when stands are refused, freed and taken over"
    with scenarios {
  compare_with_model([
    :visit(:ann, 1, :astypalaia, :early),
    :visit(:bo, 3, :astypalaia, :on_its_end),
    :visit(:bo, 3, :astypalaia, :just_after),
    :visit(:ann, 2, :astypalaia, :overnight),
    :ground(:bo, 3),
    :visit(:ann, 2, :astypalaia, :overnight),
    :fly_a_day,
    :crash,
    :ground(:ann, 2),
    :visit(:bo, 1, :astypalaia, :overnight),
    :fly_a_day,
    :start_over(:bo),
    :visit(:bo, 2, :astypalaia, :overnight),
  ])
}

test "the server agrees with the model when an airline closes with stands to pay for"
    with scenarios {
  compare_with_model([
    :visit(:ann, 1, :naxos, :early),
    :visit(:ann, 1, :naxos, :overnight),
    :visit(:bo, 1, :astypalaia, :overnight),
    :visit(:bo, 1, :naxos, :just_after),
    :start_over(:bo),
    :visit(:ann, 2, :naxos, :on_its_end),
    :ground(:ann, 1),
  ])
}

test "the server agrees with the model when plans trade stands, and are refused" with scenarios {
  compare_with_model([
    :plan(:ann, [:visits(:astypalaia, :early), :visits(:naxos, :overnight), :left_out]),
    :plan(:bo, [:visits(:naxos, :early), :visits(:astypalaia, :on_its_end), :grounded]),
    :plan(:ann, [:visits(:naxos, :overnight), :visits(:astypalaia, :early), :left_out]),
    :plan(:ann, [:left_out, :left_out, :visits(:astypalaia, :early)]),
    :fly_a_day,
    :plan(:ann, [:grounded, :grounded, :visits(:naxos, :just_after)]),
    :plan(:bo, [:visits(:naxos, :early), :visits(:astypalaia, :on_its_end), :grounded]),
    :crash,
    :plan(:ann, [:left_out, :left_out, :left_out]),
  ])
}
