// The requests that players make.
import json
import server/scenarios { Reply, TestClient, anonymous, as_user }
import /src/bulletin { Bulletin }
import /src/report { Report }
import /src/trial { Trial }
import ./server { end_the_day }
import ./weeks { plan_of }

// `path` is "/join" or "/login".
pub fn send_password(path: Str, name: Str, password: Str) -> Reply {
  anonymous().post(path, "name={name}&password={password.replace(" ", "+")}", :form)
}

pub fn sign_up(name: Str) -> TestClient {
  as_user(name).with_login(send_password("/join", name, "{name} password"))
}

pub fn log_in(name: Str) -> TestClient {
  as_user(name).with_login(send_password("/login", name, "{name} password"))
}

pub fn found_as(client: TestClient, code: Str, name: Str) -> Reply {
  client.post("/airlines", json.object().put("code", code).put("name", name).finish())
}

pub fn found(client: TestClient, code: Str) -> Reply { found_as(client, code, "Air {code}") }

// Signs a member up, with an airline whose code is the first two letters of their name.
pub fn player(name: Str) -> TestClient {
  client = sign_up(name)
  expect found(client, code_of(name)).status() == 201
  client
}

pub fn code_of(name: Str) -> Text { name.first_bytes(2).upper_ascii() }

pub fn publish(client: TestClient, code: Str, plane: Int, lines: [Text]) -> Reply {
  client.put("/airlines/{code}/planes/{plane}", `{"flights":[` + lines.join(",") + "]}")
}

// Publishes these weeks in turn for one of AA's planes.
pub fn publish_each(aa: TestClient, plane: Int, weeks: [List<Text>]) {
  for week in weeks { expect publish(aa, "AA", plane, week).status() == 200 }
}

pub fn publish_plan(client: TestClient, code: Str, weeks: [(Int, List<Text>)]) -> Reply {
  client.put("/airlines/{code}/planes", plan_of(weeks))
}

pub fn send_trial(client: TestClient, code: Str, weeks: [(Int, List<Text>)]) -> Reply {
  client.post("/airlines/{code}/trial", plan_of(weeks))
}

pub fn trial_of(client: TestClient, code: Str, weeks: [(Int, List<Text>)]) -> Trial {
  reply = send_trial(client, code, weeks)
  expect reply.status() == 200
  json.decode<Trial>(reply.body)
}

pub fn report_on(client: TestClient, code: Str, number: Int) -> Report {
  json.decode<Report>(client.get("/airlines/{code}/days/{number}").body)
}

pub fn bulletin_on(client: TestClient, number: Int) -> Bulletin {
  json.decode<Bulletin>(client.get("/days/{number}").body)
}

// Flies the next day, and returns what each of these airlines paid for its stands.
pub fn next_fees(client: TestClient, codes: [Str]) -> List<Int> {
  number = client.get("/today").int_at("day")
  end_the_day()
  codes.map(code => report_on(client, code, number).accounts.stands)
}

// When each of a trial's clashes is, as in "mon 09:00 10:00".
pub fn clash_times(trial: Trial) -> List<Text> {
  trial.clashes.map(clash => "{clash.weekday} {clash.from} {clash.through}")
}

pub fn open_airlines(client: TestClient) -> List<Text> {
  standings = client.get("/airlines")
  List.filled_by(standings.int_at("airlines.size"), i => standings.text_at("airlines.{i}.code"))
}

// Expects that AA is nowhere to be seen, and that a newcomer who founds it again starts afresh.
pub fn expect_no_trace_of_aa(client: TestClient) {
  expect not open_airlines(client).has("AA")
  expect not client.get("/timetable/sun").contains(`"AA"`)
  expect not client.get("/airports/astypalaia/stands/mon").contains(`"AA"`)
  expect client.get("/airlines/AA/days/1").status() == 404

  newcomer = sign_up("newcomer")
  expect found(newcomer, "AA").status() == 201
  expect newcomer.get("/airlines")
    .contains(`"code":"AA","name":"Air AA","is_yours":true,"profit":0,"last_week":0,"passengers":0`)
  for number in 1..=newcomer.get("/today").int_at("day") {
    expect newcomer.get("/airlines/AA/days/{number}").status() == 404
  }
}
