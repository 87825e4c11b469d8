// These tests run the real server on a simulated network, disk and clock.
import json
import tasks
import server/access_test { Customer }
import server/request_search
import server/scenarios { Reply, TestClient, anonymous, as_user, day, kill, start, wait }

fn with_server(scenario: fn()) { scenarios.run(main, scenario) }

fn sign_up(name: Str) -> TestClient {
  as_user(name).with_login(anonymous().post("/join", "name={name}&password={name}+password", :form))
}

fn log_in(name: Str) -> TestClient {
  as_user(name)
    .with_login(anonymous().post("/login", "name={name}&password={name}+password", :form))
}

fn found(client: TestClient, code: Str) -> Reply {
  client.post("/airlines", json.object().put("code", code).put("name", "Air {code}").finish())
}

// Signs a member up, with an airline whose code is the first two letters of their name.
fn player(name: Str) -> TestClient {
  client = sign_up(name)
  expect found(client, code_of(name)).status() == 201
  client
}

fn code_of(name: Str) -> Text { name.first_bytes(2).upper_ascii() }

test "a member runs one airline, which outlasts a crash" with scenarios {
  with_server(() => {
    (ann, bo) = (player("ann"), sign_up("bo"))
    kill()
    start([])
    expect found(ann, "XY").text_at("error") == "has_airline"
    expect found(bo, "AN").text_at("error") == "code_taken"
    expect found(bo, each("", "bo", "BOB", "É")).status() == 400
    expect found(anonymous(), "XY").status() == 401
  })
}

test "when two members ask for the same code, only one gets it" with scenarios {
  with_server(() => {
    members = [sign_up("ann"), sign_up("bo")]
    statuses = simulate(only: [], () => tasks.map_index(2, i => found(members[i], "XY").status()))
    expect statuses.sorted() == [201, 409]
  })
}

test "an old session needs the password to leave, which frees the airline's code" with scenarios {
  with_server(() => {
    (ann, bo) = (player("ann"), sign_up("bo"))
    wait(day)
    expect ann.delete("/me").status() == 403
    expect ann.call("DELETE", "/me", `{"password":"ann password"}`).status() == 204
    wait(1m)
    expect found(bo, "AN").status() == 201
  })
}

test "the map has each airport's stands and flight times" with scenarios {
  with_server(() => {
    map = sign_up("ann").get("/airports")
    expect map.text_at("airports.6.name") == "naxos" and map.int_at("airports.6.stands") == 2
    expect map.int_at("airports.6.minutes_to.athens") == 40
  })
}

fn set_up_customer(name: Str) -> Customer {
  (owner, spare) = (player(name), log_in(name))
  Customer { people: [owner], leavers: [(spare, spare.new_request("POST", "/logout", ""))] }
}

test "no route lets a player change a rival's airline" with scenarios {
  set_time_limit(5m)
  access_test.run(with_server, set_up_customer)
}

test "no sequence of requests breaks a rule" (seed: request_search.Seed) with scenarios {
  request_search.run(with_server, seed, set_up_customer)
}
