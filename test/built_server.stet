// What the scripts share: starting the built server, whose path is in PROGRAM, and playing on it.
import exec
import json { Json }
import settings
import web

data Login is Json { name: Text, password: Text }
data Joined is Json { token: Text }
data Brand is Json { code: Text, name: Text }
pub data Line { departs: Text, from: Text, to: Text, fare: Int }
pub data Week is Json { flights: List<Line> }

// Starts the server with one setting, and waits until it says that it's ready.
pub fn start(name: Setting, value: Str) -> exec.Child {
  program = settings.program("PROGRAM") else panic("PROGRAM isn't set")
  options = exec.Start {
    output: :pipe,
    error: :inherit,
    env: [exec.Variable { name, value }],
    overrides: exec.any_environment(),
  }

  :started(server) = exec.start(program, options) else panic("the server didn't start")
  if Exec.stream(server, :output)?.next() is none { panic("the server didn't start") }
  server
}

pub fn join(url: Url, code: Str) -> web.Client {
  var api = web.Client { site: web.site(url) }
  login = Login { name: "player{code}", password: "a long password" }
  token = api.post_json<Joined>("/join", json.encode(login)).token
  api.auth = web.bearer_from_secret(copy token, url)
  _ = api.post_json<Brand>("/airlines", json.encode(Brand { code, name: "Air {code}" }))
  api
}

pub fn line(minute: Int, from: Str, to: Str, fare: Int = 1) -> Line {
  Line { departs: "{(minute / 60).zero_pad(2)}:{(minute % 60).zero_pad(2)}", from, to, fare }
}

pub fn publish(api: web.Client, code: Str, plane: Int, week: Week) {
  put = web.Request { method: "PUT", body: :json(json.encode(week)) }
  _ = api.request("/airlines/{code}/planes/{plane}", put)
}
