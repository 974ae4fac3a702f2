// What the scripts need to start the built server and call it.
import exec
import json { Json }
import settings
import tasks
import web

data Login is Json { name: Text, password: Text }
data Session is Json { token: Text }
pub data Place is Json { rank: Int, player: Text, frames: Int }
data Ranking is Json { runs_to_retry: Int, places: List<Place> }

const usual_password = "a long password"

// Starts the server, and waits until it says that it's ready.
pub fn start(curator: Setting = "curator") -> exec.Child {
  program = settings.program("PROGRAM") else panic("PROGRAM isn't set")
  options = exec.Start {
    output: :pipe,
    error: :inherit,
    settings: [
      exec.EnvVar { name: "CURATOR_NAME", value: curator },
      exec.EnvVar { name: "CURATOR_PASSWORD", value: usual_password },
    ],
    overrides: exec.any_environment(),
  }

  :started(server) = exec.start(program, options) else panic("the server didn't start")
  if Exec.stream(server, :output)?.next() is none { panic("the server didn't start") }
  server
}

pub fn join(url: Url, name: Str) -> web.Client { sign_in(url, "/join", name, usual_password) }

pub fn log_in(url: Url, name: Str, password: Str = usual_password) -> web.Client {
  sign_in(url, "/login", name, password)
}

fn sign_in(url: Url, path: Url, name: Str, password: Str) -> web.Client {
  var api = web.Client { site: web.site(url) }
  token = api.post_json<Session>(path, json.encode(Login { name, password })).token
  api.auth = web.bearer_from_secret(copy token, url)
  api
}

pub fn settled_places(api: web.Client, level: Str) -> List<Place> {
  for _ in 0..600 {
    ranking = api.get_json<Ranking>("/levels/{level}/ranking")
    if ranking.runs_to_retry == 0 { return ranking.places }
    _ = tasks.sleep(100ms)
  }

  panic("the old runs weren't all tried again")
}
