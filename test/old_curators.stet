// Runs the built server on data in which an earlier build made the curator `first`, and then
// `second`. It's started with the first one's name, and that mustn't give them back the role.
import exec
import io
import settings
import web
import ./client { log_in, start }

const old_files = embed "undated_data/"

fn clear_week(url: Url, name: Str) -> u16 {
  request = web.Request { method: "PUT", body: :json(`{"levels":[]}`) }
  player = log_in(url, name, "{name} password")
  :response(reply) = player.send("/weeks/2027-03-01", request) else panic("no reply")
  reply.status
}

fn main() {
  io.make_folders("data")
  for (name, bytes) in old_files { io.save("data/{name}", bytes) }

  url = settings.url("URL") else panic("URL isn't set")
  server = start(curator: "first")
  if clear_week(url, "first") != 403 { panic("the earlier curator wasn't refused") }
  if clear_week(url, "ed") != 403 { panic("the newest player wasn't refused") }
  if clear_week(url, "second") != 200 { panic("the present curator can't pick") }
  _ = exec.stop(server, :term, 10s)
}
