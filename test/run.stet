// Runs the built server on the most costly upload and edit that we know it accepts: five-minute
// recordings whose buttons change in nearly every frame, in the costliest level.
import exec
import json { Json }
import settings
import unix
import web
import ./client { join, Place, settled_places, start }
import ./costliest { crumble_floor, largest_level }

data Level is Json { id: Text }
data Ghost is Json { rival: Place, path: List<(Int, Int)> }
data Leader is Json { place: Place, path: List<(Int, Int)> }
data Lead is Json { leader: Leader }
data Report is Json { best: Place, ghost: Ghost? }

fn upload_run(api: web.Client, level: Str, recording: Str) -> Report {
  api.post_json<Report>("/levels/{level}/runs", json.object().put("recording", recording).finish())
}

fn main() {
  url = settings.url("URL") else panic("URL isn't set")
  var server = start()
  (ann, bo) = (join(url, "ann"), join(url, "bo"))
  level = ann.post_json<Level>("/levels", largest_level(59)).id
  _ = upload_run(ann, level, crumble_floor + "LR1 -1 ".repeat(8_870) + "J20")
  for pairs in 8_874..8_878 {
    _ = upload_run(bo, level, crumble_floor + "-1 LR1 ".repeat(pairs) + "J4")
  }

  report = upload_run(bo, level, "LR1 -1 ".repeat(8_999) + "LR1 J1")
  if report.best != (Place { rank: 2, player: "bo", frames: 17_992 }) {
    panic("bo's place is wrong")
  }

  if report.ghost?.path.size != 17_985 { panic("the ghost is wrong") }

  leader = bo.get_json<Lead>("/levels/{level}/leader").leader
  if leader.place.player != "ann" or leader.path != report.ghost?.path {
    panic("the leader is wrong")
  }

  // With the goals a row higher, only Ann's jump is long enough. The server is killed while it's
  // finding that out.
  _ = ann.request("/levels/{level}", web.Request { method: "PUT", body: :json(largest_level(58)) })
  _ = exec.stop(server, :kill, 0s)
  server = start()
  if settled_places(bo, level) != [Place { rank: 1, player: "ann", frames: 17_988 }] {
    panic("the ranking is wrong after the edit")
  }

  // On Windows, :term is a kill.
  stopped = exec.stop(server, :term, 10s)
  if stopped is not :exited(0) and Process.system() is not :windows {
    panic("the server didn't stop cleanly")
  }
}
