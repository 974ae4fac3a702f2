// Runs the built server on the most costly input that we know it accepts: the largest level, whose
// platforms all carry the runner a tile across and a tile down through crumbled floor in each
// frame, and five-minute recordings whose buttons change in nearly every frame.
import exec
import json { Json }
import settings
import unix
import web
import ./client { join, Place, settled_places, start }

data Level is Json { id: Text }
data Ghost is Json { rival: Place, path: List<(Int, Int)> }
data Report is Json { best: Place, ghost: Ghost? }

data Platform is Json {
  column: Int = 0,
  row: Int = 62,
  to_column: Int = 1,
  to_row: Int = 63,
  width: Int = 255,
  frames: Int = 1,
}

// The runner starts on two rows of crumbling floor above the platforms, and finishes by jumping up
// into a row of goals.
fn largest_level(goal_row: Int) -> Text {
  rows = List.filled_by(64, row => {
    if row == 60 {
      "S" + ".".repeat(255)
    } else if row == 61 or row == 62 {
      "~".repeat(256)
    } else if row == 63 {
      "#".repeat(256)
    } else if row == goal_row {
      "G".repeat(256)
    } else {
      ".".repeat(256)
    }
  })

  layout = json.object().put("rows", rows).put("platforms", List.filled(32, Platform {}))
  json.object().put("title", "a".repeat(80)).object("layout", layout).finish()
}

const crumble_floor = "R60 -60 L20 -100 "

fn sync(api: web.Client, level: Str, recording: Str) -> Report {
  api.post_json<Report>("/levels/{level}/runs", json.object().put("recording", recording).finish())
}

fn main() {
  url = settings.url("URL") else panic("URL isn't set")
  var server = start()
  (ann, bo) = (join(url, "ann"), join(url, "bo"))
  level = ann.post_json<Level>("/levels", largest_level(59)).id
  _ = sync(ann, level, crumble_floor + "LR1 -1 ".repeat(8_870) + "J20")
  for pairs in 8_874..8_878 {
    _ = sync(bo, level, crumble_floor + "-1 LR1 ".repeat(pairs) + "J4")
  }

  report = sync(bo, level, "LR1 -1 ".repeat(8_999) + "LR1 J1")
  if report.best != (Place { rank: 2, player: "bo", frames: 17_992 }) {
    panic("bo's place is wrong")
  }

  if report.ghost?.path.size != 17_985 { panic("the ghost is wrong") }

  // With the goals a row higher, only Ann's jump is long enough. The server is killed while it's
  // finding that out.
  _ = ann.request("/levels/{level}", web.Request { method: "PUT", body: :json(largest_level(58)) })
  _ = exec.stop(server, :kill, 0s)
  server = start()
  if settled_places(bo, level) != [Place { rank: 1, player: "ann", frames: 17_988 }] {
    panic("the ranking is wrong after the edit")
  }

  // On Windows, :term is a kill.
  stopped = exec.stop(server, :term, 10s)
  if stopped is not :exited(0) and Process.system() is not :windows {
    panic("the server didn't stop cleanly")
  }
}
