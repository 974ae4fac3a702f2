// Runs the built server on the largest syncs: 180,000 frames of runs, with 100 of the costliest
// levels and 50 more as picks, each with a five-minute ghost. The last asks for every leader too.
import exec
import json { Json }
import settings
import time
import web
import ./client { join, log_in, start }
import ./costliest { crumble_floor, largest_level }

data Level is Json { id: Text }
data Run is Json { level: Text, recording: Text, layout_tag: Text? = none }
data Held is Json { id: Text, layout_tag: Text? = none, tag: Text? = none, leader: Bool = false }
data Sync is Json { runs: List<Run>, levels: List<Held> = [] }

data RunResult is Json { status: Int, outdated: Bool? }
data TaggedPath is Json { path: List<(Int, Int)>?, tag: Text? }
data Entry is Json { id: Text, layout_tag: Text?, ghost: TaggedPath?, leader: TaggedPath? }
data Synced is Json { runs: List<RunResult>, levels: List<Entry>, more: Bool }

fn sync(player: web.Client, sent: Sync) -> Synced {
  request = web.Request { method: "POST", body: :json(json.encode(sent)), timeout: 60s }
  json.decode<Synced>(player.request("/sync", request).body)
}

fn statuses(synced: Synced) -> List<Int> { synced.runs.map(run => run.status) }

// The positions of the entries that came with a path.
fn with_paths(synced: Synced) -> List<Int> {
  List.filled_by(synced.levels.size, i => i).filter(i => synced.levels[i].ghost?.path is not none)
}

fn main() {
  url = settings.url("URL") else panic("URL isn't set")
  var server = start()
  (ann, bo) = (join(url, "ann"), join(url, "bo"))
  levels = List.filled_by(150, i => ann.post_json<Level>("/levels", largest_level(59, i)).id)
  if ann.post_json<Level>("/levels", largest_level(59, 149)).id != levels[149] {
    panic("a level that was sent again is another level")
  }

  for some_levels in levels.chunks(10) {
    runs = some_levels.map(level => Run { level, recording: crumble_floor + "-17740 J20" })
    _ = sync(ann, Sync { runs })
  }

  // The test may run at the end of a week, so the next has the same picks.
  curator = log_in(url, "curator")
  picks = web.Request {
    method: "PUT",
    body: :json(json.object().put("levels", levels[100..]).finish()),
  }

  for day in [Clock.now(), Clock.now() + 1h] {
    _ = curator.request("/weeks/{time.date(day)}", picks)
  }

  // Bo never jumps, so every frame is replayed and he has every ghost to chase.
  runs =
    levels[..10].map(level => Run { level, recording: crumble_floor + "LR1 -1 ".repeat(8_880) })
  first = sync(bo, Sync { runs, levels: levels[..100].map(id => Held { id }) })
  if statuses(first) != List.filled(10, 201) { panic("the runs weren't all saved") }
  if first.levels.map(entry => entry.id) != levels { panic("the entries are wrong") }
  if with_paths(first) != [0, 1] or not first.more { panic("the wrong paths were sent") }

  _ = exec.stop(server, :kill, 0s)
  server = start()
  held = first.levels[..100].map(entry => Held {
    id: entry.id,
    layout_tag: entry.layout_tag,
    tag: entry.ghost?.tag,
  })

  // The levels all have one layout, and so one tag.
  layout_tag = held[0].layout_tag else panic("a layout came without its tag")
  second = sync(bo, Sync { runs: runs.map(run => Run { ..run, layout_tag }), levels: held })
  if second.runs.any(run => run.outdated != false) { panic("a run is outdated after a restart") }
  if second.levels[..100].any(entry => entry.layout_tag is not none) {
    panic("a layout was sent again")
  }

  if statuses(second) != List.filled(10, 200) { panic("a run was lost") }
  if with_paths(second) != [2, 3] { panic("the wrong paths were sent after a restart") }

  // The handheld has the first two ghosts, so there's room for just those levels' leaders.
  watched = sync(bo, Sync { runs, levels: held.map(level => Held { ..level, leader: true }) })
  leaders = watched.levels.filter_map(entry => entry.leader)
  if leaders.size != 100 or not watched.more { panic("a leader is missing") }
  if leaders[..2] != first.levels[..2].filter_map(entry => entry.ghost) {
    panic("the wrong leaders were sent")
  }

  if leaders[2..].any(leader => leader.path is not none) or not with_paths(watched).is_empty() {
    panic("a reply with leaders has too many points")
  }

  // The largest bodies are judged by what's in them, and not refused for their size. No frame
  // needs more than these five bytes.
  longest = "LRJ1 ".repeat(18_000)
  too_long = List.filled(200, Run { level: levels[0], recording: longest + "R1" })
  if statuses(sync(ann, Sync { runs: too_long })) != List.filled(200, 400) {
    panic("a recording that's too long wasn't refused")
  }

  too_many =
    json.encode(Sync { runs: List.filled(200, Run { level: levels[0], recording: longest }) })
  :response(reply) =
    ann.send("/sync", web.Request { method: "POST", body: :json(too_many) }) else panic("no reply")
  if reply.status != 400 { panic("a sync with too many frames didn't get 400") }
  _ = exec.stop(server, :term, 10s)
}
