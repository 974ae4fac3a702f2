// Runs the built server on data that was saved before there was a limit on a platform's speed, or a
// rule on a title's characters. It has one level that breaks both, which Ann listed with `-60`.
import exec
import io
import json { Json }
import settings
import web
import ./client { join, log_in, Place, settled_places, start }

const old_files = embed "old_data/"

data Platform is Json {
  column: Int,
  row: Int,
  to_column: Int,
  to_row: Int,
  width: Int,
  frames: Int,
}

data Layout is Json { rows: List<Text>, platforms: List<Platform> }
data Draft is Json { title: Text, layout: Layout }
data Summary is Json { id: Text, title: Text }
data Listing is Json { levels: List<Summary> }
data Ghost is Json { path: List<(Int, Int)> }
data Standing is Json { ghost: Ghost }
data Lead is Json { leader: Ghost }
data Run is Json { uploaded_at: Moment }
data RunList is Json { runs: List<Run> }
data Held is Json { id: Text }
data Synced is Json { levels: List<Standing> }

fn ferry(title: Str, frames: Int) -> Draft {
  platform = Platform { column: 0, row: 1, to_column: 8, to_row: 1, width: 1, frames }
  Draft { title, layout: Layout { rows: ["S...G....", "........."], platforms: [platform] } }
}

fn tied(players: [Str], frames: Int) -> List<Place> {
  players.map(player => Place { rank: 1, player, frames })
}

// When this player's only run in the level was uploaded.
fn upload_time(player: web.Client, level: Str) -> Moment {
  player.get_json<RunList>("/levels/{level}/runs").runs[0].uploaded_at
}

fn revise(author: web.Client, level: Str, draft: Draft) -> u16 {
  request = web.Request { method: "PUT", body: :json(json.encode(draft)) }
  :response(reply) = author.send("/levels/{level}", request) else panic("the edit got no reply")
  reply.status
}

fn main() {
  io.make_folders("data")
  for (name, bytes) in old_files { io.save("data/{name}", bytes) }

  url = settings.url("URL") else panic("URL isn't set")
  server = start()
  (ann, bo) = (log_in(url, "ann"), join(url, "bo"))
  stored = ferry("a\nb", 2)
  [Summary { id: level, title }] =
    bo.get_json<Listing>("/levels").levels else panic("the level isn't listed")
  if title != stored.title { panic("the title has changed") }
  if settled_places(bo, level) != tied(["ann"], 1) { panic("the ranking has changed") }
  if bo.get_json<Standing>("/levels/{level}/standing").ghost.path != [(32, 32), (1_056, 32)] {
    panic("the ghost has changed")
  }

  if bo.get_json<Lead>("/levels/{level}/leader").leader.path != [(32, 32), (1_056, 32)] {
    panic("the leader is wrong")
  }

  synced = bo.post_json<Synced>("/sync", json.object().put("levels", [Held { id: level }]).finish())
  if synced.levels != [bo.get_json<Standing>("/levels/{level}/standing")] {
    panic("a sync has another ghost")
  }

  if bo.post("/levels/{level}/runs", :json(`{"recording":"-30"}`)).status != 201 {
    panic("bo's run wasn't saved")
  }

  for draft in [stored, ferry("a\nb", 8), ferry("Ferry", 2)] {
    if revise(ann, level, draft) != 400 { panic("an edit that breaks a rule wasn't refused") }
  }

  again = web.Request { method: "POST", body: :json(json.encode(stored)) }
  :response(reply) = ann.send("/levels", again) else panic("the repeat got no reply")
  if reply.status != 400 { panic("a repeat that breaks the rules wasn't refused") }

  if bo.get_json<Draft>("/levels/{level}") != stored { panic("the level has changed") }

  // Ann's run was dated by another machine's clock, so the order comes from the two dates.
  is_ann_first = upload_time(ann, level) <= upload_time(bo, level)
  by_upload = if is_ann_first { ["ann", "bo"] } else { ["bo", "ann"] }
  if settled_places(bo, level) != tied(by_upload, 1) { panic("bo doesn't tie in the stored level") }

  if revise(ann, level, ferry("Ferry", 8)) != 200 {
    panic("an edit that meets both rules was refused")
  }

  if settled_places(bo, level) != tied(by_upload, 4) {
    panic("the ranking is wrong after the edit")
  }

  _ = exec.stop(server, :term, 10s)
}
