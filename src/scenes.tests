// Helpers for the tests that run the real server on a simulated network, disk and clock.
import json
import server/scenarios { Reply, TestClient, anonymous, as_user, becomes_true }
import ./layout { Platform }
import ./main
import ./samples { recording_of, short }
import ./sync_levels { Held }
import ./sync_runs { SentRun }

pub fn with_server(scene: fn()) {
  settings = ["CURATOR_NAME=curator", "CURATOR_PASSWORD=curator password"]
  scenarios.run(main.main, settings: settings, scene)
}

// Copies the store's files, while the server is stopped.
pub fn back_up() -> List<(Text, List<u8>)> {
  scenarios.send_sigterm()
  files = ["0", "1", "end"].map(suffix => {
    path = "data/state.{suffix}"
    (path, scenarios.read_file_bytes(path) else panic("the store has no such file"))
  })

  scenarios.start([])
  files
}

pub fn restore(backup: [(Text, List<u8>)]) {
  scenarios.send_sigterm()
  for (path, bytes) in backup { scenarios.write_file(path, bytes) }
  scenarios.start([])
}

pub fn sign_up(name: Str) -> TestClient {
  as_user(name).with_login(anonymous().post("/join", "name={name}&password={name}+password", :form))
}

pub fn log_in(name: Str) -> TestClient {
  as_user(name)
    .with_login(anonymous().post("/login", "name={name}&password={name}+password", :form))
}

// The body that creates a level.
pub fn draft(
  rows: [Str],
  recording: Str? = none,
  platforms: [Platform] = [],
  title: Str = "A level",
) -> Text {
  var layout = json.object().put("rows", rows)
  if not platforms.is_empty() { layout = layout.put("platforms", platforms) }
  json.object().put("title", title).object("layout", layout).put("recording", recording).finish()
}

// Returns the new level's id.
pub fn share(
  author: TestClient,
  rows: [Str],
  recording: Str? = none,
  title: Str = "A level",
) -> Text {
  reply = author.post("/levels", draft(rows, recording, title: title))
  expect reply.status() == 201
  reply.text_at("id")
}

// Sends one run by itself. `post_sync` sends an evening's.
pub fn upload_run(player: TestClient, level: Str, recording: Str) -> Reply {
  player.post("/levels/{level}/runs", json.object().put("recording", recording).finish())
}

// The path of one of a player's own runs, as JSON.
pub fn own_path(player: TestClient, level: Str, presses: Str) -> Text {
  player.get(run_address(level, presses)).json_at("path")
}

pub fn run_address(level: Str, presses: Str) -> Text {
  "/levels/{level}/runs/{recording_of(presses).id()}"
}

pub fn share_short(author: TestClient, recording: Str = "R60") -> Text {
  share(author, short, recording)
}

// Shares a short level for each recording, under titles of their own.
pub fn share_several(author: TestClient, recordings: [Str]) -> List<Text> {
  List.filled_by(recordings.size, i => share(author, short, recordings[i], "Level {i}"))
}

// A short level where Ann takes 19 frames, Cy 21 and Bo 24. Returns its id, Ann and Bo.
pub fn busy_level() -> (Text, TestClient, TestClient) {
  (ann, bo) = (sign_up("ann"), sign_up("bo"))
  level = share_short(ann)
  _ = upload_run(sign_up("cy"), level, "-2 R60")
  _ = upload_run(bo, level, "-5 R60")
  (level, ann, bo)
}

pub fn run_in(
  level: Str,
  recording: Str,
  claimed_frames: Int? = none,
  revision: Int? = none,
) -> SentRun {
  SentRun { level, recording, claimed_frames, revision }
}

pub fn post_sync(player: TestClient, runs: [SentRun], levels: [Held] = []) -> Reply {
  player.post("/sync", json.object().put("runs", runs).put("levels", levels).finish())
}

// The tag of the level's layout, as JSON.
pub fn present_tag(player: TestClient, level: Str) -> Text {
  post_sync(player, [], [Held { id: level }]).json_at("levels.0.layout_tag")
}

// The status of each run in a sync's reply.
pub fn statuses(reply: Reply) -> List<Int> {
  List.filled_by(reply.int_at("runs.size"), i => reply.int_at("runs.{i}.status"))
}

// The level's ranking, as in "1 ann 30, 2 bo 45".
pub fn places(level: Str) -> Text {
  reply = anonymous().get("/levels/{level}/ranking")
  lines = List.filled_by(reply.int_at("places.size"), i => {
    ["rank", "player", "frames"].map(field => reply.text_at("places.{i}.{field}")).join(" ")
  })

  lines.join(", ")
}

pub fn wait_for_retries(level: Str) {
  expect becomes_true(
    1m,
    () => anonymous().get("/levels/{level}/ranking").int_at("runs_to_retry") == 0,
  )
}

// The ids of the levels in a reply.
pub fn level_ids(reply: Reply) -> List<Text> {
  List.filled_by(reply.int_at("levels.size"), i => reply.text_at("levels.{i}.id"))
}

pub fn listed() -> List<Text> { level_ids(anonymous().get("/levels")) }

// Picks these levels for that date's week.
pub fn choose(client: TestClient, date: Str, levels: [Text]) -> Reply {
  client.put("/weeks/{date}", json.object().put("levels", levels).finish())
}

pub fn this_week() -> List<Text> { level_ids(anonymous().get("/weeks/current")) }

// Every page of a list, found by following `next`. `path` already has a query string.
pub fn pages(client: TestClient, path: Str) -> List<Reply> {
  var found: List<Reply> = [client.get(path)]
  while found.last() is some(page) and page.json_at("next") != "null" {
    found.push(client.get("{path}&from={page.text_at("next")}"))
  }

  found
}
