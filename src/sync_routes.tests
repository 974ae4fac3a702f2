// Plays a handheld that keeps what each sync gives it, and compares that with fresh reads.
import sim
import tasks
import server/scenarios { kill, Reply, start, TestClient }
import ./samples { short, short_back, stroll }
import ./scenes {
  back_up, choose, draft, level_ids, log_in, post_sync, present_tag, restore, run_address, run_in,
  share_several, share_short, sign_up, wait_for_retries, with_server,
}
import ./sync_levels { Held }

with scenarios

// What the handheld has of a ghost or a leader. Apart from the tag, it's kept as JSON.
type KeptRunner { tag: Text? = none, place: Text = "", path: Text = "" }

fn KeptRunner.update(edit self, sent: json.Node, place_field: Str) {
  if sent.json() == "null" {
    @place = ""
    return
  }

  @place = "\"{place_field}\":{sent.at(place_field).json()}"
  if sent.at("path").json() != "null" {
    @path = sent.at("path").json()
    @tag = sent.at("tag").text()
  }
}

fn KeptRunner.as_json(self) -> Text {
  if @place == "" { "null" } else { "\{{@place},\"path\":{@path}}" }
}

// What the handheld has of one level.
type Kept {
  revision: Int? = none,
  layout: Text = "",
  layout_tag: Text? = none,
  best: Text = "",
  ghost: KeptRunner = KeptRunner {},
  wants_leader: Bool = false,
  leader: KeptRunner = KeptRunner {},
}

fn Kept.held(self, id: Str) -> Held {
  Held {
    id,
    revision: @revision,
    layout_tag: @layout_tag,
    tag: @ghost.tag,
    leader: @wants_leader,
    leader_tag: @leader.tag,
  }
}

fn Kept.update(edit self, entry: json.Node) {
  @revision = entry.at("revision").int()
  @best = entry.at("best").json()
  if entry.at("layout").json() != "null" {
    @layout = entry.at("layout").json()
    @layout_tag = entry.at("layout_tag").opt_text()
  }

  @ghost.update(entry.at("ghost"), "rival")
}

fn expect_fresh(player: TestClient, id: Str, kept: Kept, has_leader: Bool) {
  expect kept.layout == player.get("/levels/{id}").json_at("layout")
  fresh = player.get("/levels/{id}/standing")
  expect kept.best == fresh.json_at("best") and kept.ghost.as_json() == fresh.json_at("ghost")
  if has_leader {
    expect kept.leader.as_json() == player.get("/levels/{id}/leader").json_at("leader")
  }
}

// Syncs until there's no more, and returns how many requests that took.
fn catch_up(player: TestClient, edit handheld: Map<Text, Kept>, take wanted: List<Text>) -> Int {
  // Any two paths fit in a reply, and there are only three levels, with a ghost and perhaps a
  // leader.
  paths = 3 + handheld.count((_, kept) => kept.wants_leader)
  for requests in 1..=paths.ceil_div(2) {
    held = wanted.map(id => (handheld.get(id) else Kept {}).held(id))
    watched = held.filter(level => level.leader).map(level => level.id)
    reply = post_sync(player, [], held)
    body = json.parse(reply.body)
    for entry in body.at("levels").items() {
      id = entry.at("id").text()
      edit kept = handheld.get_or_insert(id, Kept {})
      kept.update(entry)
      if watched.has(id) { kept.leader.update(entry.at("leader"), "place") }
    }

    wanted = level_ids(reply)
    if not body.at("more").bool() {
      for id in wanted {
        expect_fresh(player, id, handheld.get(id) else panic("it was sent"), watched.has(id))
      }

      return requests
    }
  }

  panic("there's still more")
}

// Ann is the author and Bo has the handheld. There are few of everything, so that steps meet.
type Player = ann | bo | cy
type LevelName = first | second | third

// `dash` and `hop` take the same time by different paths, and the two waits have the same path.
table Presses | text: Str {
  dash        | "R60"
  hop         | "RJ1 R59"
  wait        | "-3 R60"
  odd_wait    | "LR3 R60"
  dash_back   | "L60"
}

type Shape = short | stroll | short_back

fn Shape.rows(self) -> [Str] {
  match self {
    :short => short
    :stroll => stroll
    :short_back => short_back
  }
}

type Step =
  | upload(LevelName, Player, Presses)
  | delete(LevelName, Player, Presses)
  | revise(LevelName, Shape)
  | pick(LevelName)
  | want_leader(LevelName, Bool)
  | restart
  | back_up
  | restore(Shape)  // and give the first level that shape, which it may have already
  | sync_without(LevelName)

type Steps = List<Step> where it.size <= 30

test "whenever there's no more, a handheld has just what fresh reads would show" (steps: Steps) {
  set_time_limit(120s)
  with_server(() => {
    (players, curator) = (Player.all.map(player => sign_up(player.name)), log_in("curator"))
    (ann, bo) = (players[0], players[1])

    // These ghosts don't all fit in one reply.
    levels = share_several(ann, ["-17000 R60", "-17001 R60", "-17002 R60"])
    var handheld = Map<Text, Kept>(), backup = back_up()

    // The handheld begins with a revision that the backup lacks.
    _ = ann.put("/levels/{levels[0]}", draft(stroll))
    expect catch_up(bo, edit handheld, levels) == 2

    for step in steps {
      match step {
        :upload(level, player, presses) => {
          _ = post_sync(players[Int(player)], [run_in(levels[Int(level)], presses.text)])
        }
        :delete(level, player, presses) => {
          _ = players[Int(player)].delete(run_address(levels[Int(level)], presses.text))
        }
        :revise(level, shape) => {
          _ = ann.put("/levels/{levels[Int(level)]}", draft(shape.rows()))
          wait_for_retries(levels[Int(level)])
        }
        :pick(level) => { _ = choose(curator, "2027-03-01", [levels[Int(level)]]) }
        :want_leader(level, is_wanted) => {
          handheld.get_or_insert(levels[Int(level)], Kept {}).wants_leader = is_wanted
        }
        :restart => {
          kill()
          start([])
        }
        :back_up => backup = back_up()
        :restore(shape) => {
          restore(backup)
          _ = ann.put("/levels/{levels[0]}", draft(shape.rows()))
          wait_for_retries(levels[0])
        }
        :sync_without(level) => {
          _ = catch_up(bo, edit handheld, levels.filter(id => id != levels[Int(level)]))
        }
      }
    }

    _ = catch_up(bo, edit handheld, levels)
    for id in levels { handheld.get_or_insert(id, Kept {}).wants_leader = true }
    _ = catch_up(bo, edit handheld, levels)
  })
}

test "a sync that overlaps an edit and a newcomer shows one moment" (_seed: sim.Seed) {
  with_server(() => {
    (ann, bo) = (sign_up("ann"), sign_up("bo"))
    level = share_short(ann)
    replies = simulate(only: [], () => {
      tasks.all(
        () => tasks.map_index(
          2,
          _ => post_sync(bo, [run_in(level, "-5 R60")], [Held { id: level, leader: true }]),
        ),
        () => ann.put("/levels/{level}", draft(stroll)),
        () => post_sync(sign_up("cy"), [run_in(level, "R60")]),
      ).0
    })

    for reply in replies {
      is_edited = reply.int_at("levels.0.revision") == 2
      (rows, fastest) = if is_edited { (stroll, 25) } else { (short, 19) }
      expect reply.json_at("levels.0.layout.rows") == json.encode(rows)
      expect reply.int_at("levels.0.ghost.rival.frames") == fastest
      expect reply.int_at("levels.0.ghost.path.size") == fastest + 1
      expect reply.int_at("levels.0.leader.place.frames") == fastest
      expect reply.int_at("levels.0.leader.path.size") == fastest + 1

      // Bo's run is saved by then, so he has no place only if it's waiting to be tried again.
      if reply.json_at("levels.0.best") == "null" {
        expect reply.int_at("levels.0.runs_to_retry") > 0
      } else {
        expect reply.int_at("levels.0.best.frames") == fastest + 5
      }
    }
  })
}

// Syncs the run `R60` and its level, and says the same of both. `tag` is JSON.
fn sync_held(player: TestClient, level: Str, claimed: Int, revision: Int, tag: Str) -> Reply {
  held = "\"revision\":{revision},\"layout_tag\":{tag}"
  run = "\"level\":\"{level}\",\"recording\":\"R60\",\"claimed_frames\":{claimed}"
  player.post("/sync", "\{\"runs\":[\{{run},{held}}],\"levels\":[\{\"id\":\"{level}\",{held}}]}")
}

fn has_no_layout(reply: Reply) -> Bool {
  reply.json_at("levels.0.layout") == "null" and reply.json_at("levels.0.layout_tag") == "null"
}

test "after a restore, a tag tells apart two layouts with the same revision" {
  with_server(() => {
    (ann, bo) = (sign_up("ann"), sign_up("bo"))
    level = share_short(ann)
    backup = back_up()
    expect ann.put("/levels/{level}", draft(stroll)).int_at("revision") == 2
    tag = present_tag(bo, level)

    restore(backup)
    _ = ann.put("/levels/{level}", draft(short_back))
    reply = sync_held(bo, level, 25, 2, tag)
    expect reply.int_at("runs.0.status") == 201 and reply.json_at("runs.0.outdated") == "true"
    expect reply.json_at("runs.0.claim_matches") == "null"
    expect reply.int_at("levels.0.revision") == 2
    expect reply.text_at("levels.0.layout.rows.0") == "G..S"
    expect not [tag, "null"].has(reply.json_at("levels.0.layout_tag"))

    expect has_no_layout(post_sync(bo, [], [Held { id: level, revision: 2 }]))
    untagged = sync_held(bo, level, 25, 2, "null")
    expect has_no_layout(untagged) and untagged.json_at("runs.0.outdated") == "false"
  })
}

test "a tag still holds after an edit is undone, and has to be a text or null" {
  with_server(() => {
    (ann, bo) = (sign_up("ann"), sign_up("bo"))
    level = share_short(ann)
    tag = present_tag(bo, level)
    for rows in [stroll, short] { _ = ann.put("/levels/{level}", draft(rows)) }
    kill()
    start([])

    for odd in [
      `{"runs":[{"level":"ID","recording":"R60","layout_tag":5}]}`,
      `{"runs":[{"level":"ID","recording":"R60"}],"levels":[{"id":"ID","layout_tag":5}]}`,
    ] {
      expect bo.post("/sync", odd.replace("ID", level)).status() == 400
    }

    reply = sync_held(bo, level, 19, 1, tag)
    expect reply.int_at("runs.0.status") == 201 and reply.json_at("runs.0.outdated") == "false"
    expect reply.json_at("runs.0.claim_matches") == "true"
    expect reply.int_at("levels.0.revision") == 3 and has_no_layout(reply)

    // Even an empty text decides in place of the revision.
    empty = sync_held(bo, level, 19, 3, `""`)
    expect empty.json_at("runs.0.outdated") == "true"
      and empty.json_at("levels.0.layout_tag") == tag
  })
}
