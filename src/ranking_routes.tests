import tasks
import server/scenarios { anonymous, TestClient }
import ./samples { short, stroll }
import ./scenes {
  busy_level, draft, own_path, pages, places, run_address, share, share_short, sign_up, upload_run,
  wait_for_retries, with_server,
}

with scenarios

// A recording that finishes the stroll in this many frames, which is at least 26.
fn taking(frames: Int) -> Text { "-{frames - 25} R99" }

test "each player is ranked by their best finished run, and ties share a rank" {
  with_server(() => {
    (ann, bo, cy, di) = (sign_up("ann"), sign_up("bo"), sign_up("cy"), sign_up("di"))
    level = share(ann, stroll)
    for frames in [50, 30, 40] { _ = upload_run(ann, level, taking(frames)) }
    _ = upload_run(bo, level, "R3")
    _ = upload_run(cy, level, taking(45))
    expect places(level) == "1 ann 30, 2 cy 45"

    expect upload_run(di, level, taking(30)).int_at("best.rank") == 1
    expect upload_run(cy, level, taking(60)).json_at("best")
      == `{"rank":3,"player":"cy","frames":45}`

    first = anonymous().get("/levels/{level}/ranking?limit=1")
    rest = anonymous().get("/levels/{level}/ranking?from={first.text_at("next")}")
    expect rest.int_at("places.0.rank") == 1 and rest.int_at("places.1.rank") == 3
    expect anonymous().get("/levels/missing/ranking").status() == 404
  })
}

test "`next` leads through every record once, fastest first, even where a page ends in a tie" {
  with_server(() => {
    level = share(sign_up("ann"), stroll)
    uploads = [("al", 300), ("cy", 45), ("ed", 30), ("di", 30), ("bo", 30), ("fay", 28)]
    for (name, frames) in uploads { _ = upload_run(sign_up(name), level, taking(frames)) }

    expected = [
      (1, "fay", 28),
      (2, "ed", 30),
      (2, "di", 30),
      (2, "bo", 30),
      (5, "cy", 45),
      (6, "al", 300),
    ]

    for limit in 1..=6 {
      shown = pages(anonymous(), "/levels/{level}/ranking?limit={limit}")
        .flat_map(page => json.decode<List<Place>>(page.json_at("places")))
      expect shown == expected.map(((rank, player, frames)) => Place { rank, player, frames })
    }
  })
}

test "the ghost is the closest faster rival's path, without their buttons" {
  with_server(() => {
    (ann, bo, cy) = (sign_up("ann"), sign_up("bo"), sign_up("cy"))
    level = share(ann, stroll)
    expect upload_run(ann, level, taking(30)).json_at("ghost") == "null"
    run = upload_run(bo, level, taking(40)).text_at("run.id")

    // Cy hasn't finished yet, so she chases the slowest.
    expect upload_run(cy, level, "R3").text_at("ghost.rival.player") == "bo"

    behind = upload_run(cy, level, taking(41))
    expect behind.json_at("ghost.rival") == `{"rank":2,"player":"bo","frames":40}`
    expect behind.json_at("ghost.path") == bo.get("/levels/{level}/runs/{run}").json_at("path")
    expect not behind.contains(taking(40)) and not behind.contains(run)

    // A tie isn't faster, and a slow run doesn't bring back a ghost that she has caught.
    expect upload_run(cy, level, taking(40)).text_at("ghost.rival.player") == "ann"
    expect upload_run(cy, level, taking(90)).text_at("ghost.rival.player") == "ann"
    expect upload_run(cy, level, taking(29)).json_at("ghost") == "null"
    expect ann.get("/levels/{level}/standing").text_at("ghost.rival.player") == "cy"
  })
}

test "runs that arrive together are all ranked" {
  with_server(() => {
    players = [sign_up("ann"), sign_up("bo")]
    level = share(players[0], stroll)
    _ = simulate(
      only: [],
      () => tasks.map_index(4, i => upload_run(players[i % 2], level, taking(40 - i))),
    )
    expect places(level) == "1 bo 37, 2 ann 38"
  })
}

test "any player can watch the leader, and still chases the closest ghost" {
  with_server(() => {
    (level, ann, bo) = busy_level()
    reply = bo.get("/levels/{level}/leader")
    path = reply.json_at("leader.path")
    expect reply.body
      == `{"revision":1,"runs_to_retry":0,"leader":{"place":{"rank":1,"player":"ann","frames":19},`
        + "\"path\":{path}}}"
    expect reply.int_at("leader.path.size") == 20
    expect path.starts_with("[[32,32],") and path.ends_with(",[612,32]]")
    expect ann.get("/levels/{level}/leader").body == reply.body

    own = bo.get("/levels/{level}/standing")
    expect own.text_at("ghost.rival.player") == "cy" and not own.body.contains("leader")
    expect anonymous().get("/levels/{level}/leader").status() == 401
    expect bo.get("/levels/nope/leader").status() == 404
  })
}

test "a level has a leader once anyone finishes it, even if it isn't listed" {
  with_server(() => {
    (level, bo) = (share(sign_up("ann"), short), sign_up("bo"))
    nobody = `{"revision":1,"runs_to_retry":0,"leader":null}`
    expect bo.get("/levels/{level}/leader").body == nobody
    _ = upload_run(bo, level, "L9")
    expect bo.get("/levels/{level}/leader").body == nobody

    _ = upload_run(bo, level, "-5 R60")
    expect bo.get("/levels/{level}").json_at("listed") == "false"
    reply = bo.get("/levels/{level}/leader")
    expect reply.json_at("leader.place") == `{"rank":1,"player":"bo","frames":24}`
    expect reply.int_at("leader.path.size") == 25
  })
}

test "after an edit, the leader's path is in the new layout" {
  with_server(() => {
    (level, ann, bo) = busy_level()
    _ = ann.put("/levels/{level}", draft(stroll))
    wait_for_retries(level)
    reply = bo.get("/levels/{level}/leader")
    expect reply.int_at("revision") == 2
    expect reply.json_at("leader.place") == `{"rank":1,"player":"ann","frames":25}`
    expect reply.int_at("leader.path.size") == 26 and reply.json_at("leader.path.25") == "[852,32]"
  })
}

test "in a tie, the earlier run leads with its own path, whoever joined first" {
  with_server(() => {
    early = if each(true, false) { some(sign_up("dee")) } else { none }
    (level, ann, bo) = busy_level()
    dee = early else sign_up("dee")
    _ = upload_run(dee, level, "RJ1 R59")
    expect places(level) == "1 ann 19, 1 dee 19, 3 cy 21, 4 bo 24"

    path = own_path(ann, level, "R60")
    expect path != own_path(dee, level, "RJ1 R59")
    for player in [ann, bo, dee] {
      reply = player.get("/levels/{level}/leader")
      expect reply.json_at("leader.place") == `{"rank":1,"player":"ann","frames":19}`
      expect reply.json_at("leader.path") == path
    }
  })
}

// Ann, Bo and Cy tie in that order, though they joined in the other. Returns the level, Ann and Bo.
fn tied_level() -> (Text, TestClient, TestClient) {
  (cy, bo, ann) = (sign_up("cy"), sign_up("bo"), sign_up("ann"))
  level = share_short(ann)
  for (player, presses) in [(bo, "RJ1 R59"), (cy, "R62"), (ann, "R63"), (ann, "R60")] {
    scenarios.wait(1s)
    _ = upload_run(player, level, presses)
  }

  (level, ann, bo)
}

test "players who tie are listed by when they first set that time" {
  with_server(() => {
    (level, _, _) = tied_level()
    expect places(level) == "1 ann 19, 1 bo 19, 1 cy 19"
    paged = pages(anonymous(), "/levels/{level}/ranking?limit=1")
    expect paged.map(page => json.decode<List<Place>>(page.json_at("places")))
      == ["ann", "bo", "cy"].map(player => List.filled(1, Place { rank: 1, player, frames: 19 }))

    dee = sign_up("dee")
    expect dee.get("/levels/{level}/leader").text_at("leader.place.player") == "ann"
    expect dee.get("/levels/{level}/standing").text_at("ghost.rival.player") == "cy"
  })
}

test "an edit keeps the order of a tie, and deleting a run gives up its place" {
  with_server(() => {
    (level, ann, bo) = tied_level()
    _ = ann.put("/levels/{level}", draft(stroll))
    wait_for_retries(level)
    expect places(level) == "1 ann 25, 1 bo 25, 1 cy 25"

    expect ann.delete(run_address(level, "R60")).status() == 204
    expect places(level) == "1 bo 25, 1 cy 25, 1 ann 25"
    reply = ann.get("/levels/{level}/leader")
    expect reply.text_at("leader.place.player") == "bo"
    expect reply.json_at("leader.path") == own_path(bo, level, "RJ1 R59")

    expect upload_run(ann, level, "R60").status() == 201
    expect places(level) == "1 bo 25, 1 cy 25, 1 ann 25"
  })
}
