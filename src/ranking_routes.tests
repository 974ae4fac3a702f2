import tasks
import server/scenarios { anonymous }
import ./scenes { pages, places, share, sign_up, stroll, sync, with_server }

with scenarios

// A recording that finishes the stroll in this many frames, which is at least 26.
fn taking(frames: Int) -> Text { "-{frames - 25} R99" }

test "each player is ranked by their best finished run, and ties share a rank" {
  with_server(() => {
    (ann, bo, cy, di) = (sign_up("ann"), sign_up("bo"), sign_up("cy"), sign_up("di"))
    level = share(ann, stroll)
    for frames in [50, 30, 40] { _ = sync(ann, level, taking(frames)) }
    _ = sync(bo, level, "R3")
    _ = sync(cy, level, taking(45))
    expect places(level) == "1 ann 30, 2 cy 45"

    expect sync(di, level, taking(30)).int_at("best.rank") == 1
    expect sync(cy, level, taking(60)).json_at("best") == `{"rank":3,"player":"cy","frames":45}`

    first = anonymous().get("/levels/{level}/ranking?limit=1")
    rest = anonymous().get("/levels/{level}/ranking?from={first.text_at("next")}")
    expect rest.int_at("places.0.rank") == 1 and rest.int_at("places.1.rank") == 3
    expect anonymous().get("/levels/missing/ranking").status() == 404
  })
}

test "`next` leads through every record once, fastest first, even where a page ends in a tie" {
  with_server(() => {
    level = share(sign_up("ann"), stroll)
    expected = [
      (1, "fay", 28),
      (2, "bo", 30),
      (2, "di", 30),
      (2, "ed", 30),
      (5, "cy", 45),
      (6, "al", 300),
    ]
    for (_, name, frames) in reverse expected { _ = sync(sign_up(name), level, taking(frames)) }

    for limit in 1..=6 {
      shown = pages(anonymous(), "/levels/{level}/ranking?limit={limit}")
        .flat_map(page => json.decode<List<Place>>(page.json_at("places")))
      expect shown.map(one => one.frames).is_sorted()
      expect shown.sorted_by(one => (one.rank, one.player[..]))
        == expected.map(((rank, player, frames)) => Place { rank, player, frames })
    }
  })
}

test "the ghost is the closest faster rival's path, without their buttons" {
  with_server(() => {
    (ann, bo, cy) = (sign_up("ann"), sign_up("bo"), sign_up("cy"))
    level = share(ann, stroll)
    expect sync(ann, level, taking(30)).json_at("ghost") == "null"
    run = sync(bo, level, taking(40)).text_at("run.id")

    // Cy hasn't finished yet, so she chases the slowest.
    expect sync(cy, level, "R3").text_at("ghost.rival.player") == "bo"

    behind = sync(cy, level, taking(41))
    expect behind.json_at("ghost.rival") == `{"rank":2,"player":"bo","frames":40}`
    expect behind.json_at("ghost.path") == bo.get("/levels/{level}/runs/{run}").json_at("path")
    expect not behind.contains(taking(40)) and not behind.contains(run)

    // A tie isn't faster, and a slow run doesn't bring back a ghost that she has caught.
    expect sync(cy, level, taking(40)).text_at("ghost.rival.player") == "ann"
    expect sync(cy, level, taking(90)).text_at("ghost.rival.player") == "ann"
    expect sync(cy, level, taking(29)).json_at("ghost") == "null"
    expect ann.get("/levels/{level}/standing").text_at("ghost.rival.player") == "cy"
  })
}

test "runs that arrive together are all ranked" {
  with_server(() => {
    players = [sign_up("ann"), sign_up("bo")]
    level = share(players[0], stroll)
    _ = simulate(
      only: [],
      () => tasks.map_index(4, i => sync(players[i % 2], level, taking(40 - i))),
    )
    expect places(level) == "1 bo 37, 2 ann 38"
  })
}
