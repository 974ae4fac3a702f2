// These tests find every route by themselves.
import server/access_test { Customer }
import server/request_search
import server/scenarios { anonymous }
import server/two_worlds
import ./samples { stroll }
import ./scenes {
  choose, draft, log_in, post_sync, run_in, share, sign_up, upload_run, with_server,
}
import ./sync_levels { Held }

const ferry_level = """
  \{"title":"Ferry","recording":"R40","layout":\{"rows":["S...G","#####"],"platforms":[
    \{"column":0,"row":0,"to_column":2,"to_row":0,"width":1,"frames":60}]}}
  """

fn set_up_player(name: Str) -> Customer {
  (player, spare) = (sign_up(name), log_in(name))
  level = spare.post("/levels", ferry_level).text_at("id")
  expect player.post("/levels", ferry_level).status() == 200
  expect spare.post("/levels/{level}/runs", `{"recording":"R3"}`).status() == 201
  expect player.post("/levels/{level}/runs", `{"recording":"R30","claimed_frames":25}`).status()
    == 201
  watched = Held {
    id: level,
    revision: 1,
    layout_tag: "old",
    tag: "a tag",
    leader: true,
    leader_tag: "another",
  }

  held = [watched, Held { id: "nope" }]
  expect post_sync(player, [run_in(level, "R31", 25, 1)], held).int_at("runs.0.status") == 201
  expect spare.put("/levels/{level}", ferry_level.replace("60", "30")).status() == 200
  curator = log_in("curator")
  expect choose(curator, "2027-03-01", [level]).status() == 200

  Customer {
    people: [player],
    leavers: [(spare, spare.new_request("POST", "/logout", ""))],
    staff: [curator],
    staff_only: ["PUT /weeks/:date"],
  }
}

// Anyone may play anyone's level, and see its ranking, ghosts and leader. The last two tests here
// check that those replies say nothing of a player's buttons.
const open_to_all: [access_test.Exception] = [
  :shared_input("POST /levels/:id/runs", "id"),
  :shared_input("GET /levels/:id/runs", "id"),
  :shared("GET /weeks/*"),
  :shared("GET /levels"),
  :shared("GET /levels/:id"),
  :shared("GET /levels/:id/ranking"),
  :shared("GET /levels/:id/standing"),
  :shared("GET /levels/:id/leader"),
  :shared_reply("POST /levels/:id/runs"),
  :shared("POST /sync"),
]

test "no player can change another's data, or see what's private to them" with scenarios {
  set_time_limit(5m)
  access_test.run(with_server, set_up_player, open_to_all)
}

test "no sequence of requests breaks a rule" (seed: request_search.Seed) with scenarios {
  request_search.run(with_server, seed, set_up_player)
}

// These make the same path in `stroll`. They differ before the goal and after it, and in length.
const plain_presses = "-3 R25"
const odd_presses = "LR1 -1 LR1 R40 LJ7"

test "nobody can tell which buttons made a rival's path" with scenarios {
  set_time_limit(5m)
  two_worlds.run(with_server, worlds => {
    (ann, bo, cy) = (sign_up("ann"), sign_up("bo"), sign_up("cy"))
    level = ann.post("/levels", draft(stroll, "-9 R99")).text_at("id")
    run = worlds
      .secretly_either(
        owner: bo,
        outsiders: [ann, cy, log_in("curator"), anonymous()],
        () => upload_run(bo, level, plain_presses),
        () => upload_run(bo, level, odd_presses),
      )
      .text_at("run.id")

    // Bo is the ghost of a player who's slower, and a right guess isn't told from a wrong one.
    expect upload_run(cy, level, "-5 R99").text_at("ghost.rival.player") == "bo"
    expect ann.get("/levels/{level}/standing").text_at("ghost.rival.player") == "cy"
    expect cy.get("/levels/{level}/standing").text_at("ghost.rival.player") == "bo"
    expect post_sync(cy, [], [Held { id: level }]).text_at("levels.0.ghost.rival.player") == "bo"
    expect ann.get("/levels/{level}/leader").text_at("leader.place.player") == "bo"
    watched = post_sync(ann, [], [Held { id: level, leader: true }])
    expect watched.text_at("levels.0.leader.place.player") == "bo"
    expect upload_run(ann, level, plain_presses).status() == 201
    worlds.also_get(["/levels/{level}/runs/{run}", "/levels/{level}/ranking?limit=1"])
  })
}

test "nobody can tell which buttons an author sent with their level" with scenarios {
  set_time_limit(5m)
  two_worlds.run(with_server, worlds => {
    (ann, bo, curator) = (sign_up("ann"), sign_up("bo"), log_in("curator"))
    level = worlds
      .secretly_either(
        owner: ann,
        outsiders: [bo, curator, anonymous()],
        () => ann.post("/levels", draft(stroll, plain_presses)),
        () => ann.post("/levels", draft(stroll, odd_presses)),
      )
      .text_at("id")

    // Bo hasn't finished, so he chases the slowest record.
    expect upload_run(bo, level, "R3").text_at("ghost.rival.player") == "ann"
    expect choose(curator, "2027-03-01", [level]).status() == 200
    expect post_sync(bo, []).text_at("levels.0.ghost.rival.player") == "ann"
  })
}
