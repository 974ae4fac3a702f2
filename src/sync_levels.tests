import server/scenarios { anonymous, kill, move_clock, Reply, start, TestClient }
import ./samples { short, stroll }
import ./scenes {
  busy_level, choose, draft, level_ids, log_in, post_sync, run_address, run_in, share,
  share_several, share_short, sign_up, statuses, upload_run, wait_for_retries, with_server,
}

with scenarios

fn ids_at(reply: Reply, field: Str) -> List<Text> { json.decode<List<Text>>(reply.json_at(field)) }

test "an entry has the fields of a level and a standing, after the sync's runs" {
  with_server(() => {
    (level, bo) = (share_short(sign_up("ann")), sign_up("bo"))
    runs = [run_in(level, "-5 R60"), run_in(level, "-2 R60")]
    reply = post_sync(bo, runs, [Held { id: "nope" }, Held { id: level }])
    expect ids_at(reply, "missing") == ["nope"] and level_ids(reply) == [level]
    expect reply.int_at("levels.0.revision") == 1
    expect reply.json_at("levels.0.best") == `{"rank":2,"player":"bo","frames":21}`
    expect reply.json_at("levels.0.ghost.rival") == `{"rank":1,"player":"ann","frames":19}`
    expect reply.int_at("levels.0.ghost.path.size") == 20
    expect reply.json_at("levels.0.ghost.path.0") == "[32,32]"
    expect reply.json_at("levels.0.ghost.path.19") == "[612,32]"

    tag = reply.text_at("levels.0.ghost.tag")
    expect 1 <= tag.size <= 64
    details = bo.get("/levels/{level}").body.trim_suffix("}")
    fresh = bo.get("/levels/{level}/standing").body.trim_prefix(`{"revision":1`).trim_suffix("}}")

    // Handhelds keep this, so a release that changed it would make their runs outdated.
    layout_tag = `"layout_tag":"e32c56b3f04753536d9f918f37c5eab2"`
    expect reply.json_at("levels.0") == "{details},{layout_tag}{fresh},\"tag\":\"{tag}\"}}"
  })
}

// Bo takes 24 frames in Ann's short level. Returns what he holds after that sync.
fn start_chasing(bo: TestClient, level: Str) -> Held {
  reply = post_sync(bo, [run_in(level, "-5 R60")], [Held { id: level }])
  Held { id: level, revision: 1, tag: reply.text_at("levels.0.ghost.tag") }
}

test "a layout and a path aren't sent again until they change, even across a restart" {
  with_server(() => {
    (level, bo, cy) = (share_short(sign_up("ann")), sign_up("bo"), sign_up("cy"))
    held = start_chasing(bo, level)
    same = post_sync(bo, [], [held])
    expect same.json_at("levels.0.layout") == "null"
    expect same.json_at("levels.0.ghost.path") == "null"
    expect same.text_at("levels.0.ghost.tag") == held.tag
    expect same.json_at("levels.0.ghost.rival") == `{"rank":1,"player":"ann","frames":19}`

    kill()
    start([])
    expect post_sync(bo, [], [held]).body == same.body
    _ = upload_run(cy, level, "L9")
    expect post_sync(bo, [], [held]).body == same.body

    _ = upload_run(cy, level, "-2 R60")
    passed = post_sync(bo, [], [held])
    expect passed.json_at("levels.0.layout") == "null" and passed.int_at("levels.0.best.rank") == 3
    expect passed.json_at("levels.0.ghost.rival") == `{"rank":2,"player":"cy","frames":21}`
    expect passed.text_at("levels.0.ghost.tag") != held.tag
    expect passed.int_at("levels.0.ghost.path.size") == 22
  })
}

test "any other tag or revision just doesn't match" {
  with_server(() => {
    (level, bo) = (share_short(sign_up("ann")), sign_up("bo"))
    whole = post_sync(bo, [], [Held { id: level }])
    for (revision, tag) in [(0, ""), (2, "é\n"), (-1, "x".repeat(1_000))] {
      expect post_sync(bo, [], [Held { id: level, revision, tag }]).body == whole.body
    }
  })
}

test "a rival's other run with the same time has another tag, even if one sync saved both" {
  with_server(() => {
    (ann, bo) = (sign_up("ann"), sign_up("bo"))
    level = share_short(ann, if each(true, false) { "R60" } else { "L1" })
    saved = post_sync(ann, [run_in(level, "R60"), run_in(level, "RJ1 R59")])
    [old_run, new_run] = [0, 1].map(i => {
      "/levels/{level}/runs/{saved.text_at("runs.{i}.run.id")}"
    }) else panic("there are two")

    held = start_chasing(bo, level)
    expect ann.delete(old_run).status() == 204
    reply = post_sync(bo, [], [held])
    expect reply.json_at("levels.0.ghost.rival") == `{"rank":1,"player":"ann","frames":19}`
    expect reply.text_at("levels.0.ghost.tag") != held.tag
    expect reply.json_at("levels.0.ghost.path") == ann.get(new_run).json_at("path")
  })
}

test "after an edit, a sync has the new layout and ghost" {
  with_server(() => {
    (ann, bo) = (sign_up("ann"), sign_up("bo"))
    level = share_short(ann)
    held = start_chasing(bo, level)
    _ = ann.put("/levels/{level}", draft(stroll))
    wait_for_retries(level)

    runs = [run_in(level, "-2 R60", 21, revision: 1), run_in(level, "-1 R60", 26, revision: 2)]
    reply = post_sync(bo, runs, [held])
    expect statuses(reply) == [201, 201] and reply.int_at("levels.0.revision") == 2
    expect reply.json_at("levels.0.layout.rows") == `["S...G","#####"]`
    expect reply.json_at("levels.0.best") == `{"rank":2,"player":"bo","frames":26}`
    expect reply.json_at("levels.0.ghost.rival") == `{"rank":1,"player":"ann","frames":25}`
    expect reply.int_at("levels.0.ghost.path.size") == 26
  })
}

test "this week's listed picks come after the levels that were sent" {
  with_server(() => {
    (ann, bo) = (sign_up("ann"), sign_up("bo"))
    [a, b, c] = share_several(ann, ["R60", "R60", "R60"]) else panic("there are three")
    _ = choose(log_in("curator"), "2027-03-01", [a, b, c])
    _ = ann.delete(run_address(b, "R60"))

    bos = post_sync(bo, [], [Held { id: c, revision: 1 }])
    expect ids_at(bos, "picks") == [a, c] and level_ids(bos) == [c, a]
    expect bos.json_at("levels.0.layout") == "null"
    expect bos.json_at("levels.1.layout") == bo.get("/levels/{a}").json_at("layout")

    unlisted = post_sync(bo, [], [Held { id: "z" }, Held { id: b }, Held { id: "" }])
    expect level_ids(unlisted) == [b, a, c] and unlisted.json_at("levels.0.listed") == "false"
    expect ids_at(unlisted, "missing") == ["z", ""]

    anns = post_sync(ann, [run_in(b, "R60")])
    expect ids_at(anns, "picks") == [a, b, c] and level_ids(anns) == [a, b, c]
    for i in 0..3 {
      expect anns.json_at("levels.{i}.listed") == "true"
        and anns.int_at("levels.{i}.best.rank") == 1
      expect anns.json_at("levels.{i}.ghost") == "null"
    }

    move_clock(24h * 6 + 14h)
    expect ids_at(post_sync(bo, []), "picks") == [a, b, c]
    move_clock(1h)
    expect ids_at(post_sync(bo, []), "picks").is_empty()
  })
}

test "a sync has at most 100 levels, all different, or it saves nothing" {
  with_server(() => {
    (level, bo) = (share_short(sign_up("ann")), sign_up("bo"))
    (runs, many) = ([run_in(level, "R60")], List.filled_by(101, i => Held { id: "{i}" }))
    expect post_sync(bo, runs, many).status() == 400
    expect post_sync(bo, runs, [Held { id: level }, Held { id: level, revision: 1 }]).status()
      == 400
    expect bo.post("/sync", `{"levels":[{"revision":1}]}`).status() == 400

    reply = post_sync(bo, runs, many[..99] + [Held { id: "x".repeat(40_000) }])
    expect statuses(reply) == [201] and reply.int_at("missing.size") == 100
  })
}

// The size of the path of each entry's ghost or leader, or 0 if it's null.
fn path_sizes(reply: Reply, of: Str = "ghost") -> List<Int> {
  List.filled_by(reply.int_at("levels.size"), i => {
    path = "levels.{i}.{of}.path"
    if reply.json_at(path) == "null" { 0 } else { reply.int_at("{path}.size") }
  })
}

fn by_id(ids: [Text]) -> List<Held> { ids.map(id => Held { id }) }

test "a path that doesn't fit is held back for the next sync, and later ones are still sent" {
  with_server(() => {
    (ann, bo) = (sign_up("ann"), sign_up("bo"))
    levels = share_several(ann, ["-17981 R19", "-17981 R19", "-17981 R19", "R60"])
    first = post_sync(bo, [], by_id(levels))
    expect path_sizes(first) == [18_001, 18_001, 0, 20] and first.json_at("more") == "true"
    expect first.json_at("levels.2.layout") != "null"
    expect first.json_at("levels.2.ghost")
      == `{"rival":{"rank":1,"player":"ann","frames":18000},"path":null,"tag":null}`

    held = List.filled_by(4, i => {
      Held { id: levels[i], tag: json.decode<Text?>(first.json_at("levels.{i}.ghost.tag")) }
    })

    second = post_sync(bo, [], held)
    expect path_sizes(second) == [0, 0, 18_001, 0] and second.json_at("more") == "false"
  })
}

test "a reply may have exactly 50,000 points, counting those of its picks" {
  with_server(() => {
    (ann, bo) = (sign_up("ann"), sign_up("bo"))
    full = share_several(ann, ["-17981 R19", "-17981 R19", "-13978 R19"])
    small = share_short(ann)
    exact = post_sync(bo, [], by_id(full))
    expect path_sizes(exact) == [18_001, 18_001, 13_998] and exact.json_at("more") == "false"
    over = post_sync(bo, [], by_id(full + [small]))
    expect path_sizes(over) == [18_001, 18_001, 13_998, 0] and over.json_at("more") == "true"

    _ = choose(log_in("curator"), "2027-03-01", [small])
    picked = post_sync(bo, [], by_id(full))
    expect picked.json_at("levels") == over.json_at("levels") and picked.json_at("more") == "true"

    // A path that the handheld has needs no room.
    tag = post_sync(bo, []).text_at("levels.0.ghost.tag")
    known = post_sync(bo, [], by_id(full) + [Held { id: small, tag }])
    expect known.text_at("levels.3.ghost.tag") == tag and known.json_at("more") == "false"
  })
}

fn watching(id: Str, leader_tag: Text? = none) -> Held { Held { id, leader: true, leader_tag } }

fn watch(player: TestClient, id: Str, leader_tag: Text? = none) -> Reply {
  post_sync(player, [], [watching(id, leader_tag)])
}

const ann_leads = `{"rank":1,"player":"ann","frames":19}`

test "a leader's path isn't sent again while the handheld has it, even across a restart" {
  with_server(() => {
    (level, _, bo) = busy_level()
    first = watch(bo, level)
    expect first.text_at("levels.0.ghost.rival.player") == "cy" and path_sizes(first) == [22]
    expect first.json_at("levels.0.leader.place") == ann_leads
    expect path_sizes(first, "leader") == [20]

    tag = first.text_at("levels.0.leader.tag")
    fresh = bo.get("/levels/{level}/leader").json_at("leader").trim_suffix("}")
    expect first.json_at("levels.0.leader") == "{fresh},\"tag\":\"{tag}\"}"

    same = watch(bo, level, tag)
    expect same.json_at("levels.0.leader")
      == "\{\"place\":{ann_leads},\"path\":null,\"tag\":\"{tag}\"}"
    expect same.json_at("levels.0.ghost") == first.json_at("levels.0.ghost")
    expect same.json_at("more") == "false"

    kill()
    start([])
    expect watch(bo, level, tag).body == same.body

    // Each tag only stands for its own path.
    swapped = Held { ..watching(level, first.text_at("levels.0.ghost.tag")), tag }
    expect post_sync(bo, [], [swapped]).body == first.body
  })
}

test "another player with the same path has the same tag, so it isn't sent again" {
  with_server(() => {
    (level, bo) = (share_short(sign_up("ann"), "-3 R60"), sign_up("bo"))
    first = watch(bo, level)

    // Handhelds keep this, so a release that changed it would send them every path again.
    tag = "2952ce48ded91f7008d7922530f09a45"
    expect first.text_at("levels.0.ghost.tag") == tag
    expect first.text_at("levels.0.leader.tag") == tag

    _ = upload_run(sign_up("cy"), level, "LR3 R60")
    reply = post_sync(bo, [], [Held { ..watching(level, tag), tag }])
    known = "\"path\":null,\"tag\":\"{tag}\"}"
    expect reply.json_at("levels.0.ghost")
      == `{"rival":{"rank":1,"player":"cy","frames":22},` + known
    expect reply.json_at("levels.0.leader")
      == `{"place":{"rank":1,"player":"ann","frames":22},` + known
  })
}

test "only an entry that asked for the leader has that field" {
  with_server(() => {
    (level, ann, bo) = busy_level()
    tag = watch(bo, level).text_at("levels.0.leader.tag")
    plain = bo.post("/sync", "\{\"levels\":[\{\"id\":\"{level}\"}]}")
    expect path_sizes(plain) == [22] and not plain.body.contains("leader")
    for fields in [`"leader":false,`, ""] {
      body = "\{\"levels\":[\{{fields}\"leader_tag\":\"{tag}\",\"id\":\"{level}\"}]}"
      expect bo.post("/sync", body).body == plain.body
    }

    picks = [level, share(ann, short, "R60", "Another")]
    _ = choose(log_in("curator"), "2027-03-01", picks)
    picked = post_sync(bo, [], [watching("nope"), watching(level)])
    expect level_ids(picked) == picks and ids_at(picked, "missing") == ["nope"]
    expect picked.json_at("levels.0.leader.place") == ann_leads
    expect not picked.json_at("levels.1").contains("leader")
  })
}

test "a sync's leader is null until someone finishes" {
  with_server(() => {
    (level, bo) = (share(sign_up("ann"), short), sign_up("bo"))
    _ = upload_run(bo, level, "L9")
    reply = watch(bo, level)
    expect reply.json_at("levels.0.leader") == "null" and reply.json_at("more") == "false"
  })
}

test "a new leader is sent in full, even if they're the ghost too" {
  with_server(() => {
    (level, ann, bo) = busy_level()
    tag = watch(bo, level).text_at("levels.0.leader.tag")
    _ = ann.delete(run_address(level, "R60"))
    reply = watch(bo, level, tag)
    expect reply.json_at("levels.0.leader.place") == `{"rank":1,"player":"cy","frames":21}`
    expect reply.text_at("levels.0.leader.tag") != tag and path_sizes(reply, "leader") == [22]
    expect reply.text_at("levels.0.ghost.rival.player") == "cy" and path_sizes(reply) == [22]
  })
}

test "after an edit, a sync has the leader's new path" {
  with_server(() => {
    (level, ann, bo) = busy_level()
    tag = watch(bo, level).text_at("levels.0.leader.tag")
    _ = ann.put("/levels/{level}", draft(stroll))
    wait_for_retries(level)
    reply = watch(bo, level, tag)
    expect reply.int_at("levels.0.revision") == 2
    expect reply.json_at("levels.0.leader.place") == `{"rank":1,"player":"ann","frames":25}`
    expect path_sizes(reply, "leader") == [26]
    expect reply.json_at("levels.0.leader.path.25") == "[852,32]"
  })
}

test "a sync's own run can take the lead, unless the sync has the wrong shape" {
  with_server(() => {
    (level, bo) = (share_short(sign_up("ann"), "-5 R60"), sign_up("bo"))
    runs = [run_in(level, "R60")]
    body = json.object().put("runs", runs).put("levels", [watching(level)]).finish()
    for wrong in [`"leader":"yes"`, `"leader":null`, `"leader":false,"leader_tag":5`] {
      expect bo.post("/sync", body.replace(`"leader":true`, wrong)).status() == 400
    }

    expect bo.get("/levels/{level}/runs").int_at("runs.size") == 0
    reply = bo.post("/sync", body)
    expect statuses(reply) == [201] and reply.json_at("levels.0.ghost") == "null"
    expect reply.json_at("levels.0.leader.place") == `{"rank":1,"player":"bo","frames":19}`
    expect path_sizes(reply, "leader") == [20]
  })
}

test "leaders count toward the 50,000 points, each after its level's ghost" {
  with_server(() => {
    (ann, bo) = (sign_up("ann"), sign_up("bo"))
    levels = share_several(ann, ["-17981 R19", "-13978 R19", "R60"])
    asked = levels.map(id => watching(id))
    exact = post_sync(bo, [], [asked[0], Held { id: levels[1] }])
    expect path_sizes(exact) == [18_001, 13_998] and exact.json_at("more") == "false"
    expect exact.int_at("levels.0.leader.path.size") == 18_001

    full = post_sync(bo, [], asked)
    expect path_sizes(full) == [18_001, 13_998, 0] and path_sizes(full, "leader") == [18_001, 0, 0]

    // Only a leader is held back here, and a later one that fits is still sent.
    first = post_sync(bo, [], [asked[1], asked[0], asked[2]])
    expect path_sizes(first) == [13_998, 18_001, 20]
    expect path_sizes(first, "leader") == [13_998, 0, 20] and first.json_at("more") == "true"
    expect first.json_at("levels.1.leader")
      == `{"place":{"rank":1,"player":"ann","frames":18000},"path":null,"tag":null}`

    // A leader that the handheld has needs no room.
    known = watching(levels[1], first.text_at("levels.0.leader.tag"))
    second = post_sync(bo, [], [asked[0], known])
    expect path_sizes(second) == [18_001, 13_998] and path_sizes(second, "leader") == [18_001, 0]
    expect second.text_at("levels.1.leader.tag") == known.leader_tag
    expect second.json_at("more") == "false"
  })
}
