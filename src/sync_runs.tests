import tasks
import server/scenarios { anonymous, power_loss, Reply, start, stored_rows, TestClient }
import ./layout { Layout }
import ./samples { recording_of, short, stroll }
import ./state { Level }
import ./sync_levels { Held }
import ./scenes {
  draft, pages, places, post_sync, run_in, share_several, share_short, sign_up, statuses,
  upload_run, with_server,
}

with scenarios

fn run_count(player: TestClient, level: Str) -> Int {
  player.get("/levels/{level}/runs?limit=200").int_at("runs.size")
}

// Whether a sync's run was refused in the same words as an upload.
fn is_refused_like(synced: Reply, index: Int, uploaded: Reply) -> Bool {
  synced.json_at("runs.{index}")
    == json.object()
      .put("status", uploaded.status())
      .put("error", uploaded.text_at("error"))
      .put("message", uploaded.text_at("message"))
      .finish()
}

test "a sync needs a player, and may be empty" {
  with_server(() => {
    expect anonymous().post("/sync", `{}`).status() == 401
    reply = sign_up("bo").post("/sync", `{}`)
    expect reply.status() == 200
      and reply.body == `{"runs":[],"picks":[],"missing":[],"levels":[],"more":false}`
  })
}

test "each run gets the status that it would have had alone, and sending it again saves nothing" {
  with_server(() => {
    (level, bo) = (share_short(sign_up("ann")), sign_up("bo").with_header("idempotency-key", "k"))
    evening = [
      run_in(level, "-5 R60", 24),
      run_in(level, "JR5"),
      run_in("nope", "R60"),
      run_in(level, "-5 R30 R30"),
      run_in(level, "-2 R60", 99),
    ]

    reply = post_sync(bo, evening)
    expect reply.status() == 200 and statuses(reply) == [201, 400, 404, 200, 201]
    expect reply.json_at("runs.0.run") == reply.json_at("runs.3.run")
    for (index, frames, matches) in [(0, 24, "true"), (3, 24, "null"), (4, 21, "false")] {
      expect reply.int_at("runs.{index}.run.frames") == frames
      expect reply.json_at("runs.{index}.claim_matches") == matches
      expect reply.json_at("runs.{index}.outdated") == "false"
    }

    stored = stored_rows()
    expect statuses(post_sync(bo, evening)) == [200, 400, 404, 200, 200]
    expect stored_rows() == stored and run_count(bo, level) == 2
    expect reply.json_at("runs.0.run") == upload_run(bo, level, "-5 R60").json_at("run")
  })
}

test "a run is refused in the words that an upload is, and for the same fault first" {
  with_server(() => {
    (level, bo) = (share_short(sign_up("ann")), sign_up("bo"))
    for (id, presses) in [(level, "JR5"), (level, ""), ("nope", "R60"), ("nope", "R18001")] {
      expect is_refused_like(post_sync(bo, [run_in(id, presses)]), 0, upload_run(bo, id, presses))
    }

    odd_ids = [run_in("", "R60"), run_in("x".repeat(40_000), "R60")]
    expect statuses(post_sync(bo, odd_ids)) == [404, 404]
  })
}

test "a run from another revision is saved with its present time, and its claim isn't judged" {
  with_server(() => {
    (ann, bo) = (sign_up("ann"), sign_up("bo"))
    level = share_short(ann)
    _ = ann.put("/levels/{level}", draft(stroll))
    reply = post_sync(bo, [
      run_in(level, "-2 R60", 21, revision: 1),
      run_in(level, "-1 R60", 26, revision: 2),
      run_in(level, "-1 R60", 26, revision: 3),
      run_in(level, "R5", 5),
    ])

    expect statuses(reply) == [201, 201, 200, 201]
    for index, (frames, outdated, matches) in [
      (27, true, "null"),
      (26, false, "true"),
      (26, true, "null"),
      (5, false, "false"),
    ] {
      expect reply.int_at("runs.{index}.run.frames") == frames
      expect reply.json_at("runs.{index}.outdated") == "{outdated}"
      expect reply.json_at("runs.{index}.claim_matches") == matches
    }
  })
}

test "a sync has at most 200 runs, and only its well-formed recordings count toward 180,000 frames" {
  with_server(() => {
    (level, bo) = (share_short(sign_up("ann")), sign_up("bo"))
    many = List.filled_by(201, i => run_in(level, "L{i + 1}"))
    longest = List.filled(10, run_in(level, "R18000"))
    expect post_sync(bo, many).status() == 400
    refused = post_sync(bo, longest + [run_in(level, "R1")])
    expect refused.status() == 400 and refused.contains("may have at most 180000 frames in all")
    expect post_sync(bo, [run_in("nope", "R1")] + longest).status() == 400
    expect run_count(bo, level) == 0

    expect statuses(post_sync(bo, longest + [run_in(level, "R18001")]))
      == [201] + List.filled(9, 200) + [400]
    expect statuses(post_sync(bo, many[..200])) == List.filled(200, 201)
  })
}

test "a run of the wrong shape stops the whole sync" {
  with_server(() => {
    (level, bo) = (share_short(sign_up("ann")), sign_up("bo"))
    for odd in [
      `{"level":"ID"}`,
      `{"recording":"R1"}`,
      `{"level":"ID","recording":1}`,
      `{"level":"ID","recording":"R1","revision":"1"}`,
      `null`,
    ] {
      body =
        `{"runs":[{"level":"ID","recording":"R60"},ODD]}`.replace("ODD", odd).replace("ID", level)
      expect bo.post("/sync", body).status() == 400
    }

    expect run_count(bo, level) == 0
  })
}

test "a run past 10,000 is refused, and a repeat still isn't" {
  set_time_limit(120s)
  with_server(() => {
    (ann, bo) = (sign_up("ann"), sign_up("bo"))
    [level, other] = share_several(ann, ["R60", "R60"]) else panic("there are two")
    own = share_short(bo)
    earlier = List.filled_by(9_998, i => run_in(other, "L{1 + i % 100} -{1 + i / 100}"))
    for runs in earlier.chunks(200) { expect statuses(post_sync(bo, runs)).all(it => it == 201) }

    last = ["-5 R60", "-2 R60", "-5 R60"].map(presses => run_in(level, presses))
    reply = post_sync(bo, last, [Held { id: level }])
    expect statuses(reply) == [201, 409, 200] and reply.int_at("levels.0.best.frames") == 24
    expect is_refused_like(reply, 1, upload_run(bo, level, "-2 R60"))
    expect statuses(post_sync(bo, [run_in("nope", "R1"), run_in(level, "")])) == [404, 400]

    // The same goes for the recording of a level that's sent again.
    expect bo.post("/levels", draft(short, "R61")).status() == 409
    expect bo.post("/levels", draft(short, "R60")).status() == 200 and run_count(bo, own) == 1

    kept = pages(bo, "/levels/{other}/runs?limit=200").sum(page => page.int_at("runs.size"))
    expect kept == 9_998 and run_count(bo, level) == 1
    expect places(level) == "1 ann 19, 2 bo 24"
  })
}

fn presses_with(holds: Int) -> Recording {
  text = List.filled_by(holds, i => if i % 2 == 0 { "L1" } else { "R1" }).join(" ")
  recording_of(text)
}

test "a run past 1,000,000 holds is refused, and a smaller one after it still fits" {
  var state = State {}
  for level in 0..100 {
    state.levels.insert("{level}", Level {
      author: "ann",
      title: "A",
      layout: Layout { rows: ["SG"] },
    })

    presses = presses_with(if level == 0 { 9_995 } else { 10_000 })
    _ = runs.add_run(edit state, ("{level}", "bo", presses.id()), presses, Moment.epoch())
  }

  for (player, holds, status) in [
    ("bo", 6, 409),
    ("bo", 2, 201),
    ("bo", 4, 409),
    ("bo", 3, 201),
    ("bo", 1, 409),
    ("bo", 2, 200),
    ("cy", 6, 201),
  ] {
    presses = presses_with(holds)
    sent = run_in("0", "{presses}")
    played = Played { sent, recording: presses }
    expect take_run(edit state, player, played, Moment.epoch()).status == status
  }

  expect state.runs.sum_by(it => it.player, "bo") == 1_000_000
}

test "a batch has as many runs as fit in 18,000 frames" {
  (recordings, size) = each<(List<Text>, Int)>(
    (["R18000", "R1"], 1),
    (["R1", "R18000", "R1"], 1),
    (["R17999", "R18001", "R1", "R1"], 3),
    (List.filled(200, "R90"), 200),
  )

  sent = recordings.map(presses => run_in("nope", presses))
  parsed = read_recordings(sent)
  waiting = with_recordings(sent, parsed)
  var state = State {}
  expect take_batch(edit state, "bo", waiting, Moment.epoch()).size == size
}

// These take two batches, and the second repeats a run from the first.
fn long_evening(level: Str) -> List<SentRun> {
  ["-5 R9000", "JR5", "-3 R60", "-2 R9000", "R18001", "-3 R60"].map(
    presses => run_in(level, presses)
  )
}

test "the same sync, sent several times at once, saves each run once" {
  with_server(() => {
    (level, bo) = (share_short(sign_up("ann")), sign_up("bo"))
    replies = simulate(only: [], () => tasks.map_index(3, _ => post_sync(bo, long_evening(level))))
    for index, expected in [
      [200, 200, 201],
      [400, 400, 400],
      [200, 200, 201],
      [200, 200, 201],
      [400, 400, 400],
      [200, 200, 200],
    ] {
      expect replies.map(reply => statuses(reply)[index]).sorted() == expected
    }

    power_loss()
    start([])
    expect run_count(bo, level) == 3 and places(level) == "1 ann 19, 2 bo 21"
  })
}

test "whatever fails, a sync's accepted runs are kept, and sending it again saves just the rest" {
  with_server(() => {
    (level, bo) = (share_short(sign_up("ann")), sign_up("bo"))
    first = simulate(() => post_sync(bo, long_evening(level)))
    kept = run_count(bo, level)
    if first.end is :status(200) {
      expect statuses(first) == [201, 400, 201, 201, 400, 200] and kept == 3
    }

    // A reply that says that nothing was saved has to be right.
    if first.end is :status(507) { expect kept == 0 }

    // The runs are saved in order, so those that were kept are the first.
    again = statuses(post_sync(bo, long_evening(level)))
    [a, b, c] =
      List.filled_by(3, i => if i < kept { 200 } else { 201 }) else panic("there are three")
    expect again == [a, 400, b, c, 400, 200]

    power_loss()
    start([])
    expect run_count(bo, level) == 3 and places(level) == "1 ann 19, 2 bo 21"
  })
}

test "a sync that fills the disk partway doesn't say that nothing was saved" {
  with_server(() => {
    (level, bo) = (share_short(sign_up("ann")), sign_up("bo"))
    reply = simulate(replay: "disk_full(write, 2)", () => post_sync(bo, long_evening(level)))
    expect reply.status() == 500 and run_count(bo, level) == 2
  })
}
