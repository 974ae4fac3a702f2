import tasks
import server/scenarios { anonymous, kill, start }
import ./layout { Platform }
import ./samples { short, stroll }
import ./scenes {
  draft, level_ids, listed, pages, places, present_tag, share, sign_up, upload_run, with_server,
}

test "a level is saved once for each idempotency key, and survives a crash" with scenarios {
  with_server(() => {
    ann = sign_up("ann").with_header("idempotency-key", "k")
    for _ in 0..2 { expect ann.post("/levels", draft(stroll)).status() == 201 }

    kill()
    start([])
    expect ann.get("/me/levels").int_at("levels.size") == 1
  })
}

test "a level needs an author and a playable layout" with scenarios {
  with_server(() => {
    expect anonymous().post("/levels", draft(stroll)).status() == 401
    refused = sign_up("ann").post("/levels", draft(["S..", "###"]))
    expect refused.status() == 400 and refused.contains("must have a goal")
  })
}

test "a level is listed only once its author's own recording reaches the goal" with scenarios {
  with_server(() => {
    (ann, bo) = (sign_up("ann"), sign_up("bo"))
    level = share(ann, stroll)
    expect upload_run(bo, level, "R30").text_at("run.ending") == "finished"
    expect upload_run(ann, level, "R24").text_at("run.ending") == "out_of_presses"
    expect listed().is_empty()
    expect level_ids(ann.get("/me/levels")) == [level]
      and level_ids(bo.get("/me/levels")).is_empty()

    _ = upload_run(ann, level, "R25")
    expect listed() == [level]
  })
}

test "a level can come with its author's recording, and the newest is listed first" with scenarios {
  with_server(() => {
    ann = sign_up("ann")
    replies = ["R30", "L30", "R40"].map(
      presses => ann.post("/levels", draft(stroll, presses, title: presses))
    )
    expect replies.map(reply => reply.json_at("listed")) == ["true", "false", "true"]
    expect listed() == [replies[2].text_at("id"), replies[0].text_at("id")]
    expect places(replies[0].text_at("id")) == "1 ann 25"
  })
}

test "anyone who has a level's id can fetch it" with scenarios {
  with_server(() => {
    fetched = anonymous().get("/levels/{share(sign_up("ann"), stroll)}")
    expect fetched.text_at("author") == "ann" and fetched.json_at("listed") == "false"
    expect fetched.json_at("layout") == `{"rows":["S...G","#####"],"platforms":[]}`
    expect anonymous().get("/levels/missing").status() == 404
  })
}

test "a title has 1 to 80 characters, however many bytes they take" with scenarios {
  with_server(() => {
    ann = sign_up("ann")
    level = "/levels/{share(ann, stroll)}"
    for title in ["a", "é".repeat(80)] {
      expect ann.post("/levels", draft(stroll, title: title)).text_at("title") == title
    }

    for title in ["", "a".repeat(81)] {
      body = draft(stroll, title: title)
      for refused in [ann.post("/levels", body), ann.put(level, body)] {
        expect refused.status() == 400 and refused.contains("1 to 80 characters")
      }
    }

    expect ann.get(level).text_at("title") == "A level"
    expect ann.get("/me/levels").int_at("levels.size") == 3
  })
}

test "a title can't be blank or have a control character" with scenarios {
  with_server(() => {
    ann = sign_up("ann")
    level = "/levels/{share(ann, stroll)}"
    before = scenarios.stored_rows()

    blanks = ["   ", "\u{a0}\u{3000}"]
    controls = ["a\u{0}b", "a\nb", "a\tb", "a\u{7f}", "a\u{9b}", "\u{1b}[2Jhi"]
    for title in blanks[..] + controls {
      body = draft(short, "R60", title: title)
      for refused in [ann.post("/levels", body), ann.put(level, body)] {
        expect refused.status() == 400 and refused.text_at("field") == "title"
      }
    }

    expect scenarios.stored_rows() == before
  })
}

test "any other title is kept exactly as it's sent" with scenarios {
  with_server(() => {
    ann = sign_up("ann")
    edited = share(ann, stroll)

    // A zero-width space isn't white space to Unicode, and a line separator isn't a control.
    for title in [" Up ", "Café 跳 🐸", "e\u{301}", "\u{200b}", "a\u{2028}b"] {
      (added, body) = (share(ann, stroll, title: title), draft(stroll, title: title))
      expect ann.put("/levels/{edited}", body).text_at("title") == title
      for level in [added, edited] { expect ann.get("/levels/{level}").text_at("title") == title }
    }
  })
}

test "`next` leads through each level once, newest first" with scenarios {
  with_server(() => {
    (ann, bo) = (sign_up("ann"), sign_up("bo"))
    uploads = [(ann, "R99"), (ann, "L99"), (bo, "R99"), (ann, "R99"), (bo, "L99"), (ann, "R99")]
    [a, unlisted, b, c, _, d] = List.filled_by(uploads.size, i => {
      (author, presses) = uploads[i]
      share(author, stroll, presses, "Level {i}")
    }) else panic("there are six")

    expect pages(anonymous(), "/levels?limit=3").map(level_ids) == [[d, c, b], [a]]
    expect pages(anonymous(), "/levels?limit=2").map(level_ids) == [[d, c], [b, a]]
    expect pages(ann, "/me/levels?limit=3").map(level_ids) == [[d, c, unlisted], [a]]

    // A level that's shared in between doesn't push another onto the next page too.
    next = anonymous().get("/levels?limit=2").text_at("next")
    _ = bo.post("/levels", draft(stroll, "R99"))
    expect level_ids(anonymous().get("/levels?from={next}")) == [b, a]
  })
}

const gap: [Str] = ["S...G....", "........."]
const ferry = Platform { column: 0, row: 1, to_column: 8, to_row: 1, width: 1, frames: 8 }

fn is_refused_as_too_fast(reply: scenarios.Reply, platform: Int) -> Bool {
  reply.status() == 400
    and reply.text_at("field") == "layout.platforms[{platform}]"
    and reply.text_at("message").contains("too fast")
}

test "a platform goes at most one column a frame, in either direction" with scenarios {
  with_server(() => {
    ann = sign_up("ann")
    returning = Platform { ..ferry, column: 8, to_column: 0 }
    for trip in [ferry, returning] {
      for frames in [1, 3, 7] {
        body = draft(gap, "-60", [Platform { ..trip, frames }])
        expect is_refused_as_too_fast(ann.post("/levels", body), 0)
      }
    }

    expect level_ids(ann.get("/me/levels")).is_empty()
    expect ann.post("/levels", draft(gap, platforms: [returning])).status() == 201
    accepted = ann.post("/levels", draft(gap, "-60", [ferry]))
    expect accepted.status() == 201 and places(accepted.text_at("id")) == "1 ann 4"
  })
}

test "a platform goes at most one row a frame, in either direction" with scenarios {
  with_server(() => {
    ann = sign_up("ann")
    shaft: [Str] = ["S", ".", ".", ".", "G", "."]
    sinking = Platform { column: 0, row: 1, to_column: 0, to_row: 5, width: 1, frames: 4 }
    rising = Platform { ..sinking, row: 5, to_row: 1 }
    for trip in [sinking, rising] {
      body = draft(shaft, platforms: [Platform { ..trip, frames: 3 }])
      expect is_refused_as_too_fast(ann.post("/levels", body), 0)
    }

    expect ann.post("/levels", draft(shaft, platforms: [rising])).status() == 201
    accepted = ann.post("/levels", draft(shaft, platforms: [sinking]))
    expect accepted.status() == 201

    level = accepted.text_at("id")
    report = upload_run(ann, level, "-60")
    expect report.text_at("run.ending") == "finished" and report.int_at("run.frames") == 4
    expect ann.get("/levels/{level}/runs/{report.text_at("run.id")}").json_at("path")
      == "[[32,32],[32,288],[32,544],[32,800],[32,1056]]"
  })
}

test "the speed limit is for each axis and each platform by itself" with scenarios {
  with_server(() => {
    ann = sign_up("ann")
    square: List<Str> = List.filled_by(9, row => if row == 0 { "S.......G" } else { "........." })
    diagonal = Platform { column: 0, row: 0, to_column: 8, to_row: 8, width: 1, frames: 8 }
    still = Platform { ..diagonal, to_column: 0, to_row: 0, frames: 1 }
    for platform in [diagonal, still] {
      expect ann.post("/levels", draft(square, platforms: [platform])).status() == 201
    }

    body = draft(square, platforms: [diagonal, Platform { ..diagonal, frames: 7 }])
    expect is_refused_as_too_fast(ann.post("/levels", body), 1)
  })
}

test "an edit with a platform that's too fast changes nothing" with scenarios {
  with_server(() => {
    ann = sign_up("ann")
    level = share(ann, short, "R60")
    before = scenarios.stored_rows()

    body = draft(short, "-1 R60", [Platform { ..ferry, to_column: 3, frames: 2 }], "A new title")
    expect is_refused_as_too_fast(ann.put("/levels/{level}", body), 0)

    fetched = ann.get("/levels/{level}")
    expect fetched.text_at("title") == "A level" and fetched.int_at("revision") == 1
    expect ann.get("/levels/{level}/runs").int_at("runs.size") == 1
    expect places(level) == "1 ann 19" and listed() == [level]
    expect scenarios.stored_rows() == before
  })
}

test "a level that's sent again is the same level, and takes its recording" with scenarios {
  with_server(() => {
    ann = sign_up("ann")
    level = share(ann, short, title: "Hop")
    expect listed().is_empty()
    kill()
    start([])

    hop = draft(short, "R60", title: "Hop")
    for _ in 0..2 {
      again = ann.post("/levels", hop)
      expect again.status() == 200 and again.text_at("id") == level
      expect again.json_at("listed") == "true" and again.int_at("revision") == 1
    }

    expect level_ids(ann.get("/me/levels")) == [level]
    expect ann.get("/levels/{level}/runs").int_at("runs.size") == 1
    expect sign_up("bo").post("/levels", hop).status() == 201
    expect ann.post("/levels", draft(short, "R60", title: "hop")).status() == 201

    _ = ann.put("/levels/{level}", draft(stroll, title: "Hop"))
    expect share(ann, short, "R60", "Hop") != level
  })
}

test "a new title makes another level, and a new platform another layout too" with scenarios {
  with_server(() => {
    ann = sign_up("ann")
    level = share(ann, short, "R60", "Hop")
    spelled_out =
      `{"title":"Hop","layout":{"rows":["S..G","####"],"platforms":[]},"recording":"R60"}`
    again = ann.post("/levels", spelled_out)
    expect again.status() == 200 and again.text_at("id") == level

    still = Platform { column: 0, row: 0, to_column: 0, to_row: 0, width: 1, frames: 1 }
    with_platform = ann.post("/levels", draft(short, "R60", [still], "Hop"))
    expect with_platform.status() == 201
    expect present_tag(ann, with_platform.text_at("id")) != present_tag(ann, level)
    expect present_tag(ann, share(ann, short, "R60", "Hop ")) == present_tag(ann, level)
  })
}

test "an edit may make a double, and a repeat then gets the oldest" with scenarios {
  with_server(() => {
    ann = sign_up("ann")
    oldest = share(ann, stroll)

    // The clock has no say in which is older.
    scenarios.move_clock(-1h)
    start([])
    newer = share(ann, short)
    expect ann.put("/levels/{oldest}", draft(short)).status() == 200
    expect ann.post("/levels", draft(short)).text_at("id") == oldest
    expect level_ids(ann.get("/me/levels")) == [newer, oldest]
  })
}

test "a level that's sent several times at once is saved once" with scenarios {
  with_server(() => {
    (ann, body) = (sign_up("ann"), draft(short, "R60"))
    replies = simulate(only: [], () => tasks.map_index(3, _ => ann.post("/levels", body)))
    expect replies.map(reply => reply.status()).sorted() == [200, 200, 201]
    for reply in replies { expect listed() == [reply.text_at("id")] }
  })
}

test "at the quota of levels, a repeat is accepted and a new one isn't" with scenarios {
  set_time_limit(120s)
  with_server(() => {
    ann = sign_up("ann")
    levels = List.filled_by(1_000, i => share(ann, short, title: "Level {i}"))
    again = ann.post("/levels", draft(short, "R60", title: "Level 500"))
    expect again.status() == 200 and again.text_at("id") == levels[500]
    expect ann.post("/levels", draft(short, "R60", title: "One more")).status() == 409
  })
}
