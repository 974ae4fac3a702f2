import server/scenarios { anonymous, kill, start }
import ./scenes {
  draft, level_ids, listed, pages, places, share, sign_up, stroll, sync, with_server,
}

test "a level is saved once for each idempotency key, and survives a crash" with scenarios {
  with_server(() => {
    ann = sign_up("ann").with_header("idempotency-key", "k")
    for _ in 0..2 { expect ann.post("/levels", draft(stroll)).status() == 201 }

    kill()
    start([])
    expect ann.get("/me/levels").int_at("levels.size") == 1
  })
}

test "a level needs an author and a playable layout" with scenarios {
  with_server(() => {
    expect anonymous().post("/levels", draft(stroll)).status() == 401
    refused = sign_up("ann").post("/levels", draft(["S..", "###"]))
    expect refused.status() == 400 and refused.contains("must have a goal")
  })
}

test "a level is listed only once its author's own recording reaches the goal" with scenarios {
  with_server(() => {
    (ann, bo) = (sign_up("ann"), sign_up("bo"))
    level = share(ann, stroll)
    expect sync(bo, level, "R30").text_at("run.ending") == "finished"
    expect sync(ann, level, "R24").text_at("run.ending") == "out_of_presses"
    expect listed().is_empty()
    expect level_ids(ann.get("/me/levels")) == [level]
      and level_ids(bo.get("/me/levels")).is_empty()

    _ = sync(ann, level, "R25")
    expect listed() == [level]
  })
}

test "a level can come with its author's recording, and the newest is listed first" with scenarios {
  with_server(() => {
    ann = sign_up("ann")
    replies = ["R30", "L30", "R40"].map(presses => ann.post("/levels", draft(stroll, presses)))
    expect replies.map(reply => reply.json_at("listed")) == ["true", "false", "true"]
    expect listed() == [replies[2].text_at("id"), replies[0].text_at("id")]
    expect places(replies[0].text_at("id")) == "1 ann 25"
  })
}

test "anyone who has a level's id can fetch it" with scenarios {
  with_server(() => {
    fetched = anonymous().get("/levels/{share(sign_up("ann"), stroll)}")
    expect fetched.text_at("author") == "ann" and fetched.json_at("listed") == "false"
    expect fetched.json_at("layout") == `{"rows":["S...G","#####"],"platforms":[]}`
    expect anonymous().get("/levels/missing").status() == 404
  })
}

test "a title has 1 to 80 characters, however many bytes they take" with scenarios {
  with_server(() => {
    ann = sign_up("ann")
    level = "/levels/{share(ann, stroll)}"
    for title in ["a", "é".repeat(80)] {
      expect ann.post("/levels", draft(stroll).replace("A level", title)).text_at("title") == title
    }

    for title in ["", "a".repeat(81)] {
      body = draft(stroll).replace("A level", title)
      for refused in [ann.post("/levels", body), ann.put(level, body)] {
        expect refused.status() == 400 and refused.contains("1 to 80 characters")
      }
    }

    expect ann.get(level).text_at("title") == "A level"
    expect ann.get("/me/levels").int_at("levels.size") == 3
  })
}

test "`next` leads through each level once, newest first" with scenarios {
  with_server(() => {
    (ann, bo) = (sign_up("ann"), sign_up("bo"))
    uploads = [(ann, "R99"), (ann, "L99"), (bo, "R99"), (ann, "R99"), (bo, "L99"), (ann, "R99")]
    [a, unlisted, b, c, _, d] = uploads.map(((author, presses)) => {
      author.post("/levels", draft(stroll, presses)).text_at("id")
    }) else panic("there are six")

    expect pages(anonymous(), "/levels?limit=3").map(level_ids) == [[d, c, b], [a]]
    expect pages(anonymous(), "/levels?limit=2").map(level_ids) == [[d, c], [b, a]]
    expect pages(ann, "/me/levels?limit=3").map(level_ids) == [[d, c, unlisted], [a]]

    // A level that's shared in between doesn't push another onto the next page too.
    next = anonymous().get("/levels?limit=2").text_at("next")
    _ = bo.post("/levels", draft(stroll, "R99"))
    expect level_ids(anonymous().get("/levels?from={next}")) == [b, a]
  })
}
