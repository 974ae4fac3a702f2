import server/scenarios { anonymous, move_clock, Reply }
import ./samples { blocked, short, short_back, stroll, stroll_back }
import ./scenes {
  choose, draft, level_ids, log_in, post_sync, share, share_short, sign_up, this_week,
  wait_for_retries, with_server,
}

with scenarios

// A scene starts on Monday 2027-03-01, just after 09:00 UTC.
test "the curator's picks last from Monday to Sunday" {
  with_server(() => {
    (ann, curator) = (sign_up("ann"), log_in("curator"))
    (first, second) = (share_short(ann), share(ann, short, "R60", "Another"))
    expect this_week().is_empty()
    expect choose(curator, "2027-03-07", [second, first]).text_at("monday") == "2027-03-01"
    expect choose(curator, "2027-03-08", [first]).status() == 200

    move_clock(24h * 6 + 14h)
    expect this_week() == [second, first]
    move_clock(1h)
    expect this_week() == [first]
    expect level_ids(anonymous().get("/weeks/2027-03-03")) == [second, first]

    _ = choose(curator, "2027-03-08", [])
    expect this_week().is_empty()
  })
}

test "only a curator picks, and only listed levels, each once" {
  with_server(() => {
    (ann, curator) = (sign_up("ann"), log_in("curator"))
    level = share_short(ann)
    expect choose(anonymous(), "2027-03-01", [level]).status() == 401
    expect choose(ann, "2027-03-01", [level]).status() == 403
    expect choose(curator, "2027-03-01", [level, share(ann, stroll)]).status() == 409
    expect choose(curator, "2027-03-01", ["missing"]).status() == 409
    expect choose(curator, "2027-03-01", [level, level]).status() == 400
    expect choose(curator, "2027-02-30", [level]).status() == 404
    expect this_week().is_empty()
  })
}

test "a week has at most 50 picks" {
  with_server(() => {
    (ann, curator) = (sign_up("ann"), log_in("curator"))
    levels = List.filled_by(51, i => share(ann, short, "R60", "Level {i}"))
    expect choose(curator, "2027-03-01", levels[..50]).status() == 200
    refused = choose(curator, "2027-03-01", levels)
    expect refused.status() == 400 and refused.contains("at most 50")
    expect this_week() == levels[..50]
  })
}

test "a pick is hidden while its author can't finish it" {
  with_server(() => {
    ann = sign_up("ann")
    level = share_short(ann)
    _ = choose(log_in("curator"), "2027-03-01", [level])
    _ = ann.put("/levels/{level}", draft(stroll_back))
    expect this_week().is_empty()
    _ = ann.put("/levels/{level}", draft(stroll_back, "L99"))
    expect this_week() == [level]
  })
}

test "the first and last dates have weeks too" {
  with_server(() => {
    for date in ["0000-01-01", "0001-01-01", "9999-12-31"] {
      expect anonymous().get("/weeks/{date}").status() == 200
    }
  })
}

fn is_refused_at(reply: Reply, field: Str) -> Bool {
  reply.status() == 409
    and reply.text_at("error") == "not_listed"
    and reply.text_at("field") == field
}

test "a hidden pick may stay in its week, in any position, but can't join another" {
  with_server(() => {
    (ann, curator) = (sign_up("ann"), log_in("curator"))
    [a, b, c] =
      ["A", "B", "C"].map(title => share(ann, short, "R60", title)) else panic("there are three")

    _ = choose(curator, "2027-03-01", [a, b])
    _ = ann.put("/levels/{a}", draft(blocked, title: "A"))
    hidden = anonymous().get("/weeks/current")
    changed = choose(curator, "2027-03-03", [c, a, b])
    expect changed.status() == 200
    expect hidden.json_at("picked") == json.encode([a, b]) and level_ids(hidden) == [b]
    expect changed.json_at("picked") == json.encode([c, a, b]) and level_ids(changed) == [c, b]
    expect post_sync(ann, []).json_at("picks") == json.encode([c, b])

    expect is_refused_at(choose(curator, "2027-03-01", [a, b, "nope"]), "levels[2]")
    expect is_refused_at(choose(curator, "2027-03-08", [b, a]), "levels[1]")
    expect is_refused_at(choose(curator, "2027-03-08", ["nope", a]), "levels[0]")
    expect anonymous().get("/weeks/2027-03-01").body == changed.body
    expect anonymous().get("/weeks/2027-03-08").json_at("picked") == "[]"

    _ = ann.put("/levels/{a}", draft(short, title: "A"))
    wait_for_retries(a)
    expect this_week() == [c, a, b]
  })
}

test "a hidden pick that's dropped can't come back until it's listed" {
  with_server(() => {
    (ann, curator) = (sign_up("ann"), log_in("curator"))
    level = share_short(ann)
    expect choose(curator, "2027-03-01", [level]).status() == 200
    _ = ann.put("/levels/{level}", draft(blocked))
    expect choose(curator, "2027-03-01", []).status() == 200
    expect is_refused_at(choose(curator, "2027-03-01", [level]), "levels[0]")

    _ = ann.put("/levels/{level}", draft(short))
    wait_for_retries(level)
    expect anonymous().get("/weeks/2027-03-01").json_at("picked") == "[]"
    expect choose(curator, "2027-03-01", [level]).status() == 200
  })
}

test "an edited level stays picked, even in a past week" {
  with_server(() => {
    ann = sign_up("ann")
    level = share_short(ann)
    _ = choose(log_in("curator"), "2026-12-07", [level])
    _ = ann.put("/levels/{level}", draft(short_back, "L60", title: "Back"))
    past = anonymous().get("/weeks/2026-12-13")
    expect level_ids(past) == [level]
    expect past.text_at("levels.0.title") == "Back" and past.int_at("levels.0.revision") == 2
  })
}
