import tasks
import server/scenarios { anonymous, power_loss, start, stored_rows }
import ./samples { long_stroll, recording_of, stroll }
import ./scenes { draft, listed, pages, places, share, sign_up, upload_run, with_server }

with scenarios

test "a run's time comes from the replay, whatever the device claims" {
  with_server(() => {
    ann = sign_up("ann")
    runs = "/levels/{share(ann, stroll)}/runs"
    boast = ann.post(runs, `{"recording":"R100","claimed_frames":1}`)
    expect boast.status() == 201 and boast.text_at("run.ending") == "finished"
    expect boast.int_at("run.frames") == 25 and boast.json_at("claim_matches") == "false"

    honest = ann.post(runs, `{"recording":"-1 R25","claimed_frames":26}`)
    expect honest.json_at("claim_matches") == "true"

    unfinished = ann.post(runs, `{"recording":"R5","claimed_frames":5}`)
    expect unfinished.text_at("run.ending") == "out_of_presses"
    expect unfinished.json_at("claim_matches") == "false"
  })
}

test "a run needs a player, a level and a recording that can be read" {
  with_server(() => {
    ann = sign_up("ann")
    level = share(ann, stroll)
    expect upload_run(anonymous(), level, "R30").status() == 401
    expect upload_run(ann, "missing", "R30").status() == 404
    expect upload_run(ann, level, "R18001").status() == 400
    expect ann.get("/levels/{level}/runs").int_at("runs.size") == 0
  })
}

test "a player can see their own buttons and path, and nobody else can" {
  with_server(() => {
    (ann, bo) = (sign_up("ann"), sign_up("bo"))
    level = share(ann, stroll)
    run = "/levels/{level}/runs/{upload_run(bo, level, "R1 R2").text_at("run.id")}"
    expect bo.get(run).text_at("recording") == "R3"
    expect bo.get(run).json_at("path") == "[[32,32],[36,32],[44,32],[56,32]]"
    expect ann.get(run).status() == 404
    expect ann.get("/levels/{level}/runs").int_at("runs.size") == 0
  })
}

test "a run that's uploaded several times at once is saved once" {
  with_server(() => {
    ann = sign_up("ann")
    level = share(ann, stroll)
    statuses =
      simulate(only: [], () => tasks.map_index(3, _ => upload_run(ann, level, "R30").status()))
    expect statuses.sorted() == [200, 200, 201]
    power_loss()
    start([])
    expect ann.get("/levels/{level}/runs").int_at("runs.size") == 1
  })
}

test "whatever fails, an accepted run is kept, and uploading it again doesn't save it twice" {
  with_server(() => {
    ann = sign_up("ann")
    level = share(ann, stroll)
    replies = simulate(() => tasks.map_index(2, i => upload_run(ann, level, "R3{i}")))
    for i, reply in replies {
      again = upload_run(ann, level, "R3{i}").status()
      expect again == 200 or (again == 201 and reply.end is not :status(201))
    }

    expect ann.get("/levels/{level}/runs").int_at("runs.size") == 2
  })
}

fn stored_bytes() -> Int { stored_rows().sum(row => row.key.size + row.value.size) }

test "uploading a run again stores nothing more, even under new idempotency keys" {
  with_server(() => {
    (ann, bo) = (sign_up("ann"), sign_up("bo"))
    level = share(ann, stroll)
    _ = upload_run(ann, level, "-999 R99")
    expect upload_run(bo, level, "R1").int_at("ghost.path.size") == 1_025

    before = stored_bytes()
    for key in ["a", "b", "c"] {
      expect upload_run(bo.with_header("idempotency-key", key), level, "R1").status() == 200
    }

    expect stored_bytes() == before
  })
}

test "a run that's uploaded again after an edit gets its new time, even under the same key" {
  with_server(() => {
    (ann, bo) = (sign_up("ann"), sign_up("bo").with_header("idempotency-key", "k"))
    level = share(ann, stroll)
    expect upload_run(bo, level, "R99").int_at("best.frames") == 25
    _ = ann.put("/levels/{level}", draft(long_stroll))

    again = upload_run(bo, level, "R99")
    expect again.int_at("run.frames") == 31 and again.int_at("best.frames") == 31
    expect again.status() == 200
  })
}

test "deleting a record brings back the next best run, and deleting the last unlists the level" {
  with_server(() => {
    (ann, bo) = (sign_up("ann"), sign_up("bo"))
    level = share(ann, stroll)
    [best, next, slowest, _] = ["R99", "-5 R99", "-9 R99", "R3"].map(presses => {
      "/levels/{level}/runs/{upload_run(ann, level, presses).text_at("run.id")}"
    }) else panic("there are four")

    expect bo.delete(best).status() == 404
    expect ann.delete(best).status() == 204 and ann.delete(best).status() == 404
    expect places(level) == "1 ann 30"
    _ = ann.delete(slowest)
    expect places(level) == "1 ann 30" and listed() == [level]
    _ = ann.delete(next)
    expect places(level) == "" and listed().is_empty()
  })
}

fn run_ids(page: scenarios.Reply) -> List<Text> {
  List.filled_by(page.int_at("runs.size"), i => page.text_at("runs.{i}.id"))
}

test "`next` leads through each of a player's runs in a level once, and to nobody else's" {
  with_server(() => {
    (ann, bo) = (sign_up("ann"), sign_up("bo"))
    (level, other_level) = (share(ann, stroll), share(ann, stroll, title: "Another"))
    anns = List.filled_by(5, i => upload_run(ann, level, "R1{i}").text_at("run.id"))
    bos = List.filled_by(2, i => upload_run(bo, level, "L1{i}").text_at("run.id"))
    _ = upload_run(ann, other_level, "J1")

    runs = "/levels/{level}/runs"
    shown = pages(ann, "{runs}?limit=2").map(run_ids)
    expect shown.map(page => page.size) == [2, 2, 1]
    expect shown.flat_map(page => page).sorted() == anns.sorted()

    // Another player's cursor leads to the caller's own first page.
    for (player, other, own) in [(ann, bo, anns), (bo, ann, bos)] {
      borrowed = other.get("{runs}?limit=1").text_at("next")
      expect run_ids(player.get("{runs}?from={borrowed}")).sorted() == own.sorted()
    }
  })
}

// A scene can't stop the retries at this point, so this calls `view` itself.
test "a run that's waiting to be tried again doesn't show its old time" {
  run = Run {
    recording: recording_of("R99"),
    uploaded_at: Moment.epoch(),
    revision: 1,
    outcome: replay.Outcome { ending: :finished, frames: 25 },
  }

  expect json.encode(view("run", run, 1)).ends_with(`"ending":"finished","frames":25}`)
  expect json.encode(view("run", run, 2)).ends_with(`"ending":null,"frames":null}`)
}
