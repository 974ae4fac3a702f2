import tasks
import server/scenarios { anonymous, TestClient }
import ./samples { long_stroll, recording_of, stroll, stroll_back }
import ./scenes { draft, listed, places, share, sign_up, upload_run, wait_for_retries, with_server }
import ./state { Level }

with scenarios

fn revise(author: TestClient, level: Str, rows: [Str]) -> scenarios.Reply {
  author.put("/levels/{level}", draft(rows))
}

test "an edit tries every run again, even those that weren't records or didn't finish" {
  with_server(() => {
    (ann, bo, cy) = (sign_up("ann"), sign_up("bo"), sign_up("cy"))
    level = share(ann, stroll)
    for (player, presses) in [(ann, "R99"), (bo, "R25"), (bo, "-9 R99"), (cy, "L99")] {
      _ = upload_run(player, level, presses)
    }

    expect places(level).contains("1 bo 25")
    expect revise(ann, level, long_stroll).int_at("revision") == 2
    wait_for_retries(level)
    expect places(level) == "1 ann 31, 2 bo 40"

    _ = revise(ann, level, stroll_back)
    wait_for_retries(level)
    expect places(level) == "1 cy 25"
    expect ann.get("/levels/{level}/runs").text_at("runs.0.ending") == "out_of_presses"
    expect ann.get("/levels/{level}/standing").json_at("best") == "null"
  })
}

test "an edit unlists a level, unless one of its author's recordings still reaches the goal" {
  with_server(() => {
    ann = sign_up("ann")
    level = share(ann, stroll)
    _ = upload_run(ann, level, "R99")
    expect revise(ann, level, long_stroll).json_at("listed") == "true"
    expect revise(ann, level, stroll_back).json_at("listed") == "false"
    wait_for_retries(level)
    expect listed().is_empty()

    _ = revise(ann, level, stroll)
    wait_for_retries(level)
    expect listed() == [level]
    expect ann.put("/levels/{level}", draft(stroll_back, "L99")).json_at("listed") == "true"
  })
}

test "a recording that comes with an edit doesn't replace the author's other runs" {
  with_server(() => {
    ann = sign_up("ann")
    level = ann.post("/levels", draft(stroll, "R99")).text_at("id")
    expect ann.put("/levels/{level}", draft(stroll_back, "-5 L99")).status() == 200
    expect ann.get("/levels/{level}/runs").int_at("runs.size") == 2

    _ = revise(ann, level, stroll)
    wait_for_retries(level)
    expect places(level) == "1 ann 25"
  })
}

test "a new title leaves the records alone, and only the author can edit" {
  with_server(() => {
    (ann, bo) = (sign_up("ann"), sign_up("bo"))
    level = share(ann, stroll)
    _ = upload_run(bo, level, "R99")
    renamed = ann.put("/levels/{level}", draft(stroll, title: "Stroll"))
    expect renamed.text_at("title") == "Stroll" and renamed.int_at("revision") == 1
    expect revise(bo, level, stroll_back).status() == 403
    expect revise(ann, "missing", stroll_back).status() == 404
    expect places(level) == "1 bo 25"
  })
}

// Bo's runs are so long that they take more than one batch. In `long_stroll`, his best is 32.
fn add_long_runs(bo: TestClient, level: Str) {
  for wait in 1..=3 { _ = upload_run(bo, level, "-{wait} R17000") }
}

test "an old time is never shown after an edit, even while runs and edits arrive together" {
  with_server(() => {
    (ann, bo, cy) = (sign_up("ann"), sign_up("bo"), sign_up("cy"))
    level = share(ann, stroll)
    add_long_runs(bo, level)
    simulate(only: [], () => {
      _ = tasks.all(
        () => upload_run(cy, level, "R99"),
        () => {
          _ = revise(ann, level, ["S.....G", "#######"])
          _ = revise(ann, level, long_stroll)
          shown = places(level)
          expect shown.is_empty() or shown.split(',').all(place => {
            place.ends_with("cy 31")
              or ["bo 32", "bo 33", "bo 34"].any(time => place.ends_with(time))
          })
        },
      )
    })

    wait_for_retries(level)
    expect places(level) == "1 cy 31, 2 bo 32"
  })
}

test "whatever fails during an edit, every run ends up tried in the level that's saved" {
  with_server(() => {
    (ann, bo) = (sign_up("ann"), sign_up("bo"))
    level = share(ann, stroll)
    add_long_runs(bo, level)
    reply = simulate(() => {
      sent = revise(ann, level, long_stroll)
      scenarios.wait(100ms)
      sent
    })

    wait_for_retries(level)
    is_edited = anonymous().get("/levels/{level}").int_at("revision") == 2
    expect is_edited or reply.end is not :status(200)
    expect places(level) == if is_edited { "1 bo 32" } else { "1 bo 26" }
  })
}

// Returns how many runs were still waiting after each batch, in a level that had these recordings
// before its edit.
fn waiting_after_each_batch(recordings: [Text]) -> List<Int> {
  now = Moment.epoch()
  var state = State {}, waiting = List<Int>()
  state.levels.insert("level", Level {
    author: "ann",
    title: "A level",
    layout: Layout { rows: ["SG"] },
  })

  for text in recordings {
    presses = recording_of(text)
    _ = add_run(edit state, ("level", "bo", presses.id()), presses, now)
  }

  change_layout(edit state, "level", Layout { rows: ["GS"] }, now)
  while state.level("level").retry_at is not none {
    retry_batch(edit state, "level", now)
    waiting.push(state.runs_to_retry("level"))
  }

  waiting
}

test "a batch ends after 200 runs, or once it has tried 30,000 frames" {
  expect waiting_after_each_batch([]) == [0]
  expect waiting_after_each_batch(List.filled_by(401, i => "L{1 + i % 30} R{1 + i / 30}"))
    == [201, 1, 0]
  expect waiting_after_each_batch(List.filled_by(5, i => "L{i + 1} R{14_999 - i}")) == [3, 1, 0]
}
