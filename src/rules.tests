// These tests break each rule on purpose. The routes never do, so nothing else would notice if a
// rule were weakened or removed.
import time
import ./layout { Layout, Platform }
import ./replay { Outcome }
import ./samples { recording_of }
import ./state { Record, Run, RunKey, Title }

fn level_by(author: Str) -> Level {
  Level { author, title: "Stroll", layout: Layout { rows: ["S.G", "###"] } }
}

// Ann's level after an edit.
fn edited() -> Level {
  layout = Layout { rows: ["S..G", "####"] }
  Level { ..level_by("ann"), layout, revision: 2, retry_at: Moment.epoch() }
}

// Returns the rule that `user_id` breaks by this edit, or "" if there's none. Ann has one level,
// and Cy has a record in it.
fn broken_rule(user_id: Str, make_edit: fn(edit State), role: Int = 0) -> Text {
  var before = State {}
  before.levels.insert("stroll", level_by("ann"))
  before.runs.insert(("stroll", "cy", "run"), run_of(12))
  before.records.insert(("stroll", "cy"), Record { run: "run", revision: 1, frames: 12 })
  var after = copy before, tx = saved_state.fake_tx(user_id, Moment.epoch(), role)
  make_edit(edit after)
  saved_state.run_rules(before, after, edit tx)
  if tx.broken_rule is some(rule) { "{rule.text()}" } else { "" }
}

test "only its author writes a level" {
  rule = "only its author writes a level"
  expect broken_rule("bo", state => state.levels.insert("new", level_by("bo"))) == ""
  expect broken_rule("bo", state => state.levels.insert("new", level_by("ann"))) == rule
  expect broken_rule("bo", state => state.levels.put("stroll", level_by("bo"))) == rule
  expect broken_rule("bo", state => state.levels.put("stroll", edited())) == rule
  expect broken_rule("bo", state => state.levels.remove("stroll")) == rule

  renamed = Level { ..level_by("ann"), title: "Sprint" }
  expect broken_rule("ann", state => state.levels.put("stroll", renamed)) == ""
  expect broken_rule(each("bo", ""), state => state.levels.put("stroll", renamed)) == rule
  expect broken_rule("ann", state => state.levels.put("stroll", level_by("bo"))) == rule
  expect broken_rule("ann", state => state.levels.remove("stroll")) == rule
}

test "a new or edited level keeps the speed limit" {
  (frames, rule) = each((2, ""), (1, "a new or edited level keeps the speed limit"))
  platform = Platform { column: 0, row: 0, to_column: 2, to_row: 0, width: 1, frames }
  layout = Layout { rows: ["S.G", "###"], platforms: [platform] }
  expect broken_rule("bo", state => state.levels.insert("new", Level { ..level_by("bo"), layout }))
    == rule
  expect broken_rule("ann", state => state.levels.put("stroll", Level { ..edited(), layout }))
    == rule
}

test "a new or edited level has a readable title" {
  rule = "a new or edited level has a readable title"
  title: Title = each(" ", "a\nb")
  expect broken_rule("bo", state => state.levels.insert("new", Level { ..level_by("bo"), title }))
    == rule
  expect broken_rule("ann", state => state.levels.put("stroll", Level { ..level_by("ann"), title }))
    == rule
}

test "a new level doesn't repeat one of its author's" {
  expect broken_rule("ann", state => state.levels.insert("new", level_by("ann")))
    == "a new level doesn't repeat one of its author's"

  other = each(Level { ..level_by("ann"), title: "stroll" }, edited())
  expect broken_rule("ann", state => state.levels.insert("new", other)) == ""
}

fn run_of(frames: Int) -> Run {
  Run {
    recording: recording_of("R99"),
    uploaded_at: Moment.epoch(),
    revision: 1,
    outcome: Outcome { ending: :finished, frames },
  }
}

test "only its player writes a run" {
  key: RunKey = ("stroll", "bo", "run")
  expect broken_rule("bo", state => state.runs.insert(key, run_of(12))) == ""
  expect broken_rule("ann", state => state.runs.insert(key, run_of(12)))
    == "only its player writes a run"
}

test "only its player removes a run, or changes its buttons" {
  // A job is made for nobody, so its user is "".
  user_id = each("cy", "ann", "")
  rule = if user_id == "cy" { "" } else { "only its player writes a run" }
  expect broken_rule(user_id, state => {
    state.runs.remove(("stroll", "cy", "run"))
    state.records.remove(("stroll", "cy"))
  }) == rule

  other = Run { ..run_of(12), recording: recording_of("R98") }
  expect broken_rule(user_id, state => state.runs.put(("stroll", "cy", "run"), other)) == rule
}

test "a run's outcome is its replay's" {
  rule = "a run's outcome is its replay's"
  expect broken_rule("bo", state => state.runs.insert(("stroll", "bo", "run"), run_of(11))) == rule
  expect broken_rule("bo", state => state.runs.insert(("missing", "bo", "run"), run_of(12))) == rule
}

test "a record is the time of its player's finished run" {
  rule = "a record is the time of its player's finished run"
  (copied, faked) =
    (Record { run: "run", revision: 1, frames: 12 }, Record { run: "run", revision: 1, frames: 11 })
  expect broken_rule("bo", state => state.records.put(("stroll", "bo"), copied)) == rule
  expect broken_rule("cy", state => state.records.put(("stroll", "cy"), faked)) == rule
  backdated = Record { ..copied, uploaded_at: Moment.epoch() - 1s }
  expect broken_rule("cy", state => state.records.put(("stroll", "cy"), backdated)) == rule
  expect broken_rule("cy", state => state.runs.remove(("stroll", "cy", "run"))) == rule
}

test "a level is listed just when its author has finished it" {
  rule = "a level is listed just when its author has finished it"
  listed = Level { ..level_by("ann"), is_listed: true }
  expect broken_rule("ann", state => state.levels.put("stroll", listed)) == rule

  expect broken_rule("ann", state => {
    state.runs.insert(("stroll", "ann", "run"), run_of(12))
    state.records.insert(("stroll", "ann"), Record { run: "run", revision: 1, frames: 12 })
  }) == rule
}

test "a new layout is a new revision" {
  expect broken_rule("ann", state => state.levels.put("stroll", edited())) == ""
  expect broken_rule("ann", state => state.levels.put("stroll", Level { ..edited(), revision: 1 }))
    == "a new layout is a new revision"
}

test "every old run is tried again" {
  expect broken_rule("ann", state => state.levels.put("stroll", Level {
    ..edited(),
    retry_at: none,
  })) == "every old run is tried again"
}

const monday = time.Date { year: 2027, month: 3, day: 1 }

test "only a curator picks the weekly levels" {
  expect broken_rule("di", state => state.weeks.put(monday, []), curator_role) == ""
  expect broken_rule("ann", state => state.weeks.put(monday, ["stroll"]))
    == "only a curator picks the weekly levels"
}

test "only a listed level joins a week" {
  pick = each("stroll", "missing")
  expect broken_rule("di", state => state.weeks.put(monday, [pick]), curator_role)
    == "only a listed level joins a week"
}

test "an unlisted pick may stay in its own week alone" {
  (week, is_kept) = each((monday, true), (time.Date { ..monday, day: 8 }, false))
  var before = State {}
  before.weeks.put(monday, ["hidden", "dropped"])
  var after = copy before, tx = saved_state.fake_tx("di", Moment.epoch(), curator_role)
  after.weeks.put(week, ["hidden"])
  saved_state.run_rules(before, after, edit tx)
  expect (tx.broken_rule is none) == is_kept
}

test "a player has at most 1,000 levels" {
  count = each(1_000, 1_001)
  broken = broken_rule("bo", state => for i in 0..count { state.levels.put("{i}", level_by("bo")) })
  expect broken == if count == 1_000 { "" } else { "You have too many levels. Edit one instead." }
}

test "a player has at most 10,000 runs, with 1,000,000 holds in all" {
  (count, holds, fits) =
    each((10_000, 1, true), (10_001, 1, false), (100, 10_000, true), (101, 9_901, false))
  presses = "R99 " + List.filled_by(holds - 1, i => if i % 2 == 0 { "L1" } else { "R1" }).join(" ")
  run = Run { ..run_of(12), recording: recording_of(presses) }
  broken =
    broken_rule("bo", state => for i in 0..count { state.runs.put(("stroll", "bo", "{i}"), run) })
  expect broken == if fits { "" } else { "You have no room for this run. Delete some old ones." }
}
