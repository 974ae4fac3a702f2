// The changes to a level's runs, and to the records and listing that follow from them.
import error
import ./honesty { is_honest }
import ./layout { Layout }
import ./recording { Recording }
import ./replay { replay }
import ./state { Record, Run, RunKey, State }

pub spec fn buttons_of(state: State, key: RunKey) -> Recording? { state.runs.row(key)?.recording }

// Whether no run has been lost, added or given other buttons.
spec fn keeps_runs(before: State, after: State) -> Bool {
  every key: RunKey { buttons_of(after, key) == buttons_of(before, key) }
}

// Replays a recording and saves it as a run. One that doesn't reach the goal is kept too, since it
// may after an edit. Returns false if it had been saved already.
pub fn add_run(edit state: State, key: RunKey, take recording: Recording, now: Moment) -> Bool {
  proved require recording.id() returns _ and key.2 == recording.id()
  claim if succeeds and is_honest(old state) { is_honest(state) }

  // Any recording is accepted for a level that exists, and none takes the place of another.
  claim succeeds == (old state).levels.has(key.0)
  claim if succeeds {
    result == not (old state).runs.has(key) and is_tried(state, key)
  }

  claim if succeeds {
    buttons_of(state, key) == some(buttons_of(old state, key) else old recording)
  }

  claim every other: RunKey {
    other == key or buttons_of(state, other) == buttons_of(old state, other)
  }

  if state.runs.has(key) {
    retry(edit state, key)
    return false
  }

  judge(edit state, key, recording, now)
  true
}

// If it was the player's record, their next best run takes its place.
pub fn remove_run(edit state: State, key: RunKey) {
  claim if succeeds and is_honest(old state) { is_honest(state) }
  claim if succeeds { not state.runs.has(key) }
  claim every other: RunKey {
    other == key or buttons_of(state, other) == buttons_of(old state, other)
  }

  (id, player, _) = key
  if not state.runs.has(key) { fail error.not_found() }
  state.runs.remove(key)
  if state.records.get((id, player))?.run == key.2 { choose_record(edit state, id, player) }
}

// Works out a player's record from all of their runs.
pub fn choose_record(edit state: State, id: Str, player: Str) {
  match best_run(state, id, player, state.level(id).revision) {
    some(record) => state.records.put((id, player), record)
    none => state.records.remove((id, player))
  }

  update_listing(edit state, id)
}

// The fastest of this player's runs that finished this revision, and of those the earliest.
fn best_run(state: State, id: Str, player: Str, revision: Int) -> Record? {
  claim if result is some(best) {
    record_for(state, (id, player, best.run), revision) == result
  }

  claim every run: Text {
    if record_for(state, (id, player, run), revision) is some(other) {
      result is some(best) and best.order() <= other.order()
    }
  }

  own = state.runs.keys_in(:under((id, player)))
  own.filter_map(key => record_for(state, key, revision)).min_by(record => record.order())
}

// The record that a run would set, if it finished this revision.
fn record_for(state: State, key: RunKey, revision: Int) -> Record? {
  run = try state.runs.get(key)
  if run.revision != revision { return none }
  Record { run: key.2, revision, frames: try run.outcome.time(), uploaded_at: run.uploaded_at }
}

// Gives a level a new layout. That voids all of its records at once, and its runs earn them back as
// they're tried again.
pub fn change_layout(edit state: State, id: Str, take layout: Layout, now: Moment) {
  claim if succeeds and is_honest(old state) { is_honest(state) }
  claim if succeeds { state.levels.row(id)?.layout == some(old layout) }
  claim keeps_runs(old state, state)

  var level = state.level(id)
  if level.layout == layout { return }
  authors_best = state.record(id, level.author)?.run
  author = level.author

  level.layout = layout
  level.revision += 1
  level.is_listed = false
  level.retry_at = now
  state.levels.put(id, level)

  // This one can't wait, or every edit would take the level off the lists for a while.
  if authors_best is some(run) { retry(edit state, (id, author, run)) }
}

// Other writers wait for a batch, so it ends at whichever of these comes first.
const runs_in_batch = 200
const frames_in_batch = 30_000

// Tries some of a level's old runs again, and schedules the next batch if any are left.
pub fn retry_batch(edit state: State, id: Str, now: Moment) {
  claim if succeeds and is_honest(old state) { is_honest(state) }
  claim keeps_runs(old state, state)

  // Every batch leaves fewer runs waiting, so the batches come to an end.
  claim succeeds == (old state).levels.has(id)
  claim every key: RunKey {
    if state.is_stale(key) { (old state).is_stale(key) }
  }

  claim if succeeds and (old state).has_stale_runs(id) {
    any key: RunKey {
      key.0 == id and (old state).is_stale(key) and is_tried(state, key)
    }
  }

  // There's another batch just when it has something to do.
  claim if succeeds {
    state.levels.row(id)?.retry_at == if state.has_stale_runs(id) { some(now + 1ms) } else { none }
  }

  var frames = 0
  keys = state.stale_runs(id, runs_in_batch)
  for done, key in keys {
    invariant only_tries(old state, state)

    // The budget can't end a batch before its first run, and that run stays tried.
    invariant if done == 0 { frames == 0 } else { is_tried(state, keys[0]) }

    if frames >= frames_in_batch { break }
    retry(edit state, key)
    frames += state.run(key).recording.frames()
  }

  var level = state.level(id)
  left = state.stale_runs(id, 1).first()
  level.retry_at = if left is none { none } else { now + 1ms }
  state.levels.put(id, level)
  prove if left is some(key) { state.is_stale(key) }
}

spec fn is_tried(state: State, key: RunKey) -> Bool {
  state.runs.row(key) is some(run) and state.levels.row(key.0)?.revision == run.revision
}

// Whether the levels have the same revisions, and each run is either as it was or has been tried.
spec fn only_tries(before: State, after: State) -> Bool {
  keeps_runs(before, after)
    and (every id: Text {
      after.levels.row(id)?.revision == before.levels.row(id)?.revision
    })
    and every key: RunKey {
      after.runs.row(key)?.revision == before.runs.row(key)?.revision or is_tried(after, key)
    }
}

// Replays a run, unless that's been done since the level's last edit.
fn retry(edit state: State, key: RunKey) {
  claim if succeeds and is_honest(old state) { is_honest(state) }
  claim succeeds == ((old state).runs.has(key) and (old state).levels.has(key.0))
  claim only_tries(old state, state) and if succeeds { is_tried(state, key) }

  run = state.run(key)
  if run.revision != state.level(key.0).revision {
    judge(edit state, key, run.recording, run.uploaded_at)
  }
}

// Every outcome that's saved comes from here.
fn judge(edit state: State, key: RunKey, take recording: Recording, uploaded_at: Moment) {
  proved require state.runs.row(key) is none
    or state.runs.row(key)?.revision != state.levels.row(key.0)?.revision
  claim if succeeds and is_honest(old state) and key.2 == (old recording).id() { is_honest(state) }

  level = state.level(key.0)
  outcome = replay(level.layout, recording).outcome()
  state.runs.put(key, Run { recording, uploaded_at, revision: level.revision, outcome })
  if outcome.time() is some(frames) {
    record = Record { run: key.2, revision: level.revision, frames, uploaded_at }
    offer_record(edit state, key.0, key.1, record)
  }

  update_listing(edit state, key.0)
}

// Makes this the player's record, unless they have one that's faster, or as fast and no later.
fn offer_record(edit state: State, id: Str, player: Str, take record: Record) {
  if state.record(id, player) is some(best) and best.order() <= record.order() { return }
  state.records.put((id, player), record)
}

fn update_listing(edit state: State, id: Str) {
  var level = state.level(id)
  is_cleared = state.record(id, level.author) is not none
  if level.is_listed == is_cleared { return }
  level.is_listed = is_cleared
  state.levels.put(id, level)
}
