// The changes to a level's runs, and to the records and listing that follow from them.
import ./recording { Recording }
import ./replay { replay }
import ./state { Record, Run, RunKey, State }

// Replays a recording and saves it as a run, whether or not it reaches the goal. Returns false if
// it had been saved already.
pub fn add_run(edit state: State, key: RunKey, take recording: Recording, now: Moment) -> Bool {
  level = state.level(key.0)
  if state.runs.has(key) { return false }
  outcome = replay(level.layout, recording).outcome()
  state.runs.insert(key, Run { recording, uploaded_at: now, outcome })
  if outcome.time() is some(frames) { offer_record(edit state, key, frames) }
  update_listing(edit state, key.0)
  true
}

// Makes this run its player's record, unless they have one that's as fast.
fn offer_record(edit state: State, key: RunKey, frames: Int) {
  (id, player, run) = key
  if state.records.get((id, player)) is some(best) and best.frames <= frames { return }
  state.records.put((id, player), Record { run, frames })
}

fn update_listing(edit state: State, id: Str) {
  var level = state.level(id)
  is_cleared = state.records.has((id, level.author))
  if level.is_listed == is_cleared { return }
  level.is_listed = is_cleared
  state.levels.put(id, level)
}
