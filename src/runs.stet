// The changes to a level's runs.
import ./layout { Layout }
import ./recording { Recording }
import ./replay { replay }
import ./state { Record, Run, RunKey, State }

// Replays a recording and saves it as a run, whether or not it reaches the goal.
pub fn add_run(
  edit state: State,
  key: RunKey,
  layout: Layout,
  take recording: Recording,
  now: Moment,
) {
  outcome = replay(layout, recording).outcome()
  state.runs.insert(key, Run { recording, uploaded_at: now, outcome })
  if outcome.time() is some(frames) { offer_record(edit state, key, frames) }
}

// Makes this run its player's record, unless they have one that's as fast.
fn offer_record(edit state: State, key: RunKey, frames: Int) {
  (id, player, run) = key
  if state.records.get((id, player)) is some(best) and best.frames <= frames { return }
  state.records.put((id, player), Record { run, frames })
}
