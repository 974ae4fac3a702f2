// The changes to a level's runs.
import ./layout { Layout }
import ./recording { Recording }
import ./replay { replay }
import ./state { Run, RunKey, State }

// Replays a recording and saves it as a run, whether or not it reaches the goal.
pub fn add_run(
  edit state: State,
  key: RunKey,
  layout: Layout,
  take recording: Recording,
  now: Moment,
) {
  outcome = replay(layout, recording).outcome()
  state.runs.insert(key, Run { recording, uploaded_at: now, outcome })
}
