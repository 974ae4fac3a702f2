// What's true of all the stored rows at once. A new server starts out this way, and `State.rules`
// requires a proof that every route and job keeps it so.
import ./replay { replay }
import ./state { RunKey, State }

pub spec fn is_honest(state: State) -> Bool {
  has_true_outcomes(state)
    and has_earned_records(state)
    and has_best_records(state)
    and has_cleared_listings(state)
    and has_scheduled_retries(state)
    and has_no_duplicates(state)
}

// A run that has been tried in the level as it is now has its replay's outcome.
pub spec fn has_true_outcomes(state: State) -> Bool {
  every id: Text, player: Text, run_id: Text {
    if state.runs.row((id, player, run_id)) is some(run) {
      state.levels.row(id) is some(level)
        and run.revision <= level.revision
        and if run.revision == level.revision {
          replay(level.layout, run.recording) returns _
            and run.outcome == replay(level.layout, run.recording).outcome()
        }
    }
  }
}

// A record that isn't void is the time of its player's finished run, in the level as it is now.
pub spec fn has_earned_records(state: State) -> Bool {
  every id: Text, player: Text {
    if state.records.row((id, player)) is some(record) {
      state.levels.row(id) is some(level)
        and record.revision <= level.revision
        and if record.revision == level.revision {
          state.runs.row((id, player, record.run)) is some(run)
            and run.revision == level.revision
            and run.outcome.ending is :finished
            and run.outcome.frames == record.frames
            and run.uploaded_at == record.uploaded_at
        }
    }
  }
}

// No run that has finished the level as it is now is faster than its player's record, or as fast
// and earlier.
pub spec fn has_best_records(state: State) -> Bool {
  every id: Text, player: Text, run_id: Text {
    if state.runs.row((id, player, run_id)) is some(run)
        and state.levels.row(id)?.revision == run.revision
        and run.outcome.ending is :finished {
      state.records.row((id, player)) is some(record)
        and record.revision == run.revision
        and record.frames <= run.outcome.frames
        and if record.frames == run.outcome.frames { record.uploaded_at <= run.uploaded_at }
    }
  }
}

// A level is listed just when its author has a record that isn't void.
pub spec fn has_cleared_listings(state: State) -> Bool {
  every id: Text {
    if state.levels.row(id) is some(level) {
      level.is_listed == (state.records.row((id, level.author))?.revision == level.revision)
    }
  }
}

// A run that's waiting to be tried again has a batch coming for it.
pub spec fn has_scheduled_retries(state: State) -> Bool {
  every key: RunKey {
    if state.is_stale(key) { state.levels.row(key.0)?.retry_at is not none }
  }
}

// A run is kept under its recording's id, so a player can't have the same one twice in a level.
pub spec fn has_no_duplicates(state: State) -> Bool {
  every key: RunKey {
    if state.runs.row(key) is some(run) {
      run.recording.id() returns _ and key.2 == run.recording.id()
    }
  }
}

pub proof fn a_new_state_is_honest() { claim is_honest(State {}) }

// These three say what follows from that, in the spec's own terms.
pub proof fn a_listed_level_can_be_finished(state: State, id: Text) {
  require is_honest(state)
  claim if state.levels.row(id) is some(level) and level.is_listed {
    any run_id: Text {
      state.runs.row((id, level.author, run_id)) is some(run)
        and replay(level.layout, run.recording) returns _
        and replay(level.layout, run.recording).ending is :finished
    }
  }
}

pub proof fn a_record_is_a_replays_frame_count(state: State, id: Text, player: Text) {
  require is_honest(state)
  claim if state.record(id, player) is some(record) {
    state.levels.row(id) is some(level)
      and state.runs.row((id, player, record.run)) is some(run)
      and replay(level.layout, run.recording) returns _
      and replay(level.layout, run.recording).ending is :finished
      and replay(level.layout, run.recording).path.size - 1 == record.frames
  }
}

// Once no run is waiting, nobody has a run that would finish sooner than the time they're ranked
// by.
pub proof fn a_record_is_the_best_replay(state: State, id: Text, player: Text, run_id: Text) {
  require is_honest(state), not state.has_stale_runs(id)
  claim if state.levels.row(id) is some(level)
      and state.runs.row((id, player, run_id)) is some(run)
      and replay(level.layout, run.recording).ending is :finished {
    state.record(id, player) is some(record)
      and record.frames <= replay(level.layout, run.recording).path.size - 1
  }
}
