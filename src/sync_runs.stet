// The runs in a sync. Each is taken as if it had been uploaded alone.
import error
import json { Json }
import ./honesty { is_honest }
import ./layout_match { compare_layout }
import ./recording { max_frames, Recording }
import ./replay { replay }
import ./rules { has_room }
import ./run_routes { RunView, view }
import ./runs { buttons_of }
import ./state { RunKey, State }

// `recording` is any text, because one that's malformed mustn't stop the other runs.
pub data SentRun is Json {
  level: Text,
  recording: Text,
  claimed_frames: Int? = none,
  revision: Int? = none,
  layout_tag: Text? = none,
}

pub type SentRuns = List<SentRun> where it.size <= 200, "must be at most 200"

const max_frames_in_sync = 180_000

// A run along with its recording, which is none if it's malformed. It borrows what was sent, whose
// texts may come to 20 MB.
pub data Played { sent: read SentRun, recording: read Recording? }

fn frames_in(presses: Recording?) -> Int { presses?.frames() else 0 }

// Whether this is where the run belongs.
spec fn Played.has_key(self, player: Str, key: RunKey) -> Bool {
  @recording is some(presses)
    and presses.id() returns _
    and key.0 == @sent.level
    and key.1 == player
    and key.2 == presses.id()
}

// Returns each run's recording, or none for one that's malformed. Fails with 400 if the others have
// too many frames between them.
pub fn read_recordings(sent: SentRuns) -> List<Recording?> {
  claim if succeeds {
    result.size == sent.size and result.sum(frames_in) <= 180_000
  }

  var all = List<Recording?>(), frames = 0
  for run in sent {
    presses = recording.parse(run.recording)
    frames += frames_in(presses)
    if frames > max_frames_in_sync {
      fail error.with_logged_field(
        error.bad_request("may have at most {max_frames_in_sync} frames in all"),
        "runs",
      )
    }

    all.push(presses)
  }

  all
}

pub fn with_recordings(sent: [SentRun], recordings: [Recording?]) -> List<Played> {
  require sent.size == recordings.size

  List.filled_by(sent.size, i => Played { sent: sent[i], recording: recordings[i] })
}

// A run that's accepted has the first four fields, and one that's refused has `status` and the last
// two. The others are left out.
pub data RunResult is Json {
  status: Int,
  run: RunView? = none,
  claim_matches: Bool?? = none,
  outdated: Bool? = none,
  error: Text? = none,
  message: Text? = none,
}

// These are what an upload is told.
const malformed = RunResult {
  status: 400,
  error: "bad_request",
  message: "recording: {Recording.misfit}",
}

const unknown_level = RunResult { status: 404, error: "not_found", message: "it wasn't found" }
const over_quota = RunResult { status: 409, error: "conflict", message: rules.no_room }

// Takes the first few of these runs. Other writers wait for a batch, so it has no more frames than
// one upload may. In a level with a runaway platform, a whole sync's would take longer than the
// store allows a change.
pub fn take_batch(
  edit state: State,
  player: Str,
  waiting: [Played],
  now: Moment,
) -> List<RunResult> {
  claim if succeeds and is_honest(old state) { is_honest(state) }

  // Each batch takes at least one run, so a sync comes to an end.
  claim if succeeds { min(waiting.size, 1) <= result.size <= waiting.size }
  claim if succeeds {
    waiting[..result.size].sum(played => frames_in(played.recording)) <= 18_000
  }

  // No run is lost, each that's accepted is saved, and no other is.
  claim every key: RunKey {
    if (old state).runs.has(key) { buttons_of(state, key) == buttons_of(old state, key) }
  }

  claim if succeeds {
    every i in 0..result.size {
      every key: RunKey {
        if waiting[i].has_key(player, key) and result[i].status < 400 { state.runs.has(key) }
      }
    }
  }

  claim if succeeds {
    every key: RunKey {
      (state.runs.has(key) and not (old state).runs.has(key))
        == any i in 0..result.size { waiting[i].has_key(player, key) and result[i].status == 201 }
    }
  }

  var results = List<RunResult>(), frames = 0
  for played in waiting {
    frames += frames_in(played.recording)
    if frames > max_frames { break }
    results.push(take_run(edit state, player, played, now))
  }

  results
}

fn take_run(edit state: State, player: Str, played: Played, now: Moment) -> RunResult {
  claim succeeds and if is_honest(old state) { is_honest(state) }

  // A run is refused for just these three faults, and then nothing changes.
  claim succeeds
    and result.status == match played.recording {
      none => 400
      some(_) if not (old state).levels.has(played.sent.level) => 404
      some(presses) if (old state).runs.has((played.sent.level, player, presses.id())) => 200
      some(presses) => if has_room(old state, player, 1, presses.holds.size) { 201 } else { 409 }
    }

  claim if succeeds and result.status >= 400 { identical(state, old state) }

  // One that's accepted is saved, and no other is touched.
  claim succeeds and every key: RunKey {
    buttons_of(state, key)
      == if result.status == 201 and played.has_key(player, key) {
        played.recording
      } else {
        buttons_of(old state, key)
      }
  }

  // What's reported is a replay in the level as it is now, whichever revision it was played in.
  claim if succeeds and result.status < 400 and is_honest(old state) {
    result.run is some(shown)
      and state.levels.row(played.sent.level) is some(level)
      and state.runs.row((played.sent.level, player, shown.id)) is some(run)
      and played.has_key(player, (played.sent.level, player, shown.id))
      and shown.ending == replay(level.layout, run.recording).ending
      and shown.frames == replay(level.layout, run.recording).path.size - 1
  }

  presses = played.recording else return malformed
  if not state.levels.has(played.sent.level) { return unknown_level }
  key: RunKey = (played.sent.level, player, presses.id())

  // Left to the rules, a run that's over the quota would undo the others in its change.
  if not state.runs.has(key) and not has_room(state, player, runs: 1, holds: presses.holds.size) {
    return over_quota
  }

  is_new = runs.add_run(edit state, key, presses, now)
  run = state.runs.get(key) else panic("the run has been added")

  // A claim about another layout says nothing of the handheld's physics.
  outdated = is_outdated(state, played.sent)
  claimed = if outdated { none } else { played.sent.claimed_frames }
  RunResult {
    status: if is_new { 201 } else { 200 },
    run: view(key.2, run, run.revision),
    claim_matches: some(claimed.map(frames => run.outcome.time() == frames)),
    outdated,
  }
}

fn is_outdated(state: State, sent: SentRun) -> Bool {
  state.levels.read(sent.level, level => compare_layout(level, sent.layout_tag, sent.revision))
    == :different
}
