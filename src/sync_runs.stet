// The runs in a sync. Each is taken as if it had been uploaded alone.
import error
import json { Json }
import ./recording { max_frames, Recording }
import ./rules { has_room }
import ./run_routes { RunView, view }
import ./runs
import ./state { RunKey, State }

// `recording` is any text, because one that's malformed mustn't stop the other runs.
pub data SentRun is Json {
  level: Text,
  recording: Text,
  claimed_frames: Int? = none,
  revision: Int? = none,
}

pub type SentRuns = List<SentRun> where it.size <= 200, "must be at most 200"

// A run whose recording has been read. It's none if it was malformed.
pub data Played { level: Text, recording: Recording?, claimed_frames: Int?, revision: Int? }

fn Played.frames(self) -> Int { @recording?.frames() else 0 }

// Fails with 400 if the well-formed recordings have too many frames between them.
pub fn read_recordings(sent: SentRuns) -> List<Played> {
  var all = List<Played>(), frames = 0
  for SentRun { level, recording: text, claimed_frames, revision } in sent {
    played = Played { level, recording: recording.parse(text), claimed_frames, revision }
    frames += played.frames()
    if frames > 180_000 {
      fail error.with_logged_field(
        error.bad_request("may have at most 180000 frames in all"),
        "runs",
      )
    }

    all.push(played)
  }

  all
}

// A run that's accepted has the first four fields, and one that's refused has `status` and the last
// two. The others are left out.
pub data RunResult is Json {
  status: Int,
  run: RunView? = none,
  claim_matches: Bool?? = none,
  outdated: Bool? = none,
  error: Text? = none,
  message: Text? = none,
}

// These are what an upload is told.
const malformed = RunResult {
  status: 400,
  error: "bad_request",
  message: "recording: {Recording.misfit}",
}

const unknown_level = RunResult { status: 404, error: "not_found", message: "it wasn't found" }
const over_quota = RunResult { status: 409, error: "conflict", message: rules.no_room }

// Takes the first few of these runs. Other writers wait for a batch, so it has no more frames than
// one upload may. In a level with a runaway platform, a whole sync's would take longer than the
// store allows a change.
pub fn take_batch(
  edit state: State,
  player: Str,
  waiting: [Played],
  now: Moment,
) -> List<RunResult> {
  var results = List<RunResult>(), frames = 0
  for played in waiting {
    frames += played.frames()
    if frames > max_frames { break }
    results.push(take_run(edit state, player, played, now))
  }

  results
}

fn take_run(edit state: State, player: Str, played: Played, now: Moment) -> RunResult {
  presses = played.recording else return malformed
  revision = state.revision(played.level) else return unknown_level
  key: RunKey = (played.level, player, presses.id())

  // Left to the rules, a run that's over the quota would undo the others in its change.
  if not state.runs.has(key) and not has_room(state, player, runs: 1, holds: presses.holds.size) {
    return over_quota
  }

  is_new = runs.add_run(edit state, key, presses, now)
  run = state.runs.get(key) else panic("the run has been added")

  // A claim about another layout says nothing of the handheld's physics.
  outdated = played.revision is some(played_in) and played_in != revision
  claimed = if outdated { none } else { played.claimed_frames }
  RunResult {
    status: if is_new { 201 } else { 200 },
    run: view(key.2, run, revision),
    claim_matches: some(claimed.map(frames => run.outcome.time() == frames)),
    outdated,
  }
}
