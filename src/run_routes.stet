// The routes for a player's own runs. Each key is made from the caller's id, so nobody is shown
// another player's buttons.
import format
import json { Json }
import server/http { Request, Response, SignedIn }
import server/members { Members }
import server/rules
import server/verbs { Verbs }
import ./honesty { is_honest }
import ./paging { Wanted }
import ./ranking_routes { Standing, standing }
import ./recording { Recording }
import ./replay { Ending, replay }
import ./runs
import ./state { database, Run, RunKey, State }

pub fn add_routes(edit router: http.Router<Text>) {
  router.write("POST /levels/:id/runs", upload)
  router.read("GET /levels/:id/runs", list)
  router.read("GET /levels/:id/runs/:run", show)
  router.write("DELETE /levels/:id/runs/:run", delete)
}

// A run that's waiting to be tried again after an edit has no `ending` or `frames`.
pub data RunView { id: Text, uploaded_at: Moment, ending: Ending?, frames: Int? }
pub RunView is Json { writes_null = true }

pub fn view(id: Str, run: Run, revision: Int) -> RunView {
  outcome = if run.revision == revision { some(run.outcome) } else { none }
  RunView { id, uploaded_at: run.uploaded_at, ending: outcome?.ending, frames: outcome?.frames }
}

data Upload is Json { recording: Recording, claimed_frames: Int? = none }

// `claim_matches` tells a tinkerer whether their handheld's physics agree with ours. That's the
// only use of what it claims.
data Report { run: RunView, claim_matches: Bool?, standing: format.Flat<Standing> }
Report is Json { writes_null = true }

// Saves a run, and returns whether it's new.
fn accept(
  edit state: State,
  players: Members,
  key: RunKey,
  sent: Upload,
  now: Moment,
) -> (Bool, Report) {
  proved require sent.recording.id() returns _ and key.2 == sent.recording.id()
  claim if succeeds and is_honest(old state) { is_honest(state) }

  // The frames that are reported are those of a replay in the level as it is now.
  claim if succeeds and is_honest(old state) {
    state.levels.row(key.0) is some(level)
      and state.runs.row(key) is some(run)
      and (not result.0 or run.recording == sent.recording)
      and result.1.run.ending == replay(level.layout, run.recording).ending
      and result.1.run.frames == replay(level.layout, run.recording).path.size - 1
  }

  // Its standing is the one that privacy.stet is about.
  claim if succeeds {
    identical(result.1.standing.value, standing(state, players, key.0, key.1))
  }

  (id, player, run_id) = key
  is_new = runs.add_run(edit state, key, sent.recording, now)
  run = state.runs.get(key) else panic("the run has been added")
  report = Report {
    run: view(run_id, run, run.revision),
    claim_matches: sent.claimed_frames.map(claimed => run.outcome.time() == claimed),
    standing: format.Flat { value: standing(state, players, id, player) },
  }

  (is_new, report)
}

fn upload(caller: SignedIn<Text>, request: Request, id: Str, sent: Upload) -> Response {
  run_id = sent.recording.id()

  // A repeat is recognized by the run's id. An idempotency key would have the report kept for a
  // day, with a ghost that no quota counts and times that an edit makes void.
  player = rules.caller(caller).ignore_idempotency_key()
  database.write(request, player, (state, tx) => {
    (is_new, report) = accept(edit state, tx.members, (id, tx.user_id, run_id), sent, tx.now)
    http.json_of(if is_new { 201 } else { 200 }, report)
  })
}

data RunList { runs: List<RunView>, next: Text? }
RunList is Json { writes_null = true }

fn list(caller: SignedIn<Text>, request: Request, id: Str, wanted: Wanted) -> RunList {
  database.read(request, state => {
    revision = state.level(id).revision
    own = state.runs.all().under((id, caller.id))
    page = own.page(wanted.from, wanted.limit, ((_, _, run_id), run) => view(run_id, run, revision))
    RunList { runs: page.items, next: page.next }
  })
}

data RunDetails is Json { run: RunView, recording: Recording, path: List<(Int, Int)> }

fn show(caller: SignedIn<Text>, request: Request, id: Str, run: Str) -> RunDetails {
  database.read(request, state => {
    level = state.level(id)
    found = state.run((id, caller.id, run))
    path = replay(level.layout, found.recording).pairs()
    RunDetails { run: view(run, found, level.revision), recording: found.recording, path }
  })
}

fn delete(caller: SignedIn<Text>, request: Request, id: Str, run: Str) -> Response {
  database.write(request, caller, (state, tx) => {
    runs.remove_run(edit state, (id, tx.user_id, run))
    http.empty(204)
  })
}
