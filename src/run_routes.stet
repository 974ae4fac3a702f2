// The routes for a player's own runs. Each key is made from the caller's id, so nobody is shown
// another player's buttons.
import error
import json { Json }
import server/http { Request, Response, SignedIn }
import server/verbs { Verbs }
import ./paging { Wanted }
import ./ranking_routes { Ghost, Place, Standing, standing }
import ./recording { Recording }
import ./replay { Ending, replay }
import ./runs
import ./state { database, Run }

pub fn add_routes(edit router: http.Router<Text>) {
  router.write("POST /levels/:id/runs", upload)
  router.read("GET /levels/:id/runs", list)
  router.read("GET /levels/:id/runs/:run", show)
}

data RunView is Json { id: Text, uploaded_at: Moment, ending: Ending, frames: Int }

fn view(id: Str, run: Run) -> RunView {
  RunView {
    id,
    uploaded_at: run.uploaded_at,
    ending: run.outcome.ending,
    frames: run.outcome.frames,
  }
}

data Upload is Json { recording: Recording, claimed_frames: Int? = none }

// `claim_matches` tells a tinkerer whether their handheld's physics agree with ours. That's the
// only use of what it claims.
data Report { run: RunView, claim_matches: Bool?, best: Place?, ghost: Ghost? }
Report is Json { writes_null = true }

fn upload(caller: SignedIn<Text>, request: Request, id: Str, sent: Upload) -> Response {
  run_id = sent.recording.id()
  database.write(request, caller, (state, tx) => {
    key = (id, tx.user_id, run_id)
    is_new = runs.add_run(edit state, key, sent.recording, tx.now)
    run = state.runs.get(key) else panic("the run has been added")
    claim_matches = sent.claimed_frames.map(claimed => run.outcome.time() == claimed)
    Standing { best, ghost } = standing(state, tx.members, id, tx.user_id)
    report = Report { run: view(run_id, run), claim_matches, best, ghost }
    http.json_of(if is_new { 201 } else { 200 }, report)
  })
}

data RunList { runs: List<RunView>, next: Text? }
RunList is Json { writes_null = true }

fn list(caller: SignedIn<Text>, request: Request, id: Str, wanted: Wanted) -> RunList {
  database.read(request, state => {
    if not state.levels.has(id) { fail error.not_found() }
    own = state.runs.all().under((id, caller.id))
    page = own.page(wanted.from, wanted.limit, ((_, _, run_id), run) => view(run_id, run))
    RunList { runs: page.items, next: page.next }
  })
}

data RunDetails is Json { run: RunView, recording: Recording, path: List<(Int, Int)> }

fn show(caller: SignedIn<Text>, request: Request, id: Str, run: Str) -> RunDetails {
  database.read(request, state => {
    level = state.level(id)
    found = error.found(state.runs.get((id, caller.id, run)))
    path = replay(level.layout, found.recording).pairs()
    RunDetails { run: view(run, found), recording: found.recording, path }
  })
}
