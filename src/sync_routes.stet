// The route that saves an evening's runs, and tells a handheld what has changed.
import json { Json }
import server/http { Request, SignedIn }
import server/verbs { Verbs }
import ./state { database }
import ./sync_runs { read_recordings, RunResult, SentRuns, take_batch }

pub fn add_routes(edit router: http.Router<Text>) {
  // 200 of the longest recordings take 18 MB, and have to be read to be told from malformed ones.
  router.with(http.Options { max_body: 20_000_000 }, group => group.write("POST /sync", sync))
}

data Sync is Json { runs: SentRuns = [] }
data Synced is Json { runs: List<RunResult> }

fn sync(caller: SignedIn<Text>, request: Request, sent: Sync) -> Synced {
  played = request.compute(() => read_recordings(sent.runs))

  var runs = List<RunResult>()

  {
    // Unlike `write`, `change` ignores an idempotency key. A repeat is recognized by its run's id.
    while runs.size < played.size {
      waiting = played[runs.size..]
      runs += database.change(caller, (state, tx) => {
        take_batch(edit state, tx.user_id, waiting, tx.now)
      })
    }

    Synced { runs }
  } catch failure {
    // A status such as 507 says that nothing was saved.
    fail if runs.any(run => run.status == 201) { failure.as_partly_done() } else { failure }
  }
}
