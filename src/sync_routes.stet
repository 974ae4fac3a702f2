// The route that saves an evening's runs, and tells a handheld what has changed.
import format
import json { Json }
import time
import server/http { Request, SignedIn }
import server/verbs { Verbs }
import ./accounts { read_with_players }
import ./state { database }
import ./sync_levels { Changes, changes, HeldLevels }
import ./sync_runs { read_recordings, RunResult, SentRuns, take_batch, with_recordings }

pub fn add_routes(edit router: http.Router<Text>) {
  // 200 of the longest recordings take 18 MB, and have to be read to be told from malformed ones.
  router.with(http.Options { max_body: 20_000_000 }, group => group.write("POST /sync", sync))
}

data Sync is Json { runs: SentRuns = [], levels: HeldLevels = [] }
data Synced is Json { runs: List<RunResult>, changes: format.Flat<Changes> }

fn sync(caller: SignedIn<Text>, request: Request, sent: Sync) -> Synced {
  recordings = request.compute(() => read_recordings(sent.runs))
  played = with_recordings(sent.runs, recordings)
  var runs = List<RunResult>()

  {
    // Unlike `write`, `change` ignores an idempotency key. A repeat is recognized by its run's id.
    while runs.size < played.size {
      waiting = played[runs.size..]
      runs += database.change(caller, (state, tx) => {
        take_batch(edit state, tx.user_id, waiting, tx.now)
      })
    }

    // Paths are replayed in a read, so that no writer waits for them.
    monday = time.date(Clock.now()).monday()
    changed = read_with_players(request, (state, players) => {
      changes(state, players, caller.id, sent.levels, monday)
    })

    Synced { runs, changes: format.Flat { value: changed } }
  } catch failure {
    // A status such as 507 says that nothing was saved.
    fail if runs.any(run => run.status == 201) { failure.as_partly_done() } else { failure }
  }
}
