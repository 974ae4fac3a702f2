// The routes for rankings and ghosts.
import json { Json }
import server/http { Anyone, Request, SignedIn }
import server/members { Members }
import server/verbs { Verbs }
import ./accounts { name_of }
import ./paging { Wanted }
import ./ranking
import ./replay { replay }
import ./state { database, Record, State }

pub fn add_routes(edit router: http.Router<Text>) {
  router.read("GET /levels/:id/ranking", show_ranking)
  router.read("GET /levels/:id/standing", show_standing)
}

pub data Place is Json { rank: Int, player: Text, frames: Int }

fn place(state: State, players: Members, id: Str, player: Str, record: Record) -> Place {
  rank = ranking.rank_of(state, (id, record.revision), record.frames)
  Place { rank, player: name_of(players, player), frames: record.frames }
}

// Until `runs_to_retry` is 0, the ranking lacks some runs from before an edit.
data Ranking { revision: Int, runs_to_retry: Int, places: List<Place>, next: Text? }
Ranking is Json { writes_null = true }

fn show_ranking(_: Anyone, request: Request, id: Str, wanted: Wanted) -> Ranking {
  players = database.members()
  database.read(request, state => {
    board = ranking.board_of(state, id)
    page = ranking.records_on(state, board)
      .page(wanted.from, wanted.limit, ((_, player), record) => {
        place(state, players, id, player, record)
      })

    Ranking {
      revision: board.1,
      runs_to_retry: state.runs_to_retry(id),
      places: page.items,
      next: page.next,
    }
  })
}

// A ghost has the rival's path and not their buttons, which anyone could upload as their own.
pub data Ghost is Json { rival: Place, path: List<(Int, Int)> }

// A player's own place in a level, and the ghost for them to chase.
pub data Standing { revision: Int, runs_to_retry: Int, best: Place?, ghost: Ghost? }
pub Standing is Json { writes_null = true }

pub fn standing(state: State, players: Members, id: Str, player: Str) -> Standing {
  level = state.level(id)
  best = state.record(id, player).map(record => place(state, players, id, player, record))
  ghost = ranking.rival_of(state, id, player).map(((rival, record)) => {
    run = state.runs.get((id, rival, record.run)) else panic("a record has its run")
    path = replay(level.layout, run.recording).pairs()
    Ghost { rival: place(state, players, id, rival, record), path }
  })

  Standing { revision: level.revision, runs_to_retry: state.runs_to_retry(id), best, ghost }
}

fn show_standing(caller: SignedIn<Text>, request: Request, id: Str) -> Standing {
  players = database.members()
  database.read(request, state => standing(state, players, id, caller.id))
}
