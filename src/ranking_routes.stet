// The routes for rankings, ghosts and leaders.
import json { Json }
import server/http { Anyone, Request, SignedIn }
import server/members { Members }
import server/verbs { Verbs }
import ./accounts { name_of, read_with_players }
import ./layout { Layout }
import ./paging { Wanted }
import ./ranking { board_of, leader_of, rank_of, records_on, rival_of }
import ./replay { replay }
import ./state { Record, RunKey, State }

pub fn add_routes(edit router: http.Router<Text>) {
  router.read("GET /levels/:id/ranking", show_ranking)
  router.read("GET /levels/:id/standing", show_standing)
  router.read("GET /levels/:id/leader", show_leader)
}

pub data Place is Json { rank: Int, player: Text, frames: Int }

fn place(state: State, players: Members, id: Str, player: Str, record: Record) -> Place {
  rank = rank_of(state, (id, record.revision), record.frames)
  Place { rank, player: name_of(players, player), frames: record.frames }
}

// Whether this shows the player's name, and their record in the level as it is now.
spec fn is_place_of(state: State, players: Members, id: Str, player: Str, shown: Place) -> Bool {
  state.record(id, player) is some(record)
    and shown.frames == record.frames
    and shown.player == name_of(players, player)
    and shown.rank == rank_of(state, (id, record.revision), record.frames)
}

// Until `runs_to_retry` is 0, the ranking lacks some runs from before an edit.
data Ranking { revision: Int, runs_to_retry: Int, places: List<Place>, next: Text? }
Ranking is Json { writes_null = true }

fn ranking_page(state: State, players: Members, id: Str, wanted: Wanted) -> Ranking {
  // No time from an old layout is ranked. A proof only learns which rows a walk by an index has
  // from its `keys`, so this supposes that the store can list those without a panic.
  claim if succeeds and records_on(state, board_of(state, id)).keys() returns _ {
    every shown in result.places {
      any player: Text { is_place_of(state, players, id, player, shown) }
    }
  }

  claim if succeeds {
    result.revision == state.revision(id) and result.runs_to_retry == state.runs_to_retry(id)
  }

  board = board_of(state, id)
  page = records_on(state, board).page(wanted.from, wanted.limit, (key, record) => (key, record))
  prove if records_on(state, board).keys() returns keys {
    every (key, record) in page.items { keys.has(key) and state.record(id, key.1) == some(record) }
  }

  Ranking {
    revision: board.1,
    runs_to_retry: state.runs_to_retry(id),
    places: page.items.map((((_, player), record)) => place(state, players, id, player, record)),
    next: page.next,
  }
}

fn show_ranking(_: Anyone, request: Request, id: Str, wanted: Wanted) -> Ranking {
  claim if succeeds { ranking_page(id: id) returned result }

  read_with_players(request, (state, players) => ranking_page(state, players, id, wanted))
}

// Replays the run that earned a record.
fn path_of(state: State, layout: Layout, key: RunKey) -> List<(Int, Int)> {
  run = state.runs.get(key) else panic("a record has its run")
  replay(layout, run.recording).pairs()
}

// A ghost has the rival's path and not their buttons, which anyone could upload as their own.
pub data Ghost is Json { rival: Place, path: List<(Int, Int)> }

// A player's own place in a level, and the ghost for them to chase.
pub data Standing { revision: Int, runs_to_retry: Int, best: Place?, ghost: Ghost? }
pub Standing is Json { writes_null = true }

pub fn standing(state: State, players: Members, id: Str, player: Str) -> Standing {
  claim succeeds == state.levels.has(id)
  claim if succeeds {
    result.revision == state.revision(id) and result.runs_to_retry == state.runs_to_retry(id)
  }

  claim if succeeds {
    match result.best {
      some(shown) => is_place_of(state, players, id, player, shown)
      none => state.record(id, player) is none
    }
  }

  // The ghost is the rival's place, and the path of the run that earned it.
  claim if succeeds and rival_of(state, id, player) returns found {
    match found {
      some((rival, record)) => result.ghost is some(ghost)
        and is_place_of(state, players, id, rival, ghost.rival)
        and state.levels.row(id) is some(level)
        and state.runs.row((id, rival, record.run)) is some(run)
        and ghost.path == replay(level.layout, run.recording).pairs()
      none => result.ghost is none
    }
  }

  level = state.level(id)
  best = state.record(id, player).map(record => place(state, players, id, player, record))
  ghost = rival_of(state, id, player).map(((rival, record)) => {
    path = path_of(state, level.layout, (id, rival, record.run))
    Ghost { rival: place(state, players, id, rival, record), path }
  })

  Standing { revision: level.revision, runs_to_retry: state.runs_to_retry(id), best, ghost }
}

fn show_standing(caller: SignedIn<Text>, request: Request, id: Str) -> Standing {
  claim if succeeds { standing(id: id, player: caller.id) returned result }

  read_with_players(request, (state, players) => standing(state, players, id, caller.id))
}

pub data Leader is Json { place: Place, path: List<(Int, Int)> }

// The head of a level's ranking. Until `runs_to_retry` is 0, an old run may still overtake it.
pub data Lead { revision: Int, runs_to_retry: Int, leader: Leader? }
pub Lead is Json { writes_null = true }

pub fn lead(state: State, players: Members, id: Str) -> Lead {
  claim succeeds == state.levels.has(id)
  claim if succeeds {
    result.revision == state.revision(id) and result.runs_to_retry == state.runs_to_retry(id)
  }

  // It has the leader's place, and the path of the run that earned it.
  claim if succeeds and leader_of(state, id) returns found {
    match found {
      some((player, record)) => result.leader is some(leader)
        and is_place_of(state, players, id, player, leader.place)
        and state.levels.row(id) is some(level)
        and state.runs.row((id, player, record.run)) is some(run)
        and leader.path == replay(level.layout, run.recording).pairs()
      none => result.leader is none
    }
  }

  level = state.level(id)
  leader = leader_of(state, id).map(((player, record)) => {
    path = path_of(state, level.layout, (id, player, record.run))
    Leader { place: place(state, players, id, player, record), path }
  })

  Lead { revision: level.revision, runs_to_retry: state.runs_to_retry(id), leader }
}

fn show_leader(_: SignedIn<Text>, request: Request, id: Str) -> Lead {
  claim if succeeds { lead(id: id) returned result }

  read_with_players(request, (state, players) => lead(state, players, id))
}
