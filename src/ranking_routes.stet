// The routes for rankings, ghosts and leaders.
import format
import json { Json }
import server/http { Anyone, Request, SignedIn }
import server/members { Members }
import server/verbs { Verbs }
import ./accounts { name_of, read_with_players }
import ./layout { Layout }
import ./paging { Wanted }
import ./ranking { board_of, leader_of, rank_of, records_on, rival_of }
import ./replay { replay }
import ./state { Record, State }

pub fn add_routes(edit router: http.Router<Text>) {
  router.read("GET /levels/:id/ranking", show_ranking)
  router.read("GET /levels/:id/standing", show_standing)
  router.read("GET /levels/:id/leader", show_leader)
}

pub data Place is Json { rank: Int, player: Text, frames: Int }

fn place(state: State, players: Members, id: Str, player: Str, record: Record) -> Place {
  rank = rank_of(state, (id, record.revision), record.frames)
  Place { rank, player: name_of(players, player), frames: record.frames }
}

// Whether this shows the player's name, and their record in the level as it is now.
spec fn is_place_of(state: State, players: Members, id: Str, player: Str, shown: Place) -> Bool {
  state.record(id, player) is some(record)
    and shown.frames == record.frames
    and shown.player == name_of(players, player)
    and shown.rank == rank_of(state, (id, record.revision), record.frames)
}

// Until `runs_to_retry` is 0, the ranking lacks some runs from before an edit.
data Ranking { revision: Int, runs_to_retry: Int, places: List<Place>, next: Text? }
Ranking is Json { writes_null = true }

fn ranking_page(state: State, players: Members, id: Str, wanted: Wanted) -> Ranking {
  // No time from an old layout is ranked. A proof only learns which rows a walk by an index has
  // from its `keys`, so this supposes that the store can list those without a panic.
  claim if succeeds and records_on(state, board_of(state, id)).keys() returns _ {
    every shown in result.places {
      any player: Text { is_place_of(state, players, id, player, shown) }
    }
  }

  claim if succeeds {
    result.revision == state.revision(id) and result.runs_to_retry == state.runs_to_retry(id)
  }

  board = board_of(state, id)
  page = records_on(state, board).page(wanted.from, wanted.limit, (key, record) => (key, record))
  prove if records_on(state, board).keys() returns keys {
    every (key, record) in page.items { keys.has(key) and state.record(id, key.1) == some(record) }
  }

  Ranking {
    revision: board.1,
    runs_to_retry: state.runs_to_retry(id),
    places: page.items.map((((_, player), record)) => place(state, players, id, player, record)),
    next: page.next,
  }
}

fn show_ranking(_: Anyone, request: Request, id: Str, wanted: Wanted) -> Ranking {
  claim if succeeds { ranking_page(id: id) returned result }

  read_with_players(request, (state, players) => ranking_page(state, players, id, wanted))
}

// A record as a ghost or a leader. It has its run's path and not the buttons, which anyone could
// upload as their own.
pub data ShownRun<Role> { role: format.Flat<Role>, path: List<(Int, Int)> }

pub ShownRun<Role: Json> is Json

// The two roles differ only in what their JSON calls the place.
pub data Rival is Json { rival: Place }
pub data Leader is Json { place: Place }

fn shown_run<Role: Owned>(
  state: State,
  players: Members,
  id: Str,
  layout: Layout,
  found: (Text, Record)?,
  in_role: fn(Place) -> Role,
) -> ShownRun<Role>? {
  (player, record) = try found
  run = state.runs.get((id, player, record.run)) else panic("a record has its run")
  role = in_role(place(state, players, id, player, record))
  ShownRun { role: format.Flat { value: role }, path: replay(layout, run.recording).pairs() }
}

// Whether these are the place of the record that was found, and the path of the run that earned it.
// If none was found, nothing is shown.
spec fn shows_record(
  state: State,
  players: Members,
  id: Str,
  found: (Text, Record)?,
  shown_place: Place?,
  shown_path: List<(Int, Int)>?,
) -> Bool {
  (player, record) = found else return shown_place is none and shown_path is none
  shown_place is some(shown)
    and is_place_of(state, players, id, player, shown)
    and state.levels.row(id) is some(level)
    and state.runs.row((id, player, record.run)) is some(run)
    and shown_path is some(path)
    and path == replay(level.layout, run.recording).pairs()
}

// A player's own place in a level, and the ghost for them to chase.
pub data Standing { revision: Int, runs_to_retry: Int, best: Place?, ghost: ShownRun<Rival>? }
pub Standing is Json { writes_null = true }

pub fn standing(state: State, players: Members, id: Str, player: Str) -> Standing {
  claim succeeds == state.levels.has(id)
  claim if succeeds {
    result.revision == state.revision(id) and result.runs_to_retry == state.runs_to_retry(id)
  }

  claim if succeeds {
    match result.best {
      some(shown) => is_place_of(state, players, id, player, shown)
      none => state.record(id, player) is none
    }
  }

  claim if succeeds and rival_of(state, id, player) returns found {
    shows_record(state, players, id, found, result.ghost?.role.value.rival, result.ghost?.path)
  }

  level = state.level(id)
  best = state.record(id, player).map(record => place(state, players, id, player, record))
  chased = rival_of(state, id, player)
  ghost = shown_run(state, players, id, level.layout, chased, rival => Rival { rival })
  Standing { revision: level.revision, runs_to_retry: state.runs_to_retry(id), best, ghost }
}

fn show_standing(caller: SignedIn<Text>, request: Request, id: Str) -> Standing {
  claim if succeeds { standing(id: id, player: caller.id) returned result }

  read_with_players(request, (state, players) => standing(state, players, id, caller.id))
}

// The head of a level's ranking. Until `runs_to_retry` is 0, an old run may still overtake it.
pub data RankingHead { revision: Int, runs_to_retry: Int, leader: ShownRun<Leader>? }
pub RankingHead is Json { writes_null = true }

pub fn ranking_head(state: State, players: Members, id: Str) -> RankingHead {
  claim succeeds == state.levels.has(id)
  claim if succeeds {
    result.revision == state.revision(id) and result.runs_to_retry == state.runs_to_retry(id)
  }

  claim if succeeds and leader_of(state, id) returns found {
    shows_record(state, players, id, found, result.leader?.role.value.place, result.leader?.path)
  }

  level = state.level(id)
  first = leader_of(state, id)
  leader = shown_run(state, players, id, level.layout, first, top => Leader { place: top })
  RankingHead { revision: level.revision, runs_to_retry: state.runs_to_retry(id), leader }
}

fn show_leader(_: SignedIn<Text>, request: Request, id: Str) -> RankingHead {
  claim if succeeds { ranking_head(id: id) returned result }

  read_with_players(request, (state, players) => ranking_head(state, players, id))
}
