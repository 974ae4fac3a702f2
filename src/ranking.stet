// A level's ranking, which has each player's record in the level as it is now.
import server/store
import ./honesty { is_honest }
import ./state { Record, State }

// A level's id and its revision.
pub type Board = (Text, Int)

pub fn board_of(state: State, id: Str) -> Board { (id, state.level(id).revision) }

type RecordKey = (Text, Text)
type Position = (Text, Int, Int, Moment)  // a board, a time on it, and when that was uploaded

// A walk through some records, fastest first, and in a tie earliest first.
pub type Records = store.Iter<RecordKey, Record, store.InMemory, store.ByIndex<Position>>

pub fn records_on(state: State, board: Board) -> Records {
  state.records.all_by(it => it.board).under(board)
}

// Whether this row is on the board, and is really faster than `to_beat` if there's one.
spec fn is_ahead(key: RecordKey, record: Record, board: Board, to_beat: Int?) -> Bool {
  key.0 == board.0
    and record.revision == board.1
    and if to_beat is some(frames) { record.frames < frames }
}

fn faster_than(state: State, board: Board, frames: Int) -> Records {
  claim if result.keys() returns keys {
    every key: RecordKey {
      keys.has(key)
        == (state.records.row(key) is some(record) and is_ahead(key, record, board, frames))
    }
  }

  records_on(state, board).before(position(board, frames))
}

fn position(board: Board, frames: Int) -> store.Prefix<Position> {
  claim every at: Position {
    if at.0 == board.0 and at.1 == board.1 { result.follows(at) == (at.2 < frames) }
  } by {
    positions_are_in_order(board.0, board.1, frames, at.2, at.3)
  }

  (board.0, board.1, frames)
}

spec fn as_prefix(time: (Text, Int, Int)) -> store.Prefix<Position> { time }

// The prover only finds how the index orders its parts when it's asked about one pair of keys.
proof fn positions_are_in_order(id: Text, revision: Int, frames: Int, other: Int, at: Moment) {
  claim as_prefix((id, revision, frames)).follows((id, revision, other, at)) == (other < frames)
}

// Players who tie share a rank.
pub fn rank_of(state: State, board: Board, frames: Int) -> Int {
  claim result == 1 + faster_than(state, board, frames).count()

  // `faster_than` is proved to have just these rows, but the store tells a proof nothing about
  // `count` on a walk by an index. Listing the rows instead would make a low rank slow.
  tested claim result
    == 1 + state.records.all()
      .under(board.0)
      .values()
      .count(record => { record.revision == board.1 and record.frames < frames })

  1 + faster_than(state, board, frames).count()
}

// Whether none of this player's runs took the same time as that record's, and was uploaded sooner.
spec fn came_first(state: State, key: RecordKey, record: Record, player: Str) -> Bool {
  state.runs.row((key.0, key.1, record.run)) is some(ranked) and every run_id: Text {
    if state.runs.row((key.0, player, run_id)) is some(run)
        and run.revision == record.revision
        and run.outcome.time() == record.frames {
      ranked.uploaded_at <= run.uploaded_at
    }
  }
}

// Nobody is listed ahead of a player by equalling their time with a later run.
pub proof fn a_later_tie_never_gets_ahead(state: State, board: Board, ahead: Size, behind: Size) {
  require is_honest(state), state.revision(board.0) == board.1
  claim if records_on(state, board).to_list() returns listed and ahead <= behind < listed.size {
    came_first(state, listed[ahead].0, listed[ahead].1, listed[behind].0.1)
  }

  if records_on(state, board).to_list() returns listed and ahead <= behind < listed.size {
    is_on_board(state, board, ahead)
    is_on_board(state, board, behind)
    board_is_in_order(state, board, ahead, behind)
  }
}

proof fn is_on_board(state: State, board: Board, at: Size) {
  claim if records_on(state, board).to_list() returns listed and at < listed.size {
    state.records.row(listed[at].0) == some(listed[at].1)
      and is_ahead(listed[at].0, listed[at].1, board, none)
  }
}

proof fn board_is_in_order(state: State, board: Board, ahead: Size, behind: Size) {
  claim if records_on(state, board).to_list() returns listed and ahead <= behind < listed.size {
    listed[ahead].1.order() <= listed[behind].1.order()
  }

  is_on_board(state, board, ahead)
  is_on_board(state, board, behind)
}

// Returns the player whom the ranking lists first, even in a tie, and their record.
pub fn leader_of(state: State, id: Str) -> (Text, Record)? {
  claim succeeds == state.levels.has(id)

  // The leader has a record in the level as it is now.
  claim if succeeds and result is some((leader, record)) {
    state.record(id, leader) == some(record)
  }

  // If anyone has a record then there's a leader, and nobody is faster, or as fast and earlier.
  claim if succeeds {
    every other: Text {
      if state.record(id, other) is some(theirs) {
        result is some((_, record)) and record.order() <= theirs.order()
      }
    }
  }

  // Equalling a record doesn't take the lead.
  claim if succeeds and is_honest(state) and result is some((leader, record)) {
    every other: Text { came_first(state, (id, leader), record, other) }
  }

  ((_, leader), record) = try head_of(state, board_of(state, id))
  (leader, record)
}

fn head_of(state: State, board: Board) -> (RecordKey, Record)? {
  claim if result is some((key, record)) {
    state.records.row(key) == some(record) and is_ahead(key, record, board, none)
  }

  claim every key: RecordKey {
    if state.records.row(key) is some(other) and is_ahead(key, other, board, none) {
      result is some((_, record)) and record.order() <= other.order()
    }
  }

  records_on(state, board).limit(1).to_list().first()
}

// Whether a record is really faster than this player's own, if they have one.
pub spec fn beats(state: State, id: Str, player: Str, record: Record) -> Bool {
  if state.record(id, player) is some(own) { record.frames < own.frames }
}

// Returns the player whose ghost this one should chase, and their record. That's the slowest record
// that beats their own, or the slowest of all if they have none yet.
pub fn rival_of(state: State, id: Str, player: Str) -> (Text, Record)? {
  claim succeeds == state.levels.has(id)

  // A ghost is someone else's record in the level as it is now, and is really faster.
  claim if succeeds and result is some((rival, record)) {
    rival != player and state.record(id, rival) == some(record) and beats(state, id, player, record)
  }

  // If anyone is faster then there's a ghost, and none of them is closer.
  claim if succeeds {
    every other: Text {
      if state.record(id, other) is some(faster) and beats(state, id, player, faster) {
        result is some((_, record)) and faster.frames <= record.frames
      }
    }
  }

  ((_, rival), record) =
    try slowest_ahead(state, board_of(state, id), state.record(id, player)?.frames)
  (rival, record)
}

fn slowest_ahead(state: State, board: Board, to_beat: Int?) -> (RecordKey, Record)? {
  claim if result is some((key, record)) {
    state.records.row(key) == some(record) and is_ahead(key, record, board, to_beat)
  }

  claim every key: RecordKey {
    if state.records.row(key) is some(other) and is_ahead(key, other, board, to_beat) {
      result is some((_, record)) and other.frames <= record.frames
    }
  }

  frames = to_beat else return records_on(state, board).reversed().limit(1).to_list().first()
  faster_than(state, board, frames).reversed().limit(1).to_list().first()
}
