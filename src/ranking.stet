// A level's ranking, which has each player's record in the level as it is now.
import ./recording { max_frames }
import ./state { Record, State }

// A level's id and its revision.
pub type Board = (Text, Int)

pub fn board_of(state: State, id: Str) -> Board { (id, state.level(id).revision) }

// Players who tie share a rank.
pub fn rank_of(state: State, board: Board, frames: Int) -> Int {
  1 + state.records.all_by(it => it.board).under(board).before((board.0, board.1, frames)).count()
}

// Returns the player whose ghost this one should chase, and their record. That's the slowest record
// that beats their own, or the slowest of all if they have none yet.
pub fn rival_of(state: State, id: Str, player: Str) -> (Text, Record)? {
  // A ghost is a record in the level as it is now, and is really faster than the player's own.
  tested claim if succeeds and result is some((rival, record)) {
    state.record(id, rival) == some(record)
      and if state.record(id, player) is some(own) { record.frames < own.frames }
  }

  board = board_of(state, id)
  to_beat = state.record(id, player)?.frames else max_frames + 1
  faster = state.records.all_by(it => it.board).under(board).before((id, board.1, to_beat))
  ((_, rival), record) = try faster.reversed().limit(1).to_list().first()
  (rival, record)
}
