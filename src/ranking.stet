// A level's ranking, which has each player's record.
import ./state { Record, State }

// Players who tie share a rank.
pub fn rank_of(state: State, id: Str, frames: Int) -> Int {
  1 + state.records.all_by(it => it.board).under(id).before((id, frames)).count()
}

// Returns the player whose ghost this one should chase, and their record. That's the slowest record
// that beats their own, or the slowest of all if they have none yet.
pub fn rival_of(state: State, id: Str, player: Str) -> (Text, Record)? {
  var faster = state.records.all_by(it => it.board).under(id)
  if state.records.get((id, player)) is some(own) { faster = faster.before((id, own.frames)) }
  ((_, rival), record) = try faster.reversed().limit(1).to_list().first()
  (rival, record)
}
