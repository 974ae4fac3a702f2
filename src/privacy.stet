// Proves that a standing or a leader gives away nothing of anyone's buttons but their path.
// Nothing calls this code. A run's id is a hash of its buttons, which this leaves as it is, so it's
// main.tests that checks that no id is shown, and that tries the other routes.
import error
import server/members { Members }
import ./ranking_routes { ranking_head, Standing, standing }
import ./recording { Recording }
import ./replay { replay }
import ./state { RunKey, State }
import ./sync_levels { entry, Held }

// A refusal could give a secret away too, so it's compared like any other reply.
type Answer = replied(Standing) | refused(error.Error)

fn answer(state: State, players: Members, id: Str, viewer: Str) -> Answer {
  :replied(standing(state, players, id, viewer) catch refusal { return :refused(refusal) })
}

// Giving any run other buttons that make the same path makes no difference to anyone's standing.
pub fn a_standing_hides_buttons(
  edit state: State,
  players: Members,
  id: Str,
  viewer: Str,
  secret: RunKey,
  other_buttons: Recording,
) -> ProofOnly<Bool> fails nothing {
  claim result

  before = answer(state, players, id, viewer)
  swap_buttons_if_same_path(edit state, secret, other_buttons)
  after = answer(state, players, id, viewer)

  // The ghost is the only part of a standing that's made from buttons.
  prove if before is :replied(a) and after is :replied(b) { identical(a.ghost, b.ghost) }
  proof_only(identical(before, after))
}

// The same goes for a level's leader.
pub fn a_leader_hides_buttons(
  edit state: State,
  players: Members,
  id: Str,
  secret: RunKey,
  other_buttons: Recording,
) -> ProofOnly<Bool> fails nothing {
  claim result

  if not state.levels.has(id) { return proof_only(true) }
  before = ranking_head(state, players, id) catch _ { return proof_only(false) }
  swap_buttons_if_same_path(edit state, secret, other_buttons)
  after = ranking_head(state, players, id) catch _ { return proof_only(false) }
  proof_only(identical(before, after))
}

// And for an entry in a sync, with its tags, whatever tags are sent as guesses.
pub fn a_sync_hides_buttons(
  edit state: State,
  players: Members,
  held: Held,
  room: Int,
  viewer: Str,
  secret: RunKey,
  other_buttons: Recording,
) -> ProofOnly<Bool> fails nothing {
  claim result

  if not state.levels.has(held.id) { return proof_only(true) }
  before = entry(state, players, viewer, held, room) catch _ { return proof_only(false) }
  swap_buttons_if_same_path(edit state, secret, other_buttons)
  after = entry(state, players, viewer, held, room) catch _ { return proof_only(false) }
  proof_only(identical(before, after))
}

// Gives a run these buttons in place of its own, if they make the same path.
fn swap_buttons_if_same_path(edit state: State, key: RunKey, buttons: Recording) {
  run = state.runs.get(key) else return
  level = state.levels.get(key.0) else return
  if replay(level.layout, run.recording).pairs() == replay(level.layout, buttons).pairs() {
    replace_buttons(edit state, key, buttons)
  }
}

fn replace_buttons(edit state: State, key: RunKey, buttons: Recording) {
  claim every id: Text {
    state.runs.count_in(:under(id)) == (old state).runs.count_in(:under(id))
  }

  claim every id: Text, revision: Int {
    state.count_tried_in(id, revision) == (old state).count_tried_in(id, revision)
  }

  var run = state.runs.get(key) else return
  run.recording = buttons
  state.runs.put(key, run)
}
