// The rules that are tested after every change, whichever route or job made it. A change that
// breaks one saves nothing. Where there's a `proved require`, no route or job can even try to.
// `State.rules` has to call each group itself, since a function in between would be asked for those
// proofs in place of the routes.
import server/saved_state { Tx }
import ./replay { replay }
import ./state { curator_role, Level, ReadableTitle, State }

// The rules on who writes a level, and on the title and layout that they give it.
pub fn guard_level_edits(before: State, after: State, edit tx: Tx) {
  by_author = after.levels.all_changes(before.levels, (_, was, now) => {
    level = now else return false
    earlier = was else return level.author == tx.user_id
    level.author == earlier.author and (level.author == tx.user_id or is_unedited(earlier, level))
  })

  kept_by_author = tx.keeps_rule("only its author writes a level", by_author)
  proved require kept_by_author

  within_speed_limit = after.levels.all_changes(before.levels, (_, was, now) => {
    level = now else return true
    (was is some(earlier) and is_unedited(earlier, level)) or level.layout.keeps_speed_limit()
  })

  kept_speed_limit =
    tx.keeps_rule("a new or edited level keeps the speed limit", within_speed_limit)
  proved require kept_speed_limit

  is_readable = after.levels.all_changes(before.levels, (_, was, now) => {
    level = now else return true
    (was is some(earlier) and is_unedited(earlier, level))
      or ReadableTitle.of(level.title) is not none
  })

  kept_is_readable = tx.keeps_rule("a new or edited level has a readable title", is_readable)
  proved require kept_is_readable

  // An edit may still make a double, and an earlier build may have stored some.
  is_original = after.levels.all_changes(before.levels, (_, was, now) => {
    (none, some(level)) = (was, now) else return true
    before.find_level(level.author, level.title, level.layout) is none
  })

  kept_is_original = tx.keeps_rule("a new level doesn't repeat one of its author's", is_original)
  proved require kept_is_original
}

fn is_unedited(earlier: Level, level: Level) -> Bool {
  level.title == earlier.title and level.layout == earlier.layout
}

// The rules on what the service works out for a level: its listing, revision and retries.
pub fn guard_level_upkeep(before: State, after: State, edit tx: Tx) {
  is_cleared = after.levels.all_changes(before.levels, (id, _, _) => is_listed_rightly(after, id))
    and after.records.all_changes(before.records, ((id, _), _, _) => is_listed_rightly(after, id))
  tx.guard_rule("a level is listed just when its author has finished it", is_cleared)

  is_revised = after.levels.all_changes(before.levels, (_, was, now) => {
    (some(earlier), some(level)) = (was, now) else return true
    level.revision == earlier.revision + if level.layout == earlier.layout { 0 } else { 1 }
  })

  kept_is_revised = tx.keeps_rule("a new layout is a new revision", is_revised)
  proved require kept_is_revised

  is_scheduled = after.levels.all_changes(before.levels, (id, _, now) => {
    now?.retry_at is not none or after.runs_to_retry(id) == 0
  })

  tx.guard_rule("every old run is tried again", is_scheduled)
}

fn is_listed_rightly(state: State, id: Str) -> Bool {
  level = state.levels.get(id) else return false
  level.is_listed == (state.record(id, level.author) is not none)
}

pub fn guard_runs(before: State, after: State, edit tx: Tx) {
  by_player = after.runs.all_changes(before.runs, ((_, player, _), was, now) => {
    player == tx.user_id or was?.recording == now?.recording
  })

  kept_by_player = tx.keeps_rule("only its player writes a run", by_player)
  proved require kept_by_player

  is_replayed = after.runs.all_changes(before.runs, ((id, _, _), _, now) => {
    run = now else return true
    level = after.levels.get(id) else return false
    run.revision == level.revision and run.outcome == replay(level.layout, run.recording).outcome()
  })

  tx.guard_rule("a run's outcome is its replay's", is_replayed)
}

pub fn guard_records(before: State, after: State, edit tx: Tx) {
  is_earned = after.records.all_changes(
    before.records,
    (key, _, _) => has_earned(after, key.0, key.1),
  ) and after.runs.all_changes(before.runs, (key, _, _) => has_earned(after, key.0, key.1))
  tx.guard_rule("a record is the time of its player's finished run", is_earned)
}

// Whether this player's record, if they have one, has the time and date of the run that it names.
fn has_earned(state: State, id: Str, player: Str) -> Bool {
  record = state.record(id, player) else return true
  run = state.runs.get((id, player, record.run)) else return false
  run.revision == record.revision
    and run.outcome.time() == record.frames
    and run.uploaded_at == record.uploaded_at
}

pub fn guard_weeks(before: State, after: State, edit tx: Tx) {
  by_curator = after.weeks.all_changes(before.weeks, (_, _, _) => tx.role >= curator_role)
  kept_by_curator = tx.keeps_rule("only a curator picks the weekly levels", by_curator)
  proved require kept_by_curator

  picks_listed = after.weeks.all_changes(before.weeks, (_, was, now) => {
    picks = now else return true
    picks.all(id => after.is_listed(id) or (was is some(earlier) and earlier.has(id)))
  })

  kept_picks_listed = tx.keeps_rule("only a listed level joins a week", picks_listed)
  proved require kept_picks_listed
}

// A request can go over these, so they have messages, and it gets 409.
pub fn guard_level_and_run_quotas(state: State, edit tx: Tx) {
  tx.guard_rule(
    "a player has at most 1,000 levels",
    state.levels.count_by(it => it.author, tx.user_id) <= 1_000,
    message: "You have too many levels. Edit one instead.",
  )

  tx.guard_rule(
    "a player has at most 10,000 runs, with 1,000,000 holds in all",
    has_room(state, tx.user_id, runs: 0, holds: 0),
    message: no_room,
  )
}

pub const no_room: Literal = "You have no room for this run. Delete some old ones."

// Whether a player would be within their quota with this many more runs and holds.
pub fn has_room(state: State, player: Str, runs: Size, holds: Size) -> Bool {
  state.runs.count_by(it => it.player, player) + runs <= 10_000
    and state.runs.sum_by(it => it.player, player) + holds <= 1_000_000
}
