// The stored data. rules.stet has what every change to it has to keep.
import error
import time { Date }
import server/saved_state { Tx }
import server/store
import ./honesty { is_honest }
import ./layout { Layout }
import ./recording { Recording }
import ./replay { Outcome }
import ./rules

pub type Title = Text where 1 <= it.char_count() <= 80, "must have 1 to 80 characters"

// The title of a new or edited level. One that was stored before this rule may be any Title.
pub type ReadableTitle = Title
  where not it.chars.all(char => char.is_space()), "can't be all white space",
    not it.chars.any(char => char is '\u{0}'..='\u{1f}' | '\u{7f}'..='\u{9f}'),
    "can't have a control character"

pub data Level {
  author: Text,
  title: Title,
  layout: Layout,
  revision: Int = 1,  // It goes up with each new layout.
  is_listed: Bool = false,
  retry_at: Moment? = none,  // when to try the next batch of old runs again
}

pub data LevelIndexes { author: store.Index<Text>, is_listed: store.Index<Bool>, retry: store.Due }

pub LevelIndexes is store.Indexes<Text, Level> {
  fn add_keys(edit self, _id: Text, level: Level) {
    @author.add(level.author)
    @is_listed.add(level.is_listed)
    @retry.add(level.retry_at)
  }
}

// The level's id, the player's and the recording's.
pub type RunKey = (Text, Text, Text)

// `outcome` is how it went in that revision of the level.
pub data Run { recording: Recording, uploaded_at: Moment, revision: Int, outcome: Outcome }

// `player` also adds up the holds in each player's recordings, for their quota.
pub data RunIndexes { tried_in: store.Index<(Text, Int)>, player: store.Index<Text> }

pub RunIndexes is store.Indexes<RunKey, Run> {
  fn add_keys(edit self, key: RunKey, run: Run) {
    @tried_in.add((key.0, run.revision))
    @player.add_amount(key.1, run.recording.holds.size)
  }
}

// A player's fastest finished run in one revision of a level, or the earliest if several tie. Its
// key is the level's id and the player's. One from an earlier revision is void, so read them
// through `State.record`.
pub data Record { run: Text, revision: Int, frames: Int, uploaded_at: Moment = undated }

// What an earlier build's records have, until upgrade.stet has dated them.
pub const undated = Moment.epoch()

// Of two records, the one with the lower order is the better.
pub fn Record.order(self) -> (Int, Moment) { (@frames, @uploaded_at) }

// This is the order of a ranking. Records with the same key go by player, oldest account first.
pub data RecordIndexes { board: store.Index<(Text, Int, Int, Moment)> }

pub RecordIndexes is store.Indexes<(Text, Text), Record> {
  fn add_keys(edit self, key: (Text, Text), record: Record) {
    @board.add((key.0, record.revision, record.frames, record.uploaded_at))
  }
}

// The ids of a week's levels, in the curator's order.
pub type Picks = List<Text>
  where it.size <= 50, "must be at most 50", Set.of(it).size == it.size, "must all be different"

pub const curator_role = 1

pub type State {
  pub levels: store.Table<Text, Level, store.InMemory, LevelIndexes> = store.Table(),
  pub runs: store.Table<RunKey, Run, store.InMemory, RunIndexes> = store.Table(),
  pub records: store.Table<(Text, Text), Record, store.InMemory, RecordIndexes> = store.Table(),
  pub weeks: store.Table<Date, Picks> = store.Table(),  // by each week's Monday
}

pub State is store.Tables

pub State is saved_state.Stored {
  keeps_members = true

  fn rules(before: State, after: State, edit tx: Tx) {
    // A new table won't compile until it's listed here.
    State { levels: _, runs: _, records: _, weeks: _ } = after

    rules.guard_level_edits(before, after, edit tx)
    rules.guard_level_upkeep(before, after, edit tx)
    rules.guard_runs(before, after, edit tx)
    rules.guard_records(before, after, edit tx)
    rules.guard_weeks(before, after, edit tx)

    // The first broken rule decides the reply, so these come last, where a 409 can't hide a bug.
    rules.guard_level_and_run_quotas(after, edit tx)

    if not tx.skips_proof {
      proved require if is_honest(before) { is_honest(after) }
    }
  }
}

pub const database = saved_state.Database<State>.new()

// These two fail with 404 if there's no such row.
pub fn State.level(self, id: Str) -> Level { error.found(@levels.get(id)) }
pub fn State.run(self, key: RunKey) -> Run { error.found(@runs.get(key)) }

pub fn State.revision(self, id: Str) -> Int? { @levels.read(id, level => level.revision) }

pub fn State.is_listed(self, id: Str) -> Bool {
  claim result == (@levels.row(id) is some(level) and level.is_listed)

  @levels.read(id, level => level.is_listed) == true
}

// The id of the oldest of an author's levels that has just this title and layout now.
pub fn State.find_level(self, author: Str, title: Str, layout: Layout) -> Text? {
  claim if result is some(id) { @level_matches(id, author, title, layout) }
  claim every id: Text {
    if @level_matches(id, author, title, layout) { result is not none }
  }

  own = @levels.all_with_key(it => it.author, author).keys()
  own.first_where(id => {
    @levels.read(id, level => level.title == title and level.layout == layout) == true
  })
}

spec fn State.level_matches(self, id: Str, author: Str, title: Str, layout: Layout) -> Bool {
  @levels.row(id) is some(level)
    and level.author == author
    and level.title == title
    and level.layout == layout
}

// A player's record in the level as it is now.
pub fn State.record(self, id: Str, player: Str) -> Record? {
  // The claims about rankings and ghosts all read records through this function.
  claim result is none or result == @records.row((id, player))
  claim (result is not none)
    == (@records.row((id, player)) is some(record) and @levels.row(id)?.revision == record.revision)

  record = try @records.get((id, player))
  if @revision(id) == record.revision { record } else { none }
}

// Whether there's such a run, and it hasn't been tried since its level's last edit.
pub spec fn State.is_stale(self, key: RunKey) -> Bool {
  @runs.row(key) is some(run)
    and @levels.row(key.0) is some(level)
    and run.revision < level.revision
}

pub spec fn State.has_stale_runs(self, id: Str) -> Bool {
  any key: RunKey { key.0 == id and @is_stale(key) }
}

// The first `limit` of a level's stale runs.
pub fn State.stale_runs(self, id: Str, limit: u16) -> List<RunKey> {
  claim every key in result { key.0 == id and @is_stale(key) }
  claim if limit >= 1 { result.is_empty() == not @has_stale_runs(id) } by {
    prove if result.size > 0 { result[0].0 == id and @is_stale(result[0]) }
  }

  revision = @revision(id) else return []
  keys = @runs.all_by(it => it.tried_in).under(id).before((id, revision)).limit(limit).keys()

  // This makes the proof quick.
  prove every key in keys { key.0 == id }
  keys
}

pub spec fn State.count_tried_in(self, id: Str, revision: Int) -> Int {
  @runs.rows_with(it => it.tried_in, (id, revision)).size()
}

pub fn State.runs_to_retry(self, id: Str) -> Int {
  claim result == match @levels.row(id) {
    some(level) => @runs.count_in(:under(id)) - min(@count_tried_in(id, level.revision), 1 << 50)
    none => 0
  }

  // A ranking isn't called complete while a run is still waiting. The proof counts the level's runs
  // by their keys, so it supposes that the store can list those without a panic.
  claim if @runs.keys_in(:under(id)) returns _ and @has_stale_runs(id) { result > 0 } by {
    tried_runs_are_fewer(self, id, @revision(id) else 0, @runs.keys_in(:under(id)))
  }

  revision = @revision(id) else return 0
  @runs.count_under(id) - @runs.count_by(it => it.tried_in, (id, revision))
}

proof fn tried_runs_are_fewer(state: State, id: Str, revision: Int, all: [RunKey]) {
  require every key: RunKey {
    if key.0 == id and state.runs.row(key) is not none { all.has(key) }
  }

  claim every key: RunKey {
    if key.0 == id and state.runs.row(key) is some(run) and run.revision != revision {
      state.count_tried_in(id, revision) < all.size
    }
  }

  tried = state.runs.rows_with(it => it.tried_in, (id, revision)).keys()
  pigeonhole(tried, key => key, all)
}
