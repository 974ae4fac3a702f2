// The stored data, and the rules that every change to it has to keep.
import error
import server/saved_state { Tx }
import server/store
import ./layout { Layout }
import ./recording { Recording }
import ./replay { Outcome, replay }

pub type Title = Text where 1 <= it.char_count() <= 80, "must have 1 to 80 characters"

pub data Level { author: Text, title: Title, layout: Layout, is_listed: Bool = false }

pub data LevelIndexes { author: store.Index<Text>, is_listed: store.Index<Bool> }

pub LevelIndexes is store.Indexes<Text, Level> {
  fn add_keys(edit self, _id: Text, level: Level) {
    @author.add(level.author)
    @is_listed.add(level.is_listed)
  }
}

// The level's id, the player's and the recording's.
pub type RunKey = (Text, Text, Text)

pub data Run { recording: Recording, uploaded_at: Moment, outcome: Outcome }

// A player's fastest finished run of a level. Its key is the level's id and the player's.
pub data Record { run: Text, frames: Int }

pub data RecordIndexes { board: store.Index<(Text, Int)> }

pub RecordIndexes is store.Indexes<(Text, Text), Record> {
  fn add_keys(edit self, key: (Text, Text), record: Record) { @board.add((key.0, record.frames)) }
}

pub type State {
  pub levels: store.Table<Text, Level, store.InMemory, LevelIndexes> = store.Table(),
  pub runs: store.Table<RunKey, Run> = store.Table(),
  pub records: store.Table<(Text, Text), Record, store.InMemory, RecordIndexes> = store.Table(),
}

pub State is store.Tables

pub const database = saved_state.Database<State>.new()

// Fails with 404 if there's no such level.
pub fn State.level(self, id: Str) -> Level { error.found(@levels.get(id)) }

fn State.is_listed_rightly(self, id: Str) -> Bool {
  @levels.get(id) is some(level) and level.is_listed == @records.has((id, level.author))
}

// Whether this player's record, if they have one, is the time of the run that it names.
fn State.has_earned(self, id: Str, player: Str) -> Bool {
  record = @records.get((id, player)) else return true
  @runs.get((id, player, record.run)) is some(run) and run.outcome.time() == record.frames
}

pub State is saved_state.Stored {
  keeps_members = true

  fn rules(before: State, after: State, edit tx: Tx) {
    State { levels, runs, records } = after  // A new table won't compile until it's listed here.

    by_author = levels.all_changes(before.levels, (_, was, now) => {
      (was is none or was?.author == tx.user_id) and now?.author == tx.user_id
    })

    tx.guard_rule("only its author writes a level", by_author)

    by_player = runs.all_changes(before.runs, ((_, player, _), _, _) => player == tx.user_id)
    tx.guard_rule("only its player writes a run", by_player)

    is_replayed = runs.all_changes(before.runs, ((id, _, _), _, now) => {
      run = now else return true
      levels.get(id) is some(level) and run.outcome == replay(level.layout, run.recording).outcome()
    })

    tx.guard_rule("a run's outcome is its replay's", is_replayed)

    is_earned = records.all_changes(
      before.records,
      ((id, player), _, _) => after.has_earned(id, player),
    ) and runs.all_changes(before.runs, ((id, player, _), _, _) => after.has_earned(id, player))
    tx.guard_rule("a record is the time of its player's finished run", is_earned)

    is_cleared = levels.all_changes(before.levels, (id, _, _) => after.is_listed_rightly(id))
      and records.all_changes(before.records, ((id, _), _, _) => after.is_listed_rightly(id))
    tx.guard_rule("a level is listed just when its author has finished it", is_cleared)
  }
}
