// The stored data, and the rules that every change to it has to keep.
import server/saved_state { Tx }
import server/store
import ./layout { Layout }
import ./recording { Recording }
import ./replay { Outcome, replay }

pub type Title = Text where 1 <= it.char_count() <= 80, "must have 1 to 80 characters"

pub data Level { author: Text, title: Title, layout: Layout }

// The level's id, the player's and the recording's.
pub type RunKey = (Text, Text, Text)

pub data Run { recording: Recording, uploaded_at: Moment, outcome: Outcome }

// A player's fastest finished run of a level. Its key is the level's id and the player's.
pub data Record { run: Text, frames: Int }

pub data RecordIndexes { board: store.Index<(Text, Int)> }

pub RecordIndexes is store.Indexes<(Text, Text), Record> {
  fn add_keys(edit self, key: (Text, Text), record: Record) { @board.add((key.0, record.frames)) }
}

pub type State {
  pub levels: store.Table<Text, Level> = store.Table(),
  pub runs: store.Table<RunKey, Run> = store.Table(),
  pub records: store.Table<(Text, Text), Record, store.InMemory, RecordIndexes> = store.Table(),
}

pub State is store.Tables

pub const database = saved_state.Database<State>.new()

// Whether this player's record, if they have one, is the time of the run that it names.
fn State.has_earned(self, id: Str, player: Str) -> Bool {
  record = @records.get((id, player)) else return true
  @runs.get((id, player, record.run)) is some(run) and run.outcome.time() == record.frames
}

pub State is saved_state.Stored {
  keeps_members = true

  fn rules(before: State, after: State, edit tx: Tx) {
    State { levels, runs, records } = after  // A new table won't compile until it's listed here.

    by_author = levels.all_changes(before.levels, (_, was, now) => {
      (was is none or was?.author == tx.user_id) and now?.author == tx.user_id
    })

    tx.guard_rule("only its author writes a level", by_author)

    by_player = runs.all_changes(before.runs, ((_, player, _), _, _) => player == tx.user_id)
    tx.guard_rule("only its player writes a run", by_player)

    is_replayed = runs.all_changes(before.runs, ((id, _, _), _, now) => {
      run = now else return true
      levels.get(id) is some(level) and run.outcome == replay(level.layout, run.recording).outcome()
    })

    tx.guard_rule("a run's outcome is its replay's", is_replayed)

    is_earned = records.all_changes(
      before.records,
      ((id, player), _, _) => after.has_earned(id, player),
    ) and runs.all_changes(before.runs, ((id, player, _), _, _) => after.has_earned(id, player))
    tx.guard_rule("a record is the time of its player's finished run", is_earned)
  }
}
