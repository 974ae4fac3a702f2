// The stored data, and the rules that every change to it has to keep.
import server/saved_state { Tx }
import server/store
import ./layout { Layout }
import ./recording { Recording }
import ./replay { Outcome, replay }

pub type Title = Text where 1 <= it.char_count() <= 80, "must have 1 to 80 characters"

pub data Level { author: Text, title: Title, layout: Layout }

// The level's id, the player's and the recording's.
pub type RunKey = (Text, Text, Text)

pub data Run { recording: Recording, uploaded_at: Moment, outcome: Outcome }

pub type State {
  pub levels: store.Table<Text, Level> = store.Table(),
  pub runs: store.Table<RunKey, Run> = store.Table(),
}

pub State is store.Tables

pub const database = saved_state.Database<State>.new()

pub State is saved_state.Stored {
  keeps_members = true

  fn rules(before: State, after: State, edit tx: Tx) {
    State { levels, runs } = after  // A new table won't compile until it's listed here.

    by_author = levels.all_changes(before.levels, (_, was, now) => {
      (was is none or was?.author == tx.user_id) and now?.author == tx.user_id
    })

    tx.guard_rule("only its author writes a level", by_author)

    by_player = runs.all_changes(before.runs, ((_, player, _), _, _) => player == tx.user_id)
    tx.guard_rule("only its player writes a run", by_player)

    is_replayed = runs.all_changes(before.runs, ((id, _, _), _, now) => {
      run = now else return true
      levels.get(id) is some(level) and run.outcome == replay(level.layout, run.recording).outcome()
    })

    tx.guard_rule("a run's outcome is its replay's", is_replayed)
  }
}
