// The stored data, and the rules that every change to it has to keep.
import server/saved_state { Tx }
import server/store
import ./layout { Layout }

pub type Title = Text where 1 <= it.char_count() <= 80, "must have 1 to 80 characters"

pub data Level { author: Text, title: Title, layout: Layout }

pub type State { pub levels: store.Table<Text, Level> = store.Table() }
pub State is store.Tables

pub const database = saved_state.Database<State>.new()

pub State is saved_state.Stored {
  keeps_members = true

  fn rules(before: State, after: State, edit tx: Tx) {
    State { levels } = after  // A new table won't compile until it's listed here.

    by_author = levels.all_changes(before.levels, (_, was, now) => {
      (was is none or was?.author == tx.user_id) and now?.author == tx.user_id
    })

    tx.guard_rule("only its author writes a level", by_author)
  }
}
