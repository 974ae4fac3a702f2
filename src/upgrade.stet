// Brings data that an earlier build saved up to date, before any request is served.
import server/rules
import ./runs
import ./state { database, State, undated }

// The store limits the size of a change.
const records_in_batch = 1_000

// An undated record may also name a later one of its player's fastest runs, so it's chosen afresh.
// If this is cut short, the next start does the rest.
pub fn date_records() {
  for batch in undated_records(database.state()).chunks(records_in_batch) {
    database.change(rules.no_caller(), (state, tx) => {
      tx.allow_when_full()  // A server that's short of room still has to start.
      for (id, player) in batch { runs.choose_record(edit state, id, player) }
    })
  }
}

// A void record is never shown again, so it's left as it is.
fn undated_records(state: State) -> List<(Text, Text)> {
  var found = List<(Text, Text)>()
  for row in state.records.all() {
    (id, player) = row.key()
    if state.record(id, player)?.uploaded_at == undated { found.push((id, player)) }
  }

  found
}
