// Brings data that an earlier build saved up to date, before any request is served.
import server/rules
import ./accounts { dismiss_all_but, stored_curators }
import ./runs
import ./state { database, undated }

// An undated record may also name a later one of its player's fastest runs, so it's chosen afresh.
// A void one is never shown again, so it's left as it is. They're read and saved in batches, to
// spare a server that's short of memory. If this is cut short, the next start does the rest.
pub fn date_records() {
  var last_seen: (Text, Text)? = none
  loop {
    keys = database.state().records.all().after(last_seen).limit(1_000).keys()
    last_seen = keys.last() else return
    batch =
      keys.filter(((id, player)) => database.state().record(id, player)?.uploaded_at == undated)
    if batch.is_empty() { continue }

    database.change(rules.no_caller(), (state, tx) => {
      tx.allow_when_full()
      for (id, player) in batch { runs.choose_record(edit state, id, player) }
    })
  }
}

// An earlier build may have left several curators, of whom only the newest keeps the role. Their
// order goes by the clock, which may have been set back, so it's only relied on here.
pub fn dismiss_old_curators() {
  stored = stored_curators()
  if stored.size > 1 and stored.last() is some(newest) {
    database.change(rules.no_caller(), (_, tx) => dismiss_all_but(edit tx, newest))
  }
}
