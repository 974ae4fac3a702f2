// The hash behind a run's id and a sync's tags. Runs are stored under it and handhelds keep it, so
// it can't change.
import codec
import sha256

pub fn short_hash(text: Str) -> Text { codec.hex(sha256.sha256(text)[..16]) }
