# Notes

## What must always hold
1. A level is listed only when a recording that its author's account uploaded reaches the goal, in the
   level as it is now.
2. My time is the frame count from the service's replay in the level as it is now, whatever my device
   claims. So after an edit, no old time is ranked, and every old run is tried again.
3. No speed lets a runner pass through a solid tile, even on a stored platform that's over the limit.
4. I'm ranked by my best run, and nobody gets ahead of me by equalling its time with a later one.
5. The ghost that I chase is the closest record that's really faster, and the leader is the one that
   heads the ranking. Each one's path is the replay of that record's run, in the level as it is now.
6. Only I can change my levels and runs.
7. Only the present curator picks the weekly levels, and a level can join a week only while it's
   listed. The present curator is the account most recently made from `CURATOR_NAME`.
8. A run that the service has accepted is never lost, or counted twice, however often I send it and
   even across a crash.
9. Sending a level that I already have, with just that title and layout, never adds another.
10. A run, a level or an edit that the service refuses changes nothing.
11. Nobody is shown my buttons. My run as a ghost or a leader, and its tag, give away the path that
    they make, and no more.
12. A new or edited level has no platform that goes over one tile a frame, across or down. Its title
    isn't all Unicode white space, and has no control character (U+0000 to U+001F, or U+007F to U+009F).
13. If my handheld keeps what each sync gives it, then whenever `more` is false, its layouts, places
    and ghosts for that reply's levels, and the leaders that it asked for, are just what fresh reads
    would have shown. If it sends its layouts' tags, that holds even after a restore from a backup.
14. A sync's reply has at most 50,000 points of path, counting both ghosts and leaders.

## Other rules
### Levels
- An unlisted level isn't secret. It can be fetched and played by its id.
- A level that breaks rule 12 gets 400. Its `field` is `title`, or names the first platform that's too
  fast, counting from 0, as in `layout.platforms[1]`.
- Any other title is kept exactly as sent, even if it has only zero-width characters, which Unicode
  doesn't count as white space.
- A stored level may break rule 12, and is then shown and played like any other. An edit to it has to
  meet the whole rule, even in the part that the edit leaves alone.
- A level that's sent again gets 200 even at the quota of levels. But it gets 400 if it breaks rule 12,
  and 409 if its recording is a new run that's over the quota. A repeat of an `idempotency-key` gets
  the first reply, even a 201.
- An edit may give two of an author's levels the same title and layout. A repeat gets the oldest.
- An edit that leaves the layout alone keeps the revision and the records.
- An edit tries the author's record again at once, so the level stays listed if that still finishes.
  If only another of their runs does, it's listed again when that one's turn comes.
- Levels and accounts can't be deleted, since other players' records and ghosts depend on them.

### Runs
- A run that doesn't finish is kept, since it may after an edit. So are presses after the goal.
- The same presses, however they're written, from the same player in the same level, are one run.
  Sending them again gets a fresh report, so a run's upload or a sync ignores `idempotency-key`.
- Deleting a record brings back the player's next best run. An author who deletes their last
  finished run unlists the level.

### Rankings
- A tie isn't a rival, so nobody at rank 1 has a ghost. A player who hasn't finished chases the slowest
  record. Among tied rivals, the ghost is the last listed.
- Of a player's equally fast runs, the earliest counts. Neither a repeat nor an edit changes when a run
  was uploaded, but one that's deleted and sent again is new. Players who tie in the same millisecond
  are listed oldest account first.
- While old runs wait to be tried again, the leader is the head of the ranking so far. A run takes back
  its place in a tie when its turn comes.

### Syncs
- A run that has several faults gets 400 before 404, and 404 before 409. A repeat gets 200 even at the
  quota, and a smaller run may fit after one that didn't.
- A well-formed recording counts toward the 180,000 frames even if its run is refused.
- A long sync is saved in batches, in order. If it fails after one has saved a run, as when the disk
  fills, it gets 500.
- A ghost's or a leader's tag depends only on its path. So a new player, run or revision with the
  same path keeps the tag, and the handheld isn't sent that path again.
- A path that's both the ghost's and the leader's is sent twice, and counts twice toward the 50,000
  points.
- `leader` has to be true or false, and each tag a text or null, even where it would be ignored.
  Anything else gets 400. Even an empty `layout_tag` decides in place of `revision`.

### Weeks
- A week begins on Monday at 00:00 UTC. Any week can be read or changed, past or future.
- A pick that's hidden because it's unlisted may take any position in its week. Once it's dropped, it
  can't come back until it's listed.
- If stored data has several curators, the one who joined last by the server's clock keeps the role.
