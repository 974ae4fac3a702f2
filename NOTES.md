# Notes

## Open questions about the spec
- Does the server's clock ever go back? Rule 16 goes by `uploaded_at`, which is that clock's. A run
  that's uploaded after it's set back, by over a minute or across a restart, can count as the earlier.
  Which of an earlier build's several curators is the newest goes by that clock too.

## What must always hold
1. A level is listed only when its author's own recording reaches the goal, in the level as it is
   now.
2. My time is the frame count from the service's replay, whatever my device claims.
3. No speed lets a runner pass through a solid tile, even on a stored platform that's over the limit.
4. After an edit, no time from the old level is ranked, and every old run is tried again.
5. I'm ranked by my best run, and the ghost that I chase is the closest one that's really faster.
6. Only I can change my levels and runs, and only the present curator picks the weekly levels.
   That's the account most recently made from `CURATOR_NAME`.
7. A run that the service has accepted is never lost, or counted twice, however often I send a sync
   and even across a crash. A run that it refuses isn't saved.
8. Nobody is shown my buttons. My run as a ghost or a leader, and its tag, give away the path that
   they make, and no more.
9. A new or edited level has no platform that goes over one tile a frame, across or down.
10. A new or edited level's title isn't all Unicode white space, and has no control character
    (U+0000 to U+001F, or U+007F to U+009F).
11. A refused upload or edit of a level changes nothing.
12. If my handheld keeps what each sync gives it, then whenever `more` is false, its layouts, places
    and ghosts for that reply's levels, and the leaders that it asked for, are just what fresh reads
    would have shown. If it sends its layouts' tags, that holds even after a restore from a backup.
13. A sync's reply has at most 50,000 points of path, counting both ghosts and leaders.
14. The leader's path is the replay, in the level as it is now, of the run that heads the ranking.
15. A sync that asks for no leader has nothing of one: no field, and no path that takes up room.
16. Nobody gets ahead of me in a ranking by equalling my time with a later run.
17. A level can join a week only while it's listed.
18. Sending a level that I already have, with just that title and layout, never adds another.

## Other rules
- The physics are those in PHYSICS.md. Changing them would change stored times, and needs a release
  that tries every run again.
- An author's own recording is one that their account uploaded.
- An unlisted level isn't secret. It can be fetched and played by its id.
- A run is always replayed in the level as it is now, even if it was played offline before an edit.
- A run that doesn't finish is kept, since it may after an edit. So are presses after the goal.
- The same presses, from the same player in the same level, are one run. Syncing them again gets 200
  in place of 201, and a fresh report. So an upload or a sync ignores the `idempotency-key` header.
- A sync's run that has several faults gets the status that an upload would: 400 before 404, and 404
  before 409. A repeat gets 200 even at the quota, and a smaller run may fit after one that didn't.
- A well-formed recording counts toward a sync's 180,000 frames even if its run is refused.
- A sync's body may take 20 MB, which is room for 200 of the longest recordings. More gets 413.
- A long sync is saved in batches, in order. If it fails after one has saved a run, as when the disk
  fills, it gets 500. That, or one that gets no reply, is safe to send again.
- A ghost's or a leader's tag depends only on its path. So a new player, run or revision with the
  same path keeps the tag, and the handheld isn't sent that path again.
- A `layout_tag` that's neither a text nor null gets 400. Any text, even an empty one, decides in place
  of `revision`.
- A ghost is only compared with `tag`, and a leader with `leader_tag`. A path that's both is sent
  twice, and counts twice toward the 50,000 points.
- A sync's `leader` has to be true or false, so null gets 400. So does a `leader_tag` that's neither
  a text nor null, even where it would be ignored.
- Players who tie share a rank, and a tie isn't a rival. Nobody at rank 1 has a ghost, and a player
  who hasn't finished chases the slowest record.
- Players who tie are listed by when their runs were uploaded, earliest first, and oldest account first
  if that's the same millisecond. Among tied rivals, the ghost is the last listed.
- Of a player's equally fast runs, the earliest counts. Neither a repeat nor an edit changes when a run
  was uploaded, but one that's deleted and sent again is new.
- While old runs wait to be tried again, the leader is the head of the ranking so far. A run takes back
  its place in a tie when its turn comes.
- An edit that leaves the layout alone keeps the revision and the records.
- An edit tries the author's record again at once, so the level stays listed if that still finishes.
  If only another of their runs does, it's listed again when that one's turn comes.
- Deleting a record brings back the player's next best run. An author who deletes their last
  finished run unlists the level.
- A level that's sent again gets 200, even at the quota of levels, unless its title or a platform gets
  400, or its recording is a new run that's over the quota, which gets 409. A repeat of an
  `idempotency-key` still gets the first reply, even a 201.
- An edit may give two of an author's levels the same title and layout. A repeat gets the oldest.
- Levels and accounts can't be deleted, since other players' records and ghosts depend on them.
- A week begins on Monday at 00:00 UTC, and has at most 50 picks. Any week can be read or changed,
  past or future.
- A pick is hidden while it's unlisted, but anyone can see its id in `picked`. It may stay in that week,
  in any position. Once it's dropped, it can't come back until it's listed.
- A level has at most 256 columns, 64 rows and 32 platforms, and a title of 80 characters. A platform
  stays inside the level, and takes 1 to 3,600 frames each way.
- A platform that's too fast gets 400, with a `field` such as `layout.platforms[1]`. That's the first
  such platform, counting from 0.
- A title that's refused gets 400, with the `field` `title`. Any other is kept exactly as sent, even
  if it has only zero-width characters, which Unicode doesn't count as white space.
- A stored level that breaks rule 9 or 10 is still shown, takes runs, and keeps its listing, records
  and ghosts. Any edit to it has to meet both, even in the part that the edit leaves alone.
- A player may have 1,000 levels, and 10,000 runs with 1,000,000 holds in all. Past that they get 409.
