# Reviews

## 2027-01-08, after leaders were added (ae5c48d)
**No bug found.**

### What was tried, on the built server
- 4,000 random runs in 800 levels, against physics written afresh from PHYSICS.md. Every path matched.
- Five players syncing, deleting and editing at once, through 30 kills. After each, the runs,
  rankings, listings, ghosts, leaders and each handheld's copy matched a plain model, ties included.
- Strangers and the curator on others' levels and runs, repeats, and cursors from another list, player
  or revision. Odd ids, titles, names, recordings and dates, and syncs of up to 20 MB.
- The largest inputs. A sync of 150 five-minute ghosts and 100 leaders took 2 s, and twelve at once
  took 7 s. During those, and 60 edits of the costliest levels, other writes took at most 52 ms. A player at
  the quota could still repeat, delete and edit, and their 10,000 runs were tried again across a kill.
- A second server on the same data is refused, and so is a journal that's cut short after a clean
  stop. After a kill, a cut journal opens with the writes before the cut, and the log says that it was torn.

### For the owner to decide
Each of these follows from README.md or NOTES.md, but could hurt a user. The worst is first.
1. **A stranger can fill the server, and levels can't be deleted.** With `STET_MEMORY=512M`, one
   address made 21 accounts and about 20,000 of the largest levels in 9 s, all within the quotas.
   Other players' uploads and syncs of new runs then got 507. A restart made room for the next upload.
   Should there be a smaller quota, or a way to remove an account's levels?
2. **A copy of the leader's run can take the lead.** In README.md's level, Ann led with 140 frames. A
   player who had joined before her fetched `/leader`, worked out the buttons by a short script, and
   uploaded `R43 RJ19 R13 RJ15 R25 RJ12 R13`. They tied, and the leader became them, though her run
   came first. Should a tie list the earlier run first, and not the older account?
3. **A curator can't be replaced.** After a restart with another `CURATOR_NAME`, the old curator
   still cleared the week's picks. A new `CURATOR_PASSWORD` for the old name is ignored, and no route
   changes a password. So a leaked one works for good. Should only the named account be the curator?
4. **Changing a week drops its hidden picks.** A and B were picked, and an edit unlisted A. Adding C
   by `[A, B, C]` got 409, which doesn't say which level is at fault. After `[B, C]`, A didn't come
   back when its author mended it. Should a level that's already picked be allowed to stay?
5. **Syncs of levels from before the speed limit can time out.** With 150 five-minute ghosts and 100
   leaders in such levels, one sync took 18 s. Of eight at once, two got 503 after 30 s. This only
   matters if the real data has many such levels.

## 2027-01-08, a second look at the same code (fad4af8)
**No bug found.**

### What was tried, on the built server unless it says otherwise
- 1,000 random syncs that ask for no leader, sent to this build and the one before leaders (d17b8b7).
  The replies were the same bytes but for `uploaded_at`, including 307 that held a path back.
- An upgrade from the first version (86fee54), killed with 2,132 runs waiting to be tried again. The
  times, ranks and rivals of 551 players with many ties were right, in pages of 1, 7 and 200.
- Homemade clients: HTTP/1.0, a byte at a time, chunks, a wrong or missing content type, and bodies
  that are cut short or stall. Of 40 syncs interrupted by a hang-up or SIGTERM and sent again, none
  lost or doubled a run.
- Idempotency keys on levels, edits, runs and deletions, a logout across a kill, and names that differ
  only in case or in how an accent is written. On a simulated clock, a sync as the week turns.
- A write that fails in mid-sync got 500, and the repeat saved just what was left. With memory full,
  an edit's 9,800 runs were still tried again. Deleting a record from among 10,000 runs took 10 ms.
- Data reached through a link, and 60 flipped bits, each of which was harmless or refused at the start.
- Twelve hostile 20 MB syncs at once, on a 256 MB server. It stayed up, and other writes succeeded.
  A few with a number of 19 million digits got 500 in place of 400, which no real handheld would meet.

### For the owner to decide
Each was seen, and could hurt a user. The worst is first, and the five above are still open.
1. **After a restore from a backup, a handheld can keep a wrong layout, with no warning.** The data
   was copied at revision 1. Ann edited her level to `S...G`, and Bo synced that as revision 2. The copy
   was restored, and she edited it to `G..S`, which was revision 2 again. Bo's next sync had a null
   `layout` and `more` false, and his run in `S...G` wasn't `outdated`. That's what the sync's ticket
   asks for, but NOTES.md's rule 12 then doesn't hold. Should it hold across a restore?
2. **An author can replace a level after it's picked.** Ann changed hers to the rows `GS` and `##`,
   titled "Buy my stuff", with the recording `L60`. It stayed in this week's picks and a past week's,
   under that title. Should an edited pick wait for the curator?
3. **A level that's sent twice is listed twice, and neither can be deleted.** A handheld would do that
   when a reply is lost, since it's safe for runs. An `idempotency-key` header prevents it, even across
   a kill, but README.md doesn't say so. Should a repeat be one level, or is it enough to say that?
4. **A token ends 30 days after its login, even if it's used daily.** On a simulated clock, the sync
   then got 401, and worked after a new login. Neither README.md nor NOTES.md says so, and someone who
   kept only the token has no way to reset their password. Should a handheld's token last longer?
5. **`/healthz` says 200 while nothing can be saved.** With the data folder removed or replaced under
   a running server, uploads got 503, and it still said 200. Up to 12 uploads in the first 10 ms after
   a swap got 201, and were only in the folder that had been moved away. Should the check fail then?
6. **Setting the clock back stops old runs from being tried again, for that long.** On a simulated
   clock that was set back an hour just after an edit, 190 runs waited for the hour, with their player
   off the ranking. `runs_to_retry` did show them. Does the real server's clock ever jump like that?

## Since then
The owner had these mended: the first review's 2, 3 and 4, and the second's 1 and 3. The rest are open.
