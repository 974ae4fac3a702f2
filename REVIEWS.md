# Reviews

## 2027-01-08, after leaders were added (ae5c48d)
**No bug found.**

### What was tried, on the built server
- 4,000 random runs in 800 levels, against physics written afresh from PHYSICS.md. Every path matched.
- Five players syncing, deleting and editing at once, through 30 kills. After each, the runs,
  rankings, listings, ghosts, leaders and each handheld's copy matched a plain model, ties included.
- Strangers and the curator on others' levels and runs, repeats, and cursors from another list, player
  or revision. Odd ids, titles, names, recordings and dates, and syncs of up to 20 MB.
- The largest inputs. A sync of 150 five-minute ghosts and 100 leaders took 2 s, and twelve at once
  took 7 s. During those, and 60 edits of the costliest levels, other writes took at most 52 ms. A player at
  the quota could still repeat, delete and edit, and their 10,000 runs were tried again across a kill.
- A second server on the same data is refused, and so is a journal that's cut short after a clean
  stop. After a kill, a cut journal opens with the writes before the cut, and the log says that it was torn.

### For the owner to decide
Each of these follows from README.md or NOTES.md, but could hurt a user. The worst is first.
1. **A stranger can fill the server, and levels can't be deleted.** With `STET_MEMORY=512M`, one
   address made 21 accounts and about 20,000 of the largest levels in 9 s, all within the quotas.
   Other players' uploads and syncs of new runs then got 507. A restart made room for the next upload.
   Should there be a smaller quota, or a way to remove an account's levels?
2. **A copy of the leader's run can take the lead.** In README.md's level, Ann led with 140 frames. A
   player who had joined before her fetched `/leader`, worked out the buttons by a short script, and
   uploaded `R43 RJ19 R13 RJ15 R25 RJ12 R13`. They tied, and the leader became them, though her run
   came first. Should a tie list the earlier run first, and not the older account?
3. **A curator can't be replaced.** After a restart with another `CURATOR_NAME`, the old curator
   still cleared the week's picks. A new `CURATOR_PASSWORD` for the old name is ignored, and no route
   changes a password. So a leaked one works for good. Should only the named account be the curator?
4. **Changing a week drops its hidden picks.** A and B were picked, and an edit unlisted A. Adding C
   by `[A, B, C]` got 409, which doesn't say which level is at fault. After `[B, C]`, A didn't come
   back when its author mended it. Should a level that's already picked be allowed to stay?
5. **Syncs of levels from before the speed limit can time out.** With 150 five-minute ghosts and 100
   leaders in such levels, one sync took 18 s. Of eight at once, two got 503 after 30 s. This only
   matters if the real data has many such levels.
