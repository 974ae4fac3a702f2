# Beat My Ghost

An HTTP service for a small jumping game that tinkerers play offline, on handhelds of their own. They
upload levels, and recordings of the buttons that they pressed. The service replays each run, ranks
it, and answers with the path of a slightly faster rival. A curator picks weekly levels, and an edit
to a level has all of its runs tried again. [PHYSICS.md](PHYSICS.md) has what a handheld needs to
play the same game, and the formats of tiles and recordings.

## Running it

    stet build
    CURATOR_NAME=curator CURATOR_PASSWORD='pick a long one' tmp/main

It listens on `HOST` and `PORT` (127.0.0.1:8080), and keeps its data in `DATA` (data/). The curator's
account is made the first time that its name is given, unless a player already has that name. To
replace the curator, restart with a new name and password. The earlier one stays a player, and their
picks stay. A start with no name, or one that's taken, leaves the curator as it is. So does one that can't
make the account, as when the password is too short, and the log warns of that. In another shell:

    api=127.0.0.1:8080
    field() { python3 -c "import json, sys; print(json.load(sys.stdin)['$1'])"; }
    ann=$(curl -s $api/join --json '{"name": "ann", "password": "a long password"}' | field token)
    bo=$(curl -s $api/join --json '{"name": "bo", "password": "a long password"}' | field token)

    # Ann's recording reaches the goal in 140 frames, so her level is listed.
    level=$(curl -s $api/levels -H "Authorization: Bearer $ann" --json '{
      "title": "Bridge, ferry, spring",
      "recording": "R43 RJ27 R5 RJ15 R4 RJ90",
      "layout": {
        "rows": ["........................",
                 "......................G.",
                 "....................####",
                 "........................",
                 "........................",
                 "........................",
                 "S.......................",
                 "###~~~~#.......###^#####"],
        "platforms": [{"column": 8, "row": 7, "to_column": 13, "to_row": 7, "width": 2, "frames": 60}]
      }}' | field id)

    # Bo's handheld claims 99 frames. The replay takes 156, so he's second and gets Ann's ghost.
    curl -s $api/levels/$level/runs -H "Authorization: Bearer $bo" \
      --json '{"recording": "R45 RJ26 R15 RJ31 R14 RJ90", "claimed_frames": 99}'

    curl -s $api/levels/$level/ranking

    # However far behind he is, he can watch the run that heads the ranking.
    curl -s $api/levels/$level/leader -H "Authorization: Bearer $bo"

    # After an evening offline, Bo sends his runs and asks what has changed, in one request.
    curl -s $api/sync -H "Authorization: Bearer $bo" --json '{
      "runs": [{"level": "'$level'", "recording": "-2 R43 RJ27 R5 RJ15 R4 RJ90", "revision": 1},
               {"level": "'$level'", "recording": "JR5"}],
      "levels": [{"id": "'$level'", "revision": 1, "leader": true}]}'

## Routes
| Route | Who | What |
|-|-|-|
| `POST /join`, `POST /login` | Anyone | Takes a `name` and a `password`, and gives a `token`, which `POST /logout` ends |
| `GET /levels` | Anyone | The listed levels, newest first |
| `GET /levels/:id` | Anyone | A level, with its `layout` and `revision` |
| `GET /levels/:id/ranking` | Anyone | Each player's best time. Ties share a rank, and the earliest upload is listed first. After an edit it's incomplete until `runs_to_retry` is 0 |
| `POST /levels` | Players | Takes a `title`, a `layout` and, if you like, your `recording`. If one of your levels has just that title and layout, you get it with 200 in place of 201, and the recording is saved in it. So it's safe to send again |
| `PUT /levels/:id` | Its author | Takes the same, as an edit |
| `GET /me/levels` | Players | Your levels, listed or not |
| `POST /levels/:id/runs` | Players | Takes a `recording` and, if you like, `claimed_frames`. Gives the `run`, whether the `claim_matches`, and your standing, with 201, or 200 for a repeat |
| `GET /levels/:id/standing` | Players | Your `best` place, and the `ghost` to chase, whose `path` is its start and then its `[x, y]` after each frame |
| `GET /levels/:id/leader` | Players | The `leader`, who is the first that the ranking lists, with their `place` and a `path` like a ghost's. It's null if the ranking is empty. Has `revision` and `runs_to_retry` too |
| `GET /levels/:id/runs` | Players | Your runs. One that's waiting to be tried again has a null `ending` and `frames` |
| `GET`, `DELETE /levels/:id/runs/:run` | Its player | One run, with its recording and path |
| `POST /sync` | Players | Takes an evening's `runs` and the `levels` to keep fresh. See below |
| `GET /weeks/current`, `GET /weeks/2027-03-01` | Anyone | The picks for this week, or for that date's. `levels` has those that are listed, and `picked` the ids of them all, in order |
| `PUT /weeks/2027-03-01` | The curator | Takes `levels`, a list of up to 50 different ids. Each has to be listed, or among that week's picks already. Otherwise it's 409 `not_listed`, with a `field` such as `levels[2]` for the first, counting from 0 |

A list takes `?limit=` (1 to 200, and 50 by default), and `?from=` with the `next` of the page before.

A level has at most 256 columns, 64 rows and 32 platforms, and a title of 1 to 80 characters. A
platform stays inside the level, and takes 1 to 3,600 frames each way. A player's quotas are 1,000
levels, and 10,000 runs with 1,000,000 holds in all. Past those they get 409.

## Syncing
A sync has two lists, each empty if it's left out. One that breaks a limit here, or has the wrong
shape, gets 400 and saves nothing, and a body of over 20 MB gets 413. One that fails, or gets no reply,
is safe to send again.
- `runs` has up to 200, each with a `level` and a `recording` and, if you like, `claimed_frames` and
  the `layout_tag` or `revision` that it was played in. The well-formed recordings may have 180,000
  frames in all.
- `levels` has up to 100 different ones, each with an `id` and, if you have them, its `layout_tag` or
  `revision`, and its ghost's `tag`. To get its leader too, add `"leader": true`, and the `leader_tag`
  if you have it.

A `layout_tag` comes with each layout that a sync sends, and depends only on its rows and platforms. If
you send one, it decides in place of `revision`. **Only the tag is safe across a restore from a backup,**
after which a revision's number can be used again for another layout.

The reply to Bo's sync above is this, with the long parts cut:

    {"runs": [{"status": 201, "run": {"id": "…", "uploaded_at": "…", "ending": "finished", "frames": 142},
               "claim_matches": null, "outdated": false},
              {"status": 400, "error": "bad_request", "message": "recording: must be holds such as …"}],
     "picks": [], "missing": [],
     "levels": [{"id": "…", "title": "Bridge, ferry, spring", "author": "ann", "revision": 1, "listed": true,
                 "layout": null, "layout_tag": null, "runs_to_retry": 0,
                 "best": {"rank": 2, "player": "bo", "frames": 142},
                 "ghost": {"rival": {"rank": 1, "player": "ann", "frames": 140}, "path": […], "tag": "…"},
                 "leader": {"place": {"rank": 1, "player": "ann", "frames": 140}, "path": […], "tag": "…"}}],
     "more": false}

- Each run has the `status` that it would have had alone: 201, 200 for a repeat, 400, 404 or 409. A
  refused one doesn't stop the others. One with another `layout_tag`, or with no tag and another
  `revision`, is `outdated`. It's replayed in the present layout, and its `claim_matches` is null.
- The rest shows one moment, after the runs are saved. `picks` has the ids of this week's listed
  picks, and `missing` those that no level has. `levels` has the others that you sent, and then the
  picks that you didn't.
- An entry has `leader` only if you asked for it, so name a pick in `levels` to get its leader. It's
  null if the ranking is empty, and is given even if it's you or your ghost.
- `layout` and `layout_tag` are null if you sent the present tag, or no tag and the present revision.
  A ghost's `path` is null if you sent its present tag as `tag`, and a leader's if you sent theirs as
  `leader_tag`.
- A reply has at most 50,000 points of path. They go to the entries in order, and to an entry's ghost
  before its leader. A ghost or a leader that doesn't fit has a null `path` and `tag`, and `more` is
  true. Sync again with the tags that you have, and name the picks in `levels` too.
- The picks that you name count toward the 100 levels. If you have more than 100 in all, spread them
  over several syncs. Name the picks in each, since one that isn't named has its path sent every time.

## Limits
- **Upload times go by the server's clock, and whoever runs it has to keep that right.** Setting the
  clock back can misorder a tie, and delays an edit's retries.
- One address can fill the server within the quotas, and others then get 507.
- A token ends 30 days after its login, even if it's used daily, and a password can't be changed. A
  handheld that gets 401 has to log in again.
- An author can edit a picked level, and it stays picked, even in a past week.
- `/healthz` says 200 even while nothing can be saved.
- A made-up `?from=` gives the first page.

## What to expect
- **Writes wait for each other's replays.** The costliest upload or edit that we found takes about
  30 ms on our machine, and so does a batch of old runs after an edit. An upload takes up to about
  0.2 s in a level that was stored before there was a limit on a platform's speed. A busy club has
  to be able to sync, so there's no limit on sign-ups, uploads or edits but the quotas
  and the library's 600 sign-ups an hour from an address.
- **The costliest sync holds up other players' writes for about 0.3 s in all, and 30 ms at a time.**
  Its runs are saved in batches of at most 18,000 frames, and other writes go between them. In levels
  from before the speed limit, that's up to 3 s in all, and 0.25 s at a time.
- **A sync replays the ghost of each of its levels,** even one whose path isn't sent, since a tag is a
  hash of the path. No write waits for that. It takes 20 ms for 100 ghosts of 25 seconds in small
  levels, and 1.7 s for 150 of five minutes in the costliest, or 11 s if they're all from before the
  speed limit. Each leader that's asked for is one more replay, so 100 of them make the costliest
  take about 70% longer. If several of the very slowest arrive at once, some can get 503 after 30 s.
- **A time proves that the buttons finish the level, but not who pressed them.** Ghosts are exact,
  and buttons can be worked out from one. Ties are allowed, so that's enough to tie a record, though
  not to take the lead, or to list a copy of a level.
- **The first start on data from before ties had an order rewrites its records,** and then serves. An
  earlier build can't open the data after that, so take a backup first. 100,000 records add about 1 s.
  If it runs out of disk or memory it stops, and the next start goes on from there.
- **Names that only look alike are allowed,** such as "curator" with a Cyrillic c.

## How sure it is
### Proved, for every input
**The game**
- No speed takes a runner into a solid tile, even on a platform that's over the speed limit. A path
  begins in the start tile, and every point of every frame's move is clear of walls and springs, and
  of the level's top and sides. It only enters a crumbling floor that the runner stood on at least
  21 frames before. No tile but a solid one ever stops a move.
- If no platform goes over a tile a frame, no frame takes the runner from one side of a tile to the
  other. They can still cut a goal's corner without finishing.
- A frame that leaves the runner standing sets off every crumbling floor under their feet. When they
  count as standing is only tested.
- A replay always ends, and can't crash or overflow. It finishes just when a frame ends with the
  runner touching a goal, and stops at the first such frame.

**What's stored,** after any route or job
- A level is listed only if a run in its author's name reaches the goal in its present layout.
- Each record in a level's present revision is the frame count of a replay in its present layout,
  and is the fastest of that player's runs that have been tried in it, and the earliest of those that
  tie. Once no run is waiting, they've all been tried.
- While a level has runs that wait to be tried again, a retry is scheduled. Each retry leaves fewer
  waiting, so they come to an end unless there's another edit. That the server carries out the
  retries is only tested.
- Only a level's author edits it, and only a run's player adds, changes or deletes it. Only an
  account with the curator's role picks. That just the newest curator has it is only tested.
- A level joins a week only while it's listed. The check on a week's picks refuses them just when one
  is neither listed nor in that week already, and otherwise saves them as they're given. Which one a
  refusal names is only tested.
- A level that's added, or given another title or layout, has no platform that goes over a tile a
  frame, and its title isn't all white space and has no control character. Which characters those
  are is only tested, on all of Unicode.
- A level is never added if its author already had one with that title and layout. That they get the
  oldest such level back, with their recording saved in it, is only tested.
- A player never has the same recording twice in a level. That different presses are never taken for
  the same recording is only tested.
- Adding a run, editing a layout and trying runs again lose no run, and `DELETE` removes just one.
  That a route loses a run in no other way is only tested.
- A sync saves its runs in batches of at least one run and at most 18,000 frames. A batch saves each
  run that it accepts, adds just those that get 201, and loses none.
- The check on a sync's run refuses it just when its recording is malformed, its level is unknown or
  it's a new one that's over the quota, and then changes nothing. That a sync puts each run through
  that check in order, and reports what it says, is only tested. So is the size of the quota.

**What's shown**
- `GET /levels` has only listed levels. That its pages have them all, newest first, is only tested.
- A week's `picked` has all of its saved picks, and its `levels` just those that are listed, in their
  order. Which week is this week is only tested, for a sync too.
- Each place in a ranking or a standing is a player's record in the present layout. That a ranking's
  pages have every record, fastest first, is only tested.
- In a ranking's order, nobody comes before a player whose tried run they equalled with a later one,
  and nobody becomes the leader that way. That the pages keep that order is only tested.
- `runs_to_retry` isn't 0 while a run is waiting.
- The ghost is the slowest record that's really faster than yours, or the slowest of all if you have
  none. It's missing only if there's no such record, and its path is the replay of that record's run.
  That among tied rivals it's the last listed is only tested.
- The leader has a record in the present layout that nobody's beats, and is missing only if there's
  no record. Their path is the replay of that record's run, in that layout. That in a tie they're the
  one whom the ranking lists first is only tested.
- A rank is one more than the number of faster records in the present layout. It's proved that just
  those records are counted, but the counting itself is only tested.
- The ending and frames in the report on an upload, or on a sync's run, are those of the saved run's
  replay in the present layout, whatever the device claims.
- A sync has an entry for each level that's sent and exists, and for each of the week's listed picks.
  An entry has the level's present revision and layout, and the place and ghost of the player's
  standing. It has the level's leader just when that was asked for.
- An entry leaves out the layout and its tag just when that tag was sent, or no tag and the present
  revision. It leaves out a path only when that path's tag was sent, or when `more` is true. That
  different layouts or paths get different tags is only tested.
- A sync's reply has at most 50,000 points of path, counting ghosts and leaders, and has at least one
  path if `more` is true.
- A standing, a leader and a sync's entry with its tags use a run's buttons only to make its path.
  A run's id is a hash of its buttons, and that they don't show it is only tested. Nothing checks
  what the time that a reply takes could give away.

**Where the proofs stop**
- Signing in, reading a request and writing a reply as JSON are only tested. So is that an upload, a
  sync and a new pick hand the proved code the right player and input, and send back its answer.
- What's stored is proved from an empty server on, so data that was changed by other means isn't
  covered. That a start puts an earlier build's ties in order is only tested.
- All but the proofs about the game take the store's library on trust, and say nothing of a request
  that panics. Those about a ranking's places and order, and `runs_to_retry`, also suppose that the
  store can list a level's rows.

### Checked at every change
A change is refused if it takes a player over their quota. The rules on who may change what, on
platforms' speeds and titles, on repeated levels, on outcomes, records, listings and picks, and on
scheduling a batch are checked too, for the rows that it touches.

### Only tested
- That the physics are those in PHYSICS.md, by examples and against a second, plain version.
- Ranks, against a plain count and a plain model. The model checks records, ghosts, leaders,
  listings and the order of ties too.
- That accepted runs and edits survive crashes, a bad disk and requests that arrive together, and
  that a sync that's sent again after any of those saves just what's left.
- That a handheld that keeps what each sync gives it ends up with what fresh reads show, through
  uploads, deletions, edits, restarts and restores, and that a sync shows one moment.
- A sync's limits on what's sent, the order of its entries, which paths it holds back, and its
  `missing`, `outdated` and `claim_matches`.
- That no route shows another player anything of your buttons but their path. Every route is tried
  with two recordings that make the same path, and others have to be sent the same bytes.
- That the same presses are one recording, however they're written, and that syncing them again
  stores nothing more.
- That a read has the name of a player who joins while it runs.
- The other limits on layouts and titles, those on recordings, picks and pages, and that `next` leads
  through a list.
- That a level that's refused for its title or a platform gets a 400 that says which, and changes
  nothing, and that any other title is kept as it's sent.
- That only the newest curator picks, through sign-ups, restarts and failures, and in an earlier
  build's data.
- That a level that was stored before those two rules still opens, is shown and takes runs.
- That your own list of runs shows no time from an old layout.
