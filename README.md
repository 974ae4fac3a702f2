# Beat My Ghost

Beat My Ghost is an HTTP service for a small jumping game that tinkerers play offline, on handhelds of
their own. They upload levels, and recordings of the buttons that they pressed. The service replays
each run, ranks it, and answers with a ghost to chase, which is the path of a slightly faster rival. A
curator picks weekly levels, and an edit to a level has all of its runs tried again.
[PHYSICS.md](PHYSICS.md) has what a handheld needs to play the same game, and the formats of tiles and
recordings. [NOTES.md](NOTES.md) has the finer rules.

## Running it

    stet build
    CURATOR_NAME=curator CURATOR_PASSWORD='pick a long one' tmp/main

It listens on `HOST` and `PORT` (127.0.0.1:8080), and keeps its data in `DATA` (data/). To see two
players share a level and race in it, run this in another shell, with Python 3 and curl 7.82 or later:

    api=127.0.0.1:8080
    field() { python3 -c "import json, sys; print(json.load(sys.stdin)['$1'])"; }
    ann=$(curl -s $api/join --json '{"name": "ann", "password": "a long password"}' | field token)
    bo=$(curl -s $api/join --json '{"name": "bo", "password": "a long password"}' | field token)

    # Ann's recording reaches the goal in 140 frames, so her level is listed.
    level=$(curl -s $api/levels -H "Authorization: Bearer $ann" --json '{
      "title": "Bridge, ferry, spring",
      "recording": "R43 RJ27 R5 RJ15 R4 RJ90",
      "layout": {
        "rows": ["........................",
                 "......................G.",
                 "....................####",
                 "........................",
                 "........................",
                 "........................",
                 "S.......................",
                 "###~~~~#.......###^#####"],
        "platforms": [{"column": 8, "row": 7, "to_column": 13, "to_row": 7, "width": 2, "frames": 60}]
      }}' | field id)

    # Bo's handheld claims 99 frames. The replay takes 156, so he's second and gets Ann's ghost.
    curl -s $api/levels/$level/runs -H "Authorization: Bearer $bo" \
      --json '{"recording": "R45 RJ26 R15 RJ31 R14 RJ90", "claimed_frames": 99}'

    curl -s $api/levels/$level/ranking

    # However far behind he is, he can watch the run that heads the ranking.
    curl -s $api/levels/$level/leader -H "Authorization: Bearer $bo"

    # After an evening offline, Bo sends his runs and asks what has changed, in one request.
    curl -s $api/sync -H "Authorization: Bearer $bo" --json '{
      "runs": [{"level": "'$level'", "recording": "-2 R43 RJ27 R5 RJ15 R4 RJ90", "revision": 1},
               {"level": "'$level'", "recording": "JR5"}],
      "levels": [{"id": "'$level'", "revision": 1, "leader": true}]}'

The curator's account is made the first time that its name is given, unless a player already has that
name. To replace the curator, restart with a new name and password. The earlier one stays a player, and
their picks stay. A start with no name, or one that's taken, leaves the curator as it is. So does one
that can't make the account, as when the password is too short, and the log warns of that.

## Routes
Bodies and replies are JSON. Unless a route is for anyone, send your token as
`Authorization: Bearer TOKEN`.

| Route | Who | What it does |
|-|-|-|
| `POST /join`, `POST /login` | Anyone | Each takes a `name` and a `password`, and gives a `token`. |
| `POST /logout` | Players | It ends the token that it's sent with. |
| `GET /levels` | Anyone | It gives the listed `levels`, newest first. |
| `GET /levels/:id` | Anyone | It gives a level, with its `layout` and `revision`. |
| `GET /levels/:id/ranking` | Anyone | It gives each player's best time, in `places`. Ties share a rank, and the earliest upload is listed first. After an edit it's incomplete until `runs_to_retry` is 0. |
| `POST /levels` | Players | It takes a `title`, a `layout` and, if you like, your `recording`. If one of your levels has just that title and layout, you get it with 200 in place of 201, and the recording is saved in it. So it's safe to send again. |
| `PUT /levels/:id` | Its author | It takes the same, as an edit. |
| `GET /me/levels` | Players | It gives your `levels`, listed or not. |
| `POST /levels/:id/runs` | Players | It takes a `recording` and, if you like, `claimed_frames`. It gives the `run`, whether the `claim_matches`, and your standing. The status is 201, or 200 for a repeat. |
| `GET /levels/:id/standing` | Players | It gives your `best` place, and the `ghost` to chase, whose `path` is its start and then its `[x, y]` after each frame. |
| `GET /levels/:id/leader` | Players | It gives `revision`, `runs_to_retry` and the `leader`, who is the first that the ranking lists, or null if it's empty. A leader has a `place`, and a `path` like a ghost's. |
| `GET /levels/:id/runs` | Players | It gives your `runs`. One that's waiting to be tried again has a null `ending` and `frames`. |
| `GET`, `DELETE /levels/:id/runs/:run` | Its player | They give one `run` with its `recording` and `path`, or delete it. |
| `POST /sync` | Players | It takes an evening's `runs` and the `levels` to keep fresh, as described below. |
| `GET /weeks/current`, `GET /weeks/2027-03-01` | Anyone | They give the picks for this week, or for that date's. `levels` has those that are listed, and `picked` the ids of them all, in order. |
| `PUT /weeks/2027-03-01` | The curator | It takes `levels`, a list of up to 50 different ids. Each has to be listed, or among that week's picks already. Otherwise it's 409 `not_listed`, with a `field` such as `levels[2]` for the first, counting from 0. |
| `GET /healthz` | Anyone | It gives 200 while the server is up. |

A list takes `?limit=` (1 to 200, and 50 by default), and `?from=` with the `next` of the page before.

A level has at most 256 columns, 64 rows and 32 platforms, and a title of 1 to 80 characters. A
platform stays inside the level, and takes 1 to 3,600 frames each way. A player's quotas are 1,000
levels, and 10,000 runs with 1,000,000 holds in all. Past those they get 409.

## Syncing
A sync has two lists, each empty if it's left out. One that breaks a limit here, or has the wrong
shape, gets 400 and saves nothing, and a body of over 20 MB gets 413. One that fails, or gets no reply,
is safe to send again.
- `runs` has up to 200, each with a `level` and a `recording` and, if you like, `claimed_frames` and
  the `layout_tag` or `revision` that it was played in. The well-formed recordings may have 180,000
  frames in all.
- `levels` has up to 100 different ones, each with an `id` and, if you have them, its `layout_tag` or
  `revision`, and its ghost's `tag`. To get its leader too, add `"leader": true`, and the `leader_tag`
  if you have it.

A `layout_tag` comes with each layout that a sync sends, and depends only on its rows and platforms. If
you send one, it decides in place of `revision`. **Only the tag is safe across a restore from a backup,**
after which a revision's number can be used again for another layout.

The reply to Bo's sync above is this, with the long parts cut:

    {"runs": [{"status": 201, "run": {"id": "…", "uploaded_at": "…", "ending": "finished", "frames": 142},
               "claim_matches": null, "outdated": false},
              {"status": 400, "error": "bad_request", "message": "recording: must be holds such as …"}],
     "picks": [], "missing": [],
     "levels": [{"id": "…", "title": "Bridge, ferry, spring", "author": "ann", "revision": 1, "listed": true,
                 "layout": null, "layout_tag": null, "runs_to_retry": 0,
                 "best": {"rank": 2, "player": "bo", "frames": 142},
                 "ghost": {"rival": {"rank": 1, "player": "ann", "frames": 140}, "path": […], "tag": "…"},
                 "leader": {"place": {"rank": 1, "player": "ann", "frames": 140}, "path": […], "tag": "…"}}],
     "more": false}

- Each run has the `status` that it would have had alone: 201, 200 for a repeat, 400, 404 or 409. A
  refused one doesn't stop the others. One with another `layout_tag`, or with no tag and another
  `revision`, is `outdated`. It's replayed in the present layout, and its `claim_matches` is null.
- The rest shows one moment, after the runs are saved. `picks` has the ids of this week's listed
  picks, and `missing` those that no level has. `levels` has the others that you sent, and then the
  picks that you didn't.
- An entry has `leader` only if you asked for it, so name a pick in `levels` to get its leader. It's
  null if the ranking is empty, and is given even if it's you or your ghost.
- `layout` and `layout_tag` are null if you sent the present tag, or no tag and the present revision.
  A ghost's `path` is null if you sent its present tag as `tag`, and a leader's if you sent theirs as
  `leader_tag`.
- A reply has at most 50,000 points of path. They go to the entries in order, and to an entry's ghost
  before its leader. A ghost or a leader that doesn't fit has a null `path` and `tag`, and `more` is
  true. Sync again with the tags that you have, and name the picks in `levels` too.
- The picks that you name count toward the 100 levels. If you have more than 100 in all, spread them
  over several syncs. Name the picks in each, since one that isn't named has its path sent every time.

## Limits
- **Upload times go by the server's clock, and whoever runs it has to keep that right.** Setting the
  clock back can misorder a tie, and delays an edit's retries.
- One address can fill the server within the quotas, and others then get 507.
- A token ends 30 days after its login, even if it's used daily, and a password can't be changed. A
  handheld that gets 401 has to log in again.
- An author can edit a picked level, and it stays picked, even in a past week.
- `/healthz` says 200 even while nothing can be saved.
- A made-up `?from=` gives the first page.

## What to expect
- **Writes wait for each other's replays.** The costliest upload or edit that we found takes about
  30 ms on our machine, and so does a batch of old runs after an edit. An upload takes up to about
  0.2 s in a level that was stored before there was a limit on a platform's speed. A busy club has
  to be able to sync, so there's no limit on sign-ups, uploads or edits but the quotas
  and the library's 600 sign-ups an hour from an address.
- **The costliest sync holds up other players' writes for about 0.3 s in all, and 30 ms at a time.**
  Its runs are saved in batches of at most 18,000 frames, and other writes go between them. In levels
  from before the speed limit, that's up to 3 s in all, and 0.25 s at a time.
- **A sync replays the ghost of each of its levels,** even one whose path isn't sent, since a tag is a
  hash of the path. No write waits for that. It takes 20 ms for 100 ghosts of 25 seconds in small
  levels, and 1.7 s for 150 of five minutes in the costliest, or 11 s if they're all from before the
  speed limit. Each leader that's asked for is one more replay, so 100 of them make the costliest
  take about 70% longer. If several of the very slowest arrive at once, some can get 503 after 30 s.
- **A time proves that the buttons finish the level, but not who pressed them.** Ghosts are exact,
  and buttons can be worked out from one. Ties are allowed, so that's enough to tie a record, though
  not to take the lead, or to list a copy of a level.
- **The first start on data from before ties had an order rewrites its records,** and then serves. An
  earlier build can't open the data after that, so take a backup first. 100,000 records add about 1 s.
  If it runs out of disk or memory it stops, and the next start goes on from there.
- **Names that only look alike are allowed,** such as "curator" with a Cyrillic c.

## What's proved and what's only tested
The service makes three promises, and each is proved for every input.
1. **A level is listed only when its author's own recording reaches the goal,** in its present layout.
2. **A run's time is the frame count from the service's replay, whatever the device claims.** That
   covers the ranked records, and the time in the answer to an upload or a sync.
3. **No speed lets a runner pass through a solid tile.** That covers every point of every frame's
   move, even on a platform that's over the speed limit.

`stet prove --thorough` checks the proofs, and `stet test --thorough --scripts` runs the tests.

### Also proved
- **Replays** always end, and can't crash or overflow. A run finishes at the first frame that ends in
  a goal. Within the speed limit no frame skips a whole tile, though it may cut a goal's corner.
- **Runs** aren't lost by adding another, editing a layout or trying them again, and a deletion removes
  just one. A player never has the same recording twice in a level.
- **Records** are each player's fastest tried run, and the earliest in a tie. A ranking shows none from
  an old layout. While runs wait, `runs_to_retry` isn't 0, and a retry is scheduled that leaves fewer.
- **The ghost** is the slowest record that beats yours, and nobody beats the leader. An equal, later
  run never takes the lead, or comes earlier in the ranking's order.
- **A ghost's or a leader's path** is the replay of their run. A standing, a leader and a sync's entry
  use that run's buttons for nothing else.
- **Only a level's author** edits it, only a run's player adds or deletes it, and only an account with
  the curator's role picks.
- **An unlisted level** never joins a week, and isn't in `GET /levels` or a week's `levels`.
- **Levels** that are new or edited keep the speed limit and pass the check on titles, and a new one
  never repeats one of its author's.
- **A sync** takes its runs in batches, and each batch saves just those that it accepts. An entry has
  the present layout, place, ghost and any leader that was asked for. It leaves out only what the
  handheld says that it has, or a path that's held back while `more` is true. A reply has at most
  50,000 points, and at least one path if there's more.

The proofs about stored data and replies take the store's library on trust, and say nothing of a
request that panics. They start from an empty server, so they don't cover data that an earlier build
wrote, or that was changed by other means.

### Only tested
- The physics match PHYSICS.md, by examples and against a second, plain version.
- Signing in works, and each route hands the proved code the right player and input, and sends back its
  answer. Statuses, messages, `claim_matches`, `outdated`, `missing` and limits on input are right.
- Ranks are counted rightly, and ghosts and leaders are chosen rightly in a tie, against a plain model.
  A list's pages have every item once and in order, and your own runs show no time from an old layout.
- Accepted runs and edits survive crashes, a bad disk and requests that arrive together, and retries
  are carried out. A level or a sync that's sent again saves just what's left.
- A handheld that keeps what each sync gives it stays right through edits, restarts and restores.
- Different presses, layouts and paths get different ids and tags, and the same presses get one id.
- No route shows others a run's id, or anything else of its buttons but their path. Nothing checks what
  the time that a reply takes could give away.
- Just the newest curator has the role, and the week turns on Monday.
- The check on titles refuses just the blank ones and those with a control character.
- The quotas hold. They're checked at every change, as are the other rules in src/rules.stet.
- An earlier build's data opens, and is brought up to date.
