# Beat My Ghost

An HTTP service for a small jumping game that tinkerers play offline, on handhelds of their own. They
upload levels, and recordings of the buttons that they pressed. The service replays each run, ranks
it, and answers with the path of a slightly faster rival. A curator picks weekly levels, and an edit
to a level has all of its runs tried again. [PHYSICS.md](PHYSICS.md) has what a handheld needs to
play the same game, and the formats of tiles and recordings.

## Running it

    stet build
    CURATOR_NAME=curator CURATOR_PASSWORD='pick a long one' tmp/main

It listens on `HOST` and `PORT` (127.0.0.1:8080), and keeps its data in `DATA` (data/). The curator's
account is made the first time that its name is given. In another shell:

    api=127.0.0.1:8080
    field() { python3 -c "import json, sys; print(json.load(sys.stdin)['$1'])"; }
    ann=$(curl -s $api/join --json '{"name": "ann", "password": "a long password"}' | field token)
    bo=$(curl -s $api/join --json '{"name": "bo", "password": "a long password"}' | field token)

    # Ann's recording reaches the goal in 140 frames, so her level is listed.
    level=$(curl -s $api/levels -H "Authorization: Bearer $ann" --json '{
      "title": "Bridge, ferry, spring",
      "recording": "R43 RJ27 R5 RJ15 R4 RJ90",
      "layout": {
        "rows": ["........................",
                 "......................G.",
                 "....................####",
                 "........................",
                 "........................",
                 "........................",
                 "S.......................",
                 "###~~~~#.......###^#####"],
        "platforms": [{"column": 8, "row": 7, "to_column": 13, "to_row": 7, "width": 2, "frames": 60}]
      }}' | field id)

    # Bo's handheld claims 99 frames. The replay takes 156, so he's second and gets Ann's ghost.
    curl -s $api/levels/$level/runs -H "Authorization: Bearer $bo" \
      --json '{"recording": "R45 RJ26 R15 RJ31 R14 RJ90", "claimed_frames": 99}'

    curl -s $api/levels/$level/ranking

## Routes
| Route | Who | What |
|-|-|-|
| `POST /join`, `POST /login` | Anyone | Takes a `name` and a `password`, and gives a `token`, which `POST /logout` ends |
| `GET /levels` | Anyone | The listed levels, newest first |
| `GET /levels/:id` | Anyone | A level, with its `layout` and `revision` |
| `GET /levels/:id/ranking` | Anyone | Each player's best time. After an edit it's incomplete until `runs_to_retry` is 0 |
| `POST /levels` | Players | Takes a `title`, a `layout` and, if you like, your `recording` |
| `PUT /levels/:id` | Its author | The same, as an edit |
| `GET /me/levels` | Players | Your levels, listed or not |
| `POST /levels/:id/runs` | Players | Takes a `recording` and, if you like, `claimed_frames`. Gives the `run`, whether the `claim_matches`, and your standing |
| `GET /levels/:id/standing` | Players | Your `best` place, and the `ghost` to chase, whose `path` is its start and then its `[x, y]` after each frame |
| `GET /levels/:id/runs` | Players | Your runs. One that's waiting to be tried again has a null `ending` and `frames` |
| `GET`, `DELETE /levels/:id/runs/:run` | Its player | One run, with its recording and path |
| `GET /weeks/current`, `GET /weeks/2027-03-01` | Anyone | The picks for this week, or for that date's |
| `PUT /weeks/2027-03-01` | A curator | Takes `levels`, a list of ids |

A list takes `?limit=` (up to 200), and `?from=` with the `next` of the page before.

## How sure it is
**Proved,** for every input:
- No speed takes a runner into a solid tile. Every point of every frame's move is clear of walls,
  springs and floors that haven't crumbled, and a slide through tiles is cut short only by a solid
  one. When a floor crumbles is only tested.
- A replay always ends, and can't crash or overflow. It finishes just when a frame ends with the
  runner touching a goal, and stops at the first such frame.
- After any route or job, a level is listed only if a run in its author's name reaches the goal in
  its present layout.
- After any route or job, each record in a level's present revision is the frame count of a replay in
  its present layout, and is the fastest of that player's runs that have been tried in it.

The last two take the store's library on trust, and are about what's stored. That the routes show
those rows and no others is only tested.

**Checked at every change,** which is refused if it fails: only a level's author edits it, only a
run's player adds or deletes it, only a curator picks, an edit schedules its old runs to be tried
again, and each player stays within their quota.

**Only tested:**
- That the physics are those in PHYSICS.md, by examples and against a second, plain version.
- Ranks, the choice of a ghost, and that every old run does get tried again, against a plain model.
- That accepted runs and edits survive crashes, a bad disk and requests that arrive together.
- That nobody is shown another player's buttons.
