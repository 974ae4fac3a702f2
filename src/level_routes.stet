// The routes for sharing levels.
import error
import format
import json { Json }
import server/http { Anyone, Created, Reply, Request, Response, SignedIn }
import server/jobs
import server/members { Members }
import server/saved_state { Tx }
import server/verbs { Verbs }
import ./accounts { name_of, read_with_players }
import ./honesty { is_honest }
import ./layout { Layout }
import ./paging { Wanted }
import ./recording { Recording }
import ./runs
import ./state { database, Level, ReadableTitle, State }

pub fn add_routes(edit router: http.Router<Text>) {
  router.write("POST /levels", create)
  router.read("GET /levels", list)
  router.read("GET /levels/:id", show)
  router.read("GET /me/levels", list_own)
  router.write("PUT /levels/:id", revise)

  router.background(
    () => jobs.when_due(
      database,
      state => state.levels.times(it => it.retry),
      (state, tx, id) => runs.retry_batch(edit state, id, tx.now),
    )
  )
}

pub data Summary is Json { id: Text, title: Text, author: Text, revision: Int, listed: Bool }

pub fn summary(players: Members, id: Str, level: Level) -> Summary {
  Summary {
    id,
    title: level.title,
    author: name_of(players, level.author),
    revision: level.revision,
    listed: level.is_listed,
  }
}

pub fn summaries(state: State, players: Members, ids: [Text]) -> List<Summary> {
  claim if succeeds { result.map(shown => shown.id) == ids }
  claim if succeeds {
    every shown in result { is_up_to_date(state, shown) }
  }

  var all = List<Summary>()
  for id in ids {
    all.push(error.found(state.levels.read(id, level => summary(players, id, level))))
  }

  all
}

pub spec fn is_up_to_date(state: State, shown: Summary) -> Bool {
  state.levels.row(shown.id) is some(level)
    and shown.revision == level.revision
    and shown.listed == level.is_listed
}

// `recording` is saved as a run of the author's.
data Draft is Json { title: ReadableTitle, layout: Layout, recording: Recording? = none }

// Fails with a 400 that points to the first platform that's too fast.
fn check_speeds(layout: Layout) {
  claim succeeds == layout.keeps_speed_limit()

  index = layout.platforms.find_where(platform => platform.is_too_fast()) else return
  refusal = error.bad_request("is too fast, and may go at most one tile a frame")
  fail error.with_logged_field(refusal, "layout.platforms[{index}]")
}

fn create(caller: SignedIn<Text>, request: Request, draft: Draft) -> Response {
  check_speeds(draft.layout)
  database.write(request, caller, (state, tx) => {
    // A handheld sends a level again if the reply was lost.
    if state.find_level(tx.user_id, draft.title, draft.layout) is some(earlier) {
      add_authors_run(edit state, tx, earlier, draft)
      return http.json_of(200, summary(tx.members, earlier, state.level(earlier)))
    }

    id = tx.new_id()
    state.levels.insert(id, Level { author: tx.user_id, title: draft.title, layout: draft.layout })
    add_authors_run(edit state, tx, id, draft)
    Created(summary(tx.members, id, state.level(id))).respond()
  })
}

fn revise(caller: SignedIn<Text>, request: Request, id: Str, draft: Draft) -> Response {
  check_speeds(draft.layout)
  database.write(request, caller, (state, tx) => {
    if state.level(id).author != tx.user_id { fail error.forbidden(code: "not_author") }
    change_title(edit state, id, draft.title)
    runs.change_layout(edit state, id, draft.layout, tx.now)
    add_authors_run(edit state, tx, id, draft)
    http.json_of(200, summary(tx.members, id, state.level(id)))
  })
}

fn change_title(edit state: State, id: Str, title: ReadableTitle) {
  claim if is_honest(old state) { is_honest(state) }

  _ = state.levels.update(id, level => { level.title = title })
}

fn add_authors_run(edit state: State, tx: Tx, id: Str, draft: Draft) {
  claim if succeeds and is_honest(old state) { is_honest(state) }

  recording = draft.recording else return
  _ = runs.add_run(edit state, (id, tx.user_id, recording.id()), recording, tx.now)
}

data LevelList { levels: List<Summary>, next: Text? }
LevelList is Json { writes_null = true }

// Newest first.
fn listed_levels(state: State, players: Members, wanted: Wanted) -> LevelList {
  claim if succeeds {
    every shown in result.levels { is_up_to_date(state, shown) and shown.listed }
  }

  listed = state.levels.all_with_key(it => it.is_listed, true).reversed()
  page = listed.page<Text>(wanted.from, wanted.limit, (id, _) => id)
  LevelList { levels: summaries(state, players, page.items), next: page.next }
}

fn list(_: Anyone, request: Request, wanted: Wanted) -> LevelList {
  claim if succeeds { listed_levels returned result }

  read_with_players(request, (state, players) => listed_levels(state, players, wanted))
}

// An author sees their unlisted levels too.
fn list_own(caller: SignedIn<Text>, request: Request, wanted: Wanted) -> LevelList {
  read_with_players(request, (state, players) => {
    own = state.levels.all_with_key(it => it.author, caller.id).reversed()
    page = own.page(wanted.from, wanted.limit, (id, level) => summary(players, id, level))
    LevelList { levels: page.items, next: page.next }
  })
}

data Details is Json { level: format.Flat<Summary>, layout: Layout }

fn show(_: Anyone, request: Request, id: Str) -> Details {
  read_with_players(request, (state, players) => {
    level = state.level(id)
    Details { level: format.Flat { value: summary(players, id, level) }, layout: level.layout }
  })
}
