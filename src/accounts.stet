// Signing up, logging in and out, appointing the curator, and finding players' names.
import error
import server/http { Anyone, NoLimit, Request, Response, SignedIn }
import server/members { Members }
import server/saved_state
import server/verbs { Verbs }
import ./state { curator_role, database, State }

pub fn add_routes(edit router: http.Router<Text>) {
  router.write("POST /logout", log_out)

  // These hash a password, so they get a longer time limit.
  router.with(members.slow, group => {
    group.write("POST /join", join)
    group.write("POST /login", log_in)
  })
}

// server/members limits the rate of these two itself.
fn join(_: Anyone<NoLimit>, request: Request) -> Response {
  members.sign_up_by_name(request, database)
}

fn log_in(_: Anyone<NoLimit>, request: Request) -> Response {
  members.log_in_by_name(request, database)
}

fn log_out(caller: SignedIn<Text>, request: Request) -> Response {
  members.log_out(request, caller, database)
}

// Makes CURATOR_NAME's account if that name is free, and then takes the role from any other
// curator.
pub fn appoint_curator() {
  members.add_admin_from_env_with(
    "CURATOR_NAME",
    "CURATOR_PASSWORD",
    database,
    curator_role,
    (draft, newest) => dismiss_all_but(edit draft.tx, newest.id),
  )
}

pub fn stored_curators() -> List<Text> { curators(database.members()) }

// Their ids, in the order that they joined.
fn curators(players: Members) -> List<Text> {
  players.list().items.filter(member => member.role >= curator_role).map(member => member.id)
}

pub fn dismiss_all_but(edit tx: saved_state.Tx, kept: Str) {
  tx.allow_when_full()
  for id in curators(tx.members) {
    if id != kept {
      members.set_role(edit tx, id, 0, members.allowed_by_app(), database)
    }
  }
}

// Reads the State, along with the account of every player in it.
pub fn read_with_players<T: Copy + Owned>(
  request: Request,
  view: pure fn(State, Members) -> T fails error.Error,
) -> T {
  // Someone may join and upload between the two calls, so the accounts have to be the newer.
  claim before saved_state.Database.members(_) { saved_state.Database.state returned _ }
  claim never uses saved_state.Database.read

  saved = database.state()
  players = database.members()
  saved_state.read(request, saved, state => view(state, players))
}

pub fn name_of(players: Members, id: Str) -> Text {
  players.get(id)?.name else panic("an account is never removed")
}
