// Signing up, logging in and out, and finding players' names.
import error
import server/http { Anyone, NoLimit, Request, Response, SignedIn }
import server/members { Members }
import server/saved_state
import server/verbs { Verbs }
import ./state { database, State }

pub fn add_routes(edit router: http.Router<Text>) {
  router.write("POST /logout", log_out)

  // These hash a password, so they get a longer time limit.
  router.with(members.slow, group => {
    group.write("POST /join", join)
    group.write("POST /login", log_in)
  })
}

// server/members limits the rate of these two itself.
fn join(_: Anyone<NoLimit>, request: Request) -> Response {
  members.sign_up_by_name(request, database)
}

fn log_in(_: Anyone<NoLimit>, request: Request) -> Response {
  members.log_in_by_name(request, database)
}

fn log_out(caller: SignedIn<Text>, request: Request) -> Response {
  members.log_out(request, caller, database)
}

// Reads the State, along with the account of every player in it.
pub fn read_with_players<T: Copy + Owned>(
  request: Request,
  view: pure fn(State, Members) -> T fails error.Error,
) -> T {
  // Someone may join and upload between the two calls, so the accounts have to be the newer.
  claim before saved_state.Database.members(_) { saved_state.Database.state returned _ }
  claim never uses saved_state.Database.read

  saved = database.state()
  players = database.members()
  saved_state.read(request, saved, state => view(state, players))
}

pub fn name_of(players: Members, id: Str) -> Text {
  players.get(id)?.name else panic("an account is never removed")
}
