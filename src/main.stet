// Beat My Ghost: a service that shares levels of a jumping game, and replays recorded button
// presses to rank their runs. NOTES.md lists what must always hold, and README.md what checks it.
import cores
import settings
import system
import server/auth
import server/config
import server/http
import server/members
import server/saved_state
import ./accounts
import ./level_routes
import ./privacy
import ./ranking_routes
import ./run_routes
import ./runs
import ./state { curator_role, database }
import ./sync_routes
import ./upgrade
import ./week_routes

// No other route or job may delete a run, even one of the caller's own.
claim never uses runs.remove_run except [run_routes.delete]

fn add_routes(edit router: http.Router<Text>) {
  accounts.add_routes(edit router)
  level_routes.add_routes(edit router)
  run_routes.add_routes(edit router)
  ranking_routes.add_routes(edit router)
  week_routes.add_routes(edit router)
  sync_routes.add_routes(edit router)
  router.health("/healthz", () => true)
}

fn sign_in(request: http.SignInRequest) -> auth.SignIn<Text> {
  members.identify_caller(request, database.members())
}

fn main() {
  system.private_file_modes()  // so that this machine's other users can't read what it saves
  host = settings.host("HOST") else "127.0.0.1"
  port = settings.port("PORT") else 8080

  // The longest recording takes 90 KB, and the largest layout 20 KB.
  http_config = http.Config { max_body: 256 << 10, logged_params: ["id"], staff_role: curator_role }

  // Check the settings first, since opening the data may upgrade it, and that can't be undone.
  http_config.validate(host)
  with saved_state.Store = database.open() {
    upgrade.date_records()
    accounts.appoint_curator()
    upgrade.dismiss_old_curators()
    cores.each(config.core_count(port), _ => {
      http.serve(
        host,
        port,
        http_config,
        sign_in,
        http.coded_errors,
        add_routes,
        store: database.upkeep(),
      )
    })
  }
}
