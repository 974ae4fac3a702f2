import sim
import tasks
import server/scenarios { anonymous, kill, move_clock, start, TestClient }
import ./samples { stroll }
import ./scenes {
  choose, draft, listed, places, post_sync, share, share_short, sign_up, this_week, upload_run,
  with_server,
}

with scenarios

// Few orders put a sign-up and an upload inside one read, so the seed is there to have more tried.
test "a read that overlaps a newcomer's uploads has their name" (_seed: sim.Seed) {
  with_server(() => {
    ann = sign_up("ann")
    level = share(ann, stroll)
    paths = ["/levels", "/levels/{level}/ranking", "/levels/{level}/standing"]
    simulate(only: [], () => {
      _ = tasks.all(
        () => {
          bo = sign_up("bo")
          tasks.all(
            () => upload_run(bo, level, "R99"),
            () => bo.post("/levels", draft(stroll, "R99")),
          )
        },
        () => tasks.map_index(9, i => { expect ann.get(paths[i % 3]).status() == 200 }),
      )
    })

    expect places(level) == "1 bo 25" and listed().size == 1
  })
}

test "logging out ends just that token, even across a restart" {
  with_server(() => {
    (first, second) = (sign_up("ann"), scenes.log_in("ann"))
    expect first.post("/logout", "").status() == 204
    kill()
    start([])
    expect post_sync(first, []).status() == 401 and post_sync(second, []).status() == 200
  })
}

test "a token ends 30 days after its login, even if it's used daily" {
  with_server(() => {
    ann = sign_up("ann")
    for _ in 0..29 {
      move_clock(24h)
      expect post_sync(ann, []).status() == 200
    }

    move_clock(48h)
    expect post_sync(ann, []).status() == 401
    expect post_sync(scenes.log_in("ann"), []).status() == 200
  })
}

// An empty name leaves CURATOR_NAME unset.
fn restart_with(name: Str) {
  start(["CURATOR_NAME={name}", "CURATOR_PASSWORD={name} password"])
}

test "a new curator replaces the old one, who stays a player and whose picks stay" {
  with_server(() => {
    restart_with("first")
    (ann, first) = (sign_up("ann"), scenes.log_in("first").with_header("idempotency-key", "k"))
    level = share_short(ann)
    expect choose(first, "2027-03-01", [level]).status() == 200

    for name in ["second", "first", "ann", ""] {
      restart_with(name)
      expect this_week() == [level]
      pickers = [first, scenes.log_in("first"), ann, scenes.log_in("second")]
      expect pickers.map(picker => choose(picker, "2027-03-01", [level]).status())
        == [403, 403, 403, 200]
    }

    expect upload_run(first, level, "R60").status() == 201
  })
}

// Any name may be a player's or a curator's, whichever takes it first.
type Name = ann | bo | cy | di
type Staffing = join(Name) | start_with(Name) | start_unnamed | set_clock_back
type Staffings = List<Staffing> where it.size <= 10

test "whoever joins and however it's restarted, only the newest curator picks" (steps: Staffings) {
  with_server(() => {
    var curator = "curator", accounts = Map<Text, TestClient>()
    accounts[curator] = scenes.log_in(curator)
    for step in steps {
      match step {
        :join(who) => if not accounts.has(who.name) { accounts[who.name] = sign_up(who.name) }
        :start_with(who) => {
          restart_with(who.name)
          if not accounts.has(who.name) {
            curator = who.name
            accounts[curator] = scenes.log_in(curator)
          }
        }
        :start_unnamed => restart_with("")
        :set_clock_back => move_clock(-1h)
      }

      for name, client in accounts {
        expect choose(client, "2027-03-01", []).status() == if name == curator { 200 } else { 403 }
      }
    }
  })
}

test "whatever fails while a curator is replaced, just one of the two picks" {
  with_server(() => {
    earlier = scenes.log_in("curator")
    simulate(() => restart_with("second"))

    // If the disk refuses the new account, the server warns of it and keeps the curator that it
    // has.
    if anonymous().post("/login", "name=second&password=second+password", :form).status() == 401 {
      expect scenarios.server_log(0).any(line => line.contains("the admin can't be added"))
      expect choose(earlier, "2027-03-01", []).status() == 200
      restart_with("second")
    }

    expect choose(earlier, "2027-03-01", []).status() == 403
    expect choose(scenes.log_in("second"), "2027-03-01", []).status() == 200
  })
}
