import sim
import tasks
import server/scenarios
import ./samples { stroll }
import ./scenes { draft, listed, places, share, sign_up, upload_run, with_server }

// Few orders put a sign-up and an upload inside one read, so the seed is there to have more tried.
test "a read that overlaps a newcomer's uploads has their name" (_seed: sim.Seed) with scenarios {
  with_server(() => {
    ann = sign_up("ann")
    level = share(ann, stroll)
    paths = ["/levels", "/levels/{level}/ranking", "/levels/{level}/standing"]
    simulate(only: [], () => {
      _ = tasks.all(
        () => {
          bo = sign_up("bo")
          tasks.all(
            () => upload_run(bo, level, "R99"),
            () => bo.post("/levels", draft(stroll, "R99")),
          )
        },
        () => tasks.map_index(9, i => { expect ann.get(paths[i % 3]).status() == 200 }),
      )
    })

    expect places(level) == "1 bo 25" and listed().size == 1
  })
}
