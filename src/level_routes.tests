import server/scenarios { anonymous, kill, start, stored_rows }
import ./scenes { draft, sign_up, stroll, with_server }

test "a level is saved once for each idempotency key, and survives a crash" with scenarios {
  with_server(() => {
    ann = sign_up("ann").with_header("idempotency-key", "k")
    for _ in 0..2 { expect ann.post("/levels", draft(stroll)).status() == 201 }

    kill()
    start([])
    expect stored_rows("levels").size == 1
  })
}

test "a level needs an author and a playable layout" with scenarios {
  with_server(() => {
    expect anonymous().post("/levels", draft(stroll)).status() == 401
    refused = sign_up("ann").post("/levels", draft(["S..", "###"]))
    expect refused.status() == 400 and refused.contains("must have a goal")
  })
}
