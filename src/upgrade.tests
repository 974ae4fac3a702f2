// Starts the server on data from a build whose records didn't say when their runs were uploaded.
// Cy, Bo, Ann and Dee joined in that order, and Ann has these levels:
// - "Tied" is `short`. Its runs are Ann's `R60`, Bo's `RJ1 R59`, Cy's `R62` and Ann's `R63`.
// - "Edited" has Bo's `RJ1 R59`, Cy's `R62`, Bo's `R60` and Dee's `R19`. It was then changed from
//   `short` to `stroll`, which voided Dee's record, and made Bo's later run his record.
// - "Twice" is `short`, and is there twice.
// The curator `first` picked "Tied". Then the curator `second` was made, and Ed joined.
import server/scenarios { send_sigterm, start, write_file }
import ./scenes { own_path, places, sign_up, upload_run, with_server }

with scenarios

const old_files = embed "../test/undated_data/"
const tied = "066485f4667fd0ab840ce7caf0fd4c1e"
const edited = "066485f4672f98ecf21d2451dd746397"

// A scene's password hashes are fakes, so only a newcomer can log in.
test "stored ties are listed by upload, whatever fails in the first start" {
  with_server(() => {
    send_sigterm()
    for (name, bytes) in old_files { write_file("data/{name}", bytes) }
    simulate(() => start([]))
    fay = sign_up("fay")
    expect places(tied) == "1 ann 19, 1 bo 19, 1 cy 19"
    expect fay.get("/levels/{tied}/leader").text_at("leader.place.player") == "ann"
    expect fay.get("/levels/{tied}/standing").text_at("ghost.rival.player") == "cy"

    // Fay presses what Bo did in his earlier run, so her path is the one that he should lead with.
    _ = upload_run(fay, edited, "RJ1 R59")
    expect places(edited) == "1 bo 25, 1 cy 25, 1 fay 25"
    expect fay.get("/levels/{edited}/leader").json_at("leader.path")
      == own_path(fay, edited, "RJ1 R59")
  })
}
