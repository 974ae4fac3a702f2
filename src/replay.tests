import ./recording

fn play(rows: layout.Rows, presses: Str) -> Replay {
  replay(Layout { rows }, recording.parse(presses) else panic("not a recording"))
}

// How far above their start the runner ever got.
fn Replay.height(self) -> Int { @path.map(at => @path[0].y - at.y).max() else 0 }

test "the time is the frame in which the runner first touches the goal" {
  // The goal is 801 units away. Ten frames of speeding up cover 220, and 15 more cover 600.
  expect play(["S...G", "#####"], "R500").outcome() == Outcome { ending: :finished, frames: 25 }
  expect play(["S...G", "#####"], "R25").ending is :finished
  expect play(["S...G", "#####"], "R24").outcome()
    == Outcome { ending: :out_of_presses, frames: 24 }
  expect play(["S...G", "#####"], "-7 R500").outcome().frames == 32
}

test "left and right together are like neither" {
  expect play([".S..G", "#####"], "LR30").path.all(at => at == Point { x: 288, y: 32 })
}

test "a runner who drops out of the level has fallen" {
  expect play(["S....G", "#....#"], "R500").ending is :fell
}

const tall_room: layout.Rows = ["....G", ".....", ".....", ".....", ".....", "S....", "#####"]

test "holding jump goes higher than tapping it" {
  expect play(tall_room, "J1 -60").height() == 450
  expect play(tall_room, "J60").height() == 855
}

test "a jump needs a new press, and something to stand on" {
  expect play(tall_room, "J200").path[40..].all(at => at.y == 5 * 256 + 32)
  expect play(tall_room, "J1 -12 J1 -60").height() == 450
}

test "a jump clears a gap of four tiles, but not of six" {
  sky = "..........."
  expect play([sky, sky, sky, sky, "S.........G", "###....####"], "R22 RJ100").ending is :finished
  for run_up in 1..40 {
    expect play([sky, sky, sky, sky, "S.........G", "###......##"], "R{run_up} RJ100").ending
      is :fell
  }
}

test "a goal behind a wall can't be reached" {
  walled = play(["..#..", "S.#.G", "#####"], "R30 RJ30 R1 RJ300")
  expect walled.ending is :out_of_presses and walled.path.all(at => at.x <= 320)
}
