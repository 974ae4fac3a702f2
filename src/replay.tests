import random
import ./handheld
import ./samples { recording_of }

fn play(rows: layout.Rows, presses: Str, platforms: layout.Platforms = []) -> Replay {
  replay(Layout { rows, platforms }, recording_of(presses))
}

// How far above their start the runner ever got.
fn Replay.height(self) -> Int { @path.map(at => @path[0].y - at.y).max() else 0 }

test "the time is the frame in which the runner first touches the goal" {
  // The goal is 801 units away. Ten frames of speeding up cover 220, and 15 more cover 600.
  expect play(["S...G", "#####"], "R500").outcome() == Outcome { ending: :finished, frames: 25 }
  expect play(["S...G", "#####"], "R25").ending is :finished
  expect play(["S...G", "#####"], "R24").outcome()
    == Outcome { ending: :out_of_presses, frames: 24 }
  expect play(["S...G", "#####"], "-7 R500").outcome().frames == 32
}

test "left and right together are like neither" {
  expect play([".S..G", "#####"], "LR30").path.all(at => at == Point { x: 288, y: 32 })
}

test "a runner who drops out of the level has fallen" {
  expect play(["S....G", "#....#"], "R500").ending is :fell
}

const tall_room: layout.Rows = ["....G", ".....", ".....", ".....", ".....", "S....", "#####"]

test "holding jump goes higher than tapping it" {
  expect play(tall_room, "J1 -60").height() == 450
  expect play(tall_room, "J60").height() == 855
}

test "a jump needs a new press, and something to stand on" {
  expect play(tall_room, "J200").path[40..].all(at => at.y == 5 * 256 + 32)
  expect play(tall_room, "J1 -12 J1 -60").height() == 450
}

test "a jump clears a gap of four tiles, but not of six" {
  sky = "..........."
  expect play([sky, sky, sky, sky, "S.........G", "###....####"], "R22 RJ100").ending is :finished
  for run_up in 1..40 {
    expect play([sky, sky, sky, sky, "S.........G", "###......##"], "R{run_up} RJ100").ending
      is :fell
  }
}

test "a goal behind a wall can't be reached" {
  walled = play(["..#..", "S.#.G", "#####"], "R30 RJ30 R1 RJ300")
  expect walled.ending is :out_of_presses and walled.path.all(at => at.x <= 320)
}

fn shaft(height: Size, floor: Str) -> layout.Rows {
  var rows: List<layout.Row> = ["..G"]
  rows.grow_by(height, "...")
  rows.append(["S..", floor])
  rows
}

test "a spring throws the runner, and higher if they hold jump" {
  expect play(shaft(12, "^##"), "-200").height() == 1_200
  expect play(shaft(12, "^##"), "-1 J200").height() == 2_480
}

test "a spring doesn't throw the runner through a ceiling" {
  expect play(["G", "#", ".", "S", "^"], "-1 J600").height() == 288
}

test "a spring is only a wall from the side" {
  pushed = play(["..G", "...", "S^.", "###"], "R100")
  expect pushed.height() == 0 and pushed.path.last() == Point { x: 64, y: 544 }
}

test "a crumbling floor holds for 20 frames after it's first stood on" {
  waited = play(["S.G", "~##"], "-100")
  expect waited.path[21].y == 32 and waited.path[22].y > 32 and waited.ending is :fell
}

test "a crumbling floor carries a runner who keeps going" {
  expect play(["S.........G", "#~~~~~~~~~#"], "R100").ending is :finished
  expect play(["S.........G", "#~~~~~~~~~#"], "R20 -40 R100").ending is :fell
}

test "a floor goes on crumbling once the runner has left it, and never comes back" {
  expect play(shaft(12, "~##"), "-1 J600").ending is :fell
}

test "a floor doesn't crumble from below" {
  expect play(["G", "~", "S", "#"], "J30 -30 J30 -30 J30").height() == 32
}

const ferry = layout.Platform { column: 0, row: 1, to_column: 8, to_row: 1, width: 1, frames: 64 }
const lift = layout.Platform { column: 0, row: 7, to_column: 0, to_row: 1, width: 1, frames: 48 }

test "a platform carries a runner across a gap" {
  crossed = play(["S.......G", "........."], "-500", [ferry])
  expect crossed.outcome() == Outcome { ending: :finished, frames: 58 }
}

test "a runner can walk off a platform" {
  expect play(["S.......G", "........."], "R500", [ferry]).ending is :fell
}

test "a platform lifts its rider, and takes them down again" {
  sinking = layout.Platform { ..lift, row: 1, to_row: 7 }
  ridden = play(["S.G", "...", "...", "...", "...", "...", "...", "..."], "-200", [sinking])
  for frame in 0..=48 { expect ridden.path[frame].y == 32 + 32 * frame }
  for frame in 48..=96 { expect ridden.path[frame].y == 32 + 32 * (96 - frame) }
  for frame in 96..=144 { expect ridden.path[frame].y == 32 + 32 * (frame - 96) }
}

test "a runner jumps up through a platform, and lands on it" {
  ledge = layout.Platform { ..lift, row: 3, to_row: 3 }
  expect play(shaft(3, "###"), "J100", [ledge]).path.last()?.y == 3 * 256 - 224
}

test "a platform can't carry a runner through a wall, however fast it is" {
  rows: layout.Rows = ["S...#...G", "........."]
  frames = each(1, 2, 3, 64)
  carried = play(rows, "-500", [layout.Platform { ..ferry, width: 5, to_column: 4, frames }])
  expect carried.path.map(at => at.x).max() == 4 * 256 - 192
}

test "a platform can't push a runner through a ceiling, however fast it is" {
  frames = each(1, 2, 48)
  rows: layout.Rows = ["G", ".", ".", "#", ".", ".", "S", "#"]
  expect play(rows, "-500", [layout.Platform { ..lift, frames }]).height() == 544
}

// A small, crowded level, whose platforms have any speed.
fn random_layout(edit rng: random.Rng) -> Layout {
  (width, height) = (2 + rng.below(10), 2 + rng.below(8))
  symbols = "..........##~~^"
  var tiles = List.filled_by(width * height, _ => symbols[rng.below(symbols.size)])
  start = rng.below(tiles.size)
  tiles[start] = 'S'
  tiles[(start + 1 + rng.below(tiles.size - 1)) % tiles.size] = 'G'

  platforms = List.filled_by(rng.below(6), _ => layout.Platform {
    column: rng.below(width - 1),
    row: rng.below(height),
    to_column: rng.below(width - 1),
    to_row: rng.below(height),
    width: 1 + rng.below(2),
    frames: 1 + rng.below(if rng.below(3) == 0 { 4 } else { 90 }),
  })

  Layout {
    rows: List.filled_by(height, row => tiles[row * width..][..width].utf8_lossy()),
    platforms,
  }
}

fn random_recording(edit rng: random.Rng) -> Recording {
  buttons = ["-", "L", "R", "J", "LJ", "RJ", "LR", "LRJ"]
  holds = List.filled_by(20, _ => "{buttons[rng.below(8)]}{1 + rng.below(25)}")
  recording_of(holds.join(" "))
}

test "a handheld that follows PHYSICS.md gets the same path" (seed: u32) {
  var rng = random.new(seed)
  for _ in 0..10 {
    (level, presses) = (random_layout(edit rng), random_recording(edit rng))
    played = replay(level, presses)
    (ending, path) = handheld.play(level, presses)
    expect played.ending.name == ending and played.pairs() == path
  }
}
