// Plays a recording in a level. This is the only source of a run's time.
import ./layout { Layout }
import ./physics { has_fallen, longest_step, Runner }
import ./recording { Recording }
import ./terrain { is_at_start, overlaps, Point, skips_tiles, stands_on, Terrain, touches_goal }

pub type Ending = finished | fell | out_of_presses

// `frames` is how many were played, so it's a time only if the run finished.
pub data Outcome { ending: Ending, frames: Int }

pub fn Outcome.time(self) -> Int? {
  if @ending is :finished { @frames } else { none }
}

// `path` is where the runner started, and then where they were after each frame.
pub data Replay { ending: Ending, path: List<Point> }

pub fn Replay.outcome(self) -> Outcome { Outcome { ending: @ending, frames: @path.size - 1 } }

// The path as it's sent.
pub fn Replay.pairs(self) -> List<(Int, Int)> {
  claim result.size == @path.size and every frame, at in @path { result[frame] == (at.x, at.y) }

  @path.map(at => (at.x, at.y))
}

// Whether the runner had stood on this tile long enough before this frame for it to be gone.
spec fn has_worn_out(path: [Point], frame: Int, column: Int, row: Int) -> Bool {
  any stood in 1..path.size { stood + 21 <= frame and stands_on(path[stood], column, row) }
}

// Whether a runner may be at (x, y) during this frame. It goes by the layout and the path alone,
// and trusts nothing that the physics remember.
spec fn is_clear(layout: Layout, path: [Point], frame: Int, x: Int, y: Int) -> Bool {
  every column: Int, row: Int {
    if overlaps(x, y, column, row) {
      match layout.tile_at(column, row) {
        :wall | :spring => false
        :crumbling => has_worn_out(path, frame, column, row)
        :air | :start | :goal => true
      }
    }
  }
}

spec fn is_clear_move(layout: Layout, path: [Point], frame: Int, from: Point, to: Point) -> Bool {
  (every x in min(from.x, to.x)..=max(from.x, to.x) { is_clear(layout, path, frame, x, from.y) })
    and every y in min(from.y, to.y)..=max(from.y, to.y) { is_clear(layout, path, frame, to.x, y) }
}

spec fn is_clear_path(layout: Layout, path: [Point]) -> Bool {
  every frame in 1..path.size {
    is_clear_move(layout, path, frame, path[frame - 1], path[frame])
  }
}

pub fn replay(layout: Layout, recording: Recording) -> Replay {
  // No level or recording can crash a replay, or make a number overflow.
  claim never panics
  claim terminates

  // The path begins inside the start tile, and no part of it goes through a wall, a spring or a
  // floor that hasn't crumbled.
  claim is_at_start(layout, result.path[0])
  claim is_clear_path(layout, result.path)

  // A run finishes just when a frame ends in a goal, and no frame is counted after that.
  claim result.path.size >= 2
  claim (result.ending is :finished) == touches_goal(layout, result.path[result.path.size - 1])
  claim every frame in 1..result.path.size - 1 { not touches_goal(layout, result.path[frame]) }

  // Within the speed limit, no frame takes the runner from one side of a goal to the other.
  claim if layout.keeps_speed_limit() {
    every frame in 1..result.path.size {
      not skips_tiles(result.path[frame - 1], result.path[frame])
    }
  }

  // The path has a point for each recorded frame, until the run ends.
  claim result.path.size - 1 <= recording.frames()
  claim if result.ending is :out_of_presses { result.path.size - 1 == recording.frames() }
  claim if result.ending is :fell { has_fallen(layout, result.path[result.path.size - 1]) }

  var terrain = Terrain(layout)
  var runner = Runner(terrain), path: List<Point> = [runner.at]
  for played, buttons in recording.each_frame() {
    invariant path.last() == some(runner.at) and terrain.has_room(runner.at.x, runner.at.y)
    invariant identical(terrain.layout, layout) and terrain.frame == played

    // Nothing overflows, because there are few frames and each moves the runner only so far.
    invariant runner.has_footing_in(layout) and runner.at.is_within((played + 1) * longest_step)

    // The path so far has a point for each frame, and began at the start.
    invariant path.size == played + 1 and is_at_start(layout, path[0])

    // It has been clear so far, and each floor that crumbles is one that it stood on.
    invariant is_clear_path(layout, path) and was_trodden_along(terrain, path)

    // A goal would have ended the loop.
    invariant every frame in 1..path.size { not touches_goal(layout, path[frame]) }

    runner.step(edit terrain, buttons)
    proof route_extends_clear_path(terrain, path, runner.at)
    path.push(runner.at)
    if touches_goal(layout, runner.at) { return Replay { ending: :finished, path } }
    if has_fallen(layout, runner.at) { return Replay { ending: :fell, path } }
  }

  Replay { ending: :out_of_presses, path }
}

// Whether each floor that has begun to crumble was under the runner's feet when it began.
spec fn was_trodden_along(terrain: Terrain, path: [Point]) -> Bool {
  every column: Int, row: Int {
    if terrain.trodden_in.get((column, row)) is some(frame) {
      1 <= frame < path.size and stands_on(path[frame], column, row)
    }
  }
}

proof fn route_extends_clear_path(terrain: Terrain, path: [Point], to: Point) {
  require path.size >= 1, terrain.frame == path.size, is_clear_path(terrain.layout, path)
  require terrain.has_route(path[path.size - 1], to), was_trodden_along(terrain, path + [to])
  claim is_clear_path(terrain.layout, path + [to])
}
