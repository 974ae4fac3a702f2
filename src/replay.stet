// Plays a recording in a level. This is the only source of a run's time.
import ./layout { Layout }
import ./physics { has_fallen, longest_step, Runner }
import ./recording { Recording }
import ./terrain { overlaps, Point, Terrain, touches_goal }

pub type Ending = finished | fell | out_of_presses

// `frames` is how many were played, so it's a time only if the run finished.
pub data Outcome { ending: Ending, frames: Int }

pub fn Outcome.time(self) -> Int? {
  if @ending is :finished { @frames } else { none }
}

// `path` is where the runner started, and then where they were after each frame.
pub data Replay { ending: Ending, path: List<Point> }

pub fn Replay.outcome(self) -> Outcome { Outcome { ending: @ending, frames: @path.size - 1 } }

// The path as it's sent.
pub fn Replay.pairs(self) -> List<(Int, Int)> { @path.map(at => (at.x, at.y)) }

spec fn is_outside_walls(layout: Layout, x: Int, y: Int) -> Bool {
  every column: Int, row: Int {
    if overlaps(x, y, column, row) { layout.tile_at(column, row) is not :wall | :spring }
  }
}

spec fn avoids_walls(layout: Layout, from: Point, to: Point) -> Bool {
  (every x in min(from.x, to.x)..=max(from.x, to.x) { is_outside_walls(layout, x, from.y) })
    and every y in min(from.y, to.y)..=max(from.y, to.y) { is_outside_walls(layout, to.x, y) }
}

pub fn replay(layout: Layout, recording: Recording) -> Replay {
  // No level or recording can crash a replay, or make a number overflow.
  claim never panics
  claim terminates

  // No part of the path goes through a wall or a spring. `Runner.step` covers crumbling floors too.
  claim every frame in 1..result.path.size {
    avoids_walls(layout, result.path[frame - 1], result.path[frame])
  }

  // A run finishes just when it reaches the goal, and no frame is counted after that.
  claim result.path.size >= 2
  claim (result.ending is :finished) == touches_goal(layout, result.path[result.path.size - 1])
  claim every frame in 1..result.path.size - 1 { not touches_goal(layout, result.path[frame]) }

  // The path has a point for each recorded frame, until the run ends.
  claim result.path.size - 1 <= recording.frames()
  claim if result.ending is :out_of_presses { result.path.size - 1 == recording.frames() }
  claim if result.ending is :fell { has_fallen(layout, result.path[result.path.size - 1]) }

  var terrain = Terrain(layout)
  var runner = Runner(terrain), path: List<Point> = [runner.at]
  for played, buttons in recording.each_frame() {
    invariant path.last() == some(runner.at) and terrain.has_room(runner.at.x, runner.at.y)
    invariant identical(terrain.layout, layout) and terrain.frame == played

    // Nothing overflows, because there are few frames and each moves the runner only so far.
    invariant runner.has_footing_in(layout) and runner.at.is_within((played + 1) * longest_step)
    invariant every frame in 1..path.size { avoids_walls(layout, path[frame - 1], path[frame]) }
    invariant every frame in 1..path.size { not touches_goal(layout, path[frame]) }

    runner.step(edit terrain, buttons)
    proof route_avoids_walls(terrain, path[path.size - 1], runner.at)
    path.push(runner.at)
    if touches_goal(layout, runner.at) { return Replay { ending: :finished, path } }
    if has_fallen(layout, runner.at) { return Replay { ending: :fell, path } }
  }

  Replay { ending: :out_of_presses, path }
}

proof fn route_avoids_walls(terrain: Terrain, from: Point, to: Point) {
  require terrain.has_route(from, to)
  claim avoids_walls(terrain.layout, from, to)
}
