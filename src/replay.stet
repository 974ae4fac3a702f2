// Plays a recording in a level. This is the only source of a run's time.
import ./layout { Layout }
import ./physics { has_fallen, Runner }
import ./recording { Recording }
import ./terrain { Point, Terrain, touches_goal }

pub type Ending = finished | fell | out_of_presses

// `frames` is how many were played, so it's a time only if the run finished.
pub data Outcome { ending: Ending, frames: Int }

// `path` is where the runner started, and then where they were after each frame.
pub data Replay { ending: Ending, path: List<Point> }

pub fn Replay.outcome(self) -> Outcome { Outcome { ending: @ending, frames: @path.size - 1 } }

pub fn replay(layout: Layout, recording: Recording) -> Replay {
  var terrain = Terrain(layout)
  var runner = Runner(terrain), path: List<Point> = [runner.at]
  for hold in recording.holds {
    for _ in 0..hold.frames {
      runner.step(edit terrain, hold.buttons)
      path.push(runner.at)
      if touches_goal(layout, runner.at) { return Replay { ending: :finished, path } }
      if has_fallen(layout, runner.at) { return Replay { ending: :fell, path } }
    }
  }

  Replay { ending: :out_of_presses, path }
}
