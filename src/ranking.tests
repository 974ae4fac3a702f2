// Compares rankings, ghosts, leaders and listings with a plain model, which keeps only the
// recordings and when they came, and plays them all on the handheld whenever it's asked.
import ./handheld
import ./layout { Layout }
import ./recording { Recording }
import ./runs
import ./samples { recording_of }
import ./state { Level }

// Ann is the author of both levels. There are few of everything, so that steps meet and times tie.
type Player = ann | bo | cy
type LevelName = first | second

table Presses | text: Str {
  dash        | "R99"
  hop         | "RJ1 R98"
  short_dash  | "R20"
  late_dash   | "-3 R99"
  later_dash  | "-6 R99"
  leap        | "R4 RJ99"
  dash_back   | "L99"
}

type Shape = short | long_stroll | short_back | pit

fn Shape.layout(self) -> Layout {
  match self {
    :short => Layout { rows: ["S..G", "####"] }
    :long_stroll => Layout { rows: ["S....G", "######"] }
    :short_back => Layout { rows: ["G..S", "####"] }
    :pit => Layout { rows: ["......", "......", "S....G", "#...##"] }
  }
}

fn Presses.recording(self) -> Recording { recording_of(@text) }

// When a run is uploaded. Some share a moment, and some are out of order.
type Second = Int where 1 <= it <= 4

type Step =
  | upload(LevelName, Player, Presses, Second)
  | delete(LevelName, Player, Presses)
  | revise(LevelName, Shape)
  | finish_retries(LevelName)

type Model {
  shapes: List<Shape> = [:short, :short],
  kept: Map<(LevelName, Player, Presses), Moment> = Map(),
}

// The frames that each of a player's finished runs takes, and when it was uploaded.
fn Model.finishes(self, level: LevelName, player: Player) -> List<(Int, Moment)> {
  Presses.all.filter_map(presses => {
    uploaded_at = try @kept.get((level, player, presses))
    (ending, path) = handheld.play(@shapes[Int(level)].layout(), presses.recording())
    if ending == "finished" { (path.size - 1, uploaded_at) } else { none }
  })
}

fn Model.times(self, level: LevelName, player: Player) -> List<Int> {
  @finishes(level, player).map(((frames, _)) => frames)
}

// Each player's best finish, and their name.
fn Model.ranking(self, level: LevelName) -> List<((Int, Moment), Text)> {
  Player.all.filter_map(player => (try @finishes(level, player).min(), copy player.name)).sorted()
}

fn Model.best(self, level: LevelName, player: Player) -> Int? { @times(level, player).min() }

fn take_step(edit state: State, edit model: Model, step: Step) {
  now = Moment.epoch()
  match step {
    :upload(level, player, presses, second) => {
      key = (level.name, player.name, presses.recording().id())
      is_new = runs.add_run(edit state, key, presses.recording(), Moment.from_seconds(second))
      expect is_new != model.kept.has((level, player, presses))
      if is_new {
        model.kept[(level, player, presses)] = Moment.from_seconds(second)
      }
    }
    :delete(level, player, presses) => {
      if model.kept.swap_remove((level, player, presses)) is none { return }
      runs.remove_run(edit state, (level.name, player.name, presses.recording().id()))
    }
    :revise(level, shape) => {
      model.shapes[Int(level)] = shape
      runs.change_layout(edit state, level.name, shape.layout(), now)
    }
    :finish_retries(level) => {
      while state.level(level.name).retry_at is not none {
        runs.retry_batch(edit state, level.name, now)
      }
    }
  }
}

fn expect_same(state: State, model: Model, level: LevelName) {
  id = level.name
  times = Player.all.filter_map(player => model.best(level, player))
  expect leader_of(state, id).map(((_, record)) => record.frames) == times.min()
  expect state.is_listed(id) == (model.best(level, :ann) is not none)

  ranked = model.ranking(level)
  expect leader_of(state, id)?.0 == ranked.first()?.1
  expect ranked == records_on(state, board_of(state, id)).to_list().map((((_, player), record)) => {
    ((record.frames, state.run((id, player, record.run)).uploaded_at), player)
  })

  for player in Player.all {
    best = model.best(level, player)
    expect state.record(id, player.name)?.frames == best

    faster = times.filter(time => time < (best else Int.max_value()))
    expect rival_of(state, id, player.name).map(((_, record)) => record.frames) == faster.max()
    expect rival_of(state, id, player.name)?.0 == ranked[..faster.size].last()?.1
    if best is some(frames) {
      expect rank_of(state, board_of(state, id), frames) == faster.size + 1
    }
  }
}

// While old runs are waiting, a record may be missing or too slow, but it's still a real time.
fn expect_no_old_times(state: State, model: Model, level: LevelName) {
  for player in Player.all {
    record = state.record(level.name, player.name) else continue
    expect model.times(level, player).has(record.frames)
  }

  ranked = Player.all.filter_map(player => state.record(level.name, player.name)?.frames)
  expect leader_of(state, level.name).map(((_, record)) => record.frames) == ranked.min()
}

test "once old runs have been tried again, everything matches a plain model" (steps: List<Step>) {
  var state = State {}, model = Model {}
  for level in LevelName.all {
    state.levels.insert(level.name, Level {
      author: "ann",
      title: "A level",
      layout: Shape.short.layout(),
    })
  }

  for step in steps {
    take_step(edit state, edit model, step)
    for level in LevelName.all {
      // Whenever a ranking is called complete, it has to be.
      is_complete = state.runs_to_retry(level.name) == 0
      if is_complete {
        expect_same(state, model, level)
      } else {
        expect_no_old_times(state, model, level)
      }
    }
  }

  for level in LevelName.all {
    take_step(edit state, edit model, :finish_retries(level))
    expect state.runs_to_retry(level.name) == 0
    expect_same(state, model, level)
  }
}

// Few values, so that times tie, and so that neighboring boards have records too.
type Few = Int where 0 <= it <= 3

test "a rank counts the faster records on its own board, and no others" (
  rows: List<(Few, u8, Few, Few)>,
) {
  var state = State {}, model = Map<(Int, u8), (Int, Int)>()
  for (level, player, revision, frames) in rows {
    state.records.put(("{level}", "{player}"), Record { run: "run", revision, frames })
    model[(level, player)] = (revision, frames)
  }

  for (level, _), (revision, frames) in model {
    faster =
      model.count((key, other) => key.0 == level and other.0 == revision and other.1 < frames)
    expect rank_of(state, ("{level}", revision), frames) == faster + 1
  }
}

test "ranks are right on a board of thousands" {
  var state = State {}
  for player in 0..3_000 {
    state.records.put(("level", "{player}"), Record {
      run: "run",
      revision: 2 - player % 2,
      frames: 1 + player / 6,
    })
  }

  for frames in [1, 2, 250, 500] {
    expect rank_of(state, ("level", 2), frames) == 3 * frames - 2
  }
}
