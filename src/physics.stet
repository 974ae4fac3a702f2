// One frame of the game, in whole numbers. Handhelds implement the same rules from PHYSICS.md, and
// every stored time depends on them, so they can't be changed casually.
import ./layout { Layout, max_columns, max_rows, Platform }
import ./recording { Buttons, max_frames }
import ./terrain {
  far, is_at_start, Point, runner_height, runner_width, skips_tiles, stands_on, Terrain, tile_of,
  tile_size,
}

// Speeds are in units a frame, and a negative vertical speed is upward.
const run_speed = 40
const acceleration = 4
const jump_speed = -90
const spring_speed = -160
const gravity = 10
const held_gravity = 5  // while rising with jump held
const max_fall_speed = 112

type SidewaysSpeed = Int where -run_speed <= it <= run_speed
type VerticalSpeed = Int where spring_speed <= it <= max_fall_speed
type Footing = in_air | on_tiles | on_platform(Size)

pub type Runner {
  pub readonly at: Point,
  speed_x: SidewaysSpeed = 0,
  speed_y: VerticalSpeed = 0,
  footing: Footing = :in_air,
  held_jump: Bool = false,
}

// Nothing moves the runner further than this in a frame, since no platform leaves the level.
pub const longest_step = 1 << 18

pub spec fn Runner.has_footing_in(self, layout: Layout) -> Bool {
  if @footing is :on_platform(index) { index < layout.platforms.size }
}

// The runner starts in the middle of the start tile, with their feet on its bottom edge.
pub fn Runner.new(terrain: Terrain) -> Runner {
  claim is_at_start(terrain.layout, result.at) and terrain.has_room(result.at.x, result.at.y)
  claim result.at.is_within(longest_step) and result.has_footing_in(terrain.layout)
  claim never panics

  (column, row) = terrain.layout.start()
  at = Point {
    x: column * tile_size + (tile_size - runner_width) / 2,
    y: (row + 1) * tile_size - runner_height,
  }

  boarded = terrain.layout.platforms.find_where(platform => {
    platform.row == row + 1 and platform.column <= column < platform.column + platform.width
  })

  if boarded is some(index) { return Runner { at, footing: :on_platform(index) } }
  Runner { at, footing: if is_supported(terrain, at) { :on_tiles } else { :in_air } }
}

// Plays one frame. The runner moves sideways first, and then up or down.
pub fn Runner.step(edit self, edit terrain: Terrain, buttons: Buttons) {
  proved require terrain.frame < max_frames and @has_footing_in(terrain.layout)
  proved require @at.is_within((terrain.frame + 1) * longest_step)
  claim never panics
  claim terrain.frame == old terrain.frame + 1 and @has_footing_in(terrain.layout)
  claim @at.is_within((terrain.frame + 1) * longest_step)

  // Whatever their speed or their platform's, the runner never enters a tile that's solid.
  claim if (old terrain).has_room(old @at.x, old @at.y) { terrain.has_route(old @at, @at) }

  claim if terrain.layout.keeps_speed_limit() { not skips_tiles(old @at, @at) }

  // A floor only starts to crumble under the runner's feet, and that's never undone or put off.
  claim if (old terrain).has_room(old @at.x, old @at.y) {
    every column: Int, row: Int {
      terrain.trodden_in.get((column, row)) == (old terrain).trodden_in.get((column, row))
        or (not (old terrain).trodden_in.has((column, row))
          and terrain.trodden_in.get((column, row)) == terrain.frame
          and stands_on(@at, column, row))
    }
  }

  // A runner who's left standing on tiles has set off every crumbling floor under their feet.
  claim if @footing is :on_tiles {
    every column: Int, row: Int {
      if stands_on(@at, column, row) and terrain.layout.tile_at(column, row) is :crumbling {
        terrain.trodden_in.has((column, row))
      }
    }
  }

  terrain.next_frame()
  @steer(buttons)
  (carried_x, carried_y) = @ride(terrain)
  @move_sideways(terrain, carried_x)
  @move_vertically(terrain, carried_y)
  if @footing is :on_tiles { @press_floor(edit terrain) }
}

pub fn has_fallen(layout: Layout, at: Point) -> Bool { at.y >= layout.height() * tile_size }

fn Runner.steer(edit self, buttons: Buttons) {
  wanted = if buttons.left == buttons.right {
    0
  } else if buttons.left {
    -run_speed
  } else {
    run_speed
  }

  @speed_x += (wanted - @speed_x).clamp(-acceleration, acceleration)

  if buttons.jump and not @held_jump and @footing is not :in_air {
    @speed_y = jump_speed
    @footing = :in_air
  } else {
    pull = if buttons.jump and @speed_y < 0 { held_gravity } else { gravity }
    @speed_y = min(@speed_y + pull, max_fall_speed)
  }

  @held_jump = buttons.jump
}

// How far the platform that the runner stands on moves in this frame.
fn Runner.ride(self, terrain: Terrain) -> (Int, Int) {
  claim if terrain.layout.keeps_speed_limit() {
    result.0.abs() <= tile_size and result.1.abs() <= tile_size
  }

  :on_platform(index) = @footing else return (0, 0)
  platform = terrain.layout.platforms[index]
  proof moves_at_most_a_tile(platform, terrain.frame)
  (was, now) = (left_end(platform, terrain.frame - 1), left_end(platform, terrain.frame))
  (now.x - was.x, now.y - was.y)
}

fn Runner.move_sideways(edit self, terrain: Terrain, carried: Int) {
  proved require @at.is_within(far) and -longest_step <= carried <= longest_step

  distance = @speed_x + carried
  moved = terrain.slide(@at, :horizontal, distance)
  @at.x += moved
  if moved != distance { @speed_x = 0 }
}

fn Runner.move_vertically(edit self, terrain: Terrain, carried: Int) {
  proved require terrain.frame >= 1
    and @at.is_within(far / 2)
    and -longest_step <= carried <= longest_step

  // A rising platform lifts its rider by being landed on again, so only a sinking one is followed.
  fall = @speed_y + max(carried, 0)
  landing = @find_landing(terrain, fall)
  distance = landing?.distance else fall
  moved = terrain.slide(@at, :vertical, distance)
  @at.y += moved

  @footing = if landing is some(found) and moved == distance {
    :on_platform(found.index)
  } else if @speed_y >= 0 and is_supported(terrain, @at) {
    :on_tiles
  } else {
    :in_air
  }

  if moved != distance or @footing is not :in_air { @speed_y = 0 }
}

data Landing { index: Size, distance: Int }

// Returns the highest platform whose surface the runner's feet would cross from above.
fn Runner.find_landing(self, terrain: Terrain, fall: Int) -> Landing? {
  proved require terrain.frame >= 1 and @at.is_within(far)
  claim never panics
  claim if result is some(found) {
    found.index < terrain.layout.platforms.size and -longest_step <= found.distance <= fall
  }

  claim if result is some(found) and terrain.layout.keeps_speed_limit() {
    found.distance >= -tile_size
  }

  feet = @at.y + runner_height
  var highest: Landing? = none
  for index, platform in terrain.layout.platforms {
    proof moves_at_most_a_tile(platform, terrain.frame)
    end = left_end(platform, terrain.frame)
    distance = end.y - feet
    is_over = end.x < @at.x + runner_width and @at.x < end.x + platform.width * tile_size
    if not is_over or distance > fall or feet > left_end(platform, terrain.frame - 1).y { continue }
    if highest is some(earlier) and earlier.distance <= distance { continue }
    highest = Landing { index, distance }
  }

  highest
}

// Where the left end of a platform's surface is after this many frames.
fn left_end(platform: Platform, frame: Size) -> Point {
  claim never panics
  claim 0 <= result.x < max_columns * tile_size and 0 <= result.y < max_rows * tile_size

  Platform { column, row, to_column, to_row, frames, .. } = platform
  phase = frame % (2 * frames)
  progress = min(phase, 2 * frames - phase)
  Point {
    x: column * tile_size + (to_column - column) * tile_size * progress / frames,
    y: row * tile_size + (to_row - row) * tile_size * progress / frames,
  }
}

proof fn moves_at_most_a_tile(platform: Platform, frame: Size) {
  claim if frame >= 1 and not platform.is_too_fast() {
    (left_end(platform, frame).x - left_end(platform, frame - 1).x).abs() <= tile_size
      and (left_end(platform, frame).y - left_end(platform, frame - 1).y).abs() <= tile_size
  }

  if frame == 0 or platform.is_too_fast() { return }
  Platform { column, row, to_column, to_row, frames, .. } = platform
  (was, now) = ((frame - 1) % (2 * frames), frame % (2 * frames))
  prove now == was + 1 or (now == 0 and was == 2 * frames - 1)
  (earlier, later) = (min(was, 2 * frames - was), min(now, 2 * frames - now))
  one_step_of_trip(to_column - column, frames, min(earlier, later))
  one_step_of_trip(to_row - row, frames, min(earlier, later))
}

// Rounding toward zero never makes a step longer than a tile.
proof fn one_step_of_trip(tiles: Int, frames: Int, progress: Int) {
  require frames >= 1, tiles.abs() <= frames, progress >= 0
  claim (tiles * tile_size * (progress + 1) / frames - tiles * tile_size * progress / frames).abs()
    <= tile_size
}

// One unit of a foot on a spring or a crumbling floor is enough to set it off.
fn Runner.press_floor(edit self, edit terrain: Terrain) {
  row = tile_of(@at.y + runner_height)
  (left, right) = (tile_of(@at.x), tile_of(@at.x + runner_width - 1))
  terrain.tread_on(left, row)
  terrain.tread_on(right, row)
  if terrain.layout.tile_at(left, row) is :spring or terrain.layout.tile_at(right, row) is :spring {
    @speed_y = spring_speed
    @footing = :in_air
  }
}

fn is_supported(terrain: Terrain, at: Point) -> Bool {
  proved require at.is_within(far)

  terrain.slide(at, :vertical, 1) == 0
}
