// One frame of the game, in whole numbers. Handhelds implement the same rules from PHYSICS.md, and
// every stored time depends on them, so they can't be changed casually.
import ./layout { Layout }
import ./recording { Buttons }
import ./terrain { Point, runner_height, runner_width, Terrain, tile_of, tile_size }

// Speeds are in units a frame, and a negative vertical speed is upward.
const run_speed = 40
const acceleration = 4
const jump_speed = -90
const spring_speed = -160
const gravity = 10
const held_gravity = 5  // while rising with jump held
const max_fall_speed = 112

type Footing = in_air | on_tiles

pub type Runner {
  pub readonly at: Point,
  speed_x: Int = 0,
  speed_y: Int = 0,
  footing: Footing = :in_air,
  held_jump: Bool = false,
}

// The runner starts in the middle of the start tile, with their feet on its bottom edge.
pub fn Runner.new(terrain: Terrain) -> Runner {
  (column, row) = terrain.layout.start()
  at = Point {
    x: column * tile_size + (tile_size - runner_width) / 2,
    y: (row + 1) * tile_size - runner_height,
  }

  Runner { at, footing: if is_supported(terrain, at) { :on_tiles } else { :in_air } }
}

// Plays one frame. The runner moves sideways first, and then up or down.
pub fn Runner.step(edit self, edit terrain: Terrain, buttons: Buttons) {
  terrain.next_frame()
  @steer(buttons)
  @move_sideways(terrain)
  @move_vertically(terrain)
  if @footing is :on_tiles { @press_floor(edit terrain) }
}

pub fn has_fallen(layout: Layout, at: Point) -> Bool { at.y >= layout.height() * tile_size }

fn Runner.steer(edit self, buttons: Buttons) {
  wanted = if buttons.left == buttons.right { 0 } else if buttons.left { -run_speed } else { run_speed }
  @speed_x += (wanted - @speed_x).clamp(-acceleration, acceleration)

  if buttons.jump and not @held_jump and @footing is not :in_air {
    @speed_y = jump_speed
    @footing = :in_air
  } else {
    pull = if buttons.jump and @speed_y < 0 { held_gravity } else { gravity }
    @speed_y = min(@speed_y + pull, max_fall_speed)
  }

  @held_jump = buttons.jump
}

fn Runner.move_sideways(edit self, terrain: Terrain) {
  moved = terrain.slide(@at, :horizontal, @speed_x)
  @at.x += moved
  if moved != @speed_x { @speed_x = 0 }
}

fn Runner.move_vertically(edit self, terrain: Terrain) {
  moved = terrain.slide(@at, :vertical, @speed_y)
  @at.y += moved
  @footing = if @speed_y >= 0 and is_supported(terrain, @at) { :on_tiles } else { :in_air }
  if moved != @speed_y or @footing is not :in_air { @speed_y = 0 }
}

// One unit of a foot on a spring or a crumbling floor is enough to set it off.
fn Runner.press_floor(edit self, edit terrain: Terrain) {
  row = tile_of(@at.y + runner_height)
  for column in [tile_of(@at.x), tile_of(@at.x + runner_width - 1)] {
    terrain.tread_on(column, row)
    if terrain.layout.tile_at(column, row) is :spring {
      @speed_y = spring_speed
      @footing = :in_air
    }
  }
}

fn is_supported(terrain: Terrain, at: Point) -> Bool { terrain.slide(at, :vertical, 1) == 0 }
