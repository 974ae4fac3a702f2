// A slow, plain version of the game, written from PHYSICS.md as a tinkerer would write it. It calls
// none of the service's physics, and has to stay apart from them.
import ./layout { Layout, Platform }
import ./recording { Buttons, Recording }

type Handheld {
  level: Layout,
  frame: Int = 0,
  x: Int = 0,
  y: Int = 0,
  vx: Int = 0,
  vy: Int = 0,
  is_standing: Bool = false,
  riding: Platform? = none,
  was_jump_held: Bool = false,
  gone_from: Map<(Int, Int), Int> = Map(),
}

fn place(platform: Platform, frame: Int) -> (Int, Int) {
  phase = frame % (2 * platform.frames)
  progress = min(phase, 2 * platform.frames - phase)
  across = (platform.to_column - platform.column) * 256 * progress / platform.frames
  down = (platform.to_row - platform.row) * 256 * progress / platform.frames
  (platform.column * 256 + across, platform.row * 256 + down)
}

// The tiles that a box has any part in, each with its symbol.
fn Handheld.tiles_in(self, x: Int, y: Int, height: Int) -> List<((Int, Int), u8)> {
  var found = List<((Int, Int), u8)>()
  for row in y.floor_div(256)..=(y + height - 1).floor_div(256) {
    for column in x.floor_div(256)..=(x + 191).floor_div(256) {
      is_wall = row < 0 or column < 0 or column >= @level.rows[0].size
      found.push(
        ((column, row), if is_wall { '#' } else { @level.rows.get(row)?.get(column) else '.' })
      )
    }
  }

  found
}

fn Handheld.is_in_solid(self, x: Int, y: Int) -> Bool {
  @tiles_in(x, y, 224).any(((tile, symbol)) => {
    is_gone = @gone_from.get(tile) is some(frame) and @frame >= frame
    symbol is '#' | '^' | '~' and not is_gone
  })
}

// Returns whether the runner was blocked.
fn Handheld.move_by(edit self, dx: Int, dy: Int) -> Bool {
  for _ in 0..dx.abs() + dy.abs() {
    if @is_in_solid(@x + dx.sign(), @y + dy.sign()) { return true }
    @x += dx.sign()
    @y += dy.sign()
  }

  false
}

fn Handheld.is_over(self, platform: Platform) -> Bool {
  left = place(platform, @frame).0
  @x + 192 > left and @x < left + platform.width * 256
}

fn Handheld.play_frame(edit self, held: Buttons) {
  @frame += 1
  wanted = (if held.right { 40 } else { 0 }) - (if held.left { 40 } else { 0 })
  @vx = if wanted > @vx { min(@vx + 4, wanted) } else { max(@vx - 4, wanted) }

  if held.jump and not @was_jump_held and (@is_standing or @riding is not none) {
    @vy = -90
    @riding = none
  } else {
    @vy = min(@vy + (if held.jump and @vy < 0 { 5 } else { 10 }), 112)
  }

  @was_jump_held = held.jump
  var sideways = @vx, fall = @vy
  if @riding is some(ridden) {
    sideways += place(ridden, @frame).0 - place(ridden, @frame - 1).0
    fall += max(place(ridden, @frame).1 - place(ridden, @frame - 1).1, 0)
  }

  if @move_by(sideways, 0) { @vx = 0 }

  feet = @y + 224
  catchers = @level.platforms.filter(one => {
    @is_over(one) and feet <= place(one, @frame - 1).1 and feet + fall >= place(one, @frame).1
  })

  catcher = catchers.sorted_by(one => place(one, @frame).1).first()
  if catcher is some(one) { fall = place(one, @frame).1 - feet }
  was_blocked = @move_by(0, fall)
  @riding = if was_blocked { none } else { catcher }
  @is_standing = @riding is none and @vy >= 0 and @is_in_solid(@x, @y + 1)
  if was_blocked or @is_standing or @riding is not none { @vy = 0 }

  if not @is_standing { return }
  for (tile, symbol) in @tiles_in(@x, @y + 224, 1) {
    if symbol == '~' { _ = @gone_from.get_or_insert(tile, @frame + 21) }
    if symbol == '^' {
      @vy = -160
      @is_standing = false
    }
  }
}

// Returns how the run ended, and the runner's path.
pub fn play(level: Layout, recording: Recording) -> (Text, List<(Int, Int)>) {
  var game = Handheld { level }
  for row, tiles in level.rows {
    column = tiles.bytes.find('S') else continue
    game.x = column * 256 + 32
    game.y = row * 256 + 32
  }

  game.riding =
    level.platforms.first_where(one => game.is_over(one) and place(one, 0).1 == game.y + 224)
  game.is_standing = game.riding is none and game.is_in_solid(game.x, game.y + 1)

  var path: List<(Int, Int)> = [(game.x, game.y)]
  for held in recording.holds.flat_map(hold => List.filled(hold.frames, hold.buttons)) {
    game.play_frame(held)
    path.push((game.x, game.y))
    if game.tiles_in(game.x, game.y, 224).any(((_, symbol)) => symbol == 'G') {
      return ("finished", path)
    }

    if game.y >= level.rows.size * 256 { return ("fell", path) }
  }

  ("out_of_presses", path)
}
