// Where a runner can be, and how far they can move. Distances are in units, 256 to a tile.
import ./layout { Layout }

pub const tile_size = 256
pub const runner_width = 192
pub const runner_height = 224

const frames_to_crumble = 20

// The top left corner of the runner. x grows to the right, and y downward.
pub data Point { x: Int, y: Int }

// Whether a point is at most this far from the level's corner, both across and down.
pub spec fn Point.is_within(self, reach: Int) -> Bool {
  -reach <= @x <= reach and -reach <= @y <= reach
}

// Far more than any run covers, and far less than would overflow.
pub const far = 1 << 50

pub type Axis = horizontal | vertical

// The column or row that a coordinate is in.
pub fn tile_of(coordinate: Int) -> Int { coordinate.floor_div(tile_size) }

// A level's tiles, as they are at one moment of a run.
pub type Terrain {
  pub readonly layout: read Layout,
  pub readonly frame: Size = 0,
  // the frame in which a crumbling floor was first stood on
  pub readonly trodden_in: Map<(Int, Int), Size> = Map(),
}

pub fn Terrain.new(layout: Layout) -> Terrain { Terrain { layout } }

pub fn Terrain.is_solid(self, column: Int, row: Int) -> Bool {
  claim if @layout.tile_at(column, row) is :wall | :spring { result }
  claim if @layout.tile_at(column, row) is :air | :start | :goal { not result }

  // The 21 is from PHYSICS.md, so that a slip in `frames_to_crumble` is noticed.
  claim if @layout.tile_at(column, row) is :crumbling {
    result == not (@trodden_in.get((column, row)) is some(trodden) and @frame >= trodden + 21)
  }

  match @layout.tile_at(column, row) {
    :wall | :spring => true
    :crumbling => @frame - (@trodden_in.get((column, row)) else return true) <= frames_to_crumble
    :air | :start | :goal => false
  }
}

pub fn Terrain.next_frame(edit self) {
  claim every x: Int, y: Int {
    if (old self).has_room(x, y) { @has_room(x, y) }
  }

  @frame += 1
}

// Starts this tile crumbling, if it's a crumbling floor that hasn't started yet.
pub fn Terrain.tread_on(edit self, column: Int, row: Int) {
  claim every x: Int, y: Int { (old self).has_room(x, y) == @has_room(x, y) }

  if @layout.tile_at(column, row) is :crumbling and not @trodden_in.has((column, row)) {
    @trodden_in[(column, row)] = @frame
  }
}

// Whether a runner at (x, y) has any part in this tile.
pub spec fn overlaps(x: Int, y: Int, column: Int, row: Int) -> Bool {
  column * tile_size < x + runner_width
    and x < (column + 1) * tile_size
    and row * tile_size < y + runner_height
    and y < (row + 1) * tile_size
}

// Whether a move is long enough to take the runner from one side of a tile to the other.
pub spec fn skips_tiles(from: Point, to: Point) -> Bool {
  (to.x - from.x).abs() >= runner_width + tile_size
    or (to.y - from.y).abs() >= runner_height + tile_size
}

// Whether the feet of a runner at this point are on top of this tile.
pub spec fn stands_on(at: Point, column: Int, row: Int) -> Bool {
  at.y + runner_height == row * tile_size and overlaps(at.x, at.y + 1, column, row)
}

// Whether a runner at this point is wholly inside the start tile.
pub spec fn is_at_start(layout: Layout, at: Point) -> Bool {
  every column: Int, row: Int {
    if overlaps(at.x, at.y, column, row) { layout.tile_at(column, row) is :start }
  }
}

pub spec fn Terrain.has_room(self, x: Int, y: Int) -> Bool {
  every column: Int, row: Int {
    if overlaps(x, y, column, row) { not @is_solid(column, row) }
  }
}

// Whether there's room at every point of a move that goes sideways first, and then up or down.
pub spec fn Terrain.has_route(self, from: Point, to: Point) -> Bool {
  (every x in min(from.x, to.x)..=max(from.x, to.x) { @has_room(x, from.y) })
    and every y in min(from.y, to.y)..=max(from.y, to.y) { @has_room(to.x, y) }
}

// Whether there's room for the runner once they've moved this far.
pub spec fn Terrain.has_room_after(self, from: Point, axis: Axis, distance: Int) -> Bool {
  match axis {
    :horizontal => @has_room(from.x + distance, from.y)
    :vertical => @has_room(from.x, from.y + distance)
  }
}

// Returns how much of `distance` the runner can move before they meet a solid tile. It looks at
// each column or row on the way, and not just at where they'd end up.
pub fn Terrain.slide(self, from: Point, axis: Axis, distance: Int) -> Int {
  proved require from.is_within(far), -far <= distance <= far
  claim never panics
  claim min(distance, 0) <= result <= max(distance, 0)

  // However far they're going, there's room at every point that they pass.
  claim if @has_room(from.x, from.y) {
    every part in min(result, 0)..=max(result, 0) { @has_room_after(from, axis, part) }
  }

  // Only a solid tile stops them.
  claim result == distance or not @has_room_after(from, axis, result + distance.sign())

  (low, size) = match axis {
    :horizontal => (from.x, runner_width)
    :vertical => (from.y, runner_height)
  }

  high = low + size - 1
  if distance > 0 {
    for line in tile_of(high) + 1..tile_of(high + distance) + 1 {
      if @blocks(from, axis, line) { return line * tile_size - 1 - high }
    }
  } else {
    for line in reverse tile_of(low + distance)..tile_of(low) {
      if @blocks(from, axis, line) { return (line + 1) * tile_size - low }
    }
  }

  distance
}

// Whether this column or row has a solid tile in the runner's way. They're smaller than a tile, so
// only those at their two corners can be.
fn Terrain.blocks(self, from: Point, axis: Axis, line: Int) -> Bool {
  match axis {
    :horizontal =>
      @is_solid(line, tile_of(from.y)) or @is_solid(line, tile_of(from.y + runner_height - 1))
    :vertical =>
      @is_solid(tile_of(from.x), line) or @is_solid(tile_of(from.x + runner_width - 1), line)
  }
}

pub fn touches_goal(layout: Layout, at: Point) -> Bool {
  proved require at.is_within(far)
  claim never panics
  claim result == any column: Int, row: Int {
    overlaps(at.x, at.y, column, row) and layout.tile_at(column, row) is :goal
  }

  (left, right) = (tile_of(at.x), tile_of(at.x + runner_width - 1))
  (top, bottom) = (tile_of(at.y), tile_of(at.y + runner_height - 1))
  layout.tile_at(left, top) is :goal
    or layout.tile_at(right, top) is :goal
    or layout.tile_at(left, bottom) is :goal
    or layout.tile_at(right, bottom) is :goal
}
