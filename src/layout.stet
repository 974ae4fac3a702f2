// What a level is made of: a grid of tiles, drawn as rows of text, and some moving platforms.
import json { Json }
import ./hashing { short_hash }

pub const max_columns = 256
pub const max_rows = 64

pub table Tile | symbol: u8 {
  air          | '.'
  wall         | '#'
  spring       | '^'
  crumbling    | '~'
  start        | 'S'
  goal         | 'G'
}

fn tile_for(symbol: u8) -> Tile? {
  for tile in Tile.all {
    if tile.symbol == symbol { return tile }
  }

  none
}

pub type Row = Text
  where 1 <= it.size <= max_columns, "must have 1 to 256 tiles",
    it.bytes.all(symbol => tile_for(symbol) is not none), "has an unknown tile"

pub type Rows = List<Row>
  where 1 <= it.size <= max_rows, "must have 1 to 64 rows",
    it.all(row => row.size == it[0].size), "must all be the same length",
    count_of(it, :start) == 1, "must have exactly one start, S",
    count_of(it, :goal) >= 1, "must have a goal, G"

fn count_of(rows: [Row], tile: Tile) -> Int {
  rows.sum(row => row.bytes.count(symbol => symbol == tile.symbol))
}

// Columns count from the left and rows from the top, both from 0.
pub type ColumnNumber = Int where 0 <= it < max_columns
pub type RowNumber = Int where 0 <= it < max_rows
pub type Width = Int where 1 <= it <= max_columns
pub type TripFrames = Int where 1 <= it <= 3_600

// A platform goes back and forth for ever, and takes `frames` each way. Its surface is the top edge
// of `width` tiles, and the columns are those of its left end.
pub data Platform is Json {
  column: ColumnNumber,
  row: RowNumber,
  to_column: ColumnNumber,
  to_row: RowNumber,
  width: Width,
  frames: TripFrames,
}

fn Platform.stays_inside(self, rows: [Row]) -> Bool {
  max(@row, @to_row) < rows.size and max(@column, @to_column) + @width <= rows[0].size
}

// The limit is one tile a frame, across and down. It isn't part of the type, because a level that
// was stored before there was a limit may break it.
pub fn Platform.is_too_fast(self) -> Bool {
  claim result
    != (-@frames <= @to_column - @column <= @frames and -@frames <= @to_row - @row <= @frames)

  max((@to_column - @column).abs(), (@to_row - @row).abs()) > @frames
}

pub type Platforms = List<Platform> where it.size <= 32, "must be at most 32"

pub data Layout is Json { rows: Rows, platforms: Platforms = [] }
  where platforms.all(platform => platform.stays_inside(rows)),
    "has a platform that leaves the level"

// Names a layout by its rows and platforms alone. A revision can't, since a restore from a backup
// lets its number be used again.
pub fn Layout.tag(self) -> Text { short_hash(json.encode(self)) }

pub fn Layout.keeps_speed_limit(self) -> Bool {
  not @platforms.any(platform => platform.is_too_fast())
}

pub fn Layout.height(self) -> Int { @rows.size }

// A level is walled in above and at both sides, and open below.
pub fn Layout.tile_at(self, column: Int, row: Int) -> Tile {
  // The claims about walls and goals all read the level through this function.
  claim if 0 <= row < @rows.size and 0 <= column < @rows[0].size {
    result.symbol == @rows[row][column]
  }

  claim if row < 0 or column < 0 or column >= @rows[0].size { result is :wall }

  if row < 0 or not (0 <= column < @rows[0].size) { return :wall }
  if row >= @rows.size { return :air }
  tile_for(@rows[row][column]) else panic("a Row has only known tiles")
}

// Returns the start's column and row.
pub fn Layout.start(self) -> (ColumnNumber, RowNumber) {
  claim never panics
  claim @tile_at(result.0, result.1) is :start

  for row, tiles in @rows {
    if tiles.bytes.find(Tile.start.symbol) is some(column) { return (column, row) }
  }

  panic("Rows have a start")
}
