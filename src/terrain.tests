const room = Layout { rows: ["......", ".S.#.G", ".#...."] }
const standing = Point { x: 288, y: 288 }

test "a wall that's one tile thick stops a runner at any speed" {
  speed = each(288, 289, 512, 1_000, 1_000_000_000_000)
  expect Terrain(room).slide(standing, :horizontal, speed) == 288
  expect Terrain(room).slide(standing, :vertical, speed) == 0
}

test "a runner who meets nothing goes all the way" {
  distance = each(-288, -1, 0, 1, 287)
  expect Terrain(room).slide(standing, :horizontal, distance) == distance
}

test "a level is closed above and at the sides, and open below" {
  corner = Point { x: 10, y: 10 }
  expect Terrain(room).slide(corner, :horizontal, -9_999) == -10
  expect Terrain(room).slide(corner, :horizontal, 9_999) == 6 * 256 - 192 - 10
  expect Terrain(room).slide(corner, :vertical, -9_999) == -10
  expect Terrain(room).slide(corner, :vertical, 9_999) == 9_999
}

test "one unit of overlap is enough to be stopped" {
  expect Terrain(room).slide(Point { x: 0, y: 32 }, :horizontal, 1_000) == 1_000
  expect Terrain(room).slide(Point { x: 0, y: 33 }, :horizontal, 1_000) == 576
  expect Terrain(room).slide(Point { x: 511, y: 0 }, :vertical, 1_000) == 288
  expect Terrain(room).slide(Point { x: 512, y: 0 }, :vertical, 1_000) == 1_000
}
