fn refusal(rows: [Str]) -> Text {
  _ = json.decode<Layout>(json.object().put("rows", rows).finish()) catch e { return "{e}" }
  "accepted"
}

test "a layout is a rectangle of known tiles, with one start and a goal" {
  expect refusal(["S.GG", "####"]) == "accepted"
  expect refusal([]).contains("1 to 64 rows")
  expect refusal(["S.G", "##"]).contains("same length")
  expect refusal(["S?G"]).contains("unknown tile")
  expect refusal(["SéG"]).contains("unknown tile")
  expect refusal(["..G"]).contains("one start")
  expect refusal(["S.G", "S.."]).contains("one start")
  expect refusal(["S.."]).contains("a goal")
}

test "a layout has at most 256 columns and 64 rows" {
  expect refusal(["S" + "G".repeat(255)]) == "accepted"
  expect refusal(["S" + "G".repeat(256)]).contains("1 to 256 tiles")
  expect refusal(List.filled_by(64, row => if row == 0 { "S" } else { "G" })) == "accepted"
  expect refusal(List.filled_by(65, row => if row == 0 { "S" } else { "G" })).contains("64 rows")
}

fn accepts(platforms: [Platform]) -> Bool {
  body = json.object().put("rows", ["S...G", "#####"]).put("platforms", platforms).finish()
  json.try_decode<Layout>(body) is not none
}

test "there are at most 32 platforms, and they stay inside the level" {
  widest = Platform { column: 0, row: 0, to_column: 3, to_row: 1, width: 2, frames: 1 }
  expect accepts(List.filled(32, widest)) and not accepts(List.filled(33, widest))
  expect not accepts([Platform { ..widest, width: 3 }])
  expect not accepts([Platform { ..widest, column: 4 }])
  expect not accepts([Platform { ..widest, row: 2 }])
  expect not accepts([Platform { ..widest, to_row: 2 }])
}

test "a platform takes 1 to 3,600 frames each way" {
  (frames, fits) = each((0, false), (1, true), (3_600, true), (3_601, false))
  platform =
    json.encode(Platform { column: 0, row: 0, to_column: 1, to_row: 0, width: 1, frames: 7 })
  body = `{"rows":["SG"],"platforms":[` + platform.replace("7", "{frames}") + "]}"
  expect (json.try_decode<Layout>(body) is not none) == fits
}

test "a change to any part of a layout changes its tag" {
  rows: Rows = ["S..G", "####"]
  base = Platform { column: 0, row: 0, to_column: 0, to_row: 0, width: 1, frames: 1 }
  wide = Platform { ..base, width: 2 }
  fleets: List<Platforms> = [
    [],
    [base],
    [Platform { ..base, column: 1 }],
    [Platform { ..base, row: 1 }],
    [Platform { ..base, to_column: 1 }],
    [Platform { ..base, to_row: 1 }],
    [Platform { ..base, frames: 2 }],
    [wide],
    [base, wide],
    [wide, base],
  ]

  grids: List<Rows> = [["S..G", "###~"], ["S..G####"], ["####", "S..G"]]
  layouts =
    fleets.map(platforms => Layout { rows, platforms }) + grids.map(grid => Layout { rows: grid })
  expect Set.of(layouts.map(one => one.tag())).size == layouts.size
}
