fn refusal(rows: [Str]) -> Text {
  _ = json.decode<Layout>(json.object().put("rows", rows).finish()) catch e { return "{e}" }
  "accepted"
}

test "a layout is a rectangle of known tiles, with one start and a goal" {
  expect refusal(["S.GG", "####"]) == "accepted"
  expect refusal([]).contains("1 to 64 rows")
  expect refusal(["S.G", "##"]).contains("same length")
  expect refusal(["S?G"]).contains("unknown tile")
  expect refusal(["SéG"]).contains("unknown tile")
  expect refusal(["..G"]).contains("one start")
  expect refusal(["S.G", "S.."]).contains("one start")
  expect refusal(["S.."]).contains("a goal")
}

test "a layout has at most 256 columns and 64 rows" {
  expect refusal(["S" + "G".repeat(255)]) == "accepted"
  expect refusal(["S" + "G".repeat(256)]).contains("1 to 256 tiles")
  expect refusal(List.filled_by(64, row => if row == 0 { "S" } else { "G" })) == "accepted"
  expect refusal(List.filled_by(65, row => if row == 0 { "S" } else { "G" })).contains("64 rows")
}

fn accepts(platforms: [Platform]) -> Bool {
  body = json.object().put("rows", ["S...G", "#####"]).put("platforms", platforms).finish()
  json.try_decode<Layout>(body) is not none
}

test "there are at most 32 platforms, and they stay inside the level" {
  widest = Platform { column: 0, row: 0, to_column: 3, to_row: 1, width: 2, frames: 1 }
  expect accepts(List.filled(32, widest)) and not accepts(List.filled(33, widest))
  expect not accepts([Platform { ..widest, width: 3 }])
  expect not accepts([Platform { ..widest, column: 4 }])
  expect not accepts([Platform { ..widest, row: 2 }])
  expect not accepts([Platform { ..widest, to_row: 2 }])
}
