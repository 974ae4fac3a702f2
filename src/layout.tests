fn refusal(rows: [Str]) -> Text {
  _ = json.decode<Layout>(json.object().put("rows", rows).finish()) catch e { return "{e}" }
  "accepted"
}

test "a layout is a rectangle of known tiles, with one start and a goal" {
  expect refusal(["S.GG", "####"]) == "accepted"
  expect refusal([]).contains("1 to 64 rows")
  expect refusal(["S.G", "##"]).contains("same length")
  expect refusal(["S?G"]).contains("unknown tile")
  expect refusal(["SéG"]).contains("unknown tile")
  expect refusal(["..G"]).contains("one start")
  expect refusal(["S.G", "S.."]).contains("one start")
  expect refusal(["S.."]).contains("a goal")
}

test "a layout has at most 256 columns and 64 rows" {
  expect refusal(["S" + "G".repeat(255)]) == "accepted"
  expect refusal(["S" + "G".repeat(256)]).contains("1 to 256 tiles")
  expect refusal(List.filled_by(64, row => if row == 0 { "S" } else { "G" })) == "accepted"
  expect refusal(List.filled_by(65, row => if row == 0 { "S" } else { "G" })).contains("64 rows")
}
