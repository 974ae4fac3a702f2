// The most costly level that we know the server accepts. It's the largest, and its platforms all
// carry the runner a tile across and a tile down through crumbled floor in each frame.
import json { Json }

data Platform is Json {
  column: Int = 0,
  row: Int = 62,
  to_column: Int = 1,
  to_row: Int = 63,
  width: Int = 255,
  frames: Int = 1,
}

// The runner starts on two rows of crumbling floor above the platforms, and finishes by jumping up
// into a row of goals. Its title is `number`.
pub fn largest_level(goal_row: Int, number: Int = 0) -> Text {
  rows = List.filled_by(64, row => {
    if row == 60 {
      "S" + ".".repeat(255)
    } else if row == 61 or row == 62 {
      "~".repeat(256)
    } else if row == 63 {
      "#".repeat(256)
    } else if row == goal_row {
      "G".repeat(256)
    } else {
      ".".repeat(256)
    }
  })

  layout = json.object().put("rows", rows).put("platforms", List.filled(32, Platform {}))
  json.object().put("title", number.zero_pad(80)).object("layout", layout).finish()
}

pub const crumble_floor = "R60 -60 L20 -100 "
