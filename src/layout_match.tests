import ./layout { Layout }

test "a tag decides, then a revision, and with neither it's unstated" {
  level = Level { author: "ann", title: "A level", layout: Layout { rows: ["SG"] }, revision: 2 }
  (revision, untagged) = each<(Int?, LayoutMatch)>((none, :unstated), (1, :different), (2, :same))
  expect compare_layout(level, none, revision) == untagged
  expect compare_layout(level, level.layout.tag(), revision) is :same
  expect compare_layout(level, "", revision) is :different
}
