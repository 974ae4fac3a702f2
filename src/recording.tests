import ./samples { recording_of }

fn rewritten(text: Str) -> Text {
  if parse(text) is some(read) { "{read}" } else { "refused" }
}

test "a recording is a list of holds" {
  expect parse("R40 LJ2 -5")?.holds == some([
    Hold { buttons: Buttons { right: true }, frames: 40 },
    Hold { buttons: Buttons { left: true, jump: true }, frames: 2 },
    Hold { buttons: Buttons {}, frames: 5 },
  ])
}

test "anything else is refused" {
  text =
    each("", " ", "R", "40", "R0", "R-1", "R+1", "JR1", "RR1", "-R1", "X1", "r1", "R1,J1", "é1")
  expect rewritten(text) == "refused"
}

test "a recording lasts five minutes at most" {
  expect parse("R17999 J1")?.frames() == 18_000
  expect rewritten(each("R18001", "R18000 J1", "R18000 R1", "R99999999999999999999")) == "refused"
}

test "the same presses have the same id, however they're written" {
  expect rewritten(" R1\nR02  J1 ") == "R3 J1"
  expect parse("R1 R2 J1")?.id() == parse("R3 J1")?.id()
  expect parse("R3 J1")?.id() != parse("R3 J2")?.id()
}

// Runs are stored under their ids, so a release that changed one would save a repeat twice.
test "an id is the same in every release" {
  expect recording_of("R60").id() == "453915d7262a3c653d9f1c74e6c31bf9"
}

// Two recordings with one id would be taken for one run, and the second would be lost.
test "other buttons in any one frame make another id" (written: Recording, at: Size) {
  var frames = written.each_frame().map(buttons => "{buttons.letters()}1"), ids = Set<Text>()
  changed = at % frames.size
  for letters in ["-", "L", "R", "J", "LR", "LJ", "RJ", "LRJ"] {
    frames[changed] = "{letters}1"
    ids.add(recording_of(frames.join(" ")).id())
  }

  expect ids.size == 8
}

test "every frame's buttons are read back as they were written" (written: Recording) {
  expect parse("{written}")?.each_frame() == some(written.each_frame())
}

test "a recording has the same id when it's sent a frame at a time" (written: Recording) {
  frame_by_frame = written.each_frame().map(buttons => "{buttons.letters()}1").join(" ")
  expect parse(frame_by_frame) is some(read) and parse("{written}")?.id() == read.id()
}
