// The buttons that a player held in each frame of a run.
//
// As text, "R40 RJ12 -5" is right for 40 frames, right and jump for 12, and then nothing for 5.
import ./hashing { short_hash }

pub const max_frames = 18_000  // five minutes, at 60 frames a second

pub type Frames = Int where 1 <= it <= max_frames

pub data Buttons { left: Bool = false, right: Bool = false, jump: Bool = false }
pub data Hold { buttons: Buttons, frames: Frames }

// Neighboring holds have different buttons, so the same presses are always written the same way.
pub type Recording { pub readonly holds: List<Hold> }
  where not holds.is_empty(), holds.sum(hold => hold.frames) <= max_frames

pub fn Recording.frames(self) -> Int { @holds.sum(hold => hold.frames) }

pub fn Recording.each_frame(self) -> List<Buttons> {
  claim result.size == @frames() and result.size >= 1

  var all = List<Buttons>()
  for hold in @holds { all.grow_by(hold.frames, hold.buttons) }

  all
}

// The same presses always get the same id, which is how a run that's sent twice is recognized.
pub fn Recording.id(self) -> Text { short_hash("{self}") }

pub Recording is Equal

pub Recording is Shown {
  fn text(self) -> Text {
    @holds.map(hold => "{hold.buttons.letters()}{hold.frames}").join(" ")
  }
}

pub Recording is FromText {
  misfit = `must be holds such as "R40 RJ12 -5", for 1 to 18000 frames in all`
  fn read(text: Str) -> Recording? { parse(text) }
}

pub fn parse(text: Str) -> Recording? {
  claim if result is some(parsed) {
    every i in 1..parsed.holds.size { parsed.holds[i - 1].buttons != parsed.holds[i].buttons }
  }

  var holds = List<Hold>(), total = 0
  for word in text.words() {
    var hold = try parse_hold(word)
    total += hold.frames
    if total > max_frames { return none }
    if holds.last() is some(last) and last.buttons == hold.buttons {
      hold.frames += last.frames
      _ = holds.pop()
    }

    holds.push(hold)
  }

  if holds.is_empty() { none } else { Recording { holds } }
}

fn parse_hold(word: Str) -> Hold? {
  buttons = Buttons { left: word.has('L'), right: word.has('R'), jump: word.has('J') }
  digits = try word.strip_prefix(buttons.letters())
  Hold { buttons, frames: try Frames.of(try digits.parse_digits(10)) }
}

fn Buttons.letters(self) -> Text {
  var letters = ""
  if @left { letters.push('L') }
  if @right { letters.push('R') }
  if @jump { letters.push('J') }
  if letters.is_empty() { "-" } else { letters }
}
