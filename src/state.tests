import unicode

fn is_readable(title: Str) -> Bool { ReadableTitle.of(title) is not none }

test "of all characters, only controls spoil a title, and only white space leaves one blank" {
  for code in 0..=0x10ffff {
    char = Char.of(u32(code)) else continue
    kind = unicode.category(char)
    is_space = kind is :space_separator | :line_separator | :paragraph_separator
    expect is_readable("a{char}") == (kind is not :control)
    expect is_readable("{char} ") == (kind is not :control and not is_space)
  }
}
