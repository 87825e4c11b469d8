// What makes an airline's name misleading to its rivals.

// Whether it has a character that a terminal would obey, or that changes the direction of text.
// Char.is_unsafe_to_print would refuse more than the rules do.
pub fn has_control(name: Str) -> Bool {
  name.chars.any(char => Int(char) is 0..=0x1f | 0x7f..=0x9f | 0x202a..=0x202e | 0x2066..=0x2069)
}

// Two names count as the same if they have the same key.
pub fn key(name: Str) -> Text { name.replace(" ", "").lower_ascii() }

test "the controls are just those in README.md" {
  ranges = [(0, 31), (127, 159), (8_234, 8_238), (8_294, 8_297)]
  for point in 0..=0xffff {
    char = Char.of(u32(point)) else continue
    is_control = ranges.any(((first, last)) => first <= point <= last)
    expect has_control("Air{char}X") == is_control and has_control("{char}") == is_control
  }
}

test "a name's key ignores spaces and the case of A to Z, and nothing else" (name: Text) {
  plain = name.bytes.filter(byte => byte != ' ').map(byte => byte.lower_ascii())
  expect key(name).bytes == plain
}

expect key(each("Αιγαίο\u{a0}Air", "ΑΙΓΑΊΟ Air", "Αιγαίο-Air")) != key("Αιγαίο Air")
