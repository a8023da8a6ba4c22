test "names and reactions may have any character but controls, line endings and overrides" {
  for code in 0..=0x10ffff {
    text = "{Char.of(u32(code)) else continue}"
    is_refused = match code {
      0..=0x1f | 0x7f..=0x9f | 0x2028 | 0x2029 => true
      0x202a..=0x202e | 0x2066..=0x2069 => true  // These turn the text that follows around.
      0x10fe80..=0x10feff => true                // These stand for bytes that aren't UTF-8.
      else => false
    }

    expect (code, Name.of(text) is none, Comment.of(text) is none) == (code, is_refused, is_refused)
  }
}
