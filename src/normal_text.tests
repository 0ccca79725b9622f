// The first and last of each range of characters that show nothing, written out from Unicode's
// tables: whitespace and controls, then the default-ignorable ones, and the blank braille pattern.
const unseen_ranges: List<(u32, u32)> = [
  (0x0, 0x20),
  (0x7f, 0xa0),
  (0x1680, 0x1680),
  (0x2000, 0x200a),
  (0x2028, 0x2029),
  (0x202f, 0x202f),
  (0x205f, 0x205f),
  (0x3000, 0x3000),
  (0xad, 0xad),
  (0x34f, 0x34f),
  (0x61c, 0x61c),
  (0x115f, 0x1160),
  (0x17b4, 0x17b5),
  (0x180b, 0x180f),
  (0x200b, 0x200f),
  (0x202a, 0x202e),
  (0x2060, 0x206f),
  (0x3164, 0x3164),
  (0xfe00, 0xfe0f),
  (0xfeff, 0xfeff),
  (0xffa0, 0xffa0),
  (0xfff0, 0xfff8),
  (0x1bca0, 0x1bca3),
  (0x1d173, 0x1d17a),
  (0xe0000, 0xe0fff),
  (0x2800, 0x2800),
]

fn is_unseen(code: Int) -> Bool { unseen_ranges.any(((first, last)) => first <= code <= last) }

test "a character alone is blank just if it shows nothing" {
  set_time_limit(120s)
  for code in 0..=0x10ffff {
    c = Char.of(u32(code)) else continue
    expect (code, digest("{c}") is none) == (code, is_unseen(code))
  }
}

// Each pair picks a range, and a character in it.
fn unseen_text(picks: [(u8, u16)]) -> Text {
  var text = ""
  for (range, offset) in picks {
    (first, last) = unseen_ranges[Int(range) % unseen_ranges.size]
    text.push_char(Char.of(first + offset % (last - first + 1)) else panic("none is a surrogate"))
  }

  text
}

test "any mix of those is blank, until it has another character" (
  before: List<(u8, u16)>,
  c: Char,
  after: List<(u8, u16)>,
) {
  expect digest(unseen_text(before + after)) is none
  expect (digest("{unseen_text(before)}{c}{unseen_text(after)}") is none) == is_unseen(Int(c))
}
