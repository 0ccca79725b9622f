// What makes two texts identical copies. A verdict spreads to copies unseen, so this ignores only
// differences that can't change the meaning.

import sha256
import unicode

pub type Digest = [u8; 32]

// Identical copies have the same digest. Returns none for a blank text, which says nothing about
// its post.
pub fn digest(text: Str) -> Digest? {
  if unicode.trim_where(text, c => shows_nothing(c)).is_empty() { return none }
  sha256.sha256(normalize(text))
}

// U+2800 is the blank braille pattern.
fn shows_nothing(c: Char) -> Bool {
  c.is_space()
    or unicode.category(c) is :control
    or unicode.is_default_ignorable(c)
    or c == '\u{2800}'
}

fn normalize(text: Str) -> Text {
  var visible = ""
  for c in text.chars {
    if not is_padding(c) { visible.push_char(c) }
  }

  composed = unicode.nfc(visible)
  unicode.nfc(unicode.words(composed).map(word => fold_case(word)).join(" "))
}

// The soft hyphen, zero-width space, word joiner and byte order mark. Other invisible characters
// change what's shown, as by joining emoji or reversing the direction of the text.
fn is_padding(c: Char) -> Bool { c is '\u{ad}' | '\u{200b}' | '\u{2060}' | '\u{feff}' }

// A word with a slash may be a link, and example.com/aB needn't lead where example.com/Ab does.
fn fold_case(word: Str) -> Text {
  if word.has('/') { copy word } else { unicode.fold_simple(word) }
}

test "case, spacing, padding and the encoding of accents are ignored" {
  expect normalize("  BUY\t cheap\u{a0}Pills\r\n") == "buy cheap pills"
  expect normalize("pi\u{200b}l\u{ad}ls") == "pills"
  expect normalize("CAFE\u{301}") == "caf\u{e9}"
}

test "a difference that could change the meaning is kept" {
  pairs = [
    ("let's eat, grandma", "let's eat grandma"),
    ("año", "ano"),
    ("Maße", "Masse"),
    ("10²", "102"),
    ("therapist", "the rapist"),
    ("see example.com/aB", "see example.com/Ab"),
    ("live", "\u{202e}live"),
  ]

  for (a, b) in pairs { expect digest(a) != digest(b) }
}

expect digest(" \u{200b}\n") is none

test "a normalized text is a copy of the original" (text: Text) {
  expect digest(normalize(text)) == digest(text)
}
