import random

// Each is one character that counts, and that folding leaves alone. Some are the same as another in
// their low 16 bits, or have only zeros there.
const letters: List<Char> = "abcdefghijklmnopqrstuvwxyz0123456789\u{0}\u{4e00}\u{24e00}\u{20061}\u{20000}\u{1f600}".char_list()

fn text_of(chars: [Char]) -> Text { chars.map(c => "{c}").join("") }

// As README.md says.
fn runs_of(chars: [Char]) -> Set<Text> {
  if chars.size < 4 { return Set.of([text_of(chars)]) }
  Set.of(List.filled_by(chars.size - 3, at => text_of(chars[at..at + 4])))
}

// Pairs that are near the line may go either way, and are left out.
fn expect_grouped_by_runs(a: [Char], b: [Char]) {
  shared = runs_of(a).intersection(runs_of(b)).size
  percent = 100 * shared / runs_of(a).union(runs_of(b)).size
  if 25 < percent < 60 { return }

  (first, second) = (text_of(a), text_of(b))
  expect (first, second, are_close(first, second)) == (first, second, percent >= 60)
}

// The seed is fixed, since an estimate is bound to miss once in many thousand pairs.
test "texts of any length are close by their share of runs, wherever they differ" {
  var rng = random.new(1)
  for size in 1..=24 {
    for at in 0..size {
      text = List.filled_by(size, _ => letters[rng.below(letters.size)])
      other = List.filled_by(1 + rng.below(3), _ => letters[rng.below(letters.size)])
      expect_grouped_by_runs(text, text[..at] + other + text[at..])
      expect_grouped_by_runs(text, text[..at] + other + text[at + 1..])
      expect_grouped_by_runs(text, text[..at] + text[at + 1..])
      expect_grouped_by_runs(text, text[at..] + text[..at])
      expect_grouped_by_runs(text, text + other)
    }
  }
}

test "no character is taken for another, or for none" {
  for a in letters {
    for word in ["", "ok", "kys"] {
      expect_grouped_by_runs([a] + word.char_list(), word.char_list())
      for b in letters {
        expect_grouped_by_runs([a] + word.char_list(), [b] + word.char_list())
      }
    }
  }
}
