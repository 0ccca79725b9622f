// Finding close variants, by MinHash. Two texts are close if they share nearly half of their runs
// of four characters. That's an estimate, which is enough because it only decides what a moderator
// is shown together.

import text_search
import unicode

const sample_count = 128
const min_shared_samples = 56
const band_count = 24

// Each sample comes from the run that one hash function ranks first. So the share of samples that
// two texts agree on estimates the share of runs that they have in common. Sketches are stored, and
// a change to how they're made needs a migration.
pub data Sketch { samples: [u16; sample_count] }

const seeds: List<u64> = List.filled_by(sample_count, i => mix(u64(i + 1)))

// The last four characters. Each needs 21 bits, so they don't fit in one u64: `low` has the lowest
// 16 bits of each, and `high` has the rest, or all ones where there's no character yet. Saved
// sketches were hashed from just this layout, so another would need an upgrade.
data Run { low: u64 = 0, high: u64 = u64.max_value() }

fn Run.push(edit self, c: Char) {
  code = u64(Int(c))
  @low = (@low <<% 16) | (code & 0xffff)
  @high = (@high <<% 16) | (code >> 16)
}

fn Run.is_whole(self) -> Bool { (@high >> 48) != 0xffff }

pub fn sketch(text: Str) -> Sketch {
  var least = [u64.max_value(); sample_count], run = Run {}
  for c in text_search.fold(unicode.nfkc(text)).chars {
    if is_filler(c) { continue }
    run.push(c)
    if run.is_whole() { rank(run, edit least) }
  }

  if not run.is_whole() { rank(run, edit least) }  // A text that's too short for one is one run.

  var samples = [u16(0); sample_count]
  for i in 0..sample_count { samples[i] = u16.wrap(mix(least[i])) }
  Sketch { samples }
}

// `least` has the lowest rank that each hash function has given to any run so far.
fn rank(run: Run, edit least: [u64; sample_count]) {
  hash = mix(run.low ^ mix(run.high))
  for i in 0..sample_count {
    least[i] = min(least[i], (hash ^ seeds[i]) *% 0x9e37_79b9_7f4a_7c15)
  }
}

// Spaces, punctuation and invisible characters are what people add to get past a filter.
fn is_filler(c: Char) -> Bool {
  c.is_space() or unicode.is_default_ignorable(c) or unicode.category(c).label.starts_with("P")
}

// The finalizer of SplitMix64.
fn mix(value: u64) -> u64 {
  a = (value ^ (value >> 30)) *% 0xbf58_476d_1ce4_e5b9
  b = (a ^ (a >> 27)) *% 0x94d0_49bb_1331_11eb
  b ^ (b >> 31)
}

// Returns how close two texts are, where more is closer, or none if they aren't close variants.
pub fn Sketch.closeness(self, other: Sketch) -> Int? {
  var shared = 0
  for i in 0..sample_count {
    if @samples[i] == other.samples[i] { shared += 1 }
  }

  if shared >= min_shared_samples { shared } else { none }
}

// Keys for an index. Close variants nearly always have one in common, and other texts seldom do.
pub fn Sketch.bands(self) -> List<Int> {
  List.filled_by(
    band_count,
    i => (i << 32) | (Int(@samples[2 * i]) << 16) | Int(@samples[2 * i + 1]),
  )
}

fn are_close(a: Str, b: Str) -> Bool {
  (first, second) = (sketch(a), sketch(b))
  first.closeness(second) is not none and first.bands().any(band => second.bands().has(band))
}

test "small edits and disguises are close" {
  pairs = [
    ("Buy cheap pills now", "Buy cheap pillz now!"),
    ("Buy cheap pills now", "B.u.y c h e a p ｐｉｌｌｓ nów"),
    ("You are an idiot and should leave", "You are not an idiot and should leave"),
    ("Win a free phone, call 555-0100 today", "Win a free phone, call 555-0199 today"),
    ("现在购买便宜的药品，请访问我们的网上商店", "现在购买便宜的药品，请访问我们的网上药店"),
  ]

  for (a, b) in pairs { expect are_close(a, b) }
}

test "unrelated texts aren't close" {
  pairs = [
    ("Buy cheap pills now", "I know where you live"),
    ("I think that this is the best one", "I think that you should all go away"),
    ("yes", "no"),
    ("😀😀😀", "🔪🔪🔪"),
  ]

  for (a, b) in pairs { expect not are_close(a, b) }
}

test "a text is close to itself with punctuation added" (text: Text) {
  expect are_close(text, "{text}!!!")
}
