import server/saved_state
import ./clients { change_by, pills }
import ./intake { Submission }
import ./spreading { Batch }
import ./views

const start = Moment.epoch()

// Reports a new variant of exactly this size. They differ only in punctuation, so each is as close
// to one case as to another.
fn report_variant(edit state: State, size: Int) {
  number = state.contents.size() + 1
  marks = number.to_radix(2, 12).replace("0", ".").replace("1", ",")
  text = "{pills}{marks}".pad_end(size, '!')
  submission = Submission { post: "p{number}", text, reason: :spam, reporter: "rita", views: 0 }

  before = copy state
  var batch = Batch { now: start }, tx = change_by("forum", start)
  _ = intake.submit(edit state, intake.prepare(submission), edit batch)
  saved_state.run_rules(before, state, edit tx)
  expect tx.broken_rule is none
}

// The sizes of the texts in each open case, oldest first.
fn queued_sizes(state: State) -> List<List<Int>> {
  var cases = List<List<Int>>()
  for id in views.queue(state, "", 200).cases.map(entry => entry.id).sorted() {
    shown = views.case(state, id)
    cases.push([shown.lead.text.size] + shown.variants.map(variant => variant.text.size))
  }

  cases
}

type TextSize = Int where 60 <= it <= 40_000
type Longest = Int where 0 <= it <= 5

test "variants of any size are all queued, and fill each case up to 200,000 bytes" (
  longest: Longest,
  others: [TextSize; 8],
) {
  var state = State {}, expected = List<List<Int>>()
  for size in List.filled(longest, 40_000) + others.map(size => Int(size)) {
    report_variant(edit state, size)
    if expected.last() is some(newest) and newest.sum() + size <= 200_000 {
      expected[expected.size - 1].push(size)
    } else {
      expected.push([size])
    }
  }

  expect queued_sizes(state) == expected
}

test "100 wordings of 2,000 bytes share a case, unless one has a byte more" {
  var state = State {}
  for _ in 0..199 { report_variant(edit state, 2_000) }
  report_variant(edit state, 2_001)
  expect queued_sizes(state) == [List.filled(100, 2_000), List.filled(99, 2_000), [2_001]]
}
