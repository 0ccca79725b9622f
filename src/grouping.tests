import ./changes { change }
import ./clients { pills }
import ./intake { Submission }
import ./review { Ruling }
import ./spreading { Batch }
import ./state { Decision }
import ./views

const start = Moment.epoch()

// Reports a new variant of exactly this size. Those with the same words differ only in
// punctuation, so they're as close as can be.
fn report_variant(edit state: State, size: Int, words: Str = pills) {
  number = state.contents.size() + 1
  marks = number.to_radix(2, 12).replace("0", ".").replace("1", ",")
  text = "{words}{marks}".pad_end(size, '!')
  submission = Submission { post: "p{number}", text, reason: :spam, reporter: "rita", views: 0 }
  change(edit state, "forum", Batch { now: start }, (changed, batch) => {
    _ = intake.submit(edit changed, intake.prepare(submission), edit batch)
  })
}

// The sizes of the texts in each open case, oldest first.
fn queued_sizes(state: State) -> List<List<Int>> {
  var cases = List<List<Int>>()
  for id in views.queue(state, "", 200).cases.map(entry => entry.id).sorted() {
    shown = views.case(state, id)
    cases.push([shown.lead.text.size] + shown.variants.map(variant => variant.text.size))
  }

  cases
}

type TextSize = Int where 60 <= it <= 40_000
type Longest = Int where 0 <= it <= 5

test "variants of any size are all queued, and fill each case up to 200,000 bytes" (
  longest: Longest,
  others: [TextSize; 8],
) {
  var state = State {}, expected = List<List<Int>>()
  for size in List.filled(longest, 40_000) + others.map(size => Int(size)) {
    report_variant(edit state, size)
    if expected.last() is some(newest) and newest.sum() + size <= 200_000 {
      expected[expected.size - 1].push(size)
    } else {
      expected.push([size])
    }
  }

  expect queued_sizes(state) == expected
}

test "100 wordings of 2,000 bytes share a case, unless one has a byte more" {
  var state = State {}
  for _ in 0..199 { report_variant(edit state, 2_000) }
  report_variant(edit state, 2_001)
  expect queued_sizes(state) == [List.filled(100, 2_000), List.filled(99, 2_000), [2_001]]
}

fn decide_next(edit state: State, ruling: Ruling) {
  case = review.claim_next(edit state, "ann", start) else panic("there's a case to review")
  change(edit state, "ann", Batch { now: start }, (changed, batch) => {
    review.decide(edit changed, case, ruling, "ann", edit batch)
  })
}

test "variants that are queued again still count toward the limit" {
  var state = State {}
  for size in [60, 40_000, 40_000, 40_000, 40_000, 39_000] { report_variant(edit state, size) }
  decide_next(edit state, Ruling { verdict: :keep })
  for size in [1_000, 60] { report_variant(edit state, size) }
  expect queued_sizes(state) == [[40_000, 40_000, 40_000, 40_000, 39_000, 1_000], [60]]
}

test "a variant joins the closest case that has room for it" {
  var state = State {}
  for size in [60, 61] { report_variant(edit state, size) }
  report_variant(edit state, 40_000, "Never {pills}")
  decide_next(edit state, Ruling { verdict: :keep, different: [2, 3] })
  for _ in 0..5 { report_variant(edit state, 40_000, "Never {pills}") }
  expect queued_sizes(state) == [[61, 40_000], List.filled(5, 40_000)]
}

test "a case that was saved before the limit doesn't grow, and can be decided" {
  // This puts a seven-wording case together from two, and leaves it open to more.
  var state = State {}
  for _ in 0..7 { report_variant(edit state, 40_000) }
  split_off(edit state, [1, 2, 3, 4, 5, 6, 7])
  for emptied in [1, 2] {
    state.joinable.remove(emptied)
    decision = Decision { case: emptied, verdict: :keep, moderator: "bo", at: start }
    _ = state.cases.update(emptied, case => { case.stage = :decided(decision, []) })
  }

  report_variant(edit state, 60)
  expect queued_sizes(state) == [List.filled(7, 40_000), [60]]
  decide_next(edit state, Ruling { verdict: :remove })
  expect queued_sizes(state) == [[60], List.filled(6, 40_000)]
}
