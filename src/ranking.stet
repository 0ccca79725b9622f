// How pressing a report or a case is.

import json { Json }

pub table Reason | severity: Int {
  other          | 1
  spam           | 2
  misinformation | 5
  sexual         | 10
  harassment     | 20
  hate           | 30
  violence       | 60
  self_harm      | 80
  child_safety   | 100
}

pub Reason is Json

// How far a reporter is believed, in percent. It's never 0, so that every report counts.
pub type Reliability = Int where 1 <= it <= 99

// The share of someone's reports that were upheld, as if they began with one of each kind. So a
// newcomer has 50, and one verdict doesn't settle the matter.
pub fn reliability(upheld: Size, dismissed: Size) -> Reliability {
  claim result == exact_reliability(upheld, dismissed)

  1 + Int(98 * i128(upheld + 1) / i128(upheld + dismissed + 2))
}

// The formula in README.md.
pub spec fn exact_reliability(upheld: Size, dismissed: Size) -> Int {
  opaque
  1 + 98 * (upheld + 1) / (upheld + dismissed + 2)
}

// Being right never costs a reporter, and being wrong never helps one.
pub proof fn reliability_is_fair(upheld: u32, dismissed: u32) {
  claim reliability(Int(upheld) + 1, dismissed) >= reliability(upheld, dismissed)
  claim reliability(upheld, Int(dismissed) + 1) <= reliability(upheld, dismissed)
}

expect [reliability(0, 0), reliability(1, 0), reliability(0, 1)] == [50, 66, 33]
expect [reliability(1000, 0), reliability(0, 1000)] == [98, 1]

pub fn report_weight(reason: Reason, reliability: Reliability) -> Int {
  claim result > 0

  reason.severity * reliability
}

// An appeal weighs at least as much as a newcomer's report of harassment. So with the same
// audience, it comes before a report of spam and after one of a threat.
pub const appeal_weight = 1000

// `weight` is the total for a case's reports, and `views` is the total for its posts.
pub fn priority(weight: Int, views: Int) -> Int { weight * audience_factor(views) }

// This goes up by 1 each time the views double, so that popular spam doesn't bury a threat.
fn audience_factor(views: Int) -> Int {
  var factor = 1, left = views
  while left > 0 {
    factor += 1
    left /= 2
  }

  factor
}

test "more weight or more views never lower a priority" (weight: u32, views: u32, more: u32) {
  expect priority(Int(weight) + more, views) >= priority(weight, views)
  expect priority(weight, Int(views) + more) >= priority(weight, views)
}

expect [0, 1, 2, 3, 4, 1000, 1_000_000].map(n => audience_factor(n)) == [1, 2, 3, 3, 4, 11, 21]
expect priority(report_weight(:violence, 50), 0) > priority(report_weight(:spam, 50), 1_000_000)
