// Terms for the claims that say what a helper changes. The proofs of `State.rules` build on those.

import ./normal_text
import ./state { Action, Decision, Post, Stage, State }

pub spec fn stage_of(state: State, case: Int) -> Stage? { state.cases.row(case)?.stage }

pub spec fn lead_of(state: State, case: Int) -> Int? { state.cases.row(case)?.lead }

pub spec fn case_of(state: State, wording: Int) -> Int? { state.wordings.row(wording)?.case }

pub spec fn decisions_on(state: State, wording: Int) -> List<Decision>? {
  state.wordings.row(wording)?.decisions
}

pub spec fn same_cases(before: State, after: State) -> Bool {
  every id: Int {
    stage_of(after, id) == stage_of(before, id) and lead_of(after, id) == lead_of(before, id)
  }
}

// The same, except that there may be new cases, which nobody has claimed.
pub spec fn only_opens_cases(before: State, after: State) -> Bool {
  every id: Int { is_same_or_new(before, after, id) }
}

pub spec fn is_same_or_new(before: State, after: State, case: Int) -> Bool {
  (stage_of(after, case) == stage_of(before, case)
      and lead_of(after, case) == lead_of(before, case))
    or is_new_case(before, after, case)
}

// Just these wordings have moved, each to a new case. Each new case is led by one that moved to it.
pub spec fn queues_again(before: State, after: State, moved: [Int]) -> Bool {
  (every id: Int {
    if moved.has(id) {
      case_of(after, id) is some(case) and is_new_case(before, after, case)
    } else {
      case_of(after, id) == case_of(before, id)
    }
  })
    and (every case: Int {
      if is_new_case(before, after, case) {
        lead_of(after, case) is some(lead)
          and moved.has(lead)
          and case_of(after, lead) == some(case)
      }
    })
    and every case: Int {
      if after.joinable.row(case) is not none {
        before.joinable.row(case) is not none or is_new_case(before, after, case)
      }
    }
}

spec fn is_new_case(before: State, after: State, case: Int) -> Bool {
  stage_of(before, case) is none and stage_of(after, case) is some(:free)
}

pub spec fn same_decisions(before: State, after: State) -> Bool {
  every id: Int { decisions_on(after, id) == decisions_on(before, id) }
}

// The same, except that there may be new wordings, which have no verdict.
pub spec fn decides_nothing(before: State, after: State) -> Bool {
  every id: Int {
    decisions_on(after, id) == decisions_on(before, id)
      or (decisions_on(before, id) is none and decisions_on(after, id) is some([]))
  }
}

pub spec fn same_groups(before: State, after: State) -> Bool {
  every id: Int { case_of(after, id) == case_of(before, id) }
}

pub spec fn same_reviews(before: State, after: State) -> Bool {
  same_cases(before, after) and same_decisions(before, after) and same_groups(before, after)
}

// Each wording's keeps have answered the same reasons.
pub spec fn same_answers(before: State, after: State) -> Bool {
  every id: Int {
    if after.answered_severity(id) returns now and before.answered_severity(id) returns was {
      now == was
    }
  }
}

// The text that moderators read is the one that its copies are matched against.
pub spec fn only_adds_true_digests(before: State, after: State) -> Bool {
  every id: Int {
    if before.contents.row(id) is none and after.contents.row(id) is some(content) {
      normal_text.digest(content.text) == some(content.digest)
    }
  }
}

// Whether it's filed as it was. It may have been hidden or restored.
pub spec fn is_same_post(before: State, after: State, id: Text) -> Bool {
  after.posts.row(id)?.wording == before.posts.row(id)?.wording
    and after.posts.row(id)?.revision == before.posts.row(id)?.revision
    and after.posts.row(id)?.skipped_verdicts == before.posts.row(id)?.skipped_verdicts
}

pub spec fn same_posts(before: State, after: State) -> Bool {
  every id: Text { is_same_post(before, after, id) }
}

// Whether it's filed as it was. Its standing may have changed.
pub spec fn is_same_report(before: State, after: State, key: (Text, Text)) -> Bool {
  after.reports.row(key)?.wording == before.reports.row(key)?.wording
    and after.reports.row(key)?.reason == before.reports.row(key)?.reason
    and after.reports.row(key)?.skipped_verdicts == before.reports.row(key)?.skipped_verdicts
}

pub spec fn same_reports(before: State, after: State) -> Bool {
  every key: (Text, Text) { is_same_report(before, after, key) }
}

// Each post is as it was, or else now follows its verdict, and has a new action that says so.
pub spec fn only_applies_verdicts(before: State, after: State) -> Bool {
  (every number: Int {
    if before.actions.row(number) is some(action) { after.actions.row(number) == some(action) }
  })
    and every id: Text {
      after.posts.row(id) == before.posts.row(id)
        or (after.posts.row(id) is some(post) and is_newly_applied(before, after, id, post))
    }
}

// The same for a change that also files posts, and so is only about those that it hides or
// restores.
pub spec fn only_flips_by_verdict(before: State, after: State) -> Bool {
  every id: Text {
    if after.posts.row(id) is some(post)
        and post.is_hidden != (before.posts.row(id)?.is_hidden else false) {
      is_newly_applied(before, after, id, post)
    }
  }
}

spec fn is_newly_applied(before: State, after: State, id: Text, post: Post) -> Bool {
  decisions_on(after, post.wording) is some(decisions)
    and decisions.last() is some(latest)
    and post.is_hidden == (latest.verdict is :remove)
    and (post.is_hidden or post.skipped_verdicts < decisions.size)
    and post.last_action is some(number)
    and before.actions.row(number) is none
    and after.actions.row(number) is some(action)
    and action.post == id
    and action.hides == post.is_hidden
}
