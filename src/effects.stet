// Terms for the claims that say what a helper changes. The proofs of `State.rules` build on those.

import ./state { Action, Decision, Post, Stage, State }

pub spec fn stage_of(state: State, case: Int) -> Stage? { state.cases.row(case)?.stage }

pub spec fn lead_of(state: State, case: Int) -> Int? { state.cases.row(case)?.lead }

pub spec fn decisions_on(state: State, wording: Int) -> List<Decision>? {
  state.wordings.row(wording)?.decisions
}

pub spec fn same_cases(before: State, after: State) -> Bool {
  every id: Int {
    stage_of(after, id) == stage_of(before, id) and lead_of(after, id) == lead_of(before, id)
  }
}

// The same, except that there may be new cases, which nobody has claimed.
pub spec fn only_opens_cases(before: State, after: State) -> Bool {
  every id: Int {
    (stage_of(after, id) == stage_of(before, id) and lead_of(after, id) == lead_of(before, id))
      or (stage_of(before, id) is none and stage_of(after, id) is some(:waiting))
  }
}

pub spec fn same_decisions(before: State, after: State) -> Bool {
  every id: Int { decisions_on(after, id) == decisions_on(before, id) }
}

pub spec fn same_reviews(before: State, after: State) -> Bool {
  same_cases(before, after) and same_decisions(before, after)
}

pub spec fn keeps_reports(before: State, after: State) -> Bool {
  every key: (Text, Text) {
    if before.reports.row(key) is not none { after.reports.row(key) is not none }
  }
}

// Each post is as it was, or else now follows its verdict, and has a new action that says so.
pub spec fn only_applies_verdicts(before: State, after: State) -> Bool {
  (every number: Int {
    if before.actions.row(number) is some(action) { after.actions.row(number) == some(action) }
  })
    and every id: Text {
      after.posts.row(id) == before.posts.row(id)
        or (after.posts.row(id) is some(post) and is_newly_applied(before, after, id, post))
    }
}

spec fn is_newly_applied(before: State, after: State, id: Text, post: Post) -> Bool {
  decisions_on(after, post.wording) is some(decisions)
    and decisions.last() is some(latest)
    and post.is_hidden == (latest.verdict is :remove)
    and post.last_action is some(number)
    and before.actions.row(number) is none
    and after.actions.row(number) is some(action)
    and action.post == id
    and action.hides == post.is_hidden
}
