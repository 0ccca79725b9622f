// What's true of all the rows at once. `State.rules` proves that a new server starts out this way,
// and that every route and job keeps it so.

import ./effects { case_of, decisions_on, lead_of, stage_of }
import ./ranking
import ./state { Post, Report, Standing, State, Verdict }

pub proof fn a_new_state_is_valid() {
  claim cases_are_valid(State {})
  claim records_are_true(State {})
  claim all_are_spread(State {})
  claim all_are_weighed(State {})
}

pub spec fn cases_are_valid(state: State) -> Bool {
  (every id: Int { is_placed(state, id) })
    and (every id: Int { has_its_lead(state, id) })
    and every id: Int {
      if state.joinable.row(id) is not none { is_open(state, id) }
    }
}

pub spec fn is_open(state: State, case: Int) -> Bool {
  stage_of(state, case) is some(stage) and stage is not :decided(_, _)
}

// A wording with no verdict is in an open case. One that has a verdict is in an open case only as
// its lead, so nobody can confirm it as a variant.
pub spec fn is_placed(state: State, id: Int) -> Bool {
  case = case_of(state, id) else return true
  decisions = decisions_on(state, id) else return false
  if decisions.is_empty() { return is_open(state, case) }
  stage_of(state, case) is some(:decided(_, _)) or lead_of(state, case) == some(id)
}

// An open case has its lead in it, and whoever holds it has never decided on that text.
pub spec fn has_its_lead(state: State, case: Int) -> Bool {
  if not is_open(state, case) { return true }
  lead = lead_of(state, case) else return false
  decisions = decisions_on(state, lead) else return false
  case_of(state, lead) == some(case)
    and if stage_of(state, case) is some(:claimed(holder, _)) {
      every decision in decisions { decision.moderator != holder }
    }
}

// Each reporter's counts are the numbers of their reports that are upheld and dismissed.
pub spec fn records_are_true(state: State) -> Bool {
  every id: Text {
    (state.reporters.row(id)?.upheld else 0) == judged(state, id, :upheld)
      and (state.reporters.row(id)?.dismissed else 0) == judged(state, id, :dismissed)
  }
}

spec fn judged(state: State, reporter: Text, standing: Standing) -> Int {
  state.reports.entries().count(entry => entry.0.1 == reporter and entry.1.standing == standing)
}

pub spec fn all_are_spread(state: State) -> Bool {
  every wording: Int { is_spread(state, wording) }
}

// The wording's posts and reports all match its verdict, or else it's in the backlog.
pub spec fn is_spread(state: State, wording: Int) -> Bool {
  state.unspread.row(wording) is not none
    or (posts_match(state, wording) and reports_match(state, wording))
}

pub spec fn posts_match(state: State, wording: Int) -> Bool {
  posts_fit(state, wording, verdict_count(state, wording))
}

// A keep excuses the posts that skip at least this many verdicts.
pub spec fn posts_fit(state: State, wording: Int, verdicts: Int) -> Bool {
  every id: Text {
    if state.posts.row(id) is some(post) and post.wording == wording {
      post_fits(post, verdict_on(state, wording), verdicts)
    }
  }
}

pub spec fn post_fits(post: Post, verdict: Verdict?, verdicts: Int) -> Bool {
  match verdict {
    some(:remove) => post.is_hidden
    some(:keep) => not post.is_hidden or post.skipped_verdicts >= verdicts
    none => true
  }
}

pub spec fn reports_match(state: State, wording: Int) -> Bool {
  reports_fit(state, wording, verdict_count(state, wording))
}

pub spec fn reports_fit(state: State, wording: Int, verdicts: Int) -> Bool {
  every key: (Text, Text) {
    if state.reports.row(key) is some(report) and report.wording == wording {
      report_fits(report, verdict_on(state, wording), verdicts)
    }
  }
}

spec fn report_fits(report: Report, verdict: Verdict?, verdicts: Int) -> Bool {
  match verdict {
    some(:remove) => report.standing is :upheld
    some(:keep) => report.standing is :dismissed
      or (report.standing is :pending(_) and report.skipped_verdicts >= verdicts)
    none => report.standing is :pending(_)
  }
}

pub spec fn verdict_count(state: State, wording: Int) -> Int {
  decisions = decisions_on(state, wording) else return 0
  decisions.size
}

pub spec fn verdict_on(state: State, wording: Int) -> Verdict? {
  decisions = decisions_on(state, wording) else return none
  decisions.last()?.verdict
}

pub spec fn stay_spread(before: State, after: State) -> Bool {
  every wording: Int {
    if is_spread(before, wording) { is_spread(after, wording) }
  }
}

pub spec fn all_are_weighed(state: State) -> Bool {
  every reporter: Text { is_weighed(state, reporter) }
}

// The reporter's pending reports all have their present reliability, or else they're in the
// backlog.
pub spec fn is_weighed(state: State, reporter: Text) -> Bool {
  state.unweighed.row(reporter) is not none or weights_match(state, reporter)
}

pub spec fn weights_match(state: State, reporter: Text) -> Bool {
  every key: (Text, Text) {
    if key.1 == reporter and state.reports.row(key)?.standing is some(:pending(reliability)) {
      reliability == reliability_of(state, reporter)
    }
  }
}

pub spec fn reliability_of(state: State, reporter: Text) -> Int {
  record = state.reporters.row(reporter)
  ranking.exact_reliability(record?.upheld else 0, record?.dismissed else 0)
}

pub spec fn stay_weighed(before: State, after: State, except: [Text]) -> Bool {
  every reporter: Text {
    if is_weighed(before, reporter) and not except.has(reporter) { is_weighed(after, reporter) }
  }
}
