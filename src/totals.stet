// Saving a post, a report or a wording along with the totals that it counts toward.

import ./effects
import ./invariants
import ./ranking { Reason }
import ./state {
  CaseId, Post, Report, ReportKey, Reporter, SkippedVerdicts, Standing, State, WordingId, no_wait,
}

pub fn put_post(edit state: State, id: Str, post: Post) {
  claim effects.same_reviews(old state, state)

  if state.posts.get(id) is some(earlier) {
    add_to_wording(edit state, earlier.wording, views: -earlier.views)
  }

  add_to_wording(edit state, post.wording, views: post.views)
  state.posts.put(id, post)
}

// The report takes its standing from the verdict that judges it, or else its reporter's
// reliability. It replaces any earlier report with that key, which stops counting.
pub fn put_report(
  edit state: State,
  key: ReportKey,
  wording: WordingId,
  reason: Reason,
  skipped_verdicts: SkippedVerdicts = no_wait,
) {
  claim effects.same_reviews(old state, state)
  claim state.reports.differs_only_at(old state.reports, key)
  claim state.reports.row(key) is some(report)
    and report.wording == wording
    and report.reason == reason
    and report.skipped_verdicts == skipped_verdicts
  claim if invariants.verdict_on(state, wording) is some(:keep)
      and skipped_verdicts >= invariants.verdict_count(state, wording) {
    state.reports.row(key)?.standing is some(:pending(_))
  }

  claim if invariants.records_are_true(old state) { invariants.records_are_true(state) }
  claim invariants.stay_spread(old state, state)
  claim invariants.stay_weighed(old state, state, except: [key.1])

  var reporter = state.reporter(key.1)
  replaced = state.reports.get(key)
  if replaced is some(earlier) {
    add_to_wording(edit state, earlier.wording, weight: -earlier.weight())
    count(edit reporter, earlier.standing, -1)
  }

  standing: Standing = match state.wording(wording).verdict_for(skipped_verdicts) {
    some(:remove) => :upheld
    some(:keep) => :dismissed
    none => :pending(reporter.reliability())
  }

  report = Report { wording, reason, standing, skipped_verdicts }
  add_to_wording(edit state, wording, weight: report.weight())
  count(edit reporter, standing, 1)
  state.reports.put(key, report)
  state.reporters.put(key.1, reporter)

  // The counts and the report agree again here. Proving that now keeps the edits below, which touch
  // only cases, out of a slow proof.
  prove if invariants.records_are_true(old state) { invariants.records_are_true(state) }

  if replaced is some(earlier) and earlier.skipped_verdicts != no_wait {
    weigh_waiting(edit state, earlier.wording)
  }

  if skipped_verdicts != no_wait { weigh_waiting(edit state, wording) }
}

fn count(edit reporter: Reporter, standing: Standing, change: Int) {
  match standing {
    :upheld => reporter.upheld += change
    :dismissed => reporter.dismissed += change
    :pending(_) => {}
  }
}

pub fn move_wording(edit state: State, id: WordingId, to: CaseId) {
  claim effects.same_cases(old state, state) and effects.same_decisions(old state, state)
  claim every other: Int {
    effects.case_of(state, other)
      == if other == id { some(to) } else { effects.case_of(old state, other) }
  }

  var wording = state.wording(id)
  add_to_case(edit state, wording.case, -wording.weight, -wording.views)
  add_to_case(edit state, to, wording.weight, wording.views)
  wording.case = to
  state.wordings.put(id, wording)
  if not wording.decisions.is_empty() { weigh_waiting(edit state, id) }
}

// Gives a decided wording's case the weight of its waiting reports, if that case is open.
fn weigh_waiting(edit state: State, id: WordingId) {
  claim effects.same_reviews(old state, state)

  case_id = state.wording(id).case
  var case = state.case(case_id)
  if not case.is_open() { return }
  case.waiting_weight = state.waiting_weight(id)
  state.cases.put(case_id, case)
}

fn add_to_wording(edit state: State, id: WordingId, weight: Int = 0, views: Int = 0) {
  claim effects.same_reviews(old state, state)

  var wording = state.wording(id)
  wording.weight += weight
  wording.views += views
  state.wordings.put(id, wording)
  add_to_case(edit state, wording.case, weight, views)
}

fn add_to_case(edit state: State, id: CaseId, weight: Int, views: Int) {
  var case = state.case(id)
  case.weight += weight
  case.views += views
  state.cases.put(id, case)
}
