// The tests behind `State.rules` in state.stet. Each compares the state before a change with the
// state after it.

part rules/claims
part rules/verdicts
part rules/reports
part rules/posts

import server/saved_state { Tx }
import server/store { InMemory, Indexes, SavedKey, Table }
import ./access
import ./invariants
import ./ranking { Reason }
import ./state {
  Action, Case, CaseId, Post, Report, Standing, State, Trigger, Wording, WordingId, max_case_bytes,
}

// A table has only `all_changes`, so these two are made from that. Each passes on the key of a row
// that has changed, the row as it was, and the row as it is now.
inline fn for_each_change<K: SavedKey, V: Copy + Owned + Equal, By: Indexes<K, V>>(
  before: Table<K, V, InMemory, By>,
  after: Table<K, V, InMemory, By>,
  visit: fn(K, V?, V?),
) {
  _ = after.all_changes(before, (key, was, now) => {
    visit(key, was, now)
    true
  })
}

inline fn any_change<K: SavedKey, V: Copy + Owned + Equal, By: Indexes<K, V>>(
  before: Table<K, V, InMemory, By>,
  after: Table<K, V, InMemory, By>,
  matches: fn(K, V?, V?) -> Bool,
) -> Bool {
  not after.all_changes(before, (key, was, now) => not matches(key, was, now))
}

pub fn texts_stay(before: State, after: State) -> Bool {
  after.contents.all_old_rows(before.contents, _ => false)
}

pub fn nothing_is_stranded(before: State, after: State) -> Bool {
  wordings_are_queued = after.wordings.all_changes(before.wordings, (id, was, now) => {
    now is some(wording)
      and is_queued_or_decided(after, wording)
      and keeps_lead(after, id, was, wording)
  })

  wordings_are_queued and after.cases.all_changes(before.cases, (id, was, now) => {
    now is some(case) and strands_nothing(after, id, was, case)
  })
}

fn is_queued_or_decided(state: State, wording: Wording) -> Bool {
  case = state.cases.get(wording.case) else return false
  case.stage is not :decided(_, _) or not wording.decisions.is_empty()
}

// An open case's lead can't be moved out of it. That's what keeps an appealed text in its appeal.
fn keeps_lead(after: State, id: WordingId, was: Wording?, wording: Wording) -> Bool {
  earlier = was else return true
  if earlier.case == wording.case { return true }
  left = after.cases.get(earlier.case) else return false
  left.stage is :decided(_, _) or left.lead != id
}

fn strands_nothing(after: State, id: CaseId, was: Case?, case: Case) -> Bool {
  if was is some(earlier) {
    if earlier.lead != case.lead { return false }
    if earlier.stage == case.stage { return true }
  }

  lead = after.wordings.get(case.lead) else return false
  :decided(decision, _) = case.stage else return lead.case == id
  lead.decisions.last() == some(decision)
    and after.wordings
      .all_with_key(it => it.case, id)
      .values()
      .all(wording => { not wording.decisions.is_empty() })
}

// From then on, `nothing_is_stranded` keeps the text there until it's decided.
pub fn calls_are_heard(before: State, after: State) -> Bool {
  called_for(before, after).all(id => is_in_open_case(after, id))
}

pub fn reopening_is_called_for(before: State, after: State) -> Bool {
  after.cases.all_changes(before.cases, (_, was, now) => {
    case = now else return false
    if was is some(earlier) { return case.is_reopened == earlier.is_reopened }
    not case.is_reopened or (case.appeal is none and called_for(before, after).has(case.lead))
  })
    and after.wordings.all_changes(before.wordings, (id, was, now) => {
      wording = now else return false
      if was?.case == some(wording.case) { return true }
      after.cases.get(wording.case) is some(case) and (case.lead == id or not case.is_reopened)
    })
}

// Whether the report has the text and the reason that it had. Otherwise this change has filed it.
fn is_filed_alike(was: Report?, now: Report?) -> Bool {
  was?.wording == now?.wording and was?.reason == now?.reason
}

// The kept wordings that this change gives a new waiting report, with an unanswered reason or as
// one of five people's.
fn called_for(before: State, after: State) -> List<WordingId> {
  var called = List<WordingId>()
  for_each_change(before.reports, after.reports, (_, was, now) => {
    report = now else return
    id = report.wording
    if not is_filed_alike(was, now) and report.skipped_verdicts > 0 {
      is_answered = report.reason.severity <= answered(before, id)
      if not is_answered or after.waiting_reporters(id, limit: 5).size == 5 { called.push(id) }
    }
  })

  called
}

fn is_in_open_case(state: State, id: WordingId) -> Bool {
  wording = state.wordings.get(id) else return false
  state.cases.get(wording.case) is some(case) and case.stage is not :decided(_, _)
}

// A case that gains a wording has to be within the limit. One that was saved before there was a
// limit may be over it, and so may a new case that's made only of that one's wordings.
pub fn cases_stay_readable(before: State, after: State) -> Bool {
  var grown = Set<CaseId>()
  for_each_change(before.wordings, after.wordings, (_, was, now) => {
    if now is some(wording) and was?.case != some(wording.case) { grown.add(wording.case) }
  })

  grown.all(id => {
    wordings = after.wordings.all_with_key(it => it.case, id).keys()
    origins = Set.of(wordings.map(wording => before.wordings.get(wording)?.case))
    (origins.size == 1 and not origins.has(none))
      or wordings.sum(wording => after.content(wording).text.size) <= max_case_bytes
  })
}

pub fn only_keeps_answer(before: State, after: State) -> Bool {
  after.wordings.all_changes(before.wordings, (id, was, now) => {
    (was?.answered == now?.answered and was?.decisions.size == now?.decisions.size)
      or has_right_answer(before, after, id)
  })
    and after.reports.all_changes(before.reports, (_, was, now) => {
      if is_filed_alike(was, now) { return true }
      (was is not some(earlier) or has_right_answer(before, after, earlier.wording))
        and (now is not some(report) or has_right_answer(before, after, report.wording))
    })
}

fn has_right_answer(before: State, after: State, id: WordingId) -> Bool {
  wording = after.wordings.get(id) else return false
  is_newly_kept = wording.decisions.last()?.verdict is some(:keep)
    and wording.decisions.size > (before.wordings.get(id)?.decisions.size else 0)
  newly_answered = if is_newly_kept { gravest(before, id) } else { 0 }
  answered(after, id) == max(answered(before, id), newly_answered)
}

// These two read the rows themselves, so that a slip in State's methods can't weaken the rules too.
fn answered(state: State, id: WordingId) -> Int {
  wording = state.wordings.get(id) else return 0
  if wording.decisions.all(decision => decision.verdict is :remove) {
    wording.answered else 0
  } else {
    wording.answered else gravest(state, id)
  }
}

fn gravest(state: State, id: WordingId) -> Int {
  given =
    Reason.all.filter(reason => state.reports.count_by(it => it.reason, (id, reason.name)) > 0)
  given.map(reason => reason.severity).max() else 0
}

pub fn wordings_add_up(before: State, after: State) -> Bool {
  weights_match = after.reports.totals_match(
    before.reports,
    key: report => report.wording,
    amount: report => report.weight(),
    totals: after.wordings,
    totals_before: before.wordings,
    total: wording => wording.weight,
  )

  weights_match
    and after.posts.totals_match(
      before.posts,
      key: post => post.wording,
      amount: post => post.views,
      totals: after.wordings,
      totals_before: before.wordings,
      total: wording => wording.views,
    )
}

pub fn cases_add_up(before: State, after: State) -> Bool {
  weights_match = after.wordings.totals_match(
    before.wordings,
    key: wording => wording.case,
    amount: wording => wording.weight,
    totals: after.cases,
    totals_before: before.cases,
    total: case => case.weight,
  )

  weights_match
    and after.wordings.totals_match(
      before.wordings,
      key: wording => wording.case,
      amount: wording => wording.views,
      totals: after.cases,
      totals_before: before.cases,
      total: case => case.views,
    )
}

// A report that changes its weight changes its case's too, so it's enough to look at the cases.
pub fn waiting_weights_add_up(before: State, after: State) -> Bool {
  after.cases.all_changes(before.cases, (_, _, now) => {
    case = now else return false
    lead = after.wordings.get(case.lead) else return false
    is_second_look = case.stage is not :decided(_, _) and not lead.decisions.is_empty()
    case.waiting_weight == if is_second_look { after.waiting_weight(case.lead) } else { 0 }
  })
}

// How far a reporter's reports have moved from their counts in one change.
data Drift { upheld: Int = 0, dismissed: Int = 0 }

fn Drift.add(edit self, standing: Standing?, amount: Int) {
  if standing is some(:upheld) { @upheld += amount }
  if standing is some(:dismissed) { @dismissed += amount }
}

// `totals_match` can't do this, since a report's reporter is in its key.
pub fn records_add_up(before: State, after: State) -> Bool {
  var drifts = Map<Text, Drift>()
  for_each_change(before.reports, after.reports, (key, was, now) => {
    edit drift = drifts.get_or_insert(key.1, Drift {})
    drift.add(was?.standing, -1)
    drift.add(now?.standing, 1)
  })

  for_each_change(before.reporters, after.reporters, (id, was, now) => {
    edit drift = drifts.get_or_insert(id, Drift {})
    drift.add(:upheld, (was?.upheld else 0) - (now?.upheld else 0))
    drift.add(:dismissed, (was?.dismissed else 0) - (now?.dismissed else 0))
  })

  drifts.all((_, drift) => drift == Drift {})
}

// A report that's saved has to match its verdict already, by `reports_follow_verdicts`.
pub fn verdicts_are_spread(before: State, after: State, time: Moment) -> Bool {
  after.posts.all_changes(before.posts, (_, _, now) => {
    now is some(post) and is_spread_or_in_backlog(after, post.wording)
  })
    and after.wordings.all_changes(
      before.wordings,
      (id, _, _) => is_spread_or_in_backlog(after, id),
    )
    and after.unspread.all_changes(before.unspread, (id, _, turn) => {
      is_spread_or_in_backlog(after, id) and is_prompt(turn, time)
    })
}

fn is_spread_or_in_backlog(state: State, id: WordingId) -> Bool {
  if state.unspread.has(id) { return true }
  wording = state.wordings.get(id) else return false
  latest = wording.decisions.last() else return true
  for skipped in 0..wording.decisions.size {
    trigger: Trigger = (id, latest.verdict is :remove, skipped)
    if state.reports.count_by(it => it.changed_by, trigger) > 0 { return false }
    if state.posts.count_by(it => it.changed_by, trigger) > 0 { return false }
  }

  true
}

pub fn reports_are_weighed(before: State, after: State, time: Moment) -> Bool {
  // A batch may weigh hundreds of one person's reports, and one look covers them all.
  var reporters = Set<Text>()
  for_each_change(before.reports, after.reports, (key, _, now) => {
    if now?.standing is some(:pending(_)) { reporters.add(key.1) }
  })

  reporters.all(id => is_weighed_or_in_backlog(after, id))
    and after.reporters.all_changes(
      before.reporters,
      (id, _, _) => is_weighed_or_in_backlog(after, id),
    )
    and after.unweighed.all_changes(before.unweighed, (id, _, turn) => {
      is_weighed_or_in_backlog(after, id) and is_prompt(turn, time)
    })
}

fn is_weighed_or_in_backlog(state: State, reporter: Str) -> Bool {
  if state.unweighed.has(reporter) { return true }
  pending = state.reports.all_by(it => it.pending_by_reporter).under(reporter).count()
  reliability = state.reporter(reporter).reliability()
  pending == state.reports.count_by(it => it.pending_by_reporter, (reporter, reliability))
}

// Work that's put off to some later time would be in the backlog, and yet not get done.
fn is_prompt(turn: Moment?, now: Moment) -> Bool { (turn else now) <= now + 1ms }
