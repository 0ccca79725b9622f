// The tests behind `State.rules` in state.stet. Each compares the state before a change with the
// state after it.

part rules/claims
part rules/verdicts
part rules/reports
part rules/posts
part rules/cases
part rules/reopening

import server/saved_state { Tx }
import server/store { InMemory, Indexes, SavedKey, Table }
import ./access
import ./invariants
import ./ranking { Reason }
import ./state {
  Action, Case, CaseId, Post, Report, Standing, State, Trigger, Wording, WordingId, max_case_bytes,
}

// A table has only `all_changes`, so these two are made from that. Each passes on the key of a row
// that has changed, the row as it was, and the row as it is now.
inline fn for_each_change<K: SavedKey, V: Copy + Owned + Equal, By: Indexes<K, V>>(
  before: Table<K, V, InMemory, By>,
  after: Table<K, V, InMemory, By>,
  visit: fn(K, V?, V?),
) {
  _ = after.all_changes(before, (key, was, now) => {
    visit(key, was, now)
    true
  })
}

inline fn any_change<K: SavedKey, V: Copy + Owned + Equal, By: Indexes<K, V>>(
  before: Table<K, V, InMemory, By>,
  after: Table<K, V, InMemory, By>,
  matches: fn(K, V?, V?) -> Bool,
) -> Bool {
  not after.all_changes(before, (key, was, now) => not matches(key, was, now))
}

// Whether the report has the text and the reason that it had. Otherwise this change has filed it.
fn is_filed_alike(was: Report?, now: Report?) -> Bool {
  was?.wording == now?.wording and was?.reason == now?.reason
}

fn is_in_open_case(state: State, id: WordingId) -> Bool {
  wording = state.wordings.get(id) else return false
  state.cases.get(wording.case) is some(case) and case.stage is not :decided(_, _)
}

// These two read the rows themselves, so that a slip in State's methods can't weaken the rules too.
fn answered(state: State, id: WordingId) -> Int {
  wording = state.wordings.get(id) else return 0
  if wording.decisions.all(decision => decision.verdict is :remove) {
    wording.answered else 0
  } else {
    wording.answered else gravest(state, id)
  }
}

fn gravest(state: State, id: WordingId) -> Int {
  given =
    Reason.all.filter(reason => state.reports.count_by(it => it.reason, (id, reason.name)) > 0)
  given.map(reason => reason.severity).max() else 0
}

pub fn wordings_add_up(before: State, after: State) -> Bool {
  weights_match = after.reports.totals_match(
    before.reports,
    key: report => report.wording,
    amount: report => report.weight(),
    totals: after.wordings,
    totals_before: before.wordings,
    total: wording => wording.weight,
  )

  weights_match
    and after.posts.totals_match(
      before.posts,
      key: post => post.wording,
      amount: post => post.views,
      totals: after.wordings,
      totals_before: before.wordings,
      total: wording => wording.views,
    )
}

pub fn cases_add_up(before: State, after: State) -> Bool {
  weights_match = after.wordings.totals_match(
    before.wordings,
    key: wording => wording.case,
    amount: wording => wording.weight,
    totals: after.cases,
    totals_before: before.cases,
    total: case => case.weight,
  )

  weights_match
    and after.wordings.totals_match(
      before.wordings,
      key: wording => wording.case,
      amount: wording => wording.views,
      totals: after.cases,
      totals_before: before.cases,
      total: case => case.views,
    )
}

// A report that changes its weight changes its case's too, so it's enough to look at the cases.
pub fn waiting_weights_add_up(before: State, after: State) -> Bool {
  after.cases.all_changes(before.cases, (_, _, now) => {
    case = now else return false
    lead = after.wordings.get(case.lead) else return false
    is_second_look = case.stage is not :decided(_, _) and not lead.decisions.is_empty()
    case.waiting_weight == if is_second_look { after.waiting_weight(case.lead) } else { 0 }
  })
}

// How far a reporter's reports have moved from their counts in one change.
data Drift { upheld: Int = 0, dismissed: Int = 0 }

fn Drift.add(edit self, standing: Standing?, amount: Int) {
  if standing is some(:upheld) { @upheld += amount }
  if standing is some(:dismissed) { @dismissed += amount }
}

// `totals_match` can't do this, since a report's reporter is in its key.
pub fn records_add_up(before: State, after: State) -> Bool {
  var drifts = Map<Text, Drift>()
  for_each_change(before.reports, after.reports, (key, was, now) => {
    edit drift = drifts.get_or_insert(key.1, Drift {})
    drift.add(was?.standing, -1)
    drift.add(now?.standing, 1)
  })

  for_each_change(before.reporters, after.reporters, (id, was, now) => {
    edit drift = drifts.get_or_insert(id, Drift {})
    drift.add(:upheld, (was?.upheld else 0) - (now?.upheld else 0))
    drift.add(:dismissed, (was?.dismissed else 0) - (now?.dismissed else 0))
  })

  drifts.all((_, drift) => drift == Drift {})
}

// A report that's saved has to match its verdict already, by `reports_follow_verdicts`.
pub fn verdicts_are_spread(before: State, after: State, time: Moment) -> Bool {
  after.posts.all_changes(before.posts, (_, _, now) => {
    now is some(post) and is_spread_or_in_backlog(after, post.wording)
  })
    and after.wordings.all_changes(
      before.wordings,
      (id, _, _) => is_spread_or_in_backlog(after, id),
    )
    and after.unspread.all_changes(before.unspread, (id, _, turn) => {
      is_spread_or_in_backlog(after, id) and is_prompt(turn, time)
    })
}

fn is_spread_or_in_backlog(state: State, id: WordingId) -> Bool {
  if state.unspread.has(id) { return true }
  wording = state.wordings.get(id) else return false
  latest = wording.decisions.last() else return true
  for skipped in 0..wording.decisions.size {
    trigger: Trigger = (id, latest.verdict is :remove, skipped)
    if state.reports.count_by(it => it.changed_by, trigger) > 0 { return false }
    if state.posts.count_by(it => it.changed_by, trigger) > 0 { return false }
  }

  true
}

pub fn reports_are_weighed(before: State, after: State, time: Moment) -> Bool {
  // A batch may weigh hundreds of one person's reports, and one look covers them all.
  var reporters = Set<Text>()
  for_each_change(before.reports, after.reports, (key, _, now) => {
    if now?.standing is some(:pending(_)) { reporters.add(key.1) }
  })

  reporters.all(id => is_weighed_or_in_backlog(after, id))
    and after.reporters.all_changes(
      before.reporters,
      (id, _, _) => is_weighed_or_in_backlog(after, id),
    )
    and after.unweighed.all_changes(before.unweighed, (id, _, turn) => {
      is_weighed_or_in_backlog(after, id) and is_prompt(turn, time)
    })
}

fn is_weighed_or_in_backlog(state: State, reporter: Str) -> Bool {
  if state.unweighed.has(reporter) { return true }
  pending = state.reports.all_by(it => it.pending_by_reporter).under(reporter).count()
  reliability = state.reporter(reporter).reliability()
  pending == state.reports.count_by(it => it.pending_by_reporter, (reporter, reliability))
}

// Work that's put off to some later time would be in the backlog, and yet not get done.
fn is_prompt(turn: Moment?, now: Moment) -> Bool { (turn else now) <= now + 1ms }
