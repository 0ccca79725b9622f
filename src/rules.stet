// The rules that `State.rules` holds every change to. Each part lists the rules on one subject, and
// then their tests in the same order. Those with `keeps_rule` are also proved never to be broken.
// This file has what the parts share.
//
// A test compares the state before a change with the state after it. Don't merge one with the code
// that it checks, however alike they look, since one slip would then change both.

part rules/claims
part rules/verdicts
part rules/reports
part rules/posts
part rules/cases
part rules/reopening
part rules/totals
part rules/backlog

import server/saved_state { Tx }
import server/store { InMemory, Indexes, SavedKey, Table }
import ./access
import ./invariants
import ./ranking { Reason }
import ./state {
  Action, Case, CaseId, Post, Report, Standing, State, Trigger, Wording, WordingId, max_case_bytes,
}

// A table has only `all_changes`, so these two are made from that. Each passes on the key of a row
// that has changed, the row as it was, and the row as it is now.
inline fn for_each_change<K: SavedKey, V: Copy + Owned + Equal, By: Indexes<K, V>>(
  before: Table<K, V, InMemory, By>,
  after: Table<K, V, InMemory, By>,
  visit: fn(K, V?, V?),
) {
  _ = after.all_changes(before, (key, was, now) => {
    visit(key, was, now)
    true
  })
}

inline fn any_change<K: SavedKey, V: Copy + Owned + Equal, By: Indexes<K, V>>(
  before: Table<K, V, InMemory, By>,
  after: Table<K, V, InMemory, By>,
  matches: fn(K, V?, V?) -> Bool,
) -> Bool {
  not after.all_changes(before, (key, was, now) => not matches(key, was, now))
}

// Whether the report has the text and the reason that it had. Otherwise this change has filed it.
fn is_filed_alike(was: Report?, now: Report?) -> Bool {
  was?.wording == now?.wording and was?.reason == now?.reason
}

fn is_in_open_case(state: State, id: WordingId) -> Bool {
  wording = state.wordings.get(id) else return false
  state.cases.get(wording.case) is some(case) and case.stage is not :decided(_, _)
}

// These two read the rows themselves, so that a slip in State's methods can't weaken the rules too.
fn answered(state: State, id: WordingId) -> Int {
  wording = state.wordings.get(id) else return 0
  if wording.decisions.all(decision => decision.verdict is :remove) {
    wording.answered else 0
  } else {
    wording.answered else gravest(state, id)
  }
}

fn gravest(state: State, id: WordingId) -> Int {
  given =
    Reason.all.filter(reason => state.reports.count_by(it => it.reason, (id, reason.name)) > 0)
  given.map(reason => reason.severity).max() else 0
}
