// What it takes to use data that an older build saved. Two things in that may be out of date:
// - Its sketches, which are made again as the server starts.
// - Its keeps, if it's from before texts could be reopened. Those don't say which reasons they
//   answered, so that's worked out from their reports, and written down before those change.

import error
import server/rules
import ./effects
import ./similarity { Sketch }
import ./spreading { batch_rows }
import ./state { CaseId, ReportKey, State, Wording, WordingId, database }

// `Content.upgrade` makes an older build's sketches again, but `joinable` has copies of them. Call
// this before any report is taken. If it's cut short, the next start finishes it.
pub fn refresh_sketches() {
  stale = cases_with_stale_sketches(database.state())
  if stale.is_empty() { return }

  // Moderators can still work once memory is full, so that mustn't keep the server from starting.
  save_sketches(stale) catch error.Error { status: 507, .. } {
    Log.line("no room to finish the upgrade, so saved cases may miss variants until a restart")
  }
}

fn cases_with_stale_sketches(state: State) -> List<CaseId> {
  var stale = List<CaseId>()
  for row in state.joinable.all() {
    if row.value() != lead_sketch(state, row.key()) { stale.push(row.key()) }
  }

  stale
}

fn save_sketches(cases: [CaseId]) {
  for batch in cases.chunks(batch_rows) {
    database.change(rules.no_caller(), (state, _) => {
      for case in batch {
        sketch = lead_sketch(state, case)
        _ = state.joinable.update(case, row => { row = sketch })
      }
    })
  }

  // This rewrites the store, so that later starts don't have to sketch every text again.
  database.erase_removed_data()
}

fn lead_sketch(state: State, case: CaseId) -> Sketch { state.content(state.case(case).lead).sketch }

// Whether it was kept, and yet nothing says what that answered.
pub fn has_old_keep(wording: Wording) -> Bool {
  wording.answered is none and wording.decisions.any(decision => decision.verdict is :keep)
}

// Such a keep answers every report that was saved with it.
pub fn answered_by_old_keep(state: State, id: WordingId) -> Int { state.highest_severity(id) }

// Call this before a report is filed under the wording. That changes its reports, and those of the
// wording that the report leaves.
pub fn settle_old_keeps(edit state: State, key: ReportKey, id: WordingId) {
  claim effects.same_reviews(old state, state) and effects.same_answers(old state, state)
  claim state.wordings.row(id) is some(settled) and not has_old_keep(settled)

  if state.reports.get(key) is some(earlier) { settle_old_keep(edit state, earlier.wording) }
  settle_old_keep(edit state, id)
}

fn settle_old_keep(edit state: State, id: WordingId) {
  claim effects.same_reviews(old state, state) and effects.same_answers(old state, state)
  claim state.wordings.row(id) is some(settled) and not has_old_keep(settled)

  var wording = state.wording(id)
  if has_old_keep(wording) {
    wording.answered = answered_by_old_keep(state, id)
    state.wordings.put(id, wording)
  }
}
