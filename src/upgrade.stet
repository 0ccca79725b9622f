// Bringing an older build's data up to date, as the server starts.

import error
import server/rules
import ./similarity { Sketch }
import ./spreading { batch_rows }
import ./state { CaseId, State, database }

// `Content.upgrade` makes an older build's sketches again, but `joinable` has copies of them. Call
// this before any report is taken. If it's cut short, the next start finishes it.
pub fn refresh_sketches() {
  stale = cases_with_stale_sketches(database.state())
  if stale.is_empty() { return }

  // Moderators can still work once memory is full, so that mustn't keep the server from starting.
  save_sketches(stale) catch error.Error { status: 507, .. } {
    Log.line("no room to finish the upgrade, so saved cases may miss variants until a restart")
  }
}

fn cases_with_stale_sketches(state: State) -> List<CaseId> {
  var stale = List<CaseId>()
  for row in state.joinable.all() {
    if row.value() != lead_sketch(state, row.key()) { stale.push(row.key()) }
  }

  stale
}

fn save_sketches(cases: [CaseId]) {
  for batch in cases.chunks(batch_rows) {
    database.change(rules.no_caller(), (state, _) => {
      for case in batch {
        sketch = lead_sketch(state, case)
        _ = state.joinable.update(case, row => { row = sketch })
      }
    })
  }

  // This rewrites the store, so that later starts don't have to sketch every text again.
  database.erase_removed_data()
}

fn lead_sketch(state: State, case: CaseId) -> Sketch { state.content(state.case(case).lead).sketch }
