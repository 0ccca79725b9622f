// Putting a kept text back in the queue, when the reports that wait under it call for that.

import ./ranking { Reason }
import ./state { Case, State, WordingId }
import ./totals

// It takes this many people to reopen a text for reasons that a keep has answered.
const crowd = 5

// Call this once a report with this reason has started to wait under the wording's keep.
pub fn reopen_if_called_for(edit state: State, id: WordingId, reason: Reason) {
  if state.case(state.wording(id).case).stage is not :decided(_, _) { return }
  is_answered = reason.severity <= state.answered_severity(id)
  if is_answered and state.waiting_reporters(id, limit: crowd).size < crowd { return }

  // It's left out of `joinable`, so the verdict covers only identical copies.
  case = state.cases.size() + 1
  state.cases.insert(case, Case { lead: id, is_reopened: true })
  totals.move_wording(edit state, id, case)
}
