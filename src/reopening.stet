// Putting a kept text back in the queue, when the reports that wait under it call for that.

import ./effects
import ./grouping
import ./invariants
import ./state { Case, State, WordingId }

// It takes this many people to reopen a text for reasons that a keep has answered.
const crowd = 5

// Call this once a report has started to wait under the wording's keep. `is_answered` is about its
// reason.
pub fn reopen_if_called_for(edit state: State, id: WordingId, is_answered: Bool) {
  claim is_answered
    or (effects.case_of(state, id) is some(case) and invariants.is_open(state, case))

  // No post is hidden or restored, and no report is judged.
  claim identical(state.posts, old state.posts) and identical(state.actions, old state.actions)
  claim identical(state.reports, old state.reports)
  claim identical(state.reporters, old state.reporters)

  claim effects.only_opens_cases(old state, state) and effects.same_decisions(old state, state)
  claim if invariants.cases_are_valid(old state) { invariants.cases_are_valid(state) }

  if state.is_queued(id) { return }
  if is_answered and state.waiting_reporters(id, limit: crowd).size < crowd { return }

  _ = grouping.open_second_look(edit state, Case { lead: id, is_reopened: true })
}
