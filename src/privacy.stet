// Proves that what a moderator is shown doesn't say who reported. Nothing calls this code.

import error
import ./ranking { Reason }
import ./state { CaseId, Reporter, State }
import ./views { CaseView, QueueView }

// Each view that a moderator's route replies with. Add a case for each new one.
pub type View = queue(cursor: Text, limit: Int) | case(id: CaseId)

type Outcome = queue(QueueView) | case(CaseView) | refused(error.Error)

fn outcome_of(state: State, view: View) -> Outcome {
  match view {
    :queue(cursor, limit) => :queue(views.queue(state, cursor, limit))
    :case(id) => :case(views.case(state, id) catch e { return :refused(e) })
  }
}

// A view is the same if a report had come from someone else, at the same weight.
pub fn a_reports_author_changes_no_view(
  edit state: State,
  view: View,
  post: Str,
  author: Str,
  other: Str,
) -> ProofOnly<Bool> fails nothing {
  claim result

  report = state.reports.get((post, author)) else return proof_only(true)
  if state.reports.has((post, other)) { return proof_only(true) }

  before = outcome_of(state, view)
  spec was = state
  state.reports.remove((post, author))
  state.reports.put((post, other), report)
  prove every id: Int {
    every reason: Reason {
      views.report_count(state, id, reason) == views.report_count(was, id, reason)
    }
  }

  prove every id: Int {
    every reason: Reason {
      if views.waiting_count(state, id, reason) returns now
          and views.waiting_count(was, id, reason) returns earlier {
        now == earlier
      }
    }
  }

  prove every id: Int {
    if views.wording(state, id) returns now and views.wording(was, id) returns earlier {
      identical(now, earlier)
    }
  }

  after = outcome_of(state, view)
  proof_only(identical(before, after))
}

// It's also the same whoever has a record or is in the backlog, and whatever that record is.
pub fn a_reporters_record_changes_no_view(
  edit state: State,
  view: View,
  reporter: Str,
  record: Reporter?,
  turn: Moment?,
) -> ProofOnly<Bool> fails nothing {
  claim result

  before = outcome_of(state, view)
  if record is some(row) {
    state.reporters.put(reporter, row)
  } else {
    state.reporters.remove(reporter)
  }

  if turn is some(time) {
    state.unweighed.put(reporter, time)
  } else {
    state.unweighed.remove(reporter)
  }

  after = outcome_of(state, view)
  proof_only(identical(before, after))
}
