// Claiming a case.

import error
import ./state { Case, CaseId, State }

const claim_duration = 15m

// Gives the moderator the most pressing case that they may take, if there is one. A moderator holds
// one case at a time, so asking again before their claim lapses renews it.
pub fn claim_next(edit state: State, moderator: Str, now: Moment) -> CaseId? {
  if state.cases.find(it => it.holder, moderator) is some((held, case)) {
    if case.is_reserved(now) {
      hold(edit state, held, moderator, now)
      return held
    }

    release(edit state, held, moderator)
  }

  id = try most_pressing(state, now)
  hold(edit state, id, moderator, now)
  id
}

fn most_pressing(state: State, now: Moment) -> CaseId? {
  for row in state.cases.all_by(it => it.queue) {
    if not row.value().is_reserved(now) { return row.key() }
  }

  none
}

fn hold(edit state: State, id: CaseId, moderator: Str, now: Moment) {
  var case = state.case(id)
  case.stage = :claimed(moderator, now + claim_duration)
  state.cases.put(id, case)
}

pub fn release(edit state: State, id: CaseId, moderator: Str) {
  var case = held_case(state, id, moderator)
  case.stage = :waiting
  state.cases.put(id, case)
}

// A lapsed claim is still good until someone else takes the case.
fn held_case(state: State, id: CaseId, moderator: Str) -> Case {
  case = error.found(state.cases.get(id))
  if not case.is_held_by(moderator) {
    fail error.conflict("You don't hold this case.", code: "not_held")
  }

  case
}
