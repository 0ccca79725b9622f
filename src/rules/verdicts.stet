// Which texts a verdict may cover, and who may give it.

part of rules

pub fn enforce_verdict_rules(before: State, after: State, edit tx: Tx) {
  are_reviewed = tx.keeps_rule(
    "a verdict covers only a case's lead and confirmed variants",
    verdicts_are_reviewed(before, after),
  )
  proved require are_reviewed

  is_first_time = nobody_decides_twice(before, after)
  tx.guard_rule("no moderator decides on a text twice", is_first_time)

  // This relies on what earlier changes left in the rows that this one doesn't read.
  if not tx.skips_proof {
    proved require if invariants.cases_are_valid(before) { is_first_time }
  }
}

fn verdicts_are_reviewed(before: State, after: State) -> Bool {
  after.wordings.all_changes(before.wordings, (id, was, now) => {
    now is some(wording) and has_only_reviewed_verdicts(before, after, id, was, wording)
  })
}

// A wording's decisions stay as they were, unless this change decides a case that covers it.
fn has_only_reviewed_verdicts(
  before: State,
  after: State,
  id: WordingId,
  was: Wording?,
  wording: Wording,
) -> Bool {
  earlier = was else return wording.decisions.is_empty()
  if wording.decisions == earlier.decisions { return true }
  latest = wording.decisions.last() else return false
  open = before.cases.get(latest.case) else return false
  closed = after.cases.get(latest.case) else return false
  :decided(decision, confirmed) = closed.stage else return false
  open.stage is :claimed(_, _)
    and (id == open.lead or (confirmed.has(id) and earlier.case == latest.case))
    and wording.decisions == earlier.decisions + [decision]
}

// This is the harm that `holders_are_fresh` is there to stop, however the text got into the case.
fn nobody_decides_twice(before: State, after: State) -> Bool {
  after.wordings.all_changes(before.wordings, (_, was, now) => {
    now is some(wording) and has_no_repeated_moderator(was, wording)
  })
}

fn has_no_repeated_moderator(was: Wording?, wording: Wording) -> Bool {
  earlier = was else return true
  if wording.decisions == earlier.decisions { return true }
  latest = wording.decisions.last() else return false
  earlier.decisions.all(decision => decision.moderator != latest.moderator)
}
