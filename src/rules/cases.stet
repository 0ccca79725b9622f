// What a case has in it, and that no text drops out of the queue.

part of rules

pub fn enforce_case_rules(before: State, after: State, edit tx: Tx) {
  never_change = tx.keeps_rule("a text never changes", texts_stay(before, after))
  proved require never_change

  tx.guard_rule(
    "a text stays in an open case until it's decided",
    nothing_is_stranded(before, after),
  )

  tx.guard_rule("a case's texts fit in a reply", cases_stay_readable(before, after))
}

fn texts_stay(before: State, after: State) -> Bool {
  after.contents.all_old_rows(before.contents, _ => false)
}

fn nothing_is_stranded(before: State, after: State) -> Bool {
  wordings_are_queued = after.wordings.all_changes(before.wordings, (id, was, now) => {
    now is some(wording)
      and is_queued_or_decided(after, wording)
      and keeps_lead(after, id, was, wording)
  })

  wordings_are_queued and after.cases.all_changes(before.cases, (id, was, now) => {
    now is some(case) and strands_nothing(after, id, was, case)
  })
}

fn is_queued_or_decided(state: State, wording: Wording) -> Bool {
  case = state.cases.get(wording.case) else return false
  case.stage is not :decided(_, _) or not wording.decisions.is_empty()
}

// An open case's lead can't be moved out of it. That's what keeps an appealed text in its appeal.
fn keeps_lead(after: State, id: WordingId, was: Wording?, wording: Wording) -> Bool {
  earlier = was else return true
  if earlier.case == wording.case { return true }
  left = after.cases.get(earlier.case) else return false
  left.stage is :decided(_, _) or left.lead != id
}

fn strands_nothing(after: State, id: CaseId, was: Case?, case: Case) -> Bool {
  if was is some(earlier) {
    if earlier.lead != case.lead { return false }
    if earlier.stage == case.stage { return true }
  }

  lead = after.wordings.get(case.lead) else return false
  :decided(decision, _) = case.stage else return lead.case == id
  lead.decisions.last() == some(decision)
    and after.wordings
      .all_with_key(it => it.case, id)
      .values()
      .all(wording => { not wording.decisions.is_empty() })
}

// A case that gains a wording has to be within the limit. One that was saved before there was a
// limit may be over it, and so may a new case that's made only of that one's wordings.
fn cases_stay_readable(before: State, after: State) -> Bool {
  var grown = Set<CaseId>()
  for_each_change(before.wordings, after.wordings, (_, was, now) => {
    if now is some(wording) and was?.case != some(wording.case) { grown.add(wording.case) }
  })

  grown.all(id => {
    wordings = after.wordings.all_with_key(it => it.case, id).keys()
    origins = Set.of(wordings.map(wording => before.wordings.get(wording)?.case))
    (origins.size == 1 and not origins.has(none))
      or wordings.sum(wording => after.content(wording).text.size) <= max_case_bytes
  })
}
