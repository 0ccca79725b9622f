// Which reasons a keep answers, and when a kept text goes back in the queue.

part of rules

pub fn enforce_reopening_rules(before: State, after: State, edit tx: Tx) {
  tx.guard_rule(
    "a keep answers its text's reasons, for good, and nothing else does",
    only_keeps_answer(before, after),
  )

  tx.guard_rule(
    "a kept text is in the queue once a new reason or five people call for it",
    calls_are_heard(before, after),
  )

  tx.guard_rule(
    "a text is reopened alone, and only when a new report calls for it",
    reopening_is_called_for(before, after),
  )
}

fn only_keeps_answer(before: State, after: State) -> Bool {
  after.wordings.all_changes(before.wordings, (id, was, now) => {
    (was?.answered == now?.answered and was?.decisions.size == now?.decisions.size)
      or has_right_answer(before, after, id)
  })
    and after.reports.all_changes(before.reports, (_, was, now) => {
      if is_filed_alike(was, now) { return true }
      (was is not some(earlier) or has_right_answer(before, after, earlier.wording))
        and (now is not some(report) or has_right_answer(before, after, report.wording))
    })
}

fn has_right_answer(before: State, after: State, id: WordingId) -> Bool {
  wording = after.wordings.get(id) else return false
  is_newly_kept = wording.decisions.last()?.verdict is some(:keep)
    and wording.decisions.size > (before.wordings.get(id)?.decisions.size else 0)
  newly_answered = if is_newly_kept { gravest(before, id) } else { 0 }
  answered(after, id) == max(answered(before, id), newly_answered)
}

// From then on, `nothing_is_stranded` keeps the text there until it's decided.
fn calls_are_heard(before: State, after: State) -> Bool {
  called_for(before, after).all(id => is_in_open_case(after, id))
}

fn reopening_is_called_for(before: State, after: State) -> Bool {
  after.cases.all_changes(before.cases, (_, was, now) => {
    case = now else return false
    if was is some(earlier) { return case.is_reopened == earlier.is_reopened }
    not case.is_reopened or (case.appeal is none and called_for(before, after).has(case.lead))
  })
    and after.wordings.all_changes(before.wordings, (id, was, now) => {
      wording = now else return false
      if was?.case == some(wording.case) { return true }
      after.cases.get(wording.case) is some(case) and (case.lead == id or not case.is_reopened)
    })
}

// The kept wordings that this change gives a new waiting report, with an unanswered reason or as
// one of five people's.
fn called_for(before: State, after: State) -> List<WordingId> {
  var called = List<WordingId>()
  for_each_change(before.reports, after.reports, (_, was, now) => {
    report = now else return
    id = report.wording
    if not is_filed_alike(was, now) and report.skipped_verdicts > 0 {
      is_answered = report.reason.severity <= answered(before, id)
      if not is_answered or after.waiting_reporters(id, limit: 5).size == 5 { called.push(id) }
    }
  })

  called
}
