// The rules that every change has to pass, whichever route or job made it. If one is broken,
// nothing is saved.

import server/saved_state { Tx }
import ./state { Case, State, Wording, WordingId }

pub fn check(before: State, after: State, edit tx: Tx) {
  // A new table won't compile until it's listed here.
  State { contents, wordings, cases, posts: _, reports, joinable: _ } = after

  tx.guard_rule("a text never changes", contents.all_old_rows(before.contents, _ => false))

  reports_stay = reports.all_changes(before.reports, (_, _, report) => report is not none)
  tx.guard_rule("no report is lost", reports_stay)
  tx.guard_rule("a wording's totals add up", wordings_add_up(before, after))
  tx.guard_rule("a case's totals add up", cases_add_up(before, after))

  claims_are_respected = cases.all_changes(before.cases, (_, was, now) => {
    now is some(case) and respects_claim(was, case, tx.user_id, tx.now)
  })

  tx.guard_rule("nobody takes or decides a case that someone else holds", claims_are_respected)

  verdicts_are_reviewed = wordings.all_changes(before.wordings, (id, was, now) => {
    now is some(wording) and has_only_reviewed_verdicts(before, after, id, was, wording)
  })

  tx.guard_rule("a verdict covers only a case's lead and confirmed variants", verdicts_are_reviewed)
}

fn respects_claim(was: Case?, case: Case, user: Str, now: Moment) -> Bool {
  earlier = was else return case.stage is :waiting
  if earlier.stage == case.stage { return true }
  if earlier.stage is :decided(_, _) { return false }
  match case.stage {
    :decided(decision, _) => decision.moderator == user and earlier.is_held_by(user)
    :waiting => earlier.is_held_by(user)
    :claimed(holder, _) =>
      holder == user and (earlier.is_held_by(user) or not earlier.is_reserved(now))
  }
}

// A wording's decisions stay as they were, unless this change decides its case and covers it.
fn has_only_reviewed_verdicts(
  before: State,
  after: State,
  id: WordingId,
  was: Wording?,
  wording: Wording,
) -> Bool {
  earlier = was else return wording.decisions.is_empty()
  if wording.decisions == earlier.decisions { return true }
  open = before.cases.get(earlier.case) else return false
  closed = after.cases.get(earlier.case) else return false
  :decided(decision, confirmed) = closed.stage else return false
  open.stage is :claimed(_, _)
    and (id == open.lead or confirmed.has(id))
    and wording.decisions == earlier.decisions + [decision]
}

fn wordings_add_up(before: State, after: State) -> Bool {
  weights_match = after.reports.totals_match(
    before.reports,
    key: report => report.wording,
    amount: report => report.weight(),
    totals: after.wordings,
    totals_before: before.wordings,
    total: wording => wording.weight,
  )

  weights_match
    and after.posts.totals_match(
      before.posts,
      key: post => post.wording,
      amount: post => post.views,
      totals: after.wordings,
      totals_before: before.wordings,
      total: wording => wording.views,
    )
}

fn cases_add_up(before: State, after: State) -> Bool {
  weights_match = after.wordings.totals_match(
    before.wordings,
    key: wording => wording.case,
    amount: wording => wording.weight,
    totals: after.cases,
    totals_before: before.cases,
    total: case => case.weight,
  )

  weights_match
    and after.wordings.totals_match(
      before.wordings,
      key: wording => wording.case,
      amount: wording => wording.views,
      totals: after.cases,
      totals_before: before.cases,
      total: case => case.views,
    )
}
