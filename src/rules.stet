// The rules that every change has to pass, whichever route or job made it. If one is broken,
// nothing is saved.

import server/saved_state { Tx }
import ./state { State }

pub fn check(before: State, after: State, edit tx: Tx) {
  // A new table won't compile until it's listed here.
  State { contents, wordings: _, cases: _, posts: _, reports, joinable: _ } = after

  tx.guard_rule("a text never changes", contents.all_old_rows(before.contents, _ => false))

  reports_stay = reports.all_changes(before.reports, (_, _, report) => report is not none)
  tx.guard_rule("no report is lost", reports_stay)
  tx.guard_rule("a wording's totals add up", wordings_add_up(before, after))
  tx.guard_rule("a case's totals add up", cases_add_up(before, after))
}

fn wordings_add_up(before: State, after: State) -> Bool {
  weights_match = after.reports.totals_match(
    before.reports,
    key: report => report.wording,
    amount: report => report.weight(),
    totals: after.wordings,
    totals_before: before.wordings,
    total: wording => wording.weight,
  )

  weights_match
    and after.posts.totals_match(
      before.posts,
      key: post => post.wording,
      amount: post => post.views,
      totals: after.wordings,
      totals_before: before.wordings,
      total: wording => wording.views,
    )
}

fn cases_add_up(before: State, after: State) -> Bool {
  weights_match = after.wordings.totals_match(
    before.wordings,
    key: wording => wording.case,
    amount: wording => wording.weight,
    totals: after.cases,
    totals_before: before.cases,
    total: case => case.weight,
  )

  weights_match
    and after.wordings.totals_match(
      before.wordings,
      key: wording => wording.case,
      amount: wording => wording.views,
      totals: after.cases,
      totals_before: before.cases,
      total: case => case.views,
    )
}
