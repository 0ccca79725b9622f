// That each stored total matches the rows that it adds up.

part of rules

pub fn enforce_total_rules(before: State, after: State, edit tx: Tx) {
  tx.guard_rule("a wording's totals add up", wordings_add_up(before, after))

  tx.guard_rule("a case's totals add up", cases_add_up(before, after))

  tx.guard_rule(
    "a case on a decided text has the weight of its waiting reports",
    waiting_weights_add_up(before, after),
  )

  tx.guard_rule(
    "a reporter's record counts each of their reports once",
    records_add_up(before, after),
  )
}

fn wordings_add_up(before: State, after: State) -> Bool {
  weights_match = after.reports.totals_match(
    before.reports,
    key: report => report.wording,
    amount: report => report.weight(),
    totals: after.wordings,
    totals_before: before.wordings,
    total: wording => wording.weight,
  )

  weights_match
    and after.posts.totals_match(
      before.posts,
      key: post => post.wording,
      amount: post => post.views,
      totals: after.wordings,
      totals_before: before.wordings,
      total: wording => wording.views,
    )
}

fn cases_add_up(before: State, after: State) -> Bool {
  weights_match = after.wordings.totals_match(
    before.wordings,
    key: wording => wording.case,
    amount: wording => wording.weight,
    totals: after.cases,
    totals_before: before.cases,
    total: case => case.weight,
  )

  weights_match
    and after.wordings.totals_match(
      before.wordings,
      key: wording => wording.case,
      amount: wording => wording.views,
      totals: after.cases,
      totals_before: before.cases,
      total: case => case.views,
    )
}

// A report that changes its weight changes its case's too, so it's enough to look at the cases.
fn waiting_weights_add_up(before: State, after: State) -> Bool {
  after.cases.all_changes(before.cases, (_, _, now) => {
    case = now else return false
    lead = after.wordings.get(case.lead) else return false
    is_second_look = case.stage is not :decided(_, _) and not lead.decisions.is_empty()
    case.waiting_weight == if is_second_look { after.waiting_weight(case.lead) } else { 0 }
  })
}

// `totals_match` can't do this, since a report's reporter is in its key.
fn records_add_up(before: State, after: State) -> Bool {
  var drifts = Map<Text, Drift>()
  for_each_change(before.reports, after.reports, (key, was, now) => {
    edit drift = drifts.get_or_insert(key.1, Drift {})
    drift.add(was?.standing, -1)
    drift.add(now?.standing, 1)
  })

  for_each_change(before.reporters, after.reporters, (id, was, now) => {
    edit drift = drifts.get_or_insert(id, Drift {})
    drift.add(:upheld, (was?.upheld else 0) - (now?.upheld else 0))
    drift.add(:dismissed, (was?.dismissed else 0) - (now?.dismissed else 0))
  })

  drifts.all((_, drift) => drift == Drift {})
}

// How far a reporter's reports have moved from their counts in one change.
data Drift { upheld: Int = 0, dismissed: Int = 0 }

fn Drift.add(edit self, standing: Standing?, amount: Int) {
  if standing is some(:upheld) { @upheld += amount }
  if standing is some(:dismissed) { @dismissed += amount }
}
