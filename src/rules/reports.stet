// How a report is filed, and when a verdict judges it.

part of rules

pub fn enforce_report_rules(before: State, after: State, edit tx: Tx) {
  none_is_lost = tx.keeps_rule("no report is lost", reports_stay(before, after))
  proved require none_is_lost

  tx.guard_rule(
    "a report is judged by the verdict on its text",
    reports_follow_verdicts(before, after),
  )

  tx.guard_rule(
    "a report that comes after a keep waits, unless that's final and has answered its reason",
    new_reports_wait(before, after),
  )

  tx.guard_rule(
    "a report of a kept text doesn't change to a reason that's answered",
    keeps_settle_repeats(before, after),
  )

  only_the_forum_files = tx.keeps_rule(
    "only the forum says which text a post has, or what was reported",
    access.is_by_forum(tx) or nothing_is_filed(before, after),
  )
  proved require only_the_forum_files

  is_edit_or_graver = tx.keeps_rule(
    "a report changes only to follow an edit of its post, or to a graver reason",
    reports_follow_edits_or_get_graver(before, after),
  )
  proved require is_edit_or_graver
}

fn reports_stay(before: State, after: State) -> Bool {
  after.reports.all_changes(before.reports, (_, _, report) => report is not none)
}

fn reports_follow_verdicts(before: State, after: State) -> Bool {
  after.reports.all_changes(before.reports, (_, _, now) => {
    now is some(report) and has_right_standing(after, report)
  })
}

fn has_right_standing(state: State, report: Report) -> Bool {
  wording = state.wordings.get(report.wording) else return false
  latest = wording.decisions.last() else return report.standing is :pending(_)
  if report.skipped_verdicts >= wording.decisions.size { return report.standing is :pending(_) }
  report.standing == if latest.verdict is :remove { :upheld } else { :dismissed }
}

// Which verdicts a report skips is settled when it's filed, so the next one always judges it.
fn new_reports_wait(before: State, after: State) -> Bool {
  after.reports.all_changes(before.reports, (_, was, now) => {
    report = now else return false
    if was is some(earlier) and is_filed_alike(was, now) {
      report.skipped_verdicts == earlier.skipped_verdicts
    } else {
      report.skipped_verdicts == verdicts_to_skip(before, report)
    }
  })
}

fn verdicts_to_skip(before: State, report: Report) -> Int {
  wording = before.wordings.get(report.wording) else return 0
  if wording.decisions.last()?.verdict is not some(:keep) { return 0 }
  is_final = wording.decisions is [.., upheld, _] and upheld.verdict is :keep
  is_answered = report.reason.severity <= answered(before, report.wording)
  if is_final and is_answered { 0 } else { wording.decisions.size }
}

// Otherwise a repeat could undo its report's dismissal, with no moderator to look again.
fn keeps_settle_repeats(before: State, after: State) -> Bool {
  after.reports.all_changes(before.reports, (_, was, now) => {
    report = now else return false
    if was?.wording != now?.wording or was?.reason == now?.reason { return true }
    before.wordings.get(report.wording)?.decisions.last()?.verdict is not some(:keep)
      or report.reason.severity > answered(before, report.wording)
  })
}

fn nothing_is_filed(before: State, after: State) -> Bool {
  after.posts.all_changes(before.posts, (_, was, now) => {
    was?.wording == now?.wording and was?.revision == now?.revision
  }) and after.reports.all_changes(before.reports, (_, was, now) => is_filed_alike(was, now))
}

// A report is filed under its post's wording, and its reason only gets graver while it's there.
fn reports_follow_edits_or_get_graver(before: State, after: State) -> Bool {
  after.reports.all_changes(before.reports, (key, was, now) => {
    if is_filed_alike(was, now) { return true }
    after.posts.get(key.0)?.wording == now?.wording
      and (was?.wording != now?.wording
        or (was?.reason.severity else 0) < (now?.reason.severity else 0))
  })
}
