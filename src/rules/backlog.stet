// That the work which a change leaves undone is in the backlog, for a job to finish.

part of rules

pub fn enforce_backlog_rules(before: State, after: State, edit tx: Tx) {
  tx.guard_rule(
    "what a verdict hasn't reached is in the backlog",
    verdicts_are_spread(before, after, tx.now),
  )

  tx.guard_rule(
    "a pending report has its reporter's reliability, or is in the backlog",
    reports_are_weighed(before, after, tx.now),
  )
}

// A report that's saved has to match its verdict already, by `reports_follow_verdicts`.
fn verdicts_are_spread(before: State, after: State, time: Moment) -> Bool {
  after.posts.all_changes(before.posts, (_, _, now) => {
    now is some(post) and is_spread_or_in_backlog(after, post.wording)
  })
    and after.wordings.all_changes(
      before.wordings,
      (id, _, _) => is_spread_or_in_backlog(after, id),
    )
    and after.unspread.all_changes(before.unspread, (id, _, turn) => {
      is_spread_or_in_backlog(after, id) and is_prompt(turn, time)
    })
}

fn is_spread_or_in_backlog(state: State, id: WordingId) -> Bool {
  if state.unspread.has(id) { return true }
  wording = state.wordings.get(id) else return false
  latest = wording.decisions.last() else return true
  for skipped in 0..wording.decisions.size {
    trigger: Trigger = (id, latest.verdict is :remove, skipped)
    if state.reports.count_by(it => it.changed_by, trigger) > 0 { return false }
    if state.posts.count_by(it => it.changed_by, trigger) > 0 { return false }
  }

  true
}

fn reports_are_weighed(before: State, after: State, time: Moment) -> Bool {
  // A batch may weigh hundreds of one person's reports, and one look covers them all.
  var reporters = Set<Text>()
  for_each_change(before.reports, after.reports, (key, _, now) => {
    if now?.standing is some(:pending(_)) { reporters.add(key.1) }
  })

  reporters.all(id => is_weighed_or_in_backlog(after, id))
    and after.reporters.all_changes(
      before.reporters,
      (id, _, _) => is_weighed_or_in_backlog(after, id),
    )
    and after.unweighed.all_changes(before.unweighed, (id, _, turn) => {
      is_weighed_or_in_backlog(after, id) and is_prompt(turn, time)
    })
}

fn is_weighed_or_in_backlog(state: State, reporter: Str) -> Bool {
  if state.unweighed.has(reporter) { return true }
  pending = state.reports.all_by(it => it.pending_by_reporter).under(reporter).count()
  reliability = state.reporter(reporter).reliability()
  pending == state.reports.count_by(it => it.pending_by_reporter, (reporter, reliability))
}

// Work that's put off to some later time would be in the backlog, and yet not get done.
fn is_prompt(turn: Moment?, now: Moment) -> Bool { (turn else now) <= now + 1ms }
