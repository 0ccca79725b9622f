// The rules that every change has to pass, whichever route or job made it. If one is broken,
// nothing is saved.

import server/saved_state { Tx }
import ./state { Action, Case, Post, Report, State, Wording, WordingId }

pub fn check(before: State, after: State, edit tx: Tx) {
  // A new table won't compile until it's listed here.
  State {
    contents,
    wordings,
    cases,
    posts,
    reports,
    actions,
    reporters: _,
    joinable: _,
    unspread: _,
    unweighed: _,
  } = after

  tx.guard_rule("a text never changes", contents.all_old_rows(before.contents, _ => false))

  reports_stay = reports.all_changes(before.reports, (_, _, report) => report is not none)
  tx.guard_rule("no report is lost", reports_stay)

  reports_follow_verdicts = reports.all_changes(before.reports, (_, _, now) => {
    now is some(report) and has_right_standing(after, report)
  })

  tx.guard_rule("a report is judged by the verdict on its text", reports_follow_verdicts)
  tx.guard_rule("a wording's totals add up", wordings_add_up(before, after))
  tx.guard_rule("a case's totals add up", cases_add_up(before, after))

  claims_are_respected = cases.all_changes(before.cases, (_, was, now) => {
    now is some(case) and respects_claim(was, case, tx.user_id, tx.now)
  })

  tx.guard_rule("nobody takes or decides a case that someone else holds", claims_are_respected)

  holders_are_fresh = cases.all_changes(before.cases, (_, was, now) => {
    now is some(case) and has_fresh_holder(before, was, case)
  })

  tx.guard_rule("no case goes to a moderator who has decided on its text", holders_are_fresh)

  verdicts_are_reviewed = wordings.all_changes(before.wordings, (id, was, now) => {
    now is some(wording) and has_only_reviewed_verdicts(before, after, id, was, wording)
  })

  tx.guard_rule("a verdict covers only a case's lead and confirmed variants", verdicts_are_reviewed)

  posts_follow_verdicts = posts.all_changes(before.posts, (_, was, now) => {
    now is some(post) and (not is_flipped(was, post) or matches_verdict(after, post))
  })

  tx.guard_rule("only the verdict on its text hides or restores a post", posts_follow_verdicts)

  forum_is_told = posts.all_changes(before.posts, (id, was, now) => {
    now is some(post) and (not is_flipped(was, post) or has_new_action(before, after, id, post))
  })

  tx.guard_rule("the forum is told of each post that's hidden or restored", forum_is_told)

  actions_are_true = actions.all_changes(before.actions, (number, was, now) => {
    was is none
      and before.actions.size() < number <= actions.size()
      and now is some(action)
      and after.posts.get(action.post)?.is_hidden == some(action.hides)
  })

  tx.guard_rule("actions are only added, in order, and agree with their posts", actions_are_true)
}

fn respects_claim(was: Case?, case: Case, user: Str, now: Moment) -> Bool {
  earlier = was else return case.stage is :waiting
  if earlier.stage == case.stage { return true }
  if earlier.stage is :decided(_, _) { return false }
  match case.stage {
    :decided(decision, _) => decision.moderator == user and earlier.is_held_by(user)
    :waiting => earlier.is_held_by(user)
    :claimed(holder, _) =>
      holder == user and (earlier.is_held_by(user) or not earlier.is_reserved(now))
  }
}

fn has_fresh_holder(before: State, was: Case?, case: Case) -> Bool {
  :claimed(holder, _) = case.stage else return true
  if was is some(earlier) and earlier.is_held_by(holder) and earlier.lead == case.lead {
    return true
  }

  lead = before.wordings.get(case.lead) else return false
  lead.decisions.all(decision => decision.moderator != holder)
}

// A wording's decisions stay as they were, unless this change decides its case and covers it.
fn has_only_reviewed_verdicts(
  before: State,
  after: State,
  id: WordingId,
  was: Wording?,
  wording: Wording,
) -> Bool {
  earlier = was else return wording.decisions.is_empty()
  if wording.decisions == earlier.decisions { return true }
  open = before.cases.get(earlier.case) else return false
  closed = after.cases.get(earlier.case) else return false
  :decided(decision, confirmed) = closed.stage else return false
  open.stage is :claimed(_, _)
    and (id == open.lead or confirmed.has(id))
    and wording.decisions == earlier.decisions + [decision]
}

// A post that the service hasn't heard of is visible.
fn is_flipped(was: Post?, post: Post) -> Bool { post.is_hidden != (was?.is_hidden else false) }

fn matches_verdict(state: State, post: Post) -> Bool {
  wording = state.wordings.get(post.wording) else return false
  latest = wording.decisions.last() else return false
  post.is_hidden == (latest.verdict is :remove)
}

fn has_right_standing(state: State, report: Report) -> Bool {
  wording = state.wordings.get(report.wording) else return false
  latest = wording.decisions.last() else return report.standing is :pending(_)
  report.standing == if latest.verdict is :remove { :upheld } else { :dismissed }
}

fn has_new_action(before: State, after: State, id: Str, post: Post) -> Bool {
  number = post.last_action else return false
  not before.actions.has(number)
    and after.actions.get(number) == some(Action { post: id, hides: post.is_hidden })
}

fn wordings_add_up(before: State, after: State) -> Bool {
  weights_match = after.reports.totals_match(
    before.reports,
    key: report => report.wording,
    amount: report => report.weight(),
    totals: after.wordings,
    totals_before: before.wordings,
    total: wording => wording.weight,
  )

  weights_match
    and after.posts.totals_match(
      before.posts,
      key: post => post.wording,
      amount: post => post.views,
      totals: after.wordings,
      totals_before: before.wordings,
      total: wording => wording.views,
    )
}

fn cases_add_up(before: State, after: State) -> Bool {
  weights_match = after.wordings.totals_match(
    before.wordings,
    key: wording => wording.case,
    amount: wording => wording.weight,
    totals: after.cases,
    totals_before: before.cases,
    total: case => case.weight,
  )

  weights_match
    and after.wordings.totals_match(
      before.wordings,
      key: wording => wording.case,
      amount: wording => wording.views,
      totals: after.cases,
      totals_before: before.cases,
      total: case => case.views,
    )
}
