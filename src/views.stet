// What callers are shown. These types are apart from the stored ones, so that a new stored field
// isn't sent by accident.

import error
import json { Json }
import ./ranking { Reason }
import ./state { Case, CaseId, Decision, State, Verdict, WordingId }

pub data PostView {
  id: Text,
  revision: Int,
  wording: WordingId,
  case: CaseId,
  verdict: Verdict?,
  is_under_appeal: Bool,
  is_reopened: Bool,
  is_final: Bool,
  is_hidden: Bool,
  views: Int,
  reports: Int,
}

pub PostView is Json { writes_null = true }

pub fn post(state: State, id: Str) -> PostView {
  found = error.found(state.posts.get(id))
  judged = state.wording(found.wording)
  queued_as = state.queued_as(found.wording)
  PostView {
    id,
    revision: found.revision,
    wording: found.wording,
    case: judged.case,
    verdict: judged.verdict(),
    is_under_appeal: queued_as is some(:appeal),
    is_reopened: queued_as is some(:reopened),
    is_final: judged.is_final(),
    is_hidden: found.is_hidden,
    views: found.views,
    reports: state.reports.count_under(id),
  }
}

pub data ReporterView is Json { id: Text, reliability: Int, upheld: Int, dismissed: Int }

pub fn reporter(state: State, id: Str) -> ReporterView {
  found = error.found(state.reporters.get(id))
  ReporterView {
    id,
    reliability: found.reliability(),
    upheld: found.upheld,
    dismissed: found.dismissed,
  }
}

pub type ActionKind = hide | restore
pub data ActionView { number: Int, post: Text, action: ActionKind }

// `next` is the `after` to ask with next time.
pub data ActionsView is Json { actions: List<ActionView>, next: Int, has_more: Bool }

pub fn actions(state: State, after: Int, limit: Int) -> ActionsView {
  // This can happen once a backup is restored. An empty list would let the forum miss new actions.
  if after > state.actions.size() {
    fail error.conflict("No action has that number yet.", code: "cursor_ahead")
  }

  listed = state.actions.all().after(after).limit(limit).to_list().map(((number, action)) => {
    ActionView { number, post: action.post, action: if action.hides { :hide } else { :restore } }
  })

  next = after + listed.size
  ActionsView { actions: listed, next, has_more: next < state.actions.size() }
}

// `reports` has the count for each reason that was given, and `waiting` counts just those that no
// verdict has judged. Moderators aren't told who reported.
pub data WordingView {
  id: WordingId,
  text: Text,
  posts: Int,
  views: Int,
  reports: Map<Text, Int>,
  waiting: Map<Text, Int>,
  decisions: List<DecisionView>,
}

pub data DecisionView { case: CaseId, verdict: Verdict, moderator: Text, at: Moment }

fn decision(made: Decision) -> DecisionView {
  DecisionView { case: made.case, verdict: made.verdict, moderator: made.moderator, at: made.at }
}

// These two are all that a moderator's views read of the reports.
pub fn report_count(state: State, id: WordingId, reason: Reason) -> Int {
  state.reports.count_by(it => it.reason, (id, reason.name))
}

pub fn waiting_count(state: State, id: WordingId, reason: Reason) -> Int {
  found = state.wording(id)
  if found.verdict() is none { return report_count(state, id, reason) }
  wait = found.wait_for_next_verdict()
  state.reports.count_by(it => it.waiting_by_reason, (id, wait, reason.name))
}

fn given_reasons(counts: [Int]) -> Map<Text, Int> {
  var given = Map<Text, Int>()
  for at, reason in Reason.all {
    if counts[at] > 0 { given[reason.name] = counts[at] }
  }

  given
}

pub fn wording(state: State, id: WordingId) -> WordingView {
  reports = given_reasons(Reason.all.map(reason => report_count(state, id, reason)))
  waiting = given_reasons(Reason.all.map(reason => waiting_count(state, id, reason)))
  WordingView {
    id,
    text: state.content(id).text,
    posts: state.posts.all_by(it => it.changed_by).under(id).count(),
    views: state.wording(id).views,
    reports,
    waiting,
    decisions: state.wording(id).decisions.map(made => decision(made)),
  }
}

// It has lapsed if `until` is past.
pub data ClaimView { moderator: Text, until: Moment }

fn claim_on(found: Case) -> ClaimView? {
  :claimed(moderator, until) = found.stage else return none
  ClaimView { moderator, until }
}

pub data AppealView { post: Text, statement: Text }

pub data CaseView {
  id: CaseId,
  appeal: AppealView?,
  is_reopened: Bool,
  claimed: ClaimView?,
  decision: DecisionView?,
  priority: Int,
  views: Int,
  lead: WordingView,
  variants: List<WordingView>,
}

pub CaseView is Json { writes_null = true }

pub fn case(state: State, id: CaseId) -> CaseView {
  found = error.found(state.cases.get(id))
  variants = if found.stage is :decided(_, confirmed) { copy confirmed } else { state.variants(id) }
  CaseView {
    id,
    appeal: found.appeal.map(appeal => AppealView {
      post: appeal.post,
      statement: appeal.statement,
    }),
    is_reopened: found.kind() is :reopened,
    claimed: claim_on(found),
    decision: if found.stage is :decided(made, _) { decision(made) } else { none },
    priority: found.priority(),
    views: found.views,
    lead: wording(state, found.lead),
    variants: variants.map(variant => wording(state, variant)),
  }
}

const excerpt_bytes = 200

pub data QueueEntry {
  id: CaseId,
  is_appeal: Bool,
  is_reopened: Bool,
  claimed: ClaimView?,
  priority: Int,
  views: Int,
  excerpt: Text,
}

pub QueueEntry is Json { writes_null = true }

pub data QueueView { cases: List<QueueEntry>, next: Text? }
pub QueueView is Json { writes_null = true }

pub fn queue(state: State, cursor: Str, limit: Int) -> QueueView {
  page = state.cases.all_by(it => it.queue).page(cursor, limit, (id, found) => QueueEntry {
    id,
    is_appeal: found.kind() is :appeal,
    is_reopened: found.kind() is :reopened,
    claimed: claim_on(found),
    priority: found.priority(),
    views: found.views,
    excerpt: state.content(found.lead).text.first_bytes(excerpt_bytes),
  })

  QueueView { cases: page.items, next: page.next }
}
