// Claiming a case, handing it over, deciding it, and appealing the verdict.

import error
import json { Json }
import ./effects
import ./grouping
import ./invariants
import ./spreading { Batch }
import ./state { Appeal, Case, CaseId, Decision, State, Verdict, WordingId }

const claim_duration = 15m

// Gives the moderator the most pressing case that they may take, if there is one. A moderator holds
// one case at a time, so asking again before their claim lapses renews it.
pub fn claim_next(edit state: State, moderator: Str, now: Moment) -> CaseId? {
  claim succeeds
  claim if succeeds and result is some(id) {
    effects.stage_of(state, id) is some(:claimed(holder, until))
      and holder == moderator
      and until == now + 15m
  }

  // They get none only if there's none that they may take.
  claim if succeeds and result is none {
    every id: Int { not is_available(state, id, moderator, now) }
  }

  claim if succeeds and invariants.cases_are_valid(old state) { invariants.cases_are_valid(state) }

  if state.cases.find(it => it.holder, moderator) is some((held, case)) {
    if case.is_reserved(now) {
      hold(edit state, held, moderator, now)
      return held
    }

    release(edit state, held, moderator)
  }

  id = try most_pressing(state, moderator, now)
  hold(edit state, id, moderator, now)
  id
}

spec fn is_available(state: State, id: Int, moderator: Str, now: Moment) -> Bool {
  case = state.cases.row(id) else return false
  decisions = effects.decisions_on(state, case.lead) else return false
  is_free = case.stage is :free or (case.stage is :claimed(_, until) and until <= now)
  is_free and every decision in decisions { decision.moderator != moderator }
}

fn most_pressing(state: State, moderator: Str, now: Moment) -> CaseId? {
  claim if result is some(id) { is_available(state, id, moderator, now) }
  claim if result is none {
    every id: Int { not is_available(state, id, moderator, now) }
  }

  for row in state.cases.all_by(it => it.queue) {
    if may_take(state, row.value(), moderator, now) { return row.key() }
  }

  none
}

fn may_take(state: State, case: Case, moderator: Str, now: Moment) -> Bool {
  not case.is_reserved(now) and not state.wording(case.lead).was_decided_by(moderator)
}

fn hold(edit state: State, id: CaseId, moderator: Str, now: Moment) {
  var case = state.case(id)
  case.stage = :claimed(moderator, now + claim_duration)
  state.cases.put(id, case)
}

pub fn release(edit state: State, id: CaseId, moderator: Str) {
  var case = held_case(state, id, moderator)
  case.stage = :free
  state.cases.put(id, case)
}

// Gives the sender's case to a colleague, wherever it stands in the queue.
pub fn hand_over(edit state: State, id: CaseId, sender: Str, colleague: Str, now: Moment) {
  require colleague != sender
  claim succeeds == may_hand_over(old state, id, sender, colleague, now)
  claim if fails { identical(state, old state) }
  claim if succeeds {
    effects.stage_of(state, id) is some(:claimed(holder, until))
      and holder == colleague
      and until == now + 15m
  }

  // The colleague is left with no other case.
  claim if succeeds {
    every other: Int { other == id or not is_holder(state, other, colleague) }
  }

  // The case that they had goes back to the queue, and nothing else changes.
  claim if succeeds {
    every other: Int {
      if (old state).cases.row(other) is some(was) {
        state.cases.row(other) is some(case)
          and identical(case, Case { ..was, stage: case.stage })
          and (other == id
            or case.stage == if is_holder(old state, other, colleague) { :free } else { was.stage })
      } else {
        state.cases.row(other) is none
      }
    }
  }

  claim identical(state, State { ..old state, cases: state.cases })
  claim if succeeds and invariants.cases_are_valid(old state) { invariants.cases_are_valid(state) }

  case = held_case(state, id, sender)
  other = state.cases.find(it => it.holder, colleague)
  if other is some((_, held)) and held.is_reserved(now) {
    fail error.conflict("That moderator is working on another case.", code: "busy")
  }

  if state.wording(case.lead).was_decided_by(colleague) {
    fail error.conflict("That moderator has already decided on this text.", code: "already_decided")
  }

  if other is some((lapsed, _)) { release(edit state, lapsed, colleague) }
  hold(edit state, id, colleague, now)
}

spec fn may_hand_over(state: State, id: Int, sender: Str, colleague: Str, now: Moment) -> Bool {
  lead = effects.lead_of(state, id) else return false
  decisions = effects.decisions_on(state, lead) else return false
  is_holder(state, id, sender)
    and (every decision in decisions { decision.moderator != colleague })
    and every other: Int {
      if effects.stage_of(state, other) is some(:claimed(holder, until)) {
        holder != colleague or until <= now
      }
    }
}

spec fn is_holder(state: State, id: Int, moderator: Str) -> Bool {
  effects.stage_of(state, id) is some(:claimed(holder, _)) and holder == moderator
}

// The verdict is on the case's lead and the `confirmed` variants. Those that are `different` in
// meaning each get a case of their own.
pub data Ruling is Json {
  verdict: Verdict,
  confirmed: List<WordingId> = [],
  different: List<WordingId> = [],
}

pub fn decide(edit state: State, id: CaseId, ruling: Ruling, moderator: Str, edit batch: Batch) {
  // The verdict goes to the lead and to what the moderator confirmed, and to nothing else.
  claim if succeeds {
    every wording: Int {
      if some(wording) == effects.lead_of(old state, id) or ruling.confirmed.has(wording) {
        effects.stage_of(state, id) is some(:decided(decision, _))
          and decision.verdict == ruling.verdict
          and effects.decisions_on(old state, wording) is some(earlier)
          and effects.decisions_on(state, wording) is some(all)
          and all == earlier + [decision]
      } else {
        effects.decisions_on(state, wording) == effects.decisions_on(old state, wording)
      }
    }
  }

  // Only what was in the case can be confirmed.
  claim if succeeds {
    every wording in ruling.confirmed { (old state).wordings.row(wording)?.case == some(id) }
  }

  // It's refused only if the moderator doesn't hold the case, or the marks are wrong.
  claim succeeds == may_decide(old state, id, ruling, moderator)

  // It closes this case in the moderator's name, and leaves the other cases as they were.
  claim if succeeds {
    effects.stage_of(state, id) is some(:decided(decision, confirmed))
      and (decision.case == id
        and decision.moderator == moderator
        and confirmed == ruling.confirmed)
      and every other: Int {
        other == id or effects.is_same_or_new(old state, state, other)
      }
  }

  claim if invariants.records_are_true(old state) { invariants.records_are_true(state) }
  claim if succeeds and invariants.all_are_spread(old state) { invariants.all_are_spread(state) }
  claim if invariants.all_are_weighed(old state) { invariants.all_are_weighed(state) }
  claim effects.only_applies_verdicts(old state, state)
  claim effects.same_posts(old state, state) and effects.same_reports(old state, state)
  claim if succeeds and invariants.cases_are_valid(old state) { invariants.cases_are_valid(state) }

  var case = held_case(state, id, moderator)
  variants = state.variants(id)
  check_marks(ruling.confirmed + ruling.different, variants)

  decision = Decision { case: id, verdict: ruling.verdict, moderator, at: batch.now }
  case.stage = :decided(decision, ruling.confirmed)
  case.waiting_weight = 0
  state.cases.put(id, case)
  state.joinable.remove(id)

  covered = Set.of([case.lead] + ruling.confirmed)
  record(edit state, covered, decision)
  requeue(edit state, variants, ruling)
  spreading.spread(edit state, covered.keys(), edit batch)
}

spec fn may_decide(state: State, id: Int, ruling: Ruling, moderator: Str) -> Bool {
  case = state.cases.row(id) else return false
  marked = ruling.confirmed + ruling.different
  case.stage is :claimed(holder, _)
    and holder == moderator
    and (every wording in marked {
      wording != case.lead and state.wordings.row(wording)?.case == some(id)
    })
    and every j in 0..marked.size {
      every i in 0..j { marked[i] != marked[j] }
    }
}

fn check_marks(marked: [WordingId], variants: [WordingId]) {
  if not marked.all(wording => variants.has(wording)) {
    fail error.bad_request("Only this case's variants can be marked.", code: "not_a_variant")
  }

  if Set.of(marked).size != marked.size {
    fail error.bad_request("A variant can be marked only once.", code: "marked_twice")
  }
}

fn record(edit state: State, covered: Set<WordingId>, decision: Decision) {
  claim effects.same_groups(old state, state)
  claim every id: Int {
    if covered.has(id) {
      effects.decisions_on(old state, id) is some(earlier)
        and effects.decisions_on(state, id) is some(all)
        and all == earlier + [decision]
    } else {
      effects.decisions_on(state, id) == effects.decisions_on(old state, id)
    }
  }

  for id in covered {
    var wording = state.wording(id)
    if decision.verdict is :keep {
      wording.answered = max(state.answered_severity(id), state.highest_severity(id))
    }

    wording.decisions.push(decision)
    state.wordings.put(id, wording)
  }
}

fn requeue(edit state: State, variants: [WordingId], ruling: Ruling) {
  proved require ruling.different.all_distinct(v => v)
  claim effects.only_opens_cases(old state, state)
  claim effects.same_decisions(old state, state)
  claim effects.queues_again(old state, state, ruling.different + unmarked(variants, ruling))

  for done, variant in ruling.different {
    invariant effects.only_opens_cases(old state, state)
    invariant effects.queues_again(old state, state, ruling.different[..done])

    grouping.split_off(edit state, [variant])
  }

  // These may have arrived after the moderator read the case, so silence doesn't confirm them.
  grouping.split_off(edit state, unmarked(variants, ruling))
}

fn unmarked(variants: [WordingId], ruling: Ruling) -> List<WordingId> {
  claim every v: Int {
    result.has(v)
      == (variants.has(v) and not ruling.confirmed.has(v) and not ruling.different.has(v))
  }

  variants.filter(v => not ruling.confirmed.has(v) and not ruling.different.has(v))
}

// Opens a case on the post's wording alone, so its outcome covers only identical copies.
pub fn open_appeal(edit state: State, appeal: Appeal) -> CaseId {
  claim if succeeds {
    (old state).posts.row(appeal.post) is some(post)
      and effects.lead_of(state, result) == some(post.wording)
  }

  claim identical(state.posts, old state.posts) and identical(state.reports, old state.reports)
  claim if succeeds and invariants.cases_are_valid(old state) { invariants.cases_are_valid(state) }

  lead = error.found(state.posts.get(appeal.post)).wording
  wording = state.wording(lead)
  if wording.verdict() is none {
    fail error.conflict("This post's text has no verdict yet.", code: "not_decided")
  }

  if state.queued_as(lead) is some(kind) {
    if kind is :reopened {
      fail error.conflict("New reports have reopened this text.", code: "reopened")
    }

    fail error.conflict("This text is already under appeal.", code: "under_appeal")
  }

  if wording.is_final() {
    fail error.conflict("A second moderator has already upheld this verdict.", code: "final")
  }

  grouping.open_second_look(edit state, Case { lead, appeal })
}

// A lapsed claim is still good until someone else takes the case.
fn held_case(state: State, id: CaseId, moderator: Str) -> Case {
  case = error.found(state.cases.get(id))
  if not case.is_held_by(moderator) {
    fail error.conflict("You don't hold this case.", code: "not_held")
  }

  case
}
