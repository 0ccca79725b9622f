// Who may hold a case, and which case they get.

part of rules

pub fn enforce_claim_rules(before: State, after: State, edit tx: Tx) {
  are_respected = tx.keeps_rule(
    "nobody takes, hands over or decides a case that someone else holds",
    claims_are_respected(before, after, tx.user_id, tx.now),
  )
  proved require are_respected

  are_fresh = tx.keeps_rule(
    "no case goes to a moderator who has decided on its text",
    holders_are_fresh(before, after),
  )
  proved require are_fresh

  tx.guard_rule(
    "a moderator is given the most pressing case that they may take",
    claims_go_in_order(before, after, tx.user_id, tx.now),
  )
}

fn claims_are_respected(before: State, after: State, user: Str, time: Moment) -> Bool {
  after.cases.all_changes(before.cases, (_, was, now) => {
    now is some(case)
      and (respects_claim(was, case, user, time)
        or makes_way_for_handover(before, after, was, case, user, time))
  })
}

// This reads the stages itself, so that a slip in Case's methods can't weaken the rule too.
fn respects_claim(was: Case?, case: Case, user: Str, now: Moment) -> Bool {
  earlier = was else return case.stage is :free
  if earlier.stage == case.stage { return true }
  match earlier.stage {
    :free => is_claimed_by(case, user)
    :decided(_, _) => false
    :claimed(holder, until) => match case.stage {
      :free => holder == user
      :claimed(taker, _) => holder == user or (taker == user and until <= now)
      :decided(decision, _) => holder == user and decision.moderator == user
    }
  }
}

// Whether a lapsed claim goes back to the queue because the user has handed its holder a case.
fn makes_way_for_handover(
  before: State,
  after: State,
  was: Case?,
  case: Case,
  user: Str,
  now: Moment,
) -> Bool {
  some(:claimed(holder, until)) = was?.stage else return false
  case.stage is :free and until <= now and hands_a_case(before, after, user, holder)
}

fn hands_a_case(before: State, after: State, sender: Str, colleague: Str) -> Bool {
  any_change(before.cases, after.cases, (_, was, now) => {
    earlier = was else return false
    case = now else return false
    is_claimed_by(earlier, sender) and is_claimed_by(case, colleague)
  })
}

fn is_claimed_by(case: Case, user: Str) -> Bool {
  case.stage is :claimed(holder, _) and holder == user
}

fn holders_are_fresh(before: State, after: State) -> Bool {
  after.cases.all_changes(before.cases, (_, was, now) => {
    now is some(case) and has_fresh_holder(before, was, case)
  })
}

fn has_fresh_holder(before: State, was: Case?, case: Case) -> Bool {
  :claimed(holder, _) = case.stage else return true
  if was is some(earlier) and is_claimed_by(earlier, holder) and earlier.lead == case.lead {
    return true
  }

  lead = before.wordings.get(case.lead) else return false
  lead.decisions.all(decision => decision.moderator != holder)
}

fn claims_go_in_order(before: State, after: State, user: Str, time: Moment) -> Bool {
  after.cases.all_changes(before.cases, (id, was, now) => {
    if now?.stage == was?.stage { return true }
    some(:claimed(taker, _)) = now?.stage else return true
    is_renewal = was?.stage is some(:claimed(holder, until)) and holder == taker and time < until
    is_handover = was is some(earlier) and is_claimed_by(earlier, user) and taker != user
    is_renewal or is_handover or is_first_for(after, id, taker, time)
  })
}

// Whether each case that's ahead of this one is under a claim, or about a text that they've
// decided.
fn is_first_for(state: State, id: CaseId, moderator: Str, now: Moment) -> Bool {
  for row in state.cases.all_by(it => it.queue) {
    if row.key() == id { return true }
    case = row.value()
    if case.stage is :claimed(_, until) and now < until { continue }
    lead = state.wordings.get(case.lead) else return false
    if lead.decisions.all(decision => decision.moderator != moderator) { return false }
  }

  false
}
