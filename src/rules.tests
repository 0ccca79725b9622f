// These tests break each rule on purpose. The routes never do, so nothing else would notice if a
// rule were weakened or removed.
import ./changes { rule_broken_by }
import ./intake { Submission }
import ./review { Ruling }
import ./spreading { Batch }
import ./state { Appeal, Decision, Reporter, Revision, Stage, Standing }
import ./totals

const start = Moment.epoch()

fn report(edit state: State, post: Str, text: Str, reporter: Str = "rita", reason: Reason = :spam) {
  var batch = Batch { now: start }
  submission = Submission { post, text, reason, reporter, views: 1 }
  _ = intake.submit(edit state, intake.prepare(submission), edit batch)
}

// Ann has removed the post "hidden", whose wording 1 is under appeal in case 2. Bo holds case 3,
// which has the posts "lead" and "variant", with the wordings 2 and 3.
fn example() -> State {
  var state = State {}, batch = Batch { now: start }
  report(edit state, "hidden", "I know where you live")
  _ = review.claim_next(edit state, "ann", start)
  review.decide(edit state, 1, Ruling { verdict: :remove }, "ann", edit batch)
  _ = review.open_appeal(edit state, Appeal { post: "hidden", statement: "" })
  report(edit state, "lead", "Buy cheap pills")
  report(edit state, "variant", "Buy cheap pills!")
  set_stage(edit state, 3, :claimed("bo", start + 15m))
  state
}

// Returns the name of the rule that refuses this edit of the example, or "" if none does.
fn refusal(user: Str, make_edit: fn(edit State)) -> Text {
  refusal_from(example(), user, make_edit)
}

fn refusal_from(before: State, user: Str, make_edit: fn(edit State)) -> Text {
  var state = copy before
  rule_broken_by(edit state, user, start, make_edit)
}

fn set_stage(edit state: State, id: Int, stage: Stage) {
  _ = state.cases.update(id, case => { case.stage = stage })
}

fn removal_by(moderator: Str) -> Decision {
  Decision { case: 3, verdict: :remove, moderator, at: start }
}

test "texts and reports stay" {
  expect refusal("forum", state => state.contents.remove(1)) == "a text never changes"
  expect refusal("forum", state => state.reports.remove(("lead", "rita"))) == "no report is lost"
}

test "a report can't be judged without a verdict" {
  expect refusal("forum", state => {
    _ = state.reports.update(("lead", "rita"), row => { row.standing = :upheld })
  }) == "a report is judged by the verdict on its text"
}

test "totals can't drift" {
  expect refusal("forum", state => {
    _ = state.posts.update("lead", row => { row.views += 1 })
  }) == "a wording's totals add up"

  expect refusal("forum", state => {
    _ = state.cases.update(3, row => { row.weight += 1 })
  }) == "a case's totals add up"

  for id in [1, 2, 3] {
    expect refusal("forum", state => {
      _ = state.cases.update(id, row => { row.waiting_weight += 1 })
    }) == "a case on a decided text has the weight of its waiting reports"
  }
}

test "a claim holds others off, and a decided case stays closed" {
  rule = "nobody takes, hands over or decides a case that someone else holds"
  stages: List<Stage> = [:free, :claimed("cy", start), :decided(removal_by("cy"), [])]
  for stage in stages {
    expect refusal("cy", state => set_stage(edit state, 3, stage)) == rule
  }

  expect refusal("cy", state => set_stage(edit state, 1, :claimed("cy", start))) == rule
}

test "an appeal can't be given to the moderator who decided" {
  expect refusal("cy", state => set_stage(edit state, 2, :claimed("cy", start))) == ""
  expect refusal("ann", state => set_stage(edit state, 2, :claimed("ann", start)))
    == "no case goes to a moderator who has decided on its text"
}

test "a moderator can't skip a more pressing case, unless they may not take it" {
  var before = example()
  set_stage(edit before, 3, :free)
  expect refusal_from(before, "ann", state => set_stage(edit state, 3, :claimed("ann", start)))
    == ""
  expect refusal_from(before, "cy", state => set_stage(edit state, 3, :claimed("cy", start)))
    == "a moderator is given the most pressing case that they may take"
}

test "only a case's holder hands it over, even once their claim has lapsed" {
  rule = "nobody takes, hands over or decides a case that someone else holds"
  var before = example()
  set_stage(edit before, 3, :claimed("bo", each(start, start + 15m)))
  for user in ["bo", "ann", "forum", ""] {
    expect refusal_from(
      before,
      user,
      state => set_stage(edit state, 3, :claimed("cy", start + 15m)),
    ) == if user == "bo" { "" } else { rule }
  }

  // Nor can anyone hand over a case that's free.
  expect refusal("bo", state => set_stage(edit state, 2, :claimed("cy", start + 15m))) == rule
}

test "a colleague loses their case only if its claim has lapsed, and they're handed another" {
  rule = "nobody takes, hands over or decides a case that someone else holds"
  for (until, taker, expected) in [
    (start, "cy", ""),
    (start + 1ms, "cy", rule),
    (start, "ann", rule),
  ] {
    var before = example()
    set_stage(edit before, 2, :claimed("cy", until))
    expect refusal_from(before, "bo", state => {
      set_stage(edit state, 2, :free)
      set_stage(edit state, 3, :claimed(taker, start + 15m))
    }) == expected

    expect refusal_from(before, "bo", state => set_stage(edit state, 2, :free)) == rule
  }
}

test "an appeal can't be handed to the moderator who decided" {
  var before = example()
  set_stage(edit before, 2, :claimed("cy", start + 15m))
  expect refusal_from(before, "cy", state => set_stage(edit state, 2, :claimed("ann", start + 15m)))
    == "no case goes to a moderator who has decided on its text"
}

test "a lapsed claim doesn't let its holder, or anyone else, skip a more pressing case" {
  var before = example()
  set_stage(edit before, 3, :claimed("bo", start))
  for user in ["bo", "cy"] {
    expect refusal_from(
      before,
      user,
      state => set_stage(edit state, 3, :claimed(user, start + 15m)),
    ) == "a moderator is given the most pressing case that they may take"
  }
}

// Closes Bo's case, and gives his verdict to the `covered` wordings.
fn close_case(edit state: State, confirmed: List<Int>, covered: List<Int>) {
  set_stage(edit state, 3, :decided(removal_by("bo"), confirmed))
  for id in covered {
    _ = state.wordings.update(id, wording => wording.decisions.push(removal_by("bo")))
    state.unspread.put(id, start)
  }
}

fn decide_variant(edit state: State, confirmed: List<Int>) {
  close_case(edit state, confirmed, covered: [2, 3])
}

test "a variant can't take a verdict unless it's confirmed" {
  rule = "a verdict covers only a case's lead and confirmed variants"
  expect refusal("bo", state => decide_variant(edit state, [3])) == ""
  expect refusal("bo", state => decide_variant(edit state, [])) == rule
  expect refusal("bo", state => { _ = state.wordings.update(1, row => row.decisions.clear()) })
    == rule
}

test "a wording from another case can't be confirmed" {
  expect refusal("bo", state => close_case(edit state, [1, 3], covered: [1, 2, 3]))
    == "a verdict covers only a case's lead and confirmed variants"
}

test "a moderator can't confirm a text that they've decided on, even if it's in their case" {
  var before = example()
  _ = before.wordings.update(1, wording => wording.decisions.push(removal_by("bo")))
  totals.move_wording(edit before, 1, to: 3)
  expect refusal_from(before, "bo", state => close_case(edit state, [1, 3], covered: [1, 2, 3]))
    == "no moderator decides on a text twice"
}

test "an undecided or appealed text can't drop out of the queue" {
  rule = "a text stays in an open case until it's decided"
  expect refusal("bo", state => close_case(edit state, [], covered: [2])) == rule
  expect refusal("", state => totals.move_wording(edit state, 3, to: 1)) == rule
  expect refusal("", state => totals.move_wording(edit state, 1, to: 1)) == rule
  expect refusal("", state => state.cases.put(4, Case { lead: 3 })) == rule
  expect refusal("", state => {
    _ = state.cases.update(2, case => { case.lead = 2 })
  }) == rule

  // Nor can an appeal be closed without a new verdict.
  var before = example()
  set_stage(edit before, 2, :claimed("cy", start))
  expect refusal_from(
    before,
    "cy",
    state => set_stage(edit state, 2, :decided(removal_by("cy"), [])),
  ) == rule
}

test "a case can't grow past 200,000 bytes of text" {
  // Case 4 is full, and case 5 has the one wording 9.
  var before = example()
  for i in 0..5 {
    report(edit before, "long{i}", "Nice weather today {i}".pad_end(40_000, '!'))
  }

  report(edit before, "short", "Hi")
  expect before.variants(4) == [5, 6, 7, 8]

  rule = "a case's texts fit in a reply"
  expect refusal_from(before, "", state => totals.move_wording(edit state, 3, to: 5)) == ""
  expect refusal_from(before, "", state => totals.move_wording(edit state, 3, to: 4)) == rule
  expect refusal_from(before, "forum", state => {
    report(edit state, "new", "Buy cheap pills?")
    totals.move_wording(edit state, 10, to: 4)
  }) == rule
}

fn move_post(edit state: State, id: Str, to: Int) {
  post = state.posts.get(id) else panic("the example has this post")
  totals.put_post(edit state, id, Post { ..post, wording: to })
}

test "a variant's post can't be moved to the lead, to be hidden with it" {
  expect refusal("bo", state => {
    var batch = Batch { now: start }
    move_post(edit state, "variant", to: 2)
    totals.put_report(edit state, ("variant", "rita"), 2, :spam)
    review.decide(edit state, 3, Ruling { verdict: :remove }, "bo", edit batch)
  }) == "only the forum says which text a post has, or what was reported"

  expect refusal("forum", state => move_post(edit state, "variant", to: 2))
    == "a post is filed under a text that was reported for it"
}

test "only the forum adds a report or changes its reason, which only gets graver" {
  expect refusal("forum", state => totals.put_report(edit state, ("lead", "sam"), 2, :spam)) == ""
  expect refusal("forum", state => totals.put_report(edit state, ("lead", "rita"), 2, :hate)) == ""
  for (reporter, reason) in [("sam", Reason.spam), ("rita", Reason.hate)] {
    expect refusal("", state => totals.put_report(edit state, ("lead", reporter), 2, reason))
      == "only the forum says which text a post has, or what was reported"
  }

  rule = "a report changes only to follow an edit of its post, or to a graver reason"
  expect refusal("forum", state => totals.put_report(edit state, ("lead", "rita"), 2, :other))
    == rule
  expect refusal("forum", state => totals.put_report(edit state, ("lead", "rita"), 3, :spam))
    == rule
}

fn set_revision(edit state: State, post: Str, revision: Revision) {
  _ = state.posts.update(post, row => { row.revision = revision })
}

test "a post's revision only goes up, and only when the forum says so" {
  var before = example()
  set_revision(edit before, "lead", 2)
  expect refusal_from(before, "forum", state => set_revision(edit state, "lead", 3)) == ""
  expect refusal_from(before, "forum", state => set_revision(edit state, "lead", 1))
    == "a post's revision never goes down"
  expect refusal_from(before, "bo", state => set_revision(edit state, "lead", 3))
    == "only the forum says which text a post has, or what was reported"
}

fn flip(edit state: State, post: Str) {
  _ = state.posts.update(post, row => { row.is_hidden = not row.is_hidden })
}

test "a post can't be hidden or restored against its verdict" {
  for post in ["lead", "hidden"] {
    expect refusal("", state => flip(edit state, post))
      == "only the verdict on its text hides or restores a post"
  }
}

test "a post can't be hidden without telling the forum" {
  expect refusal("bo", state => {
    decide_variant(edit state, [3])
    flip(edit state, "variant")
  }) == "the forum is told of each post that's hidden or restored"
}

test "an action can't be false, out of order or withdrawn" {
  rule = "actions are only added, in order, and agree with their posts"
  expect refusal("", state => state.actions.put(2, Action { post: "lead", hides: true })) == rule
  expect refusal("", state => state.actions.put(3, Action { post: "hidden", hides: true })) == rule
  expect refusal("", state => state.actions.remove(1)) == rule
}

test "a reporter's counts can't drift from their reports" {
  rule = "a reporter's record counts each of their reports once"
  for (upheld, dismissed) in [(0, 0), (2, 0), (1, 1)] {
    expect refusal("", state => state.reporters.put("rita", Reporter { upheld, dismissed })) == rule
  }

  expect refusal("", state => state.reporters.remove("rita")) == rule
  expect refusal("", state => state.reporters.put("sam", Reporter { upheld: 1 })) == rule
  expect refusal("forum", state => {
    state.reports.put(("hidden", "sam"), Report { wording: 1, reason: :spam, standing: :upheld })
  }) == rule
}

test "a post or a report that lags behind its verdict can't be left out of the backlog" {
  rule = "what a verdict hasn't reached is in the backlog"
  expect refusal("bo", state => {
    decide_variant(edit state, [3])
    state.unspread.remove(3)
  }) == rule

  expect refusal("forum", state => {
    totals.put_post(edit state, "copy", Post { wording: 1, views: 0 })
    totals.put_report(edit state, ("copy", "sam"), 1, :spam)
  }) == rule

  // A batch of one row hides the lead's post, and leaves its report.
  var before = example(), batch = Batch { now: start, rows: 1 }
  review.decide(edit before, 3, Ruling { verdict: :remove }, "bo", edit batch)
  expect refusal_from(before, "", state => state.unspread.remove(2)) == rule
  expect refusal_from(before, "", state => state.unspread.put(2, start + 1h)) == rule
}

test "a report that lags behind its reporter's reliability can't be left out of the backlog" {
  rule = "a pending report has its reporter's reliability, or is in the backlog"

  // The batch has no room to weigh Rita's report on the variant again.
  decide_lead = Ruling { verdict: :remove }
  expect refusal("bo", state => {
    var batch = Batch { now: start, rows: 2 }
    review.decide(edit state, 3, decide_lead, "bo", edit batch)
    state.unweighed.remove("rita")
  }) == rule

  var before = example(), batch = Batch { now: start, rows: 2 }
  review.decide(edit before, 3, decide_lead, "bo", edit batch)
  expect refusal_from(before, "", state => state.unweighed.remove("rita")) == rule
  expect refusal_from(before, "", state => state.unweighed.put("rita", start + 1h)) == rule

  // Sam's report is weighed as if he had a record.
  expect refusal("forum", state => {
    state.reporters.put("sam", Reporter { upheld: 9 })
    totals.put_report(edit state, ("lead", "sam"), 2, :spam)
    state.reporters.remove("sam")
  }) == rule
}

fn keep_lead(edit state: State) {
  var batch = Batch { now: start }
  review.decide(edit state, 3, Ruling { verdict: :keep }, "bo", edit batch)
}

// Bo has gone on to keep wording 2, which was reported for spam. The variant is now in case 4.
fn kept_example() -> State {
  var state = example()
  keep_lead(edit state)
  state
}

fn set_answered(edit state: State, id: Int, severity: Int?) {
  _ = state.wordings.update(id, wording => { wording.answered = severity })
}

test "a keep answers just its text's reasons, and they stay answered" {
  rule = "a keep answers its text's reasons, for good, and nothing else does"
  for severity in [1, 2, 5] {
    expect refusal("bo", state => {
      keep_lead(edit state)
      set_answered(edit state, 2, severity)
    }) == if severity == 2 { "" } else { rule }
  }

  for (id, severity) in [(2, 1), (2, 5), (1, 2), (3, 2)] {
    expect refusal_from(kept_example(), "", state => set_answered(edit state, id, severity)) == rule
  }
}

test "what an older build's keep answered is written down before its reports change" {
  var before = kept_example()
  set_answered(edit before, 2, none)
  for (post, text) in [
    ("copy", "Buy cheap pills"),
    ("lead", "Buy cheap pills"),
    ("lead", "Nice weather today"),
  ] {
    expect refusal_from(before, "forum", state => {
      report(edit state, post, text, reason: :hate)
      expect state.answered_severity(2) == 2
    }) == ""

    expect refusal_from(before, "forum", state => {
      report(edit state, post, text, reason: :hate)
      set_answered(edit state, 2, none)
    }) == "a keep answers its text's reasons, for good, and nothing else does"
  }
}

// Files a report by Sam under the kept wording, and does nothing more about it.
fn file_under_keep(edit state: State, reason: Reason, skipped_verdicts: Size) {
  totals.put_report(edit state, ("lead", "sam"), 2, reason, skipped_verdicts)
}

test "a report that comes after a keep waits for just the next verdict" {
  rule = "a report that comes after a keep waits, unless that's final and has answered its reason"
  before = kept_example()
  for skipped in [0, 1, 2] {
    expect refusal_from(before, "forum", state => file_under_keep(edit state, :spam, skipped))
      == if skipped == 1 { "" } else { rule }
  }

  // Nor can one that the keep has judged go back to waiting.
  expect refusal_from(before, "", state => {
    totals.put_report(edit state, ("lead", "rita"), 2, :spam, skipped_verdicts: 1)
  }) == rule
}

test "a report that waits can't be judged without a new verdict" {
  var before = kept_example()
  file_under_keep(edit before, :spam, 1)
  expect refusal_from(before, "", state => {
    _ = state.reports.update(("lead", "sam"), row => { row.standing = :dismissed })
  }) == "a report is judged by the verdict on its text"
}

fn reopen(edit state: State) {
  state.cases.insert(5, Case { lead: 2, is_reopened: true })
  totals.move_wording(edit state, 2, to: 5)
}

// So many other people's reports of the kept wording are waiting, for spam.
fn with_waiting(people: Int) -> State {
  var state = kept_example()
  for i in 0..people { report(edit state, "lead", "Buy cheap pills", "reader{i}") }
  state
}

test "a new reason or a fifth person has to reopen a kept text, and nothing else may" {
  for (people, reason, is_called_for) in [
    (0, Reason.misinformation, true),
    (4, Reason.other, true),
    (3, Reason.spam, false),
  ] {
    before = with_waiting(people)
    left_shut = refusal_from(before, "forum", state => file_under_keep(edit state, reason, 1))
    reopened = refusal_from(before, "forum", state => {
      file_under_keep(edit state, reason, 1)
      reopen(edit state)
    })

    expect (left_shut, reopened)
      == if is_called_for {
        ("a kept text is in the queue once a new reason or five people call for it", "")
      } else {
        ("", "a text is reopened alone, and only when a new report calls for it")
      }
  }
}

// Gives Rita's dismissed report of the kept wording another reason, and does nothing more about it.
fn raise_under_keep(edit state: State, skipped_verdicts: Size) {
  totals.put_report(edit state, ("lead", "rita"), 2, :hate, skipped_verdicts)
}

test "a graver reason under a keep has to wait and reopen the text, and can't if it's answered" {
  var before = kept_example()
  expect refusal_from(before, "forum", state => raise_under_keep(edit state, 0))
    == "a report that comes after a keep waits, unless that's final and has answered its reason"
  expect refusal_from(before, "forum", state => raise_under_keep(edit state, 1))
    == "a kept text is in the queue once a new reason or five people call for it"

  set_answered(edit before, 2, Reason.hate.severity)
  expect refusal_from(before, "forum", state => raise_under_keep(edit state, 1))
    == "a report of a kept text doesn't change to a reason that's answered"
}

test "a reopened case stays one, and takes no variant" {
  rule = "a text is reopened alone, and only when a new report calls for it"
  var before = with_waiting(5)
  expect refusal_from(before, "", state => {
    _ = state.cases.update(5, case => { case.is_reopened = false })
  }) == rule

  for (post, text) in [("a", "Nice weather today"), ("b", "Nice weather today!")] {
    report(edit before, post, text)
  }

  expect refusal_from(before, "", state => totals.move_wording(edit state, 5, to: 5)) == rule
}

// Moves the hidden post to the kept wording, with a report of it, and does nothing more about it.
fn move_to_kept(edit state: State, skipped_verdicts: Size) {
  move_post(edit state, "hidden", to: 2)
  totals.put_report(edit state, ("hidden", "rita"), 2, :spam, skipped_verdicts: 1)
  _ = state.posts.update("hidden", post => { post.skipped_verdicts = skipped_verdicts })
  state.unweighed.put("rita", start)
}

test "a hidden post that moves to a kept text waits for the next verdict, just if that's queued" {
  rule = "a hidden post that moves to a kept text in the queue waits for just the next verdict"
  for (people, skipped, expected) in [
    (5, 0, "a hidden post isn't restored as it moves to a text that's in the queue"),
    (5, 1, ""),
    (5, 2, rule),
    (0, 0, ""),
    (0, 1, rule),
  ] {
    expect refusal_from(with_waiting(people), "forum", state => {
      move_to_kept(edit state, skipped)
      spreading.update_visibility(edit state, "hidden")
    }) == expected
  }

  var before = with_waiting(5)
  move_to_kept(edit before, 1)
  expect refusal_from(before, "", state => flip(edit state, "hidden"))
    == "only the verdict on its text hides or restores a post"
  expect refusal_from(before, "", state => {
    _ = state.posts.update("hidden", post => { post.skipped_verdicts = 0 })
  }) == rule
}
