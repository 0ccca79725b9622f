// Carrying a verdict to the posts and reports that it covers, and from there to the rank of those
// reporters' other cases.
//
// A spam wave can have more copies than one change should touch. So each change has a budget of
// rows, and leaves the rest in a backlog for a job. The rows that are left are found by an index,
// so a new verdict can overtake one that's still spreading.

import server/http
import server/jobs
import server/saved_state { Tx }
import ./effects
import ./invariants
import ./state { Action, ReportKey, State, Trigger, WordingId, database, trigger }
import ./totals

pub const batch_rows = 500

// What's left of one change's budget.
pub data Batch { now: Moment, rows: Int = batch_rows }

expect Batch { now: Moment.epoch() }.rows == 500  // NOTES.md promises this many.

pub fn add_jobs(edit router: http.Router<Text>) {
  router.background(() => jobs.when_due(database, s => s.unspread.times(it => it.due), spread_more))
  router.background(
    () => jobs.when_due(database, s => s.unweighed.times(it => it.due), reweigh_more)
  )
}

fn spread_more(edit state: State, edit tx: Tx, id: WordingId) {
  tx.allow_when_full()  // This finishes a moderator's decision.
  var batch = Batch { now: tx.now }
  spread(edit state, [id], edit batch)
}

fn reweigh_more(edit state: State, edit tx: Tx, reporter: Str) {
  var batch = Batch { now: tx.now }
  reweigh(edit state, reporter, edit batch)
}

// The budget goes first to the posts of all these wordings, since readers can see them. Then it
// goes to their reports, and what's left to those reporters' other cases.
pub fn spread(edit state: State, wordings: [WordingId], edit batch: Batch) {
  claim effects.same_reviews(old state, state)
  claim effects.same_reports(old state, state)
  claim if invariants.records_are_true(old state) { invariants.records_are_true(state) }
  claim invariants.stay_spread(old state, state)
  claim every id in wordings { invariants.is_spread(state, id) }
  claim invariants.stay_weighed(old state, state, except: [])
  claim effects.same_posts(old state, state)
  claim effects.only_applies_verdicts(old state, state)

  for id in wordings { update_posts(edit state, id, edit batch) }

  var reporters = List<Text>()
  for id in wordings {
    invariant invariants.stay_weighed(old state, state, except: reporters)

    reporters.append(judge_reports(edit state, id, edit batch))
  }

  to_reweigh = Set.of(reporters).keys()
  for done, reporter in to_reweigh {
    invariant invariants.stay_weighed(old state, state, except: to_reweigh[done..])

    reweigh(edit state, reporter, edit batch)
  }

  for id in wordings {
    invariant invariants.stay_weighed(old state, state, except: [])

    update_backlog(edit state, id, batch.now)
  }
}

// The keys of the posts and reports that the wording's verdict changes. There's one for those that
// never waited, and one for each wait that's over.
fn triggers(state: State, id: WordingId) -> List<Trigger> {
  wording = state.wording(id)
  verdict = wording.verdict() else panic("only a decided wording is spread")
  List.filled_by(wording.wait_for_next_verdict(), skipped => trigger(id, verdict, skipped))
}

fn update_posts(edit state: State, id: WordingId, edit batch: Batch) {
  claim effects.same_posts(old state, state)
  claim effects.only_applies_verdicts(old state, state)
  claim invariants.stay_spread(old state, state)

  posts = posts_behind(state, id, batch.rows)
  for post in posts { update_visibility(edit state, post) }
  batch.rows -= posts.size
}

// The posts that the wording's verdict hides or restores, and hasn't reached yet. The forum sees
// their order in its actions, so they're sorted by id, whether or not they once waited.
fn posts_behind(state: State, id: WordingId, limit: Int) -> List<Text> {
  claim if result.is_empty() and limit > 0 { invariants.posts_match(state, id) }

  var found = List<Text>()
  for done, key in triggers(state, id) {
    invariant if found.is_empty() and limit > 0 and done > 0 {
      invariants.posts_fit(state, id, done)
    }

    found.append(state.posts.all_with_key(it => it.changed_by, key).limit(limit).keys())
  }

  found.sort()
  found.truncate(limit)
  found
}

// Returns who made the reports that it judged.
fn judge_reports(edit state: State, id: WordingId, edit batch: Batch) -> List<Text> {
  claim effects.same_reviews(old state, state)
  claim effects.same_reports(old state, state)
  claim if invariants.records_are_true(old state) { invariants.records_are_true(state) }
  claim invariants.stay_spread(old state, state)
  claim invariants.stay_weighed(old state, state, except: result)

  reports = reports_behind(state, id, batch.rows)
  refresh(edit state, reports, edit batch)
  reports.map(key => key.1)
}

// The reports that the wording's verdict judges, and hasn't reached yet. Any order will do.
fn reports_behind(state: State, id: WordingId, limit: Int) -> List<ReportKey> {
  claim if result.is_empty() and limit > 0 { invariants.reports_match(state, id) }

  var found = List<ReportKey>()
  for done, key in triggers(state, id) {
    invariant if found.is_empty() and limit > 0 and done > 0 {
      invariants.reports_fit(state, id, done)
    }

    behind = state.reports.all_with_key(it => it.changed_by, key)
    found.append(behind.limit(limit - found.size).keys())
  }

  found
}

fn update_backlog(edit state: State, id: WordingId, now: Moment) {
  claim invariants.stay_spread(old state, state)
  claim invariants.is_spread(state, id)

  if posts_behind(state, id, 1).is_empty() and reports_behind(state, id, 1).is_empty() {
    state.unspread.remove(id)
  } else {
    state.unspread.put(id, next_turn(state.unspread.get(id), now))
  }
}

// Weighs a person's pending reports by their present reliability.
pub fn reweigh(edit state: State, reporter: Str, edit batch: Batch) {
  claim effects.same_reviews(old state, state)
  claim effects.same_reports(old state, state)
  claim if invariants.records_are_true(old state) { invariants.records_are_true(state) }
  claim invariants.stay_spread(old state, state)
  claim invariants.stay_weighed(old state, state, except: [reporter])
  claim invariants.is_weighed(state, reporter)

  // One of them may turn out to have a verdict already, which changes the reliability again.
  loop {
    reports = misweighed_reports(state, reporter, batch.rows)
    if reports.is_empty() { break }
    refresh(edit state, reports, edit batch)
  }

  if misweighed_reports(state, reporter, 1).is_empty() {
    state.unweighed.remove(reporter)
  } else {
    state.unweighed.put(reporter, next_turn(state.unweighed.get(reporter), batch.now))
  }
}

fn misweighed_reports(state: State, reporter: Str, limit: Int) -> List<ReportKey> {
  claim every key in result { key.1 == reporter }
  claim if result.is_empty() and limit > 0 { invariants.weights_match(state, reporter) }

  right: (Text, Int) = (reporter, state.reporter(reporter).reliability())
  too_light = state.reports
    .all_by(it => it.pending_by_reporter)
    .under(reporter)
    .before(right)
    .limit(limit)
    .keys()
  too_heavy = state.reports.all_by(it => it.pending_by_reporter).under(reporter).after(right)
  too_light + too_heavy.limit(limit - too_light.size).keys()
}

fn refresh(edit state: State, reports: [ReportKey], edit batch: Batch) {
  claim effects.same_reviews(old state, state)
  claim effects.same_reports(old state, state)
  claim if invariants.records_are_true(old state) { invariants.records_are_true(state) }
  claim invariants.stay_spread(old state, state)
  claim invariants.stay_weighed(old state, state, except: reports.map(key => key.1))

  for key in reports {
    report = state.reports.get(key) else panic("an index's key names a report")
    totals.put_report(edit state, key, report.wording, report.reason, report.skipped_verdicts)
  }

  batch.rows -= reports.size
}

// A job's step has to change its row's time, even if the clock hasn't moved.
fn next_turn(last: Moment?, now: Moment) -> Moment {
  if last == some(now) { now + 1ms } else { now }
}

// Hides or restores a post, as the verdict on its text requires. Without a verdict, or while it
// waits for the next, it stays as it is. So an edit alone doesn't bring back a hidden post.
pub fn update_visibility(edit state: State, id: Str) {
  claim effects.same_posts(old state, state)
  claim effects.only_applies_verdicts(old state, state)
  claim invariants.stay_spread(old state, state)
  claim every other: Text {
    other == id or state.posts.row(other) == (old state).posts.row(other)
  }

  claim if state.posts.row(id) is some(post) {
    invariants.post_fits(
      post,
      invariants.verdict_on(state, post.wording),
      invariants.verdict_count(state, post.wording),
    )
  }

  var post = state.posts.get(id) else panic("a post is saved before it's updated")
  verdict = state.wording(post.wording).verdict_for(post.skipped_verdicts) else return
  should_hide = verdict is :remove
  if post.is_hidden == should_hide { return }

  number = state.actions.size() + 1
  state.actions.insert(number, Action { post: id, hides: should_hide })
  post.is_hidden = should_hide
  post.last_action = number
  state.posts.put(id, post)
}
