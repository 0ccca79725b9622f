// Filing a report under its post and its wording.

import error
import json { Json }
import ./effects
import ./grouping
import ./normal_text
import ./ranking { Reason }
import ./invariants
import ./reopening
import ./similarity
import ./spreading { Batch }
import ./state {
  Content, Post, PostId, PostText, Report, ReportKey, ReporterId, Revision, State, Views, Wording,
  WordingId, no_wait,
}
import ./totals
import ./upgrade

pub data Submission is Json {
  post: PostId,
  text: PostText,
  reason: Reason,
  reporter: ReporterId,
  views: Views,
  revision: Revision = 0,
}

// A submission, with the digest and the sketch of its own text.
pub type Prepared { pub readonly submission: Submission, content: Content }
  claim @content.text == @submission.text
  claim normal_text.digest(@submission.text) == some(@content.digest)

// Call this before the change begins, so that other writers don't wait for it.
pub fn prepare(submission: Submission) -> Prepared {
  claim if succeeds { result.submission == submission }
  claim fails == (normal_text.digest(submission.text) is none)

  text = submission.text
  digest = error.check_field("text", normal_text.digest(text), "can't be blank")
  Prepared { submission, content: Content { text, digest, sketch: similarity.sketch(text) } }
}

// Returns whether this person had already reported the post.
pub fn submit(edit state: State, prepared: Prepared, edit batch: Batch) -> Bool {
  spec sent = prepared.submission

  // A report of an older revision changes nothing at all, and no other is refused.
  spec is_stale = (old state).posts.row(sent.post) is some(known) and sent.revision < known.revision
  claim if is_stale { identical(state, old state) }
  claim fails == is_stale

  claim if succeeds {
    result == ((old state).reports.row((sent.post, sent.reporter)) is not none)
  }

  // The post takes the revision that was sent. It and the report are filed with identical copies of
  // the text that was sent.
  claim if succeeds {
    state.posts.row(sent.post) is some(post)
      and post.revision == sent.revision
      and state.reports.row((sent.post, sent.reporter))?.wording == some(post.wording)
      and state.contents.row(post.wording)?.digest == normal_text.digest(sent.text)
  }

  // No reason is lost. The report now has one that's at least as grave, unless the text stands kept
  // and that has been answered.
  claim if succeeds {
    state.reports.row((sent.post, sent.reporter)) is some(report)
      and (report.reason.severity >= sent.reason.severity
        or (invariants.verdict_on(old state, report.wording) is some(:keep)
          and sent.reason.severity <= (old state).answered_severity(report.wording)))
  }

  // A hidden post that moves to a text in the queue stays hidden.
  claim if succeeds
      and (old state).posts.row(sent.post) is some(was)
      and state.posts.row(sent.post) is some(post)
      and was.is_hidden
      and was.wording != post.wording
      and effects.case_of(state, post.wording) is some(case)
      and invariants.is_open(state, case) {
    post.is_hidden
  }

  // No other post or report is filed anew.
  claim every id: Text {
    id == sent.post or effects.is_same_post(old state, state, id)
  }

  claim every other: (Text, Text) {
    (other.0 == sent.post and other.1 == sent.reporter)
      or effects.is_same_report(old state, state, other)
  }

  // Reporting the same text again, for no graver a reason, changes no report and no reliability.
  claim if (old state).reports.row((sent.post, sent.reporter)) is some(first)
      and (old state).contents.row(first.wording)?.digest == normal_text.digest(sent.text)
      and sent.reason.severity <= first.reason.severity {
    identical(state.reports, old state.reports) and identical(state.reporters, old state.reporters)
  }

  claim effects.only_opens_cases(old state, state)
  claim effects.decides_nothing(old state, state)
  claim if invariants.cases_are_valid(old state) { invariants.cases_are_valid(state) }
  claim if invariants.records_are_true(old state) { invariants.records_are_true(state) }
  claim if invariants.all_are_spread(old state) { invariants.all_are_spread(state) }
  claim if invariants.all_are_weighed(old state) { invariants.all_are_weighed(state) }
  claim effects.only_adds_true_digests(old state, state)
  claim effects.only_flips_by_verdict(old state, state)

  submission = prepared.submission
  if state.posts.get(submission.post) is some(post) and submission.revision < post.revision {
    fail error.conflict("A later revision of this post has been reported.", code: "stale_revision")
  }

  wording = find_or_add_wording(edit state, prepared.content)
  key = (submission.post, submission.reporter)
  earlier = state.reports.get(key)
  if earlier is not some(first) or is_replaced(state, first, wording, submission.reason) {
    file_report(edit state, key, wording, submission.reason)
    spreading.reweigh(edit state, submission.reporter, edit batch)
  }

  // Only the lines above open cases. Stopping to prove this keeps the proof from having to search
  // through both halves at once.
  prove if invariants.cases_are_valid(old state) { invariants.cases_are_valid(state) }

  // This comes last, since it depends on whether the report has reopened the text.
  record_post(edit state, submission, wording)
  spreading.update_visibility(edit state, submission.post)
  earlier is not none
}

// A repeat takes the place of the earlier report if the post has been edited, or if its reason is
// graver and no standing keep has answered that.
fn is_replaced(state: State, earlier: Report, id: WordingId, reason: Reason) -> Bool {
  if earlier.wording != id { return true }
  if reason.severity <= earlier.reason.severity { return false }
  not state.wording(id).is_kept() or not state.is_answered(id, reason)
}

// Files a report, in place of any that has its key. Under a keep it may wait, and may reopen the
// text.
fn file_report(edit state: State, key: ReportKey, id: WordingId, reason: Reason) {
  spec is_kept = invariants.verdict_on(old state, id) is some(:keep)

  // A reason that no keep has answered gets another look, even if the keep is final.
  claim if is_kept and reason.severity > (old state).answered_severity(id) {
    state.reports.row(key)?.standing is some(:pending(_))
      and effects.case_of(state, id) is some(case)
      and invariants.is_open(state, case)
  }

  // A keep that isn't final judges no report that comes after it.
  claim if is_kept and not (old state).wording(id).is_final() {
    state.reports.row(key)?.standing is some(:pending(_))
  }

  // No post is hidden or restored.
  claim identical(state.posts, old state.posts) and identical(state.actions, old state.actions)

  claim state.reports.differs_only_at(old state.reports, key)
  claim state.reports.row(key) is some(report) and report.wording == id and report.reason == reason
  claim effects.only_opens_cases(old state, state) and effects.same_decisions(old state, state)
  claim if invariants.cases_are_valid(old state) { invariants.cases_are_valid(state) }
  claim if invariants.records_are_true(old state) { invariants.records_are_true(state) }
  claim invariants.stay_spread(old state, state)
  claim invariants.stay_weighed(old state, state, except: [key.1])

  upgrade.settle_old_keeps(edit state, key, id)

  wording = state.wording(id)
  is_answered = state.is_answered(id, reason)
  waits = wording.is_kept() and not (wording.is_final() and is_answered)
  skipped = if waits { wording.wait_for_next_verdict() } else { no_wait }
  totals.put_report(edit state, key, id, reason, skipped)
  if waits { reopening.reopen_if_called_for(edit state, id, is_answered) }
}

fn find_or_add_wording(edit state: State, content: Content) -> WordingId {
  claim state.contents.row(result)?.digest == some(content.digest)
  claim every id: Int {
    if (old state).contents.row(id)?.digest == some(content.digest) { result == id }
  }

  claim every id: Int {
    state.contents.row(id) == (old state).contents.row(id)
      or ((old state).contents.row(id) is none and state.contents.row(id) == some(content))
  }

  claim effects.only_opens_cases(old state, state)
  claim effects.decides_nothing(old state, state)
  claim if invariants.cases_are_valid(old state) { invariants.cases_are_valid(state) }

  if state.contents.find(it => it.digest, content.digest) is some((known, _)) { return known }

  id = state.contents.size() + 1
  state.contents.insert(id, content)
  case = grouping.place(edit state, id)
  state.wordings.insert(id, Wording { case })
  id
}

fn record_post(edit state: State, submission: Submission, wording: WordingId) {
  var post = state.posts.get(submission.post) else Post { wording, views: 0 }
  if post.wording != wording {
    judged = state.wording(wording)
    waits = post.is_hidden and judged.is_kept() and state.is_queued(wording)
    post.skipped_verdicts = if waits { judged.wait_for_next_verdict() } else { no_wait }
  }

  post.wording = wording
  post.revision = submission.revision
  post.views = max(post.views, submission.views)  // Reports can arrive out of order.
  totals.put_post(edit state, submission.post, post)
}
