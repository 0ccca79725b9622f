// Filing a report under its post and its wording.

import error
import json { Json }
import ./effects
import ./grouping
import ./normal_text
import ./ranking { Reason }
import ./invariants
import ./similarity
import ./spreading { Batch }
import ./state { Content, Post, PostId, PostText, ReporterId, State, Views, Wording, WordingId }
import ./totals

pub data Submission is Json {
  post: PostId,
  text: PostText,
  reason: Reason,
  reporter: ReporterId,
  views: Views,
}

// Call this before the change begins, so that other writers don't wait for it.
pub fn content_of(text: Str) -> Content {
  digest = error.check_field("text", normal_text.digest(text), "can't be blank")
  Content { text, digest, sketch: similarity.sketch(text) }
}

// `content` is that of the submission's text. Returns whether this person had already reported the
// post.
pub fn submit(
  edit state: State,
  submission: Submission,
  content: Content,
  edit batch: Batch,
) -> Bool {
  claim result == ((old state).reports.row((submission.post, submission.reporter)) is not none)
  claim state.reports.row((submission.post, submission.reporter)) is not none

  // A post is only ever filed with identical copies.
  claim state.posts.row(submission.post) is some(post)
    and state.contents.row(post.wording)?.digest == some(content.digest)

  // Reporting the same text again changes no report and no reliability.
  claim if (old state).reports.row((submission.post, submission.reporter)) is some(first)
      and (old state).contents.row(first.wording)?.digest == some(content.digest) {
    identical(state.reports, old state.reports) and identical(state.reporters, old state.reporters)
  }

  claim effects.only_opens_cases(old state, state)
  claim effects.decides_nothing(old state, state)
  claim if invariants.cases_are_valid(old state) { invariants.cases_are_valid(state) }

  wording = find_or_add_wording(edit state, content)
  record_post(edit state, submission.post, wording, submission.views)
  spreading.update_visibility(edit state, submission.post)

  key = (submission.post, submission.reporter)
  earlier = state.reports.get(key)

  // If the post has been edited, this report takes the place of the earlier one.
  if earlier?.wording != some(wording) {
    totals.put_report(edit state, key, wording, submission.reason)
    spreading.reweigh(edit state, submission.reporter, edit batch)
  }

  earlier is not none
}

fn find_or_add_wording(edit state: State, content: Content) -> WordingId {
  claim state.contents.row(result)?.digest == some(content.digest)
  claim effects.only_opens_cases(old state, state)
  claim effects.decides_nothing(old state, state)
  claim if invariants.cases_are_valid(old state) { invariants.cases_are_valid(state) }

  if state.contents.find(it => it.digest, content.digest) is some((known, _)) { return known }

  id = state.contents.size() + 1
  state.contents.insert(id, content)
  case = grouping.place(edit state, id)
  state.wordings.insert(id, Wording { case })
  id
}

fn record_post(edit state: State, id: Str, wording: WordingId, views: Views) {
  var post = state.posts.get(id) else Post { wording, views }
  post.wording = wording
  post.views = max(post.views, views)  // Reports can arrive out of order.
  totals.put_post(edit state, id, post)
}
