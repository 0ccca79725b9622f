// When a post is hidden or restored, what the forum is told, and which text the post has.

part of rules

pub fn enforce_post_rules(before: State, after: State, edit tx: Tx) {
  follow_verdicts = tx.keeps_rule(
    "only the verdict on its text hides or restores a post",
    posts_follow_verdicts(before, after),
  )
  proved require follow_verdicts

  stay_hidden = tx.keeps_rule(
    "a hidden post isn't restored as it moves to a text that's in the queue",
    moves_restore_nothing_queued(before, after),
  )
  proved require stay_hidden

  tx.guard_rule(
    "a hidden post that moves to a kept text in the queue waits for just the next verdict",
    moved_posts_wait(before, after),
  )

  is_told = tx.keeps_rule(
    "the forum is told of each post that's hidden or restored",
    forum_is_told(before, after),
  )
  proved require is_told

  tx.guard_rule(
    "actions are only added, in order, and agree with their posts",
    actions_are_true(before, after),
  )

  never_fall =
    tx.keeps_rule("a post's revision never goes down", revisions_never_fall(before, after))
  proved require never_fall

  tx.guard_rule(
    "a post is filed under a text that was reported for it",
    posts_have_reported_texts(before, after),
  )
}

fn posts_follow_verdicts(before: State, after: State) -> Bool {
  after.posts.all_changes(before.posts, (_, was, now) => {
    now is some(post) and (not is_flipped(was, post) or matches_verdict(after, post))
  })
}

// A post that the service hasn't heard of is visible.
fn is_flipped(was: Post?, post: Post) -> Bool { post.is_hidden != (was?.is_hidden else false) }

fn matches_verdict(state: State, post: Post) -> Bool {
  wording = state.wordings.get(post.wording) else return false
  latest = wording.decisions.last() else return false
  post.is_hidden == (latest.verdict is :remove)
    and (post.is_hidden or post.skipped_verdicts < wording.decisions.size)
}

fn moves_restore_nothing_queued(before: State, after: State) -> Bool {
  after.posts.all_changes(before.posts, (_, was, now) => {
    earlier = was else return true
    post = now else return false
    is_restored = earlier.is_hidden and not post.is_hidden
    not (is_restored and earlier.wording != post.wording and is_in_open_case(after, post.wording))
  })
}

// From then on, `posts_follow_verdicts` keeps the post hidden until there's another verdict.
fn moved_posts_wait(before: State, after: State) -> Bool {
  after.posts.all_changes(before.posts, (_, was, now) => {
    post = now else return false
    earlier = was else return post.skipped_verdicts == 0
    if earlier.wording == post.wording { return post.skipped_verdicts == earlier.skipped_verdicts }
    wording = after.wordings.get(post.wording) else return false
    is_kept = wording.decisions.last()?.verdict is some(:keep)
    waits = earlier.is_hidden and is_kept and is_in_open_case(after, post.wording)
    post.skipped_verdicts == if waits { wording.decisions.size } else { 0 }
  })
}

fn forum_is_told(before: State, after: State) -> Bool {
  after.posts.all_changes(before.posts, (id, was, now) => {
    now is some(post) and (not is_flipped(was, post) or has_new_action(before, after, id, post))
  })
}

fn has_new_action(before: State, after: State, id: Str, post: Post) -> Bool {
  number = post.last_action else return false
  not before.actions.has(number)
    and after.actions.get(number) == some(Action { post: id, hides: post.is_hidden })
}

fn actions_are_true(before: State, after: State) -> Bool {
  after.actions.all_changes(before.actions, (number, was, now) => {
    was is none
      and before.actions.size() < number <= after.actions.size()
      and now is some(action)
      and after.posts.get(action.post)?.is_hidden == some(action.hides)
  })
}

fn revisions_never_fall(before: State, after: State) -> Bool {
  after.posts.all_changes(before.posts, (_, was, now) => {
    now is some(post) and post.revision >= (was?.revision else 0)
  })
}

fn posts_have_reported_texts(before: State, after: State) -> Bool {
  after.posts.all_changes(before.posts, (id, was, now) => {
    now is some(post)
      and (was?.wording == some(post.wording) or was_reported_as(after, id, post.wording))
  })
}

// Every report is in this index under its reason, so a much-reported post costs no more.
fn was_reported_as(state: State, post: Str, wording: WordingId) -> Bool {
  Reason.all.any(reason => {
    state.reports.all_with_key(it => it.reason, (wording, reason.name)).under(post).count() > 0
  })
}
