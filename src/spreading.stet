// Carrying a verdict to the posts that it covers.
//
// A spam wave can have more copies than one change should touch. So each change has a budget of
// rows, and leaves the rest in a backlog for a job. The rows that are left are found by an index,
// so a new verdict can overtake one that's still spreading.

import server/http
import server/jobs
import ./state { Action, State, WordingId, database }

// What's left of one change's budget.
pub data Batch { now: Moment, rows: Int = 500 }

pub fn add_jobs(edit router: http.Router<Text>) {
  router.background(() => {
    jobs.when_due(
      database,
      s => s.unspread.times(it => it.due),
      (state, tx, id) => {
        var batch = Batch { now: tx.now }
        spread(edit state, id, edit batch)
      },
    )
  })
}

pub fn spread(edit state: State, id: WordingId, edit batch: Batch) {
  verdict = state.wording(id).verdict() else panic("only a decided wording is spread")
  outdated = (id, verdict is not :remove)
  for post in state.posts.all_with_key(it => it.wording, outdated).limit(batch.rows).keys() {
    update_visibility(edit state, post)
    batch.rows -= 1
  }

  if state.posts.count_by(it => it.wording, outdated) == 0 {
    state.unspread.remove(id)
  } else {
    state.unspread.put(id, next_turn(state.unspread.get(id), batch.now))
  }
}

// A job's step has to change its row's time, even if the clock hasn't moved.
fn next_turn(last: Moment?, now: Moment) -> Moment {
  if last == some(now) { now + 1ms } else { now }
}

// Hides or restores a post, as the verdict on its text requires. Without a verdict it stays as it
// is, so an edit alone doesn't bring back a hidden post.
pub fn update_visibility(edit state: State, id: Str) {
  var post = state.posts.get(id) else panic("a post is saved before it's updated")
  verdict = state.wording(post.wording).verdict() else return
  should_hide = verdict is :remove
  if post.is_hidden == should_hide { return }

  number = state.actions.size() + 1
  state.actions.insert(number, Action { post: id, hides: should_hide })
  post.is_hidden = should_hide
  post.last_action = number
  state.posts.put(id, post)
}
