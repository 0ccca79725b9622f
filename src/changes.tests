// Changing the state and running its rules, for the tests that have no server.
import server/saved_state
import ./access
import ./spreading { Batch }
import ./state { State }

// Makes one change for this user, and returns the name of the first rule that it breaks, or "".
pub fn rule_broken_by(edit state: State, user: Str, now: Moment, make: fn(edit State)) -> Text {
  before = copy state
  make(edit state)
  role = if user == "forum" { access.forum_role } else { 0 }
  var tx = saved_state.fake_tx(user, now, role: role)
  saved_state.run_rules(before, state, edit tx)
  if tx.broken_rule is some(broken) { "{broken.text()}" } else { "" }
}

// Makes one change, which has to pass the rules and stay within its batch.
pub fn change(edit state: State, user: Str, take batch: Batch, make: fn(edit State, edit Batch)) {
  now = batch.now
  expect rule_broken_by(edit state, user, now, changed => make(edit changed, edit batch)) == ""
  expect batch.rows >= 0
}
