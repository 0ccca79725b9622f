// Whether a post is hidden once a report has moved it to another text.
import tasks
import server/scenarios { kill, start, wait }
import ../clients {
  actions, appeal, claim_as, decide, flags_of, insult, priority_of, queue, report, review_next,
  token_settings, with_server,
}

with scenarios

const nice_photo = "Nice photo"

// Ann keeps k1, in case 1, and removes p1.
fn keep_one_and_remove_another() {
  _ = report("k1", nice_photo)
  review_next("ann", "keep")
  _ = report("p1", "I know where you live", "sam", "violence")
  review_next("ann", "remove")
}

test "an edited post follows the verdict on its new text" {
  with_server(() => {
    for post in ["early", "late"] { _ = report(post) }
    _ = report("early", insult)
    expect claim_as("ann") == 1
    _ = decide("ann", 1, "remove")
    _ = report("late", insult)
    expect actions() == ["hide late"]
    review_next("ann", "keep")
    expect actions() == ["hide late", "restore late"]
  })
}

test "a hidden post that's moved to a text that it reopens stays hidden until that's decided" {
  with_server(() => {
    keep_one_and_remove_another()
    toms = report("p1", nice_photo, "tom", "child_safety", revision: 1)
    expect toms.status() == 201 and toms.json_at("post.is_hidden") == "true"
    expect toms.json_at("post.is_reopened") == "true" and priority_of(3) == 5000
    _ = report("p1", nice_photo, "uma", revision: 1)
    kill()
    start(token_settings())
    wait(5s)
    expect actions() == ["hide p1"]

    (verdict, action) = each(("keep", "restore p1"), ("remove", "hide k1"))
    expect claim_as("bo") == 3 and decide("bo", 3, verdict).status() == 200
    expect actions(after: 1) == [action]
  })
}

test "a hidden post that's moved to a kept text is restored at once, unless that's under appeal" {
  with_server(() => {
    keep_one_and_remove_another()
    is_appealed = each(false, true)
    if is_appealed { _ = appeal("k1") }
    _ = report("p1", nice_photo, "tom", revision: 1)
    if is_appealed {
      expect actions() == ["hide p1"] and flags_of("p1") == ["is_hidden", "is_under_appeal"]
      review_next("bo", "keep")
    }

    expect queue().is_empty() and actions() == ["hide p1", "restore p1"]
  })
}

test "a hidden post stops waiting once it's moved on to a kept text that isn't queued" {
  with_server(() => {
    garden = "Lovely garden"
    _ = (report("k1", nice_photo), report("k2", garden))
    for _ in 0..2 { review_next("ann", "keep") }
    _ = report("p1", "I know where you live", "sam", "violence")
    review_next("ann", "remove")
    expect report("p1", nice_photo, "tom", "child_safety", revision: 1).int_at("post.case") == 4
    expect priority_of(4) == 5000 and actions() == ["hide p1"]

    expect report("p1", garden, "uma", revision: 2).json_at("post.is_hidden") == "false"
    expect priority_of(4) == 5000 and actions() == ["hide p1", "restore p1"]

    expect claim_as("bo") == 4 and decide("bo", 4, "remove").status() == 200
    expect actions(after: 2) == ["hide k1"]
  })
}

test "a post that waited is restored in its place among the copies, by a later keep" {
  with_server(() => {
    keep_one_and_remove_another()
    _ = report("p1", nice_photo, "tom", "child_safety", revision: 1)
    _ = report("q1", nice_photo)
    review_next("bo", "remove")
    _ = appeal("p1")
    review_next("cy", "keep")
    expect actions(after: 1) == ["hide k1", "hide q1", "restore k1", "restore p1", "restore q1"]
  })
}

test "a hidden post that races an appeal of its new text is restored only if it comes first" {
  with_server(() => {
    keep_one_and_remove_another()
    replies = simulate(only: [], () => tasks.map_index(2, i => {
      if i == 0 { appeal("k1") } else { report("p1", nice_photo, "tom", revision: 1) }
    }))

    came_after = replies[1].json_at("post.is_under_appeal") == "true"
    expect actions(after: 1) == if came_after { [] } else { ["restore p1"] }
  })
}

test "whatever fails, a report that reopens a hidden post's new text doesn't restore it" {
  with_server(() => {
    keep_one_and_remove_another()
    _ = simulate(() => report("p1", nice_photo, "tom", "child_safety", revision: 1))
    _ = report("p1", nice_photo, "tom", "child_safety", revision: 1)
    expect queue() == [3] and actions() == ["hide p1"]
  })
}
