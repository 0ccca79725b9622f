// Reporting the same post again.
import tasks
import server/scenarios { kill, start }
import ../clients {
  actions, claim_as, client, decide, first_entry, forum, pills, priority_of, queue, record_of,
  report, review_next, threat, token_settings, with_server,
}

with scenarios

const photos = "Message me for photos"

// How many reports of a case's lead give each reason, as JSON.
fn reasons_in(case: Int) -> Text { client("ann").get("/cases/{case}").json_at("lead.reports") }

test "one person's reports on one post count once, even after a crash" {
  with_server(() => {
    expect report("p1").status() == 201
    kill()
    start(token_settings())
    expect report("p1").status() == 200
    expect report("p1", reporter: "sam").status() == 201
    expect report("p2").status() == 201
    expect forum().get("/posts/p1").int_at("reports") == 2
  })
}

test "a case adds up its copies, and a repeat with no graver reason adds nothing" {
  with_server(() => {
    _ = report("p1", views: 3)
    _ = report("p2", reason: "hate", views: 4)
    for reason in ["spam", "other"] { _ = report("p1", reason: reason, views: 3) }
    case = client("ann").get("/cases/1")
    expect case.int_at("priority") == (2 + 30) * 50 * 4
    expect (case.int_at("lead.posts"), case.int_at("views")) == (2, 7)
    expect case.json_at("lead.reports") == `{"spam":1,"hate":1}`
    expect client("ann").get("/cases/2").status() == 404
  })
}

test "an edited post takes its views and a repeated report to its new case" {
  with_server(() => {
    for reporter in ["rita", "sam"] { _ = report("p1", pills, reporter, views: 7) }
    expect report("p1", threat, "rita", "violence").status() == 200
    expect client("ann").get("/cases/1").int_at("priority") == 2 * 50
    expect client("ann").get("/cases/2").int_at("priority") == 60 * 50 * 4
  })
}

test "a repeat's graver reason replaces the report's, which still counts once" {
  with_server(() => {
    _ = report("p1", photos)
    _ = report("p2", "Go back to your village", "sam", "hate")
    for reason in ["child_safety", "spam"] {
      repeat = report("p1", photos, reason: reason)
      expect repeat.status() == 200 and repeat.json_at("is_repeat") == "true"
      expect queue() == [1, 2] and priority_of(1) == 5000 and priority_of(2) == 1500
      expect reasons_in(1) == `{"child_safety":1}` and repeat.int_at("post.reports") == 1
    }

    kill()
    start(token_settings())
    expect claim_as("ann") == 1 and decide("ann", 1, "remove").status() == 200
    expect record_of("rita") == (1, 0, 66)
  })
}

test "a repeat whose graver reason no keep has answered waits, and reopens the text" {
  with_server(() => {
    _ = report("p1", photos)
    review_next("ann", "keep")
    expect record_of("rita") == (0, 1, 33)
    expect report("p1", photos, reason: "child_safety").status() == 200
    expect queue() == [2] and first_entry() == (false, true) and priority_of(2) == 5000
    expect record_of("rita") == (0, 0, 50) and claim_as("ann") is none

    expect claim_as("bo") == 2 and decide("bo", 2, "keep").status() == 200
    expect record_of("rita") == (0, 1, 33)
    _ = report("p1", photos, reason: "child_safety")
    expect queue().is_empty() and record_of("rita") == (0, 1, 33)
  })
}

test "a repeat's graver reason is ignored if a keep has answered it, but not under a remove" {
  with_server(() => {
    _ = report("p1", photos)
    _ = report("p1", photos, "sam", "hate")
    review_next("ann", "keep")
    expect report("p1", photos, reason: "harassment").status() == 200
    expect queue().is_empty() and record_of("rita") == (0, 1, 33)
    expect reasons_in(1) == `{"spam":1,"hate":1}`

    _ = report("p2", "Buy cheap pills now", "tom")
    review_next("ann", "remove")
    expect report("p2", "Buy cheap pills now", "tom", "hate").status() == 200
    expect reasons_in(2) == `{"hate":1}` and record_of("tom") == (1, 0, 66)
    expect queue().is_empty() and actions() == ["hide p2"]
  })
}

test "a report that waits under a keep is raised only to a reason that isn't answered" {
  with_server(() => {
    village = "Go back to your village"
    _ = report("p1", village, "rita", "hate")
    review_next("ann", "keep")
    expect report("p1", village, "sam", "spam").status() == 201
    expect report("p1", village, "sam", "harassment").status() == 200
    expect queue().is_empty() and priority_of(1) == 100
    expect client("ann").get("/cases/1").json_at("lead.waiting") == `{"spam":1}`

    _ = report("p1", village, "sam", "violence")
    expect queue() == [2] and priority_of(2) == 3000
    expect client("ann").get("/cases/2").json_at("lead.waiting") == `{"violence":1}`
  })
}

test "one person's repeats that race leave one report, with the gravest reason" {
  with_server(() => {
    _ = report("p1")
    review_next("ann", "keep")
    reasons = ["hate", "child_safety", "violence"]
    _ = simulate(only: [], () => tasks.map_index(3, i => report("p1", reason: reasons[i])))
    expect queue() == [2] and priority_of(2) == 5000 and reasons_in(2) == `{"child_safety":1}`
  })
}
