// Which verdict judges a report, and what that does to its reporter's other cases.
import server/scenarios { wait }
import ../clients {
  appeal, client, forum, insult, pills, queue, record_of, report, review_next, threat, with_server,
}

with scenarios

test "a verdict changes reliability, which reranks the open cases" {
  with_server(() => {
    _ = report("p1", threat, "rita", "violence")
    _ = report("p2", pills, "rita")
    _ = report("p3", insult, "sam")
    expect record_of("rita") == (0, 0, 50) and queue() == [1, 2, 3]
    review_next("ann", "keep")
    expect record_of("rita") == (0, 1, 33) and queue() == [3, 2]
    review_next("ann", "remove")
    expect record_of("sam") == (1, 0, 66)
    expect forum().get("/reporters/nobody").status() == 404
  })
}

test "a report of a text that's already removed is judged at once, and only once" {
  with_server(() => {
    _ = report("p1", pills, "rita")
    review_next("ann", "remove")
    _ = report("p2", insult, "sam")
    for _ in 0..3 { _ = report("p1", pills, "sam") }
    expect record_of("sam") == (1, 0, 66)
    expect client("ann").get("/cases/2").int_at("priority") == 2 * 66
  })
}

test "a report that comes after a keep waits for the next verdict, unless the keep is final" {
  with_server(() => {
    _ = report("p1")
    expect client("ann").get("/cases/1").json_at("lead.waiting") == `{"spam":1}`
    review_next("ann", "keep")
    _ = report("p1", reporter: "sam", reason: "other")
    expect record_of("rita") == (0, 1, 33) and record_of("sam") == (0, 0, 50)
    expect client("ann").get("/cases/1").json_at("lead.waiting") == `{"other":1}`

    _ = appeal("p1")
    review_next("bo", "keep")
    _ = report("p1", reporter: "tom")
    expect record_of("sam") == (0, 1, 33) and record_of("tom") == (0, 1, 33)
    expect client("ann").get("/cases/2").json_at("lead.waiting") == "\{}"
  })
}

test "a new reliability reaches more pending reports than one batch holds" {
  set_time_limit(120s)
  with_server(() => {
    for i in 0..600 { _ = report("p{i}") }
    _ = report("other", threat, reason: "child_safety", views: 1_000_000)
    review_next("ann", "keep")
    wait(5s)
    expect client("ann").get("/cases/1").int_at("priority") == 600 * 2 * 33
  })
}
