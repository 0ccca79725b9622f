// When new reports put a kept text back in the queue.
import tasks
import server/scenarios { kill, start }
import ../clients {
  actions, appeal, claim_as, client, decide, first_entry, flags_of, forum, insult, is_conflict,
  pills, priority_of, queue, record_of, reliability_of, report, review_next, threat, token_settings,
  with_server,
}

with scenarios

test "a graver reason reopens a kept text, and a remove of it can be appealed" {
  with_server(() => {
    school = "Meet me behind the school at 3"
    _ = report("p1", school, views: 3)
    review_next("ann", "keep")
    expect reliability_of("rita") == 33
    expect report("p1", school, "sam").status() == 201
    expect report("p1", school, "rita").status() == 200
    expect queue().is_empty() and record_of("sam") == (0, 0, 50)

    toms = report("p2", school.upper_ascii(), "tom", "child_safety", views: 4)
    expect toms.int_at("post.case") == 2 and toms.text_at("post.verdict") == "keep"
    expect ["is_reopened", "is_hidden", "is_under_appeal"].map(flag => toms.json_at("post.{flag}"))
      == ["true", "false", "false"]

    kill()
    start(token_settings())
    expect queue() == [2] and first_entry() == (false, true) and priority_of(2) == 20400
    case = client("ann").get("/cases/2")
    expect case.json_at("lead.reports") == `{"spam":2,"child_safety":1}`
    expect case.json_at("lead.waiting") == `{"spam":1,"child_safety":1}`
    expect is_conflict(appeal("p1"), "reopened")
      and claim_as("ann") is none
      and actions().is_empty()

    expect report("p3", "{school}!", "uma").int_at("post.case") == 3
    expect claim_as("bo") == 2 and decide("bo", 2, "remove").json_at("is_reopened") == "true"
    expect ["p1", "p2", "p3"].map(post => flags_of(post)) == [["is_hidden"], ["is_hidden"], []]
    for reporter in ["rita", "sam", "tom"] { expect reliability_of(reporter) == 66 }

    appealed = appeal("p1")
    expect appealed.status() == 201 and appealed.int_at("case") == 4 and priority_of(4) == 4000
    expect [claim_as("ann"), claim_as("bo"), claim_as("cy")] == [some(3), none, some(4)]
  })
}

test "five people reopen a kept text, and then only a graver reason does" {
  with_server(() => {
    sheep = "You are all sheep"
    _ = report("q0", sheep, "rita", "harassment")
    review_next("ann", "keep")
    for i in 1..=6 { _ = report("q{i}", sheep, "sam") }
    for reporter in ["tom", "uma", "vic"] { _ = report("q0", sheep, reporter) }
    expect queue().is_empty()
    _ = report("q0", sheep, "wes")
    expect queue() == [2] and first_entry() == (false, true) and priority_of(2) == 1000
    review_next("bo", "keep")
    expect flags_of("q0") == ["is_final"]
    expect reliability_of("sam") == 13 and reliability_of("wes") == 33
    for i in 0..5 {
      _ = report("q0", sheep, "reader{i}", "harassment")
      expect reliability_of("reader{i}") == 33 and queue().is_empty()
    }

    _ = report("q0", sheep, "xia", "violence")
    expect queue() == [3] and first_entry() == (false, true) and priority_of(3) == 3000
    expect is_conflict(appeal("q0"), "reopened")

    // The final keep still dismisses what it has answered.
    _ = report("q0", sheep, "zed", "harassment")
    expect reliability_of("zed") == 33 and priority_of(3) == 3000

    expect [claim_as("ann"), claim_as("bo"), claim_as("cy")] == [none, none, some(3)]
    expect decide("cy", 3, "keep").status() == 200 and reliability_of("xia") == 33
    _ = report("q0", sheep, "yan", "violence")
    expect reliability_of("yan") == 33
    expect queue().is_empty() and is_conflict(appeal("q0"), "final") and actions().is_empty()
  })
}

test "a keep answers each text's own reasons, even once their reports have left" {
  with_server(() => {
    village = "Go back to your village"
    _ = report("e1", village, "rita", "hate", revision: 1)
    expect report("e2", "{village}!", "sam").int_at("post.case") == 1
    _ = claim_as("ann")
    _ = decide("ann", 1, "keep", confirmed: [2])
    expect report("e1", "Nice weather today", "rita", "hate", revision: 2).int_at("post.case") == 2
    _ = report("e3", village, "tom", "harassment")
    expect is_conflict(report("e1", village, "uma", "child_safety", revision: 1), "stale_revision")
    expect queue() == [2]

    _ = report("e2", "{village}!", "vic", "harassment")
    case = client("ann").get("/cases/3")
    expect case.json_at("is_reopened") == "true" and case.int_at("priority") == 1000
    expect case.text_at("lead.text") == "{village}!" and case.int_at("variants.size") == 0
  })
}

test "a report that follows an edit reopens a text, which stays open once it leaves" {
  with_server(() => {
    _ = report("kept", pills)
    review_next("ann", "keep")
    _ = report("p1", threat, "sam", "violence")
    review_next("ann", "remove")

    expect report("p1", pills, "sam", "hate").status() == 200
    expect actions() == ["hide p1"] and flags_of("p1") == ["is_hidden", "is_reopened"]
    expect record_of("sam") == (0, 0, 50) and priority_of(3) == 30 * 50

    _ = report("p1", threat, "sam", "violence")
    expect queue() == [3] and priority_of(3) == 0 and flags_of("kept") == ["is_reopened"]

    // Hate wasn't among the text's reasons at this keep either.
    review_next("bo", "keep")
    _ = report("kept", pills, "tom", "hate")
    expect queue() == [4]
  })
}

test "a keep of a text whose reports have all left answers nothing" {
  with_server(() => {
    _ = report("p1", pills)
    _ = claim_as("ann")
    _ = report("p1", insult)
    _ = decide("ann", 1, "keep")
    _ = report("p2", pills, "sam", "other")
    expect flags_of("p2") == ["is_reopened"]
  })
}

test "people who report at the same time reopen a text once" {
  with_server(() => {
    _ = report("p1")
    review_next("ann", "keep")
    for i in 0..3 { _ = report("p1", reporter: "early{i}") }
    _ = simulate(only: [], () => tasks.map_index(3, i => report("p1", reporter: "late{i}")))
    expect queue() == [2] and priority_of(2) == 6 * 2 * 50
  })
}

test "a report that races an appeal is in the one case that opens" {
  with_server(() => {
    _ = report("p1")
    review_next("ann", "keep")
    replies = simulate(only: [], () => tasks.map_index(2, i => {
      if i == 0 { appeal("p1") } else { report("p1", pills, "sam", "violence") }
    }))

    is_appeal = replies[0].status() == 201
    expect queue() == [2] and first_entry() == (is_appeal, not is_appeal) and priority_of(2) == 3000
  })
}

test "a report that races a keep is either judged by it, or reopens the text" {
  with_server(() => {
    _ = report("p1")
    _ = claim_as("ann")
    replies = simulate(only: [], () => tasks.map_index(2, i => {
      if i == 0 { decide("ann", 1, "keep") } else { report("p1", pills, "sam", "violence") }
    }))

    came_after = replies[1].json_at("post.verdict") != "null"
    expect (queue(), reliability_of("sam")) == if came_after { ([2], 50) } else { ([], 33) }
  })
}

test "whatever fails, a report with a new reason is saved only with its reopened case" {
  with_server(() => {
    _ = report("p1")
    review_next("ann", "keep")
    reply = simulate(() => report("p2", pills, "sam", "violence"))
    is_filed = forum().get("/posts/p2").status() == 200
    if reply.end is :status(201) { expect is_filed }
    expect queue() == if is_filed { [2] } else { [] }

    _ = report("p2", pills, "sam", "violence")
    expect queue() == [2] and priority_of(2) == 3000 and actions().is_empty()
  })
}
