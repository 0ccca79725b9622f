// These tests run the real server on a simulated network, disk and clock.
import tasks
import server/access_test { Customer }
import server/request_search
import server/scenarios { kill, start, wait }
import server/two_worlds
import ./clients {
  actions, appeal, claim_as, client, decide, first_entry, flags_of, forum, hand_over, insult,
  is_conflict, pills, priority_of, queue, record_of, reliability_of, report, review_next, threat,
  token_settings, with_server,
}

test "an edited post follows the verdict on its new text" with scenarios {
  with_server(() => {
    for post in ["early", "late"] { _ = report(post) }
    _ = report("early", insult)
    expect claim_as("ann") == 1
    _ = decide("ann", 1, "remove")
    _ = report("late", insult)
    expect actions() == ["hide late"]
    review_next("ann", "keep")
    expect actions() == ["hide late", "restore late"]
  })
}

test "a graver reason reopens a kept text, and a remove of it can be appealed" with scenarios {
  with_server(() => {
    school = "Meet me behind the school at 3"
    _ = report("p1", school, views: 3)
    review_next("ann", "keep")
    expect reliability_of("rita") == 33
    expect report("p1", school, "sam").status() == 201
    expect report("p1", school, "rita").status() == 200
    expect queue().is_empty() and record_of("sam") == (0, 0, 50)

    toms = report("p2", school.upper_ascii(), "tom", "child_safety", views: 4)
    expect toms.int_at("post.case") == 2 and toms.text_at("post.verdict") == "keep"
    expect ["is_reopened", "is_hidden", "is_under_appeal"].map(flag => toms.json_at("post.{flag}"))
      == ["true", "false", "false"]

    kill()
    start(token_settings())
    expect queue() == [2] and first_entry() == (false, true) and priority_of(2) == 20400
    case = client("ann").get("/cases/2")
    expect case.json_at("lead.reports") == `{"spam":2,"child_safety":1}`
    expect case.json_at("lead.waiting") == `{"spam":1,"child_safety":1}`
    expect is_conflict(appeal("p1"), "reopened")
      and claim_as("ann") is none
      and actions().is_empty()

    expect report("p3", "{school}!", "uma").int_at("post.case") == 3
    expect claim_as("bo") == 2 and decide("bo", 2, "remove").json_at("is_reopened") == "true"
    expect ["p1", "p2", "p3"].map(post => flags_of(post)) == [["is_hidden"], ["is_hidden"], []]
    for reporter in ["rita", "sam", "tom"] { expect reliability_of(reporter) == 66 }

    appealed = appeal("p1")
    expect appealed.status() == 201 and appealed.int_at("case") == 4 and priority_of(4) == 4000
    expect [claim_as("ann"), claim_as("bo"), claim_as("cy")] == [some(3), none, some(4)]
  })
}

test "five people reopen a kept text, and then only a graver reason does" with scenarios {
  with_server(() => {
    sheep = "You are all sheep"
    _ = report("q0", sheep, "rita", "harassment")
    review_next("ann", "keep")
    for i in 1..=6 { _ = report("q{i}", sheep, "sam") }
    for reporter in ["tom", "uma", "vic"] { _ = report("q0", sheep, reporter) }
    expect queue().is_empty()
    _ = report("q0", sheep, "wes")
    expect queue() == [2] and first_entry() == (false, true) and priority_of(2) == 1000
    review_next("bo", "keep")
    expect flags_of("q0") == ["is_final"]
    expect reliability_of("sam") == 13 and reliability_of("wes") == 33
    for i in 0..5 {
      _ = report("q0", sheep, "reader{i}", "harassment")
      expect reliability_of("reader{i}") == 33 and queue().is_empty()
    }

    _ = report("q0", sheep, "xia", "violence")
    expect queue() == [3] and first_entry() == (false, true) and priority_of(3) == 3000
    expect is_conflict(appeal("q0"), "reopened")

    // The final keep still dismisses what it has answered.
    _ = report("q0", sheep, "zed", "harassment")
    expect reliability_of("zed") == 33 and priority_of(3) == 3000

    expect [claim_as("ann"), claim_as("bo"), claim_as("cy")] == [none, none, some(3)]
    expect decide("cy", 3, "keep").status() == 200 and reliability_of("xia") == 33
    _ = report("q0", sheep, "yan", "violence")
    expect reliability_of("yan") == 33
    expect queue().is_empty() and is_conflict(appeal("q0"), "final") and actions().is_empty()
  })
}

test "a keep answers each text's own reasons, even once their reports have left" with scenarios {
  with_server(() => {
    village = "Go back to your village"
    _ = report("e1", village, "rita", "hate", revision: 1)
    expect report("e2", "{village}!", "sam").int_at("post.case") == 1
    _ = claim_as("ann")
    _ = decide("ann", 1, "keep", confirmed: [2])
    expect report("e1", "Nice weather today", "rita", "hate", revision: 2).int_at("post.case") == 2
    _ = report("e3", village, "tom", "harassment")
    expect is_conflict(report("e1", village, "uma", "child_safety", revision: 1), "stale_revision")
    expect queue() == [2]

    _ = report("e2", "{village}!", "vic", "harassment")
    case = client("ann").get("/cases/3")
    expect case.json_at("is_reopened") == "true" and case.int_at("priority") == 1000
    expect case.text_at("lead.text") == "{village}!" and case.int_at("variants.size") == 0
  })
}

test "a report that follows an edit reopens a text, which stays open once it leaves"
    with scenarios {
  with_server(() => {
    _ = report("kept", pills)
    review_next("ann", "keep")
    _ = report("p1", threat, "sam", "violence")
    review_next("ann", "remove")

    expect report("p1", pills, "sam", "hate").status() == 200
    expect actions() == ["hide p1"] and flags_of("p1") == ["is_hidden", "is_reopened"]
    expect record_of("sam") == (0, 0, 50) and priority_of(3) == 30 * 50

    _ = report("p1", threat, "sam", "violence")
    expect queue() == [3] and priority_of(3) == 0 and flags_of("kept") == ["is_reopened"]

    // Hate wasn't among the text's reasons at this keep either.
    review_next("bo", "keep")
    _ = report("kept", pills, "tom", "hate")
    expect queue() == [4]
  })
}

test "a keep of a text whose reports have all left answers nothing" with scenarios {
  with_server(() => {
    _ = report("p1", pills)
    _ = claim_as("ann")
    _ = report("p1", insult)
    _ = decide("ann", 1, "keep")
    _ = report("p2", pills, "sam", "other")
    expect flags_of("p2") == ["is_reopened"]
  })
}

const nice_photo = "Nice photo"

// Ann keeps k1, in case 1, and removes p1.
fn keep_one_and_remove_another() {
  _ = report("k1", nice_photo)
  review_next("ann", "keep")
  _ = report("p1", "I know where you live", "sam", "violence")
  review_next("ann", "remove")
}

test "a hidden post that's moved to a text that it reopens stays hidden until that's decided"
    with scenarios {
  with_server(() => {
    keep_one_and_remove_another()
    toms = report("p1", nice_photo, "tom", "child_safety", revision: 1)
    expect toms.status() == 201 and toms.json_at("post.is_hidden") == "true"
    expect toms.json_at("post.is_reopened") == "true" and priority_of(3) == 5000
    _ = report("p1", nice_photo, "uma", revision: 1)
    kill()
    start(token_settings())
    wait(5s)
    expect actions() == ["hide p1"]

    (verdict, action) = each(("keep", "restore p1"), ("remove", "hide k1"))
    expect claim_as("bo") == 3 and decide("bo", 3, verdict).status() == 200
    expect actions(after: 1) == [action]
  })
}

test "a hidden post that's moved to a kept text is restored at once, unless that's under appeal"
    with scenarios {
  with_server(() => {
    keep_one_and_remove_another()
    is_appealed = each(false, true)
    if is_appealed { _ = appeal("k1") }
    _ = report("p1", nice_photo, "tom", revision: 1)
    if is_appealed {
      expect actions() == ["hide p1"] and flags_of("p1") == ["is_hidden", "is_under_appeal"]
      review_next("bo", "keep")
    }

    expect queue().is_empty() and actions() == ["hide p1", "restore p1"]
  })
}

test "a hidden post stops waiting once it's moved on to a kept text that isn't queued"
    with scenarios {
  with_server(() => {
    garden = "Lovely garden"
    _ = (report("k1", nice_photo), report("k2", garden))
    for _ in 0..2 { review_next("ann", "keep") }
    _ = report("p1", "I know where you live", "sam", "violence")
    review_next("ann", "remove")
    expect report("p1", nice_photo, "tom", "child_safety", revision: 1).int_at("post.case") == 4
    expect priority_of(4) == 5000 and actions() == ["hide p1"]

    expect report("p1", garden, "uma", revision: 2).json_at("post.is_hidden") == "false"
    expect priority_of(4) == 5000 and actions() == ["hide p1", "restore p1"]

    expect claim_as("bo") == 4 and decide("bo", 4, "remove").status() == 200
    expect actions(after: 2) == ["hide k1"]
  })
}

test "a post that waited is restored in its place among the copies, by a later keep"
    with scenarios {
  with_server(() => {
    keep_one_and_remove_another()
    _ = report("p1", nice_photo, "tom", "child_safety", revision: 1)
    _ = report("q1", nice_photo)
    review_next("bo", "remove")
    _ = appeal("p1")
    review_next("cy", "keep")
    expect actions(after: 1) == ["hide k1", "hide q1", "restore k1", "restore p1", "restore q1"]
  })
}

test "a hidden post that races an appeal of its new text is restored only if it comes first"
    with scenarios {
  with_server(() => {
    keep_one_and_remove_another()
    replies = simulate(only: [], () => tasks.map_index(2, i => {
      if i == 0 { appeal("k1") } else { report("p1", nice_photo, "tom", revision: 1) }
    }))

    came_after = replies[1].json_at("post.is_under_appeal") == "true"
    expect actions(after: 1) == if came_after { [] } else { ["restore p1"] }
  })
}

test "whatever fails, a report that reopens a hidden post's new text doesn't restore it"
    with scenarios {
  with_server(() => {
    keep_one_and_remove_another()
    _ = simulate(() => report("p1", nice_photo, "tom", "child_safety", revision: 1))
    _ = report("p1", nice_photo, "tom", "child_safety", revision: 1)
    expect queue() == [3] and actions() == ["hide p1"]
  })
}

test "people who report at the same time reopen a text once" with scenarios {
  with_server(() => {
    _ = report("p1")
    review_next("ann", "keep")
    for i in 0..3 { _ = report("p1", reporter: "early{i}") }
    _ = simulate(only: [], () => tasks.map_index(3, i => report("p1", reporter: "late{i}")))
    expect queue() == [2] and priority_of(2) == 6 * 2 * 50
  })
}

test "a report that races an appeal is in the one case that opens" with scenarios {
  with_server(() => {
    _ = report("p1")
    review_next("ann", "keep")
    replies = simulate(only: [], () => tasks.map_index(2, i => {
      if i == 0 { appeal("p1") } else { report("p1", pills, "sam", "violence") }
    }))

    is_appeal = replies[0].status() == 201
    expect queue() == [2] and first_entry() == (is_appeal, not is_appeal) and priority_of(2) == 3000
  })
}

test "a report that races a keep is either judged by it, or reopens the text" with scenarios {
  with_server(() => {
    _ = report("p1")
    _ = claim_as("ann")
    replies = simulate(only: [], () => tasks.map_index(2, i => {
      if i == 0 { decide("ann", 1, "keep") } else { report("p1", pills, "sam", "violence") }
    }))

    came_after = replies[1].json_at("post.verdict") != "null"
    expect (queue(), reliability_of("sam")) == if came_after { ([2], 50) } else { ([], 33) }
  })
}

test "whatever fails, a report with a new reason is saved only with its reopened case"
    with scenarios {
  with_server(() => {
    _ = report("p1")
    review_next("ann", "keep")
    reply = simulate(() => report("p2", pills, "sam", "violence"))
    is_filed = forum().get("/posts/p2").status() == 200
    if reply.end is :status(201) { expect is_filed }
    expect queue() == if is_filed { [2] } else { [] }

    _ = report("p2", pills, "sam", "violence")
    expect queue() == [2] and priority_of(2) == 3000 and actions().is_empty()
  })
}

// The service has one forum, so the access test's customers share everything, and only roles
// differ.
fn set_up_customer(name: Str) -> Customer {
  text = if name == access_test.names[0] { pills } else { insult }
  _ = report("{name}-1", text, reporter: name, reason: "child_safety")
  _ = report("{name}-2", "{text}!", reporter: name)
  case = claim_as("ann") else panic("a case was just reported")
  _ = (hand_over("ann", case, "cy"), hand_over("cy", case, "ann"))
  _ = client("ann").delete("/cases/{case}/claim")
  review_next("ann", "remove")
  _ = appeal("{name}-1")
  _ = (forum().get("/posts/{name}-1"), forum().get("/reporters/{name}"), claim_as("bo"))
  Customer {
    people: [forum(), client("ann"), client("bo")],
    refused: [
      (forum(), "/cases/*"),
      (forum(), "/claims"),
      (client("ann"), "/* except /cases/* /claims /healthz"),
    ],
  }
}

test "the forum and the moderators can't use each other's routes" with scenarios {
  set_time_limit(5m)
  access_test.run(with_server, set_up_customer, [:shared("/*")])
}

test "moderators can't tell who reported" with scenarios {
  set_time_limit(120s)
  two_worlds.run(with_server, worlds => {
    _ = report("p1", pills)
    _ = worlds.secretly_either(
      owner: forum(),
      outsiders: [client("ann"), client("bo")],
      () => report("p2", "{pills}!", reporter: "rita"),
      () => report("p2", "{pills}!", reporter: "sam"),
    )

    _ = (forum().get("/reporters/rita"), queue(), client("ann").get("/cases/1"))
    expect decide("bo", 1, "keep").status() == 409 and claim_as("bo") == 1
    expect ["ann", "bo"].map(name => client(name).delete("/cases/1/claim").status()) == [409, 204]
    expect claim_as("ann") == 1
    expect [("bo", "ann"), ("ann", "bo"), ("bo", "ann")].map(((sender, to)) => {
      hand_over(sender, 1, to).status()
    }) == [409, 200, 200]

    expect decide("ann", 1, "remove", confirmed: [1]).status() == 400
    expect decide("ann", 1, "remove", confirmed: [2]).status() == 200
    expect appeal("p2").status() == 201 and claim_as("bo") == 2
    worlds.also_get(["/cases?limit=1"])
  })
}

// This sends thousands of generated requests, and fails if one breaks a rule, panics or gets a 500.
test "no sequence of requests breaks a rule" (seed: request_search.Seed) with scenarios {
  request_search.run(with_server, seed, set_up_customer)
}
