// Deciding a case: which texts the verdict covers, and what the forum is told.
import tasks
import server/scenarios { power_loss, start, wait }
import ../clients {
  actions, claim_as, client, decide, forum, insult, pills, priority_of, queue, record_of, report,
  review_next, token_settings, verdict_on, with_server,
}

with scenarios

test "a verdict covers copies and confirmed variants, and the rest are queued again" {
  with_server(() => {
    _ = report("lead", pills)
    _ = report("copy", pills.upper_ascii())
    _ = report("confirmed", "{pills}!!")
    _ = report("different", "Never {pills}")
    _ = report("unmarked", "{pills} today")
    expect claim_as("ann") == 1
    _ = report("late", "{pills} tomorrow")

    decided = decide("ann", 1, "remove", confirmed: [2], different: [3])
    expect decided.text_at("decision.moderator") == "ann" and decided.int_at("variants.size") == 1
    for post in ["lead", "copy", "confirmed"] { expect verdict_on(post) == `"remove"` }
    for post in ["different", "unmarked", "late"] { expect verdict_on(post) == "null" }

    expect queue() == [3, 2]
    expect client("bo").get("/cases/2").int_at("lead.id") == 3
    expect client("bo").get("/cases/3").int_at("variants.0.id") == 5
  })
}

test "texts that are all punctuation are variants, so one verdict doesn't cover both" {
  with_server(() => {
    _ = report("p1", "!!!")
    expect report("p2", "???").int_at("post.case") == 1 and priority_of(1) == 200
    review_next("ann", "remove")
    expect actions() == ["hide p1"]
    expect forum().get("/posts/p2").int_at("case") == 2 and priority_of(2) == 132
  })
}

test "a later copy takes the verdict, and a later variant waits for a moderator" {
  with_server(() => {
    _ = report("p1")
    _ = claim_as("ann")
    _ = decide("ann", 1, "keep")
    expect report("p2", " {pills}").text_at("post.verdict") == "keep" and queue().is_empty()
    expect report("p3", "{pills}.").json_at("post.verdict") == "null" and queue() == [2]
  })
}

test "only a case's holder decides it, once, and marks only its variants" {
  with_server(() => {
    _ = report("p1", pills)
    _ = report("p2", "{pills}!")
    _ = report("p3", insult)
    expect decide("ann", 1, "keep").text_at("error") == "not_held"
    _ = claim_as("ann")
    expect decide("bo", 1, "keep").text_at("error") == "not_held"
    expect decide("ann", 9, "keep").status() == 404
    for other in [1, 3, 9] {
      expect decide("ann", 1, "keep", confirmed: [other]).text_at("error") == "not_a_variant"
    }

    expect decide("ann", 1, "keep", [2], [2]).text_at("error") == "marked_twice"

    wait(1h)  // The claim has lapsed, but nobody else has taken the case.
    expect decide("ann", 1, "keep").status() == 200
    expect decide("ann", 1, "remove").text_at("error") == "not_held"
  })
}

test "the forum is told to hide each copy once, including a later one" {
  with_server(() => {
    for post in ["p1", "p2"] { _ = report(post) }
    _ = report("p3", insult)
    review_next("ann", "remove")
    review_next("ann", "keep")
    _ = report("p1", reporter: "sam")
    expect report("p4").json_at("post.is_hidden") == "true"
    expect actions() == ["hide p1", "hide p2", "hide p4"]

    page = forum().get("/actions?after=1&limit=1")
    expect page.body
      == `{"actions":[{"number":2,"post":"p2","action":"hide"}],"next":2,"has_more":true}`
    expect forum().get("/actions?after=3").body == `{"actions":[],"next":3,"has_more":false}`
    expect forum().get("/actions?after=4").text_at("error") == "cursor_ahead"
  })
}

test "a verdict reaches more copies than one batch holds, despite a power loss" {
  set_time_limit(120s)
  with_server(() => {
    for i in 0..600 { _ = report("p{i}") }
    review_next("ann", "remove")
    power_loss()
    start(token_settings())
    wait(5s)
    expect actions().sorted() == List.filled_by(600, i => "hide p{i}").sorted()
    expect record_of("rita") == (600, 0, 98)
  })
}

test "a decision's posts don't wait for its reporter's other cases to be reranked" {
  set_time_limit(120s)
  with_server(() => {
    for i in 0..100 {
      _ = report("variant{i}", "{pills} {i}", reason: "child_safety")
    }

    for i in 0..600 { _ = report("other{i}", insult) }
    expect claim_as("ann") == 1
    expect decide("ann", 1, "remove", confirmed: List.filled_by(99, i => i + 2)).status() == 200
    expect actions() == List.filled_by(100, i => "hide variant{i}")
    expect record_of("rita") == (100, 0, 98)
  })
}

// This runs many times, with a crash, a power loss, a full disk or a failed sync at each write.
test "whatever fails, a decision is saved whole or not at all, and a retry does it once" {
  with_server(() => {
    for post in ["p1", "p2"] { _ = report(post) }
    _ = claim_as("ann")
    ann = client("ann").with_header("idempotency-key", "decision-1")
    replies = simulate(() => tasks.map_index(2, i => {
      if i == 0 { ann.post("/cases/1/decision", `{"verdict":"remove"}`) } else { report("p3") }
    }))

    is_decided = queue().is_empty()
    if replies[0].end is :status(200) { expect is_decided }
    if replies[1].end is :status(201) { expect forum().get("/posts/p3").status() == 200 }
    expect actions().has("hide p1") == is_decided

    expect ann.post("/cases/1/decision", `{"verdict":"remove"}`).status() == 200
    _ = report("p3")
    expect actions() == ["hide p1", "hide p2", "hide p3"] and record_of("rita").0 == 3
  })
}
