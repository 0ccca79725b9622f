// Filing a report: what is refused, and which text and revision its post then has.
import json
import tasks
import server/scenarios { anonymous, kill, start }
import ../clients {
  actions, appeal, client, forum, insult, is_conflict, pills, queue, record_of, report, review_next,
  threat, token_settings, with_server,
}

with scenarios

// A post's revision, views and reports, and whether it's hidden.
fn summary_of(post: Str) -> (Int, Int, Int, Bool) {
  shown = forum().get("/posts/{post}")
  is_hidden = shown.json_at("is_hidden") == "true"
  (shown.int_at("revision"), shown.int_at("views"), shown.int_at("reports"), is_hidden)
}

test "only the forum submits reports" {
  with_server(() => {
    expect anonymous().post("/reports", "\{}").status() == 401
    expect client("stranger").post("/reports", "\{}").status() == 401
    expect client("ann").post("/reports", "\{}").status() == 403
  })
}

test "a malformed report is refused" {
  with_server(() => {
    expect report("").text_at("field") == "post"
    expect report("p1", reporter: "r".repeat(201)).text_at("field") == "reporter"
    expect report("p1", reason: "boring").text_at("field") == "reason"
    expect report("p1", views: -1).text_at("field") == "views"
    expect report("p1", " \n").text_at("field") == "text"
    expect report("p1", "a".repeat(40_001)).text_at("field") == "text"
    expect forum().get("/posts/p1").status() == 404
  })
}

test "a malformed report gets 400, even if its revision is stale too" {
  with_server(() => {
    _ = report("p1", "Hi", revision: 2)
    review_next("ann", "remove")
    expect report("p1", " ", revision: 1).status() == 400
    expect is_conflict(report("p1", "Hi", revision: 1), "stale_revision")
    expect report("p1", "Hi", views: 10_000_000_001, revision: 1).status() == 400
  })
}

test "a text that shows nothing is refused, and leaves no trace" {
  with_server(() => {
    for text in [
      "\u{200e}",
      "\u{200c}",
      "\u{200d}",
      "\u{3164}",
      "\u{fe0f}",
      "\u{2800}",
      "\u{7}",
      " \u{200e}\n\u{200d}",
    ] {
      reply = report("p1", text)
      expect reply.status() == 400 and reply.text_at("field") == "text"
    }

    expect forum().get("/posts/p1").status() == 404 and queue().is_empty()
    expect forum().get("/reporters/rita").status() == 404

    for i, text in [".", "\u{2764}\u{fe0f}", "hello", "\u{200e}hello"] {
      reply = report("p{i}", text)
      expect reply.status() == 201 and reply.int_at("post.wording") == i + 1
    }
  })
}

test "a slash in an id is sent as %2F, and an id that a path can't hold is still reported" {
  with_server(() => {
    _ = report("t/1", reporter: "site/rita")
    expect forum().get("/reporters/site%2Frita").text_at("id") == "site/rita"
    expect forum().get("/reporters/site/rita").status() == 404
    expect forum().get("/posts/t/1").status() == 404
    expect report("..").status() == 201 and forum().get("/posts/%2E%2E").status() == 400
  })
}

test "a post has its latest text and its highest view count" {
  with_server(() => {
    _ = report("topic/1", views: 90)
    _ = report("topic/1", "Something else", views: 40)
    post = forum().get("/posts/topic%2F1")
    expect (post.int_at("wording"), post.int_at("views"), post.int_at("reports")) == (2, 90, 1)
  })
}

test "a revision is a whole number from 0 to 10^15" {
  with_server(() => {
    fields = `"post":"p3","text":"Hi","reason":"spam","reporter":"rita","views":3`
    for revision in ["-1", "1.5", "1000000000000001", `"1"`, "null"] {
      reply = forum().post("/reports", "\{{fields},\"revision\":{revision}}")
      expect reply.status() == 400 and reply.text_at("field") == "revision"
    }

    expect forum().get("/posts/p3").status() == 404
    for reporter in ["rita", "sam"] {
      expect report("p3", "Hi", reporter, revision: 1_000_000_000_000_000).status() == 201
    }
  })
}

test "each reply that shows a post has its revision, which a repeat can raise" {
  with_server(() => {
    expect report("p1").int_at("post.revision") == 0
    expect report("p1", revision: 7).int_at("post.revision") == 7
    review_next("ann", "remove")
    expect forum().get("/posts/p1").int_at("revision") == 7
    expect appeal("p1").int_at("revision") == 7
  })
}

test "a late report doesn't restore a removed post, but an edit that's undone does" {
  with_server(() => {
    (nice, nasty) = ("Nice weather today", "I know where you live")
    keyed = forum().with_header("idempotency-key", "report-1")
    body = json.object().put("post", "p1").put("text", nice).put("reporter", "rita")
    ritas = body.put("reason", "spam").put("views", 3).put("revision", 1).finish()
    first = keyed.post("/reports", ritas)
    review_next("ann", "keep")
    _ = report("p1", nasty, "sam", "violence", views: 9, revision: 2)
    review_next("ann", "remove")

    late = report("p1", nice, "rita", views: 50, revision: 1)
    expect actions() == ["hide p1"] and summary_of("p1") == (2, 9, 2, true)
    expect is_conflict(late, "stale_revision")

    retry = keyed.post("/reports", ritas)
    expect retry.status() == 201 and retry.body == first.body
    expect actions() == ["hide p1"] and summary_of("p1") == (2, 9, 2, true)

    kill()
    start(token_settings())
    expect is_conflict(
      report("p1", "Something else entirely", "tom", views: 3, revision: 1),
      "stale_revision",
    )
    expect is_conflict(report("p1", "Something else entirely", "tom", views: 3), "stale_revision")
    expect queue().is_empty() and forum().get("/reporters/tom").status() == 404

    expect report("p1", nice, "rita", views: 3, revision: 3).status() == 200
    expect is_conflict(
      report("p1", nasty, "sam", "violence", views: 9, revision: 2),
      "stale_revision",
    )
    expect actions() == ["hide p1", "restore p1"] and summary_of("p1") == (3, 9, 2, false)
    expect record_of("rita") == (0, 1, 33) and record_of("sam") == (1, 0, 66)

    // With no revisions, the last report to arrive says what the text is.
    expect [nasty, nice].map(text => report("p2", text, "uma", views: 3).status()) == [201, 200]
    expect actions(after: 2) == ["hide p2", "restore p2"] and summary_of("p2") == (0, 3, 1, false)
  })
}

test "a post ends up with its newest revision's text, whichever report wins a race" {
  with_server(() => {
    _ = report("kept", insult)
    review_next("ann", "keep")
    _ = report("removed", threat)
    review_next("ann", "remove")
    texts = [pills, insult, threat]
    replies = simulate(only: [], () => {
      tasks.map_index(3, i => report("p1", texts[i], "reader{i}", revision: i))
    })

    accepted = replies.count(reply => reply.status() == 201)
    expect replies[2].status() == 201
      and accepted + replies.count(reply => is_conflict(reply, "stale_revision")) == 3
    expect summary_of("p1") == (2, 0, accepted, true) and actions(after: 1) == ["hide p1"]
  })
}
