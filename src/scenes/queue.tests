// How texts are grouped into cases, and how those are ranked and listed.
import server/scenarios
import ../clients {
  claim_as, client, forum, insult, pills, priority_of, queue, report, threat, with_server,
}

with scenarios

test "identical copies share a wording" {
  with_server(() => {
    expect report("p1").int_at("post.wording") == 1
    expect report("p2", " {pills.upper_ascii()} ").int_at("post.wording") == 1
    expect report("p3", "{pills}!").int_at("post.wording") == 2
  })
}

test "close variants share a case, and other texts don't" {
  with_server(() => {
    _ = report("p1", pills, views: 1)
    _ = report("p2", insult)
    _ = report("p3", pills.replace("pills", "pillz"), views: 2)
    _ = report("p4", "Never {pills}")
    expect queue() == [1, 2]
    case = client("ann").get("/cases/1")
    expect (case.int_at("variants.0.id"), case.int_at("variants.1.id")) == (3, 4)
    expect case.int_at("priority") == 3 * 2 * 50 * 3
  })
}

test "a short text and its variant add up, though they start differently" {
  with_server(() => {
    _ = report("p1", "hate you", "rita", "harassment")
    expect report("p2", "I hate you", "sam", "harassment").int_at("post.case") == 1
    _ = report("p3", "Go back to your village", "tom", "hate")
    expect priority_of(1) == 2000 and claim_as("ann") == 1
  })
}

test "short texts share a case just if they share their runs" {
  with_server(() => {
    (first, second, case) = each(
      ("kill you", "I kill you", 1),
      ("moron", "u moron", 1),
      ("kys", "KYS!", 1),
      ("scam", "scat", 2),
      ("ok", "oh", 2),
    )

    _ = report("p1", first)
    expect report("p2", second).int_at("post.case") == case
  })
}

test "the variants after a case's hundredth wording start another case" {
  with_server(() => {
    for i in 0..103 { _ = report("p{i}", "{pills} {i}") }
    expect queue() == [1, 2]
    expect client("ann").get("/cases/1").int_at("variants.size") == 99
    expect client("ann").get("/cases/2").int_at("variants.size") == 2
  })
}

test "the queue is ranked by severity, audience and the number of reporters" {
  with_server(() => {
    _ = report("p1", pills, views: 10)
    _ = report("p2", insult, views: 10)
    expect queue() == [1, 2]
    _ = report("p2", insult, views: 5000)
    expect queue() == [2, 1]
    for reporter in ["sam", "tom"] { _ = report("p1", pills, reporter) }
    expect queue() == [1, 2]
    _ = report("p3", threat, reason: "violence")
    expect queue() == [3, 1, 2]

    first = client("ann").get("/cases?limit=2")
    expect client("ann").get("/cases?from={first.text_at("next")}").int_at("cases.0.id") == 2
  })
}

test "an excerpt stops short of a character that would take it past 200 bytes" {
  with_server(() => {
    _ = report("p1", "a".repeat(199) + "\u{e9} and more")
    expect client("ann").get("/cases").text_at("cases.0.excerpt") == "a".repeat(199)
  })
}

test "a page has 1 to 200 cases, or 1 to 1000 actions" {
  with_server(() => {
    expect [200, 0, 201].map(n => client("ann").get("/cases?limit={n}").status()) == [200, 400, 400]
    expect [1000, 0, 1001].map(n => forum().get("/actions?limit={n}").status()) == [200, 400, 400]
  })
}
