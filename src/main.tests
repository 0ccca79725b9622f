// These tests run the real server on a simulated network, disk and clock.
import server/scenarios { anonymous, kill, start }
import ./clients { client, forum, pills, report, token_settings }

fn with_server(scene: fn()) { scenarios.run(main, settings: token_settings(), scene) }

test "one person's reports on one post count once, even after a crash" with scenarios {
  with_server(() => {
    expect report("p1").status() == 201
    kill()
    start(token_settings())
    expect report("p1").status() == 200
    expect report("p1", reporter: "sam").status() == 201
    expect report("p2").status() == 201
    expect forum().get("/posts/p1").int_at("reports") == 2
  })
}

test "only the forum submits reports" with scenarios {
  with_server(() => {
    expect anonymous().post("/reports", "\{}").status() == 401
    expect client("stranger").post("/reports", "\{}").status() == 401
    expect client("ann").post("/reports", "\{}").status() == 403
  })
}

test "a malformed report is refused" with scenarios {
  with_server(() => {
    expect report("").text_at("field") == "post"
    expect report("p1", reporter: "r".repeat(201)).text_at("field") == "reporter"
    expect report("p1", reason: "boring").text_at("field") == "reason"
    expect report("p1", views: -1).text_at("field") == "views"
    expect report("p1", " \n").text_at("field") == "text"
    expect report("p1", "a".repeat(40_001)).text_at("field") == "text"
    expect forum().get("/posts/p1").status() == 404
  })
}

test "identical copies share a wording" with scenarios {
  with_server(() => {
    expect report("p1").int_at("post.wording") == 1
    expect report("p2", " {pills.upper_ascii()} ").int_at("post.wording") == 1
    expect report("p3", "{pills}!").int_at("post.wording") == 2
  })
}

test "a post has its latest text and its highest view count" with scenarios {
  with_server(() => {
    _ = report("topic/1", views: 90)
    _ = report("topic/1", "Something else", views: 40)
    post = forum().get("/posts/topic%2F1")
    expect (post.int_at("wording"), post.int_at("views"), post.int_at("reports")) == (2, 90, 1)
  })
}
