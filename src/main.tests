// These tests run the real server on a simulated network, disk and clock.
import server/scenarios { anonymous, kill, start }
import ./clients { client, report, token_settings }

fn with_server(scene: fn()) { scenarios.run(main, settings: token_settings(), scene) }

test "one person's reports on one post count once, even after a crash" with scenarios {
  with_server(() => {
    expect report("p1").status() == 201
    kill()
    start(token_settings())
    expect report("p1").status() == 200
    expect report("p1", reporter: "sam").status() == 201
    expect report("p2").status() == 201
  })
}

test "only the forum submits reports" with scenarios {
  with_server(() => {
    expect anonymous().post("/reports", "\{}").status() == 401
    expect client("stranger").post("/reports", "\{}").status() == 401
    expect client("ann").post("/reports", "\{}").status() == 403
  })
}

test "a malformed report is refused" with scenarios {
  with_server(() => {
    expect report("").text_at("field") == "post"
    expect report("p1", reporter: "r".repeat(201)).text_at("field") == "reporter"
    expect report("p1", reason: "boring").text_at("field") == "reason"
  })
}
