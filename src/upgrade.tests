// These start the server on data that the build at 39df4a4 saved. It has these reports:
// - Case 1: Rita's of p1, "hate you", for harassment.
// - Case 2: Sam's of p2, U+200E, for `sexual`.
// - Case 3: Uma's of "moron" and "moron!", the wordings 3 and 4, for `other`.
// - Case 4: Uma's of "scam" and "scat", the wordings 5 and 6, for `other`.
import server/scenarios { power_loss, start }
import ./clients {
  actions, appeal, claim_as, client, decide, forum, priority_of, queue, report, review_next,
  token_settings,
}
import ./main

const old_files: [(Str, [u8])] = embed "../test/old_data/"

// The scene has to start the server.
fn with_old_data(scene: fn()) {
  settings = token_settings() + ["DATA=."]
  scenarios.run(main.main, autostart: false, settings: settings, files: old_files, scene)
}

test "a saved case takes a short variant, and a saved blank text can be decided and appealed"
    with scenarios {
  with_old_data(() => {
    start([])
    expect report("p3", "I hate you", "tom", "harassment").int_at("post.case") == 1
    expect priority_of(1) == 2000 and priority_of(2) == 500
    expect claim_as("ann") == 1 and decide("ann", 1, "remove", confirmed: [7]).status() == 200
    expect client("ann").get("/cases/2").text_at("lead.text") == "\u{200e}"
    review_next("ann", "remove")
    expect report("p4", "\u{200e}").status() == 400 and forum().get("/posts/p4").status() == 404
    expect actions() == ["hide p1", "hide p3", "hide p2"]

    expect appeal("p2").status() == 201
    review_next("bo", "keep")
    expect actions(after: 3) == ["restore p2"]
  })
}

test "saved cases keep their members, and take variants by today's rule, even once split"
    with scenarios {
  with_old_data(() => {
    start([])
    expect client("ann").get("/cases/4").text_at("variants.0.text") == "scat"
    expect report("p3", "scab").int_at("post.case") == 5
    expect report("p4", "Scam!").int_at("post.case") == 4

    _ = report("p5", "moron", reason: "child_safety")
    expect claim_as("ann") == 3 and decide("ann", 3, "keep", different: [4]).status() == 200
    expect report("p6", "u moron").int_at("post.case") == 6
  })
}

test "whatever fails in the first start, saved cases take variants after the next" with scenarios {
  with_old_data(() => {
    simulate(() => start([]))
    power_loss()
    start([])
    expect queue() == [1, 2, 3, 4] and report("p3", "u moron").int_at("post.case") == 3
  })
}
