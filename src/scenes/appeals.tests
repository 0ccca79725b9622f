// Appealing a verdict.
import tasks
import server/scenarios { wait }
import ../clients {
  actions, appeal, claim_as, client, decide, first_entry, insult, pills, priority_of, queue,
  record_of, report, review_next, with_server,
}

with scenarios

test "an appeal skips the moderator who decided, and restores identical copies" {
  with_server(() => {
    for post in ["p1", "p2"] { _ = report(post) }
    _ = report("variant", "{pills}!", reporter: "sam")
    _ = claim_as("ann")
    _ = decide("ann", 1, "remove", confirmed: [2])
    expect appeal("p1", "I'm a pharmacist").json_at("is_under_appeal") == "true"

    _ = report("p3", insult, reporter: "tom")
    expect queue() == [2, 3] and claim_as("ann") == 3
    expect decide("ann", 2, "remove").text_at("error") == "not_held"
    expect client("bo").post("/claims", "").text_at("appeal.statement") == "I'm a pharmacist"

    // Ann isn't given it even when there's nothing else, and Bo's claim has lapsed.
    _ = decide("ann", 3, "keep")
    wait(1h)
    expect claim_as("ann") is none

    expect decide("bo", 2, "keep").status() == 200
    expect actions(after: 3) == ["restore p1", "restore p2"]
    expect record_of("rita") == (0, 2, 25) and record_of("sam") == (1, 0, 66)
  })
}

test "an overturned verdict goes to a third moderator, and an upheld one is final" {
  with_server(() => {
    _ = report("p1")
    review_next("ann", "keep")
    _ = appeal("p1")
    review_next("bo", "remove")
    _ = appeal("p1")
    expect claim_as("ann") is none and claim_as("bo") is none
    review_next("cy", "remove")
    expect appeal("p1").text_at("error") == "final"
    expect actions() == ["hide p1"] and record_of("rita") == (1, 0, 66)
  })
}

test "an appeal needs a verdict, and one covers every copy" {
  with_server(() => {
    expect appeal("p1").status() == 404
    for post in ["p1", "p2"] { _ = report(post) }
    expect appeal("p1").text_at("error") == "not_decided"
    review_next("ann", "remove")
    posts = ["p1", "p2"]
    replies = simulate(only: [], () => tasks.map_index(2, i => appeal(posts[i])))
    expect replies.map(reply => reply.status()).sorted() == [201, 409]

    // The verdict stands meanwhile, and a variant doesn't join the appeal.
    expect report("p3").json_at("post.is_hidden") == "true"
    _ = report("p4", "{pills}!")
    expect queue() == [2, 3]
  })
}

test "an appeal whose statement has over 4,000 bytes is refused" {
  with_server(() => {
    _ = report("p1", "Hi", revision: 2)
    review_next("ann", "remove")
    expect appeal("p1", "s".repeat(4_001)).status() == 400 and queue().is_empty()
  })
}

test "an appeal weighs as much as its text's waiting reports, if that's more" {
  with_server(() => {
    garden = "Lovely garden you have"
    _ = report("a1", garden)
    review_next("ann", "keep")
    expect appeal("a1").int_at("case") == 2
    _ = report("a1", garden, "sam", "other")
    expect priority_of(2) == 1000
    _ = report("a1", garden, "tom", "violence")
    expect queue() == [2] and priority_of(2) == 3050
    expect first_entry() == (true, false)

    _ = report("b1", "Buy cheap pills now", "tom", "child_safety")
    review_next("ann", "remove")
    expect record_of("tom") == (1, 0, 66) and priority_of(2) == 4010
  })
}
