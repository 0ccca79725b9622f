// These try all of the server's routes together. The scenes on each subject are in scenes/.
import server/access_test { Customer }
import server/request_search
import server/scenarios
import server/two_worlds
import ./clients {
  appeal, claim_as, client, decide, forum, hand_over, insult, pills, queue, report, review_next,
  with_server,
}

// The service has one forum, so the access test's customers share everything, and only roles
// differ.
fn set_up_customer(name: Str) -> Customer {
  text = if name == access_test.names[0] { pills } else { insult }
  _ = report("{name}-1", text, reporter: name, reason: "child_safety")
  _ = report("{name}-2", "{text}!", reporter: name)
  case = claim_as("ann") else panic("a case was just reported")
  _ = (hand_over("ann", case, "cy"), hand_over("cy", case, "ann"))
  _ = client("ann").delete("/cases/{case}/claim")
  review_next("ann", "remove")
  _ = appeal("{name}-1")
  _ = (forum().get("/posts/{name}-1"), forum().get("/reporters/{name}"), claim_as("bo"))
  Customer {
    people: [forum(), client("ann"), client("bo")],
    refused: [
      (forum(), "/cases/*"),
      (forum(), "/claims"),
      (client("ann"), "/* except /cases/* /claims /healthz"),
    ],
  }
}

test "the forum and the moderators can't use each other's routes" with scenarios {
  set_time_limit(5m)
  access_test.run(with_server, set_up_customer, [:shared("/*")])
}

test "moderators can't tell who reported" with scenarios {
  set_time_limit(120s)
  two_worlds.run(with_server, worlds => {
    _ = report("p1", pills)
    _ = worlds.secretly_either(
      owner: forum(),
      outsiders: [client("ann"), client("bo")],
      () => report("p2", "{pills}!", reporter: "rita"),
      () => report("p2", "{pills}!", reporter: "sam"),
    )

    _ = (forum().get("/reporters/rita"), queue(), client("ann").get("/cases/1"))
    expect decide("bo", 1, "keep").status() == 409 and claim_as("bo") == 1
    expect ["ann", "bo"].map(name => client(name).delete("/cases/1/claim").status()) == [409, 204]
    expect claim_as("ann") == 1
    expect [("bo", "ann"), ("ann", "bo"), ("bo", "ann")].map(((sender, to)) => {
      hand_over(sender, 1, to).status()
    }) == [409, 200, 200]

    expect decide("ann", 1, "remove", confirmed: [1]).status() == 400
    expect decide("ann", 1, "remove", confirmed: [2]).status() == 200
    expect appeal("p2").status() == 201 and claim_as("bo") == 2
    worlds.also_get(["/cases?limit=1"])
  })
}

// This sends thousands of generated requests, and fails if one breaks a rule, panics or gets a 500.
test "no sequence of requests breaks a rule" (seed: request_search.Seed) with scenarios {
  request_search.run(with_server, seed, set_up_customer)
}
