// Claiming a case, and losing it.
import tasks
import server/scenarios { wait }
import ../clients { claim_as, client, decide, insult, pills, report, threat, with_server }

with scenarios

test "each moderator gets the most pressing free case, and keeps it" {
  with_server(() => {
    _ = report("p1", pills)
    _ = report("p2", insult, reason: "harassment")
    expect [claim_as("ann"), claim_as("bo"), claim_as("cy")] == [some(2), some(1), none]
    _ = report("p3", threat, reason: "violence")
    expect claim_as("ann") == 2

    expect client("bo").delete("/cases/2/claim").text_at("error") == "not_held"
    expect client("ann").delete("/cases/2/claim").status() == 204
    expect [claim_as("ann"), claim_as("cy")] == [some(3), some(2)]
  })
}

test "a claim lapses after 15 minutes unless it's renewed" {
  with_server(() => {
    _ = report("p1")
    expect claim_as("ann") == 1
    wait(14m)
    expect claim_as("ann") == 1
    wait(14m)
    expect claim_as("bo") is none
    wait(1m)
    expect claim_as("bo") == 1
    expect claim_as("ann") is none

    // Once his claim has lapsed, Bo is given whatever is most pressing by then.
    wait(15m)
    _ = report("p2", threat, reason: "violence")
    expect claim_as("bo") == 2
  })
}

test "moderators who claim at the same time get different cases" {
  with_server(() => {
    _ = report("p1", pills)
    _ = report("p2", insult)
    names = ["ann", "bo", "cy"]
    given = simulate(only: [], () => tasks.map_index(3, i => claim_as(names[i]) else 0))
    expect given.sorted() == [0, 1, 2]
  })
}

test "a late decision and a takeover never both succeed" {
  with_server(() => {
    _ = report("p1")
    _ = claim_as("ann")
    wait(1h)
    succeeded = simulate(only: [], () => tasks.map_index(2, i => {
      if i == 0 { decide("ann", 1, "keep").status() == 200 } else { claim_as("bo") is not none }
    }))

    expect succeeded[0] != succeeded[1]
  })
}
