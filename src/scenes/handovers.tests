// Handing a case to a colleague.
import tasks
import time
import server/scenarios { kill, power_loss, start, wait }
import ../clients {
  actions, appeal, claim_as, client, decide, hand_over, holders, insult, is_conflict, pills,
  priority_of, queue, reliability_of, report, review_next, token_settings, with_server,
}

with scenarios

// Opens case 1 at 1500, and case 2 at 100.
fn report_two_cases() {
  _ = report("p1", "Personne ici ne veut de vous", "rita", "hate")
  _ = report("p2", "Buy cheap pills now", "sam")
}

// Ann hands case 1 to Bo, and takes case 2. After a crash, case 3 opens ahead of them both.
fn hand_one_to_bo() {
  report_two_cases()
  expect claim_as("ann") == 1 and hand_over("ann", 1, "bo").status() == 200
  expect claim_as("ann") == 2
  kill()
  start(token_settings())
  _ = report("p3", "I know where you live", "tom", "violence")
}

// Runs handovers that should all be refused, and so leave the queue as `hand_one_to_bo` did.
fn expect_no_change(refused_handovers: fn()) {
  listed = client("ann").get("/cases").body
  refused_handovers()
  expect client("ann").get("/cases").body == listed
  expect queue() == [3, 1, 2] and holders() == ["", "bo", "ann"] and actions().is_empty()
}

test "a handover gives the colleague a fresh 15 minutes, and doesn't move the case" {
  with_server(() => {
    report_two_cases()
    expect claim_as("ann") == 1
    wait(5m)
    sent = Moment.from_ms(Clock.now().ms())  // The store counts whole milliseconds.
    handed = hand_over("ann", 1, "bo")
    expect handed.status() == 200 and handed.text_at("claimed.moderator") == "bo"
    expect time.parse(handed.text_at("claimed.until")) is some(until)
      and sent + 15m <= until <= Clock.now() + 15m
    expect queue() == [1, 2] and holders() == ["bo", ""]
    expect priority_of(1) == 1500 and priority_of(2) == 100
  })
}

test "the sender no longer holds the case, and is given the next" {
  with_server(() => {
    report_two_cases()
    expect claim_as("ann") == 1 and hand_over("ann", 1, "bo").status() == 200
    expect is_conflict(decide("ann", 1, "remove"), "not_held")
    expect is_conflict(client("ann").delete("/cases/1/claim"), "not_held")
    expect is_conflict(hand_over("ann", 1, "cy"), "not_held")
    expect claim_as("ann") == 2
  })
}

test "the colleague keeps the case after a crash, though a more pressing one is free" {
  with_server(() => {
    hand_one_to_bo()
    expect priority_of(3) == 3000 and claim_as("bo") == 1
    expect holders() == ["", "bo", "ann"]
  })
}

test "the colleague decides the case in their own name" {
  with_server(() => {
    hand_one_to_bo()
    expect decide("bo", 1, "remove").text_at("decision.moderator") == "bo"
    expect actions() == ["hide p1"] and reliability_of("rita") == 66
  })
}

test "a case can be handed on, wherever it stands in the queue, and then given back" {
  with_server(() => {
    hand_one_to_bo()
    expect decide("bo", 1, "remove").status() == 200
    for (sender, to) in [("ann", "bo"), ("bo", "cy"), ("cy", "ann")] {
      expect hand_over(sender, 2, to).status() == 200 and holders() == ["", to]
    }

    expect client("ann").delete("/cases/2/claim").status() == 204 and claim_as("ann") == 3
  })
}

test "a colleague who holds another case is busy" {
  with_server(() => {
    hand_one_to_bo()
    expect_no_change(() => { expect is_conflict(hand_over("ann", 2, "bo"), "busy") })
  })
}

test "a case goes only from a moderator to another, who is named exactly" {
  with_server(() => {
    hand_one_to_bo()
    expect_no_change(() => {
      for to in ["ann", "Cy", "cy ", "dee", "forum", ""] {
        reply = hand_over("ann", 2, to)
        expect reply.status() == 400 and reply.text_at("error") == "not_a_colleague"
      }

      expect client("ann").post("/cases/2/handover", "\{}").status() == 400
      expect hand_over("forum", 2, "cy").status() == 403
    })
  })
}

test "a handover checks the name, then the case, then its holder, and then the colleague" {
  with_server(() => {
    hand_one_to_bo()
    expect_no_change(() => {
      expect hand_over("ann", 99, "dee").status() == 400
      expect hand_over("ann", 99, "cy").status() == 404
      expect is_conflict(hand_over("cy", 2, "bo"), "not_held")
    })
  })
}

test "a handover whose case id isn't a number gets 404, whoever it's to" {
  with_server(() => {
    expect client("ann").post("/cases/x/handover", `{"to":"dee"}`).status() == 404
  })
}

test "a case is handed over with its variants, and not once it's decided" {
  with_server(() => {
    _ = report("v1", "Go back to your village", "rita", "hate")
    expect report("v2", "Go back to your village!", "sam").int_at("post.case") == 1
    expect claim_as("ann") == 1
    expect hand_over("ann", 1, "cy").text_at("variants.0.text") == "Go back to your village!"
    expect decide("cy", 1, "remove", confirmed: [2]).status() == 200
    expect actions() == ["hide v1", "hide v2"]
    expect is_conflict(hand_over("cy", 1, "bo"), "not_held")
  })
}

test "a lapsed claim can be handed over, and doesn't make a colleague busy" {
  with_server(() => {
    report_two_cases()
    expect claim_as("ann") == 1 and claim_as("bo") == 2
    wait(16m)
    expect hand_over("ann", 1, "bo").status() == 200 and holders() == ["bo", ""]
    expect is_conflict(decide("bo", 2, "keep"), "not_held")
    wait(16m)
    expect claim_as("cy") == 1
  })
}

test "an appeal or a reopened case isn't handed to a moderator who has decided on its text" {
  with_server(() => {
    _ = report("p1")
    review_next("ann", "keep")
    _ = if each(true, false) { appeal("p1") } else { report("p1", pills, "sam", "violence") }
    _ = report("p2", insult)
    expect claim_as("ann") == 3 and claim_as("bo") == 2
    expect is_conflict(hand_over("bo", 2, "ann"), "busy")

    // The refusal leaves Ann her lapsed claim.
    wait(16m)
    expect is_conflict(hand_over("bo", 2, "ann"), "already_decided") and holders() == ["bo", "ann"]
    expect hand_over("bo", 2, "cy").status() == 200 and holders() == ["cy", "ann"]
  })
}

test "of two cases that are handed to one colleague at the same time, they get one" {
  with_server(() => {
    report_two_cases()
    expect claim_as("ann") == 1 and claim_as("bo") == 2
    senders = ["ann", "bo"]
    replies = simulate(only: [], () => tasks.map_index(2, i => hand_over(senders[i], i + 1, "cy")))
    winner = if replies[0].status() == 200 { 0 } else { 1 }
    expect replies[winner].status() == 200 and is_conflict(replies[1 - winner], "busy")
    expect holders() == if winner == 0 { ["cy", "bo"] } else { ["ann", "cy"] }
  })
}

test "a handover that races other claims never gives anyone two cases" {
  with_server(() => {
    report_two_cases()
    expect claim_as("ann") == 1
    wait(16m)
    replies = simulate(only: [], () => tasks.map_index(3, i => match i {
      0 => hand_over("ann", 1, "bo")
      1 => client("bo").post("/claims", "")
      else => client("cy").post("/claims", "")
    }))

    // Whoever claims first would be given Ann's lapsed case, unless she has handed it over by then.
    (bos, cys) = (replies[1].int_at("id"), replies[2].int_at("id"))
    expect bos + cys == 3 and holders() == if bos == 1 { ["bo", "cy"] } else { ["cy", "bo"] }
    expect if replies[0].status() == 200 { bos == 1 } else { is_conflict(replies[0], "not_held") }
  })
}

test "whatever fails, a handover is saved whole or not at all, and a retry does it once" {
  with_server(() => {
    report_two_cases()
    expect claim_as("ann") == 1 and claim_as("bo") == 2
    wait(16m)
    ann = client("ann").with_header("idempotency-key", "handover-1")
    reply = simulate(() => ann.post("/cases/1/handover", `{"to":"bo"}`))
    expect holders() == ["bo", ""] or (holders() == ["ann", "bo"] and reply.end is not :status(200))

    expect ann.post("/cases/1/handover", `{"to":"bo"}`).status() == 200
    power_loss()
    start(token_settings())
    expect holders() == ["bo", ""]
  })
}
