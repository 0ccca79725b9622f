// The routes that moderators call. Their writes may use the store's reserve, so that a flood of
// reports that fills it doesn't stop cases from being decided.

import error
import json { Json }
import server/http { Request, Response }
import server/verbs { Verbs }
import ./access { Moderator }
import ./review { Ruling }
import ./spreading { Batch, batch_rows }
import ./state { CaseId, database }
import ./views { CaseView, QueueView }

pub fn add_routes(edit router: http.Router<Text>) {
  router.read("GET /cases", list_queue)
  router.read("GET /cases/:id", show_case)
  router.write("POST /claims", claim_case)
  router.write("DELETE /cases/:id/claim", release_case)
  router.write("POST /cases/:id/handover", hand_over_case)
  router.write("POST /cases/:id/decision", decide_case)
}

type PageSize = Int where 1 <= it <= 200
data QueuePage is http.Query { from: Text = "", limit: PageSize = 50 }

fn list_queue(_: Moderator, request: Request, page: QueuePage) -> QueueView {
  database.read(request, state => views.queue(state, page.from, page.limit))
}

fn show_case(_: Moderator, request: Request, id: CaseId) -> CaseView {
  database.read(request, state => views.case(state, id))
}

fn claim_case(moderator: Moderator, request: Request) -> Response {
  database.write(request, moderator.caller, (state, tx) => {
    tx.allow_when_full()
    id = review.claim_next(edit state, tx.user_id, tx.now) else return http.empty(204)
    http.json_of(200, views.case(state, id))
  })
}

fn release_case(moderator: Moderator, request: Request, id: CaseId) -> Response {
  database.write(request, moderator.caller, (state, tx) => {
    tx.allow_when_full()
    review.release(edit state, id, tx.user_id)
    http.empty(204)
  })
}

data Handover is Json { to: Text }

fn hand_over_case(
  moderator: Moderator,
  request: Request,
  id: CaseId,
  handover: Handover,
) -> Response {
  database.write(request, moderator.caller, (state, tx) => {
    tx.allow_when_full()
    if handover.to == tx.user_id or not access.is_moderator(handover.to) {
      fail error.bad_request("A case can go only to another moderator.", code: "not_a_colleague")
    }

    review.hand_over(edit state, id, tx.user_id, handover.to, tx.now)
    http.json_of(200, views.case(state, id))
  })
}

fn decide_case(moderator: Moderator, request: Request, id: CaseId, ruling: Ruling) -> Response {
  save_decision(moderator, request, id, ruling, batch_rows) catch error.Error { status: 507, .. } {
    // A full store lets a request add only a few KB, and a case that can't be decided would block
    // those behind it. So save just the verdict, and leave its spreading to the job.
    save_decision(moderator, request, id, ruling, rows: 0)
  }
}

fn save_decision(
  moderator: Moderator,
  request: Request,
  id: CaseId,
  ruling: Ruling,
  rows: Int,
) -> Response {
  database.write(request, moderator.caller, (state, tx) => {
    tx.allow_when_full()
    var batch = Batch { now: tx.now, rows }
    review.decide(edit state, id, ruling, tx.user_id, edit batch)
    http.json_of(200, views.case(state, id))
  })
}
