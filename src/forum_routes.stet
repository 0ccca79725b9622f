// The routes that the forum's application calls.

import json { Json }
import server/http { Request, Response, WithSlashes }
import server/verbs { Verbs }
import ./access { Forum }
import ./intake { Submission }
import ./review
import ./spreading { Batch }
import ./state { Appeal, PostId, Statement, database }
import ./views { ActionsView, PostView, ReporterView }

pub fn add_routes(edit router: http.Router<Text>) {
  router.write("POST /reports", submit_report)
  router.write("POST /appeals", submit_appeal)
  router.read("GET /posts/:id*", show_post)
  router.read("GET /actions", list_actions)
  router.read("GET /reporters/:id*", show_reporter)
}

data Receipt is Json { is_repeat: Bool, post: PostView }

fn submit_report(forum: Forum, request: Request, submission: Submission) -> Response {
  prepared = intake.prepare(submission)
  database.write(request, forum.caller, (state, tx) => {
    // The proof of `State.rules` can't see that `tx` has the caller's role.
    if not access.is_by_forum(tx) { panic("only the forum is admitted to this route") }

    var batch = Batch { now: tx.now }
    is_repeat = intake.submit(edit state, prepared, edit batch)
    receipt = Receipt { is_repeat, post: views.post(state, submission.post) }
    http.json_of(if is_repeat { 200 } else { 201 }, receipt)
  })
}

data NewAppeal is Json { post: PostId, statement: Statement = "" }

fn submit_appeal(forum: Forum, request: Request, new: NewAppeal) -> Response {
  database.write(request, forum.caller, (state, _) => {
    _ = review.open_appeal(edit state, Appeal { post: new.post, statement: new.statement })
    http.json_of(201, views.post(state, new.post))
  })
}

fn show_post(_: Forum, request: Request, id: WithSlashes) -> PostView {
  database.read(request, state => views.post(state, id.text))
}

fn show_reporter(_: Forum, request: Request, id: WithSlashes) -> ReporterView {
  database.read(request, state => views.reporter(state, id.text))
}

type PageSize = Int where 1 <= it <= 1000
data ActionsPage is http.Query { after: Size = 0, limit: PageSize = 200 }

fn list_actions(_: Forum, request: Request, page: ActionsPage) -> ActionsView {
  database.read(request, state => views.actions(state, page.after, page.limit))
}
