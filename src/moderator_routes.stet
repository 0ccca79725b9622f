// The routes that moderators call.

import server/http { Request }
import server/verbs { Verbs }
import ./access { Moderator }
import ./state { CaseId, database }
import ./views { CaseView, QueueView }

pub fn add_routes(edit router: http.Router<Text>) {
  router.read("GET /cases", list_queue)
  router.read("GET /cases/:id", show_case)
}

type PageSize = Int where 1 <= it <= 200
data QueuePage is http.Query { from: Text = "", limit: PageSize = 50 }

fn list_queue(_: Moderator, request: Request, page: QueuePage) -> QueueView {
  database.read(request, state => views.queue(state, page.from, page.limit))
}

fn show_case(_: Moderator, request: Request, id: CaseId) -> CaseView {
  database.read(request, state => views.case(state, id))
}
