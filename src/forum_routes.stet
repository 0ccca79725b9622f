// The routes that the forum's application calls.

import json { Json }
import server/http { Request, Response }
import server/verbs { Verbs }
import ./access { Forum }
import ./ranking { Reason }
import ./state { PostId, Report, ReporterId, database }

pub fn add_routes(edit router: http.Router<Text>) { router.write("POST /reports", submit_report) }

data Submission is Json { post: PostId, reporter: ReporterId, reason: Reason }
data Receipt is Json { is_repeat: Bool }

fn submit_report(forum: Forum, request: Request, submission: Submission) -> Response {
  database.write(request, forum.caller, (state, _) => {
    key = (submission.post, submission.reporter)
    is_repeat = state.reports.has(key)
    if not is_repeat {
      state.reports.insert(key, Report { reason: submission.reason })
    }

    http.json_of(if is_repeat { 200 } else { 201 }, Receipt { is_repeat })
  })
}
