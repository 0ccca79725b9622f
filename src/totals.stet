// Saving a post, a report or a wording along with the totals that it counts toward.

import ./state { CaseId, Post, Report, ReportKey, State, WordingId }

pub fn put_post(edit state: State, id: Str, post: Post) {
  if state.posts.get(id) is some(earlier) {
    add_to_wording(edit state, earlier.wording, views: -earlier.views)
  }

  add_to_wording(edit state, post.wording, views: post.views)
  state.posts.put(id, post)
}

pub fn put_report(edit state: State, key: ReportKey, report: Report) {
  if state.reports.get(key) is some(earlier) {
    add_to_wording(edit state, earlier.wording, weight: -earlier.weight())
  }

  add_to_wording(edit state, report.wording, weight: report.weight())
  state.reports.put(key, report)
}

pub fn move_wording(edit state: State, id: WordingId, to: CaseId) {
  var wording = state.wording(id)
  add_to_case(edit state, wording.case, -wording.weight, -wording.views)
  add_to_case(edit state, to, wording.weight, wording.views)
  wording.case = to
  state.wordings.put(id, wording)
}

fn add_to_wording(edit state: State, id: WordingId, weight: Int = 0, views: Int = 0) {
  var wording = state.wording(id)
  wording.weight += weight
  wording.views += views
  state.wordings.put(id, wording)
  add_to_case(edit state, wording.case, weight, views)
}

fn add_to_case(edit state: State, id: CaseId, weight: Int, views: Int) {
  var case = state.case(id)
  case.weight += weight
  case.views += views
  state.cases.put(id, case)
}
