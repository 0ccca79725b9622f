// What callers are shown. These types are apart from the stored ones, so that a new stored field
// isn't sent by accident.

import error
import json { Json }
import ./state { State, WordingId }

pub data PostView { id: Text, wording: WordingId, views: Int, reports: Int }
pub PostView is Json { writes_null = true }

pub fn post(state: State, id: Str) -> PostView {
  found = error.found(state.posts.get(id))
  PostView {
    id,
    wording: found.wording,
    views: found.views,
    reports: state.reports.count_under(id),
  }
}
