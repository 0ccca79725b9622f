// Opening cases, and choosing the one that a wording goes in.

import ./effects
import ./similarity { Sketch }
import ./state { Case, CaseId, State, WordingId, max_case_bytes }
import ./totals

// A case stays short enough to read. Once it has this many wordings, or a variant would take it
// past `max_case_bytes`, it's full, and further variants start another.
const max_wordings = 100

// Unrelated texts can share a band that comes from a common phrase, so only a band's newest cases
// are compared. That bounds the work for each report.
const candidates_per_band = 32

// Returns the case for a new wording: the closest that has room for it, or else a case of its own.
pub fn place(edit state: State, wording: WordingId) -> CaseId {
  content = state.content(wording)
  for case in close_cases(state, content.sketch) {
    members = state.wordings.all_with_key(it => it.case, case).keys()
    fits = members.sum(id => state.content(id).text.size) + content.text.size <= max_case_bytes
    if not fits or members.size + 1 >= max_wordings { state.joinable.remove(case) }
    if fits { return case }
  }

  open_first_look(edit state, wording)
}

// Moves these wordings to a new case, which the first of them leads.
pub fn split_off(edit state: State, wordings: [WordingId]) {
  claim effects.only_opens_cases(old state, state)
  claim effects.same_decisions(old state, state)
  claim effects.queues_again(old state, state, wordings)

  lead = wordings.first() else return
  case = open_first_look(edit state, lead)
  spec opened = state
  for done, wording in wordings {
    invariant effects.same_cases(opened, state)
    invariant every id: Int {
      effects.case_of(state, id)
        == if wordings[..done].has(id) { some(case) } else { effects.case_of(old state, id) }
    }

    totals.move_wording(edit state, wording, case)
  }
}

// Variants may join this case. The caller puts the lead in it.
fn open_first_look(edit state: State, lead: WordingId) -> CaseId {
  id = add_case(edit state, Case { lead })
  state.joinable.insert(id, state.content(lead).sketch)
  id
}

// Opens an appeal or a reopened case, and moves its lead there. No variant can join it, so its
// verdict covers only identical copies.
pub fn open_second_look(edit state: State, case: Case) -> CaseId {
  id = add_case(edit state, case)
  totals.move_wording(edit state, case.lead, id)
  id
}

fn add_case(edit state: State, case: Case) -> CaseId {
  id = state.cases.size() + 1
  state.cases.insert(id, case)
  id
}

// The one with the closest lead comes first, and a tie goes to the older.
fn close_cases(state: State, sketch: Sketch) -> List<CaseId> {
  claim every case in result { state.joinable.row(case) is not none }

  var close = Map<CaseId, Int>()
  for band in sketch.bands() {
    invariant every id: CaseId {
      if close.has(id) { state.joinable.row(id) is not none }
    }

    newest = state.joinable.all_with_key(it => it.band, band).reversed().limit(candidates_per_band)
    for (case, lead) in newest.to_list() {
      if sketch.closeness(lead) is some(closeness) { close[case] = closeness }
    }
  }

  close.keys().sorted_by(case => (-close[case], case))
}
