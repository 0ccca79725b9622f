// Reading the tables.

part of state

// These look up an id that another row holds. No such row is ever removed.
pub fn State.content(self, id: WordingId) -> Content {
  @contents.get(id) else panic("a wording has its content")
}

pub fn State.wording(self, id: WordingId) -> Wording {
  @wordings.get(id) else panic("a stored id names a wording")
}

pub fn State.case(self, id: CaseId) -> Case {
  @cases.get(id) else panic("a stored id names a case")
}

// The kind of the open case that the wording is in, if it's in one.
pub fn State.queued_as(self, id: WordingId) -> CaseKind? {
  case = @case(@wording(id).case)
  if case.is_open() { case.kind() } else { none }
}

pub fn State.is_queued(self, id: WordingId) -> Bool { @queued_as(id) is not none }

// Someone who has never reported has a clean record.
pub fn State.reporter(self, id: Str) -> Reporter { @reporters.get(id) else Reporter {} }

// That of the most severe reason among a wording's reports, or 0 if it has none.
pub fn State.highest_severity(self, id: WordingId) -> Int {
  var highest = 0
  for reason in Reason.all {
    if @reports.count_by(it => it.reason, (id, reason.name)) > 0 {
      highest = max(highest, reason.severity)
    }
  }

  highest
}

// The keeps of this wording have answered each reason that's no more severe than this.
pub fn State.answered_severity(self, id: WordingId) -> Int {
  wording = @wording(id)
  if upgrade.has_old_keep(wording) { return upgrade.answered_by_old_keep(self, id) }
  wording.answered else 0
}

pub fn State.is_answered(self, id: WordingId, reason: Reason) -> Bool {
  reason.severity <= @answered_severity(id)
}

// The total for the reports that came after a wording's keep, and wait for its next verdict.
pub fn State.waiting_weight(self, id: WordingId) -> Int {
  wait = @wording(id).wait_for_next_verdict()
  Reason.all.sum(reason => @reports.sum_by(it => it.waiting_by_reason, (id, wait, reason.name)))
}

// The first few people who made those reports, once each. It steps over the rest of a person's
// reports, so one who has reported thousands of copies costs no more.
pub fn State.waiting_reporters(self, id: WordingId, limit: Size) -> List<Text> {
  wait = @wording(id).wait_for_next_verdict()
  var found = List<Text>()
  while found.size < limit {
    var waiting = @reports.all_by(it => it.waiting_by_reporter).under((id, wait))
    if found.last() is some(last) { waiting = waiting.after((id, wait, last)) }
    next = waiting.limit(1).keys().first() else break
    found.push(next.1)
  }

  found
}

// The wordings in a case other than its lead, oldest first.
pub fn State.variants(self, id: CaseId) -> List<WordingId> {
  claim every wording: Int {
    result.has(wording)
      == (@wordings.row(wording)?.case == some(id) and @cases.row(id)?.lead != some(wording))
  }

  lead = @case(id).lead
  @wordings.all_with_key(it => it.case, id).keys().filter(wording => wording != lead)
}
