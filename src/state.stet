// The stored data, and what every change to it has to pass.

import json { Json }
import server/saved_state { Tx }
import server/store
import ./effects
import ./invariants
import ./normal_text { Digest }
import ./ranking { Reason, Reliability }
import ./rules
import ./similarity { Sketch }

// The forum chooses these.
pub type PostId = Text where 1 <= it.size <= 200
pub type ReporterId = Text where 1 <= it.size <= 200
pub type PostText = Text where it.size <= 40_000
pub type Statement = Text where it.size <= 4_000
pub type Views = Int where 0 <= it <= 10_000_000_000
pub type Revision = Int where 0 <= it <= 1_000_000_000_000_000

// A wording is one normalized text, which all of its identical copies share. A case is a group of
// wordings that one moderator reviews together. Both are numbered from 1.
pub type WordingId = Int
pub type CaseId = Int

// The most text that a case's wordings may have between them. JSON can make it six times as long,
// and that reply still has to fit in what's left once the store is full.
pub const max_case_bytes = 200_000

// The text of a wording, as it was first reported. It never changes.
pub data Content { text: Text, digest: Digest, sketch: Sketch }

pub Content is store.Row {
  version = 2
  fn upgrade(take old: ContentV1) -> Content {
    _ = old.sketch
    Content { text: old.text, digest: old.digest, sketch: similarity.sketch(old.text) }
  }
}

// Its sketch was made by an earlier rule, and can't be compared with today's.
data ContentV1 { text: Text, digest: Digest, sketch: Sketch }
pub ContentV1 is store.Row

pub data ContentIndexes { digest: store.Index<Digest> }

pub ContentIndexes is store.Indexes<WordingId, Content> {
  fn add_keys(edit self, _id: WordingId, content: Content) { @digest.add_unique(content.digest) }
}

pub type Verdict = keep | remove
pub Verdict is Json

pub data Decision { case: CaseId, verdict: Verdict, moderator: Text, at: Moment }

// `weight` is the total for its reports, and `views` is the total for its posts.
// Read `answered` through `State.answered_severity`.
pub data Wording {
  case: CaseId,
  decisions: List<Decision> = [],
  weight: Int = 0,
  views: Int = 0,
  answered: Int? = none,
}

// The verdict that stands, which is the latest.
pub fn Wording.verdict(self) -> Verdict? { @decisions.last()?.verdict }

// Whether an appeal or a reopened case has upheld the verdict.
pub fn Wording.is_final(self) -> Bool {
  @decisions is [.., appealed, latest] and appealed.verdict == latest.verdict
}

pub fn Wording.is_kept(self) -> Bool { @verdict() is some(:keep) }

pub fn Wording.was_kept(self) -> Bool { @decisions.any(decision => decision.verdict is :keep) }

pub fn Wording.was_decided_by(self, moderator: Str) -> Bool {
  @decisions.any(decision => decision.moderator == moderator)
}

// A report or a hidden post that comes to a kept wording may have to wait for its next verdict. It
// then saves how many verdicts the wording has had, and skips those. So the next one ends every
// wait at once, though it may take several batches to reach the rows.
pub type SkippedVerdicts = Size

// For a row that never had to wait. One that did has skipped at least the keep.
pub const no_wait = 0

// What a row saves in order to wait. The wait is over for a row that has saved less than this.
pub fn Wording.wait_for_next_verdict(self) -> SkippedVerdicts { @decisions.size }

// The verdict that a post or a report of this wording has to follow, or none while it waits.
pub fn Wording.verdict_for(self, skipped: SkippedVerdicts) -> Verdict? {
  if @is_kept() and skipped >= @decisions.size { none } else { @verdict() }
}

pub data WordingIndexes { case: store.Index<CaseId> }

pub WordingIndexes is store.Indexes<WordingId, Wording> {
  fn add_keys(edit self, _id: WordingId, wording: Wording) { @case.add(wording.case) }
}

pub type Stage =
  | free
  | claimed(moderator: Text, until: Moment)
  | decided(decision: Decision, confirmed: List<WordingId>)

pub Stage is store.Row { free as "waiting" }

pub data Appeal { post: Text, statement: Text }

// `lead` is the wording that the case is about. `weight` and `views` are its wordings' totals.
//
// An open case on a text that already has a verdict is ranked by `waiting_weight`, since `weight`
// still counts the reports that the verdict has judged but not yet reached.
pub data Case {
  lead: WordingId,
  appeal: Appeal? = none,
  stage: Stage = :free,
  weight: Int = 0,
  views: Int = 0,
  waiting_weight: Int = 0,
  is_reopened: Bool = false,
}

pub fn Case.priority(self) -> Int {
  if @appeal is not none {
    return ranking.priority(max(ranking.appeal_weight, @waiting_weight), @views)
  }

  ranking.priority(if @is_reopened { @waiting_weight } else { @weight }, @views)
}

pub fn Case.is_held_by(self, moderator: Str) -> Bool {
  @stage is :claimed(holder, _) and holder == moderator
}

// Whether it's under a claim that hasn't lapsed.
pub fn Case.is_reserved(self, now: Moment) -> Bool { @stage is :claimed(_, until) and now < until }

pub data CaseIndexes {
  // The most pressing case comes first. A tie goes to the one with more views, and then the older.
  queue: store.Index<(Int, Int, CaseId)>,
  holder: store.Index<Text>,
}

pub CaseIndexes is store.Indexes<CaseId, Case> {
  fn add_keys(edit self, id: CaseId, case: Case) {
    if case.stage is not :decided(_, _) { @queue.add((-case.priority(), -case.views, id)) }
    if case.stage is :claimed(moderator, _) { @holder.add_unique(moderator) }
  }
}

pub data SketchIndexes { band: store.Index<Int> }

pub SketchIndexes is store.Indexes<CaseId, Sketch> {
  fn add_keys(edit self, _id: CaseId, sketch: Sketch) {
    for band in sketch.bands() { @band.add(band) }
  }
}

// `wording` is from the post's latest report, and `views` and `revision` are the highest in any of
// them. `last_action` is the number of the action that last hid or restored it.
//
// It waits for the next verdict if it was hidden when it moved to a kept text in the queue.
pub data Post {
  wording: WordingId,
  views: Views,
  is_hidden: Bool = false,
  last_action: Int? = none,
  revision: Revision = 0,
  skipped_verdicts: SkippedVerdicts = no_wait,
}

// The key that a post or a report is found by when a verdict would change it. That verdict is on
// this wording, and comes after those that the row skips.
pub type Trigger = (WordingId, Bool, SkippedVerdicts)

// A key can't hold a Verdict, so it has whether that's a remove.
pub fn trigger(
  wording: WordingId,
  verdict: Verdict,
  skipped: SkippedVerdicts = no_wait,
) -> Trigger {
  (wording, verdict is :remove, skipped)
}

// Each post has just one key, so this also counts a wording's posts.
pub data PostIndexes { changed_by: store.Index<Trigger> }

pub PostIndexes is store.Indexes<Text, Post> {
  fn add_keys(edit self, _id: Text, post: Post) {
    if post.is_hidden {
      @changed_by.add(trigger(post.wording, :keep, post.skipped_verdicts))
    } else {
      @changed_by.add(trigger(post.wording, :remove))
    }
  }
}

// Tells the forum to hide a post, or else to restore it.
pub data Action { post: Text, hides: Bool }

// The post and the reporter. This leaves room for only one report from each person on each post.
pub type ReportKey = (Text, Text)

// A report is upheld if its wording is removed, and dismissed if a keep has judged it. Until then
// it has the reliability that it was last weighed at.
pub type Standing = pending(Reliability) | upheld | dismissed

// `wording` is what the post said when this person last reported it. The report waits for the next
// verdict if it came after a keep, unless that was final and had answered its reason.
pub data Report {
  wording: WordingId,
  reason: Reason,
  standing: Standing,
  skipped_verdicts: SkippedVerdicts = no_wait,
}

// Only a pending report adds to its case's priority.
pub fn Report.weight(self) -> Int {
  if @standing is :pending(reliability) { ranking.report_weight(@reason, reliability) } else { 0 }
}

pub data ReportIndexes {
  reason: store.Index<(WordingId, Text)>,
  pending_by_reporter: store.Index<(Text, Int)>,  // and the reliability that it was weighed at
  changed_by: store.Index<Trigger>,

  // The pending reports that came after a keep.
  waiting_by_reason: store.Index<(WordingId, SkippedVerdicts, Text)>,
  waiting_by_reporter: store.Index<(WordingId, SkippedVerdicts, Text)>,
}

pub ReportIndexes is store.Indexes<ReportKey, Report> {
  fn add_keys(edit self, key: ReportKey, report: Report) {
    @reason.add((report.wording, report.reason.name))
    if report.standing is :pending(reliability) { @pending_by_reporter.add((key.1, reliability)) }

    skipped = if report.standing is :pending(_) { report.skipped_verdicts } else { no_wait }
    if report.standing is not :upheld { @changed_by.add(trigger(report.wording, :remove)) }
    if report.standing is not :dismissed {
      @changed_by.add(trigger(report.wording, :keep, skipped))
    }

    if skipped != no_wait {
      @waiting_by_reason.add_amount((report.wording, skipped, report.reason.name), report.weight())
      @waiting_by_reporter.add((report.wording, skipped, key.1))
    }
  }
}

// How many of a person's reports have each standing.
pub data Reporter { upheld: Size = 0, dismissed: Size = 0 }

pub fn Reporter.reliability(self) -> Reliability { ranking.reliability(@upheld, @dismissed) }

pub data UnspreadIndexes { due: store.Due }

pub UnspreadIndexes is store.Indexes<WordingId, Moment> {
  fn add_keys(edit self, _id: WordingId, time: Moment) { @due.add(time) }
}

pub data UnweighedIndexes { due: store.Due }

pub UnweighedIndexes is store.Indexes<Text, Moment> {
  fn add_keys(edit self, _reporter: Text, time: Moment) { @due.add(time) }
}

pub type State {
  pub contents: store.Table<WordingId, Content, store.InMemory, ContentIndexes> = store.Table(),
  pub wordings: store.Table<WordingId, Wording, store.InMemory, WordingIndexes> = store.Table(),
  pub cases: store.Table<CaseId, Case, store.InMemory, CaseIndexes> = store.Table(),
  pub posts: store.Table<Text, Post, store.InMemory, PostIndexes> = store.Table(),
  pub reports: store.Table<ReportKey, Report, store.InMemory, ReportIndexes> = store.Table(),
  pub reporters: store.Table<Text, Reporter> = store.Table(),

  // The cases that a new variant may join, each with its lead's sketch.
  pub joinable: store.Table<CaseId, Sketch, store.InMemory, SketchIndexes> = store.Table(),

  // Numbered from 1, with no gaps.
  pub actions: store.Table<Int, Action> = store.Table(),

  // The wordings whose verdict is still spreading, each with the time of its next batch.
  pub unspread: store.Table<WordingId, Moment, store.InMemory, UnspreadIndexes> = store.Table(),

  // The same for reporters whose pending reports don't all have their new reliability yet.
  pub unweighed: store.Table<Text, Moment, store.InMemory, UnweighedIndexes> = store.Table(),
}

pub State is store.Tables

pub const database = saved_state.Database<State>.new()

// These look up an id that another row holds. No such row is ever removed.
pub fn State.content(self, id: WordingId) -> Content {
  @contents.get(id) else panic("a wording has its content")
}

pub fn State.wording(self, id: WordingId) -> Wording {
  @wordings.get(id) else panic("a stored id names a wording")
}

pub fn State.case(self, id: CaseId) -> Case {
  @cases.get(id) else panic("a stored id names a case")
}

// Whether the wording is in a case that hasn't been decided.
pub fn State.is_queued(self, id: WordingId) -> Bool {
  @case(@wording(id).case).stage is not :decided(_, _)
}

// Someone who has never reported has a clean record.
pub fn State.reporter(self, id: Str) -> Reporter { @reporters.get(id) else Reporter {} }

// That of the most severe reason among a wording's reports, or 0 if it has none.
pub fn State.highest_severity(self, id: WordingId) -> Int {
  var highest = 0
  for reason in Reason.all {
    if @reports.count_by(it => it.reason, (id, reason.name)) > 0 {
      highest = max(highest, reason.severity)
    }
  }

  highest
}

// The keeps of this wording have answered each reason that's no more severe than this.
pub fn State.answered_severity(self, id: WordingId) -> Int {
  wording = @wording(id)
  if wording.answered is some(severity) { return severity }

  // A keep that was saved before `answered` existed answers the reports that were saved with it.
  if wording.was_kept() { @highest_severity(id) } else { 0 }
}

// The total for the reports that came after a wording's keep, and wait for its next verdict.
pub fn State.waiting_weight(self, id: WordingId) -> Int {
  wait = @wording(id).wait_for_next_verdict()
  Reason.all.sum(reason => @reports.sum_by(it => it.waiting_by_reason, (id, wait, reason.name)))
}

// The first few people who made those reports, once each. It steps over the rest of a person's
// reports, so one who has reported thousands of copies costs no more.
pub fn State.waiting_reporters(self, id: WordingId, limit: Size) -> List<Text> {
  wait = @wording(id).wait_for_next_verdict()
  var found = List<Text>()
  while found.size < limit {
    var waiting = @reports.all_by(it => it.waiting_by_reporter).under((id, wait))
    if found.last() is some(last) { waiting = waiting.after((id, wait, last)) }
    next = waiting.limit(1).keys().first() else break
    found.push(next.1)
  }

  found
}

// The wordings in a case other than its lead, oldest first.
pub fn State.variants(self, id: CaseId) -> List<WordingId> {
  claim every wording: Int {
    result.has(wording)
      == (@wordings.row(wording)?.case == some(id) and @cases.row(id)?.lead != some(wording))
  }

  lead = @case(id).lead
  @wordings.all_with_key(it => it.case, id).keys().filter(wording => wording != lead)
}

pub State is saved_state.Stored {
  // This runs after every change, whichever route or job made it. If a rule is broken, nothing is
  // saved.
  fn rules(before: State, after: State, edit tx: Tx) {
    rules.enforce_claim_rules(before, after, edit tx)
    rules.enforce_verdict_rules(before, after, edit tx)
    rules.enforce_report_rules(before, after, edit tx)
    rules.enforce_post_rules(before, after, edit tx)
    rules.enforce_case_rules(before, after, edit tx)
    rules.enforce_reopening_rules(before, after, edit tx)
    rules.enforce_total_rules(before, after, edit tx)
    rules.enforce_backlog_rules(before, after, edit tx)

    if not tx.skips_proof {
      // This is only proved, since normalizing the text again would hold up other writers.
      proved require effects.only_adds_true_digests(before, after)

      // These rely on what earlier changes left in the rows that this one doesn't read.
      proved require if invariants.cases_are_valid(before) { invariants.cases_are_valid(after) }
      proved require if invariants.records_are_true(before) { invariants.records_are_true(after) }
      proved require if invariants.all_are_spread(before) { invariants.all_are_spread(after) }
      proved require if invariants.all_are_weighed(before) { invariants.all_are_weighed(after) }
    }
  }
}
