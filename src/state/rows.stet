// The rows that are saved, and what each can say about itself.

part of state

// The forum chooses these.
pub type PostId = Text where 1 <= it.size <= 200
pub type ReporterId = Text where 1 <= it.size <= 200
pub type PostText = Text where it.size <= 40_000
pub type Statement = Text where it.size <= 4_000
pub type Views = Int where 0 <= it <= 10_000_000_000
pub type Revision = Int where 0 <= it <= 1_000_000_000_000_000

// A wording is one normalized text, which all of its identical copies share. A case is a group of
// wordings that one moderator reviews together. Both are numbered from 1.
pub type WordingId = Int
pub type CaseId = Int

// The most text that a case's wordings may have between them. JSON can make it six times as long,
// and that reply still has to fit in what's left once the store is full.
pub const max_case_bytes = 200_000

// The text of a wording, as it was first reported. It never changes.
pub data Content { text: Text, digest: Digest, sketch: Sketch }

pub Content is store.Row {
  version = 2
  fn upgrade(take old: ContentV1) -> Content {
    _ = old.sketch
    Content { text: old.text, digest: old.digest, sketch: similarity.sketch(old.text) }
  }
}

// Its sketch was made by an earlier rule, and can't be compared with today's.
data ContentV1 { text: Text, digest: Digest, sketch: Sketch }
pub ContentV1 is store.Row

pub type Verdict = keep | remove
pub Verdict is Json

pub data Decision { case: CaseId, verdict: Verdict, moderator: Text, at: Moment }

// `weight` is the total for its reports, and `views` is the total for its posts.
// `answered` is the severity that its keeps have answered, or none if it was never kept. Read it
// through `State.answered_severity`, since an older build's keep left it none too (upgrade.stet).
pub data Wording {
  case: CaseId,
  decisions: List<Decision> = [],
  weight: Int = 0,
  views: Int = 0,
  answered: Int? = none,
}

// The verdict that stands, which is the latest.
pub fn Wording.verdict(self) -> Verdict? { @decisions.last()?.verdict }

// Whether an appeal or a reopened case has upheld the verdict.
pub fn Wording.is_final(self) -> Bool {
  @decisions is [.., appealed, latest] and appealed.verdict == latest.verdict
}

pub fn Wording.is_kept(self) -> Bool { @verdict() is some(:keep) }

pub fn Wording.was_decided_by(self, moderator: Str) -> Bool {
  @decisions.any(decision => decision.moderator == moderator)
}

// A report or a hidden post that comes to a kept wording may have to wait for its next verdict. It
// then saves how many verdicts the wording has had, and skips those. So the next one ends every
// wait at once, though it may take several batches to reach the rows.
pub type SkippedVerdicts = Size

// For a row that never had to wait. One that did has skipped at least the keep.
pub const no_wait = 0

// What a row saves in order to wait. The wait is over for a row that has saved less than this.
pub fn Wording.wait_for_next_verdict(self) -> SkippedVerdicts { @decisions.size }

// The verdict that a post or a report of this wording has to follow, or none while it waits.
pub fn Wording.verdict_for(self, skipped: SkippedVerdicts) -> Verdict? {
  if @is_kept() and skipped >= @decisions.size { none } else { @verdict() }
}

pub type Stage =
  | free
  | claimed(moderator: Text, until: Moment)
  | decided(decision: Decision, confirmed: List<WordingId>)

// This is the name that it has always been saved under.
pub Stage is store.Row { free as "waiting" }

pub data Appeal { post: Text, statement: Text }

// `lead` is the wording that the case is about. `weight` and `views` are its wordings' totals.
// `appeal` and `is_reopened` are never both set, and `kind` says what they amount to.
pub data Case {
  lead: WordingId,
  appeal: Appeal? = none,
  stage: Stage = :free,
  weight: Int = 0,
  views: Int = 0,
  waiting_weight: Int = 0,
  is_reopened: Bool = false,
}

// Why a case was opened. An appeal or a reopened case is a second look, at a text with a verdict.
pub type CaseKind = first_look | appeal | reopened

pub fn Case.kind(self) -> CaseKind {
  if @appeal is not none { :appeal } else if @is_reopened { :reopened } else { :first_look }
}

// A case is in the queue for as long as it's open, even while someone holds it.
pub fn Case.is_open(self) -> Bool { @stage is not :decided(_, _) }

// A second look is ranked by `waiting_weight`, since `weight` still counts the reports that the
// verdict has judged but not yet reached.
pub fn Case.priority(self) -> Int {
  weight = match @kind() {
    :first_look => @weight
    :appeal => max(ranking.appeal_weight, @waiting_weight)
    :reopened => @waiting_weight
  }

  ranking.priority(weight, @views)
}

pub fn Case.is_held_by(self, moderator: Str) -> Bool {
  @stage is :claimed(holder, _) and holder == moderator
}

// Whether it's under a claim that hasn't lapsed.
pub fn Case.is_reserved(self, now: Moment) -> Bool { @stage is :claimed(_, until) and now < until }

// `wording` is from the post's latest report, and `views` and `revision` are the highest in any of
// them. `last_action` is the number of the action that last hid or restored it.
//
// It waits for the next verdict if it was hidden when it moved to a kept text in the queue.
pub data Post {
  wording: WordingId,
  views: Views,
  is_hidden: Bool = false,
  last_action: Int? = none,
  revision: Revision = 0,
  skipped_verdicts: SkippedVerdicts = no_wait,
}

// Tells the forum to hide a post, or else to restore it.
pub data Action { post: Text, hides: Bool }

// The post and the reporter. This leaves room for only one report from each person on each post.
pub type ReportKey = (Text, Text)

// A report is upheld if its wording is removed, and dismissed if a keep has judged it. Until then
// it's pending, at the reliability that it was last weighed at. That can outlast its wait, if the
// verdict is still spreading.
pub type Standing = pending(Reliability) | upheld | dismissed

// `wording` is what the post said when this person last reported it. The report waits for the next
// verdict if it came after a keep, unless that was final and had answered its reason.
pub data Report {
  wording: WordingId,
  reason: Reason,
  standing: Standing,
  skipped_verdicts: SkippedVerdicts = no_wait,
}

// Only a pending report adds to its case's priority.
pub fn Report.weight(self) -> Int {
  if @standing is :pending(reliability) { ranking.report_weight(@reason, reliability) } else { 0 }
}

// How many of a person's reports have each standing.
pub data Reporter { upheld: Size = 0, dismissed: Size = 0 }

pub fn Reporter.reliability(self) -> Reliability { ranking.reliability(@upheld, @dismissed) }
