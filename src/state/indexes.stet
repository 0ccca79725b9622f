// The keys that rows are found by, besides their ids. These aren't saved, but built at each start.

part of state

pub data ContentIndexes { digest: store.Index<Digest> }

pub ContentIndexes is store.Indexes<WordingId, Content> {
  fn add_keys(edit self, _id: WordingId, content: Content) { @digest.add_unique(content.digest) }
}

pub data WordingIndexes { case: store.Index<CaseId> }

pub WordingIndexes is store.Indexes<WordingId, Wording> {
  fn add_keys(edit self, _id: WordingId, wording: Wording) { @case.add(wording.case) }
}

pub data CaseIndexes {
  // The most pressing case comes first. A tie goes to the one with more views, and then the older.
  queue: store.Index<(Int, Int, CaseId)>,
  holder: store.Index<Text>,
}

pub CaseIndexes is store.Indexes<CaseId, Case> {
  fn add_keys(edit self, id: CaseId, case: Case) {
    if case.is_open() { @queue.add((-case.priority(), -case.views, id)) }
    if case.stage is :claimed(moderator, _) { @holder.add_unique(moderator) }
  }
}

pub data SketchIndexes { band: store.Index<Int> }

pub SketchIndexes is store.Indexes<CaseId, Sketch> {
  fn add_keys(edit self, _id: CaseId, sketch: Sketch) {
    for band in sketch.bands() { @band.add(band) }
  }
}

// The key that a post or a report is found by when a verdict would change it. That verdict is on
// this wording, and comes after those that the row skips.
pub type Trigger = (WordingId, Bool, SkippedVerdicts)

// A key can't hold a Verdict, so it has whether that's a remove.
pub fn trigger(
  wording: WordingId,
  verdict: Verdict,
  skipped: SkippedVerdicts = no_wait,
) -> Trigger {
  (wording, verdict is :remove, skipped)
}

// Each post has just one key, so this also counts a wording's posts.
pub data PostIndexes { changed_by: store.Index<Trigger> }

pub PostIndexes is store.Indexes<Text, Post> {
  fn add_keys(edit self, _id: Text, post: Post) {
    if post.is_hidden {
      @changed_by.add(trigger(post.wording, :keep, post.skipped_verdicts))
    } else {
      @changed_by.add(trigger(post.wording, :remove))
    }
  }
}

pub data ReportIndexes {
  reason: store.Index<(WordingId, Text)>,
  pending_by_reporter: store.Index<(Text, Int)>,  // and the reliability that it was weighed at
  changed_by: store.Index<Trigger>,

  // The pending reports that came after a keep.
  waiting_by_reason: store.Index<(WordingId, SkippedVerdicts, Text)>,
  waiting_by_reporter: store.Index<(WordingId, SkippedVerdicts, Text)>,
}

pub ReportIndexes is store.Indexes<ReportKey, Report> {
  fn add_keys(edit self, key: ReportKey, report: Report) {
    @reason.add((report.wording, report.reason.name))
    if report.standing is :pending(reliability) { @pending_by_reporter.add((key.1, reliability)) }

    skipped = if report.standing is :pending(_) { report.skipped_verdicts } else { no_wait }
    if report.standing is not :upheld { @changed_by.add(trigger(report.wording, :remove)) }
    if report.standing is not :dismissed {
      @changed_by.add(trigger(report.wording, :keep, skipped))
    }

    if skipped != no_wait {
      @waiting_by_reason.add_amount((report.wording, skipped, report.reason.name), report.weight())
      @waiting_by_reporter.add((report.wording, skipped, key.1))
    }
  }
}

pub data UnspreadIndexes { due: store.Due }

pub UnspreadIndexes is store.Indexes<WordingId, Moment> {
  fn add_keys(edit self, _id: WordingId, time: Moment) { @due.add(time) }
}

pub data UnweighedIndexes { due: store.Due }

pub UnweighedIndexes is store.Indexes<Text, Moment> {
  fn add_keys(edit self, _reporter: Text, time: Moment) { @due.add(time) }
}
