// Runs generated steps on the real state and on a plain model, written from README.md. The model
// takes the grouping of variants as given, and works out everything else from scratch.
import ./changes
import ./intake { Submission }
import ./ranking { Reason }
import ./views

type Few = Int where 0 <= it <= 2
type PostNumber = Int where 0 <= it <= 4
type CaseNumber = Int where 0 <= it <= 4
type Crowd = Int where 2 <= it <= 6
type Seats = Int where 1 <= it <= 2
type BatchSize = Int where 1 <= it <= 4
type Edits = Int where -1 <= it <= 2  // How far a report's revision is ahead of its post's.
type Mark = confirmed | different | unmarked

// `number` is that of its wording in the model, so the first two are identical copies.
table Sample    | text: Str                                | number: Int {
  pills         | "Buy cheap pills now at our store"       | 0
  pills_copy    | "buy  CHEAP pills now at our store"      | 0
  pills_variant | "Buy cheap pills now at our store!"      | 1
  warning       | "Never buy cheap pills now at our store" | 2
  threat        | "I know where you live"                  | 3
}

table SampleReason | reason: Reason {
  spam             | :spam
  harassment       | :harassment
  violence         | :violence
}

// Post 1 is "p1", reporter 1 is "r1" and moderator 1 is "m1". Each step of `audience` is 5 views.
// A handover with no `case` is of the one that the sender holds.
type Step =
  | report(
    post: PostNumber,
    text: Sample,
    reporter: Few,
    reason: SampleReason,
    audience: Few,
    edits: Edits,
  )
  | pile_on(post: PostNumber, text: Sample, people: Crowd)
  | claim_case(moderator: Few)
  | hand_over(sender: Few, seats_away: Seats, case: CaseNumber?)
  | review_case(moderator: Few, verdict: Verdict, first: Mark, others: Mark, is_store_full: Bool)
  | appeal(post: PostNumber)
  | run_jobs
  | wait
  | claim_and_leave(moderator: Few)

// These two write the commonest steps, with only what matters to a test.
fn report_step(
  post: PostNumber,
  text: Sample,
  reporter: Few = 0,
  reason: SampleReason = :spam,
  audience: Few = 0,
  edits: Edits = 0,
) -> Step {
  :report(post, text, reporter, reason, audience, edits)
}

fn review_step(moderator: Few, verdict: Verdict, is_store_full: Bool = false) -> Step {
  :review_case(moderator, verdict, :unmarked, :unmarked, is_store_full)
}

data ModelPost { text: Int, views: Int, revision: Int }
data ModelReport { post: Text, reporter: Text, text: Int, reason: Reason, is_waiting: Bool }

// `reasons` are those of the text's reports at that moment.
data ModelDecision { text: Int, moderator: Text, verdict: Verdict, reasons: List<Reason> }

data ModelClaim { case: Int, moderator: Text, until: Moment }

data Model {
  posts: Map<Text, ModelPost> = Map(),
  reports: List<ModelReport> = [],
  decisions: List<ModelDecision> = [],
  appealed: Set<Int> = Set(),
  reopened: Set<Int> = Set(),
  held_back: Set<Text> = Set(),  // The hidden posts that wait for their text's case to be decided.
  claims: List<ModelClaim> = [],
}

fn Model.revision(self, post: Str) -> Int { @posts.get(post)?.revision else 0 }

fn Model.history(self, text: Int) -> List<ModelDecision> { @decisions.filter(d => d.text == text) }

fn Model.verdict(self, text: Int) -> Verdict? { @history(text).last()?.verdict }

fn Model.judged(self, reporter: Str, verdict: Verdict) -> Int {
  @reports.count(report => {
    report.reporter == reporter and not report.is_waiting and @verdict(report.text) == some(verdict)
  })
}

fn Model.reports_of(self, text: Int) -> List<ModelReport> { @reports.filter(r => r.text == text) }

fn Model.waiting(self, text: Int) -> List<ModelReport> {
  @reports_of(text).filter(r => r.is_waiting)
}

fn Model.is_final(self, text: Int) -> Bool {
  history = @history(text)
  history.size >= 2 and history[history.size - 2].verdict == history[history.size - 1].verdict
}

fn Model.is_answered(self, text: Int, reason: Reason) -> Bool {
  @history(text).any(made => {
    made.verdict is :keep and made.reasons.any(given => given.severity >= reason.severity)
  })
}

fn Model.would_wait(self, text: Int, reason: Reason) -> Bool {
  match @verdict(text) {
    none => true
    some(:remove) => false
    some(:keep) => not (@is_final(text) and @is_answered(text, reason))
  }
}

fn Model.is_replaced(self, first: ModelReport, by: ModelReport) -> Bool {
  if by.text != first.text { return true }
  if by.reason.severity <= first.reason.severity { return false }
  match @verdict(by.text) {
    none | some(:remove) => true
    some(:keep) => not @is_answered(by.text, by.reason)
  }
}

fn Model.reliability(self, reporter: Str) -> Int {
  (upheld, dismissed) = (@judged(reporter, :remove), @judged(reporter, :keep))
  1 + 98 * (upheld + 1) / (upheld + dismissed + 2)
}

fn Model.is_queued(self, text: Int) -> Bool {
  @verdict(text) is none or @appealed.has(text) or @reopened.has(text)
}

// Sorts the most pressing case first.
fn Model.rank(self, case: Int, texts: [Int]) -> (Int, Int, Int) {
  audience = @posts.values().filter(post => texts.has(post.text)).sum(post => post.views)
  reports = texts.flat_map(text => @waiting(text))
  reported = reports.sum(report => report.reason.severity * @reliability(report.reporter))
  weight = if @appealed.has(texts[0]) { max(1000, reported) } else { reported }
  doublings = if audience == 0 { 0 } else { audience.to_radix(2, 1).size }
  (-weight * (1 + doublings), -audience, case)
}

fn Model.may_appeal(self, text: Int) -> Bool { not @is_queued(text) and not @is_final(text) }

data World {
  batch_rows: Int,
  state: State = State {},
  model: Model = Model {},
  now: Moment = Moment.epoch(),
}

// Makes one change, which has to pass the rules, to leave undecided posts as they were, and to
// restore none that's held back.
fn World.change(edit self, user: Str, make: fn(edit State, edit Batch)) {
  posts_before = copy @state.posts
  changes.change(edit @state, user, Batch { now: @now, rows: @batch_rows }, make)
  for (id, post) in @state.posts.all().to_list() {
    if @model.verdict(@text_of(post.wording)) is none {
      expect post.is_hidden == (posts_before.get(id)?.is_hidden else false)
    }

    if @model.held_back.has(id) { expect post.is_hidden }
  }
}

fn number_of(text: Str) -> Int {
  Sample.all.first_where(sample => sample.text == text)?.number else panic("every text is a sample")
}

fn World.text_of(self, wording: WordingId) -> Int { number_of(@state.content(wording).text) }

// The texts in a case, with its lead first.
fn World.texts_in(self, case: CaseId) -> List<Int> {
  shown = views.case(@state, case)
  [@text_of(shown.lead.id)] + shown.variants.map(variant => @text_of(variant.id))
}

fn World.report(edit self, submission: Submission) {
  text = number_of(submission.text)
  (post, reporter, reason) = (submission.post, submission.reporter, submission.reason)
  if submission.revision < @model.revision(post) { return @report_late(submission) }

  is_moved = @model.posts.get(post)?.text != some(text)
  most_views = max(@model.posts.get(post)?.views else 0, submission.views)
  @model.posts[post] = ModelPost { text, views: most_views, revision: submission.revision }
  earlier = @model.reports.find_where(report => report.post == post and report.reporter == reporter)
  report = ModelReport { post, reporter, text, reason, is_waiting: @model.would_wait(text, reason) }
  if earlier is not some(at) or @model.is_replaced(@model.reports[at], by: report) {
    if earlier is some(replaced) { _ = @model.reports.remove(replaced) }
    @model.reports.push(report)
    people = Set.of(@model.waiting(text).map(waiting => waiting.reporter)).size
    is_called_for = not @model.is_answered(text, reason) or people >= 5
    if report.is_waiting and not @model.is_queued(text) and is_called_for {
      @model.reopened.add(text)
    }
  }

  // Whether it's hidden now is taken as given, since that depends on how far a verdict has spread.
  if is_moved {
    _ = @model.held_back.swap_remove(post)
    if @state.posts.get(post)?.is_hidden == some(true) and @model.is_queued(text) {
      @model.held_back.add(post)
    }
  }

  @change("forum", (state, batch) => {
    expect intake.submit(edit state, intake.prepare(submission), edit batch)
      == (earlier is not none)
  })
}

// The model stays as it is, so `compare` would find anything that the report changed.
fn World.report_late(edit self, submission: Submission) {
  @change("forum", (state, batch) => {
    expect intake.submit(edit state, intake.prepare(submission), edit batch) fails error.Error {
      status: 409,
      ..,
    }
  })
}

fn World.claim_case(edit self, moderator: Str) -> CaseId? {
  live = @model.claims.filter(held => @now < held.until)
  var expected = live.first_where(held => held.moderator == moderator)?.case
  is_settled = @state.unspread.size() == 0 and @state.unweighed.size() == 0
  allowed = views.queue(@state, "", 100).cases.map(entry => entry.id).filter(case => {
    not live.any(held => held.case == case)
      and not @model.history(@texts_in(case)[0]).any(made => made.moderator == moderator)
  })

  // While there's a backlog, the queue may still be in its earlier order.
  if expected is none {
    ranked = if is_settled {
      allowed.sorted_by(case => @model.rank(case, @texts_in(case)))
    } else {
      copy allowed
    }

    expected = ranked.first()
  }

  @change(moderator, (state, batch) => {
    expect claim_next(edit state, moderator, batch.now) == expected
  })

  @model.claims.retain(held => held.moderator != moderator and some(held.case) != expected)
  if expected is some(case) {
    @model.claims.push(ModelClaim { case, moderator, until: @now + 15m })
  }

  expected
}

// The status and code that a handover is refused with, if it is.
fn World.handover_refusal(self, case: CaseId, sender: Str, colleague: Str) -> (Int, Text)? {
  if not @state.cases.has(case) { return (404, "") }
  if not @model.claims.any(held => held.case == case and held.moderator == sender) {
    return (409, "not_held")
  }

  if @model.claims.any(held => held.moderator == colleague and @now < held.until) {
    return (409, "busy")
  }

  has_decided = @texts_in(case).any(text => {
    @model.history(text).any(made => made.moderator == colleague)
  })

  if has_decided { (409, "already_decided") } else { none }
}

fn World.hand_over(edit self, case: CaseId, sender: Str, colleague: Str) {
  expected = @handover_refusal(case, sender, colleague)
  if expected is none {
    @model.claims.retain(held => held.case != case and held.moderator != colleague)
    @model.claims.push(ModelClaim { case, moderator: colleague, until: @now + 15m })
  }

  @change(sender, (state, batch) => {
    var refusal: (Int, Text)? = none
    hand_over(edit state, case, sender, colleague, batch.now) catch e {
      refusal = (e.status, "{e.code}")
    }

    expect refusal == expected
  })
}

fn World.review_case(
  edit self,
  moderator: Str,
  verdict: Verdict,
  first: Mark,
  others: Mark,
  rows: Int,
) {
  case = @claim_case(moderator) else return
  var ruling = Ruling { verdict }, covered: List<Int> = [@texts_in(case)[0]]
  for at, variant in views.case(@state, case).variants {
    match if at == 0 { first } else { others } {
      :confirmed => {
        ruling.confirmed.push(variant.id)
        covered.push(@text_of(variant.id))
      }
      :different => ruling.different.push(variant.id)
      :unmarked => {}
    }
  }

  for text in covered {
    reasons = @model.reports_of(text).map(report => report.reason)
    @model.decisions.push(ModelDecision { text, moderator, verdict, reasons })
    for edit report in @model.reports {
      if report.text == text { report.is_waiting = false }
    }

    _ = (@model.appealed.swap_remove(text), @model.reopened.swap_remove(text))
    for id, post in @model.posts {
      if post.text == text { _ = @model.held_back.swap_remove(id) }
    }
  }

  @model.claims.retain(held => held.case != case)
  (posts, reports) = @rows_behind(covered)
  @change(moderator, (state, batch) => {
    batch.rows = rows
    decide(edit state, case, ruling, moderator, edit batch)
  })

  // The decision's own batch goes to its posts, and then to its reports, before anything else.
  posts_done = min(posts, rows)
  reports_done = min(reports, rows - posts_done)
  expect @rows_behind(covered) == (posts - posts_done, reports - reports_done)
}

// How many of these texts' posts and reports don't match the model's verdict yet.
fn World.rows_behind(self, texts: [Int]) -> (Int, Int) {
  var posts = 0, reports = 0
  for text in texts {
    removes = @model.verdict(text) == some(:remove)
    posts += @state.posts.all()
      .values()
      .count(post => { @text_of(post.wording) == text and post.is_hidden != removes })

    reports += @state.reports.all().values().count(report => {
      @text_of(report.wording) == text
        and report.standing != if removes { :upheld } else { :dismissed }
    })
  }

  (posts, reports)
}

fn World.appeal(edit self, post: Str) {
  text = @model.posts.get(post)?.text else return
  is_allowed = @model.may_appeal(text)
  if is_allowed { @model.appealed.add(text) }
  @change("forum", (state, _) => {
    if is_allowed {
      _ = open_appeal(edit state, Appeal { post, statement: "" })
    } else {
      expect open_appeal(edit state, Appeal { post, statement: "" }) fails error.Error {
        status: 409,
        ..,
      }
    }
  })
}

// Runs one batch of the backlog, and returns false if there was none.
fn World.run_job(edit self) -> Bool {
  wording = @state.unspread.all().keys().first()
  reporter = copy @state.unweighed.all().keys().first()
  if wording is some(id) {
    @change("", (state, batch) => spreading.spread(edit state, [id], edit batch))
  } else if reporter is some(id) {
    @change("", (state, batch) => spreading.reweigh(edit state, id, edit batch))
  }

  wording is not none or reporter is not none
}

// Reads the actions as the forum does, a few at a time.
fn World.all_actions(self) -> List<views.ActionView> {
  var all = List<views.ActionView>(), after = 0
  loop {
    page = views.actions(@state, after, @batch_rows)
    all.extend(page.actions)
    after = page.next
    if not page.has_more { break }
  }

  expect all.map(action => action.number) == List.filled_by(@state.actions.size(), i => i + 1)
  all
}

// These are right even while a verdict is spreading.
fn World.compare_waiting(self) {
  queue = views.queue(@state, "", 100).cases
  for entry in queue {
    texts = @texts_in(entry.id)
    expect entry.is_reopened == @model.reopened.has(texts[0])
    if entry.is_reopened { expect texts.size == 1 and not entry.is_appeal }
  }

  queued = queue.flat_map(entry => @texts_in(entry.id))
  for id in @state.wordings.all().keys() {
    text = @text_of(id)
    expect queued.count(other => other == text) == if @model.is_queued(text) { 1 } else { 0 }

    shown = views.wording(@state, id)
    expect shown.reports == count_reasons(@model.reports_of(text))
    expect shown.waiting == count_reasons(@model.waiting(text))
  }
}

fn count_reasons(reports: [ModelReport]) -> Map<Text, Int> {
  var counts = Map<Text, Int>()
  for report in reports { counts.increment(report.reason.name) }
  counts
}

fn World.compare_claims(self) {
  shown = views.queue(@state, "", 100).cases.filter_map(entry => {
    held = try entry.claimed
    ModelClaim { case: entry.id, moderator: held.moderator, until: held.until }
  })

  expect shown.sorted_by(held => held.case) == @model.claims.sorted_by(held => held.case)
  expect Set.of(shown.map(held => held.moderator)).size == shown.size
}

fn World.compare(self) {
  // This is what the forum has hidden, once it has applied each action.
  var hidden = Set<Text>()
  for action in @all_actions() {
    expect hidden.has(action.post) == (action.action is :restore)
    if action.action is :hide {
      hidden.add(action.post)
    } else {
      _ = hidden.swap_remove(action.post)
    }
  }

  for id, post in @model.posts {
    shown = views.post(@state, id)
    verdict = @model.verdict(post.text)
    expect (@text_of(shown.wording), shown.views, shown.revision)
      == (post.text, post.views, post.revision)
    expect shown.reports == @model.reports.count(report => report.post == id)
    expect shown.is_reopened == @model.reopened.has(post.text)
    expect shown.is_under_appeal == @model.appealed.has(post.text)
    expect shown.is_final == @model.is_final(post.text)
    expect shown.verdict == verdict and shown.is_hidden == hidden.has(id)
    if verdict is not none {
      expect hidden.has(id) == (verdict == some(:remove) or @model.held_back.has(id))
    }
  }

  for report in @model.reports {
    shown = views.reporter(@state, report.reporter)
    expect shown.upheld == @model.judged(report.reporter, :remove)
    expect shown.dismissed == @model.judged(report.reporter, :keep)
    expect shown.reliability == @model.reliability(report.reporter)
  }

  queue = views.queue(@state, "", 100).cases
  ranks = queue.map(entry => @model.rank(entry.id, @texts_in(entry.id)))
  expect ranks.is_sorted()
    and ranks == queue.map(entry => (-entry.priority, -entry.views, entry.id))
}

fn World.take_step(edit self, step: Step) {
  match step {
    :report(post, sample, reporter, given, audience, edits) => {
      submission = Submission {
        post: "p{post}",
        text: sample.text,
        reason: given.reason,
        reporter: "r{reporter}",
        views: audience * 5,
        revision: max(@model.revision("p{post}") + edits, 0),
      }

      @report(submission)
    }
    :pile_on(post, sample, people) => for i in 0..people {
      (text, revision) = (sample.text, @model.revision("p{post}"))
      @report(Submission {
        post: "p{post}",
        text,
        reason: :spam,
        reporter: "r{i}",
        views: 0,
        revision,
      })
    }
    :claim_case(moderator) => _ = @claim_case("m{moderator}")
    :hand_over(sender, seats_away, named) => {
      name = "m{sender}"
      held = @model.claims.first_where(held => held.moderator == name)?.case
      case = named else held else @claim_case(name) else return
      @hand_over(case, name, "m{(sender + seats_away) % 3}")
    }
    :review_case(moderator, verdict, first, others, is_store_full) => @review_case(
      "m{moderator}",
      verdict,
      first,
      others,
      if is_store_full { 0 } else { @batch_rows },
    )
    :appeal(post) => @appeal("p{post}")
    :run_jobs => _ = @run_job()
    :wait => @now += 8m
    :claim_and_leave(moderator) => {
      _ = @claim_case("m{moderator}")
      @now += 15m  // The claim lapses at just this moment.
    }
  }
}

fn World.play(edit self, steps: [Step]) {
  for step in steps {
    @take_step(step)
    @compare_waiting()
    @compare_claims()
    if @state.unspread.size() + @state.unweighed.size() == 0 { @compare() }
  }

  while @run_job() {}
  @compare()
}

// The batches are tiny, so that reports and appeals arrive while a verdict is still spreading.
test "the queue agrees with a plain model" (batch_rows: BatchSize, steps: List<Step>) {
  var world = World { batch_rows }

  // Without some reports to begin with, most steps would have nothing to do.
  for post in 0..5 {
    world.take_step(
      report_step(post, Sample.all[post], reporter: post % 2, audience: 1, edits: min(post, 2))
    )
  }

  world.play(steps)
}

// Posts 0 to 2 have the pills and the others the threat, and all are hidden. The pills have just
// been kept on appeal, and that hasn't reached any post.
fn restoring(batch_rows: Int) -> World {
  var world = World { batch_rows }
  for post in 0..5 {
    world.take_step(report_step(post, if post < 3 { :pills } else { :threat }, audience: 1))
  }

  for _ in 0..2 { world.play([review_step(moderator: 0, verdict: :remove)]) }

  world.take_step(:appeal(post: 0))
  world.take_step(review_step(moderator: 1, verdict: :keep, is_store_full: true))
  world
}

// From a fresh start, few runs get as far as moving a hidden post to a kept text.
test "hidden posts agree with the model while a keep is restoring others" (
  batch_rows: BatchSize,
  steps: List<Step>,
) {
  var world = restoring(batch_rows)
  world.play(steps)
}

// Five people have reported the pills for spam, and the keep hasn't reached any of their reports.
fn just_kept() -> World {
  var world = World { batch_rows: 1 }
  for post in 0..5 { world.take_step(:pile_on(post, :pills, people: 5)) }
  world.take_step(review_step(moderator: 0, verdict: :keep, is_store_full: true))
  world
}

// A newcomer reports the pills for a reason that no keep has answered.
fn zoes_report() -> Submission {
  Submission { post: "p0", text: Sample.pills.text, reason: :violence, reporter: "zoe", views: 0 }
}

test "reports that a keep has yet to reach don't help to reopen its text, or weigh on it" {
  var world = just_kept()
  world.take_step(:pile_on(post: 0, text: :pills, people: 6))
  expect world.state.unspread.has(1) and not world.state.cases.has(2)
  world.report(zoes_report())
  expect world.state.unspread.has(1) and views.case(world.state, 2).priority == (2 + 60) * 50
  while world.run_job() { world.compare_waiting() }
  world.compare()
}

test "an appeal doesn't weigh the reports that its verdict has yet to reach" {
  var world = just_kept()
  world.take_step(:appeal(post: 0))
  expect world.state.unspread.has(1) and views.case(world.state, 2).priority == 1000
  world.report(zoes_report())
  expect world.state.unspread.has(1) and views.case(world.state, 2).priority == 60 * 50
}

test "a keep goes on restoring its copies once its text is reopened, but not a post that moves in" {
  var world = restoring(batch_rows: 1)
  world.take_step(report_step(post: 3, text: :pills, reporter: 1, reason: :violence, edits: 1))
  world.take_step(report_step(post: 0, text: :pills, reporter: 1, reason: :violence))
  expect world.state.unspread.has(1) and world.model.reopened.has(Sample.pills.number)
  world.play([])
  expect ["p0", "p1", "p2", "p3"].map(id => views.post(world.state, id).is_hidden)
    == [false, false, false, true]
}
