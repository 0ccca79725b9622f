// The tables that are stored, and what every change to them has to pass.

part state/rows, state/indexes, state/queries

import json { Json }
import server/saved_state { Tx }
import server/store
import ./effects
import ./invariants
import ./normal_text { Digest }
import ./ranking { Reason, Reliability }
import ./rules
import ./similarity { Sketch }
import ./upgrade

pub type State {
  pub contents: store.Table<WordingId, Content, store.InMemory, ContentIndexes> = store.Table(),
  pub wordings: store.Table<WordingId, Wording, store.InMemory, WordingIndexes> = store.Table(),
  pub cases: store.Table<CaseId, Case, store.InMemory, CaseIndexes> = store.Table(),
  pub posts: store.Table<Text, Post, store.InMemory, PostIndexes> = store.Table(),
  pub reports: store.Table<ReportKey, Report, store.InMemory, ReportIndexes> = store.Table(),
  pub reporters: store.Table<Text, Reporter> = store.Table(),

  // The cases that a new variant may join, each with its lead's sketch.
  pub joinable: store.Table<CaseId, Sketch, store.InMemory, SketchIndexes> = store.Table(),

  // Numbered from 1, with no gaps.
  pub actions: store.Table<Int, Action> = store.Table(),

  // The wordings whose verdict is still spreading, each with the time of its next batch.
  pub unspread: store.Table<WordingId, Moment, store.InMemory, UnspreadIndexes> = store.Table(),

  // The same for reporters whose pending reports don't all have their new reliability yet.
  pub unweighed: store.Table<Text, Moment, store.InMemory, UnweighedIndexes> = store.Table(),
}

pub State is store.Tables

pub const database = saved_state.Database<State>.new()

pub State is saved_state.Stored {
  // This runs after every change, whichever route or job made it. If a rule is broken, nothing is
  // saved.
  fn rules(before: State, after: State, edit tx: Tx) {
    rules.enforce_claim_rules(before, after, edit tx)
    rules.enforce_verdict_rules(before, after, edit tx)
    rules.enforce_report_rules(before, after, edit tx)
    rules.enforce_post_rules(before, after, edit tx)
    rules.enforce_case_rules(before, after, edit tx)
    rules.enforce_reopening_rules(before, after, edit tx)
    rules.enforce_total_rules(before, after, edit tx)
    rules.enforce_backlog_rules(before, after, edit tx)

    if not tx.skips_proof {
      // This is only proved, since normalizing the text again would hold up other writers.
      proved require effects.only_adds_true_digests(before, after)

      // These rely on what earlier changes left in the rows that this one doesn't read.
      proved require if invariants.cases_are_valid(before) { invariants.cases_are_valid(after) }
      proved require if invariants.records_are_true(before) { invariants.records_are_true(after) }
      proved require if invariants.all_are_spread(before) { invariants.all_are_spread(after) }
      proved require if invariants.all_are_weighed(before) { invariants.all_are_weighed(after) }
    }
  }
}
