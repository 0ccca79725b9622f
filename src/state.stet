// The stored data, and the rules that every change to it has to pass.

import server/saved_state { Tx }
import server/store
import ./ranking { Reason }

// The forum chooses these.
pub type PostId = Text where 1 <= it.size <= 200
pub type ReporterId = Text where 1 <= it.size <= 200

pub data Report { reason: Reason }

pub type State {
  // The key leaves room for only one report from each person on each post.
  pub reports: store.Table<(Text, Text), Report> = store.Table(),
}

pub State is store.Tables

pub const database = saved_state.Database<State>.new()

pub State is saved_state.Stored {
  fn rules(before: State, after: State, edit tx: Tx) {
    // A new table won't compile until it's listed here.
    State { reports } = after

    reports_stay = reports.all_changes(before.reports, (_, _, report) => report is not none)
    tx.guard_rule("no report is lost", reports_stay)
  }
}
