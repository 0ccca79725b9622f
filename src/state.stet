// The stored data, and the rules that every change to it has to pass.

import server/saved_state { Tx }
import server/store
import ./normal_text { Digest }
import ./ranking { Reason }

// The forum chooses these.
pub type PostId = Text where 1 <= it.size <= 200
pub type ReporterId = Text where 1 <= it.size <= 200
pub type PostText = Text where it.size <= 40_000
pub type Views = Int where 0 <= it <= 10_000_000_000

// A wording is one normalized text, which all of its identical copies share. Wordings are numbered
// from 1.
pub type WordingId = Int

// The text of a wording, as it was first reported. It never changes.
pub data Content { text: Text, digest: Digest }

pub data ContentIndexes { digest: store.Index<Digest> }

pub ContentIndexes is store.Indexes<WordingId, Content> {
  fn add_keys(edit self, _id: WordingId, content: Content) { @digest.add_unique(content.digest) }
}

// `wording` is from the post's latest report, and `views` is the highest count in any of them.
pub data Post { wording: WordingId, views: Views }

// `wording` is what the post said when this person last reported it.
pub data Report { wording: WordingId, reason: Reason }

pub type State {
  pub contents: store.Table<WordingId, Content, store.InMemory, ContentIndexes> = store.Table(),
  pub posts: store.Table<Text, Post> = store.Table(),

  // By post and reporter, which leaves room for only one report from each person on each post.
  pub reports: store.Table<(Text, Text), Report> = store.Table(),
}

pub State is store.Tables

pub const database = saved_state.Database<State>.new()

pub State is saved_state.Stored {
  fn rules(before: State, after: State, edit tx: Tx) {
    // A new table won't compile until it's listed here.
    State { contents, posts: _, reports } = after

    tx.guard_rule("a text never changes", contents.all_old_rows(before.contents, _ => false))

    reports_stay = reports.all_changes(before.reports, (_, _, report) => report is not none)
    tx.guard_rule("no report is lost", reports_stay)
  }
}
