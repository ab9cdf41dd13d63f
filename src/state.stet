// The stored data, and the rules that it follows. Rows are kept in memory, and each change is
// synced to a log on disk before its response is sent.
import server/saved_state { Tx }
import server/store
import ./titles { Title }

pub data Note {
  author: Text,  // a member's id
  author_name: Text,
  title: Title,
}

pub type State {
  pub notes: store.Table<Text, Note> = store.Table(),  // by id
}

pub State is store.Tables

pub const database = saved_state.Database<State>.new()

pub State is saved_state.Stored {
  keeps_members = true

  // This runs after every change, whichever route made it. If a rule is broken, nothing is saved.
  fn rules(before: State, after: State, edit tx: Tx) {
    State { notes } = after  // A new table won't compile until it's listed here.

    only_own_notes = notes.all_old_rows(before.notes, note => note.author == tx.user_id)
      and notes.all_new_values(before.notes, note => note.author, id => id == tx.user_id)
    tx.guard_rule("only its author changes a note", only_own_notes)
  }
}
