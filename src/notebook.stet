// The changes that a member can make to the notebook. One that fails may have made some of its
// edits, which the store then discards.
import error
import server/saved_state { Tx }
import ./state { Naming, Note, State }
import ./titles { Title }

pub fn create_note(edit state: State, tx: Tx, id: Str, author_name: Str, title: Title) {
  state.notes.insert(id, Note { author: tx.user_id, author_name, title })
  add_title(edit state, id, title)
}

// The note keeps its old title too, so no link has to be rewritten.
pub fn rename_note(edit state: State, tx: Tx, id: Str, title: Title) {
  var note = own_note(state, tx, id)
  note.title = title
  state.notes.put(id, note)
  add_title(edit state, id, title)
}

fn own_note(state: State, tx: Tx, id: Str) -> Note {
  note = error.found(state.notes.get(id))
  if note.author != tx.user_id {
    fail error.forbidden("Only its author can change a note.", code: "not_author")
  }

  note
}

fn add_title(edit state: State, id: Str, title: Title) {
  key = titles.key(title)
  if state.titles.get(key) is some(naming) {
    if naming.note == id { return }
    fail error.conflict("Another note has that title, or used to.", code: "title_taken")
  }

  state.titles.insert(key, Naming { note: id, title })
}
