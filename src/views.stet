// Notes as they're sent to a reader.
import error
import json { Json }
import ./state { Note, State }
import ./titles

pub data Summary is Json { id: Text, title: Text, author: Text }
pub data NoteView is Json { id: Text, title: Text, old_titles: List<Text>, author: Text }

pub fn summary(id: Str, note: Note) -> Summary {
  Summary { id, title: note.title, author: note.author_name }
}

pub fn note(state: State, id: Str) -> NoteView {
  stored = error.found(state.notes.get(id))
  current = titles.key(stored.title)
  var old_titles = List<Text>()
  for row in state.titles.all_with_key(it => it.note, id) {
    if row.key() != current { old_titles.push(row.value().title) }
  }

  NoteView { id, title: stored.title, old_titles, author: stored.author_name }
}
