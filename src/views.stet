// Notes as they're sent to a reader.
import error
import json { Json }
import ./access { Viewer }
import ./expansion { Part }
import ./state { Address, Note, State }
import ./titles
import ./version_ids

pub data Summary is Json { id: Text, title: Text, author: Text }

pub data NoteView is Json {
  id: Text,
  title: Text,
  old_titles: List<Text>,
  author: Text,
  paragraphs: List<ParagraphView>,
}

// `source` is what the author wrote. `text` and `parts` have its embeds expanded.
pub data ParagraphView is Json {
  name: Text,
  private: Bool,
  version: Text?,  // only if it's shared
  source: Text,
  text: Text,
  parts: List<Part>,
}

// Where a paragraph is.
pub data Place { note: Summary, paragraph: Text }

pub fn summary(id: Str, note: Note) -> Summary {
  Summary { id, title: note.title, author: note.author_name }
}

// The note has to exist.
pub fn summary_of(state: State, id: Str) -> Summary {
  summary(id, state.notes.get(id) else panic("a title belongs to a note"))
}

// Returns none if the paragraph's note doesn't exist.
pub fn place(state: State, address: Address) -> Place? {
  Place {
    note: summary(address.note, try state.notes.get(address.note)),
    paragraph: address.paragraph,
  }
}

pub fn note(state: State, viewer: Viewer, id: Str) -> NoteView {
  stored = error.found(state.notes.get(id))
  current = titles.key(stored.title)
  var old_titles = List<Text>()
  for row in state.titles.all_with_key(it => it.note, id) {
    if row.key() != current { old_titles.push(row.value().title) }
  }

  var paragraphs = List<ParagraphView>(), room: Size = expansion.room_per_reply
  for name in stored.order {
    address = Address { note: id, paragraph: name }
    paragraphs.push(paragraph(state, viewer, address, edit room) else continue)
  }

  NoteView { id, title: stored.title, old_titles, author: stored.author_name, paragraphs }
}

// Returns none if the paragraph doesn't exist, or the viewer may not read it.
pub fn paragraph(
  state: State,
  viewer: Viewer,
  address: Address,
  edit room: Size,
) -> ParagraphView? {
  claim (result is not none) == state.may_read(viewer, address)
  claim if result is some(shown) { state.has_text(address, shown.source) }

  stored = try state.paragraphs.get(address)
  source = try stored.text_for(viewer)
  parts = try expansion.expand(state, viewer, address, edit room)
  text = expansion.plain_text(parts)
  version = state.current_id(address).map(id => version_ids.written(id))
  ParagraphView {
    name: address.paragraph,
    private: stored.is_private,
    version,
    source,
    text,
    parts,
  }
}
