// Works out what one reader sees of a paragraph, with its links resolved.
import json { Json }
import ./access { Viewer }
import ./markup { Reference }
import ./state { Address, State }
import ./views { Summary }

pub type Part = text(Words) | link(Resolved)
pub Part is Json { tag = :member("type") }

pub data Words { text: Text }

// `text` is the link as it was written, and `note` is where it leads now.
pub data Resolved { text: Text, status: Status, note: Summary?, paragraph: Text? }

pub type Status =
  | connected
  | waiting      // No note has that title yet.
  | unavailable  // The paragraph doesn't exist or is private, and the reader can't tell which.

// Returns none if the paragraph doesn't exist, or the viewer may not read it.
pub fn expand(state: State, viewer: Viewer, address: Address) -> List<Part>? {
  text = try state.text_for(viewer, address)
  var parts = List<Part>(), done = 0
  for reference in markup.references(text) {
    add_words(edit parts, text[done..reference.start])
    note = state.resolve(reference.title_key)
    parts.push(:link(Resolved {
      text: text[reference.start..reference.end],
      status: link_status(state, viewer, note, reference),
      note: note.map(id => views.summary_of(state, id)),
      paragraph: reference.paragraph,
    }))

    done = reference.end
  }

  add_words(edit parts, text[done..])
  parts
}

fn add_words(edit parts: List<Part>, text: Str) {
  if not text.is_empty() { parts.push(:text(Words { text })) }
}

fn link_status(state: State, viewer: Viewer, found: Text?, reference: Reference) -> Status {
  note = found else return :waiting
  paragraph = reference.paragraph else return :connected
  if state.text_for(viewer, Address { note, paragraph }) is none {
    :unavailable
  } else {
    :connected
  }
}
