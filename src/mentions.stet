// Tells authors who links to their notes and embeds their paragraphs.
//
// Each mention has one notice for as long as it lasts. That notice is also how we know that it has
// been announced, so it has to be kept after it's read.
import ./markup
import ./notices { Mention, Notice }
import ./state { Address, State }

// Announces the paragraph's new mentions, and withdraws those that it no longer makes.
pub fn update(edit state: State, now: Moment, source: Address) {
  current = made_by(state, source)
  var announced = Set<Mention>()
  for (key, notice) in state.notices.all_with_key(it => it.source, source).to_list() {
    if notice.event is :mention(mention) and current.has(mention) {
      announced.add(mention)
    } else {
      state.notices.remove(key)
    }
  }

  for mention, recipient in current {
    if not announced.has(mention) {
      state.deliver(recipient, Notice { at: now, event: :mention(mention) })
    }
  }
}

// Call this when titles have begun or ceased to lead to a note.
pub fn update_titles(edit state: State, now: Moment, keys: [Text]) {
  var sources = Set<Address>()
  for key in keys {
    sources.extend(state.paragraphs.all_with_key(it => it.mentions, key).keys())
  }

  for source in sources { update(edit state, now, source) }
}

// Returns a shared paragraph's mentions of other members' notes, each with that member's id.
fn made_by(state: State, source: Address) -> Map<Mention, Text> {
  // A private paragraph's links are announced to nobody.
  claim if state.paragraphs.row(source) is some(it) and it.is_private { result.is_empty() }

  var found = Map<Mention, Text>()
  paragraph = state.paragraphs.get(source) else return found
  for reference in markup.references(paragraph.shared_text() else return found) {
    note = state.resolve(reference.title_key) else continue
    author = state.notes.read(note, it => it.author) else panic("a title belongs to a note")
    if author != paragraph.author {
      found[Mention { source, kind: reference.kind, note, paragraph: reference.paragraph }] = author
    }
  }

  found
}
