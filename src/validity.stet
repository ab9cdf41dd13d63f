// What's true of the stored data after every change. `State.rules` has this proved for every route,
// and none of it runs.
import server/store
import ./markup { Reference }
import ./notices { Inbox, Mention, Notice, NoticeIndexes, NoticeKey }
import ./paragraphs { Paragraph }
import ./state { Address, Naming, NamingIndexes, ParagraphIndexes, State }

pub type Titles = store.Table<Text, Naming, store.InMemory, NamingIndexes>
pub type Paragraphs = store.Table<Address, Paragraph, store.InMemory, ParagraphIndexes>
pub type Notices = store.Table<NoticeKey, Notice, store.InMemory, NoticeIndexes>
pub type Inboxes = store.Table<Text, Inbox>

pub spec fn is_valid(state: State) -> Bool {
  rows_have_notes(state)
    and is_told_once(state.notices)
    and is_told_to_authors(state)
    and every source: Address { is_in_step(state, source) }
}

pub proof fn new_state_is_valid() { claim is_valid(State {}) }

// Each title leads to a note, and each paragraph is listed in its note.
pub spec fn rows_have_notes(state: State) -> Bool {
  (every key: Text {
    if state.titles.row(key) is some(naming) { state.notes.row(naming.note) is not none }
  })
    and every address: Address {
      if state.paragraphs.row(address) is not none {
        state.notes.row(address.note) is some(note) and note.order.has(address.paragraph)
      }
    }
}

// No mention has two notices.
pub spec fn is_told_once(notices: Notices) -> Bool {
  every key: NoticeKey {
    every other: NoticeKey {
      if mention_in(notices.row(key)) is some(mention)
          and mention_in(notices.row(other)) == mention {
        key == other
      }
    }
  }
}

// A mention's notice is in the inbox of the note's author.
pub spec fn is_told_to_authors(state: State) -> Bool {
  every key: NoticeKey {
    if mention_in(state.notices.row(key)) is some(mention)
        and state.notes.row(mention.note) is some(note) {
      note.author == key.0
    }
  }
}

// The paragraph's mentions that have a notice are exactly those that should.
pub spec fn is_in_step(state: State, source: Address) -> Bool {
  opaque
  every mention: Mention {
    if mention.source == source {
      is_announced(state.notices, mention) == (recipient(state, mention) is not none)
    }
  }
}

// Who should have a notice of the mention, if anyone should.
pub spec fn recipient(state: State, mention: Mention) -> Text? {
  author = (try state.notes.row(mention.note)).author
  is_own = state.paragraphs.row(mention.source)?.author == author
  if is_made(state.paragraphs, state.titles, mention) and not is_own { author } else { none }
}

// Whether a shared paragraph has this link or embed now.
pub spec fn is_made(paragraphs: Paragraphs, titles: Titles, mention: Mention) -> Bool {
  any reference in shared_references(paragraphs, mention.source) {
    leads_to(titles, reference, mention)
  }
}

pub spec fn is_shared(paragraphs: Paragraphs, address: Address) -> Bool {
  paragraphs.row(address) is some(paragraph) and not paragraph.is_private
}

pub spec fn uses_titles(paragraphs: Paragraphs, source: Address, keys: [Text]) -> Bool {
  any reference in shared_references(paragraphs, source) { keys.has(reference.title_key) }
}

pub spec fn shared_references(paragraphs: Paragraphs, source: Address) -> [Reference] {
  paragraph = paragraphs.row(source) else return []

  // A rule's proof can't assume that the parser returns, so this has to ask.
  if paragraph.shared_references() returns some(references) { return references }
  []
}

pub spec fn leads_to(titles: Titles, reference: Reference, mention: Mention) -> Bool {
  reference.kind == mention.kind
    and reference.paragraph == mention.paragraph
    and titles.row(reference.title_key)?.note == mention.note
}

pub spec fn is_announced(notices: Notices, mention: Mention) -> Bool {
  any key: NoticeKey { mention_in(notices.row(key)) == mention }
}

pub spec fn mention_in(notice: Notice?) -> Mention? {
  if (try notice).event is :mention(mention) { mention } else { none }
}

// A mention's notice stays just as it is for as long as the mention does, and a notice is only
// added for a mention that had none.
pub spec fn repeats_nothing(before: Notices, after: State) -> Bool {
  every key: NoticeKey {
    is_same = after.notices.row(key) == before.row(key)
    is_same
      or ((if mention_in(before.row(key)) is some(mention) { recipient(after, mention) is none })
        and (if mention_in(after.notices.row(key)) is some(mention) {
          recipient(after, mention) == key.0 and not is_announced(before, mention)
        }))
  }
}

pub spec fn tells_nobody(before: State, after: State) -> Bool {
  identical(after.inboxes, before.inboxes)
    and every key: NoticeKey { after.notices.row(key) == before.notices.row(key) }
}

// No inbox's latest number goes down, and no read mark moves.
pub spec fn only_delivers(before: Inboxes, after: Inboxes) -> Bool {
  every member: Text {
    (was, now) = (before.row(member) else Inbox {}, after.row(member) else Inbox {})
    now.latest >= was.latest and now.read_through == was.read_through
  }
}

// Only notices of changes differ.
pub spec fn has_same_mentions(before: Notices, after: Notices) -> Bool {
  every key: NoticeKey {
    if mention_in(before.row(key)) is not none or mention_in(after.row(key)) is not none {
      after.row(key) == before.row(key)
    }
  }
}
