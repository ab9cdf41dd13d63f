// Tells authors who links to their notes and embeds their paragraphs.
//
// Each mention has one notice for as long as it lasts. That notice is also how we know that it has
// been announced, so it has to be kept after it's read.
import ./notices { Mention, Notice, NoticeKey }
import ./state { Address, State }
import ./validity {
  is_announced, is_in_step, is_told_once, leads_to, mention_in, only_delivers, recipient,
  repeats_nothing, shared_references, tells_nobody, uses_titles,
}

// Announces the paragraph's new mentions, and withdraws those that it no longer makes.
pub fn update(edit state: State, now: Moment, source: Address) {
  claim is_in_step(state, source)
  claim if is_in_step(old state, source) { tells_nobody(old state, state) }
  claim only_delivers((old state).inboxes, state.inboxes)
  claim repeats_nothing((old state).notices, state)
  claim if is_told_once((old state).notices) { is_told_once(state.notices) }
  claim every other: Address {
    if is_in_step(old state, other) { is_in_step(state, other) }
  }

  current = made_by(state, source)
  announced = withdraw_others(edit state, source, current)
  spec kept = state.notices
  for mention, author in current {
    invariant every key: NoticeKey {
      state.notices.row(key) == kept.row(key)
        or (kept.row(key) is none
          and mention_in(state.notices.row(key)) is some(it)
          and current.get(it) == key.0
          and not announced.has(it)
          and not _rest.has(it))
    }

    invariant every it: Mention {
      if current.has(it) and not _rest.has(it) { is_announced(state.notices, it) }
    }

    invariant if is_told_once((old state).notices) { is_told_once(state.notices) }
    invariant if is_in_step(old state, source) { tells_nobody(old state, state) }

    if not announced.has(mention) {
      state.deliver(author, Notice { at: now, event: :mention(mention) })
    }
  }

  prove every it: Mention {
    if it.source != source {
      is_announced(state.notices, it) == is_announced((old state).notices, it)
    }
  }
}

// Removes the paragraph's notices, apart from those of the `current` mentions, which it returns.
fn withdraw_others(
  edit state: State,
  source: Address,
  current: Map<Mention, Text>,
) -> Set<Mention> {
  claim every key: NoticeKey {
    state.notices.row(key)
      == if mention_in((old state).notices.row(key)) is some(mention)
          and mention.source == source
          and not current.has(mention) {
            none
          } else {
            (old state).notices.row(key)
          }
  }

  claim every mention: Mention {
    result.has(mention)
      == (mention.source == source
        and current.has(mention)
        and is_announced((old state).notices, mention))
  }

  var announced = Set<Mention>()
  rows = state.notices.all_with_key(it => it.source, source).to_list()
  prove every i in 0..rows.size {
    (old state).notices.row(rows[i].0) == rows[i].1
      and rows[i].1.event is :mention(it)
      and it.source == source
  }

  prove every other: NoticeKey {
    if mention_in(state.notices.row(other))?.source == source {
      any i in 0..rows.size { rows[i].0 == other }
    }
  }

  for done, (key, notice) in rows {
    invariant every other: NoticeKey {
      state.notices.row(other) == (old state).notices.row(other)
        or (state.notices.row(other) is none
          and mention_in((old state).notices.row(other)) is some(it)
          and it.source == source
          and not current.has(it))
    }

    invariant every i in 0..done {
      if rows[i].1.event is :mention(it) {
        if current.has(it) { announced.has(it) } else { state.notices.row(rows[i].0) is none }
      }
    }

    invariant every it: Mention {
      if announced.has(it) {
        it.source == source and current.has(it) and is_announced((old state).notices, it)
      }
    }

    if notice.event is :mention(mention) and current.has(mention) {
      announced.add(mention)
    } else {
      state.notices.remove(key)
    }
  }

  announced
}

// Call this when titles have begun or ceased to lead to a note.
pub fn update_titles(edit state: State, now: Moment, keys: [Text]) {
  claim every source: Address {
    if is_in_step(old state, source) or uses_titles(state.paragraphs, source, keys) {
      is_in_step(state, source)
    }
  }

  claim repeats_nothing((old state).notices, state)
  claim if is_told_once((old state).notices) { is_told_once(state.notices) }

  update_each(edit state, now, sources_of(state, keys))
}

pub fn update_each(edit state: State, now: Moment, sources: Set<Address>) {
  claim every source: Address {
    if is_in_step(old state, source) or sources.has(source) { is_in_step(state, source) }
  }

  claim repeats_nothing((old state).notices, state)
  claim if is_told_once((old state).notices) { is_told_once(state.notices) }

  for source in sources { update(edit state, now, source) }
}

// The paragraphs that link to or embed from these titles.
fn sources_of(state: State, keys: [Text]) -> Set<Address> {
  claim every source: Address {
    if uses_titles(state.paragraphs, source, keys) { result.has(source) }
  }

  var sources = Set<Address>()
  for key in keys {
    sources.extend(state.paragraphs.all_with_key(it => it.mentions, key).keys())
  }

  sources
}

// Returns a shared paragraph's mentions of other members' notes, each with that member's id.
fn made_by(state: State, source: Address) -> Map<Mention, Text> {
  // A private paragraph's links are announced to nobody.
  claim if state.paragraphs.row(source) is some(it) and it.is_private { result.is_empty() }
  claim every mention: Mention {
    result.get(mention) == if mention.source == source { recipient(state, mention) } else { none }
  }

  var found = Map<Mention, Text>()
  paragraph = state.paragraphs.get(source) else return found
  references = paragraph.shared_references() else return found
  for done, reference in references {
    invariant every mention: Mention {
      if found.get(mention) is some(author) {
        mention.source == source and recipient(state, mention) == author
      }
    }

    invariant every mention: Mention {
      every i in 0..done {
        if mention.source == source
            and leads_to(state.titles, references[i], mention)
            and recipient(state, mention) is not none {
          found.has(mention)
        }
      }
    }

    note = state.resolve(reference.title_key) else continue
    author = state.notes.read(note, it => it.author) else panic("a title belongs to a note")
    if author != paragraph.author {
      found[Mention { source, kind: reference.kind, note, paragraph: reference.paragraph }] = author
    }
  }

  found
}
