// The changes that a member can make to the notebook. One that fails may have made some of its
// edits, which the store then discards.
import error
import json
import server/saved_state { Tx }
import ./backlog
import ./embedders { News }
import ./mentions
import ./notices { Mention, NoticeKey }
import ./paragraphs { Paragraph, ParagraphText }
import ./quotas
import ./state { Address, Naming, Note, State }
import ./titles { NewTitle, ParagraphName, Title }
import ./validity {
  is_in_step, is_told_once, is_told_to_authors, is_made, Paragraphs, is_shared, is_valid,
  mention_in, only_delivers, tells_nobody, recipient, repeats_nothing, rows_have_notes, uses_titles,
}
import ./version_ids { VersionId }
import ./version_rules { is_quoted, keeps_words, words_of }
import ./versions { Pruned }
import ./withdrawals { Timing }

// `private` has no default, so that nothing is shared by leaving it out.
pub data Draft { name: ParagraphName, text: ParagraphText, private: Bool }
pub data NewNote { title: NewTitle, paragraphs: List<Draft> = [] }
pub NewNote is json.Json

// Whether the paragraph is stored with the draft's text, and is private exactly if the draft is.
spec fn is_saved(paragraphs: Paragraphs, id: Str, draft: Draft) -> Bool {
  paragraphs.row(Address { note: id, paragraph: draft.name }) is some(it)
    and it.is_private == draft.private
    and it.has_text(draft.text)
}

spec fn keeps_others(before: Paragraphs, after: Paragraphs, changed: Address) -> Bool {
  every other: Address { other == changed or after.row(other) == before.row(other) }
}

pub fn create_note(edit state: State, tx: Tx, id: Str, author_name: Str, new: NewNote) {
  claim if succeeds and is_valid(old state) { is_valid(state) }
  claim if succeeds { keeps_words(old state, state) }
  claim if succeeds {
    every draft in new.paragraphs { is_saved(state.paragraphs, id, draft) }
  }

  claim if succeeds { state.notes.row(id)?.title == new.title }

  // Every link to this title now leads here.
  claim if succeeds { state.titles.row(titles.key(new.title))?.note == id }

  order: List<Text> = new.paragraphs.map(draft => draft.name)
  quotas.check_note(order.size)
  if Set.of(order).size < order.size {
    fail error.bad_request("Two paragraphs have the same name.", code: "repeated_name")
  }

  state.notes.insert(id, Note { author: tx.user_id, author_name, title: new.title, order })
  for done, draft in new.paragraphs {
    invariant if is_valid(old state) { is_valid(state) }
    invariant keeps_words(old state, state)
    invariant every i in 0..done { is_saved(state.paragraphs, id, new.paragraphs[i]) }

    address = Address { note: id, paragraph: draft.name }
    state.paragraphs.insert(address, Paragraph(tx.user_id, draft.private, draft.text))
    quotas.check_member(state, tx.user_id)
    versions.update(edit state, tx.now, address, none)
    mentions.update(edit state, tx.now, address)
  }

  add_title(edit state, tx, id, new.title)
}

// The note keeps its old title too, so no link has to be rewritten.
pub fn rename_note(edit state: State, tx: Tx, id: Str, title: NewTitle) {
  claim if succeeds and is_valid(old state) { is_valid(state) }
  claim if succeeds { keeps_words(old state, state) }
  claim if succeeds { state.notes.row(id)?.title == title }
  claim if succeeds { state.titles.row(titles.key(title))?.note == id }

  // Each notice of a link or an embed keeps its number and its time.
  claim every key: NoticeKey {
    if succeeds and is_valid(old state) and mention_in((old state).notices.row(key)) is not none {
      state.notices.row(key) == (old state).notices.row(key)
    }
  }

  // A new one is only for a link that didn't lead to its note before.
  claim every key: NoticeKey {
    if succeeds and is_valid(old state) and mention_in(state.notices.row(key)) is some(mention) {
      state.notices.row(key) == (old state).notices.row(key)
        or not is_made((old state).paragraphs, (old state).titles, mention)
    }
  }

  // Going back to an old title tells nobody anything.
  claim if (old state).titles.row(titles.key(title)) is not none { tells_nobody(old state, state) }

  // Whatever a link says, if it led to a note then it still leads there.
  claim every key: Text {
    if (old state).titles.row(key) is some(naming) { state.titles.row(key)?.note == naming.note }
  }

  var note = own_note(state, tx, id)
  note.title = title
  state.notes.put(id, note)
  add_title(edit state, tx, id, title)
  prove every mention: Mention {
    if is_made((old state).paragraphs, (old state).titles, mention) {
      recipient(state, mention) == recipient(old state, mention)
    }
  }
}

// The note's titles are freed, and the links to it go back to waiting.
pub fn remove_note(edit state: State, tx: Tx, id: Str) {
  claim if succeeds and is_valid(old state) { is_valid(state) }
  claim if succeeds { keeps_words(old state, state) }

  // In a valid State, its titles and paragraphs are then gone too.
  claim if succeeds { state.notes.row(id) is none }

  note = own_note(state, tx, id)
  backlog.check_finished(state, tx, id)
  keys = state.title_keys(id)
  embedders.announce_deleted_note(edit state, tx.now, id, keys)
  for done, name in note.order {
    invariant if is_valid(old state) { is_valid(state) }
    invariant keeps_words(old state, state)
    invariant every i in 0..done {
      state.paragraphs.row(Address { note: id, paragraph: note.order[i] }) is none
    }

    address = Address { note: id, paragraph: name }
    state.paragraphs.remove(address)
    versions.erase_all(edit state, tx.now, note.author, address)
    mentions.update(edit state, tx.now, address)
  }

  spec emptied = state
  for done, key in keys {
    invariant every other: Text {
      state.titles.row(other)
        == if keys[..done].has(other) { none } else { emptied.titles.row(other) }
    }

    state.titles.remove(key)
  }

  state.notes.remove(id)
  prove if is_valid(old state) { rows_have_notes(state) }
  prove every mention: Mention {
    if is_valid(old state) and not uses_titles(state.paragraphs, mention.source, keys) {
      recipient(state, mention) == recipient(emptied, mention)
    }
  }

  prove every source: Address {
    if is_valid(old state) {
      is_in_step(state, source) or uses_titles(state.paragraphs, source, keys)
    }
  }

  mentions.update_titles(edit state, tx.now, keys)
}

// Adds or replaces a paragraph. `in_front_of` names the one to follow it. Without that, a new one
// goes last, and an old one stays where it is. `timing` only matters if it stops being shared.
pub fn put_paragraph(
  edit state: State,
  edit tx: Tx,
  id: Str,
  draft: Draft,
  in_front_of: Text?,
  timing: Timing = :now_if_cheap,
) {
  claim if succeeds and is_valid(old state) { is_valid(state) }
  claim if succeeds { keeps_words(old state, state) }
  claim if succeeds { only_delivers((old state).inboxes, state.inboxes) }
  claim if succeeds { is_saved(state.paragraphs, id, draft) }

  spec target = Address { note: id, paragraph: draft.name }
  claim if succeeds {
    keeps_others((old state).paragraphs, state.paragraphs, target)
  }

  // Adding or editing a private paragraph leaves no trace in anyone's inbox.
  claim if succeeds
      and is_valid(old state)
      and draft.private
      and not is_shared((old state).paragraphs, target) {
    tells_nobody(old state, state)
  }

  // Making a paragraph private may use a full store's reserve, if its text doesn't grow.
  claim if succeeds
      and draft.private
      and (old state).shared_text(target) is some(was)
      and draft.text.size <= was.size {
    Tx.allow_when_full called
  }

  var note = own_note(state, tx, id)
  if in_front_of is some(next) {
    note.order.retain(name => name != draft.name)
    at = error.check_field("before", note.order.find(next), "must name another of its paragraphs")
    note.order.insert(at, draft.name)
  } else {
    note.order.push_unique(draft.name)
  }

  quotas.check_note(note.order.size)
  state.notes.put(id, note)

  // A new order changes nobody's mentions.
  prove every mention: Mention { recipient(state, mention) == recipient(old state, mention) }
  prove if is_valid(old state) { is_valid(state) }

  address = Address { note: id, paragraph: draft.name }

  // Others may have filled the store, which mustn't keep a paragraph shared.
  if draft.private and state.shared_text(address) is some(text) and draft.text.size <= text.size {
    tx.allow_when_full()
  }

  set_paragraph(edit state, tx, address, Paragraph(tx.user_id, draft.private, draft.text), timing)
}

pub fn remove_paragraph(
  edit state: State,
  edit tx: Tx,
  address: Address,
  timing: Timing = :now_if_cheap,
) {
  claim if succeeds and is_valid(old state) { is_valid(state) }
  claim if succeeds { keeps_words(old state, state) }
  claim if succeeds { state.paragraphs.row(address) is none }
  claim if succeeds {
    keeps_others((old state).paragraphs, state.paragraphs, address)
  }

  claim if succeeds { Tx.allow_when_full called }

  // Deleting a private paragraph leaves no trace in anyone's inbox.
  claim if succeeds and is_valid(old state) and not is_shared((old state).paragraphs, address) {
    tells_nobody(old state, state)
  }

  var note = own_note(state, tx, address.note)
  _ = note.order.remove(error.found(note.order.find(address.paragraph)))
  state.notes.put(address.note, note)
  tx.allow_when_full()  // Its notices may take more room than it frees.
  set_paragraph(edit state, tx, address, none, timing)
}

// Only the author gets past the first check, so the others learn nothing about the paragraph.
pub fn erase_version(edit state: State, edit tx: Tx, address: Address, version: Str) {
  claim if succeeds and is_valid(old state) { is_valid(state) }
  claim if succeeds { keeps_words(old state, state) }
  claim if succeeds {
    version_ids.parse(version) is some(erased) and words_of(state, address, erased) is none
  }

  claim tells_nobody(old state, state)
  claim if succeeds { Tx.allow_when_full called }

  _ = own_note(state, tx, address.note)
  id = error.found(version_ids.parse(version))
  if state.current_id(address) == id {
    fail error.conflict("Only an earlier version can be erased.", code: "current_version")
  }

  _ = error.found(state.version(address, id))
  tx.allow_when_full()
  state.earlier_versions.remove((address, id))
}

pub fn prune_versions(edit state: State, tx: Tx, address: Address) -> Pruned {
  claim if succeeds and is_valid(old state) { is_valid(state) }
  claim if succeeds { keeps_words(old state, state) }
  claim succeeds
    == ((old state).notes.row(address.note)?.author == tx.user_id
      and (old state).paragraphs.row(address) is not none)
  claim if fails { identical(state, old state) }

  // No paragraph's text or current version changes, and nobody is told.
  claim identical(state, State { ..old state, earlier_versions: state.earlier_versions })

  // It erases just this paragraph's earlier versions that no shared paragraph quotes.
  claim every at: Address {
    every id: VersionId {
      stays =
        at != address or state.current_versions.row(at)?.id == id or is_quoted(old state, at, id)
      if succeeds {
        words_of(state, at, id) == if stays { words_of(old state, at, id) } else { none }
      }
    }
  }

  _ = own_note(state, tx, address.note)
  _ = error.found(state.paragraphs.get(address))
  versions.prune(edit state, address)
}

// Saves or removes a paragraph, and tells whoever that concerns.
fn set_paragraph(edit state: State, tx: Tx, address: Address, new: Paragraph?, timing: Timing) {
  claim if succeeds { keeps_words(old state, state) }
  claim if succeeds { only_delivers((old state).inboxes, state.inboxes) }
  claim if succeeds and is_told_once((old state).notices) { is_told_once(state.notices) }
  claim if succeeds and is_told_to_authors(old state) { is_told_to_authors(state) }
  claim every source: Address {
    if succeeds and is_in_step(old state, source) { is_in_step(state, source) }
  }

  claim if succeeds
      and is_in_step(old state, address)
      and not is_shared((old state).paragraphs, address)
      and not is_shared(state.paragraphs, address) {
    tells_nobody(old state, state)
  }

  old_shared_text = state.shared_text(address)
  old_version = state.current_id(address)
  replace_row(edit state, tx, address, new)
  mentions.update(edit state, tx.now, address)
  how = notices.how_changed(old_shared_text, state.shared_text(address)) else return
  news = match how {
    :appeared => News.appeared
    :edited => :edited(old_version)
    :vanished => return withdrawals.announce(edit state, tx.now, address, timing)
  }

  embedders.announce_paragraph(edit state, tx.now, address, news)
}

// Saves or removes a paragraph's row, and keeps its versions in step.
fn replace_row(edit state: State, tx: Tx, address: Address, new: Paragraph?) {
  claim if succeeds { keeps_words(old state, state) }

  old_row = state.paragraphs.get(address)
  match new {
    some(paragraph) => state.paragraphs.put(address, paragraph)
    none => state.paragraphs.remove(address)
  }

  quotas.check_member(state, tx.user_id)
  versions.update(edit state, tx.now, address, old_row)
}

fn own_note(state: State, tx: Tx, id: Str) -> Note {
  note = error.found(state.notes.get(id))
  if note.author != tx.user_id {
    fail error.forbidden("Only its author can change a note.", code: "not_author")
  }

  note
}

// A title that's new connects whatever was waiting for it.
fn add_title(edit state: State, tx: Tx, id: Str, title: Title) {
  claim if succeeds and is_valid(old state) and state.notes.row(id) is not none { is_valid(state) }
  claim if succeeds { repeats_nothing((old state).notices, state) }

  key = titles.key(title)
  if state.titles.get(key) is some(naming) {
    if naming.note == id { return }
    fail error.conflict("Another note has that title, or used to.", code: "title_taken")
  }

  state.titles.insert(key, Naming { note: id, author: tx.user_id, title })
  quotas.check_member(state, tx.user_id)
  mentions.update_titles(edit state, tx.now, [key])
  embedders.announce_new_title(edit state, tx.now, id, key)
}
