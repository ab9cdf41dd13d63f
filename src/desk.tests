// Helpers for the tests that use the notebook directly, with no server. A note's id is its first
// title, and a member's id is their name.
import server/saved_state { Tx }
import ./access { Viewer }
import ./inbox { NoticeView }
import ./notebook { Draft, NewNote }
import ./state { Address, State }
import ./version_ids
import ./views

pub fn as_member(name: Str) -> Tx { saved_state.fake_tx(name, Moment.epoch()) }

pub fn viewer(name: Str) -> Viewer { access.viewer_named(name) }

pub fn shared(name: Str, text: Str) -> Draft { Draft { name, text, private: false } }

pub fn private(name: Str, text: Str) -> Draft { Draft { name, text, private: true } }

pub fn create(edit state: State, author: Str, title: Str, paragraphs: [Draft] = []) {
  notebook.create_note(edit state, as_member(author), title, author, NewNote { title, paragraphs })
}

pub fn rename(edit state: State, author: Str, id: Str, title: Str) {
  notebook.rename_note(edit state, as_member(author), id, title)
}

pub fn write(edit state: State, author: Str, id: Str, draft: Draft) {
  var tx = as_member(author)
  notebook.put_paragraph(edit state, edit tx, id, draft, none)
}

pub fn delete_paragraph(edit state: State, author: Str, id: Str, name: Str) {
  var tx = as_member(author)
  notebook.remove_paragraph(edit state, edit tx, Address { note: id, paragraph: name })
}

// Returns a quote of the paragraph's current version.
pub fn quote(state: State, id: Str, name: Str) -> Text {
  current = state.current_id(Address { note: id, paragraph: name }) else panic("it's shared")
  "![[{id}#{name}@{version_ids.written(current)}]]"
}

// What the reader sees of a note, with a | between its paragraphs.
pub fn read(state: State, reader: Str, id: Str) -> Text {
  views.note(state, viewer(reader), id).paragraphs.map(paragraph => paragraph.text).join("|")
}

// A line for each of the member's notices, with the oldest first.
pub fn inbox_of(state: State, member: Str) -> List<Text> {
  notices = inbox.view(state, viewer(member), inbox.Wanted { limit: 200 }).notices
  notices.reversed().map(notice => "{notice.number} {described(notice)}")
}

// The same for just the changes to what they've embedded, without the numbers.
pub fn changes_for(state: State, member: Str) -> List<Text> {
  notices = inbox.view(state, viewer(member), inbox.Wanted { limit: 200 }).notices
  notices.reversed().filter(notice => notice.event is :changed(_)).map(notice => described(notice))
}

fn described(notice: NoticeView) -> Text {
  match notice.event {
    :linked(it) | :embedded(it) => {
      verb = if notice.event is :linked(_) { "linked" } else { "embedded" }
      target = it.note.title + (it.paragraph.map(name => "#{name}") else "")
      "{it.from.note.title}#{it.from.paragraph} {verb} {target}: {it.sentence}"
    }
    :changed(it) => {
      via = it.via.map(place => "{place.note.title}#{place.paragraph}") else "nothing"
      "{it.note.title}#{it.paragraph} {it.how.name} in {via}: {it.source else ""}"
    }
  }
}
