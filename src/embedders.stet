// Tells members when a paragraph that they've embedded changes, even if they only embedded it by
// way of other paragraphs.
import ./audiences { Audience, Graph }
import ./notices { Change, How, Notice, NoticeKey }
import ./quotas
import ./state { Address, State }
import ./validity { has_same_mentions, only_delivers }
import ./version_ids { VersionId }

// What has happened to a paragraph.
pub type News =
  | appeared
  | got_title           // Its note has a new title, which connects the embeds that waited for it.
  | edited(VersionId?)  // This is the version that the edit replaced.
  | vanished

// What a notice says of it: `how`, and `was`.
fn News.as_told(self) -> (How, VersionId?) {
  match self {
    :appeared | :got_title => (:appeared, none)
    :edited(was) => (:edited, was)
    :vanished => (:vanished, none)
  }
}

pub fn announce_paragraph(edit state: State, now: Moment, target: Address, news: News) {
  claim has_same_mentions((old state).notices, state.notices)
  claim only_delivers((old state).inboxes, state.inboxes)

  announce(edit state, now, state.title_keys(target.note), [target], news)
}

pub fn announce_new_title(edit state: State, now: Moment, id: Str, title_key: Str) {
  claim has_same_mentions((old state).notices, state.notices)
  claim only_delivers((old state).inboxes, state.inboxes)

  announce(edit state, now, [title_key], shared_paragraphs(state, id), :got_title)
}

// Call this while the note still has its titles and paragraphs.
pub fn announce_deleted_note(edit state: State, now: Moment, id: Str, title_keys: [Text]) {
  claim has_same_mentions((old state).notices, state.notices)
  claim only_delivers((old state).inboxes, state.inboxes)

  announce(edit state, now, title_keys, shared_paragraphs(state, id), :vanished)
}

fn shared_paragraphs(state: State, id: Str) -> List<Address> {
  note = state.notes.get(id) else panic("the note exists")
  note.order
    .map(name => Address { note: id, paragraph: name })
    .filter(address => state.shared_text(address) is not none)
}

// Tells whoever embeds these paragraphs of one note under one of these titles.
fn announce(edit state: State, now: Moment, title_keys: [Text], targets: [Address], news: News) {
  claim has_same_mentions((old state).notices, state.notices)
  claim only_delivers((old state).inboxes, state.inboxes)

  var graph = Graph()
  direct = graph.embedders_by_name(state, title_keys)
  for target in targets {
    invariant has_same_mentions((old state).notices, state.notices)

    audience = graph.audience(state, direct.get(target.paragraph) else continue)
    tell(edit state, now, target, news, audience)
  }
}

// A new notice replaces a member's earlier one about the same paragraph. If there's none, and they
// have no room for more of this author's changes, it replaces the oldest of those.
pub fn tell(edit state: State, now: Moment, target: Address, news: News, audience: Audience) {
  claim has_same_mentions((old state).notices, state.notices)
  claim only_delivers((old state).inboxes, state.inboxes)

  note = state.notes.get(target.note) else panic("a change is announced while its note exists")
  for member, via in audience {
    invariant has_same_mentions((old state).notices, state.notices)

    if member == note.author { continue }

    var to_tell = news
    about = (member, target.note, target.paragraph)
    if state.notices.find(it => it.changed, about) is some((earlier, notice)) {
      to_tell = replacement(state, earlier, notice, news) else continue
      state.notices.remove(earlier)
    } else if state.count_changes(member, note.author_name) >= quotas.max_changes_per_author {
      from_author = state.notices.all_with_key(it => it.changer, (member, note.author_name))
      [oldest] = from_author.limit(1).keys() else panic("they were just counted")
      state.notices.remove(oldest)
    }

    (how, was) = to_tell.as_told()
    change = Change { target, title: note.title, author_name: note.author_name, how, via, was }
    state.deliver(member, Notice { at: now, event: :change(change) })
  }
}

// Returns what a member is told in place of their earlier notice, or none if that's to stay. It's
// just the news, unless the notice is of an edit that they haven't read.
fn replacement(state: State, key: NoticeKey, earlier: Notice, news: News) -> News? {
  match news {
    :appeared | :vanished => news
    // The words haven't changed, so the notice of their last edit says more than this would.
    :got_title => if unread_edit(state, key, earlier) is none { news } else { none }
    // Unread edits add up, so the member sees all that has changed since they last read.
    :edited(_) => if unread_edit(state, key, earlier) is some(it) { :edited(it.was) } else { news }
  }
}

// Returns none unless the notice is of an edit, and hasn't been read.
fn unread_edit(state: State, key: NoticeKey, notice: Notice) -> Change? {
  :change(change) = notice.event else return none
  if change.how is :edited and key.1 > state.inbox(key.0).read_through { change } else { none }
}
