// Tells members when a paragraph that they've embedded changes, even if they only embedded it by
// way of other paragraphs.
import ./audiences { Audience, Graph }
import ./notices { Change, How, Notice, NoticeKey }
import ./quotas
import ./state { Address, State }
import ./validity { has_same_mentions }
import ./version_ids { VersionId }

// Announces a change to these shared paragraphs of a note, to whoever embeds them under one of
// these titles. An edit is of one paragraph, and `was` is the version that it replaced. With
// `spares_edits`, nobody is told of a paragraph whose edit they have yet to read.
pub fn announce(
  edit state: State,
  now: Moment,
  id: Str,
  title_keys: [Text],
  names: [Text],
  how: How,
  was: VersionId? = none,
  spares_edits: Bool = false,
) {
  claim has_same_mentions((old state).notices, state.notices)

  var graph = Graph()
  direct = graph.embedders_by_name(state, title_keys)
  for name in names {
    invariant has_same_mentions((old state).notices, state.notices)

    target = Address { note: id, paragraph: name }
    var audience = graph.audience(state, direct.get(name) else continue)
    if spares_edits {
      audience.retain((member, _) => not has_unread_edit(state, member, target))
    }

    tell(edit state, now, target, how, audience, was)
  }
}

// Announces that paragraphs have appeared, but only by way of the embeds that were waiting for
// them. `waited` has the paragraphs with those embeds. Some may be private, so its order mustn't
// show.
pub fn announce_connected(edit state: State, now: Moment, waited: Map<Address, Set<Address>>) {
  claim has_same_mentions((old state).notices, state.notices)

  var graph = Graph()
  for (id, note) in state.notes.all().to_list() {
    targets = note.order
      .map(name => Address { note: id, paragraph: name })
      .filter(it => waited.has(it) and state.shared_text(it) is not none)
    if targets.is_empty() { continue }

    direct = graph.embedders_by_name(state, state.title_keys(id))
    for target in targets {
      connected = direct[target.paragraph].filter(at => waited[target].has(graph.address(at)))
      tell(edit state, now, target, :appeared, graph.audience(state, connected))
    }
  }
}

// A new notice replaces a member's earlier one about the same paragraph. If there's none, and they
// have no room for more of this author's changes, it replaces the oldest of those.
pub fn tell(
  edit state: State,
  now: Moment,
  target: Address,
  how: How,
  audience: Audience,
  was: VersionId? = none,
) {
  claim has_same_mentions((old state).notices, state.notices)

  note = state.notes.get(target.note) else panic("a change is announced while its note exists")
  for member, via in audience {
    invariant has_same_mentions((old state).notices, state.notices)

    if member == note.author { continue }

    var change = Change { target, title: note.title, author_name: note.author_name, how, via, was }
    about = (member, target.note, target.paragraph)
    if state.notices.find(it => it.changed, about) is some((earlier, notice)) {
      // Unread edits add up, so the member sees all that has changed since they last read.
      if how is :edited and unread_edit(state, earlier, notice) is some(it) { change.was = it.was }
      state.notices.remove(earlier)
    } else if state.count_changes(member, note.author_name) >= quotas.max_changes_per_author {
      from_author = state.notices.all_with_key(it => it.changer, (member, note.author_name))
      [oldest] = from_author.limit(1).keys() else panic("they were just counted")
      state.notices.remove(oldest)
    }

    state.deliver(member, Notice { at: now, event: :change(change) })
  }
}

// Returns none unless the notice is of an edit, and hasn't been read.
fn unread_edit(state: State, key: NoticeKey, notice: Notice) -> Change? {
  :change(change) = notice.event else return none
  if change.how is :edited and key.1 > state.inbox(key.0).read_through { change } else { none }
}

fn has_unread_edit(state: State, member: Str, target: Address) -> Bool {
  about = (member, target.note, target.paragraph)
  (key, notice) = state.notices.find(it => it.changed, about) else return false
  unread_edit(state, key, notice) is not none
}
