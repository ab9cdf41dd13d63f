// Works out what one reader sees of a paragraph, with its links resolved and its embeds expanded.
import json { Json }
import ./access { Viewer }
import ./markup { Reference }
import ./state { Address, State }
import ./version_ids
import ./version_rules { has_valid_versions, words_of }
import ./views { Summary }

// Parts are a flat list, so that deep nesting can't overflow a client's JSON parser. What an embed
// shows comes straight after it, with a `depth` that's one greater.
pub type Part = text(Words) | link(Resolved) | embed(Resolved)
pub Part is Json { tag = :member("type") }

pub data Words { depth: Int, text: Text }

// `text` is the link or embed as it was written, and `note` is where it leads now.
pub data Resolved {
  depth: Int,
  text: Text,
  status: Status,
  note: Summary?,
  paragraph: Text?,
  version: Text?,   // only for a quote
  outdated: Bool?,  // only for a quote that's connected
}

pub type Status =
  | connected
  | waiting      // No note has that title yet.
  | unavailable  // It doesn't exist or is private, and the reader can't tell which.
  | looped       // The embed is inside the paragraph that it would show.
  | too_long     // The reply has no room left for it.

// Thirty paragraphs that each embed the next one twice would expand to a billion, so each reply has
// only so much room. An embed takes its text's size, and more for each link or embed in that text.
pub const room_per_reply = 2_000_000
const room_per_reference = 1_000

// Returns none if the paragraph doesn't exist, or the viewer may not read it.
pub fn expand(state: State, viewer: Viewer, address: Address, edit room: Size) -> List<Part>? {
  text = try state.text_for(viewer, address)
  var parts = List<Part>(), path: List<Address> = [address]
  add_parts(state, viewer, text, edit path, edit room, edit parts)
  parts
}

// `path` leads from the paragraph that's being read, through each embed, to the one with `text`.
fn add_parts(
  state: State,
  viewer: Viewer,
  text: Str,
  edit path: List<Address>,
  edit room: Size,
  edit parts: List<Part>,
) {
  // At any depth, what's shown is a paragraph that the viewer may read, and so is each one above
  // it.
  proved require path.size > 0 and state.has_text(path[path.size - 1], text)
  proved require every address in path { state.may_read(viewer, address) }

  // No paragraph is shown inside itself.
  proved require every i in 0..path.size {
    every j in 0..i { path[j] != path[i] }
  }

  claim path == old path and room <= old room
  claim terminates
  decreases room

  depth = path.size - 1
  var done = 0
  for reference in markup.references(text) {
    add_words(edit parts, depth, text[done..reference.start])
    done = reference.end
    match follow(state, viewer, reference, path, edit room) {
      :stop(status) => parts.push(part_for(state, text, reference, depth, status))
      :quote(words) => {
        parts.push(part_for(state, text, reference, depth, :connected))
        add_words(edit parts, depth + 1, words)
      }
      :enter(address, embedded) => {
        parts.push(part_for(state, text, reference, depth, :connected))
        path.push(address)

        // allow(deep-input): each level takes room for a reference, so there are about 2,000 at most.
        add_parts(state, viewer, embedded, edit path, edit room, edit parts)
        _ = path.pop()
      }
    }
  }

  add_words(edit parts, depth, text[done..])
}

type Step = stop(Status) | quote(Text) | enter(Address, Text)

spec fn target_of(state: State, reference: Reference) -> Address? {
  naming = try state.titles.row(reference.title_key)
  Address { note: naming.note, paragraph: try reference.paragraph }
}

fn follow(
  state: State,
  viewer: Viewer,
  reference: Reference,
  path: [Address],
  edit room: Size,
) -> Step {
  spec target = target_of(state, reference)
  spec is_readable_embed = reference.kind is :embed
    and reference.version is none
    and target is some(it)
    and state.may_read(viewer, it)
  spec is_repeat = target is some(it) and path.has(it)

  // A reference waits only while no note has its title.
  claim (result is :stop(:waiting)) == (state.titles.row(reference.title_key) is none)

  // A private paragraph gets the same mark as a missing one.
  spec is_unreadable = target is some(it) and not state.may_read(viewer, it)
  claim if is_unreadable { result is :stop(:unavailable) }
  claim if result is :stop(:unavailable) { is_unreadable or reference.version is not none }

  // A quote shows its version's words if there's room, and is unavailable if there are none.
  claim if result is :quote(_) { target is not none and reference.version is not none }
  claim if has_valid_versions(state) and target is some(it) and reference.version is some(id) {
    match words_of(state, it, id) {
      some(words) => result is :stop(:too_long) or (result is :quote(shown) and shown == words)
      none => result is :stop(:unavailable)
    }
  }

  // A live embed is marked as a loop at the first repeat. Otherwise it's shown, if there's room.
  claim (result is :stop(:looped)) == (is_readable_embed and is_repeat)
  claim if reference.version is none {
    (result is :enter(_, _) | :stop(:too_long)) == (is_readable_embed and not is_repeat)
  } else {
    result is not :enter(_, _)
  }

  claim if result is :enter(address, text) { target == address and state.has_text(address, text) }
  claim if result is :enter(_, _) { room < old room } else { room <= old room }

  note = state.resolve(reference.title_key) else return :stop(:waiting)
  paragraph = reference.paragraph else return :stop(:connected)
  address = Address { note, paragraph }
  if reference.version is some(id) {
    words = state.version(address, id)?.text else return :stop(:unavailable)
    return if take_room(edit room, words.size) { :quote(words) } else { :stop(:too_long) }
  }

  text = state.text_for(viewer, address) else return :stop(:unavailable)
  if reference.kind is :link { return :stop(:connected) }
  if path.has(address) { return :stop(:looped) }
  if room == 0 or not take_room(edit room, room_for(text)) { return :stop(:too_long) }

  :enter(address, text)
}

fn room_for(text: Str) -> Int {
  text.size + room_per_reference * markup.references(text).size
}

// Once one embed doesn't fit, none after it do, so that the rest needn't be parsed.
fn take_room(edit room: Size, needed: Int) -> Bool {
  left = Size.of(room - needed)
  room = left else 0
  left is not none
}

fn add_words(edit parts: List<Part>, depth: Int, text: Str) {
  if not text.is_empty() { parts.push(:text(Words { depth, text })) }
}

fn part_for(state: State, text: Str, reference: Reference, depth: Int, status: Status) -> Part {
  note = state.resolve(reference.title_key)
  resolved = Resolved {
    depth,
    text: text[reference.start..reference.end],
    status,
    note: note.map(id => views.summary_of(state, id)),
    paragraph: reference.paragraph,
    version: reference.version.map(id => version_ids.written(id)),
    outdated: if status is :connected { is_outdated(state, note, reference) } else { none },
  }

  match reference.kind {
    :link => :link(resolved)
    :embed => :embed(resolved)
  }
}

// Returns none unless the reference is a quote.
fn is_outdated(state: State, note: Text?, reference: Reference) -> Bool? {
  quoted = try reference.version
  state.current_id(Address { note: try note, paragraph: try reference.paragraph }) != quoted
}

// Joins the parts for a client that only shows text. An embed that shows nothing says why.
pub fn plain_text(parts: [Part]) -> Text {
  var joined = ""
  for part in parts {
    match part {
      :text(words) => joined.add(words.text)
      :link(link) => joined.add(link.text)
      :embed(embed) => if embed.status is not :connected {
        joined.add("{embed.text} ({embed.status.name})")
      }
    }
  }

  joined
}
