// The list of titles that are linked to, and that no note has yet.
import codec
import error
import json { Json }
import server/http { Request, SignedIn }
import server/verbs { Verbs }
import ./access { Viewer }
import ./markup
import ./pages { Wanted }
import ./state { database, State }
import ./views { Place }

const max_sources = 10

pub fn add_routes(edit router: http.Router<Text>) { router.read("GET /waiting", list) }

// `count` is how many paragraphs are waiting for the title, and `sources` has the first few.
pub data Waiting { title: Text, count: Int, sources: List<Place> }
pub data WaitingList { waiting: List<Waiting>, next: Text? }
WaitingList is Json { writes_null = true }

fn list(caller: SignedIn<Text>, request: Request, wanted: Wanted) -> WaitingList {
  database.read(request, state => view(state, access.viewer_for(caller), wanted))
}

pub fn view(state: State, viewer: Viewer, wanted: Wanted) -> WaitingList {
  from = codec.from_hex(wanted.from)?.into_text()
  var key = error.check_field("from", from, "must be the `next` of the page before")
  var waiting = List<Waiting>(), last_listed = ""
  while next_linked_title(state, key) is some(next) {
    key = next
    item = waiting_for(state, viewer, key) else continue

    // The cursor is a title that was listed, as a skipped one may be from a private paragraph.
    if waiting.size == wanted.limit { return WaitingList { waiting, next: codec.hex(last_listed) } }

    waiting.push(item)
    last_listed = key
  }

  WaitingList { waiting, next: none }
}

fn next_linked_title(state: State, key: Str) -> Text? {
  for row in state.paragraphs.all_by(it => it.mentions).after(key) { return row.walk_key() }
  none
}

// Returns none if a note has the title, or nothing that the viewer may read is waiting for it.
fn waiting_for(state: State, viewer: Viewer, key: Str) -> Waiting? {
  if state.resolve(key) is not none { return none }

  mentions = state.paragraphs.all_with_key(it => it.mentions, key)
  readable = mentions.keys().filter(address => state.text_for(viewer, address) is not none)
  text = try state.text_for(viewer, try readable.first())
  first = markup.references(text).first_where(it => it.title_key == key)
    else panic("a paragraph has the references that it's indexed by")
  sources = readable.first_items(max_sources)
    .map(address => views.place(state, address) else panic("a paragraph belongs to a note"))
  Waiting { title: first.title, count: readable.size, sources }
}
