// The routes for notes.
import codec
import error
import json { Json }
import tasks
import server/http { Created, Reply, Request, Response, SignedIn }
import server/verbs { Verbs }
import ./access
import ./expansion
import ./notebook { Draft, NewNote }
import ./pages { Wanted }
import ./paragraphs { ParagraphText }
import ./state { Address, database, State }
import ./take_back
import ./titles { NewTitle, ParagraphName, Title }
import ./views { NoteView, ParagraphView, Summary }

pub fn add_routes(edit router: http.Router<Text>) {
  router.read("GET /notes", list)
  router.read("GET /notes/:id", show)
  router.read("GET /lookup", look_up)
  router.read("GET /notes/:id/paragraphs/:name", show_paragraph)

  // A write announces itself in the same change, which takes longer the more paragraphs it affects.
  router.with(http.Options { cpu: 5s }, writes => {
    // The longest note fits, even if JSON spells each of its bytes in six.
    writes.with(http.Options { max_body: 10 << 20 }, group => group.write("POST /notes", create))
    writes.write("DELETE /notes/:id", remove)
    writes.write("PUT /notes/:id/title", rename)
    writes.write("PUT /notes/:id/paragraphs/:name", put_paragraph)
    writes.write("DELETE /notes/:id/paragraphs/:name", remove_paragraph)
  })
}

data NoteList { notes: List<Summary>, next: Text? }
NoteList is Json { writes_null = true }

fn list(_: SignedIn<Text>, request: Request, wanted: Wanted) -> NoteList {
  database.read(request, state => {
    by_title = state.notes.all_by(it => it.title)
    page = by_title.page(wanted.from, wanted.limit, (id, note) => views.summary(id, note))
    NoteList { notes: page.items, next: page.next }
  })
}

fn show(caller: SignedIn<Text>, request: Request, id: Str) -> NoteView {
  database.read(request, state => views.note(state, access.viewer_for(caller), id))
}

data Lookup is http.Query { title: Title }

fn look_up(caller: SignedIn<Text>, request: Request, lookup: Lookup) -> NoteView {
  database.read(request, state => {
    id = error.found(state.resolve(titles.key(lookup.title)))
    views.note(state, access.viewer_for(caller), id)
  })
}

fn show_paragraph(caller: SignedIn<Text>, request: Request, id: Str, name: Str) -> ParagraphView {
  address = Address { note: id, paragraph: name }
  database.read(request, state => {
    var room: Size = expansion.room_per_reply
    error.found(views.paragraph(state, access.viewer_for(caller), address, edit room))
  })
}

fn create(caller: SignedIn<Text>, request: Request, new: NewNote) -> Response {
  // An id from `tx.new_id` has a counter, which would tell others about private changes.
  id = codec.hex(Random.bytes(16))
  database.write(request, caller, (state, tx) => {
    member = tx.members.get(tx.user_id) else panic("a caller is a member")
    notebook.create_note(edit state, tx, id, member.name, new)
    Created(Summary { id, title: new.title, author: member.name }).respond()
  })
}

fn remove(caller: SignedIn<Text>, request: Request, id: Str) -> Response {
  database.write(request, caller, (state, tx) => {
    notebook.remove_note(edit state, tx, id)
    http.empty(204)
  })
}

data Rename is Json { title: NewTitle }

fn rename(caller: SignedIn<Text>, request: Request, id: Str, new: Rename) -> Response {
  database.write(request, caller, (state, tx) => {
    notebook.rename_note(edit state, tx, id, new.title)
    http.empty(204)
  })
}

data Edit is Json { text: ParagraphText, private: Bool, before: Text? = none }

fn put_paragraph(
  caller: SignedIn<Text>,
  request: Request,
  id: Str,
  name: Str,
  new: Edit,
) -> Response {
  valid_name =
    error.check_field("name", ParagraphName.of(name), "must be 1 to 60 of a to z, 0 to 9, - and _")
  draft = Draft { name: valid_name, text: new.text, private: new.private }
  if draft.private {
    return take_back.save(caller, request, (state, tx, timing) => {
      notebook.put_paragraph(edit state, edit tx, id, draft, new.before, timing)
    })
  }

  database.write(request, caller, (state, tx) => {
    notebook.put_paragraph(edit state, edit tx, id, draft, new.before)
    http.empty(204)
  })
}

fn remove_paragraph(caller: SignedIn<Text>, request: Request, id: Str, name: Str) -> Response {
  take_back.save(caller, request, (state, tx, timing) => {
    notebook.remove_paragraph(edit state, edit tx, Address { note: id, paragraph: name }, timing)
  })
}
