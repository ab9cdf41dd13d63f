// The routes for notes.
import codec
import error
import json { Json }
import server/http { Created, Reply, Request, Response, SignedIn }
import server/verbs { Verbs }
import ./notebook
import ./pages { Wanted }
import ./state { database }
import ./titles { Title }
import ./views { NoteView, Summary }

pub fn add_routes(edit router: http.Router<Text>) {
  router.read("GET /notes", list)
  router.read("GET /notes/:id", show)
  router.read("GET /lookup", look_up)
  router.write("POST /notes", create)
  router.write("PUT /notes/:id/title", rename)
}

data NoteList { notes: List<Summary>, next: Text? }
NoteList is Json { writes_null = true }

fn list(_: SignedIn<Text>, request: Request, wanted: Wanted) -> NoteList {
  database.read(request, state => {
    by_title = state.notes.all_by(it => it.title)
    page = by_title.page(wanted.from, wanted.limit, (id, note) => views.summary(id, note))
    NoteList { notes: page.items, next: page.next }
  })
}

fn show(_: SignedIn<Text>, request: Request, id: Str) -> NoteView {
  database.read(request, state => views.note(state, id))
}

data Lookup is http.Query { title: Title }

fn look_up(_: SignedIn<Text>, request: Request, lookup: Lookup) -> NoteView {
  database.read(request, state => {
    views.note(state, error.found(state.resolve(titles.key(lookup.title))))
  })
}

data NewNote is Json { title: Title }

fn create(caller: SignedIn<Text>, request: Request, new: NewNote) -> Response {
  // An id from `tx.new_id` has a counter, which would tell others about private changes.
  id = codec.hex(Random.bytes(16))
  database.write(request, caller, (state, tx) => {
    member = tx.members.get(tx.user_id) else panic("a caller is a member")
    notebook.create_note(edit state, tx, id, member.name, new.title)
    Created(Summary { id, title: new.title, author: member.name }).respond()
  })
}

data NewTitle is Json { title: Title }

fn rename(caller: SignedIn<Text>, request: Request, id: Str, new: NewTitle) -> Response {
  database.write(request, caller, (state, tx) => {
    notebook.rename_note(edit state, tx, id, new.title)
    http.empty(204)
  })
}
