// The routes for notes.
import codec
import json { Json }
import server/http { Created, Reply, Request, Response, SignedIn }
import server/verbs { Verbs }
import ./state { database, Note }
import ./titles { Title }

pub fn add_routes(edit router: http.Router<Text>) { router.write("POST /notes", create) }

data NewNote is Json { title: Title }
data Summary is Json { id: Text, title: Text, author: Text }

fn create(caller: SignedIn<Text>, request: Request, new: NewNote) -> Response {
  // An id from `tx.new_id` has a counter, which would tell others about private changes.
  id = codec.hex(Random.bytes(16))
  database.write(request, caller, (state, tx) => {
    member = tx.members.get(tx.user_id) else panic("a caller is a member")
    state.notes.insert(id, Note { author: tx.user_id, author_name: member.name, title: new.title })
    Created(Summary { id, title: new.title, author: member.name }).respond()
  })
}
