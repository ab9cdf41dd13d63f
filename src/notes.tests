import server/scenarios { anonymous }
import ./team { sign_up, with_server, write }

test "a member creates a note, and a guest can't" with scenarios {
  with_server(() => {
    ann = sign_up("ann")
    created = ann.post("/notes", `{"title":"Plan"}`)
    expect created.status() == 201 and created.text_at("author") == "ann"
    expect ann.post("/notes", `{"title":"Plan #2"}`).status() == 400
    expect anonymous().post("/notes", `{"title":"Menu"}`).status() == 401
  })
}

fn paragraph_names(note: scenarios.Reply) -> Text {
  List.filled_by(note.int_at("paragraphs.size"), i => note.text_at("paragraphs.{i}.name")).join(" ")
}

test "an author adds, edits, moves and removes paragraphs, and nobody else can" with scenarios {
  with_server(() => {
    (ann, bo) = (sign_up("ann"), sign_up("bo"))
    new = `{"title":"Plan","paragraphs":[{"name":"a","text":"One.","private":false}]}`
    plan = "/notes/{ann.post("/notes", new).text_at("id")}"
    for name in ["b", "c", "a"] { write(ann, plan, name, "Now {name}.") }
    expect paragraph_names(bo.get(plan)) == "a b c"
    expect bo.get("{plan}/paragraphs/a").text_at("source") == "Now a."

    moved = `{"text":"Moved.","private":false,"before":"a"}`
    expect ann.put("{plan}/paragraphs/c", moved).status() == 204
    expect ann.delete("{plan}/paragraphs/b").status() == 204
    expect ann.delete("{plan}/paragraphs/b").status() == 404
    expect bo.put("{plan}/paragraphs/c", moved).status() == 403
    expect bo.delete("{plan}/paragraphs/c").status() == 403
    expect paragraph_names(bo.get(plan)) == "c a"
  })
}

test "a paragraph needs a usable name and place, and has to say if it's private" with scenarios {
  with_server(() => {
    ann = sign_up("ann")
    plan = team.create(ann, "Plan")
    for (name, body, field) in [
      ("No!", `{"text":"x","private":false}`, "name"),
      ("a", `{"text":"x"}`, "private"),
      ("a", `{"text":"","private":false}`, "text"),
      ("a", `{"text":"x","private":false,"before":"b"}`, "before"),
    ] {
      expect ann.put("{plan}/paragraphs/{name}", body).text_at("field") == field
    }

    twice = `{"name":"a","text":"x","private":false}`
    repeated = ann.post("/notes", "\{\"title\":\"Menu\",\"paragraphs\":[{twice},{twice}]}")
    expect repeated.text_at("error") == "repeated_name"
  })
}
