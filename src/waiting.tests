import server/scenarios
import ./team { create, rename, sign_up, with_server, write }

test "a link waits for its note, connects when it's made, and survives a rename" with scenarios {
  with_server(() => {
    (ann, bo) = (sign_up("ann"), sign_up("bo"))
    reply = create(bo, "Reply")
    write(bo, reply, "a", "See [[plan]][[Plan#goal]]")
    expect bo.get(reply).json_at("paragraphs.0.parts.0")
      == `{"type":"text","depth":0,"text":"See "}`
    expect bo.get(reply).text_at("paragraphs.0.parts.1.status") == "waiting"

    plan = create(ann, "Plan")
    expect bo.get(reply).text_at("paragraphs.0.parts.2.status") == "unavailable"
    write(ann, plan, "goal", "Ship.")
    expect rename(ann, plan, "Roadmap") == 204
    seen = bo.get(reply)
    for part in ["paragraphs.0.parts.1", "paragraphs.0.parts.2"] {
      expect seen.text_at("{part}.status") == "connected"
      expect seen.text_at("{part}.note.title") == "Roadmap"
    }
  })
}

test "links to a deleted note wait again, and its own links are withdrawn" with scenarios {
  with_server(() => {
    (ann, bo) = (sign_up("ann"), sign_up("bo"))
    (plan, reply) = (create(ann, "Plan"), create(bo, "Reply"))
    write(ann, plan, "a", "[[Reply]]")
    write(bo, reply, "a", "[[Plan]]")
    expect rename(ann, plan, "Roadmap") == 204
    expect bo.delete(plan).status() == 403 and ann.delete(plan).status() == 204
    expect ann.get(plan).status() == 404 and ann.delete(plan).status() == 404
    expect [ann, bo].all(member => member.get("/inbox").int_at("notices.size") == 0)
    expect bo.get(reply).text_at("paragraphs.0.parts.0.status") == "waiting"

    _ = create(ann, "Plan")
    expect bo.get(reply).text_at("paragraphs.0.parts.0.status") == "connected"
    expect ann.get("/inbox").int_at("unread") == 1
  })
}

test "the waiting titles are listed, apart from those in others' private paragraphs"
    with scenarios {
  with_server(() => {
    (ann, bo) = (sign_up("ann"), sign_up("bo"))
    reply = create(bo, "Reply")
    write(bo, reply, "a", "[[Plan & Co]] [[plan & co#x]] [[Reply]] [[Plan & Co 2]]")
    write(bo, reply, "b", "[[Plan & Co]] [[Quitting]]", is_private: true)
    expect bo.get("/waiting").int_at("waiting.size") == 3
    expect bo.get("/waiting").int_at("waiting.0.count") == 2

    first = ann.get("/waiting?limit=1")
    expect first.text_at("waiting.0.title") == "Plan & Co" and first.int_at("waiting.0.count") == 1
    expect first.text_at("waiting.0.sources.0.note.title") == "Reply"
    last = ann.get("/waiting?limit=1&from={first.text_at("next")}")
    expect last.text_at("waiting.0.title") == "Plan & Co 2" and last.json_at("next") == "null"

    _ = create(ann, "Plan & Co")
    expect ann.get("/waiting").int_at("waiting.size") == 1
  })
}
