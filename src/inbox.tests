// What an inbox shows. src/mentions.tests and src/embedders.tests have more on who is told of what.
import tasks
import server/scenarios { TestClient, power_loss, start, wait }
import ./team { create, rename, sign_up, with_server, write, write_version }

// Bo's `a` embeds Ann's `p0`. Returns the paths of her note and his.
fn embed_budget(ann: TestClient, bo: TestClient) -> (Text, Text) {
  (plan, reply) = (create(ann, "Plan"), create(bo, "Reply"))
  write(ann, plan, "p0", "Budget 40.")
  write(bo, reply, "a", "![[Plan#p0]]")
  (plan, reply)
}

test "a notice's source is the paragraph as it is now, even if the notice says that it vanished"
    with scenarios {
  with_server(() => {
    (ann, bo) = (sign_up("ann"), sign_up("bo"))
    (plan, reply) = embed_budget(ann, bo)
    write(ann, plan, "p0", "Budget 40.", is_private: true)
    expect bo.delete("{reply}/paragraphs/a").status() == 204
    write(ann, plan, "p0", "Budget 90.")

    seen = bo.get("/inbox")
    expect seen.int_at("notices.size") == 1 and seen.int_at("notices.0.number") == 1
    expect seen.json_at("notices.0.read") == "false"
    expect seen.text_at("notices.0.event.how") == "vanished"
    expect seen.text_at("notices.0.event.source") == "Budget 90."
    expect not seen.body.contains(`"was"`) and not seen.body.contains(`"via"`)
  })
}

test "an embed of a deleted note connects to the next with its title, whoever writes that"
    with scenarios {
  with_server(() => {
    (ann, bo, cy) = (sign_up("ann"), sign_up("bo"), sign_up("cy"))
    (plan, reply) = embed_budget(ann, bo)
    expect ann.delete(plan).status() == 204
    new = `{"title":"Plan","paragraphs":[{"name":"p0","text":"Budget 0.","private":false}]}`
    cys_plan = cy.post("/notes", new)
    expect bo.get("{reply}/paragraphs/a").text_at("text") == "Budget 0."

    seen = bo.get("/inbox")
    expect seen.int_at("notices.size") == 2
    for i, how in ["appeared", "vanished"] {
      expect seen.int_at("notices.{i}.number") == 2 - i
      expect seen.text_at("notices.{i}.event.how") == how
      expect seen.text_at("notices.{i}.event.via.paragraph") == "a"
    }

    expect seen.json_at("notices.0.event.note") == cys_plan.body
    expect seen.text_at("notices.0.event.source") == "Budget 0."
    expect "/notes/{seen.text_at("notices.1.event.note.id")}" == plan
    expect not seen.json_at("notices.1.event").contains(`"source"`)

    expect cy.get("/inbox").int_at("notices.size") == 1
    expect cy.get("/inbox").text_at("notices.0.event.type") == "embedded"
    expect ann.get("/inbox").int_at("notices.size") == 0
  })
}

test "an inbox lists the newest notice first, and can be marked as read" with scenarios {
  with_server(() => {
    (ann, bo) = (sign_up("ann"), sign_up("bo"))
    (_, reply) = (create(ann, "Plan"), create(bo, "Reply"))
    for name in ["a", "b", "c"] {
      write(bo, reply, name, "Hi. See [[Plan]], part {name}. Bye.")
    }

    first = ann.get("/inbox?limit=2")
    expect first.int_at("unread") == 3 and first.text_at("notices.0.event.type") == "linked"
    expect first.text_at("notices.0.event.sentence") == "See [[Plan]], part c."
    expect first.text_at("notices.0.event.from.note.author") == "bo"
    expect ann.get("/inbox?from={first.text_at("next")}").int_at("notices.0.number") == 1

    expect ann.post("/inbox/read", `{"through":4}`).status() == 400
    expect ann.post("/inbox/read", `{"through":2}`).status() == 204
    expect ann.post("/inbox/read", `{"through":1}`).status() == 204
    expect ann.get("/inbox").json_at("notices.1.read") == "true"
    unread = ann.get("/inbox?unread=true")
    expect unread.int_at("notices.size") == 1 and unread.int_at("unread") == 1

    expect bo.delete("{reply}/paragraphs/c").status() == 204
    expect ann.get("/inbox").int_at("unread") == 0
  })
}

test "a notice keeps its number and stays read, however its sentence changes" with scenarios {
  with_server(() => {
    (ann, bo) = (sign_up("ann"), sign_up("bo"))
    (_, reply) = (create(ann, "Plan"), create(bo, "Reply"))
    write(bo, reply, "a", "are in [[Plan]] now.")
    expect ann.post("/inbox/read", `{"through":1}`).status() == 204

    write(bo, reply, "a", "Hello. Costs, staff, etc. are in [[Plan]] now. Thanks.")
    power_loss()
    start([])
    seen = ann.get("/inbox")
    expect seen.int_at("notices.size") == 1 and seen.int_at("unread") == 0
    expect seen.int_at("notices.0.number") == 1 and seen.json_at("notices.0.read") == "true"
    expect seen.text_at("notices.0.event.sentence") == "Costs, staff, etc. are in [[Plan]] now."
  })
}

test "a link that's written as its note is made and renamed is announced once" with scenarios {
  with_server(() => {
    (ann, bo) = (sign_up("ann"), sign_up("bo"))
    reply = create(bo, "Reply")
    _ = simulate(only: [], () => tasks.map_index(2, i => {
      if i == 0 { _ = rename(ann, create(ann, "Plan"), "Roadmap") }
      if i == 1 { write(bo, reply, "a", "[[Plan]] [[Roadmap]]") }
    }))

    expect ann.get("/inbox").int_at("notices.size") == 1
    expect ann.get("/inbox").int_at("notices.0.number") == 1
  })
}

test "an inbox shows a change to an embedded paragraph, but not once that's private"
    with scenarios {
  with_server(() => {
    (ann, bo) = (sign_up("ann"), sign_up("bo"))
    (plan, reply) = (create(ann, "Plan"), create(bo, "Reply"))
    write(ann, plan, "goal", "Ship in May.")
    write(bo, reply, "a", "![[Plan#goal]]")
    write(ann, plan, "goal", "Ship in June.")
    seen = bo.get("/inbox")
    expect seen.text_at("notices.0.event.type") == "changed"
    expect seen.text_at("notices.0.event.how") == "edited"
    expect seen.text_at("notices.0.event.source") == "Ship in June."

    expect bo.delete("{reply}/paragraphs/a").status() == 204
    write(ann, plan, "goal", "Ship in June.", is_private: true)
    expect not bo.get("/inbox").contains("Ship")
  })
}

test "a rename that connects an embed or a quote replaces a notice of an edit only once it's read"
    with scenarios {
  (has_read, quotes) = (each(false, true), each(false, true))
  with_server(() => {
    (ann, bo, cy) = (sign_up("ann"), sign_up("bo"), sign_up("cy"))
    (plan, reply) = (create(ann, "Plan"), create(bo, "Reply"))
    version = write_version(ann, plan, "p0", "Budget 40.")
    waiting: Text = if quotes { "![[Roadmap#p0@{version}]]" } else { "![[Roadmap#p0]]" }
    write(bo, reply, "a", "![[Plan#p0]]")
    write(bo, reply, "b", waiting)
    write(cy, create(cy, "Aside"), "a", waiting)
    write(ann, plan, "p0", "Budget 90.")
    if has_read {
      expect bo.post("/inbox/read", `{"through":1}`).status() == 204
    }

    edited_at = bo.get("/inbox").text_at("notices.0.at")

    wait(1m)
    expect rename(ann, plan, "Roadmap") == 204
    seen = bo.get("/inbox")
    expect seen.int_at("notices.size") == 1 and seen.int_at("unread") == 1
    expect seen.text_at("notices.0.event.source") == "Budget 90."
    (how, via) =
      (seen.text_at("notices.0.event.how"), seen.text_at("notices.0.event.via.paragraph"))
    if has_read {
      expect seen.int_at("notices.0.number") == 2 and how == "appeared" and via == "b"
      expect not seen.body.contains(`"was"`)
    } else {
      expect seen.int_at("notices.0.number") == 1 and how == "edited" and via == "a"
      expect seen.text_at("notices.0.at") == edited_at
      expect seen.text_at("notices.0.event.was") == "Budget 40."
    }

    for i in 0..2 {
      expect bo.get(reply).text_at("paragraphs.{i}.parts.0.status") == "connected"
    }

    expect cy.get("/inbox").text_at("notices.0.event.how") == "appeared"
    expect ann.get("/inbox").int_at("notices.size") == 3
  })
}
