// What an inbox shows. src/mentions.tests and src/embedders.tests have more on who is told of what.
import server/scenarios { TestClient }
import ./team { create, sign_up, with_server, write }

// Bo's `a` embeds Ann's `p0`. Returns the paths of her note and his.
fn embed_budget(ann: TestClient, bo: TestClient) -> (Text, Text) {
  (plan, reply) = (create(ann, "Plan"), create(bo, "Reply"))
  write(ann, plan, "p0", "Budget 40.")
  write(bo, reply, "a", "![[Plan#p0]]")
  (plan, reply)
}

test "a notice's source is the paragraph as it is now, even if the notice says that it vanished"
    with scenarios {
  with_server(() => {
    (ann, bo) = (sign_up("ann"), sign_up("bo"))
    (plan, reply) = embed_budget(ann, bo)
    write(ann, plan, "p0", "Budget 40.", is_private: true)
    expect bo.delete("{reply}/paragraphs/a").status() == 204
    write(ann, plan, "p0", "Budget 90.")

    seen = bo.get("/inbox")
    expect seen.int_at("notices.size") == 1 and seen.int_at("notices.0.number") == 1
    expect seen.json_at("notices.0.read") == "false"
    expect seen.text_at("notices.0.event.how") == "vanished"
    expect seen.text_at("notices.0.event.source") == "Budget 90."
    expect not seen.body.contains(`"was"`) and not seen.body.contains(`"via"`)
  })
}

test "an embed of a deleted note connects to the next with its title, whoever writes that"
    with scenarios {
  with_server(() => {
    (ann, bo, cy) = (sign_up("ann"), sign_up("bo"), sign_up("cy"))
    (plan, reply) = embed_budget(ann, bo)
    expect ann.delete(plan).status() == 204
    new = `{"title":"Plan","paragraphs":[{"name":"p0","text":"Budget 0.","private":false}]}`
    cys_plan = cy.post("/notes", new)
    expect bo.get("{reply}/paragraphs/a").text_at("text") == "Budget 0."

    seen = bo.get("/inbox")
    expect seen.int_at("notices.size") == 2
    for i, how in ["appeared", "vanished"] {
      expect seen.int_at("notices.{i}.number") == 2 - i
      expect seen.text_at("notices.{i}.event.how") == how
      expect seen.text_at("notices.{i}.event.via.paragraph") == "a"
    }

    expect seen.json_at("notices.0.event.note") == cys_plan.body
    expect seen.text_at("notices.0.event.source") == "Budget 0."
    expect "/notes/{seen.text_at("notices.1.event.note.id")}" == plan
    expect not seen.json_at("notices.1.event").contains(`"source"`)

    expect cy.get("/inbox").int_at("notices.size") == 1
    expect cy.get("/inbox").text_at("notices.0.event.type") == "embedded"
    expect ann.get("/inbox").int_at("notices.size") == 0
  })
}
