// These tests run the real server on a simulated network, disk and clock.
import json
import tasks
import server/scenarios { TestClient, anonymous, kill, power_loss, start, wait }
import ./team {
  create, prune_goal, rename, sign_up, sources_of, try_prune, version_of, with_server, write,
  write_budgets, write_version,
}
import ./versions { Pruned }

test "each change to a shared paragraph's text makes a version, and the newest is listed first"
    with scenarios {
  with_server(() => {
    (ann, bo) = (sign_up("ann"), sign_up("bo"))
    plan = create(ann, "Plan")
    ids = [40, 60, 60, 90].map(budget => {
      wait(1s)
      write_version(ann, plan, "goal", "Budget {budget}.")
    })

    expect ids[1] == ids[2] and ids.all(id => version_ids.parse(id) is not none)
    expect sources_of(bo, plan, "goal") == ["Budget 90.", "Budget 60.", "Budget 40."]
    first = bo.get("{plan}/paragraphs/goal/versions?limit=2")
    expect first.int_at("versions.size") == 2
    expect first.text_at("versions.0.version") == ids[3]
    expect first.text_at("versions.1.version") == ids[1]
    expect first.text_at("versions.0.at") > first.text_at("versions.1.at")
    last = bo.get("{plan}/paragraphs/goal/versions?limit=2&from={first.text_at("next")}")
    expect last.int_at("versions.size") == 1 and last.json_at("next") == "null"
    expect last.text_at("versions.0.version") == ids[0]

    power_loss()
    start([])
    expect version_of(bo, plan, "goal") == ids[3]
    expect not ids.has(write_version(ann, plan, "goal", "Budget 40."))
  })
}

test "a private paragraph has no versions, and doesn't get them back" with scenarios {
  with_server(() => {
    (ann, bo) = (sign_up("ann"), sign_up("bo"))
    plan = create(ann, "Plan")
    ids = ["Budget 40.", "Budget 60."].map(text => write_version(ann, plan, "goal", text))
    for text in ["Budget 60.", "Budget 0."] {
      write(ann, plan, "goal", text, is_private: true)
      expect not ann.get("{plan}/paragraphs/goal").contains("version")
      expect ann.get("{plan}/paragraphs/goal/versions").body == `{"versions":[],"next":null}`
      hidden = bo.get("{plan}/paragraphs/goal/versions")
      expect hidden.status() == 404
      expect hidden.body == bo.get("{plan}/paragraphs/never/versions").body
    }

    expect not ids.has(write_version(ann, plan, "goal", "Budget 40."))
    expect sources_of(bo, plan, "goal") == ["Budget 40."]
  })
}

test "only its author erases a version, and only an earlier one" with scenarios {
  with_server(() => {
    (ann, bo) = (sign_up("ann"), sign_up("bo"))
    plan = create(ann, "Plan")
    ids = ["One.", "hunter2", "Three."].map(text => write_version(ann, plan, "goal", text))
    write(ann, plan, "risks", "None.")
    write(ann, plan, "doubt", "Many.", is_private: true)
    for name in ["goal", "risks", "doubt", "never"] {
      for id in ids + ["2", "0123456789abcdef"] {
        path = "{plan}/paragraphs/{name}/versions/{id}"
        expect bo.delete(path).status() == 403
        if name != "goal" or not ids.has(id) { expect ann.delete(path).status() == 404 }
      }
    }

    versions = "{plan}/paragraphs/goal/versions"
    for status in [204, 404] { expect ann.delete("{versions}/{ids[1]}").status() == status }
    current = ann.delete("{versions}/{ids[2]}")
    expect current.status() == 409 and current.text_at("error") == "current_version"

    power_loss()
    start([])
    expect sources_of(bo, plan, "goal") == ["Three.", "One."]
  })
}

test "edits at the same time each make a version" with scenarios {
  with_server(() => {
    ann = sign_up("ann")
    plan = create(ann, "Plan")
    _ = simulate(only: [], () => tasks.map_index(3, i => write(ann, plan, "goal", "{i}")))
    expect sources_of(ann, plan, "goal").sorted() == ["0", "1", "2"]
  })
}

// The member's one notice is of this edit.
fn expect_edit(member: TestClient, was: Str?, source: Str) {
  seen = member.get("/inbox")
  expect seen.int_at("notices.size") == 1 and seen.text_at("notices.0.event.how") == "edited"
  expect seen.text_at("notices.0.event.source") == source
  match was {
    some(text) => expect seen.text_at("notices.0.event.was") == text
    none => expect not seen.body.contains(`"was"`)
  }
}

// Bo embeds Ann's goal, which she edits. Returns her note's path and its four versions.
fn edit_budget(ann: TestClient, bo: TestClient) -> (Text, List<Text>) {
  plan = create(ann, "Plan")
  var ids: List<Text> = [write_version(ann, plan, "goal", "Budget 40.")]
  write(bo, create(bo, "Reply"), "a", "![[Plan#goal]]")
  for budget in [60, 60, 90] {
    ids.push_unique(write_version(ann, plan, "goal", "Budget {budget}."))
  }

  expect_edit(bo, "Budget 40.", "Budget 90.")

  expect bo.post("/inbox/read", `{"through":2}`).status() == 204
  ids.push_unique(write_version(ann, plan, "goal", "Budget 40."))
  (plan, ids)
}

test "a notice shows all that has changed since the inbox was last read" with scenarios {
  with_server(() => {
    (ann, bo) = (sign_up("ann"), sign_up("bo"))
    (plan, ids) = edit_budget(ann, bo)
    power_loss()
    start([])
    expect_edit(bo, "Budget 90.", "Budget 40.")

    // No later version stands in for the erased one, since Bo never saw those.
    expect ann.delete("{plan}/paragraphs/goal/versions/{ids[2]}").status() == 204
    expect_edit(bo, none, "Budget 40.")
    write(ann, plan, "goal", "Budget 70.")
    expect_edit(bo, none, "Budget 70.")
  })
}

test "a quote keeps its version's words until that's erased, and never gets others" with scenarios {
  with_server(() => {
    (ann, bo, cy) = (sign_up("ann"), sign_up("bo"), sign_up("cy"))
    (plan, ids) = edit_budget(ann, bo)
    [v1, v2, _, v4] = ids else panic("each has a new id")
    answer = create(cy, "Answer")
    (agreement, versions) = ("{answer}/paragraphs/a", "{plan}/paragraphs/goal/versions")
    write(cy, answer, "a", "I agree: ![[Plan#goal@{v4}]]")
    expect cy.get(agreement).text_at("text") == "I agree: Budget 40."
    expect cy.get(agreement).text_at("parts.1.type") == "embed"
    expect cy.get(agreement).text_at("parts.1.version") == v4
    expect cy.get(agreement).json_at("parts.1.outdated") == "false"
    expect ann.get("/inbox").text_at("notices.0.event.type") == "embedded"
    expect ann.get("/inbox").int_at("notices.0.number") == 2

    expect rename(ann, plan, "Roadmap") == 204
    v5 = write_version(ann, plan, "goal", "Budget 70.")
    expect cy.get(agreement).text_at("text") == "I agree: Budget 40."
    expect cy.get(agreement).json_at("parts.1.outdated") == "true"
    expect_edit(cy, "Budget 40.", "Budget 70.")
    expect_edit(bo, "Budget 90.", "Budget 70.")
    write(cy, answer, "a", "I agree: ![[Plan#goal@{v2}]]")
    expect cy.get(agreement).text_at("text") == "I agree: Budget 60."
    expect ann.get("/inbox").int_at("notices.0.number") == 2

    inboxes = [ann, bo, cy].map(member => member.get("/inbox").body)
    expect ann.delete("{versions}/{v2}").status() == 204
    expect cy.get(agreement).text_at("parts.1.status") == "unavailable"
    expect not cy.get(agreement).contains("outdated")
    expect [ann, bo, cy].map(member => member.get("/inbox").body) == inboxes
    expect ann.delete("{versions}/{v4}").status() == 204
    expect cy.get("/inbox").int_at("notices.0.number") == 1
    expect_edit(cy, none, "Budget 70.")
    expect_edit(bo, "Budget 90.", "Budget 70.")

    write(cy, answer, "a", "I agree: ![[Plan#goal@{v1}]]")
    for text in ["Budget 70.", "Budget 0."] { write(ann, plan, "goal", text, is_private: true) }
    expect_unavailable(cy, agreement, "vanished")
    write(ann, plan, "goal", "Budget 40.")
    expect_unavailable(cy, agreement, "appeared")
    expect ann.delete(plan).status() == 204
    expect cy.get(agreement).text_at("parts.1.status") == "waiting"
    write(ann, create(ann, "Plan"), "goal", "Budget 40.")
    expect_unavailable(cy, agreement, "appeared")
  })
}

fn expect_unavailable(quoter: TestClient, paragraph: Str, how: Str) {
  expect quoter.get(paragraph).text_at("parts.1.status") == "unavailable"
  seen = quoter.get("/inbox")
  expect seen.text_at("notices.0.event.how") == how and not seen.body.contains(`"was"`)
}

test "a quote needs its !, a whole id, and the paragraph that has that version" with scenarios {
  with_server(() => {
    ann = sign_up("ann")
    plan = create(ann, "Plan")
    id = write_version(ann, plan, "goal", "Budget 40.")
    write(ann, plan, "risks", "None.")
    plain = "[[Plan#goal@{id}]] ![[Plan#goal@2]]"
    write(ann, plan, "a", "{plain}![[Plan#risks@{id}]]![[Nowhere#goal@{id}]]")
    seen = ann.get("{plan}/paragraphs/a")
    expect seen.text_at("parts.0.type") == "text" and seen.text_at("parts.0.text") == plain
    expect seen.text_at("parts.1.status") == "unavailable"
    expect seen.text_at("parts.2.status") == "waiting"
  })
}

test "pruning spares the versions that are quoted now, by any title" with scenarios {
  with_server(() => {
    (ann, bo, cy) = (sign_up("ann"), sign_up("bo"), sign_up("cy"))
    (plan, reply, answer) = (create(ann, "Plan"), create(bo, "Reply"), create(cy, "Answer"))
    versions = "{plan}/paragraphs/goal/versions"
    write(ann, plan, "goal", "Budget 10.")
    write(cy, answer, "live", "![[Plan#goal]]")
    [v2, _, _, v5] = write_budgets(ann, plan, [20, 30, 40, 50]) else panic("each has an id")
    write(bo, reply, "a", "![[Plan#goal@{v2}]]")
    expect_edit(cy, "Budget 10.", "Budget 50.")
    (listed, inboxes) = (bo.get(versions), [ann, bo].map(member => member.get("/inbox").body))
    expect prune_goal(ann, plan) == `{"erased":3,"kept":1}`
    expect bo.get(versions).json_at("versions")
      == "[{listed.json_at("versions.0")},{listed.json_at("versions.3")}]"
    expect bo.get(reply).text_at("paragraphs.0.text") == "Budget 20."
    expect_edit(cy, none, "Budget 50.")
    expect cy.get("/inbox").int_at("notices.0.number") == 4
    expect [ann, bo].map(member => member.get("/inbox").body) == inboxes
    expect prune_goal(ann, plan) == `{"erased":0,"kept":1}`

    expect rename(ann, plan, "Roadmap") == 204
    v6 = write_budgets(ann, plan, [60, 70, 80])[0]
    quotes = write_version(bo, reply, "a", "![[Plan#goal@{v2}]] and then ![[roadmap#goal@{v5}]]")
    write(ann, plan, "history", "![[Roadmap#goal@{v6}]]")
    expect prune_goal(ann, plan) == `{"erased":1,"kept":3}`
    expect sources_of(bo, plan, "goal") == ["Budget 80.", "Budget 60.", "Budget 50.", "Budget 20."]

    expect ann.delete("{versions}/{v6}").status() == 204
    write(cy, answer, "quote", "![[Reply#a@{quotes}]]")
    write(bo, reply, "a", "Never mind.")
    expect prune_goal(ann, plan) == `{"erased":2,"kept":0}`
    expect sources_of(bo, reply, "a").size == 3
    write(bo, reply, "a", "![[Plan#goal@{v2}]]")
    expect bo.get(reply).text_at("paragraphs.0.parts.0.status") == "unavailable"
  })
}

test "a link, or a quote that leads elsewhere or nowhere, spares nothing" with scenarios {
  more = each("", " ![[Reply#goal@V1]]")
  with_server(() => {
    (ann, bo) = (sign_up("ann"), sign_up("bo"))
    plan = create(ann, "Plan")
    ids = write_budgets(ann, plan, [10, 20])
    for text in ["None.", "Some."] { write(ann, plan, "risks", text) }
    misses =
      "[[Plan#goal]] [[Plan#goal@V1]] ![[Plan#risks@V1]] ![[Nowhere#goal@V1]] ![[Plan#goal@V2]]"
    text = (misses + more).replace("V1", ids[0]).replace("V2", ids[1])
    write(bo, create(bo, "Reply"), "goal", text)
    expect prune_goal(ann, plan) == `{"erased":1,"kept":0}`
    expect sources_of(bo, plan, "risks") == ["Some.", "None."]
  })
}

test "only its author prunes a paragraph, and only one that exists" with scenarios {
  with_server(() => {
    (ann, bo) = (sign_up("ann"), sign_up("bo"))
    plan = create(ann, "Plan")
    _ = write_budgets(ann, plan, [10, 20])
    write(ann, plan, "doubt", "Many.", is_private: true)
    for name in ["goal", "doubt", "never", "No!"] {
      expect try_prune(bo, plan, name).status() == 403
      expect try_prune(anonymous(), plan, name).status() == 401
    }

    for name in ["never", "No!"] { expect try_prune(ann, plan, name).status() == 404 }
    expect try_prune(bo, "/notes/nothing", "goal").status() == 404
    expect sources_of(bo, plan, "goal") == ["Budget 20.", "Budget 10."]
  })
}

test "a private paragraph has nothing to prune, and nor does one that's just shared"
    with scenarios {
  with_server(() => {
    ann = sign_up("ann")
    plan = create(ann, "Plan")
    write(ann, plan, "history", "![[Plan#goal@{write_budgets(ann, plan, [10, 20, 30])[0]}]]")
    for is_private in [true, false] {
      write(ann, plan, "goal", "Budget 30.", is_private)
      expect prune_goal(ann, plan) == `{"erased":0,"kept":0}`
    }
  })
}

test "a former member's quote spares a version, and pruning outlasts a kill" with scenarios {
  with_server(() => {
    (ann, bo) = (sign_up("ann"), sign_up("bo"))
    plan = create(ann, "Plan")
    ids = write_budgets(ann, plan, [10, 20, 30])
    write(bo, create(bo, "Reply"), "a", "![[Plan#goal@{ids[0]}]]")
    start([`FORMER_MEMBERS=["bo"]`])
    expect prune_goal(ann, plan) == `{"erased":1,"kept":1}`

    kill()
    start([`FORMER_MEMBERS=["bo"]`])
    expect sources_of(ann, plan, "goal") == ["Budget 30.", "Budget 10."]
  })
}

test "a quote in a private paragraph spares nothing, whoever wrote it" with scenarios {
  with_server(() => {
    (ann, bo) = (sign_up("ann"), sign_up("bo"))
    plan = create(ann, "Plan")
    ids = write_budgets(ann, plan, [10, 20, 30])
    write(bo, create(bo, "Reply"), "doubt", "![[Plan#goal@{ids[0]}]]", is_private: true)
    write(ann, plan, "doubt", "![[Plan#goal@{ids[1]}]]", is_private: true)
    expect prune_goal(ann, plan) == `{"erased":2,"kept":0}`
  })
}

test "a quote and an edit that race with pruning each come wholly before or after it"
    with scenarios {
  with_server(() => {
    (ann, bo) = (sign_up("ann"), sign_up("bo"))
    (plan, reply) = (create(ann, "Plan"), create(bo, "Reply"))
    ids = write_budgets(ann, plan, [10, 20])
    bodies = simulate(only: [], () => tasks.map_index(3, i => {
      if i == 0 { return prune_goal(ann, plan) }
      if i == 1 { write(bo, reply, "a", "![[Plan#goal@{ids[0]}]]") }
      if i == 2 { write(ann, plan, "goal", "Budget 30.") }
      ""
    }))

    (pruned, left) = (json.decode<Pruned>(bodies[0]), sources_of(bo, plan, "goal"))
    expect left[0] == "Budget 30." and left.size == 3 - pruned.erased
    is_connected = bo.get(reply).text_at("paragraphs.0.text") == "Budget 10."
    expect pruned.kept == if is_connected { 1 } else { 0 }
  })
}
