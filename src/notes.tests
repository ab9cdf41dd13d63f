import runtime
import tasks
import server/scenarios { TestClient, power_loss, start, wait }
import ./main
import ./team { sign_up, write, write_version }

// All that a write could change.
fn seen_by(members: [TestClient], note: Str) -> List<Text> {
  paths: List<Text> = ["/notes", "/inbox", note, "{note}/paragraphs/p/versions"]
  members.flat_map(member => paths.map(path => member.get(path).body))
}

test "with or without room, a write under a key is done once, or refused with nothing saved"
    with scenarios {
  set_time_limit(120s)
  (is_full, pick) = (each(false, true), each(0..9))
  scenarios.run(main.main, () => {
    members = ["ann", "bo", "cy", "di", "eve"].map(name => sign_up(name))
    (ann, plan) = (members[0], team.create(members[0], "Plan"))
    first_version = write_version(ann, plan, "p", "Budget 30.")
    write(ann, plan, "p", "Budget 40.")
    for n, member in members[1..] {
      write(member, team.create(member, "Reply {n}"), "a", "![[Plan#p]]")
    }

    writes: List<(Str, Text, Str)> = [
      ("POST", "/notes", `{"title":"Menu"}`),
      ("DELETE", plan, ""),
      ("PUT", "{plan}/title", `{"title":"Roadmap"}`),
      ("PUT", "{plan}/paragraphs/p", `{"text":"Budget 90.","private":false}`),
      ("PUT", "{plan}/paragraphs/p", `{"text":"Budget 40.","private":true}`),
      ("DELETE", "{plan}/paragraphs/p", ""),
      ("DELETE", "{plan}/paragraphs/p/versions/{first_version}", ""),
      ("POST", "{plan}/paragraphs/p/prune", ""),
      ("POST", "/inbox/read", `{"through":1}`),
    ]

    (method, path, body) = writes[pick]
    keyed = ann.with_header("idempotency-key", "once")
    before = seen_by(members, plan)
    runtime.simulate_memory_shortage(is_full)
    first = keyed.call(method, path, body)
    runtime.simulate_memory_shortage(false)
    wait(1m)
    if is_full and first.status() == 507 {
      expect seen_by(members, plan) == before
      return
    }

    // She goes on working, unless she has deleted the note.
    expect first.status() < 300
    _ = ann.put("{plan}/paragraphs/p", `{"text":"New work.","private":false}`)
    _ = ann.put("{plan}/title", `{"title":"New title"}`)
    later = seen_by(members, plan)
    power_loss()
    start([])

    runtime.simulate_memory_shortage(is_full)
    repeat = keyed.call(method, path, body)
    expect (repeat.status(), repeat.body) == (first.status(), first.body)
    expect seen_by(members, plan) == later
    expect keyed.post("/notes", `{"title":"Other"}`).text_at("error") == "key_reused"
  })
}

test "whatever fails, those who embed a paragraph that's taken back are told once there's room"
    with scenarios {
  set_time_limit(120s)
  scenarios.run(main.main, () => {
    ann = sign_up("ann")
    plan = team.create(ann, "Plan")
    write(ann, plan, "p", "Budget 40.")
    embedders = ["bo", "cy", "di", "eve"].map(name => sign_up(name))
    for n, member in embedders {
      write(member, team.create(member, "Reply {n}"), "a", "![[Plan#p]]")
    }

    runtime.simulate_memory_shortage(true)
    reply = simulate(() => {
      sent = ann.delete("{plan}/paragraphs/p")
      wait(2s)
      runtime.simulate_memory_shortage(false)
      wait(2s)
      sent
    })

    power_loss()
    start([])
    wait(2m)
    is_gone = ann.get("{plan}/paragraphs/p").status() == 404
    if reply.end is :status(204) { expect is_gone }
    for member in embedders {
      seen = member.get("/inbox")
      expect seen.int_at("notices.size") == if is_gone { 1 } else { 0 }
      if is_gone {
        expect seen.int_at("notices.0.number") == 1
        expect seen.text_at("notices.0.event.how") == "vanished"
      }
    }

    expect ann.delete(plan).status() == 204
  })
}

test "with memory full, a write, its repeat and another author's can all come at once"
    with scenarios {
  set_time_limit(120s)
  scenarios.run(main.main, () => {
    authors = ["ann", "bo"].map(name => sign_up(name))
    plans = [0, 1].map(n => team.create(authors[n], "Plan {n}"))
    for n in 0..2 { write(authors[n], plans[n], "p", "Budget 40.") }
    embedders = ["cy", "di", "eve", "flo"].map(name => sign_up(name))
    for n, member in embedders {
      write(member, team.create(member, "Reply {n}"), "a", "![[Plan 0#p]] ![[Plan 1#p]]")
    }

    runtime.simulate_memory_shortage(true)
    statuses = simulate(only: [], () => tasks.map_index(3, i => {
      keyed = authors[i % 2].with_header("idempotency-key", "once")
      keyed.delete("{plans[i % 2]}/paragraphs/p").status()
    }))

    expect statuses == [204, 204, 204]
    runtime.simulate_memory_shortage(false)
    wait(2m)
    for member in embedders {
      seen = member.get("/inbox")
      expect seen.int_at("notices.size") == 2 and seen.int_at("notices.0.number") == 2
    }
  })
}

test "a rename that connects an embed or a quote replaces a notice of an edit only once it's read"
    with scenarios {
  (has_read, quotes) = (each(false, true), each(false, true))
  scenarios.run(main.main, () => {
    (ann, bo, cy) = (sign_up("ann"), sign_up("bo"), sign_up("cy"))
    (plan, reply) = (team.create(ann, "Plan"), team.create(bo, "Reply"))
    version = write_version(ann, plan, "p0", "Budget 40.")
    waiting: Text = if quotes { "![[Roadmap#p0@{version}]]" } else { "![[Roadmap#p0]]" }
    write(bo, reply, "a", "![[Plan#p0]]")
    write(bo, reply, "b", waiting)
    write(cy, team.create(cy, "Aside"), "a", waiting)
    write(ann, plan, "p0", "Budget 90.")
    if has_read {
      expect bo.post("/inbox/read", `{"through":1}`).status() == 204
    }

    edited_at = bo.get("/inbox").text_at("notices.0.at")

    wait(1m)
    expect team.rename(ann, plan, "Roadmap") == 204
    seen = bo.get("/inbox")
    expect seen.int_at("notices.size") == 1 and seen.int_at("unread") == 1
    expect seen.text_at("notices.0.event.source") == "Budget 90."
    (how, via) =
      (seen.text_at("notices.0.event.how"), seen.text_at("notices.0.event.via.paragraph"))
    if has_read {
      expect seen.int_at("notices.0.number") == 2 and how == "appeared" and via == "b"
      expect not seen.body.contains(`"was"`)
    } else {
      expect seen.int_at("notices.0.number") == 1 and how == "edited" and via == "a"
      expect seen.text_at("notices.0.at") == edited_at
      expect seen.text_at("notices.0.event.was") == "Budget 40."
    }

    for i in 0..2 {
      expect bo.get(reply).text_at("paragraphs.{i}.parts.0.status") == "connected"
    }

    expect cy.get("/inbox").text_at("notices.0.event.how") == "appeared"
    expect ann.get("/inbox").int_at("notices.size") == 3
  })
}
