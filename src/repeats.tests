// Writes that are repeated under an idempotency key, whatever their route.
import runtime
import tasks
import server/scenarios { Reply, TestClient, power_loss, start, wait }
import ./team {
  create, prune_goal, sign_up, sources_of, try_create, try_prune, with_server, write, write_budgets,
  write_version,
}

test "each member has their own keys, and only a write that succeeded is remembered"
    with scenarios {
  with_server(() => {
    ann = sign_up("ann")
    anns_key = ann.with_header("idempotency-key", "k")
    bos_key = sign_up("bo").with_header("idempotency-key", "k")
    anns = try_create(anns_key, "Plan")
    expect anns.status() == 201
    refused = try_create(bos_key, "Plan")
    expect refused.status() == 409 and refused.text_at("error") == "title_taken"

    expect ann.delete("/notes/{anns.text_at("id")}").status() == 204
    bos = try_create(bos_key, "Plan")
    expect bos.status() == 201 and bos.text_at("author") == "bo"
    repeat = try_create(anns_key, "Plan")
    expect repeat.status() == 201 and repeat.body == anns.body
    expect ann.get("/notes").json_at("notes") == "[{bos.body}]"
  })
}

fn create_plan_once(author: TestClient) -> Reply {
  new = `{"title":"Plan","paragraphs":[{"name":"goal","text":"Ship.","private":false}]}`
  author.with_header("idempotency-key", "plan").post("/notes", new)
}

// This runs many times, each with a crash, a power loss, a full disk or a failed sync.
test "whatever fails, a note and its notices are saved together, and only once" with scenarios {
  with_server(() => {
    (ann, bo) = (sign_up("ann"), sign_up("bo"))
    write(bo, create(bo, "Reply"), "a", "![[Plan#goal]]")
    reply = simulate(() => create_plan_once(ann))

    is_saved = bo.get("/lookup?title=Plan").status() == 200
    if reply.end is :status(201) { expect is_saved }
    for member in [ann, bo] {
      expect member.get("/inbox").int_at("unread") == if is_saved { 1 } else { 0 }
    }

    // A client that got no reply can't tell if its note was saved, so it tries again.
    expect create_plan_once(ann).status() == 201
    power_loss()
    start([])
    for member in [ann, bo] { expect member.get("/inbox").int_at("notices.0.number") == 1 }
  })
}

test "a repeated request to take a paragraph back doesn't erase its later versions" with scenarios {
  deletes = each(false, true)
  with_server(() => {
    ann = sign_up("ann")
    (plan, repeater) = (create(ann, "Plan"), ann.with_header("idempotency-key", "once"))
    (goal, hidden) = ("{plan}/paragraphs/goal", `{"text":"x","private":true}`)
    for text in ["One.", "Two."] {
      write(ann, plan, "goal", text)
      reply = if deletes { repeater.delete(goal) } else { repeater.put(goal, hidden) }
      expect reply.status() == 204
    }

    expect sources_of(ann, plan, "goal") == ["Two."]
  })
}

// This runs many times, each with a crash, a power loss, a full disk or a failed sync.
test "whatever fails, pruning happens whole or not at all, and only once" with scenarios {
  with_server(() => {
    ann = sign_up("ann")
    (plan, repeater) = (create(ann, "Plan"), ann.with_header("idempotency-key", "once"))
    ids = write_budgets(ann, plan, [10, 20, 30, 40])
    write(ann, plan, "history", "![[Plan#goal@{ids[1]}]]")
    before = sources_of(ann, plan, "goal")
    reply = simulate(() => try_prune(repeater, plan, "goal"))

    after = sources_of(ann, plan, "goal")
    if reply.end is :status(200) or after != before { expect after == ["Budget 40.", "Budget 20."] }

    // A client that got no reply tries again, perhaps after another edit.
    for budget in [50, 60] {
      expect prune_goal(repeater, plan) == `{"erased":2,"kept":1}`
      write(ann, plan, "goal", "Budget {budget}.")
    }

    power_loss()
    start([])
    expect sources_of(ann, plan, "goal") == ["Budget 60.", "Budget 50.", "Budget 40.", "Budget 20."]
  })
}

// All that a write could change.
fn seen_by(members: [TestClient], note: Str) -> List<Text> {
  paths: List<Text> = ["/notes", "/inbox", note, "{note}/paragraphs/p/versions"]
  members.flat_map(member => paths.map(path => member.get(path).body))
}

test "with or without room, a write under a key is done once, or refused with nothing saved"
    with scenarios {
  set_time_limit(120s)
  (is_full, pick) = (each(false, true), each(0..9))
  with_server(() => {
    members = ["ann", "bo", "cy", "di", "eve"].map(name => sign_up(name))
    (ann, plan) = (members[0], create(members[0], "Plan"))
    first_version = write_version(ann, plan, "p", "Budget 30.")
    write(ann, plan, "p", "Budget 40.")
    for n, member in members[1..] {
      write(member, create(member, "Reply {n}"), "a", "![[Plan#p]]")
    }

    writes: List<(Str, Text, Str)> = [
      ("POST", "/notes", `{"title":"Menu"}`),
      ("DELETE", plan, ""),
      ("PUT", "{plan}/title", `{"title":"Roadmap"}`),
      ("PUT", "{plan}/paragraphs/p", `{"text":"Budget 90.","private":false}`),
      ("PUT", "{plan}/paragraphs/p", `{"text":"Budget 40.","private":true}`),
      ("DELETE", "{plan}/paragraphs/p", ""),
      ("DELETE", "{plan}/paragraphs/p/versions/{first_version}", ""),
      ("POST", "{plan}/paragraphs/p/prune", ""),
      ("POST", "/inbox/read", `{"through":1}`),
    ]

    (method, path, body) = writes[pick]
    keyed = ann.with_header("idempotency-key", "once")
    before = seen_by(members, plan)
    runtime.simulate_memory_shortage(is_full)
    first = keyed.call(method, path, body)
    runtime.simulate_memory_shortage(false)
    wait(1m)
    if is_full and first.status() == 507 {
      expect seen_by(members, plan) == before
      return
    }

    // She goes on working, unless she has deleted the note.
    expect first.status() < 300
    _ = ann.put("{plan}/paragraphs/p", `{"text":"New work.","private":false}`)
    _ = ann.put("{plan}/title", `{"title":"New title"}`)
    later = seen_by(members, plan)
    power_loss()
    start([])

    runtime.simulate_memory_shortage(is_full)
    repeat = keyed.call(method, path, body)
    expect (repeat.status(), repeat.body) == (first.status(), first.body)
    expect seen_by(members, plan) == later
    expect keyed.post("/notes", `{"title":"Other"}`).text_at("error") == "key_reused"
  })
}

test "with memory full, a write, its repeat and another author's can all come at once"
    with scenarios {
  set_time_limit(120s)
  with_server(() => {
    authors = ["ann", "bo"].map(name => sign_up(name))
    plans = [0, 1].map(n => create(authors[n], "Plan {n}"))
    for n in 0..2 { write(authors[n], plans[n], "p", "Budget 40.") }
    embedders = ["cy", "di", "eve", "flo"].map(name => sign_up(name))
    for n, member in embedders {
      write(member, create(member, "Reply {n}"), "a", "![[Plan 0#p]] ![[Plan 1#p]]")
    }

    runtime.simulate_memory_shortage(true)
    statuses = simulate(only: [], () => tasks.map_index(3, i => {
      keyed = authors[i % 2].with_header("idempotency-key", "once")
      keyed.delete("{plans[i % 2]}/paragraphs/p").status()
    }))

    expect statuses == [204, 204, 204]
    runtime.simulate_memory_shortage(false)
    wait(2m)
    for member in embedders {
      seen = member.get("/inbox")
      expect seen.int_at("notices.size") == 2 and seen.int_at("notices.0.number") == 2
    }
  })
}
