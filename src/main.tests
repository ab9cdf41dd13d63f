// These tests run the real server on a simulated network, disk and clock.
import json
import tasks
import server/access_test { Customer }
import server/request_search
import server/scenarios { Reply, TestClient, anonymous, power_loss, start }
import server/two_worlds
import ./desk { private, shared }
import ./notebook { Draft, NewNote }
import ./team {
  create, log_in, rename, sign_up, try_create, try_prune, version_of, with_server, write,
  write_version,
}
import ./titles { Title }

test "a member creates a note, and a guest can't" with scenarios {
  with_server(() => {
    ann = sign_up("ann")
    created = ann.post("/notes", `{"title":"Plan"}`)
    expect created.status() == 201 and created.text_at("author") == "ann"
    expect ann.post("/notes", `{"title":"Plan #2"}`).status() == 400
    expect anonymous().post("/notes", `{"title":"Menu"}`).status() == 401
  })
}

test "if the team has a code, only those who know it can join" with scenarios {
  scenarios.run(main, settings: ["JOIN_CODE=open sesame"], () => {
    for (code, status) in [("", 400), (`,"code":"open"`, 403), (`,"code":"open sesame"`, 200)] {
      body = `{"name":"ann","password":"ann password"` + code + "}"
      expect anonymous().post("/join", body).status() == status
    }

    expect log_in("ann").get("/notes").status() == 200
  })
}

test "a note is found by each title that it has had, and no other note can take one"
    with scenarios {
  with_server(() => {
    (ann, bo) = (sign_up("ann"), sign_up("bo"))
    (plan, menu) = (create(ann, "Big Plan"), create(bo, "Menu"))
    expect rename(ann, plan, "Roadmap") == 204
    for title in ["big++PLAN", "roadmap"] {
      expect bo.get("/lookup?title={title}").body == bo.get(plan).body
    }

    expect bo.get(plan).json_at("old_titles") == `["Big Plan"]`
    expect bo.get("/lookup?title=Plan").status() == 404
    expect try_create(bo, "big plan").text_at("error") == "title_taken"
    expect rename(bo, menu, "Big Plan") == 409 and bo.get(menu).text_at("title") == "Menu"
    expect rename(bo, plan, "Mine") == 403 and rename(bo, "/notes/nothing", "Mine") == 404

    expect rename(ann, plan, "BIG PLAN") == 204
    expect bo.get(plan).text_at("title") == "BIG PLAN"
    expect bo.get(plan).json_at("old_titles") == `["Roadmap"]`
  })
}

test "a link connects whichever apostrophe it was typed with" with scenarios {
  with_server(() => {
    (ann, bo) = (sign_up("ann"), sign_up("bo"))
    (_, reply) = (create(ann, "Ann's budget"), create(bo, "Reply"))
    write(bo, reply, "a", "See [[Ann’s budget]].")
    expect bo.get(reply).text_at("paragraphs.0.parts.1.status") == "connected"
    expect ann.get("/inbox").int_at("notices.size") == 1
    expect ann.get("/inbox").text_at("notices.0.event.sentence") == "See [[Ann’s budget]]."
    for title in ["Ann's budget", "Ann’s budget"] {
      expect bo.get("/lookup?title={title.percent_encode()}").text_at("title") == "Ann's budget"
    }

    taken = try_create(bo, "Ann’s budget")
    expect taken.status() == 409 and taken.text_at("error") == "title_taken"
  })
}

test "an invisible character doesn't make another title, or a title by itself" with scenarios {
  with_server(() => {
    ann = sign_up("ann")
    plan = create(ann, "Plan")
    expect try_create(ann, "Pl\u{ad}an").status() == 409
    write(ann, plan, "a", "[[Plan\u{200b}]]")
    expect ann.get(plan).text_at("paragraphs.0.parts.0.status") == "connected"
    for blank in ["\u{200b} ", "\u{ad}", "\u{2060}\u{a0}\u{feff}"] {
      refused = try_create(ann, blank)
      expect refused.status() == 400 and refused.text_at("field") == "title"
      expect rename(ann, plan, blank) == 400
    }

    for title in ["Q3 - goals", "Q3 – goals"] { expect try_create(ann, title).status() == 201 }
  })
}

test "notes are listed by title, a page at a time" with scenarios {
  with_server(() => {
    ann = sign_up("ann")
    for title in ["c", "B", "a"] { _ = create(ann, title) }
    first = ann.get("/notes?limit=2")
    expect first.text_at("notes.0.title") == "a" and first.text_at("notes.1.title") == "B"
    last = ann.get("/notes?from={first.text_at("next")}")
    expect last.int_at("notes.size") == 1 and last.json_at("next") == "null"
  })
}

test "when two members want the same title at once, one gets it" with scenarios {
  with_server(() => {
    members = [sign_up("ann"), sign_up("bo")]
    statuses =
      simulate(only: [], () => tasks.map_index(2, i => try_create(members[i], "Plan").status()))
    expect statuses.has(201) and statuses.has(409)
  })
}

fn paragraph_names(note: Reply) -> Text {
  List.filled_by(note.int_at("paragraphs.size"), i => note.text_at("paragraphs.{i}.name")).join(" ")
}

test "an author adds, edits, moves and removes paragraphs, and nobody else can" with scenarios {
  with_server(() => {
    (ann, bo) = (sign_up("ann"), sign_up("bo"))
    new = `{"title":"Plan","paragraphs":[{"name":"a","text":"One.","private":false}]}`
    plan = "/notes/{ann.post("/notes", new).text_at("id")}"
    for name in ["b", "c", "a"] { write(ann, plan, name, "Now {name}.") }
    expect paragraph_names(bo.get(plan)) == "a b c"
    expect bo.get("{plan}/paragraphs/a").text_at("source") == "Now a."

    moved = `{"text":"Moved.","private":false,"before":"a"}`
    expect ann.put("{plan}/paragraphs/c", moved).status() == 204
    expect ann.delete("{plan}/paragraphs/b").status() == 204
    expect ann.delete("{plan}/paragraphs/b").status() == 404
    expect bo.put("{plan}/paragraphs/c", moved).status() == 403
    expect bo.delete("{plan}/paragraphs/c").status() == 403
    expect paragraph_names(bo.get(plan)) == "c a"
  })
}

test "a paragraph needs a usable name and place, and has to say if it's private" with scenarios {
  with_server(() => {
    ann = sign_up("ann")
    plan = create(ann, "Plan")
    for (name, body, field) in [
      ("No!", `{"text":"x","private":false}`, "name"),
      ("a", `{"text":"x"}`, "private"),
      ("a", `{"text":"","private":false}`, "text"),
      ("a", `{"text":"x","private":false,"before":"b"}`, "before"),
    ] {
      expect ann.put("{plan}/paragraphs/{name}", body).text_at("field") == field
    }

    twice = `{"name":"a","text":"x","private":false}`
    repeated = ann.post("/notes", "\{\"title\":\"Menu\",\"paragraphs\":[{twice},{twice}]}")
    expect repeated.text_at("error") == "repeated_name"
  })
}

test "only its author reads a private paragraph" with scenarios {
  with_server(() => {
    (ann, bo) = (sign_up("ann"), sign_up("bo"))
    plan = create(ann, "Plan")
    write(ann, plan, "doubt", "It won't work.", is_private: true)
    expect ann.get(plan).text_at("paragraphs.0.source") == "It won't work."
    expect bo.get(plan).int_at("paragraphs.size") == 0
    expect bo.get("{plan}/paragraphs/doubt").status() == 404
  })
}

test "a link waits for its note, connects when it's made, and survives a rename" with scenarios {
  with_server(() => {
    (ann, bo) = (sign_up("ann"), sign_up("bo"))
    reply = create(bo, "Reply")
    write(bo, reply, "a", "See [[plan]][[Plan#goal]]")
    expect bo.get(reply).json_at("paragraphs.0.parts.0")
      == `{"type":"text","depth":0,"text":"See "}`
    expect bo.get(reply).text_at("paragraphs.0.parts.1.status") == "waiting"

    plan = create(ann, "Plan")
    expect bo.get(reply).text_at("paragraphs.0.parts.2.status") == "unavailable"
    write(ann, plan, "goal", "Ship.")
    expect rename(ann, plan, "Roadmap") == 204
    seen = bo.get(reply)
    for part in ["paragraphs.0.parts.1", "paragraphs.0.parts.2"] {
      expect seen.text_at("{part}.status") == "connected"
      expect seen.text_at("{part}.note.title") == "Roadmap"
    }
  })
}

test "the waiting titles are listed, apart from those in others' private paragraphs"
    with scenarios {
  with_server(() => {
    (ann, bo) = (sign_up("ann"), sign_up("bo"))
    reply = create(bo, "Reply")
    write(bo, reply, "a", "[[Plan & Co]] [[plan & co#x]] [[Reply]] [[Plan & Co 2]]")
    write(bo, reply, "b", "[[Plan & Co]] [[Quitting]]", is_private: true)
    expect bo.get("/waiting").int_at("waiting.size") == 3
    expect bo.get("/waiting").int_at("waiting.0.count") == 2

    first = ann.get("/waiting?limit=1")
    expect first.text_at("waiting.0.title") == "Plan & Co" and first.int_at("waiting.0.count") == 1
    expect first.text_at("waiting.0.sources.0.note.title") == "Reply"
    last = ann.get("/waiting?limit=1&from={first.text_at("next")}")
    expect last.text_at("waiting.0.title") == "Plan & Co 2" and last.json_at("next") == "null"

    _ = create(ann, "Plan & Co")
    expect ann.get("/waiting").int_at("waiting.size") == 1
  })
}

// Reads a list one item at a time, and escapes each cursor as a client's URL library would.
fn read_in_pages(reader: TestClient, path: Str, list: Str) -> List<Text> {
  var items = List<Text>(), from = ""
  loop {
    page = reader.get("{path}?limit=1&from={from.percent_encode()}")
    if page.int_at("{list}.size") > 0 {
      item = page.json_at("{list}.0")
      expect not items.has(item)
      items.push(item)
    }

    if page.json_at("next") == "null" { return items }
    from = page.text_at("next")
    expect from.percent_encode() == from  // So a client that doesn't escape it is right too.
  }
}

test "paging through the waiting titles skips none, and ends" with scenarios {
  with_server(() => {
    ann = sign_up("ann")
    write(ann, create(ann, "Plan"), "a", "[[big plan]] [[big top]] [[zed]] [[éa]] [[éb]]")
    expect read_in_pages(ann, "/waiting", "waiting").size == 5
    for from in ["zed", "ff"] { expect ann.get("/waiting?from={from}").status() == 400 }
  })
}

test "whatever the titles, each list's pages add up to the whole list" (drawn: [Title; 4])
    with scenarios {
  set_time_limit(120s)
  with_server(() => {
    (ann, bo) = (sign_up("ann"), sign_up("bo"))
    write(bo, create(bo, "Reply"), "a", drawn.map(title => "[[{title}]]").join(" "))
    for title in drawn[..2] { _ = try_create(ann, title) }
    for (path, list) in [("/notes", "notes"), ("/waiting", "waiting"), ("/inbox", "notices")] {
      whole = ann.get(path)
      items = List.filled_by(whole.int_at("{list}.size"), i => whole.json_at("{list}.{i}"))
      expect read_in_pages(ann, path, list) == items
    }
  })
}

test "each reader is sent their own expansion of an embed" with scenarios {
  with_server(() => {
    (ann, bo) = (sign_up("ann"), sign_up("bo"))
    (plan, reply) = (create(ann, "Plan"), create(bo, "Reply"))
    write(ann, plan, "doubt", "Too soon.", is_private: true)
    write(bo, reply, "a", "![[Plan#doubt]]")
    expect bo.get(reply).text_at("paragraphs.0.text") == "![[Plan#doubt]] (unavailable)"

    seen = ann.get("{reply}/paragraphs/a")
    expect seen.text_at("source") == "![[Plan#doubt]]" and seen.text_at("text") == "Too soon."
    expect seen.text_at("parts.0.type") == "embed" and seen.text_at("parts.0.note.author") == "ann"
    expect seen.json_at("parts.1") == `{"type":"text","depth":1,"text":"Too soon."}`
  })
}

test "an inbox lists the newest notice first, and can be marked as read" with scenarios {
  with_server(() => {
    (ann, bo) = (sign_up("ann"), sign_up("bo"))
    (_, reply) = (create(ann, "Plan"), create(bo, "Reply"))
    for name in ["a", "b", "c"] {
      write(bo, reply, name, "Hi. See [[Plan]], part {name}. Bye.")
    }

    first = ann.get("/inbox?limit=2")
    expect first.int_at("unread") == 3 and first.text_at("notices.0.event.type") == "linked"
    expect first.text_at("notices.0.event.sentence") == "See [[Plan]], part c."
    expect first.text_at("notices.0.event.from.note.author") == "bo"
    expect ann.get("/inbox?from={first.text_at("next")}").int_at("notices.0.number") == 1

    expect ann.post("/inbox/read", `{"through":4}`).status() == 400
    expect ann.post("/inbox/read", `{"through":2}`).status() == 204
    expect ann.post("/inbox/read", `{"through":1}`).status() == 204
    expect ann.get("/inbox").json_at("notices.1.read") == "true"
    unread = ann.get("/inbox?unread=true")
    expect unread.int_at("notices.size") == 1 and unread.int_at("unread") == 1

    expect bo.delete("{reply}/paragraphs/c").status() == 204
    expect ann.get("/inbox").int_at("unread") == 0
  })
}

test "a notice keeps its number and stays read, however its sentence changes" with scenarios {
  with_server(() => {
    (ann, bo) = (sign_up("ann"), sign_up("bo"))
    (_, reply) = (create(ann, "Plan"), create(bo, "Reply"))
    write(bo, reply, "a", "are in [[Plan]] now.")
    expect ann.post("/inbox/read", `{"through":1}`).status() == 204

    write(bo, reply, "a", "Hello. Costs, staff, etc. are in [[Plan]] now. Thanks.")
    power_loss()
    start([])
    seen = ann.get("/inbox")
    expect seen.int_at("notices.size") == 1 and seen.int_at("unread") == 0
    expect seen.int_at("notices.0.number") == 1 and seen.json_at("notices.0.read") == "true"
    expect seen.text_at("notices.0.event.sentence") == "Costs, staff, etc. are in [[Plan]] now."
  })
}

test "a link that's written as its note is made and renamed is announced once" with scenarios {
  with_server(() => {
    (ann, bo) = (sign_up("ann"), sign_up("bo"))
    reply = create(bo, "Reply")
    _ = simulate(only: [], () => tasks.map_index(2, i => {
      if i == 0 { _ = rename(ann, create(ann, "Plan"), "Roadmap") }
      if i == 1 { write(bo, reply, "a", "[[Plan]] [[Roadmap]]") }
    }))

    expect ann.get("/inbox").int_at("notices.size") == 1
    expect ann.get("/inbox").int_at("notices.0.number") == 1
  })
}

test "an inbox shows a change to an embedded paragraph, but not once that's private"
    with scenarios {
  with_server(() => {
    (ann, bo) = (sign_up("ann"), sign_up("bo"))
    (plan, reply) = (create(ann, "Plan"), create(bo, "Reply"))
    write(ann, plan, "goal", "Ship in May.")
    write(bo, reply, "a", "![[Plan#goal]]")
    write(ann, plan, "goal", "Ship in June.")
    seen = bo.get("/inbox")
    expect seen.text_at("notices.0.event.type") == "changed"
    expect seen.text_at("notices.0.event.how") == "edited"
    expect seen.text_at("notices.0.event.source") == "Ship in June."

    expect bo.delete("{reply}/paragraphs/a").status() == 204
    write(ann, plan, "goal", "Ship in June.", is_private: true)
    expect not bo.get("/inbox").contains("Ship")
  })
}

test "links to a deleted note wait again, and its own links are withdrawn" with scenarios {
  with_server(() => {
    (ann, bo) = (sign_up("ann"), sign_up("bo"))
    (plan, reply) = (create(ann, "Plan"), create(bo, "Reply"))
    write(ann, plan, "a", "[[Reply]]")
    write(bo, reply, "a", "[[Plan]]")
    expect rename(ann, plan, "Roadmap") == 204
    expect bo.delete(plan).status() == 403 and ann.delete(plan).status() == 204
    expect ann.get(plan).status() == 404 and ann.delete(plan).status() == 404
    expect [ann, bo].all(member => member.get("/inbox").int_at("notices.size") == 0)
    expect bo.get(reply).text_at("paragraphs.0.parts.0.status") == "waiting"

    _ = create(ann, "Plan")
    expect bo.get(reply).text_at("paragraphs.0.parts.0.status") == "connected"
    expect ann.get("/inbox").int_at("unread") == 1
  })
}

// Trying each word in each of this route's three inputs is more than one test can hold, so the
// scenes send it by `ask_about_doubt`.
fn in_two_worlds(scene: concurrent fn(edit two_worlds.Worlds)) {
  two_worlds.run(with_server, scene, except: [
    "DELETE /notes/:id/paragraphs/:name/versions/:version",
  ])
}

fn ask_about_doubt(
  edit worlds: two_worlds.Worlds,
  bo: TestClient,
  note: Str,
  old_ids: [Text] = [],
) {
  path = "{note}/paragraphs/doubt"
  for id in old_ids + [version_of(bo, note, "goal"), "2"] {
    for outsider in [bo, anonymous()] { _ = outsider.delete("{path}/versions/{id}") }
  }

  worlds.also_get([path, "{path}/versions"])
}

// This runs in two worlds, and Ann writes her private paragraph in only one. Then Bo and a guest
// try every route, and the test fails if they're sent anything different.
test "nobody else can tell that Ann has a private paragraph" with scenarios {
  in_two_worlds(worlds => {
    (ann, bo) = (sign_up("ann"), sign_up("bo"))
    (plan, reply) = (create(ann, "Plan"), create(bo, "Reply"))
    write(ann, plan, "goal", "Ship. ![[Plan#doubt]]")
    write(bo, reply, "quote", "[[Plan#doubt]] [[Later]] ![[Plan#doubt]] ![[Plan#goal]]")
    _ = worlds.secretly(
      owner: ann,
      outsiders: [bo, anonymous()],
      () => ann.put(
        "{plan}/paragraphs/doubt",
        `{"text":"[[Later]] [[Quit]] ![[Reply#quote]]","private":true}`,
      ),
    )
    ask_about_doubt(edit worlds, bo, plan)
  })
}

const doubt = "[[Later]] [[Quit]] [[Reply]] ![[Reply#quote]]"

fn put_doubt(ann: TestClient, plan: Str, text: Str, is_private: Bool) -> Reply {
  body = json.object().put("text", text).put("private", is_private).finish()
  ann.put("{plan}/paragraphs/doubt", body)
}

// Bo links to and embeds `doubt` under three titles, and Ann's `goal` embeds it too. Returns Ann,
// Bo, and the paths of their notes.
fn team_around_doubt() -> (TestClient, TestClient, Text, Text) {
  (ann, bo) = (sign_up("ann"), sign_up("bo"))
  (plan, reply) = (create(ann, "Plan"), create(bo, "Reply"))
  write(ann, plan, "goal", "Ship. ![[Plan#doubt]]")
  write(bo, reply, "quote", "[[Plan#doubt]] [[Later]] ![[Plan#doubt]] ![[Plan#goal]]")
  write(bo, reply, "ahead", "![[Roadmap#doubt]] ![[Roadmap#goal]] ![[Menu#doubt]] ![[Menu#goal]]")
  (ann, bo, plan, reply)
}

test "nobody else can tell that Ann has edited or deleted a private paragraph" with scenarios {
  set_time_limit(120s)
  deletes = each(false, true)
  in_two_worlds(worlds => {
    (ann, bo, plan, _) = team_around_doubt()
    write(ann, plan, "doubt", doubt, is_private: true)
    _ = worlds.secretly(owner: ann, outsiders: [bo, anonymous()], () => {
      if deletes { return ann.delete("{plan}/paragraphs/doubt") }
      put_doubt(ann, plan, "[[Leave]] ![[Reply#ahead]]", true)
    })

    ask_about_doubt(edit worlds, bo, plan)
  })
}

test "nobody else can tell whether Ann made a paragraph private or deleted it" with scenarios {
  in_two_worlds(worlds => {
    (ann, bo, plan, _) = team_around_doubt()
    ids = ["Hm.", doubt].map(text => write_version(ann, plan, "doubt", text))
    _ = worlds.secretly_either(
      owner: ann,
      outsiders: [bo, anonymous()],
      () => put_doubt(ann, plan, doubt, true),
      () => ann.delete("{plan}/paragraphs/doubt"),
    )
    ask_about_doubt(edit worlds, bo, plan, ids)
  })
}

fn create_menu(ann: TestClient, drafts: [Draft]) -> Reply {
  ann.post("/notes", json.encode(NewNote { title: "Menu", paragraphs: drafts }))
}

test "nobody else can tell that Ann's new note has a private paragraph" with scenarios {
  goal = shared("goal", "Eat. ![[Menu#doubt]]")
  in_two_worlds(worlds => {
    (ann, bo, _, _) = team_around_doubt()
    menu = worlds.secretly_either(
      owner: ann,
      outsiders: [bo, anonymous()],
      () => create_menu(ann, [private("doubt", doubt), goal]),
      () => create_menu(ann, [goal]),
    )
    ask_about_doubt(edit worlds, bo, "/notes/{menu.text_at("id")}")
  })
}

test "nobody else can tell that a note that's renamed or deleted has a private paragraph"
    with scenarios {
  set_time_limit(120s)
  deletes = each(false, true)
  in_two_worlds(worlds => {
    (ann, bo, plan, reply) = team_around_doubt()
    menu = create(ann, "Menu")
    _ = worlds.secretly(owner: ann, outsiders: [bo, anonymous()], () => {
      _ = put_doubt(ann, menu, "This stays, so that Ann can tell the worlds apart.", true)
      put_doubt(ann, plan, doubt, true)
    })

    // These reach the private paragraph from the other side, through its link and its embed.
    _ = create(bo, "Quit")
    write(bo, reply, "quote", "Now ![[Plan#doubt]]")

    expect rename(ann, plan, "Roadmap") == 204
    ask_about_doubt(edit worlds, bo, plan)
    if deletes { expect ann.delete(plan).status() == 204 }
  })
}

fn create_plan_once(author: TestClient) -> Reply {
  new = `{"title":"Plan","paragraphs":[{"name":"goal","text":"Ship.","private":false}]}`
  author.with_header("idempotency-key", "plan").post("/notes", new)
}

// This runs many times, each with a crash, a power loss, a full disk or a failed sync.
test "whatever fails, a note and its notices are saved together, and only once" with scenarios {
  with_server(() => {
    (ann, bo) = (sign_up("ann"), sign_up("bo"))
    write(bo, create(bo, "Reply"), "a", "![[Plan#goal]]")
    reply = simulate(() => create_plan_once(ann))

    is_saved = bo.get("/lookup?title=Plan").status() == 200
    if reply.end is :status(201) { expect is_saved }
    for member in [ann, bo] {
      expect member.get("/inbox").int_at("unread") == if is_saved { 1 } else { 0 }
    }

    // A client that got no reply can't tell if its note was saved, so it tries again.
    expect create_plan_once(ann).status() == 201
    power_loss()
    start([])
    for member in [ann, bo] { expect member.get("/inbox").int_at("notices.0.number") == 1 }
  })
}

// The tests that use this find each route by themselves.
fn set_up_customer(name: Str) -> Customer {
  (owner, spare) = (sign_up(name), log_in(name))
  new = NewNote { title: "{name} plan", paragraphs: [shared("end", "The end.")] }
  plan = "/notes/{owner.post("/notes", json.encode(new)).text_at("id")}"
  drafts = ["may ship", "will ship"].map(it => write_version(owner, plan, "goal", "{name} {it}."))
  _ = owner.delete("{plan}/paragraphs/goal/versions/{drafts[0]}")
  write(owner, plan, "goal", "{name} ships [[{name} later]].")
  _ = try_prune(owner, plan, "end")
  write(owner, plan, "doubt", "{name} doubts it.", is_private: true)
  _ = owner.put("{plan}/paragraphs/why", `{"text":"Why.","private":false,"before":"end"}`)
  _ = rename(owner, plan, "{name} roadmap")
  _ = owner.get("/lookup?title={name}+plan")
  friend = sign_up("{name}-friend")
  write(friend, create(friend, "{name} reply"), "quote", "{name}: ![[{name} plan#goal]]")
  _ = owner.post("/inbox/read", `{"through":1}`)
  Customer { people: [owner, friend], leavers: [(spare, spare.new_request("POST", "/logout", ""))] }
}

test "no route lets a guest in, or lets one member change another's data" with scenarios {
  set_time_limit(5m)

  // The team shares its notes, so these show one member another's.
  access_test.run(with_server, set_up_customer, [
    :shared("GET /notes"),
    :shared("GET /notes/:id"),
    :shared("GET /notes/:id/paragraphs/:name"),
    :shared("GET /notes/:id/paragraphs/:name/versions"),
    :shared("GET /lookup"),
    :shared("GET /waiting"),
  ])
}

test "no sequence of requests breaks a rule" (seed: request_search.Seed) with scenarios {
  request_search.run(with_server, seed, set_up_customer)
}
