// What others can learn of a private paragraph, whatever the route.
import json
import server/scenarios { Reply, TestClient, anonymous }
import server/two_worlds
import ./desk { private, shared }
import ./notebook { Draft, NewNote }
import ./team { create, rename, sign_up, version_of, with_server, write, write_version }

test "only its author reads a private paragraph" with scenarios {
  with_server(() => {
    (ann, bo) = (sign_up("ann"), sign_up("bo"))
    plan = create(ann, "Plan")
    write(ann, plan, "doubt", "It won't work.", is_private: true)
    expect ann.get(plan).text_at("paragraphs.0.source") == "It won't work."
    expect bo.get(plan).int_at("paragraphs.size") == 0
    expect bo.get("{plan}/paragraphs/doubt").status() == 404
  })
}

test "each reader is sent their own expansion of an embed" with scenarios {
  with_server(() => {
    (ann, bo) = (sign_up("ann"), sign_up("bo"))
    (plan, reply) = (create(ann, "Plan"), create(bo, "Reply"))
    write(ann, plan, "doubt", "Too soon.", is_private: true)
    write(bo, reply, "a", "![[Plan#doubt]]")
    expect bo.get(reply).text_at("paragraphs.0.text") == "![[Plan#doubt]] (unavailable)"

    seen = ann.get("{reply}/paragraphs/a")
    expect seen.text_at("source") == "![[Plan#doubt]]" and seen.text_at("text") == "Too soon."
    expect seen.text_at("parts.0.type") == "embed" and seen.text_at("parts.0.note.author") == "ann"
    expect seen.json_at("parts.1") == `{"type":"text","depth":1,"text":"Too soon."}`
  })
}

// Trying each word in each of this route's three inputs is more than one test can hold, so the
// scenes send it by `ask_about_doubt`.
fn in_two_worlds(scene: concurrent fn(edit two_worlds.Worlds)) {
  two_worlds.run(with_server, scene, except: [
    "DELETE /notes/:id/paragraphs/:name/versions/:version",
  ])
}

fn ask_about_doubt(
  edit worlds: two_worlds.Worlds,
  bo: TestClient,
  note: Str,
  old_ids: [Text] = [],
) {
  path = "{note}/paragraphs/doubt"
  for id in old_ids + [version_of(bo, note, "goal"), "2"] {
    for outsider in [bo, anonymous()] { _ = outsider.delete("{path}/versions/{id}") }
  }

  worlds.also_get([path, "{path}/versions"])
}

// This runs in two worlds, and Ann writes her private paragraph in only one. Then Bo and a guest
// try every route, and the test fails if they're sent anything different.
test "nobody else can tell that Ann has a private paragraph" with scenarios {
  in_two_worlds(worlds => {
    (ann, bo) = (sign_up("ann"), sign_up("bo"))
    (plan, reply) = (create(ann, "Plan"), create(bo, "Reply"))
    write(ann, plan, "goal", "Ship. ![[Plan#doubt]]")
    write(bo, reply, "quote", "[[Plan#doubt]] [[Later]] ![[Plan#doubt]] ![[Plan#goal]]")
    _ = worlds.secretly(
      owner: ann,
      outsiders: [bo, anonymous()],
      () => ann.put(
        "{plan}/paragraphs/doubt",
        `{"text":"[[Later]] [[Quit]] ![[Reply#quote]]","private":true}`,
      ),
    )
    ask_about_doubt(edit worlds, bo, plan)
  })
}

const doubt = "[[Later]] [[Quit]] [[Reply]] ![[Reply#quote]]"

fn put_doubt(ann: TestClient, plan: Str, text: Str, is_private: Bool) -> Reply {
  body = json.object().put("text", text).put("private", is_private).finish()
  ann.put("{plan}/paragraphs/doubt", body)
}

// Bo links to and embeds `doubt` under three titles, and Ann's `goal` embeds it too. Returns Ann,
// Bo, and the paths of their notes.
fn team_around_doubt() -> (TestClient, TestClient, Text, Text) {
  (ann, bo) = (sign_up("ann"), sign_up("bo"))
  (plan, reply) = (create(ann, "Plan"), create(bo, "Reply"))
  write(ann, plan, "goal", "Ship. ![[Plan#doubt]]")
  write(bo, reply, "quote", "[[Plan#doubt]] [[Later]] ![[Plan#doubt]] ![[Plan#goal]]")
  write(bo, reply, "ahead", "![[Roadmap#doubt]] ![[Roadmap#goal]] ![[Menu#doubt]] ![[Menu#goal]]")
  (ann, bo, plan, reply)
}

test "nobody else can tell that Ann has edited or deleted a private paragraph" with scenarios {
  set_time_limit(120s)
  deletes = each(false, true)
  in_two_worlds(worlds => {
    (ann, bo, plan, _) = team_around_doubt()
    write(ann, plan, "doubt", doubt, is_private: true)
    _ = worlds.secretly(owner: ann, outsiders: [bo, anonymous()], () => {
      if deletes { return ann.delete("{plan}/paragraphs/doubt") }
      put_doubt(ann, plan, "[[Leave]] ![[Reply#ahead]]", true)
    })

    ask_about_doubt(edit worlds, bo, plan)
  })
}

test "nobody else can tell whether Ann made a paragraph private or deleted it" with scenarios {
  in_two_worlds(worlds => {
    (ann, bo, plan, _) = team_around_doubt()
    ids = ["Hm.", doubt].map(text => write_version(ann, plan, "doubt", text))
    _ = worlds.secretly_either(
      owner: ann,
      outsiders: [bo, anonymous()],
      () => put_doubt(ann, plan, doubt, true),
      () => ann.delete("{plan}/paragraphs/doubt"),
    )
    ask_about_doubt(edit worlds, bo, plan, ids)
  })
}

fn create_menu(ann: TestClient, drafts: [Draft]) -> Reply {
  ann.post("/notes", json.encode(NewNote { title: "Menu", paragraphs: drafts }))
}

test "nobody else can tell that Ann's new note has a private paragraph" with scenarios {
  goal = shared("goal", "Eat. ![[Menu#doubt]]")
  in_two_worlds(worlds => {
    (ann, bo, _, _) = team_around_doubt()
    menu = worlds.secretly_either(
      owner: ann,
      outsiders: [bo, anonymous()],
      () => create_menu(ann, [private("doubt", doubt), goal]),
      () => create_menu(ann, [goal]),
    )
    ask_about_doubt(edit worlds, bo, "/notes/{menu.text_at("id")}")
  })
}

test "nobody else can tell that a note that's renamed or deleted has a private paragraph"
    with scenarios {
  set_time_limit(120s)
  deletes = each(false, true)
  in_two_worlds(worlds => {
    (ann, bo, plan, reply) = team_around_doubt()
    menu = create(ann, "Menu")
    _ = worlds.secretly(owner: ann, outsiders: [bo, anonymous()], () => {
      _ = put_doubt(ann, menu, "This stays, so that Ann can tell the worlds apart.", true)
      put_doubt(ann, plan, doubt, true)
    })

    // These reach the private paragraph from the other side, through its link and its embed.
    _ = create(bo, "Quit")
    write(bo, reply, "quote", "Now ![[Plan#doubt]]")

    expect rename(ann, plan, "Roadmap") == 204
    ask_about_doubt(edit worlds, bo, plan)
    if deletes { expect ann.delete(plan).status() == 204 }
  })
}
