// These tests run the real server on a simulated network, disk and clock.
import tasks
import server/access_test { Customer }
import server/request_search
import server/scenarios { anonymous }
import ./team { create, log_in, rename, sign_up, try_create }

fn with_server(scenario: fn()) { scenarios.run(main, scenario) }

test "a member creates a note, and a guest can't" with scenarios {
  with_server(() => {
    ann = sign_up("ann")
    created = ann.post("/notes", `{"title":"Plan"}`)
    expect created.status() == 201 and created.text_at("author") == "ann"
    expect ann.post("/notes", `{"title":"Plan #2"}`).status() == 400
    expect anonymous().post("/notes", `{"title":"Menu"}`).status() == 401
  })
}

test "a note is found by each title that it has had, and no other note can take one"
    with scenarios {
  with_server(() => {
    (ann, bo) = (sign_up("ann"), sign_up("bo"))
    (plan, menu) = (create(ann, "Big Plan"), create(bo, "Menu"))
    expect rename(ann, plan, "Roadmap") == 204
    for title in ["big++PLAN", "roadmap"] {
      expect bo.get("/lookup?title={title}").body == bo.get(plan).body
    }

    expect bo.get(plan).json_at("old_titles") == `["Big Plan"]`
    expect bo.get("/lookup?title=Plan").status() == 404
    expect try_create(bo, "big plan").text_at("error") == "title_taken"
    expect rename(bo, menu, "Big Plan") == 409 and bo.get(menu).text_at("title") == "Menu"
    expect rename(bo, plan, "Mine") == 403 and rename(bo, "/notes/nothing", "Mine") == 404

    expect rename(ann, plan, "BIG PLAN") == 204
    expect bo.get(plan).text_at("title") == "BIG PLAN"
    expect bo.get(plan).json_at("old_titles") == `["Roadmap"]`
  })
}

test "notes are listed by title, a page at a time" with scenarios {
  with_server(() => {
    ann = sign_up("ann")
    for title in ["c", "B", "a"] { _ = create(ann, title) }
    first = ann.get("/notes?limit=2")
    expect first.text_at("notes.0.title") == "a" and first.text_at("notes.1.title") == "B"
    last = ann.get("/notes?from={first.text_at("next")}")
    expect last.int_at("notes.size") == 1 and last.json_at("next") == "null"
  })
}

test "when two members want the same title at once, one gets it" with scenarios {
  with_server(() => {
    members = [sign_up("ann"), sign_up("bo")]
    statuses =
      simulate(only: [], () => tasks.map_index(2, i => try_create(members[i], "Plan").status()))
    expect statuses.has(201) and statuses.has(409)
  })
}

// The tests that use this find each route by themselves.
fn set_up_customer(name: Str) -> Customer {
  (owner, spare) = (sign_up(name), log_in(name))
  _ = rename(owner, create(owner, "{name} plan"), "{name} roadmap")
  _ = owner.get("/lookup?title={name}+plan")
  Customer { people: [owner], leavers: [(spare, spare.new_request("POST", "/logout", ""))] }
}

test "no route lets a guest in, or lets one member change another's data" with scenarios {
  set_time_limit(5m)

  // The team shares its notes, so these show one member another's.
  access_test.run(with_server, set_up_customer, [
    :shared("GET /notes"),
    :shared("GET /notes/:id"),
    :shared("GET /lookup"),
  ])
}

test "no sequence of requests breaks a rule" (seed: request_search.Seed) with scenarios {
  request_search.run(with_server, seed, set_up_customer)
}
