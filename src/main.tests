// Tests of the whole server, which find its routes by themselves.
import json
import server/access_test { Customer }
import server/request_search
import server/scenarios
import ./desk { shared }
import ./notebook { NewNote }
import ./team { create, log_in, rename, sign_up, try_prune, with_server, write, write_version }

fn set_up_customer(name: Str) -> Customer {
  (owner, spare) = (sign_up(name), log_in(name))
  new = NewNote { title: "{name} plan", paragraphs: [shared("end", "The end.")] }
  plan = "/notes/{owner.post("/notes", json.encode(new)).text_at("id")}"
  drafts = ["may ship", "will ship"].map(it => write_version(owner, plan, "goal", "{name} {it}."))
  _ = owner.delete("{plan}/paragraphs/goal/versions/{drafts[0]}")
  write(owner, plan, "goal", "{name} ships [[{name} later]].")
  _ = try_prune(owner, plan, "end")
  write(owner, plan, "doubt", "{name} doubts it.", is_private: true)
  _ = owner.put("{plan}/paragraphs/why", `{"text":"Why.","private":false,"before":"end"}`)
  _ = rename(owner, plan, "{name} roadmap")
  _ = owner.get("/lookup?title={name}+plan")
  friend = sign_up("{name}-friend")
  write(friend, create(friend, "{name} reply"), "quote", "{name}: ![[{name} plan#goal]]")
  _ = owner.post("/inbox/read", `{"through":1}`)
  Customer { people: [owner, friend], leavers: [(spare, spare.new_request("POST", "/logout", ""))] }
}

test "no route lets a guest in, or lets one member change another's data" with scenarios {
  set_time_limit(5m)

  // The team shares its notes, so these show one member another's.
  access_test.run(with_server, set_up_customer, [
    :shared("GET /notes"),
    :shared("GET /notes/:id"),
    :shared("GET /notes/:id/paragraphs/:name"),
    :shared("GET /notes/:id/paragraphs/:name/versions"),
    :shared("GET /lookup"),
    :shared("GET /waiting"),
  ])
}

test "no sequence of requests breaks a rule" (seed: request_search.Seed) with scenarios {
  request_search.run(with_server, seed, set_up_customer)
}
