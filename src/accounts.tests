// These tests run the real server on a simulated network, disk and clock.
import json
import server/rules
import server/saved_state
import server/scenarios {
  Reply, anonymous, fill_in_path, run_command, send_sigterm, served_routes, start,
}
import ./main
import ./team { create, sign_up, try_create, with_server, write }

test "if the team has a code, only those who know it can join" with scenarios {
  scenarios.run(main.main, settings: ["JOIN_CODE=open sesame"], () => {
    for (code, status) in [("", 400), (`,"code":"open"`, 403), (`,"code":"open sesame"`, 200)] {
      body = `{"name":"ann","password":"ann password"` + code + "}"
      expect anonymous().post("/join", body).status() == status
    }

    expect team.log_in("ann").get("/notes").status() == 200
  })
}

fn try_join(name: Str) -> Reply {
  anonymous()
    .post("/join", json.object().put("name", name).put("password", "a long password").finish())
}

test "nobody can join with a name that mixes a look-alike letter into a word" with scenarios {
  with_server(() => {
    expect try_join("ann").status() == 200
    for name in ["\u{430}nn", "\u{391}nn"] {
      refused = try_join(name)
      expect refused.status() == 400 and refused.text_at("error") == "bad_name"
    }

    for name in ["Анна", "Анна Smith", "José", "李明"] { expect try_join(name).status() == 200 }
  })
}

test "joining without a name gets bad_name" with scenarios {
  with_server(() => {
    expect anonymous().post("/join", `{"password":"a long password"}`).text_at("error")
      == "bad_name"
  })
}

// The ends of each range, their neighbors and a few others, each marked by hand.
table Letter    | text: Str   | is_a_to_z: Bool | is_greek_or_cyrillic: Bool {
  small_a       | "a"         | true            | false
  small_z       | "z"         | true            | false
  capital_a     | "A"         | true            | false
  capital_z     | "Z"         | true            | false
  first_greek   | "\u{370}"   | false           | true
  cyrillic_a    | "\u{430}"   | false           | true
  last_cyrillic | "\u{52f}"   | false           | true
  before_greek  | "李\u{36f}" | false           | false
  armenian      | "\u{531}"   | false           | false
  accented      | "é"         | false           | false
  digit         | "7"         | false           | false
  hyphen        | "-"         | false           | false
  underscore    | "_"         | false           | false
}

test "a name is refused exactly if one of its words mixes the alphabets" with scenarios {
  (lead, gap) = each(("", ""), ("Dr ", "-é"), ("", " "))
  with_server(() => {
    for first in Letter.all {
      for last in Letter.all {
        both = [first, last]
        is_mixed =
          gap != " " and both.any(it => it.is_a_to_z) and both.any(it => it.is_greek_or_cyrillic)
        name = "{lead}{first.text}{gap}{last.text} {Int(first)}.{Int(last)}"
        expect try_join(name).status() == if is_mixed { 400 } else { 200 }
      }
    }
  })
}

// An earlier release let this member join.
fn add_mixed_name() {
  with saved_state.Store = database.open() {
    hash = members.hash_password("\u{430}nn password", database)
    database.change(rules.no_caller(), (_, tx) => {
      _ = members.add_account(edit tx, "\u{430}nn", hash, database)
    })

    database.close()
  }
}

fn main_with_mixed_name() -> u8 {
  add_mixed_name() catch _ { return 1 }
  main.main()
}

test "a member who already has a mixed name still logs in" with scenarios {
  scenarios.run(main_with_mixed_name, () => {
    expect team.log_in("\u{430}nn").get("/notes").status() == 200
  })
}

fn try_log_in(name: Str, password: Str) -> Reply {
  anonymous().post("/login", json.object().put("name", name).put("password", password).finish())
}

test "a former member is shut out while they're listed, and their notes go on working"
    with scenarios {
  with_server(() => {
    (ann, bo) = (sign_up("ann"), sign_up("bo"))
    (plan, log) = (create(ann, "Plan"), create(bo, "Log"))
    write(bo, log, "a", "Shipped.")
    write(bo, log, "b", "I quit.", is_private: true)
    write(ann, plan, "quote", "![[Log#a]] ![[Log#b]]")

    start([`FORMER_MEMBERS=["Bo"]`])
    expect bo.get("/notes").status() == 401 and bo.get("/inbox").status() == 401
    expect try_create(bo, "Farewell").status() == 401
    refused = try_log_in("bo", "bo password")
    expect refused.status() == 401 and refused.text_at("error") == "bad_password"
    expect try_join("bo").status() == 409 and try_create(ann, "Log").status() == 409
    expect ann.get(plan).text_at("paragraphs.0.text") == "Shipped. ![[Log#b]] (unavailable)"
    expect ann.get(log).int_at("paragraphs.size") == 1
    write(ann, plan, "link", "See [[Log]].")

    start([each("FORMER_MEMBERS=", "FORMER_MEMBERS=[]")])
    expect team.log_in("bo").get("/inbox").text_at("notices.0.event.sentence") == "See [[Log]]."
  })
}

test "logging out ends one token for good, and the others work again once a member is off the list"
    with scenarios {
  scenarios.run(main.main, settings: ["JOIN_CODE="], () => {
    (first, second) = (sign_up("ann"), team.log_in("ann"))
    expect first.post("/logout", "").status() == 204
    expect first.get("/notes").status() == 401 and first.post("/logout", "").status() == 401
    expect second.get("/notes").status() == 200

    start([`FORMER_MEMBERS=["ann"]`])
    expect first.get("/notes").status() == 401 and second.get("/notes").status() == 401

    start(["FORMER_MEMBERS=[]"])
    expect first.get("/notes").status() == 401 and second.get("/notes").status() == 200
  })
}

test "the server doesn't start if the list is malformed, or names a stranger" with scenarios {
  with_server(() => {
    _ = sign_up("bo")
    send_sigterm()
    for (list, reason) in [
      (`["bob"]`, "no member is named bob"),
      (`["bo","bob"]`, "no member is named bob"),
      (`[""]`, "no member is named"),
      ("bo", "JSON list"),
      (`"bo"`, "JSON list"),
      (`["bo",1]`, "JSON list"),
      (`["bo"`, "JSON list"),
      ("null", "JSON list"),
    ] {
      ended = run_command("FORMER_MEMBERS='{list}'")
      expect ended.exit_code == 2
      expect ended.stderr.contains("FORMER_MEMBERS") and ended.stderr.contains(reason)
    }
  })
}

const public_routes: List<Text> = ["POST /join", "POST /login", "GET /healthz"]

// This finds the routes by itself, so it covers any that's added.
test "no token of a former member reads or changes anything, by any route" with scenarios {
  with_server(() => {
    (ann, bo, cy) = (sign_up("ann"), sign_up("bo"), sign_up("cy"))
    repeater = team.log_in("bo").with_header("idempotency-key", "log")
    id = try_create(repeater, "Log").text_at("id")
    write(bo, "/notes/{id}", "a", "Shipped.")
    before = ann.get("/notes/{id}").body

    start([`FORMER_MEMBERS=["bo","cy"]`])
    routes = served_routes().filter(((method, path)) => not public_routes.has("{method} {path}"))
    expect routes.size >= 13
    for (method, pattern) in routes {
      body = if method is "POST" | "PUT" { `{"title":"Log"}` } else { "" }
      for path in fill_in_path(pattern, [id, "a"]) {
        for former in [bo, repeater, cy] { expect former.call(method, path, body).status() == 401 }
      }
    }

    expect ann.get("/notes/{id}").body == before
  })
}

test "any spelling that logs a member in can list them, and none logs them in then" with scenarios {
  spellings = each(
    ["Bo", "bO", " bo "],
    ["Jos\u{e9}", "JOSE\u{301}", "jos\u{e9}\t"],
    ["Анна Smith", "анна smith", "АННА SMITH"],
    ["bo@example.com", "Bo@Example.com", " bo@example.com"],
  )
  with_server(() => {
    member = anonymous().with_login(try_join(spellings[0]))
    for name in spellings { expect try_log_in(name, "a long password").status() == 200 }
    for listed in spellings {
      start(["FORMER_MEMBERS=[{json.quote(listed)}]"])
      expect member.get("/notes").status() == 401
      for name in spellings {
        (right, wrong) = (try_log_in(name, "a long password"), try_log_in(name, "a wrong one"))
        expect right.status() == 401 and right.body == wrong.body
        expect undated_headers(right) == undated_headers(wrong)
      }
    }
  })
}

fn undated_headers(reply: Reply) -> List<Str> {
  reply.header_text.lines().filter(line => not line.starts_with("date:"))
}
