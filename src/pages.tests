// Paging, in each of the lists.
import server/scenarios { TestClient }
import ./team { create, sign_up, try_create, with_server, write, write_version }
import ./titles { Title }

test "a page has 1 to 200 items, and only /waiting refuses a cursor that it can't read"
    with scenarios {
  with_server(() => {
    ann = sign_up("ann")
    plan = create(ann, "Plan")
    write(ann, plan, "goal", "Ship.")
    lists: List<Text> = ["/notes", "/inbox", "/waiting", "{plan}/paragraphs/goal/versions"]
    for list in lists {
      for (limit, status) in [(0, 400), (1, 200), (200, 200), (201, 400)] {
        expect ann.get("{list}?limit={limit}").status() == status
      }

      expect ann.get("{list}?from=zed").status() == if list == "/waiting" { 400 } else { 200 }
    }
  })
}

test "notes are listed by title, a page at a time" with scenarios {
  with_server(() => {
    ann = sign_up("ann")
    for title in ["c", "B", "a"] { _ = create(ann, title) }
    first = ann.get("/notes?limit=2")
    expect first.text_at("notes.0.title") == "a" and first.text_at("notes.1.title") == "B"
    last = ann.get("/notes?from={first.text_at("next")}")
    expect last.int_at("notes.size") == 1 and last.json_at("next") == "null"
  })
}

// Reads a list one item at a time, and escapes each cursor as a client's URL library would.
fn read_in_pages(reader: TestClient, path: Str, list: Str) -> List<Text> {
  var items = List<Text>(), from = ""
  loop {
    page = reader.get("{path}?limit=1&from={from.percent_encode()}")
    if page.int_at("{list}.size") > 0 {
      item = page.json_at("{list}.0")
      expect not items.has(item)
      items.push(item)
    }

    if page.json_at("next") == "null" { return items }
    from = page.text_at("next")
    expect from.percent_encode() == from  // So a client that doesn't escape it is right too.
  }
}

test "paging through the waiting titles skips none, and ends" with scenarios {
  with_server(() => {
    ann = sign_up("ann")
    write(ann, create(ann, "Plan"), "a", "[[big plan]] [[big top]] [[zed]] [[éa]] [[éb]]")
    expect read_in_pages(ann, "/waiting", "waiting").size == 5
    for from in ["zed", "ff"] { expect ann.get("/waiting?from={from}").status() == 400 }
  })
}

test "whatever the titles, each list's pages add up to the whole list" (drawn: [Title; 4])
    with scenarios {
  set_time_limit(120s)
  with_server(() => {
    (ann, bo) = (sign_up("ann"), sign_up("bo"))
    write(bo, create(bo, "Reply"), "a", drawn.map(title => "[[{title}]]").join(" "))
    for title in drawn[..2] { _ = try_create(ann, title) }
    for (path, list) in [("/notes", "notes"), ("/waiting", "waiting"), ("/inbox", "notices")] {
      whole = ann.get(path)
      items = List.filled_by(whole.int_at("{list}.size"), i => whole.json_at("{list}.{i}"))
      expect read_in_pages(ann, path, list) == items
    }
  })
}

test "paging goes on after its last version is erased, and another is made" with scenarios {
  with_server(() => {
    ann = sign_up("ann")
    plan = create(ann, "Plan")
    ids = ["One.", "Two."].map(text => write_version(ann, plan, "goal", text))
    versions = "{plan}/paragraphs/goal/versions"
    next = ann.get("{versions}?limit=1").text_at("next")
    write(ann, plan, "goal", "Three.")
    expect ann.delete("{versions}/{ids[1]}").status() == 204
    expect ann.get("{versions}?from={next}").text_at("versions.0.source") == "One."
  })
}
