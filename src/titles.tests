import tasks
import server/scenarios
import ./team { create, rename, sign_up, try_create, with_server, write }

// Each row has ways to type one thing, with a / between them. No two rows match.
table Glyph           | spellings: Str {
  letter              | "x/X"
  accented            | "\u{e9}/e\u{301}/E\u{200b}\u{301}"
  apostrophe          | "'/‘/’"
  quote               | "\"/“/”"
  two_words           | "a b/a\u{a0} b/a \u{200b} b/a\u{ad} \u{feff}b"
  one_word            | "ab/a\u{ad}b/a\u{200b}b/a\u{2060}b/a\u{feff}b"
  hyphen              | "-"
  en_dash             | "–"
  modifier_apostrophe | "\u{2bc}"
  low_quote           | "„"
  cyrillic            | "\u{445}"
  joiner              | "\u{200d}"
}

const paddings: List<Text> = ["", " ", "\u{ad}", "\u{200b} ", " \u{2060}", "\u{feff} \u{feff}"]

// A glyph, and a number that picks its spelling.
type Typed = (Glyph, u8)

fn spelled(typed: [Typed]) -> Text {
  typed
    .map(((glyph, pick)) => {
      spellings = glyph.spellings.split('/').list()
      copy spellings[Int(pick) % spellings.size]
    })
    .join("")
}

test "however a title is typed, it has the same key" (typed: List<Typed>) {
  plain = spelled(typed.map(((glyph, _)) => (glyph, u8(0))))
  for padding in paddings {
    expect key("{padding}{spelled(typed)}{padding}") == key(plain)
  }
}

test "other look-alikes stay different" (before: List<Typed>, pick: u8, after: List<Typed>) {
  keys = Glyph.all.map(glyph => key(spelled(before + [(glyph, pick)] + after)))
  expect Set.of(keys).size == Glyph.all.size
}

test "no other character is ignored, or counts as a quotation mark" {
  var ignored = "", single = "", double = ""
  for code in 0..0x20000 {
    c = Char.of(u32(code)) else continue
    match key("<{c}>") {
      "<>" => ignored.push_char(c)
      "<'>" => single.push_char(c)
      "<\">" => double.push_char(c)
      else => {}
    }
  }

  expect ignored == "\u{ad}\u{200b}\u{2060}\u{feff}" and single == "'‘’" and double == "\"“”"
}

test "a note is found by each title that it has had, and no other note can take one"
    with scenarios {
  with_server(() => {
    (ann, bo) = (sign_up("ann"), sign_up("bo"))
    (plan, menu) = (create(ann, "Big Plan"), create(bo, "Menu"))
    expect rename(ann, plan, "Roadmap") == 204
    for title in ["big++PLAN", "roadmap"] {
      expect bo.get("/lookup?title={title}").body == bo.get(plan).body
    }

    expect bo.get(plan).json_at("old_titles") == `["Big Plan"]`
    expect bo.get("/lookup?title=Plan").status() == 404
    expect try_create(bo, "big plan").text_at("error") == "title_taken"
    expect rename(bo, menu, "Big Plan") == 409 and bo.get(menu).text_at("title") == "Menu"
    expect rename(bo, plan, "Mine") == 403 and rename(bo, "/notes/nothing", "Mine") == 404

    expect rename(ann, plan, "BIG PLAN") == 204
    expect bo.get(plan).text_at("title") == "BIG PLAN"
    expect bo.get(plan).json_at("old_titles") == `["Roadmap"]`
  })
}

test "a link connects whichever apostrophe it was typed with" with scenarios {
  with_server(() => {
    (ann, bo) = (sign_up("ann"), sign_up("bo"))
    (_, reply) = (create(ann, "Ann's budget"), create(bo, "Reply"))
    write(bo, reply, "a", "See [[Ann’s budget]].")
    expect bo.get(reply).text_at("paragraphs.0.parts.1.status") == "connected"
    expect ann.get("/inbox").int_at("notices.size") == 1
    expect ann.get("/inbox").text_at("notices.0.event.sentence") == "See [[Ann’s budget]]."
    for title in ["Ann's budget", "Ann’s budget"] {
      expect bo.get("/lookup?title={title.percent_encode()}").text_at("title") == "Ann's budget"
    }

    taken = try_create(bo, "Ann’s budget")
    expect taken.status() == 409 and taken.text_at("error") == "title_taken"
  })
}

test "an invisible character doesn't make another title, or a title by itself" with scenarios {
  with_server(() => {
    ann = sign_up("ann")
    plan = create(ann, "Plan")
    expect try_create(ann, "Pl\u{ad}an").status() == 409
    write(ann, plan, "a", "[[Plan\u{200b}]]")
    expect ann.get(plan).text_at("paragraphs.0.parts.0.status") == "connected"
    for blank in ["\u{200b} ", "\u{ad}", "\u{2060}\u{a0}\u{feff}"] {
      refused = try_create(ann, blank)
      expect refused.status() == 400 and refused.text_at("field") == "title"
      expect rename(ann, plan, blank) == 400
    }

    for title in ["Q3 - goals", "Q3 – goals"] { expect try_create(ann, title).status() == 201 }
  })
}

test "when two members want the same title at once, one gets it" with scenarios {
  with_server(() => {
    members = [sign_up("ann"), sign_up("bo")]
    statuses =
      simulate(only: [], () => tasks.map_index(2, i => try_create(members[i], "Plan").status()))
    expect statuses.has(201) and statuses.has(409)
  })
}
