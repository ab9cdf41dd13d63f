import server/members
import server/saved_state
import server/scenarios { anonymous, becomes_true, power_loss, run_command, start, wait }
import ./desk { inbox_of, private, read, shared, viewer }
import ./main
import ./markup
import ./notebook { Draft }
import ./notices { Change, Inbox, Mention, Notice }
import ./pages
import ./paragraphs { Paragraph }
import ./state { Note }
import ./team { log_in, sources_of, version_of, write }
import ./waiting

test "titles that matched still match" (title: Text) {
  expect titles.key(old_key(title)) == titles.key(title)
}

test "titles that matched still match, with any character beside an invisible one" {
  set_time_limit(120s)
  for code in 0..0x20000 {
    c = Char.of(u32(code)) else continue
    for title in ["{c}\u{200b}\u{301}", "A\u{345}\u{ad}{c}"] {
      expect titles.key(old_key(title)) == titles.key(title)
    }

    // Only those eight characters give a title another key.
    is_listed = c is '‘' | '’' | '“' | '”' | '\u{ad}' | '\u{200b}' | '\u{2060}' | '\u{feff}'
    expect (titles.key("A{c}\u{301}") != old_key("A{c}\u{301}")) == is_listed
  }
}

// Saves a note as an earlier release did, if no link was waiting for it. Its id is its first
// title. slow/upgrade.py runs that release itself.
fn old_create(edit state: State, author: Str, names: [Text], drafts: [Draft] = []) {
  (id, title) = (names[0], names[names.size - 1])
  order: List<Text> = drafts.map(it => it.name)
  state.notes.insert(id, Note { author, author_name: author, title, order })
  for name in names {
    state.titles.insert(old_key(name), Naming { note: id, author, title: name })
  }

  for draft in drafts {
    source = Address { note: id, paragraph: draft.name }
    state.paragraphs.insert(source, Paragraph(author, draft.private, draft.text))
    for it in markup.references(draft.text) {
      naming = state.titles.get(old_key(it.title)) else continue
      if draft.private or naming.author == author or it.version is not none { continue }

      mention = Mention { source, kind: it.kind, note: naming.note, paragraph: it.paragraph }
      state.deliver(naming.author, Notice { at: Moment.epoch(), event: :mention(mention) })
    }
  }
}

test "only the embeds that were waiting are announced, at any depth" {
  var state = State {}
  old_create(
    edit state,
    "ann",
    ["A’s"],
    [shared("q", "two"), shared("p", "one"), private("x", "secret")],
  )
  old_create(edit state, "bo", ["B"], [shared("p", "![[A's#p]] ![[A's#q]] ![[A's#x]]")])
  old_create(edit state, "cy", ["C"], [private("p", "![[B#p]]")])
  old_create(edit state, "di", ["D"], [shared("p", "![[A’s#p]]")])
  apply(edit state, Moment.epoch())

  expect read(state, "di", "D") == "one" and inbox_of(state, "di").is_empty()
  expect read(state, "cy", "C") == "one two ![[A's#x]] (unavailable)"
  expect inbox_of(state, "bo") == ["1 A’s#q appeared in B#p: two", "2 A’s#p appeared in B#p: one"]
  expect inbox_of(state, "cy") == ["1 A’s#q appeared in C#p: two", "2 A’s#p appeared in C#p: one"]
  expect inbox_of(state, "ann").map(it => copy it[..5]) == ["1 D#p", "2 B#p", "3 B#p", "4 B#p"]
}

fn bos_notices(cys_paragraphs: [Draft]) -> List<Text> {
  var state = State {}
  for title in ["X's", "Y's"] { old_create(edit state, "ann", [title], [shared("p", "x")]) }
  old_create(edit state, "cy", ["A"], cys_paragraphs)
  old_create(edit state, "bo", ["B"], [shared("p", "![[X’s#p]] ![[Y’s#p]]")])
  apply(edit state, Moment.epoch())
  inbox_of(state, "bo")
}

test "the order of the upgrade's notices doesn't give away a private embed" {
  expect bos_notices([private("p", each("![[X’s#p]]", "![[Y’s#p]]"))]) == bos_notices([])
}

test "two titles of one note may match, and a link by both isn't announced again" {
  var state = State {}
  old_create(edit state, "ann", ["A’s", "A‘s"])
  old_create(edit state, "bo", ["B"], [shared("p", "[[A’s]] [[A's]]"), shared("q", "[[A‘s]]")])
  apply(edit state, Moment.epoch())
  expect inbox_of(state, "ann")
    == ["1 B#p linked A‘s: [[A’s]] [[A's]]", "2 B#q linked A‘s: [[A‘s]]"]
  expect views.note(state, viewer("bo"), "A’s").old_titles.is_empty()
}

test "a saved note with a blank title keeps its links, which wait once it's deleted" {
  var state = State {}
  old_create(edit state, "ann", ["\u{200b}"], [shared("p", "one")])
  old_create(edit state, "bo", ["B"], [shared("p", "![[\u{200b}#p]]")])
  apply(edit state, Moment.epoch())
  desk.rename(edit state, "ann", "\u{200b}", "A")
  expect read(state, "bo", "B") == "one" and inbox_of(state, "bo").is_empty()
  expect inbox_of(state, "ann") == ["1 B#p embedded A#p: ![[\u{200b}#p]]"]

  notebook.remove_note(edit state, desk.as_member("ann"), "\u{200b}")
  expect waiting.view(state, viewer("bo"), pages.Wanted {}).waiting.map(it => it.title)
    == ["\u{200b}"]
}

// Bo links to two of Ann's notes, and she has read the notice of the one link that's connected.
fn save_data_with_old_titles(bos_titles: [Text]) {
  store = database.open()
  operator = store.operator()
  with saved_state.Store = take store {
    (ann, bo) = (add_member("ann"), add_member("bo"))
    database.change(rules.no_caller(), (state, tx) => {
      tx.act_for(operator, ann)
      for title in ["Plan", "Ann's budget"] { old_create(edit state, ann, [title]) }
    })

    database.change(rules.no_caller(), (state, tx) => {
      tx.act_for(operator, bo)
      old_create(edit state, bo, bos_titles, [shared("a", "See [[Plan]]. And [[Ann’s budget]].")])
    })

    database.change(rules.no_caller(), (state, tx) => {
      tx.act_for(operator, ann)
      state.inboxes.put(ann, Inbox { latest: 1, read_through: 1 })
    })

    database.close()
  }
}

// Ann has edited a paragraph that Bo and Cy embed, and only Bo has read his notice. Cy also has
// text that looks like a quote.
fn save_data_without_versions() {
  store = database.open()
  operator = store.operator()
  with saved_state.Store = take store {
    database.change(rules.no_caller(), (state, tx) => state.upgrades.insert(title_upgrade, tx.now))
    ann = add_member("ann")
    database.change(rules.no_caller(), (state, tx) => {
      tx.act_for(operator, ann)
      old_create(edit state, ann, ["Plan"], [shared("goal", "June.")])
    })

    for (name, text, read_through) in [
      ("bo", "Hi.", 1),
      ("cy", "![[Plan#goal@0123456789abcdef]]", 0),
    ] {
      member = add_member(name)
      database.change(rules.no_caller(), (state, tx) => {
        tx.act_for(operator, member)
        old_create(edit state, member, [name], [shared("a", "![[Plan#goal]]"), shared("b", text)])
        target = Address { note: "Plan", paragraph: "goal" }
        via = Address { note: name, paragraph: "a" }
        change = Change { target, title: "Plan", author_name: "ann", how: :edited, via }
        state.deliver(member, Notice { at: tx.now, event: :change(change) })
        state.inboxes.put(member, Inbox { latest: 1, read_through })
      })
    }

    database.close()
  }
}

fn add_member(name: Str) -> Text {
  hash = members.hash_password("{name} password", database)
  database.change(
    rules.no_caller(),
    (_, tx) => copy members.add_account(edit tx, name, hash, database).id,
  )
}

// This is the server, with two commands that save an earlier release's data. The arguments of
// `save-with-old-titles` are the titles of Bo's note.
fn main_with_old_data() -> u8 {
  args: List<Text> = Env.args().map(it => "{it}")
  {
    match args {
      ["save-with-old-titles", ..] => save_data_with_old_titles(args[1..])
      ["save-without-versions"] => save_data_without_versions()
      else => return main.main()
    }
  } catch _ {
    return 1
  }

  0
}

test "whatever fails, the upgrade announces a link that was waiting once, and no other"
    with scenarios {
  set_time_limit(120s)
  scenarios.run(main_with_old_data, autostart: false, () => {
    expect run_command("save-with-old-titles Reply").exit_code == 0
    simulate(() => start([]))
    for _ in 0..2 {
      expect becomes_true(1m, () => anonymous().get("/healthz").end is :status(200))
      seen = log_in("ann").get("/inbox")
      expect seen.int_at("notices.size") == 2 and seen.int_at("unread") == 1
      expect seen.int_at("notices.0.number") == 2 and seen.json_at("notices.0.read") == "false"
      expect seen.text_at("notices.0.event.sentence") == "And [[Ann’s budget]]."
      expect seen.int_at("notices.1.number") == 1 and seen.json_at("notices.1.read") == "true"
      power_loss()
      start([])
    }
  })
}

test "the server doesn't start if two notes' titles now match, even an old one" with scenarios {
  scenarios.run(main_with_old_data, autostart: false, () => {
    bos_titles = each("'Ann’s budget'", "'Ann’s budget' Reply")
    expect run_command("save-with-old-titles {bos_titles}").exit_code == 0
    for _ in 0..2 {
      ended = run_command("")
      expect ended.exit_code == 1
      expect ended.stderr.contains("Ann's budget") and ended.stderr.contains("Ann’s budget")
    }
  })
}

test "whatever fails, saved text gets one version, and a saved quote one notice" with scenarios {
  set_time_limit(120s)
  scenarios.run(main_with_old_data, autostart: false, () => {
    expect run_command("save-without-versions").exit_code == 0
    simulate(() => start([]))
    expect becomes_true(1m, () => anonymous().get("/healthz").end is :status(200))
    (ann, bo, cy, plan) = (log_in("ann"), log_in("bo"), log_in("cy"), "/notes/Plan")
    first = version_of(bo, plan, "goal")

    power_loss()
    start([])
    expect version_of(bo, plan, "goal") == first and sources_of(bo, plan, "goal") == ["June."]
    told = ann.get("/inbox")
    expect told.int_at("notices.size") == 3 and told.int_at("notices.0.number") == 3
    expect told.text_at("notices.0.event.from.paragraph") == "b"
    seen = bo.get("/inbox")
    expect seen.int_at("notices.0.number") == 1 and seen.json_at("notices.0.read") == "true"
    expect not seen.body.contains(`"was"`)

    write(ann, plan, "goal", "July.")
    expect bo.get("/inbox").text_at("notices.0.event.was") == "June."
    expect cy.get("/inbox").int_at("notices.0.number") == 2
    expect not cy.get("/inbox").body.contains(`"was"`)
  })
}
