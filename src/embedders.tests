import ./desk {
  as_member, changes_for, create, delete_paragraph, private, quote, read, rename, shared, write,
}
import ./notebook

// Cy embeds Bo, who embeds Ann.
fn chain() -> State {
  var state = State {}
  create(edit state, "ann", "A", [shared("p", "one"), shared("other", "x")])
  create(edit state, "bo", "B", [shared("p", "![[A#p]] [[A#other]]")])
  create(edit state, "cy", "C", [shared("p", "![[B#p]]")])
  state
}

test "a change reaches everyone who embeds it at any depth, and replaces the one before" {
  var state = chain()
  rename(edit state, "ann", "A", "Z")
  for text in ["two", "three"] { write(edit state, "ann", "A", shared("p", text)) }
  expect changes_for(state, "bo") == ["Z#p edited in B#p: three"]
  expect changes_for(state, "cy") == ["Z#p edited in C#p: three"]
}

test "a rename, the same text again, or an edit to what's only linked, tells nobody" {
  var state = chain()
  rename(edit state, "ann", "A", "Z")
  write(edit state, "ann", "A", shared("p", "one"))
  write(edit state, "ann", "A", shared("other", "y"))
  expect changes_for(state, each("bo", "cy")).is_empty()
}

test "a paragraph that's made private looks deleted, and its later edits are silent" {
  var hidden = chain(), deleted = chain()
  for text in ["one", "secret"] { write(edit hidden, "ann", "A", private("p", text)) }
  delete_paragraph(edit deleted, "ann", "A", "p")
  expect changes_for(hidden, "cy") == ["A#p vanished in C#p: "]
  expect hidden.notices.all().to_list() == deleted.notices.all().to_list()

  write(edit hidden, "ann", "A", shared("p", "back"))
  expect changes_for(hidden, "cy") == ["A#p appeared in C#p: back"]
}

test "a change reaches the author of a private paragraph, and goes no further" {
  var state = chain()
  write(edit state, "bo", "B", private("p", "![[A#p]]"))
  write(edit state, "ann", "A", shared("p", "two"))
  expect changes_for(state, "bo") == ["A#p edited in B#p: two"]
  expect changes_for(state, "cy") == ["B#p vanished in C#p: "]
}

test "a change goes round a loop once, and isn't announced to whoever made it" {
  var state = chain()
  write(edit state, "ann", "A", shared("p", "![[C#p]]"))
  expect changes_for(state, "ann").is_empty()
  expect changes_for(state, "cy") == ["A#p edited in C#p: ![[C#p]]"]
}

test "a quote brings notices of its paragraph, and none of what that embeds" {
  var state = State {}
  create(edit state, "ann", "Log", [shared("x", "one")])
  create(edit state, "ann", "A", [shared("a", "See ![[Log#x]].")])
  first = quote(state, "A", "a")
  create(edit state, "bo", "B", [shared("p", first)])
  create(edit state, "cy", "C", [shared("p", "![[B#p]]")])
  expect read(state, "bo", "B") == "See ![[Log#x]]." and read(state, "cy", "C") == "See ![[Log#x]]."

  write(edit state, "ann", "Log", each(shared("x", "two"), private("x", "one")))
  expect changes_for(state, "bo").is_empty() and changes_for(state, "cy").is_empty()

  write(edit state, "ann", "A", shared("a", first))
  expect read(state, "ann", "A") == "See ![[Log#x]]."
  expect changes_for(state, "bo") == ["A#a edited in B#p: {first}"]
  expect changes_for(state, "cy") == ["A#a edited in C#p: {first}"]
}

test "a waiting embed is announced when it connects to a shared paragraph" {
  var state = chain()
  create(edit state, "di", "D", [shared("p", "![[New#p]] ![[New#hidden]] ![[Z#p]]")])
  create(edit state, "ann", "New", [shared("p", "hello"), private("hidden", "secret")])
  rename(edit state, "ann", "A", "Z")
  expect changes_for(state, "di") == ["New#p appeared in D#p: hello", "Z#p appeared in D#p: one"]
  expect changes_for(state, "bo").is_empty()
}

test "sharing a paragraph again replaces an unread edit, as only a rename spares one" {
  var state = chain()
  write(edit state, "ann", "A", shared("p", "two"))
  delete_paragraph(edit state, "bo", "B", "p")
  write(edit state, "ann", "A", private("p", "two"))
  write(edit state, "bo", "B", shared("p", "![[A#p]]"))
  write(edit state, "ann", "A", shared("p", "three"))
  expect changes_for(state, "bo") == ["A#p appeared in B#p: three"]
}

test "deleting a note tells those who embedded its shared paragraphs, and leaves nothing behind" {
  var state = chain()
  write(edit state, "ann", "A", private("hidden", "[[B]]"))
  create(edit state, "di", "D", [shared("p", "![[A#hidden]]")])
  rename(edit state, "ann", "A", "Z")
  notebook.remove_note(edit state, as_member("ann"), "A")
  expect changes_for(state, "cy") == ["Z#p vanished in C#p: "]
  expect changes_for(state, "di").is_empty()
  expect state.paragraphs.size() == 3 and state.titles.size() == 3 and state.notes.size() == 3
}

test "making and deleting a note over and over leaves a bounded number of notices" {
  set_time_limit(120s)
  var state = chain()
  write(edit state, "ann", "A", shared("p", "two"))

  // Cy embeds just one paragraph of Bo's, and Bo decides what that one embeds.
  drafts = List.filled_by(200, i => shared("p{i}", "x"))
  write(edit state, "bo", "B", shared("p", drafts.map(it => "![[X#{it.name}]]").join("")))
  for round in 0..105 {
    new = notebook.NewNote { title: "X", paragraphs: drafts }
    notebook.create_note(edit state, as_member("bo"), "x{round}", "bo", new)
    notebook.remove_note(edit state, as_member("bo"), "x{round}")
  }

  // She has Ann's notice, and those of Bo's last 100 rounds.
  notes = state.notices.all().under("cy").values().filter_map(notice => {
    if notice.event is :change(change) { copy change.target.note } else { none }
  })

  expect notes.size == 20_001
  expect notes[0] == "A" and notes[1] == "x5" and notes[20_000] == "x104"
}
