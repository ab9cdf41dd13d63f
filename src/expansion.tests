import ./desk { create, private, quote, read, rename, shared, viewer, write }

test "an embed shows its paragraph as it is now, with that one's own embeds" {
  var state = State {}
  create(edit state, "bo", "B", [shared("p", "Ann: ![[A#p]]")])
  expect read(state, "bo", "B") == "Ann: ![[A#p]] (waiting)"

  create(edit state, "ann", "A", [shared("p", "<![[A#q]] [[B]]>"), shared("q", "one")])
  expect read(state, "bo", "B") == "Ann: <one [[B]]>"

  rename(edit state, "ann", "A", "Z")
  write(edit state, "ann", "A", shared("q", "two"))
  expect read(state, "bo", "B") == "Ann: <two [[B]]>"
}

test "a private paragraph shows only to its author, however deep it is" {
  var state = State {}
  depth = each(0, 1, 1_500)
  for i in 0..depth {
    create(edit state, "bo", "N{i}", [shared("p", "![[N{i + 1}#p]]")])
  }

  create(edit state, "ann", "N{depth}", [private("p", "secret")])
  create(edit state, "ann", "Top", [shared("p", "![[N0#p]]")])
  expect read(state, "ann", "Top") == "secret"
  expect read(state, each("bo", "cy"), "Top") == "![[N{depth}#p]] (unavailable)"
}

test "a private paragraph hides what it embeds, and a loop that runs through it" {
  var state = State {}
  create(edit state, "ann", "A", [shared("p", "p ![[A#q]]"), private("q", "q ![[A#p]]")])
  expect read(state, "bo", "A") == "p ![[A#q]] (unavailable)"
}

test "a loop is cut at the first repeat, by whichever title, and marked" {
  var state = State {}
  create(edit state, "ann", "A", [shared("p", "a ![[B#p]]"), shared("self", "s ![[A#self]]")])
  rename(edit state, "ann", "A", "Z")
  create(edit state, "bo", "B", [shared("p", "b ![[Z#p]]"), shared("out", "o ![[A#p]]")])
  expect read(state, "cy", "A") == "a b ![[Z#p]] (looped)|s ![[A#self]] (looped)"
  expect read(state, "cy", "B") == "b a ![[B#p]] (looped)|o a b ![[Z#p]] (looped)"
}

test "a paragraph that's embedded twice side by side isn't a loop" {
  var state = State {}
  create(edit state, "ann", "A", [shared("p", "![[A#q]]![[A#q]][[A#p]]"), shared("q", "x")])
  expect read(state, "bo", "A") == "xx[[A#p]]|x"
}

test "embeds that double at each level stop when the reply is full" {
  var state = State {}, room: Size = room_per_reply
  levels = List.filled_by(60, i => shared("p{i}", "![[A#p{i + 1}]]".repeat(2)))
  create(edit state, "ann", "A", levels + [shared("p60", "x")])
  top = Address { note: "A", paragraph: "p0" }
  parts = expand(state, viewer("bo"), top, edit room) else panic("it's shared")
  expect parts.size < 4_000 and plain_text(parts).starts_with("xxxx")
  expect plain_text(parts).ends_with("![[A#p1]] (too_long)")
}

test "a private paragraph takes no room in someone else's reply" {
  var state = State {}, room: Size = 1
  create(edit state, "ann", "A", [
    shared("p", "![[A#hidden]] ![[A#q]] ![[A#q]]"),
    shared("q", "x"),
    private("hidden", "secret"),
  ])
  parts = expand(state, viewer("bo"), Address { note: "A", paragraph: "p" }, edit room)
  expect plain_text(parts else []) == "![[A#hidden]] (unavailable) x ![[A#q]] (too_long)"
}

test "a quote takes room for its words, and one that shows none takes none" {
  var state = State {}, room: Size = 9
  create(edit state, "ann", "A", [shared("q", "[[A]]"), shared("hidden", "secret")])
  (kept, erased) = (quote(state, "A", "q"), quote(state, "A", "hidden"))
  write(edit state, "ann", "A", private("hidden", "secret"))
  write(edit state, "ann", "A", shared("p", "{erased} {kept} {kept}"))
  reader = viewer(each("ann", "bo"))
  parts = expand(state, reader, Address { note: "A", paragraph: "p" }, edit room) else []
  expect plain_text(parts) == "{erased} (unavailable) [[A]] {kept} (too_long)"
  expect parts.last() is some(:embed(Resolved { version: some(_), outdated: none, .. }))
}
