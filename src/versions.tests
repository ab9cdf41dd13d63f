import ./desk { as_member, create, inbox_of, private, quote, shared, write }
import ./notebook

// Does what the job would.
pub fn sweep_all(edit state: State) {
  while state.sweeps.all().limit(1).keys() is [key] { sweep(edit state, key) }
}

fn earlier_texts(state: State, note: Str, paragraph: Str) -> List<Text> {
  keys = state.earlier_versions.all().under(Address { note, paragraph }).keys()
  keys.filter_map(((address, id)) => state.version(address, id)?.text)
}

// The clock stands still here, so the order can't come from the time.
test "past a member's quota, the version that was replaced longest ago is erased" {
  set_time_limit(120s)
  var state = State {}
  create(edit state, "bo", "B", [shared("p", "old")])
  write(edit state, "bo", "B", shared("p", "![[A#p]] ![[A#q]]"))

  // `p` has the older version, but `q`'s is replaced first.
  create(edit state, "ann", "A", [shared("p", "old p"), shared("q", "old q")])
  for name in ["q", "p"] { write(edit state, "ann", "A", shared(name, "new")) }
  told = inbox_of(state, "bo")
  create(edit state, "ann", "Busy")
  for i in 0..19_999 { write(edit state, "ann", "Busy", shared("p", "{i}")) }
  expect earlier_texts(state, "A", "q") == ["old q"]

  write(edit state, "ann", "Busy", shared("p", "19999"))
  expect earlier_texts(state, "A", "q").is_empty() and earlier_texts(state, "A", "p") == ["old p"]

  for text in ["20000", "20001"] { write(edit state, "ann", "Busy", shared("p", text)) }
  kept = earlier_texts(state, "Busy", "p")
  expect kept.size == 20_000 and kept[0] == "1" and earlier_texts(state, "A", "p").is_empty()
  expect earlier_texts(state, "B", "p") == ["old"] and inbox_of(state, "bo") == told

  notebook.remove_note(edit state, as_member("ann"), "Busy")
  sweep_all(edit state)
  expect state.earlier_versions.size() == 1
}

test "erased versions that haven't been swept yet take none of the quota" {
  set_time_limit(120s)
  var state = State {}
  create(edit state, "ann", "A", [shared("p", "old")])
  write(edit state, "ann", "A", shared("p", "new"))
  for i in 0..=2 * rows_per_sweep { write(edit state, "ann", "A", shared("q", "erased {i}")) }
  write(edit state, "ann", "A", private("q", "x"))
  for i in 0..20_000 { write(edit state, "ann", "A", shared("q", "{i}")) }
  expect earlier_texts(state, "A", "p") == ["old"] and earlier_texts(state, "A", "q").size == 19_999

  write(edit state, "ann", "A", shared("q", "one more"))
  expect earlier_texts(state, "A", "p").is_empty() and state.earlier_versions.size() == 20_000
}

fn prune_as_ann(edit state: State, paragraph: Str) -> Pruned {
  notebook.prune_versions(edit state, as_member("ann"), Address { note: "A", paragraph })
}

test "pruning frees the quota, and a spared version is still the first to go past it" {
  set_time_limit(120s)
  var state = State {}
  create(edit state, "ann", "A", [shared("p", "oldest")])
  create(edit state, "bo", "B", [shared("p", quote(state, "A", "p"))])
  for i in 0..20_000 { write(edit state, "ann", "A", shared("p", "{i}")) }
  expect prune_as_ann(edit state, "p") == Pruned { erased: 19_999, kept: 1 }

  write(edit state, "ann", "A", shared("p", "one more"))
  expect earlier_texts(state, "A", "p") == ["oldest", "19999"]
  for i in 0..19_999 { write(edit state, "ann", "A", shared("q", "{i}")) }
  expect desk.read(state, "bo", "B") == "oldest"

  write(edit state, "ann", "A", shared("q", "too many"))
  expect earlier_texts(state, "A", "p") == ["19999"]
}

test "pruning doesn't count erased versions that haven't been swept yet" {
  var state = State {}
  create(edit state, "ann", "A", [shared("p", "removed at once")])
  for text in ["so is this", "quoted"] { write(edit state, "ann", "A", shared("p", text)) }
  create(edit state, "bo", "B", [shared("p", quote(state, "A", "p"))])
  for text in ["unquoted", "last"] { write(edit state, "ann", "A", shared("p", text)) }
  write(edit state, "ann", "A", private("p", "x"))
  expect prune_as_ann(edit state, "p") == Pruned { erased: 0, kept: 0 }

  for text in ["again", "current"] { write(edit state, "ann", "A", shared("p", text)) }
  expect prune_as_ann(edit state, "p") == Pruned { erased: 1, kept: 0 }
}
