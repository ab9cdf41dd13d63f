// These tests break each rule in `State.rules` on purpose. The routes never do, so nothing else
// would notice if a rule were weakened or removed.

fn note_by(author: Str, title: Title) -> Note { Note { author, author_name: author, title } }

fn mark_title_upgrade(edit state: State) { state.upgrades.insert(title_upgrade, Moment.epoch()) }

const intro = Address { note: "n1", paragraph: "intro" }

fn add_earlier(edit state: State, id: VersionId) {
  paragraph = Paragraph("ann", false, "Hi.")
  earlier = Earlier { at: Moment.epoch(), paragraph, replaced_by: id + 1 }
  state.earlier_versions.insert((intro, id), earlier)
}

// Returns whether the rules let `user_id` make this edit, starting from a State in which Ann has
// one note with two versions of a paragraph, and has read two of her three notices.
fn is_allowed(user_id: Str, has_title_upgrade: Bool = true, make_edit: fn(edit State)) -> Bool {
  var before = State {}
  if has_title_upgrade { mark_title_upgrade(edit before) }
  before.notes.insert("n1", note_by("ann", "Plan"))
  before.titles.insert("plan", Naming { note: "n1", author: "ann", title: "Plan" })
  before.inboxes.put("ann", Inbox { latest: 3, read_through: 2 })
  before.current_versions.put(intro, Current { id: 2, at: Moment.epoch(), first_id: 1 })
  add_earlier(edit before, 1)
  var after = copy before, tx = saved_state.fake_tx(user_id, Moment.epoch())
  make_edit(edit after)
  saved_state.run_rules(before, after, edit tx)
  tx.broken_rule is none
}

test "only its author changes a note" {
  expect is_allowed("ann", state => state.notes.put("n1", note_by("ann", "PLAN")))
  expect not is_allowed("bo", state => state.notes.put("n1", note_by("ann", "PLAN")))
  expect not is_allowed(each("ann", "bo"), state => state.notes.put("n1", note_by("bo", "Plan")))
}

test "a title leads to its note for as long as the note exists" {
  expect is_allowed("ann", state => state.titles.put("aim", Naming {
    note: "n1",
    author: "ann",
    title: "Aim",
  }))

  expect not is_allowed("ann", state => state.titles.remove("plan"))
  expect not is_allowed("bo", state => {
    state.titles.put("plan", Naming { note: "n2", author: "bo", title: "Plan" })
  })
}

test "the data is upgraded only once, and a title leads to the same note afterwards" {
  expect is_allowed("", has_title_upgrade: false, state => mark_title_upgrade(edit state))
  expect not is_allowed("", state => state.upgrades.remove(title_upgrade))
  naming = each(none, some(Naming { note: "n2", author: "bo", title: "Plan" }))
  expect not is_allowed("", has_title_upgrade: false, state => {
    mark_title_upgrade(edit state)
    state.titles.remove("plan")
    if naming is some(other) { state.titles.put("plan", other) }
  })
}

test "only a note's author changes its paragraphs" {
  goal = Address { note: "n1", paragraph: "goal" }
  (by_ann, by_bo) = (Paragraph("ann", false, "Ship."), Paragraph("bo", false, "Ship."))
  expect is_allowed("ann", state => state.paragraphs.put(goal, by_ann))
  expect not is_allowed("bo", state => state.paragraphs.put(goal, by_ann))
  expect not is_allowed(each("ann", "bo"), state => state.paragraphs.put(goal, by_bo))
}

test "only its author gives a note a title" {
  naming = Naming { note: "n1", author: each("ann", "bo"), title: "Aim" }
  expect not is_allowed("bo", state => state.titles.put("aim", naming))
}

fn may_set_inbox(user_id: Str, latest: Int, read_through: Int) -> Bool {
  is_allowed(user_id, state => state.inboxes.put("ann", Inbox { latest, read_through }))
}

test "an inbox's numbers only go up, and only its owner reads it" {
  expect may_set_inbox("bo", 4, 2) and may_set_inbox("ann", 3, 3)
  expect not may_set_inbox("bo", 3, 3)
  expect not may_set_inbox("ann", 3, each(1, 4))
  expect not may_set_inbox("ann", 2, 2)
  expect not is_allowed("ann", state => state.inboxes.remove("ann"))
}

fn add_changes(edit state: State, author_name: Str, count: Int) {
  for _ in 0..count {
    target = Address { note: "n{state.notices.size()}", paragraph: "p" }
    change = notices.Change { target, title: "Plan", author_name, how: :vanished, via: target }
    state.deliver("ann", Notice { at: Moment.epoch(), event: :change(change) })
  }
}

test "an author's changes take a bounded part of each inbox" {
  set_time_limit(120s)
  expect not is_allowed("bo", state => add_changes(edit state, "bo", 20_001))
  expect is_allowed("bo", state => {
    add_changes(edit state, "bo", 20_000)
    add_changes(edit state, "cy", 1)
  })
}

test "only its author replaces or erases a version" {
  user = each("ann", "bo", "")
  later = Current { id: 3, at: Moment.epoch(), first_id: 1 }
  expect is_allowed(user, state => state.earlier_versions.remove((intro, 1))) == (user == "ann")
  expect is_allowed(user, state => state.current_versions.remove(intro)) == (user == "ann")
  expect is_allowed(user, state => state.current_versions.put(intro, later)) == (user == "ann")
}

test "a member keeps a bounded number of versions" {
  set_time_limit(120s)
  (count, fits) = each((20_000, true), (20_001, false))
  expect fits == is_allowed("ann", state => {
    for id in 2..=count { add_earlier(edit state, u64(id)) }
  })
}
