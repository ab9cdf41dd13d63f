// Takes random steps in the notebook and in a plain model, and compares what every member sees.
import sim
import ./desk { viewer }
import ./history { VersionView }
import ./inbox { InboxView, NoticeView }
import ./model { About, Body, Member, Model, Piece, Slot, Spot, Word }
import ./pages
import ./state { title_upgrade }
import ./upgrade
import ./version_ids
import ./views
import ./waiting { Waiting }

// A step on an existing note finds it by one of its titles, and is taken by its author.
type Step =
  | create(Member, Word, Body, Body)
  | rename(Word, Word)
  | write(Word, Slot, Body)
  | remove_paragraph(Word, Slot)
  | remove(Word)
  | erase(Word, Slot, Int)  // The number picks one of the paragraph's earlier versions.
  | prune(Word, Slot)

fn any_word() -> Word {
  rank = Sim.below(4)
  spellings = Word.all.filter(it => it.rank == rank)
  spellings[Sim.below(spellings.size)]
}

fn any_slot() -> Slot { Slot.all[Sim.below(Slot.all.size)] }

// It's usually of a version that the paragraph has or once had, and otherwise of another's.
fn any_quote(plain: Model) -> Piece {
  (word, slot) = (any_word(), any_slot())
  own = plain.versions.filter(it => it.spot.slot == slot and it.spot.note == plain.find(word)?.id)
  choices = if own.is_empty() or Sim.below(5) == 0 { plain.versions } else { own }
  if choices.is_empty() { return :quote(word, slot, "0123456789abcdef") }

  :quote(word, slot, choices[Sim.below(choices.size)].view.version)
}

fn any_body(plain: Model) -> Body {
  pieces = List.filled_by(Sim.below(5), _ => match Sim.below(12) {
    0 => Piece.words
    1 => :link(any_word())
    2 => :link_to(any_word(), any_slot())
    3 | 4 => :sentence_end
    5..=7 => any_quote(plain)
    else => :embed(any_word(), any_slot())
  })

  Body { pieces, is_private: Sim.below(4) == 0 }
}

fn any_step(plain: Model) -> Step {
  match Sim.below(15) {
    0..=2 =>
      :create(Member.all[Sim.below(Member.all.size)], any_word(), any_body(plain), any_body(plain))
    3 => :rename(any_word(), any_word())
    4 => :remove_paragraph(any_word(), any_slot())
    5 => :remove(any_word())
    6 | 7 => :erase(any_word(), any_slot(), Sim.below(6))
    8 => :prune(any_word(), any_slot())
    else => :write(any_word(), any_slot(), any_body(plain))
  }
}

fn draft(slot: Slot, body: Body) -> Draft {
  Draft { name: slot.name, text: body.written(), private: body.is_private }
}

// Each step has a time of its own.
fn in_step(number: Int, member: Member) -> Tx {
  saved_state.fake_tx(member.name, Moment.epoch() + 1s * number)
}

fn address_of(spot: Spot) -> Address { Address { note: spot.note, paragraph: spot.slot.name } }

fn update_versions(state: State, edit plain: Model, now: Moment) {
  plain.update_versions(now, spot => {
    version_ids.written(state.current_id(address_of(spot)) else panic("it's shared"))
  })
}

// Returns who took the step and when, or none if it changed nothing.
fn take_step(edit state: State, edit plain: Model, step: Step, number: Int) -> Tx? {
  tx = try change_notes(edit state, edit plain, step, number)
  update_versions(state, edit plain, tx.now)
  tx
}

fn change_notes(edit state: State, edit plain: Model, step: Step, number: Int) -> Tx? {
  if step is :create(author, word, first, second) {
    (new_id, tx) = ("n{number}", in_step(number, author))
    drafts = [draft(:p, first), draft(:q, second)]
    new = NewNote { title: word.text, paragraphs: copy drafts[..] }
    if plain.find(word) is not none {
      var discarded = copy state
      expect create_note(edit discarded, tx, new_id, author.name, new) fails error.Error {
        status: 409,
        ..,
      }

      return none
    }

    create_note(edit state, tx, new_id, author.name, new)
    bodies = Map.of_pairs([(Slot.p, first), (Slot.q, second)])
    plain.notes.push(model.Note { id: new_id, author, titles: [word], bodies })
    return tx
  }

  word = match step {
    :create(_, it, _, _)
      | :rename(it, _)
      | :write(it, _, _)
      | :remove_paragraph(it, _)
      | :remove(it)
      | :erase(it, _, _)
      | :prune(it, _) => it
  }

  at = try plain.notes.find_where(note => note.has_title(word))
  model.Note { id, author, .. } = copy plain.notes[at]
  var tx = in_step(number, author)
  match step {
    :create(_, _, _, _) => panic("that was handled above")
    :rename(_, title) => {
      if plain.find(title) is some(holder) and holder.id != id {
        var discarded = copy state
        expect rename_note(edit discarded, tx, id, title.text) fails error.Error { status: 409, .. }
        return none
      }

      rename_note(edit state, tx, id, title.text)
      plain.notes[at].titles.push(title)
    }
    :write(_, slot, body) => {
      put_paragraph(edit state, edit tx, id, draft(slot, body), none)
      plain.notes[at].bodies[slot] = body
    }
    :remove_paragraph(_, slot) => {
      _ = try plain.notes[at].bodies.swap_remove(slot)
      remove_paragraph(edit state, edit tx, Address { note: id, paragraph: slot.name })
    }
    :remove(_) => {
      remove_note(edit state, tx, id)
      _ = plain.notes.remove(at)
    }
    :erase(_, slot, pick) => {
      spot = Spot { note: id, slot }
      kept = plain.versions_of(spot)
      if kept.size < 2 { return none }

      version = kept[1 + pick % (kept.size - 1)].version
      erase_version(edit state, edit tx, address_of(spot), version)
      plain.erase([version])
    }
    :prune(_, slot) => {
      if not plain.notes[at].bodies.has(slot) { return none }

      prune_both(edit state, edit plain, tx, Spot { note: id, slot })
    }
  }

  tx
}

fn prune_both(edit state: State, edit plain: Model, tx: Tx, spot: Spot) {
  unquoted = plain.unquoted_versions(spot)
  plain.erase(unquoted)
  kept = max(plain.versions_of(spot).size - 1, 0)  // A private paragraph has no current one.
  expect prune_versions(edit state, tx, address_of(spot)) == Pruned { erased: unquoted.size, kept }
}

fn expect_same_notes(state: State, plain: Model, member: Member) {
  expect state.notes.size() == plain.notes.size
  for note in plain.notes {
    expect views.note(state, viewer(member.name), note.id) == plain.note_view(member, note)
  }

  expect all_waiting(state, member) == plain.waiting_for(member)
  for spot in plain.spots() {
    expect all_versions(state, member, spot) == plain.versions_for(member, spot)
  }
}

fn all_versions(state: State, member: Member, spot: Spot) -> List<VersionView>? {
  var listed = List<VersionView>(), from = ""
  loop {
    wanted = pages.Wanted { from, limit: 1 + Int(member) }
    page = try history.view(state, viewer(member.name), address_of(spot), wanted)
    listed += page.versions
    from = page.next else return listed
  }
}

// Reads the list in small pages, so that its cursor is tested too.
fn all_waiting(state: State, member: Member) -> List<Waiting> {
  var listed = List<Waiting>(), from = ""
  loop {
    page = waiting.view(state, viewer(member.name), pages.Wanted { from, limit: 2 })
    listed += page.waiting
    from = page.next else return listed
  }
}

data Told { number: Int, at: Moment, about: About }

// The model's inbox for one member, with the oldest notice first.
data Expected { notices: List<Told> = [], latest: Int = 0, read_through: Int = 0 }

fn Expected.unread_edit(self, target: Spot) -> model.Change? {
  for told in @notices.filter(it => it.number > @read_through) {
    if told.about is :change(it) and it.target() == target and it.how is :edited { return it }
  }

  none
}

// An edit that replaces an unread one keeps its `was`.
fn Expected.with_unread(self, change: model.Change) -> model.Change {
  unread = @unread_edit(change.target()) else return change
  if change.how is :edited { model.Change { ..change, was: unread.was } } else { change }
}

fn Expected.read_some(edit self, edit state: State, member: Member) {
  @read_through = max(@read_through, @latest - Sim.below(3))
  state.inboxes.put(member.name, notices.Inbox { latest: @latest, read_through: @read_through })
}

// Compares the whole inbox after a step. The rules leave open the order of one step's notices, and
// which of two equally near paragraphs is the `via`, so the model takes those from the real inbox.
fn Expected.check(
  edit self,
  seen: InboxView,
  member: Member,
  before: Model,
  after: Model,
  tx: Tx,
  is_rename: Bool = false,
) {
  (mentioned, earlier) = (after.mentions_of(member), before.mentions_of(member))
  changes = model.changes_for(member, before, after)
    .filter(it => it.note.author != member.name)
    .filter(it => not is_rename or @unread_edit(it.target()) is none)
    .map(it => @with_unread(it))
  @notices.retain(told => match told.about {
    :mention(mention) => mentioned.has(mention)
    :change(change) => changes.all(it => it.target() != change.target())
  })

  var news = mentioned.keys().filter(it => not earlier.has(it)).map(it => About.mention(it))
  news += changes.map(it => About.change(it))
  while not news.is_empty() {
    @latest += 1
    event = seen.notices.first_where(it => it.number == @latest)?.event
    expect news.any(it => after.event_view(member, it) == event)

    about = copy news.first_where(it => after.event_view(member, it) == event) else return
    @notices.push(Told { number: @latest, at: tx.now, about })
    news.retain(it => not is_same_news(it, about))
  }

  notices = @notices.reversed().map(it => {
    NoticeView {
      number: it.number,
      at: it.at,
      read: it.number <= @read_through,
      event: after.event_view(member, it.about),
    }
  })

  expect seen == InboxView { notices, unread: notices.count(it => not it.read), next: none }
}

fn is_same_news(a: About, b: About) -> Bool {
  a == b or (a is :change(first) and b is :change(second) and first.target() == second.target())
}

fn whole_inbox(state: State, member: Member) -> InboxView {
  inbox.view(state, viewer(member.name), inbox.Wanted { limit: 200 })
}

// A random rename seldom connects an embed for someone who has a notice of its paragraph. So this
// gives each note each free title, in a copy.
fn try_each_rename(state: State, plain: Model, inboxes: [Expected], number: Int) {
  for note in plain.notes {
    for title in [Word.blue, :gold, :green, :red].filter(it => plain.find(it) is none) {
      var renamed = copy state, after = copy plain
      step = Step.rename(note.titles[0], title)
      tx = take_step(edit renamed, edit after, step, number) else panic("the title is free")
      for member in Member.all {
        var expected = copy inboxes[Int(member)]
        expected.check(whole_inbox(renamed, member), member, plain, after, tx, is_rename: true)
      }
    }
  }
}

test "every note and inbox agrees with a plain model" (_seed: Int) {
  set_time_limit(120s)
  var state = State {}, plain = Model {}, inboxes = Member.all.map(_ => Expected {})
  for number in 0..48 {
    (before, step) = (copy plain, any_step(plain))
    tx = take_step(edit state, edit plain, step, number) else continue
    is_rename = step is :rename(_, _)
    for member in Member.all {
      expect_same_notes(state, plain, member)
      inboxes[Int(member)].check(whole_inbox(state, member), member, before, plain, tx, is_rename)
      if Sim.below(8) == 0 { inboxes[Int(member)].read_some(edit state, member) }
    }

    try_each_rename(state, plain, inboxes, number + 1)

    // The job may run at any time, and then an erased version isn't just hidden.
    if Sim.below(8) == 0 {
      versions.sweep_all(edit state)
      expect state.current_versions.size() + state.earlier_versions.size()
        == plain.versions.count(it => not it.is_erased)
    }
  }
}

// In the test above, a note seldom lasts until an earlier version is quoted by a second title. So
// here none is deleted, and after each step a copy has all its paragraphs pruned.
test "pruning any paragraph agrees with the model" (_seed: Int) {
  set_time_limit(120s)
  var state = State {}, plain = Model {}
  first_steps: List<Step> = [
    :create(:ann, :blue, any_body(plain), any_body(plain)),
    :rename(:blue, :red),
  ]

  for number in 0..96 {
    step = first_steps.get(number) else any_step(plain)
    if step is :remove(_) { continue }

    _ = take_step(edit state, edit plain, step, number) else continue
    var pruned = copy state, expected = copy plain
    for note in plain.notes {
      for slot, _ in note.bodies {
        spot = Spot { note: note.id, slot }
        prune_both(edit pruned, edit expected, in_step(number, note.author), spot)
        expect all_versions(pruned, note.author, spot) == expected.versions_of(spot)
      }
    }
  }
}

// Notes as an earlier release saved them, with the notices of their links. No two notes' titles
// match, though two of one note's may.
fn any_old_data(has_new_keys: Bool) -> (State, Model, List<Expected>) {
  var state = State {}
  var plain = Model { has_title_upgrade: has_new_keys, tells_of_quotes: false }
  var inboxes = Member.all.map(_ => Expected {})
  if has_new_keys { state.upgrades.insert(title_upgrade, Moment.epoch()) }
  for rank in 0..4 {
    words = Word.all.filter(it => it.rank == rank and Sim.below(3) > 0)
    title = words.last() else continue
    (id, author) = ("n{rank}", Member.all[Sim.below(Member.all.size)])
    bodies = Map.of_pairs([(Slot.p, any_body(plain)), (Slot.q, any_body(plain))])
    state.notes.insert(id, Note {
      author: author.name,
      author_name: author.name,
      title: title.text,
      order: ["p", "q"],
    })

    for word in words {
      key: Text = if has_new_keys { titles.key(word.text) } else { word.text }
      state.titles.put(key, Naming { note: id, author: author.name, title: word.text })
    }

    for slot, body in bodies {
      address = Address { note: id, paragraph: slot.name }
      state.paragraphs.insert(address, Paragraph(author.name, body.is_private, body.written()))
    }

    plain.notes.push(model.Note { id, author, titles: words, bodies })
  }

  for member in Member.all {
    edit expected = inboxes[Int(member)]
    for it in plain.mentions_of(member).keys() {
      mention = Mention {
        source: Address { note: it.from.note, paragraph: it.from.slot.name },
        kind: if it.is_embed { :embed } else { :link },
        note: it.note,
        paragraph: it.slot.map(slot => copy slot.name),
      }

      state.deliver(member.name, notices.Notice { at: Moment.epoch(), event: :mention(mention) })
      expected.latest += 1
      expected.notices.push(Told {
        number: expected.latest,
        at: Moment.epoch(),
        about: :mention(it),
      })
    }
  }

  (state, plain, inboxes)
}

test "after the upgrade, every note and inbox agrees with the model" (_seed: Int) {
  set_time_limit(120s)
  for round in 0..20 {
    var (state, before, inboxes) = any_old_data(has_new_keys: round % 2 == 0)
    var after = Model { notes: before.notes }
    tx = saved_state.fake_tx("", Moment.epoch() + 1s)
    upgrade.apply(edit state, tx.now)
    update_versions(state, edit after, tx.now)
    for member in Member.all {
      expect_same_notes(state, after, member)
      inboxes[Int(member)].check(whole_inbox(state, member), member, before, after, tx)
    }
  }
}

// Takes a step as it would be if Ann deleted each paragraph that she makes private.
fn take_without_secrets(edit state: State, edit plain: Model, step: Step, number: Int) {
  match step {
    :write(word, slot, body) if body.is_private and plain.find(word)?.author == :ann =>
      _ = take_step(edit state, edit plain, :remove_paragraph(word, slot), number)
    :create(:ann, word, first, second) if plain.find(word) is none => {
      var bodies = Map.of_pairs([(Slot.p, first), (Slot.q, second)])
      bodies.retain((_, body) => not body.is_private)
      new = NewNote { title: word.text, paragraphs: bodies.map((slot, body) => draft(slot, body)) }
      create_note(edit state, in_step(number, :ann), "n{number}", "ann", new)
      plain.notes.push(model.Note { id: "n{number}", author: :ann, titles: [word], bodies })
      update_versions(state, edit plain, in_step(number, :ann).now)
    }
    else => _ = take_step(edit state, edit plain, step, number)
  }
}

// A paragraph that's shared again has kept its place, where one that was deleted comes back last.
// So Ann moves it to where it is in `wanted`, as any author may.
fn copy_order(edit state: State, wanted: Model, number: Int) {
  for note in wanted.notes.filter(it => it.author == :ann) {
    [first, second] = note.bodies.keys() else continue
    if note.bodies.any((_, body) => body.is_private) { continue }

    moved = draft(first, note.bodies[first])
    var tx = in_step(number, :ann)
    put_paragraph(edit state, edit tx, note.id, moved, second.name)
  }
}

// This also covers what the model leaves open, such as the order of notices.
test "whatever happens, the others see what they would if Ann kept nothing private" (_seed: Int) {
  set_time_limit(120s)
  var state = State {}, plain = Model {}, other_state = State {}, other_plain = Model {}
  for number in 0..48 {
    step = any_step(plain)
    _ = take_step(edit state, edit plain, step, number)
    take_without_secrets(edit other_state, edit other_plain, step, number)
    copy_order(edit other_state, plain, number)
    for member in [Member.bo, :cy] {
      expect whole_inbox(state, member) == whole_inbox(other_state, member)
      expect all_waiting(state, member) == all_waiting(other_state, member)
      for spot in plain.spots() {
        expect all_versions(state, member, spot) == all_versions(other_state, member, spot)
      }

      for note in plain.notes {
        reader = viewer(member.name)
        expect views.note(state, reader, note.id) == views.note(other_state, reader, note.id)
      }
    }
  }
}

// The lowest limit at which taking this paragraph back is announced at once, and not by a job.
fn limit_needed(state: State, target: Address) -> Int {
  var low = 0, high = 4_096
  while low < high {
    var scratch = copy state
    (tx, limit) = (in_step(0, :ann), (low + high) / 2)
    withdrawals.announce_within(edit scratch, tx.now, target, limit)
    backlog.check_finished(scratch, tx, target.note) catch _ {
      low = limit + 1
      continue
    }

    high = limit
  }

  expect low < 4_096
  low
}

test "wherever the limit falls, a private paragraph doesn't decide whether there's a job" (
  _seed: Int,
) {
  set_time_limit(120s)
  var state = State {}, plain = Model {}, other_state = State {}, other_plain = Model {}
  for number in 0..24 {
    step = any_step(plain)
    _ = take_step(edit state, edit plain, step, number)
    take_without_secrets(edit other_state, edit other_plain, step, number)
  }

  for note in plain.notes {
    for slot in Slot.all {
      target = Address { note: note.id, paragraph: slot.name }
      expect limit_needed(state, target) == limit_needed(other_state, target)
    }
  }
}
