// Takes random steps in the notebook and in a plain model, and compares what every member sees.
import sim
import ./desk { as_member, viewer }
import ./inbox
import ./model { Body, Member, Model, Piece, Slot, Word }
import ./pages
import ./views
import ./waiting { Waiting }

// A step on an existing note finds it by one of its titles, and is taken by its author.
type Step =
  | create(Member, Word, Body, Body)
  | rename(Word, Word)
  | write(Word, Slot, Body)
  | remove_paragraph(Word, Slot)
  | remove(Word)

fn any_word() -> Word { Word.all[Sim.below(Word.all.size)] }

fn any_slot() -> Slot { Slot.all[Sim.below(Slot.all.size)] }

fn any_body() -> Body {
  pieces = List.filled_by(Sim.below(3), _ => match Sim.below(7) {
    0 => Piece.words
    1 => :link(any_word())
    2 => :link_to(any_word(), any_slot())
    else => :embed(any_word(), any_slot())
  })

  Body { pieces, is_private: Sim.below(4) == 0 }
}

fn any_step() -> Step {
  match Sim.below(12) {
    0..=2 => :create(Member.all[Sim.below(Member.all.size)], any_word(), any_body(), any_body())
    3 => :rename(any_word(), any_word())
    4 => :remove_paragraph(any_word(), any_slot())
    5 => :remove(any_word())
    else => :write(any_word(), any_slot(), any_body())
  }
}

fn draft(slot: Slot, body: Body) -> Draft {
  Draft { name: slot.name, text: body.written(), private: body.is_private }
}

// Returns who took the step, or none if it changed nothing.
fn take_step(edit state: State, edit plain: Model, step: Step, new_id: Str) -> Member? {
  if step is :create(author, word, first, second) {
    drafts = [draft(:p, first), draft(:q, second)]
    new = NewNote { title: word.name, paragraphs: copy drafts[..] }
    if plain.find(word) is not none {
      var discarded = copy state
      expect create_note(
        edit discarded,
        as_member(author.name),
        new_id,
        author.name,
        new,
      ) fails error.Error { status: 409, .. }
      return none
    }

    create_note(edit state, as_member(author.name), new_id, author.name, new)
    bodies = Map.of_pairs([(Slot.p, first), (Slot.q, second)])
    plain.notes.push(model.Note { id: new_id, author, titles: [word], bodies })
    return author
  }

  word = match step {
    :create(_, it, _, _)
      | :rename(it, _)
      | :write(it, _, _)
      | :remove_paragraph(it, _)
      | :remove(it) => it
  }

  at = try plain.notes.find_where(note => note.titles.has(word))
  model.Note { id, author, .. } = copy plain.notes[at]
  tx = as_member(author.name)
  match step {
    :create(_, _, _, _) => panic("that was handled above")
    :rename(_, title) => {
      if plain.find(title) is some(holder) and holder.id != id {
        var discarded = copy state
        expect rename_note(edit discarded, tx, id, title.name) fails error.Error { status: 409, .. }
        return none
      }

      rename_note(edit state, tx, id, title.name)
      plain.notes[at].titles.push(title)
    }
    :write(_, slot, body) => {
      put_paragraph(edit state, tx, id, draft(slot, body), none)
      plain.notes[at].bodies[slot] = body
    }
    :remove_paragraph(_, slot) => {
      _ = try plain.notes[at].bodies.swap_remove(slot)
      remove_paragraph(edit state, tx, Address { note: id, paragraph: slot.name })
    }
    :remove(_) => {
      remove_note(edit state, tx, id)
      _ = plain.notes.remove(at)
    }
  }

  author
}

fn expect_same_notes(state: State, plain: Model, member: Member) {
  expect state.notes.size() == plain.notes.size
  for note in plain.notes {
    expect views.note(state, viewer(member.name), note.id) == plain.note_view(member, note)
  }

  expect all_waiting(state, member) == plain.waiting_for(member)
}

// Reads the list in small pages, so that its cursor is tested too.
fn all_waiting(state: State, member: Member) -> List<Waiting> {
  var listed = List<Waiting>(), from = ""
  loop {
    page = waiting.view(state, viewer(member.name), pages.Wanted { from, limit: 2 })
    listed += page.waiting
    from = page.next else return listed
  }
}

// The member's notices that are numbered after `since`, in the model's words.
fn lines(state: State, member: Member, since: Int) -> List<Text> {
  notices = inbox.view(state, viewer(member.name), inbox.Wanted { limit: 200 }).notices
  notices
    .filter(it => it.number > since)
    .map(notice => match notice.event {
      :linked(it) | :embedded(it) => {
        verb = if notice.event is :linked(_) { "linked" } else { "embedded" }
        "{it.from.note.id}#{it.from.paragraph} {verb} {it.note.id}#{it.paragraph else ""}"
      }
      :changed(it) => "{it.note.id}#{it.paragraph} {it.how.name}"
    })
    .sorted()
}

test "every note and inbox agrees with a plain model" (_seed: Int) {
  set_time_limit(120s)
  var state = State {}, plain = Model {}
  for number in 0..40 {
    before = copy plain
    latest = Member.all.map(member => state.inbox(member.name).latest)
    actor = take_step(edit state, edit plain, any_step(), "n{number}") else continue
    for member in Member.all {
      expect_same_notes(state, plain, member)

      mentioned = plain.mentions_of(member)
      expect lines(state, member, 0).filter(line => line.count("#") == 2)
        == mentioned.keys().sorted()

      var news = mentioned.difference(before.mentions_of(member))
      if member != actor { news.add_all(model.changes_for(member, before, plain)) }
      expect lines(state, member, latest[Int(member)]) == news.keys().sorted()
    }
  }
}
