import ./desk { as_member, changes_for, create, private, rename, shared, write }
import ./notebook
import ./paragraphs { Paragraph }
import ./versions

const withdrawal = Withdrawal { note: "A", paragraph: "p" }

// Cy embeds Bo, who embeds Ann's paragraph. She has made it private, and nobody has been told yet.
fn just_hidden() -> State {
  var state = State {}
  create(edit state, "ann", "A", [shared("p", "one")])
  create(edit state, "bo", "B", [shared("p", "![[A#p]]")])
  create(edit state, "cy", "C", [shared("p", "![[B#p]]")])
  state.paragraphs.put(withdrawal.address(), Paragraph("ann", true, "one"))
  versions.erase_all(edit state, Moment.epoch(), "ann", withdrawal.address())
  state
}

fn audience_in(state: State) -> Audience {
  audiences.find_without_limit(state, withdrawal.address())
}

test "wherever the limit falls, everyone is told at once or everyone is told by the job" {
  var state = just_hidden(), tx = as_member("ann")
  max_work = each(0..340)
  announce_within(edit state, tx.now, withdrawal.address(), max_work)

  // There are three authors, and the walk reads three titles and two embeds.
  if max_work < 332 {
    expect state.notices.all().values().all(notice => notice.event is :mention(_))
    for is_queued in [false, true] {
      if is_queued { enqueue(edit state, edit tx, withdrawal) }
      expect check_finished(state, tx, "A") fails error.Error { status: 409, .. }
      expect check_finished(state, tx, "B") succeeds
    }

    expect state.unannounced.size() == 0
    finish(edit state, edit tx, withdrawal, audience_in(state))
  } else {
    expect check_finished(state, tx, "A") succeeds
  }

  expect changes_for(state, "bo") == ["A#p vanished in B#p: "]
  expect changes_for(state, "cy") == ["A#p vanished in C#p: "]
}

test "a job doesn't say that a paragraph has vanished once it's shared again" {
  var state = just_hidden(), tx = as_member("")
  audience = audience_in(state)
  write(edit state, "ann", "A", shared("p", "back"))
  finish(edit state, edit tx, withdrawal, audience)
  expect changes_for(state, "cy") == ["A#p appeared in C#p: back"]
}

// Eve piles up embeds of her own, under a long title. She deletes her paragraph, and then its note.
fn eve_can_delete_at_once(anns_paragraphs: [notebook.Draft]) -> Bool {
  var state = State {}, tx = as_member("eve")
  long = "\u{1d160}".repeat(200)
  create(edit state, "ann", "Diary", anns_paragraphs)
  create(edit state, "eve", "Layoffs", [shared("p", "x")])
  rename(edit state, "eve", "Layoffs", long)
  for i in 0..3_998 + 24 {
    title = if i < 3_998 { long[..] } else { "Layoffs" }
    create(edit state, "eve", "N{i}", [shared("p", "![[{title}#z]]")])
  }

  notebook.remove_paragraph(edit state, edit tx, Address { note: "Layoffs", paragraph: "p" })
  notebook.remove_note(edit state, tx, "Layoffs") catch error.Error { status: 409, .. } {
    return false
  }

  true
}

test "a member with many embeds can't tell that a private paragraph embeds from her note" {
  set_time_limit(120s)
  expect eve_can_delete_at_once([private("p", "![[Layoffs#list]]")]) == eve_can_delete_at_once([])
}
