import ./desk { as_member, changes_for, create, private, shared, write }
import ./paragraphs { Paragraph }
import ./versions
import ./withdrawals

const hidden = Address { note: "A", paragraph: "p" }

// Cy embeds Bo, who embeds Ann's paragraph. She has made it private, and nobody has been told yet.
fn just_hidden() -> State {
  var state = State {}
  create(edit state, "ann", "A", [shared("p", "one")])
  create(edit state, "bo", "B", [shared("p", "![[A#p]]")])
  create(edit state, "cy", "C", [shared("p", "![[B#p]]")])
  state.paragraphs.put(hidden, Paragraph("ann", true, "one"))
  versions.erase_all(edit state, Moment.epoch(), "ann", hidden)
  state
}

fn audience_in(state: State) -> Audience { audiences.find_without_limit(state, hidden) }

test "wherever the limit falls, everyone is told at once or everyone is told by the job" {
  var state = just_hidden(), tx = as_member("ann")
  max_work = each(0..340)
  withdrawals.announce_within(edit state, tx.now, hidden, max_work)

  // There are three authors, and the walk reads three titles and two embeds.
  if max_work < 332 {
    expect state.notices.all().values().all(notice => notice.event is :mention(_))
    for is_queued in [false, true] {
      if is_queued { enqueue(edit state, edit tx, hidden) }
      expect check_finished(state, tx, "A") fails error.Error { status: 409, .. }
      expect check_finished(state, tx, "B") succeeds
    }

    expect state.unannounced.size() == 0
    finish(edit state, edit tx, hidden, audience_in(state))
  } else {
    expect check_finished(state, tx, "A") succeeds
  }

  expect changes_for(state, "bo") == ["A#p vanished in B#p: "]
  expect changes_for(state, "cy") == ["A#p vanished in C#p: "]
}

test "a job doesn't say that a paragraph has vanished once it's shared again" {
  var state = just_hidden(), tx = as_member("")
  audience = audience_in(state)
  write(edit state, "ann", "A", shared("p", "back"))
  finish(edit state, edit tx, hidden, audience)
  expect changes_for(state, "cy") == ["A#p appeared in C#p: back"]
}
