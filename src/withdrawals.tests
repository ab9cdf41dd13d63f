import error
import ./desk { as_member, create, private, rename, shared }
import ./notebook

// Eve piles up embeds of her own, under a long title. She deletes her paragraph, and then its note.
fn eve_can_delete_at_once(anns_paragraphs: [notebook.Draft]) -> Bool {
  var state = State {}, tx = as_member("eve")
  long = "\u{1d160}".repeat(200)
  create(edit state, "ann", "Diary", anns_paragraphs)
  create(edit state, "eve", "Layoffs", [shared("p", "x")])
  rename(edit state, "eve", "Layoffs", long)
  for i in 0..3_998 + 24 {
    title = if i < 3_998 { long[..] } else { "Layoffs" }
    create(edit state, "eve", "N{i}", [shared("p", "![[{title}#z]]")])
  }

  notebook.remove_paragraph(edit state, edit tx, Address { note: "Layoffs", paragraph: "p" })
  notebook.remove_note(edit state, tx, "Layoffs") catch error.Error { status: 409, .. } {
    return false
  }

  true
}

test "a member with many embeds can't tell that a private paragraph embeds from her note" {
  set_time_limit(120s)
  expect eve_can_delete_at_once([private("p", "![[Layoffs#list]]")]) == eve_can_delete_at_once([])
}
