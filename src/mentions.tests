import ./desk { create, inbox_of, private, rename, shared, write }

fn with_plan() -> State {
  var state = State {}
  create(edit state, "ann", "Plan", [shared("goal", "Ship.")])
  create(edit state, "bo", "Reply")
  state
}

test "an author is told once of each link and embed, with its sentence as it is now" {
  var state = with_plan()
  write(edit state, "bo", "Reply", shared("a", "Hi. I like [[Plan]]. Yes, [[plan]]."))
  expect inbox_of(state, "ann") == ["1 Reply#a linked Plan: I like [[Plan]]."]

  write(edit state, "bo", "Reply", shared("a", "I love [[Plan]]. It says ![[Plan#goal]]"))
  expect inbox_of(state, "ann") == [
    "1 Reply#a linked Plan: I love [[Plan]].",
    "2 Reply#a embedded Plan#goal: It says ![[Plan#goal]]",
  ]
  expect inbox_of(state, "bo").is_empty()
}

test "nobody is told of their own links" {
  var state = with_plan()
  create(edit state, "ann", "Diary", [shared("a", "[[Plan]] ![[Plan#goal]]")])
  expect inbox_of(state, "ann").is_empty()
}

test "renaming either note, or updating the link to match, announces nothing" {
  var state = with_plan()
  write(edit state, "bo", "Reply", shared("a", "[[Plan]] [[Roadmap]]"))
  for title in ["Roadmap", "Plan", "Aims"] { rename(edit state, "ann", "Plan", title) }
  rename(edit state, "bo", "Reply", "Answer")
  write(edit state, "bo", "Reply", shared("a", "[[Aims]]"))
  expect inbox_of(state, "ann") == ["1 Answer#a linked Aims: [[Aims]]"]
}

test "a waiting link is announced when a note is created with its title, or renamed to it" {
  var state = with_plan()
  write(edit state, "bo", "Reply", shared("a", "See [[Menu]]. And [[Budget]]."))
  create(edit state, "cy", "Menu")
  expect inbox_of(state, "cy") == ["1 Reply#a linked Menu: See [[Menu]]."]

  rename(edit state, "ann", "Plan", "Budget")
  expect inbox_of(state, "ann") == ["1 Reply#a linked Budget: And [[Budget]]."]
}

test "a link is announced only while it's in a shared paragraph" {
  var state = with_plan()
  write(edit state, "bo", "Reply", private("a", "[[Plan]] [[Menu]]"))
  create(edit state, "ann", "Menu")
  expect inbox_of(state, "ann").is_empty()

  write(edit state, "bo", "Reply", shared("a", "[[Plan]]"))
  expect inbox_of(state, "ann") == ["1 Reply#a linked Plan: [[Plan]]"]

  write(edit state, "bo", "Reply", each(private("a", "[[Plan]]"), shared("a", "No link.")))
  expect inbox_of(state, "ann").is_empty()
}

// What Ann's inbox shows as the sentence, once Bo has shared this text.
fn sentence_shown(text: Str) -> Text {
  var state = with_plan()
  write(edit state, "bo", "Reply", shared("a", text))
  [notice] = inbox_of(state, "ann") else panic("the text has one mention")
  notice.cut_text(": ").1 else panic("a mention has a sentence")
}

test "a full stop before a lower-case word or a digit doesn't cut a notice's sentence" {
  met = "We met on Jan. 5 to go over [[Plan]] with the U.S. team."
  expect sentence_shown("{met} Next week we decide.") == met
  costs = "Costs, staff, etc. are in [[Plan]] now."
  expect sentence_shown("Hello. {costs} Thanks.") == costs
  pens = "Bring pens, etc. (see ![[Plan#goal]]) at 5 p.m. on Monday."
  expect sentence_shown("Hi. {pens} Thanks.") == pens
  expect sentence_shown("Is it late? it broke. see [[Plan]]. thanks")
    == "it broke. see [[Plan]]. thanks"
  expect sentence_shown("Да. См. также [[Plan]]. Спасибо.") == "См. также [[Plan]]."
}

test "a full stop before a link, a line break or a capital ends a notice's sentence" {
  expect sentence_shown("That is done. [[plan]] is next, says Dr. Lee. Good.")
    == "[[plan]] is next, says Dr. Lee."
  expect sentence_shown("Pens, etc.\nsee [[Plan]] on the U.S. Navy.") == "see [[Plan]] on the U.S."
}

test "a known abbreviation doesn't cut a notice's sentence when it follows punctuation" {
  sentence = each(
    "Some notes—e.g. [[Plan]]—are late.",
    "Ask Mr./Mrs. Lee about [[Plan]].",
    "It's late [cf. [[Plan]] too].",
    "**Dr. Lee** likes [[Plan]].",
    "Er sagte „Dr. Lee mag [[Plan]]“.",
  )
  expect sentence_shown("Hello. {sentence} Thanks.") == sentence
}

test "an abbreviation straight after a link isn't recognized, and ends a notice's sentence" {
  expect sentence_shown("Compare [[Other]]vs. [[Plan]] today.") == "[[Plan]] today."
}
