// Each row has ways to type one thing, with a / between them. No two rows match.
table Glyph           | spellings: Str {
  letter              | "x/X"
  accented            | "\u{e9}/e\u{301}/E\u{200b}\u{301}"
  apostrophe          | "'/‘/’"
  quote               | "\"/“/”"
  two_words           | "a b/a\u{a0} b/a \u{200b} b/a\u{ad} \u{feff}b"
  one_word            | "ab/a\u{ad}b/a\u{200b}b/a\u{2060}b/a\u{feff}b"
  hyphen              | "-"
  en_dash             | "–"
  modifier_apostrophe | "\u{2bc}"
  low_quote           | "„"
  cyrillic            | "\u{445}"
  joiner              | "\u{200d}"
}

const paddings: List<Text> = ["", " ", "\u{ad}", "\u{200b} ", " \u{2060}", "\u{feff} \u{feff}"]

// A glyph, and a number that picks its spelling.
type Typed = (Glyph, u8)

fn spelled(typed: [Typed]) -> Text {
  typed
    .map(((glyph, pick)) => {
      spellings = glyph.spellings.split('/').list()
      copy spellings[Int(pick) % spellings.size]
    })
    .join("")
}

test "however a title is typed, it has the same key" (typed: List<Typed>) {
  plain = spelled(typed.map(((glyph, _)) => (glyph, u8(0))))
  for padding in paddings {
    expect key("{padding}{spelled(typed)}{padding}") == key(plain)
  }
}

test "other look-alikes stay different" (before: List<Typed>, pick: u8, after: List<Typed>) {
  keys = Glyph.all.map(glyph => key(spelled(before + [(glyph, pick)] + after)))
  expect Set.of(keys).size == Glyph.all.size
}

test "no other character is ignored, or counts as a quotation mark" {
  var ignored = "", single = "", double = ""
  for code in 0..0x20000 {
    c = Char.of(u32(code)) else continue
    match key("<{c}>") {
      "<>" => ignored.push_char(c)
      "<'>" => single.push_char(c)
      "<\">" => double.push_char(c)
      else => {}
    }
  }

  expect ignored == "\u{ad}\u{200b}\u{2060}\u{feff}" and single == "'‘’" and double == "\"“”"
}
