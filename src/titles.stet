// What a note or a paragraph may be called, and when two titles are the same.
import unicode

// A title can't hold the characters that end a link, so that every note can be linked to.
pub type Title = Text
  where is_title(it), "must be 1 to 200 characters on one line, without [, ] or #"

fn is_title(text: Str) -> Bool {
  text.char_count() <= 200
    and not unicode.trim(text).is_empty()
    and not text.chars.any(c => c is '[' | ']' | '#' or c.is_unsafe_to_print())
}

expect is_title("Q3: what now? (AC/DC)") and is_title("é".repeat(200))
expect not is_title(each("", " ", "\u{a0}", "a#b", "[a", "a]", "a\nb", "a".repeat(201)))

// What a note may be given now. A saved note may still have a blank Title, and links may lead to
// it.
pub type NewTitle = Title where key(it) != blank_key, "must have something visible"

// It isn't empty, since /waiting begins after the empty key.
const blank_key = " "

// Two titles are the same if they differ only in case, in spacing, in how accents or quotation
// marks were typed, or by four invisible characters.
//
// Those are dropped after the case is folded, or one between two accents could part titles that
// matched in an earlier release.
pub fn key(title: Str) -> Text {
  folded = without_look_alikes(unicode.fold_full(unicode.nfd(title)))
  words = unicode.words(folded)
  if words.is_empty() { blank_key } else { unicode.nfc(words.join(" ")) }
}

fn without_look_alikes(take text: Text) -> Text {
  if text.is_ascii() { return text }

  var plain = ""
  for c in text.chars {
    match c {
      '‘' | '’' => plain.push('\'')
      '“' | '”' => plain.push('"')
      '\u{ad}' | '\u{200b}' | '\u{2060}' | '\u{feff}' => {}
      else => plain.push_char(c)
    }
  }

  plain
}

expect key(" Big \u{a0} PLAN ") == "big plan"
expect key("Caf\u{e9}") == key("cafe\u{301}") and key("caf\u{e9}") != key("cafe")

// The author names each paragraph, and the name stays the same while the text changes or moves.
pub type ParagraphName = Text
  where is_paragraph_name(it), "must be 1 to 60 of a to z, 0 to 9, - and _"

fn is_paragraph_name(text: Str) -> Bool {
  1 <= text.size <= 60 and text.bytes.all(c => c is 'a'..='z' | '0'..='9' | '-' | '_')
}

expect is_paragraph_name("next-step_2") and not is_paragraph_name(each("", "A", "a b", "a/b"))
