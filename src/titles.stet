// What a note or a paragraph may be called, and when two titles are the same.
import unicode

// A title can't hold the characters that end a link, so that every note can be linked to.
pub type Title = Text
  where is_title(it), "must be 1 to 200 characters on one line, without [, ] or #"

fn is_title(text: Str) -> Bool {
  text.char_count() <= 200
    and not unicode.trim(text).is_empty()
    and not text.chars.any(c => c is '[' | ']' | '#' or c.is_unsafe_to_print())
}

expect is_title("Q3: what now? (AC/DC)") and is_title("é".repeat(200))
expect not is_title(each("", " ", "\u{a0}", "a#b", "[a", "a]", "a\nb", "a".repeat(201)))

// Two titles are the same if they differ only in case, in spacing, or in how accents were typed.
pub fn key(title: Str) -> Text { unicode.name_key(unicode.words(title).join(" ")) }

expect key(" Big \u{a0} PLAN ") == "big plan"
expect key("Caf\u{e9}") == key("cafe\u{301}") and key("caf\u{e9}") != key("cafe")

// The author names each paragraph, and the name stays the same while the text changes or moves.
pub type ParagraphName = Text
  where is_paragraph_name(it), "must be 1 to 60 of a to z, 0 to 9, - and _"

fn is_paragraph_name(text: Str) -> Bool {
  1 <= text.size <= 60 and text.bytes.all(c => c is 'a'..='z' | '0'..='9' | '-' | '_')
}

expect is_paragraph_name("next-step_2") and not is_paragraph_name(each("", "A", "a b", "a/b"))
