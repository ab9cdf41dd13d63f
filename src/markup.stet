// Finds the links and embeds in a paragraph's text:
//
//     [[Title]]        links to a note
//     [[Title#name]]   links to one of its paragraphs
//     ![[Title#name]]  embeds that paragraph
//
// Anything else is plain text. So is the ! in ![[Title]], as only a paragraph can be embedded.
import json
import unicode
import ./sentences
import ./titles { ParagraphName, Title }

pub type Kind = link | embed
pub Kind is json.Json

// A link or an embed, which takes up the bytes `start..end` of its text.
pub data Reference {
  kind: Kind,
  title: Text,  // as it was written
  title_key: Text,
  paragraph: Text?,
  start: Size,
  end: Size,
}

const brackets = ascii_set("[]")

// The longest title and paragraph name fit in this many bytes, with room for stray spaces.
const max_reference_size = 1_000

// Returns them in order. None of them overlap.
pub fn references(text: Str) -> List<Reference> {
  var found = List<Reference>(), from = 0
  while text.bytes[from..].find_bytes("[[") is some(offset) {
    if reference_at(text, from + offset) is some(reference) {
      from = reference.end
      found.push(reference)
    } else {
      from += offset + 1
    }
  }

  found
}

// `open` is the position of a [[.
fn reference_at(text: Str, open: Size) -> Reference? {
  rest = text[open + 2..]
  size = try rest.find_in(brackets)
  if size > max_reference_size or not rest[size..].starts_with("]]") { return none }

  (written_title, written_name) = rest[..size].cut('#')
  title = try Title.of(unicode.words(written_title).join(" "))
  var paragraph: Text? = none
  if written_name is some(name) { paragraph = try ParagraphName.of(name.trim().lower_ascii()) }

  is_embed = paragraph is not none and text[..open].ends_with("!")
  Reference {
    kind: if is_embed { :embed } else { :link },
    title,
    title_key: titles.key(title),
    paragraph,
    start: if is_embed { open - 1 } else { open },
    end: open + size + 4,
  }
}

// Returns the sentence that holds `reference`, which has to be one of the text's.
pub fn sentence_around(text: Str, reference: Reference) -> Str {
  var start = 0
  for end in sentences.ends(without_references(text)) {
    if reference.start < end { return unicode.trim(text[start..end]) }
    start = end
  }

  panic("a reference is inside its text")
}

// Puts a word of the same size in place of each reference, so that a title can't end a sentence.
// The word is in capitals, so that a full stop before a reference still ends one.
fn without_references(text: Str) -> Text {
  var masked = ""
  for reference in references(text) {
    masked.add(text[masked.size..reference.start])
    masked.add("X".repeat(reference.end - reference.start))
  }

  masked + text[masked.size..]
}
