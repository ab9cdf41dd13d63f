// Finds the links and embeds in a paragraph's text:
//
//     [[Title]]        links to a note
//     [[Title#name]]   links to one of its paragraphs
//     ![[Title#name]]  embeds that paragraph
//
// Anything else is plain text. So is the ! in ![[Title]], as only a paragraph can be embedded.
import json
import unicode
import ./titles { ParagraphName, Title }

pub type Kind = link | embed
pub Kind is json.Json

// A link or an embed, which takes up the bytes `start..end` of its text.
pub data Reference {
  kind: Kind,
  title: Text,  // as it was written
  title_key: Text,
  paragraph: Text?,
  start: Size,
  end: Size,
}

const brackets = ascii_set("[]")

// Returns them in order. None of them overlap.
pub fn references(text: Str) -> List<Reference> {
  var found = List<Reference>(), from = 0
  while text.bytes[from..].find_bytes("[[") is some(offset) {
    if reference_at(text, from + offset) is some(reference) {
      from = reference.end
      found.push(reference)
    } else {
      from += offset + 1
    }
  }

  found
}

// `open` is the position of a [[.
fn reference_at(text: Str, open: Size) -> Reference? {
  rest = text[open + 2..]
  size = try rest.find_in(brackets)
  if not rest[size..].starts_with("]]") { return none }

  (written_title, written_name) = rest[..size].cut('#')
  title = try Title.of(unicode.words(written_title).join(" "))
  var paragraph: Text? = none
  if written_name is some(name) { paragraph = try ParagraphName.of(name.trim().lower_ascii()) }

  is_embed = paragraph is not none and text[..open].ends_with("!")
  Reference {
    kind: if is_embed { :embed } else { :link },
    title,
    title_key: titles.key(title),
    paragraph,
    start: if is_embed { open - 1 } else { open },
    end: open + size + 4,
  }
}
