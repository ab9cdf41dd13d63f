// Finds the links and embeds in a paragraph's text:
//
//     [[Title]]                links to a note
//     [[Title#name]]           links to one of its paragraphs
//     ![[Title#name]]          embeds that paragraph, live
//     ![[Title#name@version]]  quotes it, which is to embed that one version
//
// Anything else is plain text. So is the ! in ![[Title]], as only a paragraph can be embedded.
import json
import unicode
import ./sentences
import ./titles { ParagraphName, Title }
import ./version_ids { VersionId }

pub type Kind = link | embed
pub Kind is json.Json

// A link or an embed, which takes up the bytes `start..end` of its text.
pub data Reference {
  kind: Kind,
  title: Text,  // as it was written
  title_key: Text,
  paragraph: Text?,
  version: VersionId?,  // only for a quote
  start: Size,
  end: Size,
}

const brackets = ascii_set("[]")

// The longest title, paragraph name and version fit in this many bytes, with room for stray spaces.
const max_reference_size = 1_000

// Whether the reference's bytes are `[[…]]` if it's a link, or `![[…]]` if it's an embed.
pub spec fn Reference.is_written_in(self, text: [u8]) -> Bool {
  open = if @kind is :embed { @start + 1 } else { @start }
  open + 4 <= @end <= text.size
    and (@kind is :link or text[@start] == '!')
    and text[open] == '['
    and text[open + 1] == '['
    and text[@end - 2] == ']'
    and text[@end - 1] == ']'
}

// Returns them in order. None of them overlap.
pub fn references(text: Str) -> List<Reference> {
  claim every reference in result { reference.is_written_in(text) }

  var found = List<Reference>(), from = 0
  while text.bytes[from..].find_bytes("[[") is some(offset) {
    if reference_at(text, from + offset) is some(reference) {
      from = reference.end
      found.push(reference)
    } else {
      from += offset + 1
    }
  }

  found
}

// `open` is the position of a [[.
fn reference_at(text: Str, open: Size) -> Reference? {
  claim if appears_at(text, "[[", open) and result is some(reference) {
    reference.is_written_in(text)
  }

  rest = text[open + 2..]
  size = try rest.find_in(brackets)
  if size > max_reference_size or not rest[size..].starts_with("]]") { return none }

  (written_title, after_title) = rest[..size].cut('#')
  title = try Title.of(unicode.words(written_title).join(" "))
  var paragraph: Text? = none, version: VersionId? = none
  if after_title is some(after) {
    (name, written_id) = after.cut('@')
    paragraph = try ParagraphName.of(name.trim().lower_ascii())
    if written_id is some(id) { version = try version_ids.parse(id.trim()) }
  }

  is_embed = paragraph is not none and text[..open].ends_with("!")
  if version is not none and not is_embed { return none }

  Reference {
    kind: if is_embed { :embed } else { :link },
    title,
    title_key: titles.key(title),
    paragraph,
    version,
    start: if is_embed { open - 1 } else { open },
    end: open + size + 4,
  }
}

// Whether `piece` is one unbroken part of the text, which includes all of the reference.
pub spec fn is_piece_around(piece: [u8], text: [u8], reference: Reference) -> Bool {
  any at in 0..reference.start + 1 {
    appears_at(text, piece, at) and reference.end <= at + piece.size
  }
}

// Returns the sentence that holds `reference`, which has to be one of the text's.
pub fn sentence_around(text: Str, reference: Reference) -> Str {
  claim if references(text) returns all and all.has(reference) {
    is_piece_around(result, text, reference)
  }

  var start = 0
  for end in sentences.ends(without_references(text)) {
    if reference.start < end { return trimmed_around(text, start, end, reference) }
    start = end
  }

  panic("a reference is inside its text")
}

// Returns `text[start..end]` without the spaces at either end, which can't be in the reference.
fn trimmed_around(text: Str, start: Size, end: Size, reference: Reference) -> Str {
  claim is_piece_around(result, text, reference)

  (_, before) = unicode.split_prefix_where(text[start..reference.start], c => c.is_space())
  (after, _) = unicode.split_suffix_where(text[reference.end..end], c => c.is_space())
  from = reference.start - before.size
  sentence = text[from..reference.end + after.size]
  prove appears_at(text, sentence, from)
  sentence
}

// Puts a word of the same size in place of each reference, so that a title can't end a sentence.
// The word is in capitals, so that a full stop before a reference still ends one.
fn without_references(text: Str) -> Text {
  claim result.size == text.size
  claim if references(text) returns all {
    every reference in all {
      every i in reference.start..reference.end { result[i] == 'X' }
    }
  }

  var masked = ""
  for reference in references(text) {
    masked.add(text[masked.size..reference.start])
    masked.add("X".repeat(reference.end - reference.start))
  }

  masked + text[masked.size..]
}
