// A paragraph, and who may read it. Its text is private to this module, so keep the module small.
import server/store
import ./access { Viewer }
import ./markup { Reference }

pub type ParagraphText = Text where 1 <= it.size <= 8_000

pub type Paragraph {
  pub readonly author: Text,  // a member's id
  pub readonly is_private: Bool,
  text: ParagraphText,
}

pub Paragraph is store.Row, Equal

pub fn Paragraph.new(author: Str, is_private: Bool, text: ParagraphText) -> Paragraph {
  Paragraph { author, is_private, text }
}

pub spec fn Paragraph.has_text(self, text: Str) -> Bool { @text == text }

// Returns the text as its author wrote it, or none if the viewer may not read it.
pub fn Paragraph.text_for(self, viewer: Viewer) -> Str? {
  claim (result is none) == (@is_private and @author != viewer.id)
  claim if result is some(text) { text == @text }

  if not @is_private or @author == viewer.id { @text } else { none }
}

// Returns the text if the whole team may read it.
pub fn Paragraph.shared_text(self) -> Str? {
  claim (result is none) == @is_private
  claim if result is some(text) { text == @text }

  if @is_private { none } else { @text }
}

// Returns its links and embeds if the whole team may read it.
pub fn Paragraph.shared_references(self) -> List<Reference>? {
  claim (result is none) == @is_private

  if @is_private { none } else { markup.references(@text) }
}

// This doesn't ask who's reading, so package.stet keeps it from the code that builds replies.
pub fn Paragraph.references(self) -> List<Reference> { markup.references(@text) }

// Counts each [[, since one that isn't a reference takes as long to parse as one that is.
pub fn Paragraph.weight(self) -> Size { @text.count("[[") }
