// How much one member may store. Only their own rows count, so a refusal says nothing of others'.
import error
import ./state { State }

const max_paragraphs_per_note = 200
const max_titles = 10_000  // including old ones
const max_paragraphs = 50_000

// A write has to visit each link and embed that it affects, within the store's limit on a change.
// This keeps one member from making that impossible for another. test/largest.py tries it.
const max_references = 20_000

// A notice of a change outlives its paragraph, so the quotas above don't bound those. An inbox
// keeps this many from each author, which is one for every embed that its owner can write.
pub const max_changes_per_author = max_references

// An edit past this isn't refused. It erases the version that was replaced longest ago.
pub const max_earlier_versions = 20_000

pub fn check_note(paragraphs: Int) {
  if paragraphs > max_paragraphs_per_note {
    fail error.conflict("A note has at most {max_paragraphs_per_note} paragraphs.", code: "quota")
  }
}

// Call this straight after saving a row, before any work goes into announcing it.
pub fn check_member(state: State, member: Str) {
  if state.titles.count_by(it => it.author, member) > max_titles {
    fail error.conflict("A member has at most {max_titles} titles.", code: "quota")
  }

  if state.paragraphs.count_by(it => it.author, member) > max_paragraphs {
    fail error.conflict("A member has at most {max_paragraphs} paragraphs.", code: "quota")
  }

  if state.paragraphs.sum_by(it => it.author, member) > max_references {
    fail error.conflict("A member has at most {max_references} links and embeds.", code: "quota")
  }
}
