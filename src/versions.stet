// Keeps the versions of shared paragraphs.
//
// A current version's words are just its paragraph's. An edit moves that row to the earlier
// versions, so no text is stored twice.
import ./paragraphs { Paragraph }
import ./state { Address, State }
import ./version_ids { VersionId }

pub data Current { id: VersionId, at: Moment }
pub data Earlier { at: Moment, paragraph: Paragraph }
pub type VersionKey = (Address, VersionId)

// Call this when a paragraph has been saved or removed, with the row that it had before.
pub fn update(edit state: State, now: Moment, address: Address, before: Paragraph?) {
  text = state.shared_text(address) else return erase_all(edit state, address)
  if before is some(paragraph) and paragraph.shared_text() is some(old_text) {
    if old_text == text { return }

    replaced = state.current_versions.get(address) else panic("a shared paragraph has a version")
    state.earlier_versions.insert((address, replaced.id), Earlier { at: replaced.at, paragraph })
  }

  state.current_versions.put(address, Current { id: state.new_version_id(now), at: now })
}

pub fn erase_all(edit state: State, address: Address) {
  state.current_versions.remove(address)
  _ = state.earlier_versions.remove_range(:under(address))
}
