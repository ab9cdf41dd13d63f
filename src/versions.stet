// Keeps the versions of shared paragraphs.
//
// A current version's words are just its paragraph's. An edit moves that row to the earlier
// versions, so no text is stored twice.
import server/store
import ./paragraphs { Paragraph }
import ./quotas
import ./state { Address, State }
import ./version_ids { VersionId }

pub data Current { id: VersionId, at: Moment }
pub data Earlier { at: Moment, paragraph: Paragraph, replaced_by: VersionId }
pub type VersionKey = (Address, VersionId)

// Ids only go up, so this has each member's versions in the order that they were replaced.
pub data EarlierIndexes { replaced: store.Index<(Text, VersionId)> }

pub EarlierIndexes is store.Indexes<VersionKey, Earlier> {
  fn add_keys(edit self, _key: VersionKey, earlier: Earlier) {
    @replaced.add((earlier.paragraph.author, earlier.replaced_by))
  }
}

// Call this when a paragraph has been saved or removed, with the row that it had before.
pub fn update(edit state: State, now: Moment, address: Address, before: Paragraph?) {
  text = state.shared_text(address) else return erase_all(edit state, address)
  if before?.shared_text() == text { return }

  new_id = state.new_version_id(now)
  if before is some(paragraph) and not paragraph.is_private {
    Current { id, at } =
      state.current_versions.get(address) else panic("a shared paragraph has a version")
    state.earlier_versions.insert((address, id), Earlier { at, paragraph, replaced_by: new_id })
    keep_to_quota(edit state, paragraph.author)
  }

  state.current_versions.put(address, Current { id: new_id, at: now })
}

fn keep_to_quota(edit state: State, member: Str) {
  if state.count_earlier_versions(member) <= quotas.max_earlier_versions { return }

  by_age = state.earlier_versions.all_by(it => it.replaced).under(member)
  [oldest] = by_age.limit(1).keys() else panic("they were just counted")
  state.earlier_versions.remove(oldest)
}

pub fn erase_all(edit state: State, address: Address) {
  state.current_versions.remove(address)
  _ = state.earlier_versions.remove_range(:under(address))
}
