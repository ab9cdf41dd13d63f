// Keeps the versions of shared paragraphs.
//
// A current version's words are just its paragraph's. An edit moves that row to the earlier
// versions, so no text is stored twice.
import json
import server/http
import server/jobs
import server/saved_state { Tx }
import server/store
import ./embed_index { quoted }
import ./paragraphs { Paragraph }
import ./quotas
import ./state { Address, database, State }
import ./validity { is_valid, shared_references }
import ./version_ids { VersionId }
import ./version_rules { is_quote_of, is_quoted, keeps_words, quotes, quotes_name }

// `first_id` is the version that the paragraph was last shared with. All before it are erased.
pub data Current { id: VersionId, at: Moment, first_id: VersionId }

pub data Earlier { at: Moment, paragraph: Paragraph, replaced_by: VersionId }
pub type VersionKey = (Address, VersionId)

// Ids only go up, so this has each member's versions in the order that they were replaced.
pub data EarlierIndexes { replaced: store.Index<(Text, VersionId)> }

pub EarlierIndexes is store.Indexes<VersionKey, Earlier> {
  fn add_keys(edit self, _key: VersionKey, earlier: Earlier) {
    @replaced.add((earlier.paragraph.author, earlier.replaced_by))
  }
}

// A member, and a paragraph of theirs whose erased versions still have rows.
pub type SweepKey = (Text, Address)
pub data SweepIndexes { due: store.Due }

pub SweepIndexes is store.Indexes<SweepKey, Moment> {
  fn add_keys(edit self, _key: SweepKey, due: Moment) { @due.add(due) }
}

// Call this when a paragraph has been saved or removed, with the row that it had before.
pub fn update(edit state: State, now: Moment, address: Address, before: Paragraph?) {
  text = state.shared_text(address)
  if before is some(paragraph) and paragraph.shared_text() is some(old_text) {
    new_text = text else return erase_all(edit state, now, paragraph.author, address)
    if new_text != old_text { add_next(edit state, now, address, paragraph) }
  } else if text is not none {
    id = state.new_version_id(now)
    state.current_versions.insert(address, Current { id, at: now, first_id: id })
  }
}

fn add_next(edit state: State, now: Moment, address: Address, replaced: Paragraph) {
  was = state.current_versions.get(address) else panic("a shared paragraph has a version")
  id = state.new_version_id(now)
  state.current_versions.put(address, Current { ..was, id, at: now })
  earlier = Earlier { at: was.at, paragraph: replaced, replaced_by: id }
  state.earlier_versions.insert((address, was.id), earlier)
  keep_to_quota(edit state, replaced.author)
}

fn keep_to_quota(edit state: State, member: Str) {
  if state.count_earlier_versions(member) <= quotas.max_earlier_versions { return }

  // The rows of erased versions go first, so they never cost the member one that's kept.
  if state.sweeps.all().under(member).limit(1).keys() is [key] { return sweep(edit state, key) }

  by_age = state.earlier_versions.all_by(it => it.replaced).under(member)
  [oldest] = by_age.limit(1).keys() else panic("they were just counted")
  state.earlier_versions.remove(oldest)
}

// These count a paragraph's earlier versions.
pub data Pruned { erased: Int, kept: Int }
pub Pruned is json.Json

// Erases the paragraph's earlier versions, apart from those that a shared paragraph quotes.
pub fn prune(edit state: State, address: Address) -> Pruned {
  claim every at: Address {
    every id: VersionId {
      goes = at == address and state.is_since_shared(at, id) and not is_quoted(old state, at, id)
      state.earlier_versions.row((at, id))
        == if goes { none } else { (old state).earlier_versions.row((at, id)) }
    }
  }

  spared = quoted_ids(state, address)
  rows = state.earlier_versions.all().under(address).keys()
  earlier = rows.filter(((_, id)) => state.is_since_shared(address, id))
  unquoted = earlier.filter(((_, id)) => not spared.has(id))
  prove every key: VersionKey {
    rows.has(key) == (key.0 == address and state.earlier_versions.row(key) is not none)
  }

  for done, row in unquoted {
    invariant every key: VersionKey {
      state.earlier_versions.row(key)
        == if unquoted[..done].has(key) { none } else { (old state).earlier_versions.row(key) }
    }

    state.earlier_versions.remove(row)
  }

  Pruned { erased: unquoted.size, kept: earlier.size - unquoted.size }
}

// Everyone can see which versions were spared. So a private paragraph's quotes would give it away,
// and don't count even if it has the same author.
fn quoted_ids(state: State, target: Address) -> Set<VersionId> {
  claim every id: VersionId { result.has(id) == is_quoted(state, target, id) }

  var ids = Set<VersionId>()
  sources = quoters_of(state, target)
  for source in sources {
    invariant every it: Address {
      every id: VersionId {
        if quotes(state, it, target, id) { _rest.has(it) or ids.has(id) }
      }
    }

    ids.add_all(ids_quoted_by(state, source, target))
  }

  ids
}

fn ids_quoted_by(state: State, source: Address, target: Address) -> Set<VersionId> {
  claim every id: VersionId { result.has(id) == quotes(state, source, target, id) }

  references = state.paragraphs.get(source)?.shared_references() else panic("it's shared")
  var ids = Set<VersionId>()
  for done, reference in references {
    invariant every id: VersionId {
      ids.has(id) == any i in 0..done { is_quote_of(state.titles, references[i], target, id) }
    }

    if reference.kind is :embed
        and reference.version is some(id)
        and reference.paragraph == target.paragraph
        and state.resolve(reference.title_key) == target.note {
      ids.add(id)
    }
  }

  ids
}

// The shared paragraphs that quote this one, by any of its note's titles.
fn quoters_of(state: State, target: Address) -> Set<Address> {
  claim every source: Address {
    every id: VersionId {
      if quotes(state, source, target, id) { result.has(source) }
    }
  }

  var sources = Set<Address>()
  keys = state.title_keys(target.note)
  for done, key in keys {
    invariant every source: Address {
      every it in shared_references(state.paragraphs, source) {
        if quotes_name(it, target.paragraph) and keys[..done].has(it.title_key) {
          sources.has(source)
        }
      }
    }

    quote = embed_index.shared_key(key, target.paragraph, quoted)
    found = state.paragraphs.all_with_key(it => it.embeds, quote).keys()
    prove every source: Address {
      every it in shared_references(state.paragraphs, source) {
        if quotes_name(it, target.paragraph) and it.title_key == key { found.has(source) }
      }
    }

    sources.extend(found)
  }

  sources
}

// Removing thousands of rows takes more memory than a full store has left, and that mustn't keep a
// paragraph shared. So this only puts them out of reach, and a job removes them.
pub fn erase_all(edit state: State, now: Moment, author: Str, address: Address) {
  state.current_versions.remove(address)

  // Two rows go now, since it takes more than one to make room for the job's.
  for key in state.earlier_versions.all().under(address).limit(2).keys() {
    state.earlier_versions.remove(key)
  }

  if state.earlier_versions.count_under(address) > 0 { state.sweeps.put((author, address), now) }
}

const rows_per_sweep = 100

pub fn add_job(edit router: http.Router<Text>) {
  router.background(() => jobs.when_due(database, state => state.sweeps.times(it => it.due), step))
}

fn step(edit state: State, edit tx: Tx, key: SweepKey) {
  claim if is_valid(old state) { is_valid(state) }
  claim keeps_words(old state, state)

  tx.allow_when_full()
  sweep(edit state, key)
}

// Removes some of the rows of a paragraph's erased versions. It may have been shared again since.
fn sweep(edit state: State, key: SweepKey) {
  claim every address: Address {
    every id: VersionId {
      state.earlier_versions.row((address, id)) == (old state).earlier_versions.row((address, id))
        or (state.earlier_versions.row((address, id)) is none
          and not state.is_since_shared(address, id))
    }
  }

  oldest = state.earlier_versions.all().under(key.1).limit(rows_per_sweep + 1).keys()
  erased = oldest.filter(((address, id)) => not state.is_since_shared(address, id))
  for row in erased.first_items(rows_per_sweep) { state.earlier_versions.remove(row) }
  if erased.size > rows_per_sweep {
    _ = state.sweeps.update(key, due => { due += 1ms })
  } else {
    state.sweeps.remove(key)
  }
}
