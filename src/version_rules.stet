// What every change does to versions. `State.rules` has this proved for every route and job, and
// none of it runs.
import ./markup { Reference }
import ./state { Address, State }
import ./validity { is_shared, shared_references, Titles }
import ./version_ids { VersionId }

// The words of that version of that paragraph, or none if it's erased or never was.
pub spec fn words_of(state: State, address: Address, id: VersionId) -> Str? {
  current = try state.current_versions.row(address)
  if id == current.id { return (try state.paragraphs.row(address)).shared_text() }
  if id < current.first_id { return none }

  (try state.earlier_versions.row((address, id))).paragraph.shared_text()
}

spec fn last_id(state: State) -> VersionId { state.last_ids.row("version") else 0 }

// Only shared paragraphs have versions, and each version's id has been given out.
pub spec fn has_valid_versions(state: State) -> Bool {
  (every address: Address {
    if state.current_versions.row(address) is some(current) {
      is_shared(state.paragraphs, address) and current.first_id <= current.id <= last_id(state)
    }
  })
    and every address: Address {
      every id: VersionId {
        if state.earlier_versions.row((address, id)) is not none {
          id <= last_id(state) and state.current_versions.row(address)?.id != id
        }
      }
    }
}

pub proof fn new_state_has_valid_versions() { claim has_valid_versions(State {}) }

// Each version has the words that it had before, or else an id that's above every earlier one. So
// no version's words change, and none comes back once it's erased.
pub spec fn keeps_words(before: State, after: State) -> Bool {
  if has_valid_versions(before) {
    has_valid_versions(after) and last_id(after) >= last_id(before) and every address: Address {
      every id: VersionId {
        if words_of(after, address, id) is some(words) {
          words_of(before, address, id) == words or id > last_id(before)
        }
      }
    }
  }
}

pub proof fn only_shared_paragraphs_have_versions(state: State, address: Address, id: VersionId) {
  require has_valid_versions(state), not is_shared(state.paragraphs, address)
  claim words_of(state, address, id) is none
}

// Whether a shared paragraph quotes that version now, by any of its note's titles.
pub spec fn is_quoted(state: State, target: Address, id: VersionId) -> Bool {
  any source: Address { quotes(state, source, target, id) }
}

pub spec fn quotes(state: State, source: Address, target: Address, id: VersionId) -> Bool {
  any reference in shared_references(state.paragraphs, source) {
    is_quote_of(state.titles, reference, target, id)
  }
}

pub spec fn is_quote_of(titles: Titles, it: Reference, target: Address, id: VersionId) -> Bool {
  quotes_name(it, target.paragraph)
    and it.version == id
    and titles.row(it.title_key)?.note == target.note
}

// Whether it quotes some version of a paragraph with this name.
pub spec fn quotes_name(it: Reference, name: Str) -> Bool {
  it.kind is :embed and it.version is not none and it.paragraph == name
}
