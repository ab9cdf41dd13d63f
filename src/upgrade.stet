// Upgrades earlier releases' data. There are two upgrades:
// - The version upgrade is for every release that had no versions.
// - The title upgrade is for the earliest of those, in which quotation marks and invisible
//   characters also told titles apart.
//
// They're made in one change, before the server listens, so they're saved whole or not at all.
import error
import system
import unicode
import server/rules
import server/saved_state
import ./audiences { Graph }
import ./embedders
import ./mentions
import ./state { Address, database, Naming, State, title_upgrade, version_upgrade }
import ./titles
import ./validity {
  has_same_mentions, is_in_step, is_told_once, is_told_to_authors, is_valid, repeats_nothing,
  rows_have_notes, Titles,
}
import ./version_rules { keeps_words }
import ./versions
import ./views

// The upgrade would write more than the open store lets one change.
pub data TooLarge {}

pub fn run() {
  // Data that has the later upgrade has the other too.
  if database.state().has_version_upgrade() { return }

  database.change(rules.no_caller(), (state, tx) => {
    tx.allow_when_full()
    apply(edit state, tx.now)
  }) catch error.Error { status: 413, .. } {
    database.close()
    fail TooLarge {}
  }
}

// Requests have to keep that limit, so this opens the store just for the upgrade.
pub fn run_without_limit() {
  options = saved_state.Options { max_change_bytes: system.no_limit }
  with saved_state.Store = database.open(options) {
    run()
    database.close()
  }
}

// What `titles.key` was in those releases.
fn old_key(title: Str) -> Text { unicode.name_key(unicode.words(title).join(" ")) }

// The part of `is_valid` that doesn't depend on which titles match or on what counts as a link, and
// so holds of the old data.
spec fn is_upgradable(state: State) -> Bool {
  rows_have_notes(state)
    and is_told_once(state.notices)
    and is_told_to_authors(state)
    and every source: Address {
      state.paragraphs.row(source) is not none or is_in_step(state, source)
    }
}

spec fn lead_to_same_notes(before: Titles, after: Titles) -> Bool {
  every key: Text {
    if before.row(key) is some(naming) and titles.key(key) returns new_key {
      after.row(new_key)?.note == naming.note
    }
  }
}

pub fn apply(edit state: State, now: Moment) {
  claim if succeeds { state.has_title_upgrade() and state.has_version_upgrade() }
  claim if succeeds and is_upgradable(old state) { is_valid(state) }
  claim if (old state).has_title_upgrade() { identical(state.titles, (old state).titles) }
  claim if succeeds and not (old state).has_title_upgrade() {
    lead_to_same_notes((old state).titles, state.titles)
  }

  claim if succeeds { repeats_nothing((old state).notices, state) }
  claim if succeeds { keeps_words(old state, state) }

  addresses = Set.of(state.paragraphs.all().keys())
  upgrade_versions(edit state, now, addresses)
  connected = if state.has_title_upgrade() { Connected() } else { upgrade_titles(edit state, now) }

  // The notices come last, since they go by the new titles. The new mentions are the text that now
  // reads as a quote, and the links and embeds that now match a title.
  mentions.update_each(edit state, now, addresses)
  announce_connected(edit state, now, connected)
}

// Gives each shared paragraph its first version.
fn upgrade_versions(edit state: State, now: Moment, addresses: Set<Address>) {
  claim keeps_words(old state, state)

  state.upgrades.insert(version_upgrade, now)
  for address in addresses {
    invariant keeps_words(old state, state)

    versions.update(edit state, now, address, none)
  }
}

// For each paragraph, those with a live embed of it that was waiting under the old titles.
type Connected = Map<Address, Set<Address>>

fn upgrade_titles(edit state: State, now: Moment) -> Connected {
  state.upgrades.insert(title_upgrade, now)
  old_titles = copy state.titles
  rekey_titles(edit state)
  newly_connected(state, old_titles)
}

fn rekey_titles(edit state: State) {
  claim if succeeds { lead_to_same_notes((old state).titles, state.titles) }
  claim if succeeds and is_upgradable(old state) { is_upgradable(state) }

  namings = by_new_key(state)
  for key in state.titles.all().keys() {
    if not namings.has(key) { state.titles.remove(key) }
  }

  for key, naming in namings {
    if state.resolve(key) != naming.note { state.titles.put(key, naming) }
  }
}

// Titles of one note that now match become one. If two notes' do, this fails.
fn by_new_key(state: State) -> Map<Text, Naming> {
  claim every key: Text {
    if succeeds and state.titles.row(key) is some(naming) and titles.key(key) returns new_key {
      result.get(new_key)?.note == naming.note
    }
  }

  claim if succeeds and rows_have_notes(state) {
    every key: Text {
      if result.get(key) is some(it) { state.notes.row(it.note) is not none }
    }
  }

  var found = Map<Text, Naming>()
  for (key, naming) in state.titles.all().to_list() {
    prove state.titles.row(key) == naming
    first = found.get_or_insert(titles.key(key), naming)
    if first.note != naming.note { fail clash(state, first, naming) }
  }

  found
}

fn clash(state: State, a: Naming, b: Naming) -> error.Error {
  (by_a, by_b) = (views.summary_of(state, a.note).author, views.summary_of(state, b.note).author)
  error.other(
    "two notes' titles now match: {a.title} (note {a.note}, by {by_a}) and {b.title} (note {b.note}, by {by_b}). Nothing was changed. Delete one of them in the previous release, as renaming it keeps the title"
  )
}

// A quote wasn't waiting, since it was plain text.
fn newly_connected(state: State, old_titles: Titles) -> Connected {
  var found = Connected()
  for row in state.paragraphs.all() {
    for reference in row.read(it => it.references()) {
      if reference.kind is :embed
          and reference.version is none
          and reference.paragraph is some(paragraph)
          and state.resolve(reference.title_key) is some(note)
          and not old_titles.has(old_key(reference.title)) {
        found.get_or_insert(Address { note, paragraph }, Set()).add(row.key())
      }
    }
  }

  found
}

// Announces that paragraphs have appeared, but only by way of the embeds that were waiting for
// them. `waited` has the paragraphs with those embeds. Some may be private, so its order mustn't
// show.
fn announce_connected(edit state: State, now: Moment, waited: Connected) {
  claim has_same_mentions((old state).notices, state.notices)

  if waited.is_empty() { return }

  var graph = Graph()
  for (id, note) in state.notes.all().to_list() {
    targets = note.order
      .map(name => Address { note: id, paragraph: name })
      .filter(it => waited.has(it) and state.shared_text(it) is not none)
    if targets.is_empty() { continue }

    direct = graph.embedders_by_name(state, state.title_keys(id))
    for target in targets {
      connected = direct[target.paragraph].filter(at => waited[target].has(graph.address(at)))
      embedders.tell(edit state, now, target, :appeared, graph.audience(state, connected))
    }
  }
}
