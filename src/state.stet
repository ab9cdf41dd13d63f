// The stored data, and the rules that it follows. Rows are kept in memory, and each change is
// synced to a log on disk before its response is sent.
import json
import server/saved_state { Tx }
import server/store
import ./access { Viewer }
import ./embed_index { Embed, live, quoted }
import ./notices { Inbox, Notice, NoticeIndexes, NoticeKey }
import ./paragraphs { Paragraph }
import ./quotas
import ./titles { Title }
import ./validity { is_shared, is_valid }
import ./version_ids { VersionId }
import ./version_rules { has_valid_versions, keeps_words, words_of }
import ./versions { Current, Earlier, EarlierIndexes, SweepIndexes, SweepKey, VersionKey }

pub data Note {
  author: Text,  // a member's id
  author_name: Text,
  title: Title,
  order: List<Text> = [],  // the names of its paragraphs, including the private ones
}

pub data NoteIndexes { title: store.Index<Text> }

pub NoteIndexes is store.Indexes<Text, Note> {
  fn add_keys(edit self, _id: Text, note: Note) { @title.add(titles.key(note.title)) }
}

// A title that a note has, or once had.
pub data Naming { note: Text, author: Text, title: Title }
pub data NamingIndexes { note: store.Index<Text>, author: store.Index<Text> }

pub NamingIndexes is store.Indexes<Text, Naming> {
  fn add_keys(edit self, _key: Text, naming: Naming) {
    @note.add(naming.note)
    @author.add(naming.author)
  }
}

// A note's id, and the name of a paragraph in it.
pub data Address { note: Text, paragraph: Text }
pub Address is Ordered
pub Address is json.Json { is_saved = true }  // as a job in src/backlog.stet

// References are found by title and not by note, so one that's waiting is kept like any other.
pub data ParagraphIndexes {
  author: store.Index<Text>,             // with its weight as the amount
  mentions: store.Index<Text>,           // the key of each title that it links to or embeds from
  embeds: store.Index<embed_index.Key>,  // each of its live embeds and quotes
}

pub ParagraphIndexes is store.Indexes<Address, Paragraph> {
  fn add_keys(edit self, _address: Address, paragraph: Paragraph) {
    claim if paragraph.shared_references() is some(references) {
      every reference in references { @mentions.has(reference.title_key) }
    }

    claim if paragraph.shared_references() is some(references) {
      every it in references {
        if it.kind is :embed and it.paragraph is some(name) and it.version is not none {
          @embeds.has(embed_index.shared_key(it.title_key, name, quoted))
        }
      }
    }

    @author.add_amount(paragraph.author, paragraph.weight())
    reader = embed_index.reader_of(paragraph)
    for reference in paragraph.references() {
      @mentions.add(reference.title_key)
      if reference.kind is :embed and reference.paragraph is some(name) {
        form = if reference.version is none { live } else { quoted }
        @embeds.add(Embed { title_key: reference.title_key, paragraph: name, reader, form }.key())
      }
    }
  }
}

pub type State {
  // By id.
  pub notes: store.Table<Text, Note, store.InMemory, NoteIndexes> = store.Table(),
  // By `titles.key`.
  pub titles: store.Table<Text, Naming, store.InMemory, NamingIndexes> = store.Table(),
  pub paragraphs: store.Table<Address, Paragraph, store.InMemory, ParagraphIndexes> = store.Table(),
  pub notices: store.Table<NoticeKey, Notice, store.InMemory, NoticeIndexes> = store.Table(),
  // By member.
  pub inboxes: store.Table<Text, Inbox> = store.Table(),
  // When each upgrade was made, by name. An earlier release starts only while this is empty. A
  // field that isn't a table would shut it out as soon as the store was opened.
  pub upgrades: store.Table<Text, Moment> = store.Table(),
  pub current_versions: store.Table<Address, Current> = store.Table(),
  // This may still have erased versions' rows, so read it by `State.version`.
  pub earlier_versions: store.Table<VersionKey, Earlier, store.InMemory, EarlierIndexes> =
    store.Table(),
  pub sweeps: store.Table<SweepKey, Moment, store.InMemory, SweepIndexes> = store.Table(),
  // Its one row has the last id that a version was given. It's a table, as `upgrades` is.
  pub last_ids: store.Table<Text, VersionId> = store.Table(),
  // The paragraphs that have been taken back and have no job to announce that yet. A key is an
  // Address as a pair, since only a tuple can be searched by its first part, the note. A row has to
  // fit in the room that `current_versions` frees, so it has no value and no index.
  pub unannounced: store.Table<(Text, Text), ()> = store.Table(),
}

pub State is store.Tables

pub const database = saved_state.Database<State>.new()

// The names of the upgrades in src/upgrade.stet.
pub const title_upgrade = "look-alike titles"
pub const version_upgrade = "versions"

pub fn State.has_title_upgrade(self) -> Bool { @upgrades.has(title_upgrade) }

pub fn State.has_version_upgrade(self) -> Bool { @upgrades.has(version_upgrade) }

// Returns the id of the note that has, or once had, the title with this key.
pub fn State.resolve(self, title_key: Str) -> Text? { @titles.get(title_key)?.note }

// The keys of all the titles that a note has had.
pub fn State.title_keys(self, id: Str) -> List<Text> {
  claim every key: Text { result.has(key) == (@titles.row(key)?.note == id) }

  @titles.all_with_key(it => it.note, id).keys()
}

pub spec fn State.may_read(self, viewer: Viewer, address: Address) -> Bool {
  @paragraphs.row(address) is some(it) and (not it.is_private or it.author == viewer.id)
}

pub spec fn State.has_text(self, address: Address, text: Str) -> Bool {
  @paragraphs.row(address) is some(it) and it.has_text(text)
}

// Returns none if the paragraph doesn't exist, or the viewer may not read it.
pub fn State.text_for(self, viewer: Viewer, address: Address) -> Text? {
  claim (result is not none) == @may_read(viewer, address)
  claim if result is some(text) { @has_text(address, text) }

  paragraph = try @paragraphs.get(address)
  try paragraph.text_for(viewer)
}

// Returns none if the paragraph doesn't exist, or is private.
pub fn State.shared_text(self, address: Address) -> Text? {
  claim (result is not none) == is_shared(@paragraphs, address)
  claim if result is some(text) { @has_text(address, text) }

  paragraph = try @paragraphs.get(address)
  try paragraph.shared_text()
}

pub data Version { at: Moment, text: Text }

// Returns none if the paragraph has no such version, current or earlier.
pub fn State.version(self, address: Address, id: VersionId) -> Version? {
  claim if result is not none { is_shared(@paragraphs, address) }
  claim if has_valid_versions(self) { result?.text == words_of(self, address, id) }

  if not @is_since_shared(address, id) { return none }

  text = try @shared_text(address)
  if @earlier_versions.get((address, id)) is some(earlier) {
    return Version { at: earlier.at, text: try earlier.paragraph.shared_text() }
  }

  current = try @current_versions.get(address)
  if current.id == id { Version { at: current.at, text } } else { none }
}

// Returns false if the paragraph has been private or deleted since it had a version with this id.
pub fn State.is_since_shared(self, address: Address, id: VersionId) -> Bool {
  @current_versions.get(address) is some(current) and current.first_id <= id
}

pub fn State.current_id(self, address: Address) -> VersionId? { @current_versions.get(address)?.id }

pub fn State.count_earlier_versions(self, member: Str) -> Int {
  @earlier_versions.all_by(it => it.replaced).under(member).count()
}

pub fn State.last_version_id(self) -> VersionId { @last_ids.get("version") else 0 }

pub fn State.new_version_id(edit self, now: Moment) -> VersionId {
  id = version_ids.next(@last_version_id(), now)
  @last_ids.put("version", id)
  id
}

pub fn State.inbox(self, member: Str) -> Inbox { @inboxes.get(member) else Inbox {} }

// How many of the member's notices are about this author's changes.
pub fn State.count_changes(self, member: Str, author_name: Str) -> Int {
  @notices.count_by(it => it.changer, (member, author_name))
}

pub fn State.deliver(edit self, member: Str, take notice: Notice) {
  var inbox = @inbox(member)
  inbox.latest += 1
  @notices.insert((member, inbox.latest), notice)
  @inboxes.put(member, inbox)
}

pub State is saved_state.Stored {
  keeps_members = true
  keeps_jobs = true

  // This runs after every change, whichever route made it. If a rule is broken, nothing is saved.
  fn rules(before: State, after: State, edit tx: Tx) {
    // A new table won't compile until it's listed here.
    State {
      notes: _,
      titles: _,
      paragraphs: _,
      notices: _,
      inboxes: _,
      upgrades: _,
      current_versions: _,
      earlier_versions: _,
      sweeps: _,
      last_ids: _,
      unannounced: _,
    } = after

    // These are proved, as well as checked.
    upgraded_once = tx.keeps_rule("the data is upgraded only once", upgrades_stay(before, after))
    proved require upgraded_once

    own_notes =
      tx.keeps_rule("only its author changes a note", only_own_notes(before, after, tx.user_id))
    proved require own_notes

    own_paragraphs = tx.keeps_rule(
      "only a note's author changes its paragraphs",
      only_own_paragraphs(before, after, tx.user_id),
    )
    proved require own_paragraphs

    lasting_titles = tx.keeps_rule(
      "a title leads to its note for as long as the note exists",
      titles_stay(before, after),
    )
    proved require lasting_titles

    own_titles = tx.keeps_rule(
      "only its author gives a note a title",
      only_own_titles(before, after, tx.user_id),
    )
    proved require own_titles

    own_inbox = tx.keeps_rule(
      "an inbox's numbers only go up, and only its owner reads it",
      inboxes_only_advance(before, after, tx.user_id),
    )
    proved require own_inbox

    // These are only checked.
    tx.guard_rule(
      "a title leads to the same note after the upgrade",
      title_upgrade_only_moves(before, after),
    )
    tx.guard_rule(
      "an author's changes take a bounded part of each inbox",
      changes_fit(before, after),
    )
    tx.guard_rule(
      "only its author replaces or erases a version",
      only_own_versions(before, after, tx.user_id),
    )
    tx.guard_rule("a member keeps a bounded number of versions", versions_fit(before, after))

    // These are only proved. Checking the first would parse a paragraph again for each notice.
    if not tx.skips_proof {
      proved require if is_valid(before) { is_valid(after) }
      proved require keeps_words(before, after)
    }
  }
}

fn upgrades_stay(before: State, after: State) -> Bool {
  after.upgrades.all_old_rows(before.upgrades, _ => false)
}

fn only_own_notes(before: State, after: State, user_id: Str) -> Bool {
  after.notes.all_old_rows(before.notes, note => note.author == user_id)
    and after.notes.all_new_values(before.notes, note => note.author, id => id == user_id)
}

fn only_own_paragraphs(before: State, after: State, user_id: Str) -> Bool {
  after.paragraphs.all_changes(before.paragraphs, (address, _, paragraph) => {
    note = after.notes.get(address.note) else before.notes.get(address.note)
    note?.author == user_id and (paragraph is none or paragraph?.author == user_id)
  })
}

// This change moves everyone's titles to new keys, so it has its own rule in place of the two
// others on titles.
fn is_title_upgrade(before: State, after: State) -> Bool {
  after.has_title_upgrade() and not before.has_title_upgrade()
}

fn title_upgrade_only_moves(before: State, after: State) -> Bool {
  not is_title_upgrade(before, after) or after.titles.all_changes(before.titles, (key, was, _) => {
    was is none or after.titles.get(titles.key(key))?.note == was?.note
  })
}

fn titles_stay(before: State, after: State) -> Bool {
  is_title_upgrade(before, after)
    or after.titles.all_old_rows(before.titles, naming => not after.notes.has(naming.note))
}

fn only_own_titles(before: State, after: State, user_id: Str) -> Bool {
  is_title_upgrade(before, after)
    or after.titles.all_new_values(
      before.titles,
      naming => naming.note,
      id => after.notes.get(id)?.author == user_id,
    )
}

fn inboxes_only_advance(before: State, after: State, user_id: Str) -> Bool {
  after.inboxes.all_changes(before.inboxes, (member, old_inbox, new_inbox) => {
    (was, now) = (old_inbox else Inbox {}, new_inbox else Inbox {})
    now.latest >= was.latest
      and (now.read_through == was.read_through
        or (member == user_id and was.read_through < now.read_through <= now.latest))
  })
}

// An inbox that an older release filled may stay over the limit.
fn changes_fit(before: State, after: State) -> Bool {
  after.notices.all_changes(before.notices, ((member, _), _, notice) => {
    some(:change(change)) = notice?.event else return true
    count = after.count_changes(member, change.author_name)
    count <= quotas.max_changes_per_author
      or count <= before.count_changes(member, change.author_name)
  })
}

fn only_own_versions(before: State, after: State, user_id: Str) -> Bool {
  own_current = after.current_versions.all_changes(before.current_versions, (address, was, _) => {
    was is none or before.notes.read(address.note, note => note.author) == user_id
  })

  own_earlier = after.earlier_versions.all_changes(before.earlier_versions, (key, was, _) => {
    was is none or was?.paragraph.author == user_id or not before.is_since_shared(key.0, key.1)
  })

  own_current and own_earlier
}

fn versions_fit(before: State, after: State) -> Bool {
  after.earlier_versions.all_new_values(
    before.earlier_versions,
    it => it.paragraph.author,
    author => after.count_earlier_versions(author) <= quotas.max_earlier_versions,
  )
}
