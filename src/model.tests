// A slow, plain model of the notebook. It's written from SPEC.md, README.md and NOTES.md, and calls
// none of the notebook's code, though it builds the same replies. It looks forward from each
// reader, where the notebook looks back from a change.
import ./expansion { Part, Resolved, Status, Words }
import ./history { VersionView }
import ./inbox { ChangeView, EventView, MentionView }
import ./notices { How }
import ./views { NoteView, ParagraphView, Place, Summary }
import ./waiting { Waiting }

// There are few of each, so that steps often meet.
pub type Member = ann | bo | cy
pub type Slot = p | q

// The titles. Those with the same rank match, and lists are in the order of the ranks.
pub table Word | text: Str       | rank: Int {
  blue         | "blue"          | 0
  gold         | "gold"          | 1
  soft_gold    | "go\u{ad}ld"    | 1
  green        | "green"         | 2
  red          | "red's"         | 3
  curly_red    | "red’s"         | 3
  turned_red   | "red‘s\u{200b}" | 3
}

pub type Piece =
  | words
  | sentence_end
  | link(Word)
  | link_to(Word, Slot)
  | embed(Word, Slot)
  | quote(Word, Slot, Text)

pub data Body { pieces: List<Piece>, is_private: Bool }
pub data Note { id: Text, author: Member, titles: List<Word>, bodies: Map<Slot, Body> }

// Before the upgrade, each Word only matched itself.
pub data Model {
  notes: List<Note> = [],
  has_title_upgrade: Bool = true,
  tells_of_quotes: Bool = true,  // Earlier releases took them for plain text.
  versions: List<Version> = [],  // all that were ever made, with the oldest first
}

pub data Version { spot: Spot, view: VersionView, is_erased: Bool = false }

fn Piece.written(self) -> Text {
  match self {
    :words => "words"
    :sentence_end => "? "
    :link(word) => "[[{word.text}]]"
    :link_to(word, slot) => "[[{word.text}#{slot.name}]]"
    :embed(word, slot) => "![[{word.text}#{slot.name}]]"
    :quote(word, slot, id) => "![[{word.text}#{slot.name}@{id}]]"
  }
}

fn Piece.target(self) -> (Word, Slot?)? {
  match self {
    :words | :sentence_end => none
    :link(word) => (word, none)
    :link_to(word, slot) | :embed(word, slot) | :quote(word, slot, _) => (word, slot)
  }
}

fn Piece.is_embed(self) -> Bool { self is :embed(_, _) | :quote(_, _, _) }

pub fn Body.written(self) -> Text { "<{@pieces.map(piece => piece.written()).join("")}>" }

// The sentence that holds the piece at this position.
fn Body.sentence(self, at: Int) -> Text {
  var sentence = "<"
  for i, piece in @pieces {
    sentence += piece.written()
    if piece is not :sentence_end { continue }
    if i > at { return sentence.trim() }
    sentence = ""
  }

  sentence + ">"
}

pub fn Note.has_title(self, word: Word) -> Bool { @titles.any(it => it.rank == word.rank) }

pub fn Model.find(self, word: Word) -> Note? {
  try @notes.first_where(note => if @has_title_upgrade {
    note.has_title(word)
  } else {
    note.titles.has(word)
  })
}

fn Note.body_for(self, reader: Member, slot: Slot) -> Body? {
  body = try @bodies.get(slot)
  if body.is_private and reader != @author { none } else { body }
}

// What the reader sees of a paragraph. Each embed that they come across is added to `met`, with how
// deep it is.
fn Model.render(
  self,
  reader: Member,
  note: Note,
  slot: Slot,
  path: [Text],
  edit met: Set<(Word, Slot, Int)>,
) -> Text? {
  body = try note.body_for(reader, slot)
  inside = path + ["{note.id}#{slot.name}"]
  var text = "<"
  for piece in body.pieces {
    if piece is :quote(title, quoted, _) {
      if @tells_of_quotes { met.add((title, quoted, path.size)) }
      text += @quoted(piece)?.words else "{piece.written()} ({@status(reader, piece, []).name})"
      continue
    }

    :embed(word, wanted) = piece else {
      text += piece.written()
      continue
    }

    met.add((word, wanted, path.size))
    text += match @find(word) {
      none => "{piece.written()} (waiting)"
      some(target) if inside.has("{target.id}#{wanted.name}") => "{piece.written()} (looped)"
      some(target) =>
        @render(reader, target, wanted, inside, edit met) else "{piece.written()} (unavailable)"
    }
  }

  text + ">"
}

data Quoted { words: Text, is_outdated: Bool }

// Returns none unless the piece is a quote that's connected.
fn Model.quoted(self, piece: Piece) -> Quoted? {
  :quote(word, slot, id) = piece else return none
  kept = @versions_of(Spot { note: (try @find(word)).id, slot })
  age = try kept.find_where(it => it.version == id)
  Quoted { words: kept[age].source, is_outdated: age > 0 }
}

fn Note.title(self) -> Word { @titles[@titles.size - 1] }

fn Note.summary(self) -> Summary {
  Summary { id: @id, title: @title().text, author: @author.name }
}

fn Note.place(self, slot: Slot) -> Place { Place { note: @summary(), paragraph: slot.name } }

fn Model.status(self, reader: Member, piece: Piece, path: [(Text, Slot)]) -> Status {
  (word, wanted) = piece.target() else panic("only a link or an embed has a status")
  note = @find(word) else return :waiting
  slot = wanted else return :connected
  if note.body_for(reader, slot) is none { return :unavailable }
  if piece is :quote(_, _, _) and @quoted(piece) is none { return :unavailable }
  if piece is :embed(_, _) and path.has((note.id, slot)) { :looped } else { :connected }
}

// The parts of a paragraph that the reader may read, inside the paragraphs in `path`.
fn Model.parts(self, reader: Member, note: Note, slot: Slot, path: [(Text, Slot)]) -> List<Part> {
  (depth, inside) = (path.size, path + [(copy note.id, slot)])
  var parts = List<Part>(), text = "<"
  for piece in note.bodies[slot].pieces {
    (word, wanted) = piece.target() else {
      text += piece.written()
      continue
    }

    if not text.is_empty() {
      parts.push(:text(Words { depth, text: replace(edit text, "") }))
    }

    resolved = Resolved {
      depth,
      text: piece.written(),
      status: @status(reader, piece, inside),
      note: @find(word)?.summary(),
      paragraph: wanted.map(it => copy it.name),
      version: if piece is :quote(_, _, id) { id } else { none },
      outdated: @quoted(piece)?.is_outdated,
    }

    parts.push(if piece.is_embed() { :embed(resolved) } else { :link(resolved) })
    if @quoted(piece) is some(it) {
      parts.push(:text(Words { depth: depth + 1, text: it.words }))
    }

    if piece is :embed(_, next) and resolved.status is :connected and @find(word) is some(target) {
      parts += @parts(reader, target, next, inside)
    }
  }

  parts + [:text(Words { depth, text: text + ">" })]
}

pub fn Model.note_view(self, reader: Member, note: Note) -> NoteView {
  var paragraphs = List<ParagraphView>(), met = Set<(Word, Slot, Int)>()
  for slot, body in note.bodies {
    text = @render(reader, note, slot, [], edit met) else continue
    paragraphs.push(ParagraphView {
      name: slot.name,
      private: body.is_private,
      version: @versions_of(Spot { note: note.id, slot }).first()?.version,
      source: body.written(),
      text,
      parts: @parts(reader, note, slot, []),
    })
  }

  Summary { id, title, author } = note.summary()
  var old_words = note.titles.filter(it => it.rank != note.title().rank).sorted_by(it => it.rank)
  old_words.dedup_by(it => it.rank)
  old_titles: List<Text> = old_words.map(word => copy word.text)
  NoteView { id, title, old_titles, author, paragraphs }
}

pub fn Model.waiting_for(self, reader: Member) -> List<Waiting> {
  var waiting = List<Waiting>()
  for rank in Set.of(Word.all.filter(it => @find(it) is none).map(it => it.rank)) {
    var sources = List<Place>(), spellings = List<Word>()
    for note in @notes.sorted_by(it => it.id) {
      for slot in Slot.all {
        body = note.body_for(reader, slot) else continue
        words = body.pieces.filter_map(piece => piece.target()?.0)
        spellings.push(words.first_where(it => it.rank == rank) else continue)
        sources.push(note.place(slot))
      }
    }

    if not sources.is_empty() {
      waiting.push(Waiting { title: spellings[0].text, count: sources.size, sources })
    }
  }

  waiting
}

// A note's id, and a slot in it.
pub data Spot { note: Text, slot: Slot }

// Those that aren't erased, with the newest first.
pub fn Model.versions_of(self, spot: Spot) -> List<VersionView> {
  @versions.filter(it => it.spot == spot and not it.is_erased).map(it => it.view).reversed()
}

// Returns none if the reader can't read the paragraph.
pub fn Model.versions_for(self, reader: Member, spot: Spot) -> List<VersionView>? {
  _ = try @with_id(spot.note)?.body_for(reader, spot.slot)
  @versions_of(spot)
}

pub fn Model.spots(self) -> List<Spot> {
  @notes.flat_map(note => Slot.all.map(slot => Spot { note: note.id, slot }))
}

fn Model.shared_text(self, spot: Spot) -> Text? {
  note = try @with_id(spot.note)
  body = try note.bodies.get(spot.slot)
  if body.is_private { none } else { body.written() }
}

// Call this after each step. The rules only say that an id is new, so `id_of` gives the real one.
pub fn Model.update_versions(edit self, now: Moment, id_of: fn(Spot) -> Text) {
  for i in 0..@versions.size {
    if @shared_text(@versions[i].spot) is none { @versions[i].is_erased = true }
  }

  for spot in @spots() {
    source = @shared_text(spot) else continue
    if @versions_of(spot).first()?.source == source { continue }

    version = id_of(spot)
    expect @versions.all(it => it.view.version != version)
    @versions.push(Version { spot, view: VersionView { version, at: now, source } })
  }
}

// The earlier versions that no shared paragraph quotes.
pub fn Model.unquoted_versions(self, spot: Spot) -> List<Text> {
  var ids: List<Text> = @versions_of(spot).map(it => it.version)
  if not ids.is_empty() { _ = ids.remove(0) }
  for note in @notes {
    for _, body in note.bodies {
      if body.is_private { continue }

      for piece in body.pieces {
        :quote(word, slot, id) = piece else continue
        if @find(word)?.id == spot.note and slot == spot.slot { ids.retain(it => it != id) }
      }
    }
  }

  ids
}

pub fn Model.erase(edit self, ids: [Text]) {
  for edit it in @versions {
    if ids.has(it.view.version) { it.is_erased = true }
  }
}

pub data Mention { from: Spot, is_embed: Bool, note: Text, slot: Slot? }

fn Model.with_id(self, id: Str) -> Note? { try @notes.first_where(note => note.id == id) }

// Each link or embed of the member's notes in others' shared paragraphs, and its first sentence.
pub fn Model.mentions_of(self, member: Member) -> Map<Mention, Text> {
  var found = Map<Mention, Text>()
  for note in @notes.filter(it => it.author != member) {
    for slot, body in note.bodies {
      if body.is_private { continue }

      for at, piece in body.pieces {
        if piece is :quote(_, _, _) and not @tells_of_quotes { continue }

        (word, wanted) = piece.target() else continue
        target = @find(word) else continue
        from = Spot { note: note.id, slot }
        mention = Mention { from, is_embed: piece.is_embed(), note: target.id, slot: wanted }
        if target.author == member and not found.has(mention) { found[mention] = body.sentence(at) }
      }
    }
  }

  found
}

// The note and the text that an embed leads this reader to.
fn Model.embedded(self, reader: Member, word: Word, slot: Slot) -> (Note, Text)? {
  note = try @find(word)
  (note, (try note.body_for(reader, slot)).written())
}

// An embed that a member comes across in their own paragraph `via`.
data Sighting { word: Word, slot: Slot, via: Spot, depth: Int }

fn Model.sightings(self, member: Member) -> List<Sighting> {
  var found = List<Sighting>()
  for note in @notes.filter(it => it.author == member) {
    for own in Slot.all {
      var met = Set<(Word, Slot, Int)>()
      _ = @render(member, note, own, [], edit met)
      via = Spot { note: note.id, slot: own }
      for (word, slot, depth) in met { found.push(Sighting { word, slot, via, depth }) }
    }
  }

  found
}

// `note` is as it was at the time, and `was` is a version's id.
pub data Change { note: Summary, slot: Slot, how: How, via: Spot, was: Text? = none }

pub fn Change.target(self) -> Spot { Spot { note: @note.id, slot: @slot } }

// The paragraphs that the member's own notes show differently after someone else's step. Each is
// listed with every one of the member's paragraphs that's nearest to it.
pub fn changes_for(member: Member, before: Model, after: Model) -> List<Change> {
  var found = List<(Change, Int)>()
  for Sighting { word, slot, via, depth } in before.sightings(member) {
    (note, _) = before.embedded(member, word, slot) else continue
    if after.embedded(member, word, slot) is none {
      found.push((Change { note: note.summary(), slot, how: :vanished, via }, depth))
    }
  }

  // A paragraph doesn't change because some text begins to read as a quote of it.
  sightings = Model { ..after, tells_of_quotes: before.tells_of_quotes }.sightings(member)
  for Sighting { word, slot, via, depth } in sightings {
    (note, now) = after.embedded(member, word, slot) else continue
    how: How = match before.embedded(member, word, slot) {
      none => :appeared
      some((_, text)) => if text == now { continue } else { :edited }
    }

    earlier = before.versions_of(Spot { note: note.id, slot })
    was: Text? = if how is :edited { earlier.first()?.version } else { none }
    found.push((Change { note: note.summary(), slot, how, via, was }, depth))
  }

  found
    .filter(((it, depth)) => found.all(((other, d)) => other.target() != it.target() or depth <= d))
    .map(((change, _)) => change)
}

pub type About = mention(Mention) | change(Change)

// How a notice reads now.
pub fn Model.event_view(self, member: Member, about: About) -> EventView {
  match about {
    :mention(mention) => {
      shown = MentionView {
        note: @with_id(mention.note)?.summary() else panic("a mention leads to a note"),
        paragraph: mention.slot.map(it => copy it.name),
        from: @place(mention.from) else panic("a mention is in a paragraph"),
        sentence: @mentions_of(member)[mention],
      }

      if mention.is_embed { :embedded(shown) } else { :linked(shown) }
    }
    :change(Change { note, slot, how, via, was }) => :changed(ChangeView {
      note: @with_id(note.id)?.summary() else note,
      paragraph: slot.name,
      how,
      source: @with_id(note.id)?.body_for(member, slot)?.written(),
      was: @versions.first_where(it => it.view.version == was and not it.is_erased)?.view.source,
      via: @place(via),
    })
  }
}

fn Model.place(self, spot: Spot) -> Place? {
  note = try @with_id(spot.note)
  if note.bodies.has(spot.slot) { note.place(spot.slot) } else { none }
}
