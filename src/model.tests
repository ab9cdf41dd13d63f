// A slow, plain model of the notebook. It's written from SPEC.md and NOTES.md, and calls none of
// the notebook's code, though it builds the same replies. It looks forward from each reader, where
// the notebook looks back from a change.
import ./expansion { Part, Resolved, Status, Words }
import ./views { NoteView, ParagraphView, Place, Summary }
import ./waiting { Waiting }

// There are few of each, so that steps often meet.
pub type Member = ann | bo | cy
pub type Word = red | green | blue | gold
pub type Slot = p | q

pub type Piece = words | link(Word) | link_to(Word, Slot) | embed(Word, Slot)
pub data Body { pieces: List<Piece>, is_private: Bool }
pub data Note { id: Text, author: Member, titles: List<Word>, bodies: Map<Slot, Body> }
pub data Model { notes: List<Note> = [] }

fn Piece.written(self) -> Text {
  match self {
    :words => "words"
    :link(word) => "[[{word.name}]]"
    :link_to(word, slot) => "[[{word.name}#{slot.name}]]"
    :embed(word, slot) => "![[{word.name}#{slot.name}]]"
  }
}

fn Piece.target(self) -> (Word, Slot?)? {
  match self {
    :words => none
    :link(word) => (word, none)
    :link_to(word, slot) | :embed(word, slot) => (word, slot)
  }
}

pub fn Body.written(self) -> Text { "<{@pieces.map(piece => piece.written()).join("")}>" }

pub fn Model.find(self, word: Word) -> Note? {
  try @notes.first_where(note => note.titles.has(word))
}

fn Note.body_for(self, reader: Member, slot: Slot) -> Body? {
  body = try @bodies.get(slot)
  if body.is_private and reader != @author { none } else { body }
}

// What the reader sees of a paragraph. Each embed that they come across is added to `met`.
fn Model.render(
  self,
  reader: Member,
  note: Note,
  slot: Slot,
  path: [Text],
  edit met: Set<(Word, Slot)>,
) -> Text? {
  body = try note.body_for(reader, slot)
  inside = path + ["{note.id}#{slot.name}"]
  var text = "<"
  for piece in body.pieces {
    :embed(word, wanted) = piece else {
      text += piece.written()
      continue
    }

    met.add((word, wanted))
    text += match @find(word) {
      none => "{piece.written()} (waiting)"
      some(target) if inside.has("{target.id}#{wanted.name}") => "{piece.written()} (looped)"
      some(target) =>
        @render(reader, target, wanted, inside, edit met) else "{piece.written()} (unavailable)"
    }
  }

  text + ">"
}

fn Note.summary(self) -> Summary {
  Summary { id: @id, title: @titles[@titles.size - 1].name, author: @author.name }
}

fn Note.place(self, slot: Slot) -> Place { Place { note: @summary(), paragraph: slot.name } }

fn Model.status(self, reader: Member, piece: Piece, path: [(Text, Slot)]) -> Status {
  (word, wanted) = piece.target() else panic("only a link or an embed has a status")
  note = @find(word) else return :waiting
  slot = wanted else return :connected
  if note.body_for(reader, slot) is none { return :unavailable }
  if piece is :embed(_, _) and path.has((note.id, slot)) { :looped } else { :connected }
}

// The parts of a paragraph that the reader may read, inside the paragraphs in `path`.
fn Model.parts(self, reader: Member, note: Note, slot: Slot, path: [(Text, Slot)]) -> List<Part> {
  (depth, inside) = (path.size, path + [(copy note.id, slot)])
  var parts = List<Part>(), text = "<"
  for piece in note.bodies[slot].pieces {
    (word, wanted) = piece.target() else {
      text += piece.written()
      continue
    }

    if not text.is_empty() {
      parts.push(:text(Words { depth, text: replace(edit text, "") }))
    }

    resolved = Resolved {
      depth,
      text: piece.written(),
      status: @status(reader, piece, inside),
      note: @find(word)?.summary(),
      paragraph: wanted.map(it => copy it.name),
    }

    parts.push(if piece is :embed(_, _) { :embed(resolved) } else { :link(resolved) })
    if piece is :embed(_, next) and resolved.status is :connected and @find(word) is some(target) {
      parts += @parts(reader, target, next, inside)
    }
  }

  parts + [:text(Words { depth, text: text + ">" })]
}

pub fn Model.note_view(self, reader: Member, note: Note) -> NoteView {
  var paragraphs = List<ParagraphView>(), met = Set<(Word, Slot)>()
  for slot, body in note.bodies {
    text = @render(reader, note, slot, [], edit met) else continue
    paragraphs.push(ParagraphView {
      name: slot.name,
      private: body.is_private,
      source: body.written(),
      text,
      parts: @parts(reader, note, slot, []),
    })
  }

  Summary { id, title, author } = note.summary()
  old_words = Word.all.filter(word => note.titles.has(word) and word.name != title)
  old_titles: List<Text> = old_words.map(word => copy word.name).sorted()
  NoteView { id, title, old_titles, author, paragraphs }
}

pub fn Model.waiting_for(self, reader: Member) -> List<Waiting> {
  var waiting = List<Waiting>()
  for word in Word.all.filter(it => @find(it) is none) {
    var sources = List<Place>()
    for note in @notes.sorted_by(it => it.id) {
      for slot in Slot.all {
        body = note.body_for(reader, slot) else continue
        if body.pieces.any(piece => piece.target()?.0 == word) { sources.push(note.place(slot)) }
      }
    }

    if not sources.is_empty() {
      waiting.push(Waiting { title: word.name, count: sources.size, sources })
    }
  }

  waiting.sorted_by(it => it.title)
}

// A line for each link or embed of the member's notes, in others' shared paragraphs.
pub fn Model.mentions_of(self, member: Member) -> Set<Text> {
  var lines = Set<Text>()
  for note in @notes.filter(it => it.author != member) {
    for slot, body in note.bodies {
      if body.is_private { continue }

      for piece in body.pieces {
        (verb, word, name) = match piece {
          :words => continue
          :link(title) => ("linked", title, "")
          :link_to(title, wanted) => ("linked", title, wanted.name)
          :embed(title, wanted) => ("embedded", title, wanted.name)
        }

        if @find(word) is some(target) and target.author == member {
          lines.add("{note.id}#{slot.name} {verb} {target.id}#{name}")
        }
      }
    }
  }

  lines
}

// The note and the text that an embed leads this reader to.
fn Model.quote(self, reader: Member, word: Word, slot: Slot) -> (Text, Text)? {
  note = try @find(word)
  (note.id, (try note.body_for(reader, slot)).written())
}

fn Model.embeds_met_by(self, member: Member) -> Set<(Word, Slot)> {
  var met = Set<(Word, Slot)>()
  for note in @notes.filter(it => it.author == member) {
    for slot in Slot.all { _ = @render(member, note, slot, [], edit met) }
  }

  met
}

// A line for each paragraph that the member's own notes show differently after someone else's step.
pub fn changes_for(member: Member, before: Model, after: Model) -> Set<Text> {
  var lines = Set<Text>()
  for (word, slot) in before.embeds_met_by(member).union(after.embeds_met_by(member)) {
    match (before.quote(member, word, slot), after.quote(member, word, slot)) {
      (none, none) => {}
      (none, some((id, _))) => _ = lines.add("{id}#{slot.name} appeared")
      (some((id, _)), none) => _ = lines.add("{id}#{slot.name} vanished")
      (some((id, was)), some((_, now))) => if was != now { lines.add("{id}#{slot.name} edited") }
    }
  }

  lines
}
