// A slow, plain model of the notebook. It's written from SPEC.md and NOTES.md, and calls none of
// the notebook's code. It looks forward from each reader, where the notebook looks back from a
// change.

// There are few of each, so that steps often meet.
pub type Member = ann | bo | cy
pub type Word = red | green | blue | gold
pub type Slot = p | q

pub type Piece = words | link(Word) | link_to(Word, Slot) | embed(Word, Slot)
pub data Body { pieces: List<Piece>, is_private: Bool }
pub data Note { id: Text, author: Member, titles: List<Word>, bodies: Map<Slot, Body> }
pub data Model { notes: List<Note> = [] }

fn Piece.written(self) -> Text {
  match self {
    :words => "words"
    :link(word) => "[[{word.name}]]"
    :link_to(word, slot) => "[[{word.name}#{slot.name}]]"
    :embed(word, slot) => "![[{word.name}#{slot.name}]]"
  }
}

pub fn Body.written(self) -> Text { "<{@pieces.map(piece => piece.written()).join("")}>" }

pub fn Model.find(self, word: Word) -> Note? {
  try @notes.first_where(note => note.titles.has(word))
}

fn Note.body_for(self, reader: Member, slot: Slot) -> Body? {
  body = try @bodies.get(slot)
  if body.is_private and reader != @author { none } else { body }
}

// What the reader sees of a paragraph. Each embed that they come across is added to `met`.
pub fn Model.render(
  self,
  reader: Member,
  note: Note,
  slot: Slot,
  path: [Text],
  edit met: Set<(Word, Slot)>,
) -> Text? {
  body = try note.body_for(reader, slot)
  inside = path + ["{note.id}#{slot.name}"]
  var text = "<"
  for piece in body.pieces {
    :embed(word, wanted) = piece else {
      text += piece.written()
      continue
    }

    met.add((word, wanted))
    text += match @find(word) {
      none => "{piece.written()} (waiting)"
      some(target) if inside.has("{target.id}#{wanted.name}") => "{piece.written()} (looped)"
      some(target) =>
        @render(reader, target, wanted, inside, edit met) else "{piece.written()} (unavailable)"
    }
  }

  text + ">"
}

// A line for each link or embed of the member's notes, in others' shared paragraphs.
pub fn Model.mentions_of(self, member: Member) -> Set<Text> {
  var lines = Set<Text>()
  for note in @notes.filter(it => it.author != member) {
    for slot, body in note.bodies {
      if body.is_private { continue }

      for piece in body.pieces {
        (verb, word, name) = match piece {
          :words => continue
          :link(title) => ("linked", title, "")
          :link_to(title, wanted) => ("linked", title, wanted.name)
          :embed(title, wanted) => ("embedded", title, wanted.name)
        }

        if @find(word) is some(target) and target.author == member {
          lines.add("{note.id}#{slot.name} {verb} {target.id}#{name}")
        }
      }
    }
  }

  lines
}

// The note and the text that an embed leads this reader to.
fn Model.quote(self, reader: Member, word: Word, slot: Slot) -> (Text, Text)? {
  note = try @find(word)
  (note.id, (try note.body_for(reader, slot)).written())
}

fn Model.embeds_met_by(self, member: Member) -> Set<(Word, Slot)> {
  var met = Set<(Word, Slot)>()
  for note in @notes.filter(it => it.author == member) {
    for slot in Slot.all { _ = @render(member, note, slot, [], edit met) }
  }

  met
}

// A line for each paragraph that the member's own notes show differently after someone else's step.
pub fn changes_for(member: Member, before: Model, after: Model) -> Set<Text> {
  var lines = Set<Text>()
  for (word, slot) in before.embeds_met_by(member).union(after.embeds_met_by(member)) {
    match (before.quote(member, word, slot), after.quote(member, word, slot)) {
      (none, none) => {}
      (none, some((id, _))) => _ = lines.add("{id}#{slot.name} appeared")
      (some((id, _)), none) => _ = lines.add("{id}#{slot.name} vanished")
      (some((id, was)), some((_, now))) => if was != now { lines.add("{id}#{slot.name} edited") }
    }
  }

  lines
}
