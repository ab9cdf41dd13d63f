// Finds the members who see a paragraph through embeds, at any depth. A quote counts as an embed of
// its own paragraph, but not of anything that one embeds.
//
// There are two searches, which have to find the same members. Neither can do the other's work:
// - `Graph` is for speed. It remembers all that it reads, so a note's 200 paragraphs cost one
//   reading of the tables. But a crowd's embeds may not fit in memory, and it can't give up at a
//   limit without giving away the private paragraphs that it has read.
// - `find_within` is for taking a paragraph back, which no crowd may prevent. It keeps a few bytes
//   for each paragraph, and can give up. But it reads the tables anew for each paragraph.
import ./embed_index { Embed, embed_of, Form, live, quoted, whole_team }
import ./frontier { Frontier }
import ./state { Address, State }

// Each member who sees a paragraph, with the nearest paragraph of theirs that shows it.
pub type Audience = Map<Text, Address>

// As much of who embeds what as has been needed so far. Making or deleting a note takes a walk for
// each of its paragraphs while other writers wait, so those share what they read from the tables.
pub type Graph {
  nodes: List<Node> = [],
  positions: Map<Address, Position> = Map(),
  notes: Map<Text, EmbeddersByName> = Map(),
}

pub type Position = Int  // in `nodes`
pub type EmbeddersByName = Map<Text, List<Position>>
type Node { address: Address, author: Text, is_private: Bool, embedders: List<Position>? = none }

pub fn Graph.new() -> Graph { Graph {} }

pub fn Graph.address(self, at: Position) -> read Address { @nodes[at].address }

// Returns the audience of the paragraph that's embedded by those in `direct`.
pub fn Graph.audience(edit self, state: State, direct: [Position]) -> Audience {
  var audience = Map<Text, Address>(), queue = copy direct, seen = List<Bool>(), done = 0
  while done < queue.size {
    at = queue[done]
    done += 1
    seen.grow_to(@nodes.size, false)
    if seen[at] { continue }

    seen[at] = true
    if not audience.has(@nodes[at].author) { audience[@nodes[at].author] = @nodes[at].address }

    // Nothing shows through a private paragraph except to its author, who is already counted.
    if not @nodes[at].is_private { queue.extend(@embedders_of(state, at)) }
  }

  audience
}

fn Graph.embedders_of(edit self, state: State, at: Position) -> List<Position> {
  if @nodes[at].embedders is some(known) { return known }

  Address { note, paragraph } = copy @nodes[at].address
  if not @notes.has(note) {
    by_name = @embedders_by_name(state, state.title_keys(note), with_quotes: false)
    @notes[note] = by_name
  }

  found: List<Position> = @notes.get(note)?.get(paragraph) else []
  @nodes[at].embedders = found
  found
}

// Finds the paragraphs that embed from these titles, by the name of the paragraph that they embed.
pub fn Graph.embedders_by_name(
  edit self,
  state: State,
  title_keys: [Text],
  with_quotes: Bool = true,
) -> EmbeddersByName {
  var found = Map<Text, List<Position>>()
  for key in title_keys {
    for row in embed_index.under_title(state, key) {
      Embed { paragraph: name, form, .. } = embed_of(row.walk_key())
      if form == quoted and not with_quotes { continue }

      address = row.key()
      position = @positions.get_or_insert(address, @nodes.size)
      if position == @nodes.size {
        @nodes.push(row.read(it => Node { address, author: it.author, is_private: it.is_private }))
      }

      found.get_or_insert(name, []).push(position)
    }
  }

  found
}

// This is counted in lookups of an index.
pub type Work = Int
const work_per_shared_embed: Work = 10
const work_per_notice: Work = 100

// Returns none if the search could take more than `max_work`. Members can see whether it did, so
// that mustn't depend on private paragraphs. They're charged for the most that they could take: one
// lookup of each title, and one notice, for every author.
pub fn find_within(state: State, target: Address, max_work: Work) -> Audience? {
  authors = count_authors(state)
  var audience = Map<Text, Address>(), work = authors * work_per_notice
  var frontier = Frontier(), embedded = target
  loop {
    forms: List<Form> = if embedded == target { [live, quoted] } else { [live] }
    for naming in state.titles.all_with_key(it => it.note, embedded.note) {
      key = naming.key()
      shared = forms.map(form => embed_index.shared_key(key, embedded.paragraph, form))
      count = shared.sum(embed => state.paragraphs.count_by(it => it.embeds, embed))
      work += (1 + key.size / 100) * (1 + authors + count * work_per_shared_embed)
      if work > max_work { return none }

      for embed in shared {
        for row in state.paragraphs.all_with_key(it => it.embeds, embed) {
          _ = audience.get_or_insert(row.read(it => it.author), row.key())
          frontier.add(state, row.key())
        }
      }

      add_private_embedders(state, key, embedded.paragraph, forms, edit audience)
    }

    embedded = frontier.pop(state) else return audience
  }
}

pub fn find_without_limit(state: State, target: Address) -> Audience {
  find_within(state, target, Int.max_value()) else panic("there's no limit")
}

// Nothing shows through a private paragraph except to its author, so one of each author's will do.
// Their first is a live embed, if they have any.
fn add_private_embedders(
  state: State,
  title_key: Str,
  name: Str,
  forms: [Form],
  edit audience: Audience,
) {
  var reader = whole_team
  loop {
    row = embed_index.after_reader(state, title_key, name, reader).first() else return
    found = embed_of(row.walk_key())
    if forms.has(found.form) {
      _ = audience.get_or_insert(row.read(it => it.author), row.key())
    }

    reader = found.reader
  }
}

// How many members have a note, which the whole team can see.
fn count_authors(state: State) -> Int {
  var count = 0, author = ""
  while state.titles.all_by(it => it.author).after(author).first() is some(row) {
    count += 1
    author = row.walk_key()
  }

  count
}
