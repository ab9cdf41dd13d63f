// The keys of the paragraphs' `embeds` index. Only this module knows the order of their parts.
import fnv
import server/store
import ./paragraphs { Paragraph }
import ./state { Address, State }

// An embed, as the index knows it. `title_key` and `paragraph` say what it embeds.
pub data Embed { title_key: Text, paragraph: Text, reader: Reader, form: Form }

// Who may read an embed: `whole_team`, or a hash of a member's id. These all have one size, so that
// making a paragraph private takes no room. Nobody chooses their id, so 63 bits are enough to tell
// members apart.
pub type Reader = u64
pub const whole_team: Reader = 0

pub fn reader_of(embedder: Paragraph) -> Reader {
  if embedder.is_private { fnv.hash_64(embedder.author) | 1 } else { whole_team }
}

// A reader's live embeds sort before their quotes.
pub type Form = u8
pub const live: Form = 0
pub const quoted: Form = 1

// The index can't hold an Embed itself, since only a tuple can be searched by its first parts.
pub type Key = (Text, Text, Reader, Form)

pub fn Embed.key(take self) -> Key { (@title_key, @paragraph, @reader, @form) }

// The key of an embed that's in a shared paragraph.
pub fn shared_key(title_key: Str, paragraph: Str, form: Form) -> Key {
  Embed { title_key, paragraph, reader: whole_team, form }.key()
}

pub fn embed_of(take key: Key) -> Embed {
  (title_key, paragraph, reader, form) = take key
  Embed { title_key, paragraph, reader, form }
}

// Paragraphs that have embeds. A row's `walk_key` is the Key of one of those.
pub type Walk = store.Iter<Address, Paragraph, store.InMemory, store.ByIndex<Key>>

// The embeds of any paragraph under this title.
pub inline fn under_title(state: State, title_key: Text) -> Walk {
  state.paragraphs.all_by(it => it.embeds).under(title_key)
}

// The embeds of one paragraph whose readers come after this one. `whole_team` comes first.
pub inline fn after_reader(state: State, title_key: Str, paragraph: Str, reader: Reader) -> Walk {
  state.paragraphs
    .all_by(it => it.embeds)
    .under((title_key, paragraph))
    .after((title_key, paragraph, reader))
}
