// What's kept in members' inboxes. A notice points at paragraphs and never copies their text, so
// nothing is left behind in an inbox when a paragraph is made private.
import json
import server/store
import ./markup { Kind }
import ./state { Address }
import ./version_ids { VersionId }

// The paragraph at `source` links to or embeds something in `note`. That's the note's id and not a
// title, so it's the same mention whichever of the note's titles it uses.
pub data Mention { source: Address, kind: Kind, note: Text, paragraph: Text? }

// To everyone but its author, a paragraph that's made private has vanished, as if it were deleted.
pub type How = appeared | edited | vanished
pub How is json.Json

// Compares what the team could read of a paragraph before a write with what it can read after.
pub fn how_changed(before: Text?, after: Text?) -> How? {
  claim (result is none) == (before == after)

  if before == after { return none }
  if before is none { :appeared } else if after is none { :vanished } else { :edited }
}

// The reader's paragraph at `via` embeds the one at `target`, perhaps by way of others. The title
// and the author are kept in case the note is deleted.
pub data Change {
  target: Address,
  title: Text,
  author_name: Text,
  how: How,
  via: Address,
  was: VersionId? = none,  // the version before an edit, which may since have been erased
}

pub type Event = mention(Mention) | change(Change)
pub data Notice { at: Moment, event: Event }

// A member's id, and a number that counts only their own notices.
pub type NoticeKey = (Text, Int)

pub data NoticeIndexes {
  source: store.Index<Address>,
  changed: store.Index<(Text, Text, Text)>,  // by member, note and paragraph
  changer: store.Index<(Text, Text)>,  // by member, and the name of the author who made the change
}

pub NoticeIndexes is store.Indexes<NoticeKey, Notice> {
  fn add_keys(edit self, key: NoticeKey, notice: Notice) {
    match notice.event {
      :mention(mention) => @source.add(mention.source)
      :change(change) => {
        @changed.add_unique((key.0, change.target.note, change.target.paragraph))
        @changer.add((key.0, change.author_name))
      }
    }
  }
}

// The numbers of a member's latest notice, and of the last that they've marked as read.
pub data Inbox { latest: Int = 0, read_through: Int = 0 }
