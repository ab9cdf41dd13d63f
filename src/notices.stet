// What's kept in members' inboxes. A notice points at paragraphs and never copies their text, so
// nothing is left behind in an inbox when a paragraph is made private.
import server/store
import ./markup { Kind }
import ./state { Address }

// The paragraph at `source` links to or embeds something in `note`. That's the note's id and not a
// title, so it's the same mention whichever of the note's titles it uses.
pub data Mention { source: Address, kind: Kind, note: Text, paragraph: Text? }

pub type Event = mention(Mention)
pub data Notice { at: Moment, event: Event }

// A member's id, and a number that counts only their own notices.
pub type NoticeKey = (Text, Int)

pub data NoticeIndexes { source: store.Index<Address> }

pub NoticeIndexes is store.Indexes<NoticeKey, Notice> {
  fn add_keys(edit self, _key: NoticeKey, notice: Notice) {
    match notice.event {
      :mention(mention) => @source.add(mention.source)
    }
  }
}

// The numbers of a member's latest notice, and of the last that they've marked as read.
pub data Inbox { latest: Int = 0, read_through: Int = 0 }
