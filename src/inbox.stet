// The routes for a member's inbox.
import error
import json { Json }
import server/http { Request, Response, SignedIn }
import server/verbs { Verbs }
import ./access { Viewer }
import ./markup
import ./notices { Change, How, Mention }
import ./pages { PageSize }
import ./state { database, State }
import ./views { Place, Summary }

pub fn add_routes(edit router: http.Router<Text>) {
  router.read("GET /inbox", show)
  router.write("POST /inbox/read", mark_read)
}

pub data InboxView { notices: List<NoticeView>, unread: Int, next: Text? }
InboxView is Json { writes_null = true }

pub data NoticeView { number: Int, at: Moment, read: Bool, event: EventView }

pub type EventView = linked(MentionView) | embedded(MentionView) | changed(ChangeView)
EventView is Json { tag = :member("type") }

// `note` and `paragraph` are the reader's, and `sentence` is from the paragraph at `from`.
pub data MentionView { note: Summary, paragraph: Text?, from: Place, sentence: Text }

// `source` is the paragraph's text now, if the reader may still see it. `via` is the reader's own
// paragraph that embedded it, if that still exists.
pub data ChangeView { note: Summary, paragraph: Text, how: How, source: Text?, via: Place? }

pub data Wanted { from: Text = "", limit: PageSize = 50, unread: Bool = false }
Wanted is http.Query

fn show(caller: SignedIn<Text>, request: Request, wanted: Wanted) -> InboxView {
  database.read(request, state => view(state, access.viewer_for(caller), wanted))
}

// The newest notice comes first.
pub fn view(state: State, viewer: Viewer, wanted: Wanted) -> InboxView {
  read_through = state.inbox(viewer.id).read_through
  unread = state.notices.all().under(viewer.id).after((viewer.id, read_through)).count()
  skipped = if wanted.unread { read_through } else { 0 }
  rows = state.notices.all().under(viewer.id).after((viewer.id, skipped)).reversed()
  page = rows.page(wanted.from, wanted.limit, ((_, number), notice) => {
    event = match notice.event {
      :mention(mention) => mention_view(state, viewer, mention)
      :change(change) => :changed(change_view(state, viewer, change))
    }

    NoticeView { number, at: notice.at, read: number <= read_through, event }
  })

  InboxView { notices: page.items, unread, next: page.next }
}

fn mention_view(state: State, viewer: Viewer, mention: Mention) -> EventView {
  text = state.text_for(viewer, mention.source) else panic("a mention is in a shared paragraph")
  references = markup.references(text)
  reference = references.first_where(it => {
    it.kind == mention.kind
      and it.paragraph == mention.paragraph
      and state.resolve(it.title_key) == mention.note
  }) else panic("a mention's notice is withdrawn along with it")

  shown = MentionView {
    note: views.summary_of(state, mention.note),
    paragraph: mention.paragraph,
    from: views.place(state, mention.source),
    sentence: markup.sentence_around(text, reference),
  }

  match mention.kind {
    :link => :linked(shown)
    :embed => :embedded(shown)
  }
}

fn change_view(state: State, viewer: Viewer, change: Change) -> ChangeView {
  Change { target, title, author_name, how, via } = change
  current_title = state.notes.read(target.note, note => note.title)
  ChangeView {
    note: Summary { id: target.note, title: current_title else title, author: author_name },
    paragraph: target.paragraph,
    how,
    source: state.text_for(viewer, target),
    via: if state.paragraphs.has(via) { views.place(state, via) } else { none },
  }
}

// The client names the newest notice that it has shown, so one that arrives meanwhile stays unread.
data Read is Json { through: Size }

fn mark_read(caller: SignedIn<Text>, request: Request, read: Read) -> Response {
  database.write(request, caller, (state, tx) => {
    var inbox = state.inbox(tx.user_id)
    if read.through > inbox.latest {
      fail error.bad_request("No notice has that number yet.", code: "no_such_notice")
    }

    inbox.read_through = max(inbox.read_through, read.through)
    state.inboxes.put(tx.user_id, inbox)
    http.empty(204)
  })
}
