// The routes for a member's inbox.
import error
import json { Json }
import server/http { Request, Response, SignedIn }
import server/verbs { Verbs }
import ./access { Viewer }
import ./markup
import ./notices { Change, Event, How, Mention, NoticeKey }
import ./pages { PageSize }
import ./state { database, State }
import ./validity { is_made, is_valid, leads_to, rows_have_notes }
import ./version_rules { has_valid_versions, words_of }
import ./views { Place, Summary }

pub fn add_routes(edit router: http.Router<Text>) {
  router.read("GET /inbox", show)
  router.write("POST /inbox/read", mark_read)
}

pub data InboxView { notices: List<NoticeView>, unread: Int, next: Text? }
InboxView is Json { writes_null = true }

pub data NoticeView { number: Int, at: Moment, read: Bool, event: EventView }

pub type EventView = linked(MentionView) | embedded(MentionView) | changed(ChangeView)
EventView is Json { tag = :member("type") }

// `note` and `paragraph` are the reader's, and `sentence` is from the paragraph at `from`.
pub data MentionView { note: Summary, paragraph: Text?, from: Place, sentence: Text }

// `source` is the paragraph's text now, if the reader may still see it. `was` is its text before
// an edit, unless that version is erased. `via` is the reader's own paragraph that embedded it, if
// that still exists.
pub data ChangeView {
  note: Summary,
  paragraph: Text,
  how: How,
  source: Text?,
  was: Text?,
  via: Place?,
}

pub data Wanted { from: Text = "", limit: PageSize = 50, unread: Bool = false }
Wanted is http.Query

fn show(caller: SignedIn<Text>, request: Request, wanted: Wanted) -> InboxView {
  database.read(request, state => view(state, access.viewer_for(caller), wanted))
}

// The newest notice comes first.
pub fn view(state: State, viewer: Viewer, wanted: Wanted) -> InboxView {
  read_through = state.inbox(viewer.id).read_through
  unread = state.notices.all().under(viewer.id).after((viewer.id, read_through)).count()
  skipped = if wanted.unread { read_through } else { 0 }
  rows = state.notices.all().under(viewer.id).after((viewer.id, skipped)).reversed()
  page = rows.page(wanted.from, wanted.limit, ((_, number), notice) => {
    event = event_view(state, viewer, notice.event) else panic("the stored data is valid")
    NoticeView { number, at: notice.at, read: number <= read_through, event }
  })

  InboxView { notices: page.items, unread, next: page.next }
}

// Returns none only if the stored data isn't valid.
fn event_view(state: State, viewer: Viewer, event: Event) -> EventView? {
  claim every key: NoticeKey {
    if is_valid(state) and state.notices.row(key)?.event == event { result is not none }
  }

  match event {
    :mention(mention) => {
      shown = try mention_view(state, viewer, mention)
      match mention.kind {
        :link => :linked(shown)
        :embed => :embedded(shown)
      }
    }
    :change(change) => :changed(try change_view(state, viewer, change))
  }
}

fn mention_view(state: State, viewer: Viewer, mention: Mention) -> MentionView? {
  claim if rows_have_notes(state) and is_made(state.paragraphs, state.titles, mention) {
    result is not none
  }

  // The sentence is one piece of a paragraph that the viewer may read, and holds the whole link.
  claim if result is some(shown) {
    state.may_read(viewer, mention.source)
      and state.text_for(viewer, mention.source) is some(text)
      and any reference in markup.references(text) {
        leads_to(state.titles, reference, mention)
          and reference.is_written_in(text)
          and markup.is_piece_around(shown.sentence, text, reference)
      }
  }

  text = try state.text_for(viewer, mention.source)
  references = markup.references(text)
  reference = try references.first_where(it => {
    it.kind == mention.kind
      and it.paragraph == mention.paragraph
      and state.resolve(it.title_key) == mention.note
  })

  MentionView {
    note: views.summary(mention.note, try state.notes.get(mention.note)),
    paragraph: mention.paragraph,
    from: try views.place(state, mention.source),
    sentence: markup.sentence_around(text, reference),
  }
}

fn change_view(state: State, viewer: Viewer, change: Change) -> ChangeView? {
  claim if rows_have_notes(state) { result is not none }

  // It shows the text as it is now, and only if the viewer may read it.
  claim if result is some(shown) {
    (shown.source is not none) == state.may_read(viewer, change.target)
  }

  claim if result?.source is some(text) { state.has_text(change.target, text) }

  // It has `was` for just as long as that version has words.
  claim if has_valid_versions(state) and result is some(shown) {
    if change.was is some(id) {
      shown.was == words_of(state, change.target, id)
    } else {
      shown.was is none
    }
  }

  Change { target, title, author_name, how, via, was } = change
  current_title = state.notes.read(target.note, note => note.title)
  ChangeView {
    note: Summary { id: target.note, title: current_title else title, author: author_name },
    paragraph: target.paragraph,
    how,
    source: state.text_for(viewer, target),
    was: if was is some(id) { state.version(target, id)?.text } else { none },
    via: if state.paragraphs.has(via) { try views.place(state, via) } else { none },
  }
}

// The client names the newest notice that it has shown, so one that arrives meanwhile stays unread.
data Read is Json { through: Size }

fn mark_read(caller: SignedIn<Text>, request: Request, read: Read) -> Response {
  database.write(request, caller, (state, tx) => {
    var inbox = state.inbox(tx.user_id)
    if read.through > inbox.latest {
      fail error.bad_request("No notice has that number yet.", code: "no_such_notice")
    }

    inbox.read_through = max(inbox.read_through, read.through)
    state.inboxes.put(tx.user_id, inbox)
    http.empty(204)
  })
}
