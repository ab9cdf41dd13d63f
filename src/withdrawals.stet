// Tells embedders that a shared paragraph has been made private or deleted.
//
// Other members decide how much work that is, and a change that takes too much is refused. They
// mustn't be able to keep a paragraph shared in that way, so past a limit the work is left to a
// job. A full store may have no room even for that, so it first waits in `State.unannounced`.
import cores
import error
import json { Json }
import tasks
import server/http { Request, Response, SignedIn }
import server/jobs
import server/rules
import server/saved_state { Tx }
import ./embedders { Audience }
import ./frontier { Frontier }
import ./state { Address, database, live, quoted, State, whole_team }
import ./validity { has_same_mentions, is_valid }

// Work is counted in lookups of an index. The limit is about a tenth of what a change has the time
// and memory for. test/crowd.py goes past both.
pub const max_work_in_change = 500_000
const work_per_shared_embed = 10
const work_per_notice = 100

data Withdrawal { note: Text, paragraph: Text }
Withdrawal is Json { is_saved = true }

fn Withdrawal.address(self) -> Address { Address { note: @note, paragraph: @paragraph } }

// A job's owner is its note's id.
data Withdrawals {}

Withdrawals is jobs.Queue {
  name = "withdrawals"
  Value = Withdrawal
}

// Makes a route's change that may take a paragraph back, and passes it the `max_work` for
// `announce`. A full store may have no room for the notices, or for the search for whom to tell.
// That mustn't keep a paragraph shared, so then this tries again, and leaves both to the job.
pub inline fn take_back(
  caller: SignedIn<Text>,
  request: Request,
  change: concurrent fn(edit State, edit Tx, Int) fails error.Error,
) -> Response {
  claim before saved_state.Database.change(_, _, _) { has_key(request) returned false }

  first_try = tasks.isolated(count_frozen: false, f: () => {
    some(database.write(request, caller, (state, tx) => {
      change(edit state, edit tx, max_work_in_change)
      http.empty(204)
    })) catch e {
      if e.status == 507 and e.had_no_effect() { none } else { fail e }
    }
  }) catch tasks.StopReport(stop) {
    if stop.reason is not :memory or not stop.in_change { fail error.other("{stop}") }

    // A write that's stopped, unlike one that's refused, counts as the request's only one. All
    // that's left is `change`, which can't remember a key.
    if has_key(request) {
      fail error.new(507, "memory ran out under a key", code: "memory")
    }

    database.change(caller, (state, tx) => change(edit state, edit tx, 0))
    some(http.empty(204))
  }

  if first_try is some(response) { return response }

  database.write(request, caller, (state, tx) => {
    change(edit state, edit tx, 0)
    http.empty(204)
  })
}

fn has_key(request: Request) -> Bool { request.header("idempotency-key") is not none }

pub fn announce(
  edit state: State,
  edit tx: Tx,
  target: Address,
  max_work: Int = max_work_in_change,
) {
  claim has_same_mentions((old state).notices, state.notices)

  if audience_within(state, target, max_work) is some(audience) {
    embedders.tell(edit state, tx.now, target, :vanished, audience)
  } else {
    state.unannounced.put((target.note, target.paragraph), ())
  }
}

// Finds the same members as `embedders.announce`, or returns none if that could take more than
// `max_work`. Members can see which, so it mustn't depend on private paragraphs. They're charged
// for the most that they could take: one lookup of each title, and one notice, for every author.
fn audience_within(state: State, target: Address, max_work: Int) -> Audience? {
  authors = count_authors(state)
  var audience = Map<Text, Address>(), work = authors * work_per_notice
  var frontier = Frontier(), embedded = target
  loop {
    forms: List<u8> = if embedded == target { [live, quoted] } else { [live] }
    for naming in state.titles.all_with_key(it => it.note, embedded.note) {
      key = naming.key()
      shared = forms.map(form => (key, embedded.paragraph, whole_team, form))
      count = shared.sum(embed => state.paragraphs.count_by(it => it.embeds, embed))
      work += (1 + key.size / 100) * (1 + authors + count * work_per_shared_embed)
      if work > max_work { return none }

      for embed in shared {
        for row in state.paragraphs.all_with_key(it => it.embeds, embed) {
          _ = audience.get_or_insert(row.read(it => it.author), row.key())
          frontier.add(state, row.key())
        }
      }

      add_private_embedders(state, key, embedded.paragraph, forms, edit audience)
    }

    embedded = frontier.pop(state) else return audience
  }
}

fn audience_of(state: State, target: Address) -> Audience {
  audience_within(state, target, Int.max_value()) else panic("there's no limit")
}

// Nothing shows through a private paragraph except to its author, so one of each author's will do.
// Their first is a live embed, if they have any.
fn add_private_embedders(
  state: State,
  title_key: Str,
  name: Str,
  forms: [u8],
  edit audience: Audience,
) {
  var reader = whole_team
  loop {
    embeds = state.paragraphs.all_by(it => it.embeds).under((title_key, name))
    row = embeds.after((title_key, name, reader)).first() else return
    (_, _, next, form) = row.walk_key()
    if forms.has(form) {
      _ = audience.get_or_insert(row.read(it => it.author), row.key())
    }

    reader = next
  }
}

// How many members have a note, which the whole team can see.
fn count_authors(state: State) -> Int {
  var count = 0, author = ""
  while state.titles.all_by(it => it.author).after(author).first() is some(row) {
    count += 1
    author = row.walk_key()
  }

  count
}

// A job finds the embedders by the note's titles, so the note has to outlast it.
pub fn check_finished(state: State, tx: Tx, id: Str) {
  if state.unannounced.count_under(id) > 0 or Withdrawals {}.count_for(tx, id) > 0 {
    fail error.conflict(
      "A change to this note is being announced. Try again soon.",
      code: "announcing",
    )
  }
}

pub fn add_job(edit router: http.Router<Text>) {
  options = jobs.Options {
    waits: jobs.doubling(1s, 10s),  // so that it's soon tried again once there's room
    give_up: :not_ever,
    max_concurrent: 1,
    try_timeout: forever,
    limits: tasks.Limits {},
  }

  router.background(() => Withdrawals {}.run(database, :exact, find_audience, finish, options))
  router.background(keep_queuing)
}

// Notes take turns, so that one's backlog can't hold up another's.
fn keep_queuing() {
  var last_note = ""
  while not tasks.is_canceled() {
    [(note, paragraph)] = database.state().unannounced.all().after(last_note).limit(1).keys() else {
      last_note = ""
      news = database.watch(state => state.unannounced.all().first() is not none)
      _ = news.key.wait_until(forever, () => news.is_due())
      continue
    }

    last_note = note
    database.change(rules.no_caller(), (state, tx) => {
      enqueue(edit state, edit tx, Withdrawal { note, paragraph })
    }) catch e {
      // These mean that the queue or the store is full for now.
      if e.status is not 503 | 507 { fail e }
      _ = tasks.sleep(1s)
    }
  }
}

fn enqueue(edit state: State, edit tx: Tx, withdrawal: Withdrawal) {
  claim if is_valid(old state) { is_valid(state) }

  tx.allow_when_full()
  state.unannounced.remove((withdrawal.note, withdrawal.paragraph))
  Withdrawals {}.add(edit tx, withdrawal.note, withdrawal)
}

// This runs outside any change, so no writer waits for it.
fn find_audience(job: jobs.Job<Withdrawal>) -> Audience {
  (state, target) = (database.state(), job.value.address())
  cores.compute(() => audience_of(state, target)) else fail error.other("the job was canceled")
}

fn finish(edit state: State, edit tx: Tx, withdrawal: Withdrawal, audience: Audience) {
  claim if is_valid(old state) { is_valid(state) }

  // If it has been shared again meanwhile, its embedders already have that later notice.
  if state.shared_text(withdrawal.address()) is none {
    embedders.tell(edit state, tx.now, withdrawal.address(), :vanished, audience)
  }
}
