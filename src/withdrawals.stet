// Tells embedders that a shared paragraph has been made private or deleted.
//
// Other members decide how much work that is, and a change that takes too much is refused. They
// mustn't be able to keep a paragraph shared in that way, so past a limit the work is left to a
// job. A full store may have no room even for that, so it first waits in `State.unannounced`.
import cores
import error
import json { Json }
import tasks
import server/http { Request, Response, SignedIn }
import server/jobs
import server/rules
import server/saved_state { Tx }
import ./audiences { Audience, Work }
import ./embedders
import ./state { Address, database, State }
import ./validity { has_same_mentions, is_valid }

// This is about a tenth of what a change has the time and memory for. test/crowd.py goes past both.
pub const max_work_in_change: Work = 500_000

data Withdrawal { note: Text, paragraph: Text }
Withdrawal is Json { is_saved = true }

fn Withdrawal.address(self) -> Address { Address { note: @note, paragraph: @paragraph } }

// A job's owner is its note's id.
data Withdrawals {}

Withdrawals is jobs.Queue {
  name = "withdrawals"
  Value = Withdrawal
}

// Makes a route's change that may take a paragraph back, and passes it the `max_work` for
// `announce`. A full store may have no room for the notices, or for the search for whom to tell.
// That mustn't keep a paragraph shared, so then this tries again, and leaves both to the job.
pub inline fn take_back(
  caller: SignedIn<Text>,
  request: Request,
  change: concurrent fn(edit State, edit Tx, Int) fails error.Error,
) -> Response {
  claim before saved_state.Database.change(_, _, _) { has_key(request) returned false }

  first_try = tasks.isolated(count_frozen: false, f: () => {
    some(database.write(request, caller, (state, tx) => {
      change(edit state, edit tx, max_work_in_change)
      http.empty(204)
    })) catch e {
      if e.status == 507 and e.had_no_effect() { none } else { fail e }
    }
  }) catch tasks.StopReport(stop) {
    if stop.reason is not :memory or not stop.in_change { fail error.other("{stop}") }

    // A write that's stopped, unlike one that's refused, counts as the request's only one. All
    // that's left is `change`, which can't remember a key.
    if has_key(request) {
      fail error.new(507, "memory ran out under a key", code: "memory")
    }

    database.change(caller, (state, tx) => change(edit state, edit tx, 0))
    some(http.empty(204))
  }

  if first_try is some(response) { return response }

  database.write(request, caller, (state, tx) => {
    change(edit state, edit tx, 0)
    http.empty(204)
  })
}

fn has_key(request: Request) -> Bool { request.header("idempotency-key") is not none }

pub fn announce(
  edit state: State,
  edit tx: Tx,
  target: Address,
  max_work: Int = max_work_in_change,
) {
  claim has_same_mentions((old state).notices, state.notices)

  if audiences.find_within(state, target, max_work) is some(audience) {
    embedders.tell(edit state, tx.now, target, :vanished, audience)
  } else {
    state.unannounced.put((target.note, target.paragraph), ())
  }
}

// A job finds the embedders by the note's titles, so the note has to outlast it.
pub fn check_finished(state: State, tx: Tx, id: Str) {
  if state.unannounced.count_under(id) > 0 or Withdrawals {}.count_for(tx, id) > 0 {
    fail error.conflict(
      "A change to this note is being announced. Try again soon.",
      code: "announcing",
    )
  }
}

pub fn add_job(edit router: http.Router<Text>) {
  options = jobs.Options {
    waits: jobs.doubling(1s, 10s),  // so that it's soon tried again once there's room
    give_up: :not_ever,
    max_concurrent: 1,
    try_timeout: forever,
    limits: tasks.Limits {},
  }

  router.background(() => Withdrawals {}.run(database, :exact, find_audience, finish, options))
  router.background(keep_queuing)
}

// Notes take turns, so that one's backlog can't hold up another's.
fn keep_queuing() {
  var last_note = ""
  while not tasks.is_canceled() {
    [(note, paragraph)] = database.state().unannounced.all().after(last_note).limit(1).keys() else {
      last_note = ""
      news = database.watch(state => state.unannounced.all().first() is not none)
      _ = news.key.wait_until(forever, () => news.is_due())
      continue
    }

    last_note = note
    database.change(rules.no_caller(), (state, tx) => {
      enqueue(edit state, edit tx, Withdrawal { note, paragraph })
    }) catch e {
      // These mean that the queue or the store is full for now.
      if e.status is not 503 | 507 { fail e }
      _ = tasks.sleep(1s)
    }
  }
}

fn enqueue(edit state: State, edit tx: Tx, withdrawal: Withdrawal) {
  claim if is_valid(old state) { is_valid(state) }

  tx.allow_when_full()
  state.unannounced.remove((withdrawal.note, withdrawal.paragraph))
  Withdrawals {}.add(edit tx, withdrawal.note, withdrawal)
}

// This runs outside any change, so no writer waits for it.
fn find_audience(job: jobs.Job<Withdrawal>) -> Audience {
  (state, target) = (database.state(), job.value.address())
  cores.compute(() => audiences.find_without_limit(state, target))
    else fail error.other("the job was canceled")
}

fn finish(edit state: State, edit tx: Tx, withdrawal: Withdrawal, audience: Audience) {
  claim if is_valid(old state) { is_valid(state) }

  // If it has been shared again meanwhile, its embedders already have that later notice.
  if state.shared_text(withdrawal.address()) is none {
    embedders.tell(edit state, tx.now, withdrawal.address(), :vanished, audience)
  }
}
