// Tells embedders that a shared paragraph has been made private or deleted.
//
// Other members decide how much work that is, and a change that takes too much is refused. They
// mustn't be able to keep a paragraph shared in that way, so past a limit the work is left to a
// job. A full store may have no room even for that, so it first waits in `State.unannounced`.
import cores
import error
import json { Json }
import tasks
import server/http
import server/jobs
import server/rules
import server/saved_state { Tx }
import ./audiences { Audience, Work }
import ./embedders
import ./state { Address, database, State }
import ./validity { has_same_mentions, is_valid }

// This is about a tenth of what a change has the time and memory for. test/crowd.py goes past both.
const max_work_in_change: Work = 500_000

data Withdrawal { note: Text, paragraph: Text }
Withdrawal is Json { is_saved = true }

fn Withdrawal.address(self) -> Address { Address { note: @note, paragraph: @paragraph } }

// A job's owner is its note's id.
data Withdrawals {}

Withdrawals is jobs.Queue {
  name = "withdrawals"
  Value = Withdrawal
}

// When a paragraph's embedders are told that it has been taken back.
pub type Timing = now_if_cheap | later

pub fn announce(edit state: State, now: Moment, target: Address, timing: Timing) {
  claim has_same_mentions((old state).notices, state.notices)

  match timing {
    :now_if_cheap => announce_within(edit state, now, target, max_work_in_change)
    :later => postpone(edit state, target)
  }
}

pub fn announce_within(edit state: State, now: Moment, target: Address, max_work: Work) {
  claim has_same_mentions((old state).notices, state.notices)

  audience = audiences.find_within(state, target, max_work) else return postpone(edit state, target)
  embedders.tell(edit state, now, target, :vanished, audience)
}

fn postpone(edit state: State, target: Address) {
  state.unannounced.put((target.note, target.paragraph), ())
}

// A job finds the embedders by the note's titles, so the note has to outlast it.
pub fn check_finished(state: State, tx: Tx, id: Str) {
  if state.unannounced.count_under(id) > 0 or Withdrawals {}.count_for(tx, id) > 0 {
    fail error.conflict(
      "A change to this note is being announced. Try again soon.",
      code: "announcing",
    )
  }
}

pub fn add_job(edit router: http.Router<Text>) {
  options = jobs.Options {
    waits: jobs.doubling(1s, 10s),  // so that it's soon tried again once there's room
    give_up: :not_ever,
    max_concurrent: 1,
    try_timeout: forever,
    limits: tasks.Limits {},
  }

  router.background(() => Withdrawals {}.run(database, :exact, find_audience, finish, options))
  router.background(keep_queuing)
}

// Notes take turns, so that one's backlog can't hold up another's.
fn keep_queuing() {
  var last_note = ""
  while not tasks.is_canceled() {
    [(note, paragraph)] = database.state().unannounced.all().after(last_note).limit(1).keys() else {
      last_note = ""
      news = database.watch(state => state.unannounced.all().first() is not none)
      _ = news.key.wait_until(forever, () => news.is_due())
      continue
    }

    last_note = note
    database.change(rules.no_caller(), (state, tx) => {
      enqueue(edit state, edit tx, Withdrawal { note, paragraph })
    }) catch e {
      // These mean that the queue or the store is full for now.
      if e.status is not 503 | 507 { fail e }
      _ = tasks.sleep(1s)
    }
  }
}

fn enqueue(edit state: State, edit tx: Tx, withdrawal: Withdrawal) {
  claim if is_valid(old state) { is_valid(state) }

  tx.allow_when_full()
  state.unannounced.remove((withdrawal.note, withdrawal.paragraph))
  Withdrawals {}.add(edit tx, withdrawal.note, withdrawal)
}

// This runs outside any change, so no writer waits for it.
fn find_audience(job: jobs.Job<Withdrawal>) -> Audience {
  (state, target) = (database.state(), job.value.address())
  cores.compute(() => audiences.find_without_limit(state, target))
    else fail error.other("the job was canceled")
}

fn finish(edit state: State, edit tx: Tx, withdrawal: Withdrawal, audience: Audience) {
  claim if is_valid(old state) { is_valid(state) }

  // If it has been shared again meanwhile, its embedders already have that later notice.
  if state.shared_text(withdrawal.address()) is none {
    embedders.tell(edit state, tx.now, withdrawal.address(), :vanished, audience)
  }
}
