// The paragraphs that have been taken back and whose embedders have yet to be told, and the job
// that tells them.
//
// A full store may have no room even for a job. So a paragraph waits first in `State.unannounced`,
// and moves to the queue of jobs when it can.
import cores
import error
import tasks
import server/http
import server/jobs
import server/rules
import server/saved_state { Tx }
import ./audiences { Audience }
import ./embedders
import ./state { Address, database, State }
import ./validity { is_valid }

// A job's owner is its note's id.
data Withdrawals {}

Withdrawals is jobs.Queue {
  name = "withdrawals"
  Value = Address
}

pub fn add(edit state: State, target: Address) {
  state.unannounced.put((target.note, target.paragraph), ())
}

// A job finds the embedders by the note's titles, so the note has to outlast it.
pub fn check_finished(state: State, tx: Tx, id: Str) {
  if state.unannounced.count_under(id) > 0 or Withdrawals {}.count_for(tx, id) > 0 {
    fail error.conflict(
      "A change to this note is being announced. Try again soon.",
      code: "announcing",
    )
  }
}

pub fn add_job(edit router: http.Router<Text>) {
  options = jobs.Options {
    waits: jobs.doubling(1s, 10s),  // so that it's soon tried again once there's room
    give_up: :not_ever,
    max_concurrent: 1,
    try_timeout: forever,
    limits: tasks.Limits {},
  }

  // allow(mass-assignment): a job's Address is written by `enqueue`, and never by a client.
  router.background(() => Withdrawals {}.run(database, :exact, find_audience, finish, options))
  router.background(keep_queuing)
}

// Notes take turns, so that one's backlog can't hold up another's.
fn keep_queuing() {
  var last_note = ""
  while not tasks.is_canceled() {
    [(note, paragraph)] = database.state().unannounced.all().after(last_note).limit(1).keys() else {
      last_note = ""
      news = database.watch(state => state.unannounced.all().first() is not none)
      _ = news.key.wait_until(forever, () => news.is_due())
      continue
    }

    last_note = note
    database.change(rules.no_caller(), (state, tx) => {
      enqueue(edit state, edit tx, Address { note, paragraph })
    }) catch e {
      // These mean that the queue or the store is full for now.
      if e.status is not 503 | 507 { fail e }
      _ = tasks.sleep(1s)
    }
  }
}

fn enqueue(edit state: State, edit tx: Tx, target: Address) {
  claim if is_valid(old state) { is_valid(state) }

  tx.allow_when_full()
  state.unannounced.remove((target.note, target.paragraph))
  Withdrawals {}.add(edit tx, target.note, target)
}

// This runs outside any change, so no writer waits for it.
fn find_audience(job: jobs.Job<Address>) -> Audience {
  (state, target) = (database.state(), job.value)
  cores.compute(() => audiences.find_without_limit(state, target))
    else fail error.other("the job was canceled")
}

fn finish(edit state: State, edit tx: Tx, target: Address, audience: Audience) {
  claim if is_valid(old state) { is_valid(state) }

  // If it has been shared again meanwhile, its embedders already have that later notice.
  if state.shared_text(target) is none {
    embedders.tell(edit state, tx.now, target, :vanished, audience)
  }
}
