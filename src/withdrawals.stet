// Tells embedders that a shared paragraph has been made private or deleted.
//
// Other members decide how much work that is, and a change that takes too much is refused. They
// mustn't be able to keep a paragraph shared in that way, so past a limit the work is left to a
// job.
import cores
import error
import json { Json }
import tasks
import server/http
import server/jobs
import server/saved_state { Tx }
import ./embedders { Audience }
import ./state { Address, database, State }
import ./validity { has_same_mentions, is_valid }

// This is about a fifth of what a change has the time and memory for. test/crowd.py goes past both.
const max_work_in_change = 100_000

data Withdrawal { note: Text, paragraph: Text }
Withdrawal is Json { is_saved = true }

fn Withdrawal.address(self) -> Address { Address { note: @note, paragraph: @paragraph } }

// A job's owner is its note's id.
data Withdrawals {}

Withdrawals is jobs.Queue {
  name = "withdrawals"
  Value = Withdrawal
}

pub fn announce(
  edit state: State,
  edit tx: Tx,
  target: Address,
  max_work: Int = max_work_in_change,
) {
  claim has_same_mentions((old state).notices, state.notices)

  if embedders.audience_of(state, target, max_work) is some(audience) {
    embedders.tell(edit state, tx.now, target, :vanished, audience)
  } else {
    Withdrawals {}.add(edit tx, target.note, Withdrawal {
      note: target.note,
      paragraph: target.paragraph,
    })
  }
}

// A job finds the embedders by the note's titles, so the note has to outlast it.
pub fn check_finished(tx: Tx, id: Str) {
  if Withdrawals {}.count_for(tx, id) > 0 {
    fail error.conflict(
      "A change to this note is being announced. Try again soon.",
      code: "announcing",
    )
  }
}

pub fn add_job(edit router: http.Router<Text>) {
  options = jobs.Options {
    give_up: :not_ever,
    max_concurrent: 1,
    try_timeout: forever,
    limits: tasks.Limits {},
  }

  router.background(() => Withdrawals {}.run(database, :exact, find_audience, finish, options))
}

// This runs outside any change, so no writer waits for it.
fn find_audience(job: jobs.Job<Withdrawal>) -> Audience {
  (state, target) = (database.state(), job.value.address())
  found = cores.compute(() => embedders.audience_of(state, target, Int.max_value()))
    else fail error.other("the job was canceled")
  found else panic("there's no limit on its work")
}

fn finish(edit state: State, edit tx: Tx, withdrawal: Withdrawal, audience: Audience) {
  claim if is_valid(old state) { is_valid(state) }

  // If it has been shared again meanwhile, its embedders already have that later notice.
  if state.shared_text(withdrawal.address()) is none {
    embedders.tell(edit state, tx.now, withdrawal.address(), :vanished, audience)
  }
}
