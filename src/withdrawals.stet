// Tells embedders that a shared paragraph has been made private or deleted.
//
// Other members decide how much work that is, and a change that takes too much is refused. They
// mustn't be able to keep a paragraph shared in that way, so past a limit it goes to the backlog.
import ./audiences { Work }
import ./backlog
import ./embedders
import ./state { Address, State }
import ./validity { has_same_mentions, only_delivers }

// This is about a tenth of what a change has the time and memory for. test/crowd.py goes past both.
const max_work_in_change: Work = 500_000

// When a paragraph's embedders are told that it has been taken back.
pub type Timing = now_if_cheap | later

pub fn announce(edit state: State, now: Moment, target: Address, timing: Timing) {
  claim has_same_mentions((old state).notices, state.notices)
  claim only_delivers((old state).inboxes, state.inboxes)

  match timing {
    :now_if_cheap => announce_within(edit state, now, target, max_work_in_change)
    :later => backlog.add(edit state, target)
  }
}

pub fn announce_within(edit state: State, now: Moment, target: Address, max_work: Work) {
  claim has_same_mentions((old state).notices, state.notices)
  claim only_delivers((old state).inboxes, state.inboxes)

  audience =
    audiences.find_within(state, target, max_work) else return backlog.add(edit state, target)
  embedders.tell(edit state, now, target, :vanished, audience)
}
