// Saves a request that may make a paragraph private or delete it.
//
// A full store may have no room for the notices, or for the search for whom to tell. That mustn't
// keep the paragraph shared, so the change is then made again, with both of those left for later.
import error
import tasks
import server/http { Request, Response, SignedIn }
import server/saved_state { Tx }
import ./state { database, State }
import ./withdrawals { Timing }

pub type Change = concurrent fn(edit State, edit Tx, Timing) fails error.Error

// When memory is short, the store may refuse a write, or the runtime may stop it partway.
type Outcome = saved(Response) | refused | stopped

pub inline fn save(caller: SignedIn<Text>, request: Request, change: Change) -> Response {
  claim before saved_state.Database.change(_, _, _) { has_key(request) returned false }

  match try_with_notices(caller, request, change) {
    :saved(response) => response
    :refused => write(caller, request, change, :later)
    :stopped => {
      // A write that's stopped counts as the request's only one. All that's left is
      // `database.change`, which can't remember a key.
      if has_key(request) {
        fail error.new(507, "memory ran out under a key", code: "memory")
      }

      database.change(caller, (state, tx) => change(edit state, edit tx, :later))
      http.empty(204)
    }
  }
}

inline fn try_with_notices(caller: SignedIn<Text>, request: Request, change: Change) -> Outcome {
  tasks.isolated(count_frozen: false, f: () => {
    Outcome.saved(write(caller, request, change, :now_if_cheap)) catch e {
      if e.status == 507 and e.had_no_effect() { :refused } else { fail e }
    }
  }) catch tasks.StopReport(stop) {
    if stop.reason is :memory and stop.in_change { :stopped } else { fail error.other("{stop}") }
  }
}

inline fn write(
  caller: SignedIn<Text>,
  request: Request,
  change: Change,
  timing: Timing,
) -> Response {
  database.write(request, caller, (state, tx) => {
    change(edit state, edit tx, timing)
    http.empty(204)
  })
}

fn has_key(request: Request) -> Bool { request.header("idempotency-key") is not none }
