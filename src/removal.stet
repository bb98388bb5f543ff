// Saves a removal from a queue, whether the adopter gives up their place or staff take them off.
//
// A removal makes no record larger, so the store takes it even when memory is short. But the store
// would then keep its Idempotency-Key for a day, in the reserve that urgent.stet needs. So while
// memory is short, a removal with a new key is refused, and has to be sent again without one.
import error
import runtime
import server/http { Request, Response, SignedIn }
import server/saved_state
import server/verbs { NoDatabase }
import ./access { AsAdopter, AsStaff, check_writes_left, count_write }
import ./state { database, State }

// An adopter whose request hasn't been counted toward their limit yet. The field is private, so a
// handler can only write for them through `by_adopter`, which counts it.
pub check AsLeavingAdopter { adopter: AsAdopter }

pub AsLeavingAdopter is verbs.Caller<Text> {
  checks = AsAdopter.checks
  fn enter(by: SignedIn<Text>, _request: Request) { check_writes_left(by) }

  fn admit(take by: SignedIn<Text>, given: (), edit tx: NoDatabase) -> AsLeavingAdopter {
    AsLeavingAdopter { adopter: AsAdopter.admit(by, given, edit tx) }
  }
}

pub inline fn by_adopter(
  request: Request,
  leaving: AsLeavingAdopter,
  remove: saved_state.Edit<State, Response>,
) -> Response {
  // A request that has to be sent again without its key counts only the second time.
  refuses_key = has_no_room_for_key(request)
  if not refuses_key { count_write(leaving.adopter.caller) }
  write(request, leaving.adopter.caller, refuses_key, remove)
}

pub inline fn by_staff(
  request: Request,
  staff: AsStaff,
  remove: saved_state.Edit<State, Response>,
) -> Response {
  write(request, staff.caller, has_no_room_for_key(request), remove)
}

inline fn write(
  request: Request,
  caller: SignedIn<Text>,
  refuses_key: Bool,
  remove: saved_state.Edit<State, Response>,
) -> Response {
  // The key is refused last, so that only a removal that would succeed is told to come again. A
  // repeat gets its first reply without running this closure, and `remove` fails with any other
  // refusal, such as `not_in_queue`. Failing after it discards its edits.
  database.write(request, caller, (state, tx) => {
    response = remove(edit state, edit tx)
    if refuses_key { fail key_refusal() }
    response
  })
}

fn has_no_room_for_key(request: Request) -> Bool {
  is_memory_short() and request.header("idempotency-key") is not none
}

// The store refuses new records once data and code take three quarters of the memory.
fn is_memory_short() -> Bool {
  runtime.read(:memory_limit) is some(limit)
    and runtime.read(:memory_long_lived) is some(data_size)
    and data_size + (runtime.read(:code_memory) else 0) >= limit / 4 * 3
}

fn key_refusal() -> error.Error {
  error.with_client_message(
    error.new_with_cause(507, "memory is too short to keep a key", :no_memory, code: "memory"),
    "Nothing was recorded, as memory is short. Send this again without an Idempotency-Key.",
  )
}
