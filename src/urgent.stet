// Saves the changes that stop an adoption. When memory is short, a handover may still fit, so these
// get the store's reserve. If one doesn't fit even there, its sender has to know what to do.
import error
import runtime
import server/http { Request, Response, SignedIn }
import server/saved_state
import ./state { database, State }

pub type Change = reclaim | medical_hold | shelter

// The reserve takes about 1 KB from one write, including the reply that's kept for its key.
table advice(change: Change) -> Literal {
  :reclaim      => "Nothing was recorded, as memory is short, so the animal may still be handed over. Send this again without an Idempotency-Key. If that fails too, the server needs more memory."
  :medical_hold => "Nothing was recorded, as memory is short, so the animal may still be handed over. Send this again without an Idempotency-Key, and with a reason of at most 200 characters. If that fails too, the server needs more memory."
  :shelter      => "Nothing was recorded, as memory is short, so animals may still be handed over. Send this again without an Idempotency-Key. If that fails too, the server needs more memory."
}

pub inline fn write(
  change: Change,
  request: Request,
  caller: SignedIn<Text>,
  make_change: saved_state.Edit<State, Response>,
) -> Response {
  database.write(request, caller, (state, tx) => {
    tx.allow_when_full()
    make_change(edit state, edit tx)
  }) catch refusal {
    if refusal is not error.Error { status: 507, cause: :no_memory, .. } { fail refusal }
    fail error.with_client_message(refusal, advice(change))
  }
}

// ## Keeping the reserve for them

// The store refuses new records once data and code take three quarters of the memory.
fn is_memory_short() -> Bool {
  runtime.read(:memory_limit) is some(limit)
    and runtime.read(:memory_long_lived) is some(data_size)
    and data_size + (runtime.read(:code_memory) else 0) >= limit / 4 * 3
}

// The store still takes a removal from a queue then, and would keep its Idempotency-Key in the
// reserve for a day. So such a request has to fail with `key_refusal`.
pub fn has_no_room_for_key(request: Request) -> Bool {
  is_memory_short() and request.header("idempotency-key") is not none
}

pub fn key_refusal() -> error.Error {
  error.with_client_message(
    error.new_with_cause(507, "memory is too short to keep a key", :no_memory, code: "memory"),
    "Nothing was recorded, as memory is short. Send this again without an Idempotency-Key.",
  )
}
