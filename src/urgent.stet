// Saves the changes that stop an adoption. When memory is short, a handover may still fit, so these
// get the store's reserve. If one doesn't fit even there, its sender has to know what to do.
import error
import server/http { Request, Response, SignedIn }
import server/saved_state
import ./state { database, State }

pub type Change = reclaim | medical_hold | shelter

// The reserve takes about 1 KB from one write, including the reply that's kept for its key.
table advice(change: Change) -> Literal {
  :reclaim      => "Nothing was recorded, as memory is short, so the animal may still be handed over. Send this again without an Idempotency-Key. If that fails too, the server needs more memory."
  :medical_hold => "Nothing was recorded, as memory is short, so the animal may still be handed over. Send this again without an Idempotency-Key, and with a reason of at most 200 characters. If that fails too, the server needs more memory."
  :shelter      => "Nothing was recorded, as memory is short, so animals may still be handed over. Send this again without an Idempotency-Key. If that fails too, the server needs more memory."
}

pub inline fn write(
  change: Change,
  request: Request,
  caller: SignedIn<Text>,
  make_change: saved_state.Edit<State, Response>,
) -> Response {
  database.write(request, caller, (state, tx) => {
    tx.allow_when_full()
    make_change(edit state, edit tx)
  }) catch refusal {
    if refusal is not error.Error { status: 507, cause: :no_memory, .. } { fail refusal }
    fail error.with_client_message(refusal, advice(change))
  }
}
