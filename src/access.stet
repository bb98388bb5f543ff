// The roles, and the kinds of caller that a route can ask for.
import error
import server/http { SignedIn }
import server/rate
import server/saved_state { Tx }
import server/verbs { NoDatabase }

// The numbers only name the roles for the server library. No role includes another.
pub table Role | number: Int {
  adopter      | 1
  staff        | 2
  veterinarian | 3
}

fn wrong_role() -> error.Error {
  error.forbidden("Your role may not do this.", code: "wrong_role")
}

fn permit(caller: SignedIn<Text>, roles: [Role]) {
  if not roles.any(role => role.number == caller.role) { fail wrong_role() }
}

// A proof of `State.rules` doesn't know who a route admitted. So a change that only one role may
// make begins with this.
pub fn check_role(tx: Tx, role: Role) {
  claim succeeds == (tx.role == role.number)

  if tx.role != role.number { fail wrong_role() }
}

pub check AsStaff { pub caller: SignedIn<Text> }

pub AsStaff is verbs.Caller<Text> {
  checks = ["not an adopter", "not a veterinarian"]
  fn admit(take by: SignedIn<Text>, _given: (), edit _tx: NoDatabase) -> AsStaff {
    permit(by, [:staff])
    AsStaff { caller: by }
  }
}

// Even a write that changes nothing may leave its Idempotency-Key in memory for a day.
const adopter_writes = rate.Rate { name: "adopter_writes", n: 1_000, per: 24h }

pub fn count_write(adopter: SignedIn<Text>) { rate.enforce(adopter_writes, adopter.id) }

// Fails as `count_write` would, but counts nothing.
pub fn check_writes_left(adopter: SignedIn<Text>) {
  if rate.remaining(adopter_writes, adopter.id).n < 1 {
    fail rate.over_limit_error(adopter_writes, adopter.id)
  }
}

pub check AsAdopter { pub caller: SignedIn<Text> }

pub AsAdopter is verbs.Caller<Text> {
  checks = ["not staff", "not a veterinarian"]

  fn enter(by: SignedIn<Text>, request: http.Request) {
    if request.may_write() { count_write(by) }
  }

  fn admit(take by: SignedIn<Text>, _given: (), edit _tx: NoDatabase) -> AsAdopter {
    permit(by, [:adopter])
    AsAdopter { caller: by }
  }
}

pub check AsVeterinarian { pub caller: SignedIn<Text> }

pub AsVeterinarian is verbs.Caller<Text> {
  checks = ["not an adopter", "not staff"]
  fn admit(take by: SignedIn<Text>, _given: (), edit _tx: NoDatabase) -> AsVeterinarian {
    permit(by, [:veterinarian])
    AsVeterinarian { caller: by }
  }
}

pub check AsEmployee { pub caller: SignedIn<Text> }

pub AsEmployee is verbs.Caller<Text> {
  checks = ["not an adopter"]
  fn admit(take by: SignedIn<Text>, _given: (), edit _tx: NoDatabase) -> AsEmployee {
    permit(by, [:staff, :veterinarian])
    AsEmployee { caller: by }
  }
}
