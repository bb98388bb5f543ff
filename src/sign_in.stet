// Finds out whose token a request has.
import codec
import settings
import server/auth
import server/config
import server/http
import ./access { Role }
import ./state { database }

// These come from the operator's settings and no route issues them, so staff can't make themselves
// a veterinarian's token.
pub type EmployeeTokens { staff: config.Tokens, veterinarians: config.Tokens }

pub fn employee_tokens() -> EmployeeTokens {
  staff = config.tokens_from_env("STAFF_TOKENS")
  veterinarians = config.tokens_from_env("VET_TOKENS")
  if staff.overlaps(veterinarians) {
    fail settings.invalid("VET_TOKENS", "has a token that's also in STAFF_TOKENS")
  }

  EmployeeTokens { staff, veterinarians }
}

pub fn identify(request: http.SignInRequest, tokens: EmployeeTokens) -> auth.SignIn<Text> {
  if auth.verify_token(request.bearer(), tokens.staff) is some(proof) {
    return as_employee(proof, :staff)
  }

  if auth.verify_token(request.bearer(), tokens.veterinarians) is some(proof) {
    return as_employee(proof, :veterinarian)
  }

  auth.by_hash(request.bearer(), hash => {
    (id, _) =
      database.state().adopters.find(it => it.token_hash, codec.hex(hash)) else return :unknown
    :found(id, Role.adopter.number)
  })
}

// The id begins with the role, so that one name in both settings is two callers.
fn as_employee(proof: auth.Proof, role: Role) -> auth.SignIn<Text> {
  auth.by_proof_lookup(proof, proved => :found("{role.name}:{proved.subject}", role.number))
}
