// The stored data, and the rules that every change to it has to pass.
import error
import server/saved_state { Tx }
import server/store
import ./access { Role }

pub type Name = Text where not it.is_blank() and it.char_count() <= 200

pub data Adopter { name: Name, token_hash: Text }
pub data AdopterIndexes { token_hash: store.Index<Text> }

pub AdopterIndexes is store.Indexes<Text, Adopter> {
  fn add_keys(edit self, _id: Text, adopter: Adopter) { @token_hash.add_unique(adopter.token_hash) }
}

pub type State {
  pub adopters: store.Table<Text, Adopter, store.InMemory, AdopterIndexes> = store.Table(),
}

pub State is store.Tables

pub const database = saved_state.Database<State>.new()

pub State is saved_state.Stored {
  // A token may be replaced while a request that used it is still running.
  fn check_caller(self, user: saved_state.AppUser, _now: Moment) {
    hash = user.key_hash else return
    if @adopters.get(user.id)?.token_hash != hash { fail error.new(401, code: "token_replaced") }
  }

  fn rules(before: State, after: State, edit tx: Tx) {
    State { adopters } = after  // A new table won't compile until it's listed here.
    is_staff = tx.role == Role.staff.number

    staff_register = is_staff or adopters.all_changes(before.adopters, (_, _, _) => false)
    tx.guard_rule("only staff register adopters", staff_register)
  }
}
