// The stored data, and the rules that every change to it has to pass.
import server/saved_state { Tx }
import server/store
import ./access { Role }

pub type Name = Text where not it.is_blank() and it.char_count() <= 200

pub data Adopter { name: Name }

pub type State { pub adopters: store.Table<Text, Adopter> = store.Table() }
pub State is store.Tables

pub const database = saved_state.Database<State>.new()

pub State is saved_state.Stored {
  fn rules(before: State, after: State, edit tx: Tx) {
    State { adopters } = after  // A new table won't compile until it's listed here.
    is_staff = tx.role == Role.staff.number

    staff_register = is_staff or adopters.all_changes(before.adopters, (_, _, _) => false)
    tx.guard_rule("only staff register adopters", staff_register)
  }
}
