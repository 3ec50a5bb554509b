// The stored data, and the rules that every change to it follows.
import server/private_rows { Private }
import server/saved_state { Tx }
import server/store
import ./names { Name }

// Someone with an account. Names never change, so rows keep them beside the id.
pub data Person { id: Text, name: Text }

pub data Bill { client: Name, matter: Name, responsible_partner: Person }

// A `Private` row's owner is the id of its bill.
pub type State { pub bills: store.Table<Text, Private<Bill>> = store.Table() }
pub State is store.Tables

pub const database = saved_state.Database<State>.new()

pub State is saved_state.Stored {
  keeps_members = true

  fn rules(before: State, after: State, edit tx: Tx) {
    State { bills } = after  // A new table won't compile until it's listed here.

    keeps_bills = bills.all_old_rows(before.bills, _ => false)
    tx.guard_rule("a bill keeps its client, matter and responsible partner", keeps_bills)
  }
}
