// Who may do what. Handlers look inside rows only through these functions, and don't test the
// caller themselves.
import error
import server/saved_state { Tx }
import ./state { Person }

pub fn person_named(tx: Tx, name: Str) -> Person {
  member = tx.members.by_name(name)
    else fail error.new(422, "nobody has an account with that name", code: "unknown_person")
  Person { id: member.id, name: member.name }
}
