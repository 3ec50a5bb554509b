// These tests break each rule in `State.rules` on purpose. The routes never do, so nothing else
// would notice if a rule were weakened or removed.

fn person(name: Str) -> Person { Person { id: name, name } }

fn put_bill(edit state: State, id: Str, partner: Str) {
  bill = Bill { client: "Acme", matter: "Acme v. Bolt", responsible_partner: person(partner) }
  state.bills.put(id, Private(id, bill))
}

// Returns whether the rules let `user_id` make this edit to a State with the bill "b", for which
// Ann is responsible.
fn is_allowed(user_id: Str, make_edit: fn(edit State)) -> Bool {
  var before = State {}
  put_bill(edit before, "b", "ann")
  var after = copy before, tx = saved_state.fake_tx(user_id, Moment.epoch())
  make_edit(edit after)
  saved_state.run_rules(before, after, edit tx)
  tx.broken_rule is none
}

test "a bill can be opened, but not rewritten or removed" {
  expect is_allowed("bo", state => put_bill(edit state, "c", "ann"))
  expect not is_allowed("bo", state => put_bill(edit state, "b", "bo"))
  expect not is_allowed("ann", state => state.bills.remove("b"))
}
