// These tests break each rule in `State.rules` on purpose. The routes never do, so nothing else
// would notice if a rule were weakened or removed.
import json
import ./entries { EntryHours }
import ./instructions
import ./samples

fn put_bill(edit state: State, id: Str, client: Name) {
  state.bills.put(id, Private(id, Bill { client, matter: "Acme v. Bolt" }))
}

fn put_seat(edit state: State, name: Str, role: Role) {
  state.seats.put(("b", name), Seat { name, role })
}

fn put_entry(edit state: State, id: Text, hours: EntryHours) {
  state.entries.put(("b", id), Private("b", samples.entry(id, "Ann", "Research", hours, 500)))
}

fn signed(name: Str) -> Signature { Signature { member_id: name, name, at: Moment.epoch() } }

fn put_cap(edit state: State, number: Int, author: Str) {
  action = Action.cap(instructions.Cap { on: :bill, amount: 500 })
  state.instructions.put(("b", number), Private("b", Given { author: signed(author), action }))
}

fn put_ending(edit state: State, number: Int, by: Str) {
  state.endings.put(("b", number), Private("b", Ending.withdrawn(signed(by))))
}

// The bill "b", for which Ann is responsible, and which Bo reviews.
fn one_bill() -> State {
  var state = State {}
  put_bill(edit state, "b", "Acme")
  put_seat(edit state, "ann", :responsible_partner)
  put_seat(edit state, "bo", :reviewer)
  put_entry(edit state, "e1", 2)
  put_cap(edit state, 1, "bo")
  state
}

fn State.allows(self, user_id: Str, make_edit: fn(edit State)) -> Bool {
  var after = copy self, tx = saved_state.fake_tx(user_id, Moment.epoch())
  make_edit(edit after)
  saved_state.run_rules(self, after, edit tx)
  tx.broken_rule is none
}

test "a bill can be opened, but not rewritten or removed" {
  expect one_bill().allows("bo", state => put_bill(edit state, "c", "Acme"))
  expect not one_bill().allows("ann", state => put_bill(edit state, "b", "Bolt"))
  expect not one_bill().allows("ann", state => state.bills.remove("b"))
}

test "only the responsible partner picks the team, and nobody replaces them" {
  expect one_bill().allows("ann", state => put_seat(edit state, "cy", :reviewer))
  expect not one_bill().allows(each("bo", "cy"), state => put_seat(edit state, "cy", :reviewer))
  expect not one_bill().allows("ann", state => put_seat(edit state, "bo", :responsible_partner))
  expect not one_bill().allows("ann", state => state.seats.remove(("b", "ann")))
}

test "the team can add an entry, and nobody can alter or remove one" {
  expect one_bill().allows("bo", state => put_entry(edit state, "e2", 1))
  expect not one_bill().allows("cy", state => put_entry(edit state, "e2", 1))
  expect not one_bill().allows("ann", state => put_entry(edit state, "e1", 1))
  expect not one_bill().allows("ann", state => state.entries.remove(("b", "e1")))
}

test "the team can give an instruction, and nobody can alter or remove one" {
  expect one_bill().allows("bo", state => put_cap(edit state, 2, "bo"))
  expect not one_bill().allows("cy", state => put_cap(edit state, 2, "cy"))
  expect not one_bill().allows("ann", state => put_cap(edit state, 1, "ann"))
  expect not one_bill().allows("ann", state => state.instructions.remove(("b", 1)))
}

test "an entry can't be stored under another's id, or for another bill's readers" {
  entry = samples.entry("e2", "Ann", "Research", 1, 500)
  (id, owner) = each(("e3", "b"), ("e2", "c"))
  expect not one_bill().allows("bo", state => state.entries.put(("b", id), Private(owner, entry)))
}

fn State.takes(self, action: Str) -> Bool {
  given = Given { author: signed("bo"), action: json.decode<Action>(action) }
  @allows("bo", state => state.instructions.put(("b", 2), Private("b", given)))
}

test "an instruction can only name the entries and the hours that its own bill has" {
  var bill = one_bill()
  put_entry(edit bill, "e2", 1)
  bill.entries.put(("c", "e3"), Private("c", samples.entry("e3", "Ann", "Research", 1, 500)))
  for action in [
    `{"type":"combine","entries":["e1","e2"]}`,
    `{"type":"reword","entry":"e2","description":"Memo"}`,
    `{"type":"move","entry":"e2","task":"Drafting"}`,
    `{"type":"remove_hours","entry":"e2","hours":1}`,
    `{"type":"discount","on":{"entries":["e1","e2"]},"percent":1}`,
    `{"type":"write_down","on":{"entries":["e1","e2"]},"amount":1}`,
    `{"type":"cap","on":{"entries":["e1","e2"]},"amount":1}`,
  ] {
    expect bill.takes(action) and not bill.takes(action.replace("e2", "e3"))
  }

  expect not bill.takes(`{"type":"remove_hours","entry":"e2","hours":1.01}`)
}

test "a new row's names can't have a control character" {
  (text, is_plain) = each(("x y", true), ("x\ty", false))
  for bill in [Bill { client: text, matter: "Lease" }, Bill { client: "Acme", matter: text }] {
    expect one_bill().allows("bo", state => state.bills.put("c", Private("c", bill))) == is_plain
  }

  plain = samples.entry("e2", "Ann", "Research", 1, 500)
  for entry in [
    Entry { ..plain, id: text },
    Entry { ..plain, lawyer: text },
    Entry { ..plain, task: text },
  ] {
    is_allowed =
      one_bill().allows("bo", state => state.entries.put(("b", entry.id), Private("b", entry)))
    expect is_allowed == is_plain
  }

  move = `{"type":"move","entry":"e1","task":TEXT}`.replace("TEXT", json.quote(text))
  expect one_bill().takes(move) == is_plain
}

test "an instruction is ended for good, by its author or the responsible partner" {
  var bill = one_bill()
  put_seat(edit bill, "cy", :reviewer)
  expect bill.allows(each("ann", "bo"), state => put_ending(edit state, 1, "bo"))
  expect not bill.allows("cy", state => put_ending(edit state, 1, "bo"))
  expect not bill.allows("ann", state => put_ending(edit state, 2, "ann"))
  put_ending(edit bill, 1, "ann")
  expect not bill.allows("ann", state => state.endings.remove(("b", 1)))
}

test "only the responsible partner can give what was overruled" {
  var bill = one_bill()
  put_ending(edit bill, 1, "bo")
  expect bill.allows("bo", state => put_cap(edit state, 2, "bo"))
  bill.endings.put(("b", 1), Private("b", Ending.overruled(signed("ann"))))
  expect not bill.allows("bo", state => put_cap(edit state, 2, "bo"))
  expect bill.allows("ann", state => put_cap(edit state, 2, "ann"))
  expect bill.takes(`{"type":"cap","on":"bill","amount":501}`)
  expect not bill.takes(`{"type":"cap","on":"bill","amount":500,"description":"Budget"}`)
}

fn approve(edit state: State) {
  approval = Approval {
    member_id: "ann",
    name: "ann",
    at: Moment.epoch(),
    edition: editions.latest,
  }

  state.approvals.put("b", Private("b", approval))
}

test "only the responsible partner approves a bill, and then it's final" {
  var bill = one_bill()
  expect bill.allows("ann", approve) and not bill.allows("bo", approve)
  approve(edit bill)
  expect not bill.allows("ann", state => put_entry(edit state, "e2", 1))
  expect not bill.allows("ann", state => put_cap(edit state, 2, "ann"))
  expect not bill.allows("ann", state => put_ending(edit state, 1, "ann"))
  expect not bill.allows("ann", state => state.approvals.remove("b"))
}
