import server/private_rows { Private }
import server/saved_state
import ./instructions { Action }
import ./samples
import ./state { Approval, Given, Seat, Signature }

test "a bill that was approved when caps went by their naming keeps its amounts" {
  var state = State {}
  author = Signature { member_id: "ann", name: "ann", at: Moment.epoch() }
  state.bills.put("b", Private("b", Bill { client: "Acme", matter: "Acme v. Bolt" }))
  state.seats.put(("b", "ann"), Seat { name: "ann", role: :responsible_partner })
  for entry in samples.month() { state.entries.put(("b", entry.id), Private("b", entry)) }
  for at, cap in [
    `{"type":"cap","on":{"task":"Research"},"amount":1000}`,
    `{"type":"cap","on":{"entries":["a","b","c","d","e"]},"amount":2000}`,
  ] {
    given = Given { author, action: json.decode<Action>(cap) }
    state.instructions.put(("b", at + 1), Private("b", given))
  }

  viewer = access.writer_for(state, saved_state.fake_tx("ann", Moment.epoch()), "b")
  expect report(state, viewer, tracing.of).body.value.total == 2_000

  // This is how such an approval is read, since it was saved with no `cap_order`.
  approval = Approval { member_id: "ann", name: "ann", at: Moment.epoch() }
  state.approvals.put("b", Private("b", approval))
  expect report(state, viewer, tracing.of).body.value.total == 1_750
}
