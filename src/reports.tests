import json
import server/private_rows { Private }
import ./earlier_bills
import ./itemizing { Statement }
import ./samples
import ./state { Approval }

test "a bill that was approved when caps went by their naming keeps its amounts" {
  var state = earlier_bills.draft(samples.month(), [
    `{"type":"cap","on":{"task":"Research"},"amount":1000}`,
    `{"type":"cap","on":{"entries":["a","b","c","d","e"]},"amount":2000}`,
  ])

  viewer = earlier_bills.partner(state)
  expect report(state, viewer, tracing.of).body.value.total == 2_000

  // This is how such an approval is read, since it was saved with no edition.
  approval = Approval { member_id: "ann", name: "ann", at: Moment.epoch() }
  state.approvals.put("b", Private("b", approval))
  expect report(state, viewer, tracing.of).body.value.total == 1_750
}

// The client's total, the lawyers' shares, and what each instruction in the trace took.
fn amounts(state: State) -> Text {
  viewer = earlier_bills.partner(state)
  invoice = report(state, viewer, draft => statements.invoice(draft.charges)).body.value
  credit = report(state, viewer, draft => statements.credit(draft.charges)).body.value
  steps = report(state, viewer, tracing.of).body.value.reductions
  shares = credit.shares.map(share => share.credited)
  "{invoice.total} {shares} {steps.map(step => (step.instruction, step.amount))}"
}

test "a bill that was approved when only caps went by their coverage keeps its amounts" {
  expect amounts(earlier_bills.written_down_twice())
    == "2500.00 [600.00, 900.00, 1000.00] [(2, 500.00), (1, 500.00)]"
  expect amounts(earlier_bills.discounted_differently())
    == "2800.00 [720.00, 1080.00, 1000.00] [(2, 500.00), (1, 200.00)]"
  expect amounts(earlier_bills.capped_on_an_empty_task())
    == "3500.00 [1000.00, 1500.00, 1000.00] [(1, 0.00)]"
  expect amounts(earlier_bills.written_down_list_first())
    == "600.00 [0.00, 0.00, 600.00] [(1, 1400.00), (2, 1500.00)]"
}

test "an approved bill's statement follows the rules that it was approved under" {
  state = earlier_bills.written_down_twice(samples.two_rates())
  expect amounts(state) == "2900.00 [600.00, 1300.00, 1000.00] [(2, 500.00), (1, 500.00)]"
  shown = report(state, earlier_bills.partner(state), itemizing.statement)
  Statement { subtotal, reductions, total, .. } = shown.body.value
  expect shown.status is :approved and subtotal == 3_900 and total == 2_900
  expect json.encode(reductions)
    == `[{"type":"write_down","on":{"lines":["a","b"]},"amount":500.00},`
      + `{"type":"write_down","on":{"task":"Research"},"amount":500.00}]`
}

test "a stored description still shows, though it has a control character" {
  state = earlier_bills.written_down_twice()
  invoice = report(state, earlier_bills.partner(state), draft => statements.invoice(draft.charges))
  expect invoice.body.value.tasks[0].lines[0].description == "x\u{7f}y"
}
