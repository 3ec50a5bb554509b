import json
import ./entries { Money }
import ./samples

fn numbered(actions: [Str]) -> List<Instruction> {
  var instructions = List<Instruction>()
  for at, action in actions {
    instructions.push(Instruction { number: at + 1, action: json.decode<Action>(action) })
  }

  instructions
}

// What each of the sample entries is billed at. They start at 1,000, 1,500, 1,000, 300 and 200.
fn billed(actions: [Str]) -> List<Money> {
  draft(samples.month(), numbered(actions)).charges.map(charge => charge.billed)
}

fn held(actions: [Str]) -> List<Text> {
  draft(samples.month(), numbered(actions)).plan.conflicts
    .map(conflict => "{conflict.reason.name} {conflict.instructions}")
}

test "different discounts on one thing are both held, and the rest still apply" {
  actions = [
    `{"type":"discount","on":{"task":"Research"},"percent":10}`,
    `{"type":"discount","on":{"task":"Drafting"},"percent":10}`,
    `{"type":"discount","on":{"task":"Research"},"percent":20}`,
  ]

  expect held(actions) == ["discounts_differ [1, 3]"]
  expect billed(actions) == [1_000, 1_500, 900, 270, 180]
}

test "write-downs that name some of the same entries are one conflict" {
  actions = [
    `{"type":"write_down","on":{"entries":["a","b","c"]},"amount":100}`,
    `{"type":"write_down","on":{"entries":["b","c","d"]},"amount":100}`,
  ]

  expect held(actions) == ["write_downs_differ [1, 2]"] and billed(actions) == billed([])
}

test "discounts on an entry, its task and the bill all apply" {
  expect billed([
    `{"type":"discount","on":"bill","percent":50}`,
    `{"type":"discount","on":{"task":"Research"},"percent":10}`,
    `{"type":"discount","on":{"entries":["a"]},"percent":20}`,
  ]) == [360, 675, 500, 150, 100]
}

test "of two different caps, the lower wins" {
  actions = [`{"type":"cap","on":"bill","amount":3000}`, `{"type":"cap","on":"bill","amount":2000}`]
  expect held(actions) == [] and billed(actions) == [500, 750, 500, 150, 100]
}
