import json
import ./client_version
import ./entries { Money }
import ./samples

// The sample month's bill, with these instructions.
fn draft_with(actions: [Str]) -> Draft {
  draft(samples.month(), samples.numbered(actions.map(action => json.decode<Action>(action))))
}

// What each of the sample entries is billed at. They start at 1,000, 1,500, 1,000, 300 and 200.
fn billed(actions: [Str]) -> List<Money> {
  draft_with(actions).charges.map(charge => charge.billed)
}

fn held(actions: [Str]) -> List<Text> {
  draft_with(actions).plan.conflicts
    .map(conflict => "{conflict.reason.name} {conflict.instructions}")
}

test "different discounts on one thing are both held, and the rest still apply" {
  actions = [
    `{"type":"discount","on":{"task":"Research"},"percent":10}`,
    `{"type":"discount","on":{"task":"Drafting"},"percent":10}`,
    `{"type":"discount","on":{"task":"Research"},"percent":20}`,
  ]

  expect held(actions) == ["discounts_differ [1, 3]"]
  expect billed(actions) == [1_000, 1_500, 900, 270, 180]
}

test "write-downs that name some of the same entries are one conflict" {
  actions = [
    `{"type":"write_down","on":{"entries":["a","b","c"]},"amount":100}`,
    `{"type":"write_down","on":{"entries":["b","c","d"]},"amount":100}`,
  ]

  expect held(actions) == ["write_downs_differ [1, 2]"] and billed(actions) == billed([])
}

test "discounts on an entry, its task and the bill all apply" {
  expect billed([
    `{"type":"discount","on":"bill","percent":50}`,
    `{"type":"discount","on":{"task":"Research"},"percent":10}`,
    `{"type":"discount","on":{"entries":["a"]},"percent":20}`,
  ]) == [360, 675, 500, 150, 100]
}

test "of two different caps, the lower wins" {
  actions = [`{"type":"cap","on":"bill","amount":3000}`, `{"type":"cap","on":"bill","amount":2000}`]
  expect held(actions) == [] and billed(actions) == [500, 750, 500, 150, 100]
}

test "the same cap, set again on a list of the entries, takes nothing more" {
  caps = [
    `{"type":"cap","on":{"task":"Research"},"amount":1000}`,
    `{"type":"cap","on":"bill","amount":2000}`,
    `{"type":"cap","on":{"entries":["a","b","c","d","e"]},"amount":2000}`,
  ]

  expect billed(caps[..2]) == [320, 480, 800, 240, 160]
  expect billed(caps) == billed(caps[..2])
}

const cap_research = `{"type":"cap","on":{"task":"Research"},"amount":2000}`

test "hours come off before a cap, which takes only what is still over it" {
  one_hour = `{"type":"remove_hours","entry":"b","hours":1}`
  expect billed([cap_research, one_hour]) == [909.09, 1_090.91, 1_000, 300, 200]
  expect billed([one_hour, cap_research, one_hour]) == billed([cap_research, one_hour])
  expect billed([cap_research, `{"type":"remove_hours","entry":"b","hours":2}`])
    == [1_000, 900, 1_000, 300, 200]
}

test "a cap covers the entries that are moved into its task, and not those moved out" {
  expect billed([cap_research, `{"type":"move","entry":"a","task":"Drafting"}`]) == billed([])
  expect billed([cap_research, `{"type":"move","entry":"c","task":"Research"}`])
    == [571.43, 857.14, 571.43, 300, 200]
}

test "different wordings, moves or hours for one entry are held" {
  actions = [
    `{"type":"reword","entry":"a","description":"One"}`,
    `{"type":"move","entry":"a","task":"One"}`,
    `{"type":"remove_hours","entry":"a","hours":1}`,
    `{"type":"reword","entry":"a","description":"Two"}`,
    `{"type":"move","entry":"a","task":"Two"}`,
    `{"type":"remove_hours","entry":"a","hours":2}`,
  ]

  expect held(actions[..3]) == []
  expect held(actions) == ["wordings_differ [1, 4]", "moves_differ [2, 5]", "hours_differ [3, 6]"]
  expect draft_with(actions).charges == draft_with([]).charges
}

// ## Reductions that cover the same entries

const research_less_500 = `{"type":"write_down","on":{"task":"Research"},"amount":500}`
const a_and_b_less_500 = `{"type":"write_down","on":{"entries":["a","b"]},"amount":500}`

test "one different size holds every write-down of the same entries" {
  expect held([
    research_less_500,
    a_and_b_less_500,
    `{"type":"write_down","on":"bill","amount":600}`,
    `{"type":"remove_hours","entry":"c","hours":2}`,
    `{"type":"remove_hours","entry":"d","hours":1}`,
    `{"type":"remove_hours","entry":"e","hours":1}`,
  ]) == ["write_downs_differ [1, 2, 3]"]
}

test "a list that's held already holds a task's write-down only if their sizes differ" {
  lists = [a_and_b_less_500, `{"type":"write_down","on":{"entries":["b","c"]},"amount":1}`]
  expect held(lists + [research_less_500]) == ["write_downs_differ [1, 2]"]
  expect billed(lists + [research_less_500]) == billed([research_less_500])
  expect held(lists + [`{"type":"write_down","on":{"task":"Research"},"amount":600}`])
    == ["write_downs_differ [1, 2]", "write_downs_differ [1, 3]"]
}

test "lists that overlap stay held, though they cover the same entries" {
  expect held([
    a_and_b_less_500,
    `{"type":"write_down","on":{"entries":["a","b","c"]},"amount":500}`,
    `{"type":"remove_hours","entry":"c","hours":2}`,
  ]) == ["write_downs_differ [1, 2]"]
}

test "only an agreed move changes what a write-down covers" {
  actions = [research_less_500, a_and_b_less_500, `{"type":"move","entry":"c","task":"Research"}`]
  expect billed(actions).sum() == 3_000
  expect billed(actions + [`{"type":"move","entry":"c","task":"Filing"}`]).sum() == 3_500
}

test "write-downs that cover nothing don't contradict each other" {
  expect held([
    a_and_b_less_500,
    `{"type":"write_down","on":{"task":"Research"},"amount":600}`,
    `{"type":"remove_hours","entry":"a","hours":2}`,
    `{"type":"remove_hours","entry":"b","hours":5}`,
  ]) == []
}

// ## Tasks with no entries

const a_to_filing = `{"type":"move","entry":"a","task":"Filing"}`
const b_to_filing = `{"type":"move","entry":"b","task":"Filing"}`

test "an empty task's reductions are one conflict, and apply again once it has an entry" {
  actions = [
    cap_research,
    research_less_500,
    `{"type":"discount","on":{"task":"Research"},"percent":10}`,
    a_to_filing,
    b_to_filing,
    `{"type":"move","entry":"c","task":"Research"}`,
  ]

  expect held(actions[..5]) == ["task_is_empty [1, 2, 3]"]
  expect held(actions) == [] and billed(actions) == [1_000, 1_500, 400, 300, 200]
}

test "an entry with no hours left is still in its task" {
  expect held([cap_research, a_to_filing, `{"type":"remove_hours","entry":"b","hours":5}`]) == []
}

test "a held move neither empties a task nor fills one" {
  expect held([
    cap_research,
    a_to_filing,
    b_to_filing,
    `{"type":"move","entry":"b","task":"Tax"}`,
    `{"type":"cap","on":{"task":"Tax"},"amount":1}`,
  ]) == ["moves_differ [3, 4]", "task_is_empty [5]"]
}

// ## Combined lines

fn lines(actions: [Str]) -> List<Text> {
  client = client_version.of(draft_with(actions).charges)
  client.tasks.flat_map(task => task.lines.map(line => "{line.description}: {line.amount}"))
}

const c_with_d = `{"type":"combine","entries":["c","d"]}`
const d_with_e_as_brief = `{"type":"combine","entries":["d","e"],"description":"Brief"}`

test "combinations that share an entry make one line" {
  expect lines([c_with_d])[2..] == ["Work on c; Work on d: 1300.00", "Work on e: 200.00"]
  expect lines([c_with_d, d_with_e_as_brief])[2..] == ["Brief: 1500.00"]
}

test "a combined line shows its entries' new wordings, and leaves out removed work" {
  expect lines([
    `{"type":"combine","entries":["c","d","e"]}`,
    `{"type":"reword","entry":"e","description":"Filing"}`,
    `{"type":"remove_hours","entry":"c","hours":2}`,
  ])[2..] == ["Work on d; Filing: 500.00"]
}

test "a line's own wording contradicts any other for its entries" {
  for other in [
    `{"type":"reword","entry":"e","description":"Memo"}`,
    `{"type":"combine","entries":["c","d"],"description":"Memo"}`,
  ] {
    expect held([d_with_e_as_brief, other]) == ["wordings_differ [1, 2]"]
    expect lines([d_with_e_as_brief, other]) == lines([])
    expect held([d_with_e_as_brief, other.replace("Memo", "Brief")]) == []
  }
}

test "a line is held, with its entries' moves, until they all end up in one task" {
  move_c = `{"type":"move","entry":"c","task":"Research"}`
  expect held([c_with_d, move_c]) == ["line_spans_tasks [1, 2]"]
  expect lines([c_with_d, move_c]) == lines([])
  expect held([c_with_d, move_c, `{"type":"move","entry":"d","task":"Research"}`]) == []

  a_with_c = `{"type":"combine","entries":["a","c"]}`
  expect held([a_with_c]) == ["line_spans_tasks [1]"]
  expect lines([a_with_c, move_c])[0] == "Work on a; Work on c: 2000.00"
}
