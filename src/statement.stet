// The statement that the client can check: the work at its billed rates, and then what came off it.
// It goes to the client as it is, so its types have room for nothing that the firm keeps to itself.
import format { Flat }
import json { Json }
import ./client_version { Line }
import ./drafting { Draft }
import ./editions { Edition }
import ./entries { Entry, Hours, Money }
import ./instructions { have_own_numbers, Instruction }
import ./merging { asks_for }
import ./names { Wording }
import ./pricing { cents_billed, cents_in_fees, Charge, hundredths_billed }
import ./reductions { Percentage, Reduction, Scope }
import ./shares
import ./tracing { cents_taken, Step }

part proofs/statement

// ## Time

// One lawyer's work at one billed rate.
pub data Row { lawyer: Text, rate: Money, hours: Hours, amount: Money }

spec fn Row.is_for(self, charge: Charge) -> Bool {
  @lawyer == charge.entry.lawyer and @rate == charge.rate
}

// Each row has the lawyer and the billed rate of one of these charges, and the rows have all of
// their hours and fees.
spec fn are_rows_of(rows: [Row], charges: [Charge]) -> Bool {
  rows.sum(row => row.amount.units) == cents_in_fees(charges)
    and rows.sum(row => row.hours.units) == hundredths_billed(charges)
    and every row in rows {
      any charge in charges { row.is_for(charge) }
    }
}

fn row_for(lawyer: Str, rate: Money, parts: [Row]) -> Row {
  claim result.lawyer == lawyer and result.rate == rate
  claim result.hours.units == parts.sum(row => row.hours.units)
  claim result.amount.units == parts.sum(row => row.amount.units)

  Row { lawyer, rate, hours: parts.sum(row => row.hours), amount: parts.sum(row => row.amount) }
}

// Makes one row of those that have the same lawyer and rate.
fn merged(parts: [Row]) -> List<Row> {
  claim result.sum(row => row.hours.units) == parts.sum(row => row.hours.units)
  claim result.sum(row => row.amount.units) == parts.sum(row => row.amount.units)
  claim every row in result {
    any each in parts { each.lawyer == row.lawyer and each.rate == row.rate }
  }

  by_rate = parts.group_by(row => (row.lawyer, row.rate))
  proof sum_by_groups(parts, row => (row.lawyer, row.rate), by_rate, row => row.amount.units)
  proof sum_by_groups(parts, row => (row.lawyer, row.rate), by_rate, row => row.hours.units)
  by_rate.map(((lawyer, rate), group) => row_for(lawyer, rate, group))
}

fn rows(charges: [Charge]) -> List<Row> {
  claim are_rows_of(result, charges)

  // These are grouped in place of the charges, which are far larger to copy.
  singles = charges.map(charge => Row {
    lawyer: charge.entry.lawyer,
    rate: charge.rate,
    hours: charge.hours,
    amount: charge.fee(),
  })

  merged(singles).sorted_by(row => (row.lawyer[..], -row.rate.units))
}

// ## Tasks and lines

pub data TimedLine { line: Flat<Line>, time: List<Row> }
pub data TimedSection { task: Text, lines: List<TimedLine>, amount: Money }

spec fn TimedLine.adds_up(self) -> Bool {
  @line.value.amount.units == @time.sum(row => row.amount.units)
    and @line.value.hours.units == @time.sum(row => row.hours.units)
}

spec fn TimedSection.adds_up(self) -> Bool {
  @amount.units == @lines.sum(each => each.line.value.amount.units)
    and every each in @lines { each.adds_up() }
}

fn fees(charges: [Charge]) -> Money {
  claim result.units == cents_in_fees(charges)

  charges.sum(charge => charge.fee())
}

fn timed_line(id: Str, charges: [Charge]) -> TimedLine {
  claim result.adds_up() and are_rows_of(result.time, charges)

  line = Line { ..client_version.line(id, charges), amount: fees(charges) }
  TimedLine { line: Flat(line), time: rows(charges) }
}

fn timed_section(task: Str, charges: [Charge]) -> TimedSection {
  claim result.adds_up() and result.amount.units == cents_in_fees(charges)

  by_line = charges.group_by(charge => charge.placing.line)
  proof sum_by_groups(charges, charge => charge.placing.line, by_line, charge => charge.fee_cents())

  // The prover can't yet follow a `map` to this type.
  var lines = List<TimedLine>()
  for id, group in by_line { lines.push(timed_line(id, group)) }
  TimedSection { task, lines, amount: fees(charges) }
}

// ## Reductions

pub type Kind = discount | write_down | cap

// A task, or what a list covers. The client knows lines, and not entries.
pub data Portion { task: Text? = none, lines: List<Text> = [], parts_of_lines: List<Text> = [] }
pub Portion is Json { omits_defaults = true }

pub type Whole = bill
pub type ShownScope = portion(Portion) | whole(Whole)
pub ShownScope is Json { tag = :untagged }

spec fn ShownScope.has_whole_line(self, id: Text) -> Bool {
  self is :portion(portion) and portion.lines.has(id)
}

// The scope takes in all the hours of each line that's shown as a whole one.
spec fn ShownScope.is_true_of(self, scope: Scope, charges: [Charge]) -> Bool {
  every charge in charges {
    if charge.hours > 0 and @has_whole_line(charge.placing.line) { charge.is_in(scope) }
  }
}

// `amount` is what it took. Only a discount has a `percent`, and only a cap a `limit`.
pub data ShownReduction {
  kind: Kind,
  on: ShownScope,
  percent: Percentage? = none,
  limit: Money? = none,
  amount: Money,
  description: Wording? = none,
}

pub ShownReduction is Json { kind as "type" }

// It has the amount, the description and the lines of one agreed instruction, which took something.
spec fn ShownReduction.is_from(self, draft: Draft) -> Bool {
  @amount != 0 and any each in draft.plan.agreed {
    @amount.units == cents_taken(draft.charges, each.number)
      and @description == draft.descriptions.get(each.number)
      and each.reduction() is some(reduction)
      and (if draft.edition.includes(:statement_by_coverage) {
        @on.is_true_of(reduction.on, draft.charges)
      })
  }
}

// Where the entries with hours to bill are on the statement.
data Layout {
  lines: Map<Text, (Int, Text)>,   // each entry's line, as its position and its id
  entries: Map<Text, List<Text>>,  // the ids on each line
}

spec fn Layout.lists(self, charge: Charge) -> Bool {
  @entries.get(charge.placing.line) is some(ids) and ids.has(charge.entry.id)
}

spec fn Layout.is_for(self, charges: [Charge]) -> Bool {
  every charge in charges {
    if charge.hours > 0 { @lists(charge) }
  }
}

fn layout_of(shown: [Charge], tasks: [TimedSection]) -> Layout {
  claim every charge in shown { result.lists(charge) }

  var positions = Map<Text, Int>(), entries = Map<Text, List<Text>>()
  for task in tasks {
    for each in task.lines { positions[each.line.value.id] = positions.size }
  }

  for charge in shown {
    entries.get_or_insert(charge.placing.line, []).push(charge.entry.id)
  }

  lines = Map.of(shown, charge => {
    (Text(charge.entry.id), (positions[charge.placing.line], charge.placing.line))
  })

  Layout { lines, entries }
}

fn shown_scope(scope: Scope, layout: Layout, edition: Edition) -> ShownScope {
  claim every charge: Charge {
    if edition.includes(:statement_by_coverage) and layout.lists(charge) {
      if result.has_whole_line(charge.placing.line) { charge.is_in(scope) }
    }
  }

  match scope {
    :entries(ids) => {
      // An entry with no hours to bill isn't covered, and has no line.
      var covered = ids.sorted.filter_map(id => layout.lines.get(id))
      covered.sort()
      covered.dedup()
      var portion = Portion {}
      for (_, line) in covered {
        if edition.includes(:statement_by_coverage)
            and not layout.entries[line].all(id => ids.has(id)) {
          portion.parts_of_lines.push(line)
        } else {
          portion.lines.push(line)
        }
      }

      :portion(portion)
    }
    :task(task) => :portion(Portion { task })
    :bill => :whole(:bill)
  }
}

fn shown_reduction(step: Step, draft: Draft, layout: Layout) -> ShownReduction {
  claim result.amount == step.amount
  claim if step.is_true_of(draft) and step.amount != 0 and layout.is_for(draft.charges) {
    result.is_from(draft)
  }

  Step { instruction, action, amount } = step
  Reduction { on: scope, method, .. } = Instruction { number: instruction, action }.reduction()
    else panic("a draft's order has only discounts, write-downs and caps")
  on = shown_scope(scope, layout, draft.edition)
  description = draft.descriptions.get(instruction)
  match method {
    :discount(percent) => ShownReduction { kind: :discount, on, percent, amount, description }
    :write_down(_) => ShownReduction { kind: :write_down, on, amount, description }
    :cap(limit) => ShownReduction { kind: :cap, on, limit, amount, description }
  }
}

fn shown_reductions(draft: Draft, layout: Layout) -> List<ShownReduction> {
  proved require layout.is_for(draft.charges)
  claim result.sum(each => each.amount.units)
    == cents_in_fees(draft.charges) - cents_billed(draft.charges)
  claim every each in result { each.is_from(draft) }

  var steps = tracing.steps_for(draft, draft.order)
  proof reductions_take_the_rest(draft)
  prove steps.sum(step => step.amount.units)
    == draft.order.sum(number => cents_taken(draft.charges, number))
  steps.retain(step => step.amount != 0)
  steps.map(step => shown_reduction(step, draft, layout))
}

// ## The statement

pub data Statement is Json {
  tasks: List<TimedSection>,
  summary: List<Row>,
  subtotal: Money,
  reductions: List<ShownReduction>,
  total: Money,
}

pub fn of(draft: Draft) -> Statement {
  claim result.subtotal.units == cents_in_fees(draft.charges)
  claim result.subtotal.units == result.tasks.sum(task => task.amount.units)
  claim every task in result.tasks { task.adds_up() }
  claim result.subtotal.units == result.summary.sum(row => row.amount.units)
  claim result.total.units == cents_billed(draft.charges)
  claim result.total.units
    == result.subtotal.units - result.reductions.sum(each => each.amount.units)
  claim every each in result.reductions { each.is_from(draft) }

  // The summary gives away no rate that was lowered, and no lawyer whose hours were all removed.
  claim every row in result.summary {
    any charge in draft.charges { charge.hours > 0 and row.is_for(charge) }
  }

  shown = draft.charges.filter(charge => charge.is_shown())
  by_task = shown.group_by(charge => charge.placing.task)
  prove cents_in_fees(shown) == cents_in_fees(draft.charges)
  proof sum_by_groups(shown, charge => charge.placing.task, by_task, charge => charge.fee_cents())
  tasks = by_task.map((task, group) => timed_section(task, group))
  layout = layout_of(shown, tasks)
  Statement {
    tasks,
    summary: rows(shown),
    subtotal: fees(shown),
    reductions: shown_reductions(draft, layout),
    total: draft.charges.sum(charge => charge.billed),
  }
}

pub proof fn a_statement_comes_to_the_billed_total(draft: Draft) {
  claim if of(draft) returns made {
    (if client_version.of(draft.charges) returns version { made.total == version.total })
      and (if shares.of(draft.charges) returns credited { made.total == credited.total })
  }
}

// `standing` has the instructions that haven't been withdrawn or overruled.
pub proof fn the_client_reads_only_applied_descriptions(
  entries: [Entry],
  standing: [Instruction],
  edition: Edition,
) {
  require have_own_numbers(standing)
  claim if drafting.draft(entries, standing, edition) returns draft {
    if of(draft) returns made {
      every shown in made.reductions {
        shown.description is none or any each in standing {
          each.action.reduction_description() == shown.description
            and asks_for(draft.plan.agreed, each.action)
            and not asks_for(draft.plan.held, each.action)
        }
      }
    }
  }
}
