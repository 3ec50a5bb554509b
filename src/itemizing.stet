// The statement that the client can check: the work at its billed rates, and then what came off it.
// It goes to the client as it is, so its types have room for nothing that the firm keeps to itself.
import format { Flat }
import json { Json }
import ./entries { Hours, Money }
import ./instructions { Cap, Discount, WriteDown }
import ./merging { Draft }
import ./pricing { Charge }
import ./reductions { Percentage, Scope }
import ./statements { Line }
import ./tracing { Step }

// ## Time

// One lawyer's work at one billed rate.
pub data Row { lawyer: Text, rate: Money, hours: Hours, amount: Money }

fn rows(charges: [Charge]) -> List<Row> {
  // These are grouped in place of the charges, which are far larger to copy.
  singles = charges.map(charge => Row {
    lawyer: charge.entry.lawyer,
    rate: charge.rate,
    hours: charge.hours,
    amount: charge.fee(),
  })

  by_rate = singles.group_by(row => (row.lawyer, row.rate))
  merged = by_rate.map(((lawyer, rate), group) => Row {
    lawyer,
    rate,
    hours: group.sum(row => row.hours),
    amount: group.sum(row => row.amount),
  })

  merged.sorted_by(row => (row.lawyer[..], -row.rate.units))
}

// ## Tasks and lines

pub data TimedLine { line: Flat<Line>, time: List<Row> }
pub data TimedSection { task: Text, lines: List<TimedLine>, amount: Money }

fn fees(charges: [Charge]) -> Money { charges.sum(charge => charge.fee()) }

fn timed_line(id: Str, charges: [Charge]) -> TimedLine {
  line = Line { ..statements.line(id, charges), amount: fees(charges) }
  TimedLine { line: Flat(line), time: rows(charges) }
}

fn timed_section(task: Str, charges: [Charge]) -> TimedSection {
  by_line = charges.group_by(charge => charge.placing.line)
  lines = by_line.map((id, group) => timed_line(id, group))
  TimedSection { task, lines, amount: fees(charges) }
}

// ## Reductions

pub type Kind = discount | write_down | cap

// The client knows lines, and not entries.
pub type ShownScope = lines(List<Text>) | task(Text) | bill

// `amount` is what it took. Only a discount has a `percent`, and only a cap a `limit`.
pub data ShownReduction {
  kind: Kind,
  on: ShownScope,
  percent: Percentage? = none,
  limit: Money? = none,
  amount: Money,
}

pub ShownReduction is Json { kind as "type" }

// Each shown entry's line, as its position on the statement and its id, by the entry's id.
type EntryLines = Map<Text, (Int, Text)>

fn entry_lines(shown: [Charge], tasks: [TimedSection]) -> EntryLines {
  var positions = Map<Text, Int>()
  for task in tasks {
    for each in task.lines { positions[each.line.value.id] = positions.size }
  }

  Map.of(shown, charge => {
    (Text(charge.entry.id), (positions[charge.placing.line], charge.placing.line))
  })
}

fn shown_scope(scope: Scope, lines: EntryLines) -> ShownScope {
  match scope {
    :entries(ids) => {
      // An entry with no hours to bill isn't covered, and has no line.
      var covered = ids.sorted.filter_map(id => lines.get(id))
      covered.sort()
      covered.dedup()
      :lines(covered.map(((_, id)) => id))
    }
    :task(task) => :task(task)
    :bill => :bill
  }
}

fn shown_reduction(step: Step, lines: EntryLines) -> ShownReduction {
  Step { action, amount, .. } = step
  match action {
    :discount(Discount { on, percent }) => {
      ShownReduction { kind: :discount, on: shown_scope(on, lines), percent, amount }
    }
    :write_down(WriteDown { on, .. }) => {
      ShownReduction { kind: :write_down, on: shown_scope(on, lines), amount }
    }
    :cap(Cap { on, amount: limit }) => {
      ShownReduction { kind: :cap, on: shown_scope(on, lines), limit, amount }
    }
    :reword(_) | :combine(_) | :move(_) | :remove_hours(_) | :set_rate(_) => {
      panic("a draft's order has only discounts, write-downs and caps")
    }
  }
}

fn shown_reductions(draft: Draft, lines: EntryLines) -> List<ShownReduction> {
  tracing.steps_for(draft, draft.order)
    .filter_map(step => if step.amount == 0 { none } else { shown_reduction(step, lines) })
}

// ## The statement

pub data Statement is Json {
  tasks: List<TimedSection>,
  summary: List<Row>,
  subtotal: Money,
  reductions: List<ShownReduction>,
  total: Money,
}

pub fn statement(draft: Draft) -> Statement {
  shown = draft.charges.filter(charge => charge.is_shown())
  by_task = shown.group_by(charge => charge.placing.task)
  tasks = by_task.map((task, group) => timed_section(task, group))
  lines = entry_lines(shown, tasks)
  Statement {
    tasks,
    summary: rows(shown),
    subtotal: fees(shown),
    reductions: shown_reductions(draft, lines),
    total: draft.charges.sum(charge => charge.billed),
  }
}
