// The statement that the client can check: the work at its billed rates, and then what came off it.
// It goes to the client as it is, so its types have room for nothing that the firm keeps to itself.
import format { Flat }
import json { Json }
import ./entries { Hours, Money }
import ./merging { Draft }
import ./pricing { Charge }
import ./statements { Line }

// ## Time

// One lawyer's work at one billed rate.
pub data Row { lawyer: Text, rate: Money, hours: Hours, amount: Money }

fn rows(charges: [Charge]) -> List<Row> {
  // These are grouped in place of the charges, which are far larger to copy.
  singles = charges.map(charge => Row {
    lawyer: charge.entry.lawyer,
    rate: charge.rate,
    hours: charge.hours,
    amount: charge.fee(),
  })

  by_rate = singles.group_by(row => (row.lawyer, row.rate))
  merged = by_rate.map(((lawyer, rate), group) => Row {
    lawyer,
    rate,
    hours: group.sum(row => row.hours),
    amount: group.sum(row => row.amount),
  })

  merged.sorted_by(row => (row.lawyer[..], -row.rate.units))
}

// ## Tasks and lines

pub data TimedLine { line: Flat<Line>, time: List<Row> }
pub data TimedSection { task: Text, lines: List<TimedLine>, amount: Money }

fn fees(charges: [Charge]) -> Money { charges.sum(charge => charge.fee()) }

fn timed_line(id: Str, charges: [Charge]) -> TimedLine {
  line = Line { ..statements.line(id, charges), amount: fees(charges) }
  TimedLine { line: Flat(line), time: rows(charges) }
}

fn timed_section(task: Str, charges: [Charge]) -> TimedSection {
  by_line = charges.group_by(charge => charge.placing.line)
  lines = by_line.map((id, group) => timed_line(id, group))
  TimedSection { task, lines, amount: fees(charges) }
}

// ## The statement

pub data Statement is Json {
  tasks: List<TimedSection>,
  summary: List<Row>,
  subtotal: Money,
  total: Money,
}

pub fn statement(draft: Draft) -> Statement {
  shown = draft.charges.filter(charge => charge.is_shown())
  by_task = shown.group_by(charge => charge.placing.task)
  tasks = by_task.map((task, group) => timed_section(task, group))
  Statement {
    tasks,
    summary: rows(shown),
    subtotal: fees(shown),
    total: draft.charges.sum(charge => charge.billed),
  }
}
