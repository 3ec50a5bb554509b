// The two things that billing staff take from a bill: the client's version, and the lawyers'
// shares.
import json { Json }
import time
import ./entries { Hours, Money }
import ./pricing { cents_billed, Charge }

// ## The client's version

pub data Line {
  id: Text,
  first_date: time.Date,
  last_date: time.Date,
  lawyers: List<Text>,
  description: Text,
  hours: Hours,
  amount: Money,
}

pub data Section { task: Text, lines: List<Line>, amount: Money }
pub data Invoice is Json { tasks: List<Section>, total: Money }

fn line(id: Str, charges: [Charge]) -> Line {
  claim result.amount.units == cents_billed(charges)
  claim result.hours.units == charges.sum(charge => charge.hours.units)

  dates = charges.map(charge => charge.entry.date)
  Line {
    id,
    first_date: dates.min() else panic("a line has an entry"),
    last_date: dates.max() else panic("a line has an entry"),
    lawyers: Set.of(charges.map(charge => Text(charge.entry.lawyer))).into_list(),
    description: Set.of(charges.map(charge => charge.placing.wording)).into_list().join("; "),
    hours: charges.sum(charge => Hours(charge.hours)),
    amount: charges.sum(charge => charge.billed),
  }
}

fn section(task: Str, charges: [Charge]) -> Section {
  claim result.amount.units == cents_billed(charges)
  claim result.amount.units == result.lines.sum(line => line.amount.units)

  by_line = charges.group_by(charge => charge.placing.line)
  proof sum_by_groups(
    charges,
    charge => charge.placing.line,
    by_line,
    charge => charge.billed.units,
  )
  lines = by_line.map((id, group) => line(id, group))
  Section { task, amount: lines.sum(line => line.amount), lines }
}

pub fn invoice(charges: [Charge]) -> Invoice {
  claim result.total.units == cents_billed(charges)
  claim result.total.units == result.tasks.sum(task => task.amount.units)
  claim every task in result.tasks {
    task.amount.units == task.lines.sum(line => line.amount.units)
  }

  shown = charges.filter(charge => charge.is_shown())
  prove cents_billed(shown) == cents_billed(charges)
  by_task = shown.group_by(charge => charge.placing.task)
  proof sum_by_groups(shown, charge => charge.placing.task, by_task, charge => charge.billed.units)
  tasks = by_task.map((task, group) => section(task, group))
  Invoice { total: tasks.sum(task => task.amount), tasks }
}

// ## The lawyers' shares

pub data Share {
  lawyer: Text,
  recorded_hours: Hours,
  recorded_value: Money,
  billed_hours: Hours,
  credited: Money,
}

pub data Credit is Json { shares: List<Share>, total: Money }

fn share(lawyer: Str, charges: [Charge]) -> Share {
  claim result.lawyer == lawyer and result.credited.units == cents_billed(charges)

  Share {
    lawyer,
    recorded_hours: charges.sum(charge => Hours(charge.entry.hours)),
    recorded_value: charges.sum(charge => charge.recorded),
    billed_hours: charges.sum(charge => Hours(charge.hours)),
    credited: charges.sum(charge => charge.billed),
  }
}

pub fn credit(charges: [Charge]) -> Credit {
  claim result.total.units == cents_billed(charges)
  claim result.total.units == result.shares.sum(share => share.credited.units)

  // A lawyer is credited with what's billed for their own entries.
  claim every each in result.shares {
    each.credited.units
      == cents_billed(charges.filter(charge => charge.entry.lawyer == each.lawyer))
  }

  by_lawyer = charges.group_by(charge => charge.entry.lawyer)
  proof sum_by_groups(
    charges,
    charge => charge.entry.lawyer,
    by_lawyer,
    charge => charge.billed.units,
  )
  shares = by_lawyer.map((lawyer, group) => share(lawyer, group))
  Credit { shares, total: charges.sum(charge => charge.billed) }
}

pub proof fn shares_add_up_to_the_billed_total(charges: [Charge]) {
  claim credit(charges).shares.sum(share => share.credited.units) == invoice(charges).total.units
}
