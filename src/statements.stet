// What a bill comes to after all reductions: the client's version, and the lawyers' shares. The
// statement that shows rates and reductions is in itemizing.stet.
import json { Json }
import time
import ./entries { Hours, Money }
import ./pricing { cents_billed, Charge, hundredths_billed }

// ## The client's version

pub data Line {
  id: Text,
  first_date: time.Date,
  last_date: time.Date,
  lawyers: List<Text>,
  description: Text,
  hours: Hours,
  amount: Money,
}

pub data Section { task: Text, lines: List<Line>, amount: Money }
pub data Invoice is Json { tasks: List<Section>, total: Money }

spec fn Line.adds_up(self, charges: [Charge]) -> Bool {
  @amount.units == cents_billed(charges) and @hours.units == hundredths_billed(charges)
}

// The task has these charges and no others, and each is on its own line.
spec fn Section.adds_up(self, charges: [Charge]) -> Bool {
  @amount.units == cents_billed(charges)
    and @lines.all_distinct(each => each.id)
    and (every charge in charges {
      any each in @lines { each.id == charge.placing.line }
    })
    and every each in @lines {
      each.adds_up(charges.filter(charge => charge.placing.line == each.id))
    }
}

pub fn line(id: Str, charges: [Charge]) -> Line {
  claim result.id == id and result.adds_up(charges)

  dates = charges.map(charge => charge.entry.date)
  Line {
    id,
    first_date: dates.min() else panic("a line has an entry"),
    last_date: dates.max() else panic("a line has an entry"),
    lawyers: Set.of(charges.map(charge => Text(charge.entry.lawyer))).into_list(),
    description: Set.of(charges.map(charge => charge.placing.wording)).into_list().join("; "),
    hours: charges.sum(charge => Hours(charge.hours)),
    amount: charges.sum(charge => charge.billed),
  }
}

fn section(task: Str, charges: [Charge]) -> Section {
  claim result.task == task and result.adds_up(charges)
  claim result.amount.units == result.lines.sum(line => line.amount.units)

  by_line = charges.group_by(charge => charge.placing.line)
  proof sum_by_groups(
    charges,
    charge => charge.placing.line,
    by_line,
    charge => charge.billed.units,
  )
  lines = by_line.map((id, group) => line(id, group))
  prove lines.sum(line => line.amount.units) == cents_billed(charges)
  Section { task, amount: lines.sum(line => line.amount), lines }
}

spec fn shown_in(task: Str, charges: [Charge]) -> [Charge] {
  charges.filter(charge => charge.is_shown()).filter(charge => charge.placing.task == task)
}

pub fn invoice(charges: [Charge]) -> Invoice {
  claim result.total.units == cents_billed(charges)
  claim result.total.units == result.tasks.sum(task => task.amount.units)
  claim every task in result.tasks {
    task.amount.units == task.lines.sum(line => line.amount.units)
  }

  // Each task appears once, and has the entries that ended up in it.
  claim result.tasks.all_distinct(each => each.task)
  claim every charge in charges {
    if charge.is_shown() { result.tasks.any(each => each.task == charge.placing.task) }
  }

  claim every each in result.tasks { each.adds_up(shown_in(each.task, charges)) }

  shown = charges.filter(charge => charge.is_shown())
  prove cents_billed(shown) == cents_billed(charges)
  by_task = shown.group_by(charge => charge.placing.task)
  proof sum_by_groups(shown, charge => charge.placing.task, by_task, charge => charge.billed.units)
  prove every task, group in by_task { identical(group, shown_in(task, charges)) }
  tasks = by_task.map((task, group) => section(task, group))
  Invoice { total: tasks.sum(task => task.amount), tasks }
}

// ## The lawyers' shares

pub data Share {
  lawyer: Text,
  recorded_hours: Hours,
  recorded_value: Money,
  billed_hours: Hours,
  credited: Money,
}

pub data Credit is Json { shares: List<Share>, total: Money }

spec fn Share.adds_up(self, charges: [Charge]) -> Bool {
  @recorded_hours.units == charges.sum(charge => charge.entry.hours.units)
    and @recorded_value.units == charges.sum(charge => charge.recorded.units)
    and @billed_hours.units == hundredths_billed(charges)
    and @credited.units == cents_billed(charges)
}

fn share(lawyer: Str, charges: [Charge]) -> Share {
  claim result.lawyer == lawyer and result.adds_up(charges)

  Share {
    lawyer,
    recorded_hours: charges.sum(charge => Hours(charge.entry.hours)),
    recorded_value: charges.sum(charge => charge.recorded),
    billed_hours: charges.sum(charge => Hours(charge.hours)),
    credited: charges.sum(charge => charge.billed),
  }
}

pub fn credit(charges: [Charge]) -> Credit {
  claim result.total.units == cents_billed(charges)
  claim result.total.units == result.shares.sum(share => share.credited.units)

  // Each lawyer has one share, whose hours and amounts are those of their own entries.
  claim result.shares.all_distinct(share => share.lawyer)
  claim every charge in charges {
    result.shares.any(share => share.lawyer == charge.entry.lawyer)
  }

  claim every each in result.shares {
    each.adds_up(charges.filter(charge => charge.entry.lawyer == each.lawyer))
  }

  by_lawyer = charges.group_by(charge => charge.entry.lawyer)
  proof sum_by_groups(
    charges,
    charge => charge.entry.lawyer,
    by_lawyer,
    charge => charge.billed.units,
  )
  shares = by_lawyer.map((lawyer, group) => share(lawyer, group))
  Credit { shares, total: charges.sum(charge => charge.billed) }
}

pub proof fn shares_add_up_to_the_billed_total(charges: [Charge]) {
  claim credit(charges).shares.sum(share => share.credited.units) == invoice(charges).total.units
}
