// The client's version of a bill: its tasks and lines, after all reductions.
import json { Json }
import time
import ./entries { Hours, Money }
import ./pricing { cents_billed, Charge, hundredths_billed }

pub data Line {
  id: Text,
  first_date: time.Date,
  last_date: time.Date,
  lawyers: List<Text>,
  description: Text,
  hours: Hours,
  amount: Money,
}

pub data Section { task: Text, lines: List<Line>, amount: Money }
pub data ClientVersion is Json { tasks: List<Section>, total: Money }

spec fn Line.adds_up(self, charges: [Charge]) -> Bool {
  @amount.units == cents_billed(charges) and @hours.units == hundredths_billed(charges)
}

// The task has these charges and no others, and each is on its own line.
spec fn Section.adds_up(self, charges: [Charge]) -> Bool {
  @amount.units == cents_billed(charges)
    and @lines.all_distinct(each => each.id)
    and (every charge in charges {
      any each in @lines { each.id == charge.placing.line }
    })
    and every each in @lines {
      each.adds_up(charges.filter(charge => charge.placing.line == each.id))
    }
}

pub fn line(id: Str, charges: [Charge]) -> Line {
  claim result.id == id and result.adds_up(charges)

  dates = charges.map(charge => charge.entry.date)
  Line {
    id,
    first_date: dates.min() else panic("a line has an entry"),
    last_date: dates.max() else panic("a line has an entry"),
    lawyers: Set.of(charges.map(charge => Text(charge.entry.lawyer))).into_list(),
    description: Set.of(charges.map(charge => charge.placing.wording)).into_list().join("; "),
    hours: charges.sum(charge => Hours(charge.hours)),
    amount: charges.sum(charge => charge.billed),
  }
}

fn section(task: Str, charges: [Charge]) -> Section {
  claim result.task == task and result.adds_up(charges)
  claim result.amount.units == result.lines.sum(line => line.amount.units)

  by_line = charges.group_by(charge => charge.placing.line)
  proof sum_by_groups(
    charges,
    charge => charge.placing.line,
    by_line,
    charge => charge.billed.units,
  )
  lines = by_line.map((id, group) => line(id, group))
  prove lines.sum(line => line.amount.units) == cents_billed(charges)
  Section { task, amount: lines.sum(line => line.amount), lines }
}

spec fn shown_in(task: Str, charges: [Charge]) -> [Charge] {
  charges.filter(charge => charge.is_shown()).filter(charge => charge.placing.task == task)
}

pub fn of(charges: [Charge]) -> ClientVersion {
  claim result.total.units == cents_billed(charges)
  claim result.total.units == result.tasks.sum(task => task.amount.units)
  claim every task in result.tasks {
    task.amount.units == task.lines.sum(line => line.amount.units)
  }

  // Each task appears once, and has the entries that ended up in it.
  claim result.tasks.all_distinct(each => each.task)
  claim every charge in charges {
    if charge.is_shown() { result.tasks.any(each => each.task == charge.placing.task) }
  }

  claim every each in result.tasks { each.adds_up(shown_in(each.task, charges)) }

  shown = charges.filter(charge => charge.is_shown())
  prove cents_billed(shown) == cents_billed(charges)
  by_task = shown.group_by(charge => charge.placing.task)
  proof sum_by_groups(shown, charge => charge.placing.task, by_task, charge => charge.billed.units)
  prove every task, group in by_task { identical(group, shown_in(task, charges)) }
  tasks = by_task.map((task, group) => section(task, group))
  ClientVersion { total: tasks.sum(task => task.amount), tasks }
}
