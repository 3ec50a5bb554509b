// Accounts for every cent between the time that was recorded and the bill that is sent.
import json { Json }
import ./entries { Entry, Hours, Money }
import ./instructions { Action }
import ./merging { Draft }
import ./pricing { cents_billed, Charge, Cut }

// `line` is the id of its line in the client's version, if it's on one.
pub data TracedEntry {
  recorded: Entry,
  recorded_value: Money,
  task: Text,
  line: Text?,
  billed_hours: Hours,
  reductions: List<Cut>,
  billed: Money,
}

// What one instruction took off the whole bill.
pub data Step { instruction: Int, action: Action, amount: Money }

pub data Trace is Json {
  recorded_value: Money,
  reductions: List<Step>,
  total: Money,
  entries: List<TracedEntry>,
}

fn traced(charge: Charge) -> TracedEntry {
  TracedEntry {
    recorded: charge.entry,
    recorded_value: charge.recorded,
    task: charge.placing.task,
    line: if charge.is_shown() { charge.placing.line } else { none },
    billed_hours: charge.hours,
    reductions: charge.cuts,
    billed: charge.billed,
  }
}

// In the order that they were applied.
fn steps(draft: Draft) -> List<Step> {
  var taken = Map<Int, Money>()
  for charge in draft.charges {
    for cut in charge.cuts { taken.get_or_insert(cut.instruction, 0) += cut.amount }
  }

  agreed = draft.plan.agreed
  actions = Map.of(agreed, each => (each.number, each.action))
  removals = agreed.filter(each => each.action is :remove_hours(_)).map(each => each.number)
  others = draft.reductions.map(reduction => reduction.instruction)
  (removals + others).map(number => {
    // A cap that was already met has taken nothing from any entry.
    Step { instruction: number, action: actions[number], amount: taken.get(number) else 0 }
  })
}

pub fn of(draft: Draft) -> Trace {
  claim result.total.units == cents_billed(draft.charges)
  claim result.total.units == result.entries.sum(entry => entry.billed.units)
  claim result.entries.map(entry => entry.recorded) == draft.charges.map(charge => charge.entry)
  claim every entry in result.entries {
    entry.recorded_value.units == entry.billed.units + entry.reductions.sum(cut => cut.amount.units)
  }

  Trace {
    recorded_value: draft.charges.sum(charge => charge.recorded),
    reductions: steps(draft),
    total: draft.charges.sum(charge => charge.billed),
    entries: draft.charges.map(charge => traced(charge)),
  }
}
