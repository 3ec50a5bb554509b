// Accounts for every cent between the time that was recorded and the bill that is sent.
import json { Json }
import ./drafting { Draft }
import ./entries { Entry, Hours, Money }
import ./instructions { Action }
import ./pricing { cents_billed, Charge, Cut }

part proofs/tracing

// `line` is the id of its line in the client's version, if it's on one.
pub data TracedEntry {
  recorded: Entry,
  recorded_value: Money,
  task: Text,
  line: Text?,
  billed_hours: Hours,
  reductions: List<Cut>,
  billed: Money,
}

// What one instruction took off the whole bill.
pub data Step { instruction: Int, action: Action, amount: Money }

pub data Trace is Json {
  recorded_value: Money,
  reductions: List<Step>,
  total: Money,
  entries: List<TracedEntry>,
}

fn traced(charge: Charge) -> TracedEntry {
  TracedEntry {
    recorded: charge.entry,
    recorded_value: charge.recorded,
    task: charge.placing.task,
    line: if charge.is_shown() { charge.placing.line } else { none },
    billed_hours: charge.hours,
    reductions: charge.cuts,
    billed: charge.billed,
  }
}

pub spec fn cents_taken(charges: [Charge], instruction: Int) -> Int {
  charges.sum(charge => charge.lost_to(instruction))
}

// It's an agreed instruction, with the sum of what that took from each entry.
pub spec fn Step.is_true_of(self, draft: Draft) -> Bool {
  @amount.units == cents_taken(draft.charges, @instruction)
    and any each in draft.plan.agreed { each.number == @instruction and each.action == @action }
}

// What each instruction took, by its number.
fn amounts_taken(charges: [Charge]) -> Map<Int, Money> {
  claim every number: Int {
    (result.get(number) else 0).units == cents_taken(charges, number)
  }

  var taken = Map<Int, Money>()
  for at, charge in charges {
    for done, cut in charge.cuts {
      invariant every number: Int {
        (taken.get(number) else 0).units
          == cents_taken(charges[..at], number)
            + charge.cuts[..done].sum(each => if each.instruction == number {
              each.amount.units
            } else {
              0
            })
      }

      taken.get_or_insert(cut.instruction, 0) += cut.amount
    }
  }

  taken
}

// The numbers of the instructions that reduce the bill, in the order that they were applied.
fn applied(draft: Draft) -> List<Int> {
  claim result.all_distinct(number => number)
  claim every charge in draft.charges {
    every cut in charge.cuts { result.has(cut.instruction) }
  }

  removals =
    draft.plan.agreed.filter(each => each.action is :remove_hours(_)).map(each => each.number)
  rates = draft.plan.agreed.filter(each => each.action is :set_rate(_)).map(each => each.number)
  removals + rates + draft.order
}

fn steps(draft: Draft) -> List<Step> {
  claim result.sum(step => step.amount.units)
    == draft.charges.sum(charge => charge.recorded.units - charge.billed.units)
  claim every step in result { step.is_true_of(draft) }

  numbers = applied(draft)
  proof all_cuts_are_counted(draft.charges, numbers)
  steps_for(draft, numbers)
}

// The numbers have to be those of agreed instructions.
pub fn steps_for(draft: Draft, numbers: [Int]) -> List<Step> {
  claim result.map(step => step.instruction) == numbers
  claim every step in result { step.is_true_of(draft) }

  taken = amounts_taken(draft.charges)
  actions = Map.of(draft.plan.agreed, each => (each.number, each.action))
  numbers.map(number => {
    // A cap that was already met has taken nothing from any entry.
    Step { instruction: number, action: actions[number], amount: taken.get(number) else 0 }
  })
}

pub fn of(draft: Draft) -> Trace {
  claim result.total.units == cents_billed(draft.charges)
  claim result.total.units == result.entries.sum(entry => entry.billed.units)
  claim result.entries.map(entry => entry.recorded) == draft.charges.map(charge => charge.entry)
  claim every entry in result.entries {
    entry.recorded_value.units == entry.billed.units + entry.reductions.sum(cut => cut.amount.units)
  }

  // Each entry shows its own charge.
  claim every at, charge in draft.charges {
    result.entries.get(at) is some(entry)
      and entry.recorded_value == charge.recorded
      and entry.task == charge.placing.task
      and entry.billed_hours == charge.hours
      and entry.reductions == charge.cuts
  }

  // The list of reductions accounts for every cent that isn't billed.
  claim result.recorded_value.units == draft.charges.sum(charge => charge.recorded.units)
  claim result.reductions.sum(step => step.amount.units)
    == result.recorded_value.units - result.total.units
  claim every step in result.reductions { step.is_true_of(draft) }

  Trace {
    recorded_value: draft.charges.sum(charge => charge.recorded),
    reductions: steps(draft),
    total: draft.charges.sum(charge => charge.billed),
    entries: draft.charges.map(charge => traced(charge)),
  }
}
