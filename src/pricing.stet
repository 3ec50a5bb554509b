// What each time entry is billed at, and which reduction took each of its other cents.
import ./entries { Entry, EntryHours, Money, value_of }
import ./reductions { in_order, Reduction, Scope }

// The part of a reduction that fell on one entry.
pub data Cut { instruction: Int, amount: Money }

// Where and how an entry appears in the client's version. `line` is the lowest id of the entries
// that share its line.
pub data Placing { task: Text, line: Text, wording: Text }

pub data Removal { instruction: Int, hours: EntryHours }

// One entry as it's billed. Every amount that the service reports is a sum of these.
pub type Charge {
  pub readonly entry: Entry,
  pub readonly placing: Placing,
  pub readonly hours: EntryHours,  // those that are left to bill
  pub readonly recorded: Money,
  pub readonly cuts: List<Cut> = [],
  pub readonly billed: Money,
}
  claim 0 <= @billed <= @recorded
  claim @hours > 0 or @billed == 0
  claim @recorded.units == @billed.units + @cuts.sum(cut => cut.amount.units)

// Removed hours come off here, ahead of every other reduction.
pub fn Charge.new(entry: Entry, take placing: Placing, removal: Removal?) -> Charge {
  claim result.entry == entry and result.recorded == entry.value()
  claim result.hours.units == entry.hours.units - (removal?.hours.units else 0)
  claim result.billed == value_of(result.hours, entry.rate)

  recorded = entry.value()
  Removal { instruction, hours: removed } = removal
    else return Charge { entry, placing, hours: entry.hours, recorded, billed: recorded }
  hours =
    EntryHours.of(entry.hours - removed) else panic("nobody may remove more than was recorded")
  billed = value_of(hours, entry.rate)
  Charge {
    entry,
    placing,
    hours,
    recorded,
    cuts: [Cut { instruction, amount: recorded - billed }],
    billed,
  }
}

// The client isn't told of work that has no hours left to bill.
pub fn Charge.is_shown(self) -> Bool { @hours > 0 }

pub fn Charge.is_in(self, scope: Scope) -> Bool {
  match scope {
    :entries(ids) => ids.has(@entry.id)
    :task(task) => @placing.task == task
    :bill => true
  }
}

fn Charge.cut(edit self, instruction: Int, amount: Money) {
  proved require 0 <= amount <= @billed

  if amount == 0 { return }
  @cuts.push(Cut { instruction, amount })
  @billed -= amount
}

pub spec fn cents_billed(charges: [Charge]) -> Int { charges.sum(charge => charge.billed.units) }

// The hours that are left to bill, in hundredths.
pub spec fn hundredths_billed(charges: [Charge]) -> Int {
  charges.sum(charge => charge.hours.units)
}

// What the entries in a scope stand at.
pub spec fn cents_in(charges: [Charge], scope: Scope) -> Int {
  charges.sum(charge => if charge.is_in(scope) { charge.billed.units } else { 0 })
}

// Only the amounts differ, and none has gone up.
pub spec fn is_lowered(after: [Charge], before: [Charge]) -> Bool {
  after.size == before.size and every at in 0..before.size {
    after[at].entry == before[at].entry
      and after[at].placing == before[at].placing
      and after[at].hours == before[at].hours
      and after[at].recorded == before[at].recorded
      and after[at].billed <= before[at].billed
  }
}

pub spec fn meets(charges: [Charge], reduction: Reduction) -> Bool {
  if reduction.method is :cap(limit) {
    cents_in(charges, reduction.on) <= limit.units
  } else {
    true
  }
}

// Spreads a reduction over the entries that it covers, in proportion to what each stands at.
fn apply(edit charges: List<Charge>, reduction: Reduction) {
  claim is_lowered(charges, old charges)
  claim meets(charges, reduction)

  // A cap takes nothing once it's met, so a second one that's the same changes nothing.
  claim if reduction.method is :cap(_) and meets(old charges, reduction) { charges == old charges }

  // No entry pays for a reduction that doesn't cover it.
  claim every at in 0..charges.size {
    charges[at].is_in(reduction.on) or charges[at] == (old charges)[at]
  }

  // The parts add up to the whole reduction.
  claim cents_billed(old charges) - cents_billed(charges)
    == reduction.method.cents_from(cents_in(old charges, reduction.on))

  // Each covered entry bears its exact share, to within a cent.
  claim every at in 0..charges.size {
    before = (old charges)[at]
    subtotal = cents_in(old charges, reduction.on)
    part = before.billed.units - charges[at].billed.units
    if before.is_in(reduction.on) and subtotal > 0 {
      (part * subtotal - reduction.method.cents_from(subtotal) * before.billed.units).abs()
        < subtotal
    }
  }

  weights = charges.map(charge => if charge.is_in(reduction.on) { charge.billed.units } else { 0 })
  amount = reduction.method.takes_from(Money.units(weights.sum()))
  if amount == 0 { return }
  parts = amount.split_by_weights(weights) else panic("something is left to take it from")
  for at, edit charge in charges {
    invariant cents_billed(charges)
      == cents_billed(old charges) - parts[..at].sum(part => part.units)
    invariant cents_in(charges, reduction.on)
      == cents_in(old charges, reduction.on) - parts[..at].sum(part => part.units)

    charge.cut(reduction.instruction, parts[at])
  }
}

pub fn reduce(take charges: List<Charge>, reductions: [Reduction]) -> List<Charge> {
  claim is_lowered(result, old charges)
  claim every reduction in reductions { meets(result, reduction) }

  for reduction in in_order(reductions) { apply(edit charges, reduction) }
  charges
}
