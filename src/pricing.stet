// What each time entry is billed at, and which reduction took each of its other cents.
import ./coverage { Coverage, Place }
import ./entries { Entry, EntryHours, Money, Rate, value_of }
import ./instructions { does_not_fit }
import ./reductions { Reduction, Scope }

part proofs/pricing

// The part of a reduction that fell on one entry.
pub data Cut { instruction: Int, amount: Money }

// Where and how an entry appears in the client's version. `line` is the lowest id of the entries
// that share its line.
pub data Placing { task: Text, line: Text, wording: Text }

pub data Removal { instruction: Int, hours: EntryHours }
pub data AgreedRate { instruction: Int, rate: Rate }

// One entry as it's billed. Every amount that the service reports is a sum of these.
pub type Charge {
  pub readonly entry: Entry,
  pub readonly placing: Placing,
  pub readonly hours: EntryHours,  // those that are left to bill
  pub readonly rate: Rate,         // the one that they're billed at
  pub readonly recorded: Money,
  pub readonly cuts: List<Cut> = [],
  pub readonly billed: Money,
}
  claim 0 <= @billed <= @recorded
  claim @hours > 0 or @billed == 0
  claim @recorded.units == @billed.units + @cuts.sum(cut => cut.amount.units)

// Removed hours come off here, ahead of every other reduction.
pub fn Charge.new(entry: Entry, take placing: Placing, removal: Removal?) -> Charge {
  claim result.entry == entry and result.recorded == entry.value()
  claim result.hours.units == entry.hours.units - (removal?.hours.units else 0)
  claim result.rate == entry.rate and result.billed == value_of(result.hours, entry.rate)
  claim result.placing == old placing
  claim before does_not_fit() { removal is some(asked) and asked.hours > entry.hours }
  claim every cut in result.cuts { removal?.instruction == cut.instruction }

  recorded = entry.value()
  Removal { instruction, hours: removed } = removal else return Charge {
    entry,
    placing,
    hours: entry.hours,
    rate: entry.rate,
    recorded,
    billed: recorded,
  }

  hours = EntryHours.of(entry.hours - removed) else does_not_fit()
  billed = value_of(hours, entry.rate)
  Charge {
    entry,
    placing,
    hours,
    rate: entry.rate,
    recorded,
    cuts: [Cut { instruction, amount: recorded - billed }],
    billed,
  }
}

// An agreed rate comes next, and can only lower the recorded one.
pub fn Charge.lower_rate(edit self, agreed: AgreedRate) {
  proved require @billed.units == @fee_cents()
  claim @rate.units == min((old @rate).units, agreed.rate.units)
  claim @billed.units == @fee_cents() and @is_cut_from(old self, agreed.instruction)

  if agreed.rate >= @rate { return }
  @rate = agreed.rate
  @cut(agreed.instruction, @billed - @fee())
}

// What the entry stands at before any discount, write-down or cap.
pub fn Charge.fee(self) -> Money {
  claim result.units == @fee_cents()

  value_of(@hours, @rate)
}

// The client isn't told of work that has no hours left to bill.
pub fn Charge.is_shown(self) -> Bool { @hours > 0 }

pub spec fn Charge.is_in(self, scope: Scope) -> Bool {
  match scope {
    :entries(ids) => ids.sorted.has(@entry.id)
    :task(task) => @placing.task == task
    :bill => true
  }
}

pub spec fn are_at(charges: [Charge], places: [Place]) -> Bool {
  charges.size == places.size and every at, charge in charges {
    places[at].id == charge.entry.id
      and places[at].task == charge.placing.task
      and places[at].has_hours == (charge.hours > 0)
  }
}

// What the trace says that one instruction took from the entry.
pub spec fn Charge.lost_to(self, instruction: Int) -> Int {
  @cuts.sum(cut => if cut.instruction == instruction { cut.amount.units } else { 0 })
}

// The rule for `fee`: what the hours that are left to bill come to, at the billed rate.
pub spec fn Charge.fee_cents(self) -> Int { (@hours.units * @rate.units + 50) / 100 }

pub spec fn Charge.cents_after(self, reductions: [Reduction]) -> Int {
  @fee_cents() - reductions.sum(reduction => @lost_to(reduction.instruction))
}

// All that it has lost since `before` is put down to this instruction.
pub spec fn Charge.is_cut_from(self, before: Charge, instruction: Int) -> Bool {
  @lost_to(instruction) == before.lost_to(instruction) + before.billed.units - @billed.units
    and (every other: Int {
      other == instruction or @lost_to(other) == before.lost_to(other)
    })
    and every cut in @cuts { cut.instruction == instruction or before.cuts.has(cut) }
}

fn Charge.cut(edit self, instruction: Int, amount: Money) {
  proved require 0 <= amount <= @billed
  claim @is_cut_from(old self, instruction)

  if amount == 0 { return }
  @cuts.push(Cut { instruction, amount })
  @billed -= amount
}

pub spec fn cents_billed(charges: [Charge]) -> Int { charges.sum(charge => charge.billed.units) }

pub spec fn cents_in_fees(charges: [Charge]) -> Int { charges.sum(charge => charge.fee_cents()) }

// The hours that are left to bill, in hundredths.
pub spec fn hundredths_billed(charges: [Charge]) -> Int {
  charges.sum(charge => charge.hours.units)
}

// What the entries in a scope stand at.
pub spec fn cents_in(charges: [Charge], scope: Scope) -> Int {
  charges.sum(charge => if charge.is_in(scope) { charge.billed.units } else { 0 })
}

// Only the amounts differ, and none has gone up.
pub spec fn is_lowered(after: [Charge], before: [Charge]) -> Bool {
  after.size == before.size and every at in 0..before.size {
    after[at].entry == before[at].entry
      and after[at].placing == before[at].placing
      and after[at].hours == before[at].hours
      and after[at].rate == before[at].rate
      and after[at].recorded == before[at].recorded
      and after[at].billed <= before[at].billed
  }
}

pub spec fn meets(charges: [Charge], reduction: Reduction) -> Bool {
  if reduction.method is :cap(limit) {
    cents_in(charges, reduction.on) <= limit.units
  } else {
    true
  }
}

// `part` is within a cent of `whole * weight / subtotal`, and nothing comes off nothing.
pub spec fn is_fair(part: Int, whole: Int, weight: Int, subtotal: Int) -> Bool {
  opaque

  if subtotal > 0 { (part * subtotal - whole * weight).abs() < subtotal } else { part == 0 }
}

// The reduction took just what it should from what the earlier ones left. Each entry that it covers
// bore a fair part of that, and no other entry bore any.
pub spec fn is_spread(charges: [Charge], reduction: Reduction, earlier: [Reduction]) -> Bool {
  subtotal =
    charges.sum(charge => if charge.is_in(reduction.on) { charge.cents_after(earlier) } else { 0 })
  whole = reduction.method.cents_from(subtotal)
  charges.sum(charge => charge.lost_to(reduction.instruction)) == whole
    and every charge in charges {
      part = charge.lost_to(reduction.instruction)
      if charge.is_in(reduction.on) {
        is_fair(part, whole, charge.cents_after(earlier), subtotal)
      } else {
        part == 0
      }
    }
}

// Each of these was taken once, in this order, and nothing else was.
pub spec fn is_reduced_by(charges: [Charge], reductions: [Reduction]) -> Bool {
  (every charge in charges { charge.billed.units == charge.cents_after(reductions) })
    and every at, reduction in reductions { is_spread(charges, reduction, reductions[..at]) }
}

// The rule for `apply`. No entry pays for a reduction that doesn't cover it, the parts add up to
// the whole, and each is put down to the reduction's instruction.
spec fn is_applied(after: [Charge], before: [Charge], reduction: Reduction) -> Bool {
  subtotal = cents_in(before, reduction.on)
  whole = reduction.method.cents_from(subtotal)
  after.size == before.size
    and cents_billed(before) - cents_billed(after) == whole
    and every at, charge in before {
      after[at].is_cut_from(charge, reduction.instruction)
        and if charge.is_in(reduction.on) {
          is_fair(
            charge.billed.units - after[at].billed.units,
            whole,
            charge.billed.units,
            subtotal,
          )
        } else {
          after[at] == charge
        }
    }
}

fn parts_of(amount: Money, weights: [Int]) -> List<Money> {
  proved require 0 < amount.units <= weights.sum() and weights.all(weight => weight >= 0)
  claim result.size == weights.size and result.sum(part => part.units) == amount.units
  claim every at, part in result {
    is_fair(part.units, amount.units, weights[at], weights.sum())
  }

  claim every at, part in result { 0 <= part.units <= weights[at] }

  amount.split_by_weights(weights) else panic("something is left to take it from")
}

fn weights_in(charges: [Charge], scope: Scope, coverage: Coverage) -> List<Int> {
  proved require are_at(charges, coverage.places)
  claim result == charges.map(charge => if charge.is_in(scope) { charge.billed.units } else { 0 })

  covered = coverage.under(scope)
  List.filled_by(charges.size, at => if covered[at] { charges[at].billed.units } else { 0 })
}

// Spreads a reduction over the entries that it covers, in proportion to what each stands at.
fn apply(edit charges: List<Charge>, reduction: Reduction, coverage: Coverage) {
  proved require are_at(charges, coverage.places)
  claim is_lowered(charges, old charges)
  claim meets(charges, reduction)

  // A cap takes nothing once it's met, so a second one that's the same changes nothing.
  claim if reduction.method is :cap(_) and meets(old charges, reduction) { charges == old charges }

  claim is_applied(charges, old charges, reduction)

  weights = weights_in(charges, reduction.on, coverage)
  amount = reduction.method.takes_from(Money.units(weights.sum()))
  if amount == 0 { return }
  parts = parts_of(amount, weights)
  prove weights.sum() == cents_in(charges, reduction.on)
  prove every at, charge in charges {
    if charge.is_in(reduction.on) {
      is_fair(parts[at].units, amount.units, charge.billed.units, cents_in(charges, reduction.on))
    } else {
      parts[at] == 0
    }
  }

  for at, edit charge in charges {
    invariant cents_billed(charges)
      == cents_billed(old charges) - parts[..at].sum(part => part.units)
    invariant cents_in(charges, reduction.on)
      == cents_in(old charges, reduction.on) - parts[..at].sum(part => part.units)

    charge.cut(reduction.instruction, parts[at])
  }
}

pub spec fn has_only_their_cuts(
  after: [Charge],
  before: [Charge],
  reductions: [Reduction],
) -> Bool {
  after.size == before.size and every at, charge in after {
    every cut in charge.cuts {
      before[at].cuts.has(cut) or reductions.any(each => each.instruction == cut.instruction)
    }
  }
}

// Applies the reductions in the order that they're given.
pub fn reduce(
  take charges: List<Charge>,
  reductions: [Reduction],
  coverage: Coverage,
) -> List<Charge> {
  proved require are_at(charges, coverage.places)
  proved require reductions.all_distinct(reduction => reduction.instruction)
  proved require every charge in charges {
    charge.billed.units == charge.fee_cents()
      and every reduction in reductions { charge.lost_to(reduction.instruction) == 0 }
  }

  claim is_lowered(result, old charges)
  claim every reduction in reductions { meets(result, reduction) }
  claim is_reduced_by(result, reductions)
  claim has_only_their_cuts(result, old charges, reductions)

  for at, reduction in reductions {
    // The earlier reductions have been taken, and the later ones haven't touched any entry.
    invariant is_reduced_by(charges, reductions[..at])
    invariant has_only_their_cuts(charges, old charges, reductions)
    invariant every charge in charges {
      every later in at..reductions.size { charge.lost_to(reductions[later].instruction) == 0 }
    }

    spec before = charges
    apply(edit charges, reduction, coverage)
    proof one_more_reduction(before, charges, reductions, at)
  }

  charges
}
