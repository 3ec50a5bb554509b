// Prices a bill by following the plan that its instructions merge into.
import ./combining
import ./coverage { cover_alike, Place }
import ./describing
import ./duplicates { are_twins, has_earlier_twin }
import ./editions { Edition }
import ./empty_tasks { is_stranded }
import ./entries { Entry, have_own_ids }
import ./instructions {
  Action, all_fit, does_not_fit, have_own_numbers, Instruction, is_billed_at, is_left_with,
  is_sent_to,
}
import ./lookups { rates_in, removals_in, tasks_in }
import ./merging { all_agree, are_places_for, asks_for, Plan }
import ./names { Wording }
import ./ordering { in_order, is_in_order }
import ./pricing { Charge, Placing }
import ./reductions { Reduction }

part drafting_rules, proofs/drafting

fn reductions_to_take(plan: Plan, edition: Edition) -> List<Reduction> {
  proved require have_own_numbers(plan.agreed)
  claim are_to_be_taken(result, plan, edition)

  agreed = plan.reductions()
  if edition.includes(:all_by_coverage) {
    duplicates.without_twins(agreed, plan.coverage)
  } else {
    agreed
  }
}

// The charges before any discount, write-down or cap.
fn charges_at_fees(plan: Plan, entries: [Entry]) -> List<Charge> {
  proved require all_agree(plan.agreed)
  claim are_charges_for(result, entries)
  claim every charge in result { stands_at_its_fee(charge, plan) }
  claim before does_not_fit() { not all_fit(plan.agreed, entries) }

  var wordings = Map<Text, Text>()
  for each in plan.agreed {
    if each.action is :reword(reword) { wordings[reword.entry] = reword.description }
  }

  var lines = Map<Text, Text>()
  for line in combining.lines(plan.agreed) {
    own_wording = line.wordings().first()
    for id in line.entries {
      lines[id] = line.entries[0]
      if own_wording is some((_, text)) { wordings[id] = text }
    }
  }

  (tasks, removals, rates) =
    (tasks_in(plan.agreed), removals_in(plan.agreed), rates_in(plan.agreed))
  prove every entry in entries {
    if all_fit(plan.agreed, entries) and removals.get(entry.id) is some(removal) {
      removal.hours <= entry.hours
    }
  } by {
    prove every each in plan.agreed {
      if each.action is :remove_hours(asked) and asked.entry == entry.id {
        asked.hours <= entry.hours
      }
    } by {
      a_removal_fits_its_entry(each.action, entry, entries)
    }
  }

  entries.map(entry => {
    placing = Placing {
      task: tasks.get(entry.id) else entry.task,
      line: lines.get(entry.id) else entry.id,
      wording: wordings.get(entry.id) else entry.description,
    }

    var charge = Charge(entry, placing, removals.get(entry.id))
    if rates.get(entry.lawyer) is some(rate) { charge.lower_rate(rate) }
    charge
  })
}

// The bill as it stands, with a charge for each entry.
pub type Draft {
  pub readonly plan: Plan,
  pub readonly edition: Edition,
  pub readonly reductions: ProofOnly<List<Reduction>>,  // A real copy could take 30 MB.
  pub readonly order: List<Int>,                        // the numbers of their instructions
  pub readonly descriptions: Map<Int, Wording>,
  pub readonly charges: List<Charge>,
}
  claim every charge in @charges { follows_plan(charge, @plan) }
  claim pricing.are_at(@charges, @plan.coverage.places)
  claim are_to_be_taken(@reductions, @plan, @edition)
    and is_in_order(@reductions, @plan.coverage.places, @edition)
  claim pricing.is_reduced_by(@charges, @reductions)
  claim @order == @reductions.map(reduction => reduction.instruction)
  // Each cut can be traced to just one instruction.
  claim have_own_numbers(@plan.agreed)
  claim every charge in @charges {
    every cut in charge.cuts {
      removes_hours_by(@plan, cut.instruction)
        or sets_rate_by(@plan, cut.instruction, charge.entry.lawyer)
        or @reductions.any(each => each.instruction == cut.instruction)
    }
  }

pub fn draft(
  entries: [Entry],
  instructions: [Instruction],
  edition: Edition = editions.latest,
) -> Draft {
  proved require have_own_numbers(instructions)
  claim result.edition == edition and result.plan.is_merge_of(instructions, edition)
  claim if have_own_ids(entries) { result.plan.holds_split_lines(entries, instructions) }

  claim are_charges_for(result.charges, entries)
  claim describing.are_earliest(result.descriptions, result.plan, instructions, edition)
  claim before does_not_fit() { not all_fit(instructions, entries) }

  // The client is never billed more than any cap allows, whatever else is held.
  claim every each in instructions {
    if each.action is :cap(cap) { pricing.cents_in(result.charges, cap.on) <= cap.amount.units }
  }

  // Nor do they pay more for an entry than its hours come to at the billed rate.
  claim every charge in result.charges { charge.billed.units <= charge.fee_cents() }

  claim if edition.includes(:all_by_coverage) {
    none_is_doubled(result.reductions, result.plan.coverage.places)
  }

  plan = merging.merge(entries, instructions, edition)
  at_fees = charges_at_fees(plan, entries)
  proof charges_are_at_their_places(plan, entries, at_fees)
  reductions = in_order(reductions_to_take(plan, edition), plan.coverage, edition)
  proof nothing_is_reduced_yet(plan, at_fees, reductions, edition)
  proof each_cap_is_taken(plan, instructions, reductions, edition)
  proof nothing_is_taken_twice(plan, instructions, reductions, edition)
  charges = pricing.reduce(at_fees, reductions, plan.coverage)
  order = reductions.map(reduction => reduction.instruction)
  descriptions = describing.descriptions(plan, instructions, edition)
  Draft { plan, edition, reductions: proof_only(reductions), order, descriptions, charges }
}

// Taking a repeated instruction away leaves every entry billed as it was.
pub proof fn a_repeat_changes_nothing(
  entries: [Entry],
  instructions: [Instruction],
  repeat: Int,
  edition: Edition,
) {
  require have_own_numbers(instructions)
  require 0 <= repeat < instructions.size
  require asks_for(instructions[..repeat], instructions[repeat].action)
  claim if draft(entries, instructions.without(repeat), edition) returns once {
    if draft(entries, instructions, edition) returns twice { twice.charges == once.charges }
  }

  merging.firsts_skip_a_repeat(instructions, repeat)
}
