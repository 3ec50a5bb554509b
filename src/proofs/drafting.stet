// Lemmas for the claims in drafting.stet.
part of drafting

proof fn a_removal_fits_its_entry(action: Action, entry: Entry, entries: [Entry]) {
  require have_own_ids(entries), entries.has(entry), action.fits(entries)
  claim if action is :remove_hours(asked) and asked.entry == entry.id { asked.hours <= entry.hours }
}

proof fn charges_are_at_their_places(plan: Plan, entries: [Entry], charges: [Charge]) {
  require are_places_for(plan.coverage.places, entries, plan.agreed),
    are_charges_for(charges, entries)
  require every charge in charges { follows_plan(charge, plan) }
  claim pricing.are_at(charges, plan.coverage.places)
}

proof fn nothing_is_reduced_yet(
  plan: Plan,
  at_fees: [Charge],
  taken: [Reduction],
  edition: Edition,
) {
  require have_own_numbers(plan.agreed), are_to_be_taken(taken, plan, edition)
  require every charge in at_fees { stands_at_its_fee(charge, plan) }
  claim every charge in at_fees {
    every reduction in taken { charge.lost_to(reduction.instruction) == 0 }
  }
}

proof fn each_cap_is_taken(
  plan: Plan,
  instructions: [Instruction],
  taken: [Reduction],
  edition: Edition,
) {
  require plan.follows_the_rest(instructions, edition), are_to_be_taken(taken, plan, edition)
  claim every each in instructions {
    if each.action is :cap(cap) and not is_stranded(each.action, plan.coverage.places) {
      any reduction in taken {
        reduction.on == cap.on and reduction.method == :cap(cap.amount)
      }
    }
  }
}

proof fn nothing_is_taken_twice(
  plan: Plan,
  instructions: [Instruction],
  taken: [Reduction],
  edition: Edition,
) {
  require plan.accounts_for(instructions), are_to_be_taken(taken, plan, edition)
  require not edition.includes(:all_by_coverage) or plan.holds_by_coverage(instructions)
  claim if edition.includes(:all_by_coverage) { none_is_doubled(taken, plan.coverage.places) }

  if not edition.includes(:all_by_coverage) { return }
  (agreed, places) = (plan.reductions(), plan.coverage.places)

  prove every one in agreed {
    every other in agreed {
      if are_doubles(one, other, places) {
        are_twins(one, other, places) and are_twins(other, one, places)
      }
    }
  }
}
