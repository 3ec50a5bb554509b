// Lemmas for the claims in merging.stet.
part of merging

proof fn firsts_skip_a_repeat(instructions: [Instruction], repeat: Int) {
  require 0 <= repeat < instructions.size
  require instructions[..repeat].any(each => each.action == instructions[repeat].action)
  claim firsts(instructions) == firsts(instructions.without(repeat))

  last = instructions.size - 1
  if repeat < last { firsts_skip_a_repeat(instructions[..last], repeat) }
}

proof fn a_split_accounts_for_all(plan: Plan, instructions: [Instruction]) {
  require have_own_numbers(instructions), plan.is_split_of(firsts(instructions))
  claim plan.accounts_for(instructions)
}

proof fn a_split_holds_contradictions(plan: Plan, instructions: [Instruction]) {
  require plan.is_split_of(firsts(instructions))
  require conflicts.has_each_contradiction(plan.conflicts, firsts(instructions))
  claim plan.holds_contradictions(instructions)
}

proof fn a_split_follows_the_rest(plan: Plan, instructions: [Instruction]) {
  require have_own_numbers(instructions), plan.is_split_of(firsts(instructions))
  require conflicts.has_grounds(plan.conflicts, firsts(instructions))
  claim plan.follows_the_rest(instructions)
  claim plan.shows_what_is_held()

  intentions = firsts(instructions)
  prove every each in plan.held {
    shapes_a_line(each.action) or any other in intentions { disagree(each.action, other.action) }
  } by {
    prove conflicts.is_disputed(each.number, intentions)
      or conflicts.is_about_lines(each.number, intentions)
    prove every other in intentions {
      if other.number == each.number { other == each }
    }
  }
}

proof fn a_split_holds_split_lines(plan: Plan, entries: [Entry], instructions: [Instruction]) {
  require plan.is_split_of(firsts(instructions))
  claim if conflicts.has_each_split_line(plan.conflicts, entries, firsts(instructions)) {
    plan.holds_split_lines(entries, instructions)
  }

  intentions = firsts(instructions)
  prove every entry in entries {
    every task: Text {
      if is_sent_to(entry, task, instructions) { is_sent_to(entry, task, intentions) }
    }
  }

  prove every each in intentions {
    if stays_in_one_task(each.action, entries, intentions) {
      stays_in_one_task(each.action, entries, instructions)
    }
  }
}

proof fn what_is_agreed_agrees(plan: Plan, instructions: [Instruction]) {
  require plan.accounts_for(instructions), plan.holds_contradictions(instructions)
  claim all_agree(plan.agreed)
}

proof fn a_removal_fits_its_entry(action: Action, entry: Entry, entries: [Entry]) {
  require have_own_ids(entries), entries.has(entry), action.fits(entries)
  claim if action is :remove_hours(asked) and asked.entry == entry.id { asked.hours <= entry.hours }
}
