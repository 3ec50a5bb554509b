// Lemmas for the claims in merging.stet.
part of merging

pub proof fn firsts_skip_a_repeat(instructions: [Instruction], repeat: Int) {
  require 0 <= repeat < instructions.size
  require asks_for(instructions[..repeat], instructions[repeat].action)
  claim firsts(instructions) == firsts(instructions.without(repeat))

  last = instructions.size - 1
  if repeat < last { firsts_skip_a_repeat(instructions[..last], repeat) }
}

proof fn a_split_accounts_for_all(plan: Plan, instructions: [Instruction]) {
  require have_own_numbers(instructions), plan.is_split_of(firsts(instructions))
  claim plan.accounts_for(instructions)
}

proof fn a_split_holds_contradictions(plan: Plan, instructions: [Instruction]) {
  require plan.is_split_of(firsts(instructions))
  require conflicts.has_each_contradiction(plan.conflicts, firsts(instructions))
  claim plan.holds_contradictions(instructions)
}

proof fn named_conflicts_stay(
  found: [Conflict],
  named: [Conflict],
  entries: [Entry],
  intentions: [Instruction],
) {
  require every conflict in named { found.has(conflict) }
  require conflicts.has_each_contradiction(named, intentions)
  claim conflicts.has_each_contradiction(found, intentions)
  claim if conflicts.has_each_split_line(named, entries, intentions) {
    conflicts.has_each_split_line(found, entries, intentions)
  }
}

proof fn a_split_follows_the_rest(
  plan: Plan,
  instructions: [Instruction],
  named: [Conflict],
  edition: Edition,
) {
  require have_own_numbers(instructions), plan.is_split_of(firsts(instructions))
  require conflicts.has_grounds(named, firsts(instructions))
  require are_all_conflicts(
    plan.conflicts,
    named,
    firsts(instructions),
    plan.coverage.places,
    edition,
  )
  claim plan.follows_the_rest(instructions, edition)
  claim plan.shows_what_is_held()

  intentions = firsts(instructions)
  prove every each in plan.held {
    shapes_a_line(each.action)
      or (any other in intentions { disagree(each.action, other.action) })
      or (edition.includes(:all_by_coverage)
        and is_at_odds(each.action, intentions, plan.coverage.places))
  } by {
    prove if is_contested(named, each.number) {
      conflicts.is_disputed(each.number, intentions)
        or conflicts.is_about_lines(each.number, intentions)
    }

    prove every other in intentions {
      if other.number == each.number { other == each }
    }
  }
}

proof fn a_split_holds_by_coverage(
  plan: Plan,
  instructions: [Instruction],
  named: [Conflict],
  edition: Edition,
) {
  require plan.is_split_of(firsts(instructions))
  require are_all_conflicts(
    plan.conflicts,
    named,
    firsts(instructions),
    plan.coverage.places,
    edition,
  )
  claim if edition.includes(:all_by_coverage) { plan.holds_by_coverage(instructions) }
}

spec fn Plan.has_edits(self, edits: [Instruction]) -> Bool {
  (every each in edits { @agreed.has(each) }) and every each in @agreed {
    if is_edit(each.action) { edits.has(each) }
  }
}

proof fn a_split_keeps_the_edits(
  plan: Plan,
  intentions: [Instruction],
  edits: [Instruction],
  named: [Conflict],
  edition: Edition,
) {
  require have_own_numbers(intentions),
    plan.is_split_of(intentions),
    are_free_edits(edits, intentions, named)
  require are_all_conflicts(plan.conflicts, named, intentions, plan.coverage.places, edition)
  claim plan.has_edits(edits)

  prove every each in intentions {
    if is_edit(each.action) {
      is_contested(plan.conflicts, each.number) == is_contested(named, each.number)
    }
  }
}

proof fn only_edits_change_places(plan: Plan, entries: [Entry], edits: [Instruction]) {
  require all_agree(plan.agreed), plan.has_edits(edits)
  claim all_agree(edits)
  claim if are_places_for(plan.coverage.places, entries, edits) {
    are_places_for(plan.coverage.places, entries, plan.agreed)
  }
}

proof fn a_free_plan_strands_nothing(plan: Plan, entries: [Entry], instructions: [Instruction]) {
  require plan.accounts_for(instructions), plan.shows_what_is_held()
  require are_places_for(plan.coverage.places, entries, plan.agreed)
  claim if plan.conflicts.is_empty() and plan.holds_by_coverage(instructions) {
    empty_tasks.none_is_reduced(entries, instructions)
  }

  if plan.conflicts.is_empty() {
    prove every at, entry in entries {
      is_sent_to(entry, plan.coverage.places[at].task, instructions)
    }
  }
}

proof fn a_split_holds_split_lines(plan: Plan, entries: [Entry], instructions: [Instruction]) {
  require plan.is_split_of(firsts(instructions))
  claim if conflicts.has_each_split_line(plan.conflicts, entries, firsts(instructions)) {
    plan.holds_split_lines(entries, instructions)
  }

  intentions = firsts(instructions)
  prove every entry in entries {
    every task: Text {
      if is_sent_to(entry, task, instructions) { is_sent_to(entry, task, intentions) }
    }
  }

  prove every each in intentions {
    if stays_in_one_task(each.action, entries, intentions) {
      stays_in_one_task(each.action, entries, instructions)
    }
  }
}

proof fn what_is_agreed_agrees(plan: Plan, instructions: [Instruction]) {
  require plan.accounts_for(instructions), plan.holds_contradictions(instructions)
  claim all_agree(plan.agreed)
}
