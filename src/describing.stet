// Chooses the description that the client reads for each reduction. It may come from another like
// it, so a colleague who gave the reduction first, with no description, doesn't hide it.
import ./coverage { Coverage, Likeness, Place }
import ./editions { Edition }
import ./instructions { Instruction }
import ./merging { asks_for, Plan }
import ./names { Wording }
import ./reductions { Method, Scope }

part description_rules, proofs/describing

// The reductions that share a description. Earlier editions go by how they name their entries.
type Group = by_naming(Method, Scope) | by_coverage(Likeness)

fn group_of(each: Instruction, coverage: Coverage, edition: Edition) -> Group? {
  claim if result is some(group) {
    group.has(each, coverage.places, edition)
  } else {
    each.reduction() is none
  }

  reduction = try each.reduction()
  if edition.includes(:statement_by_coverage) {
    :by_coverage(coverage.likeness_of(reduction))
  } else {
    :by_naming(reduction.method, reduction.on)
  }
}

// The first description that an applied reduction gave, for each group.
fn earliest_by_group(
  plan: Plan,
  instructions: [Instruction],
  edition: Edition,
) -> Map<Group, Wording> {
  proved require plan.accounts_for(instructions)
  claim are_earliest_by_group(result, plan, instructions, edition)

  var earliest = Map<Group, Wording>()
  held = Set.of(plan.held.map(each => each.action.intent()))
  for at, each in instructions {
    invariant are_earliest_by_group(earliest, plan, instructions[..at], edition)

    if each.action.description() is some(text)
        and group_of(each, plan.coverage, edition) is some(group)
        and not held.has(each.action.intent()) {
      _ = earliest.get_or_insert(group, text)
    }
  }

  earliest
}

// The description of each agreed reduction that has one, by its number.
pub fn descriptions(
  plan: Plan,
  instructions: [Instruction],
  edition: Edition,
) -> Map<Int, Wording> {
  proved require plan.accounts_for(instructions)
  claim are_earliest(result, plan, instructions, edition)

  var chosen = Map<Int, Wording>()
  earliest = earliest_by_group(plan, instructions, edition)
  if earliest.is_empty() { return chosen }  // This saves finding what each reduction covers.
  for at, each in plan.agreed {
    invariant every done in 0..at {
      is_earliest_for(
        plan.agreed[done],
        chosen.get(plan.agreed[done].number),
        plan,
        instructions,
        edition,
      )
    }

    invariant every later in at..plan.agreed.size { not chosen.has(plan.agreed[later].number) }

    group = group_of(each, plan.coverage, edition) else continue
    proof a_group_finds_the_description(plan, each, group, earliest, instructions, edition)
    if earliest.get(group) is some(text) { chosen[each.number] = text }
  }

  chosen
}
