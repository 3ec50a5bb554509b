// Why going by groups, as describing.stet does, meets the rule in description_rules.stet.
part of describing

spec fn Group.has(self, each: Instruction, places: [Place], edition: Edition) -> Bool {
  each.reduction() is some(reduction) and match self {
    :by_naming(method, on) => not edition.includes(:statement_by_coverage)
      and method == reduction.method
      and on == reduction.on
    :by_coverage(likeness) =>
      edition.includes(:statement_by_coverage) and likeness.is_of(reduction, places)
  }
}

spec fn Group.is_described_by(self, each: Instruction, plan: Plan, edition: Edition) -> Bool {
  each.action.reduction_description() is not none
    and asks_for(plan.agreed, each.action)
    and @has(each, plan.coverage.places, edition)
}

spec fn are_earliest_by_group(
  earliest: Map<Group, Wording>,
  plan: Plan,
  instructions: [Instruction],
  edition: Edition,
) -> Bool {
  every group: Group {
    if earliest.get(group) is some(text) {
      any at, each in instructions {
        group.is_described_by(each, plan, edition)
          and each.action.reduction_description() == text
          and every earlier in 0..at {
            not group.is_described_by(instructions[earlier], plan, edition)
          }
      }
    } else {
      every each in instructions { not group.is_described_by(each, plan, edition) }
    }
  }
}

proof fn a_group_finds_the_description(
  plan: Plan,
  taken: Instruction,
  group: Group,
  earliest: Map<Group, Wording>,
  instructions: [Instruction],
  edition: Edition,
) {
  require are_earliest_by_group(earliest, plan, instructions, edition),
    group.has(taken, plan.coverage.places, edition)
  claim is_earliest_for(taken, earliest.get(group), plan, instructions, edition)
}
