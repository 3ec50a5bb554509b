// Which description a reduction has to have. Only claims use these, and they have to stay apart
// from the code that chooses one.
part of describing

// They're of one type and size, and cover the same entries. Earlier editions go by their naming.
pub spec fn share_a_description(
  one: Instruction,
  other: Instruction,
  places: [Place],
  edition: Edition,
) -> Bool {
  one.reduction() is some(a)
    and other.reduction() is some(b)
    and a.method == b.method
    and if edition.includes(:statement_by_coverage) {
      every place in places { place.is_covered_by(a.on) == place.is_covered_by(b.on) }
    } else {
      a.on == b.on
    }
}

// `each` is applied, and has a description that would do for `taken`.
pub spec fn can_describe(
  each: Instruction,
  taken: Instruction,
  plan: Plan,
  edition: Edition,
) -> Bool {
  each.action.reduction_description() is not none
    and asks_for(plan.agreed, each.action)
    and share_a_description(each, taken, plan.coverage.places, edition)
}

// It's the earliest description that would do for `taken`, if there is one.
pub spec fn is_earliest_for(
  taken: Instruction,
  description: Wording?,
  plan: Plan,
  instructions: [Instruction],
  edition: Edition,
) -> Bool {
  if description is some(text) {
    any at, each in instructions {
      can_describe(each, taken, plan, edition)
        and each.action.reduction_description() == text
        and every earlier in 0..at {
          not can_describe(instructions[earlier], taken, plan, edition)
        }
    }
  } else {
    every each in instructions { not can_describe(each, taken, plan, edition) }
  }
}

pub spec fn are_earliest(
  chosen: Map<Int, Wording>,
  plan: Plan,
  instructions: [Instruction],
  edition: Edition,
) -> Bool {
  every taken in plan.agreed {
    is_earliest_for(taken, chosen.get(taken.number), plan, instructions, edition)
  }
}
