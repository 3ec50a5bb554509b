// Merges everyone's instructions into one set of changes to the bill.
import ./entries { Entry }
import ./instructions { Action, Instruction }
import ./pricing { Charge }

// The rule for `without_repeats`.
spec fn firsts(instructions: [Instruction]) -> [Instruction] {
  last = instructions.last() else return []
  earlier = instructions[..instructions.size - 1]
  if earlier.any(each => each.action == last.action) {
    firsts(earlier)
  } else {
    firsts(earlier) + [last]
  }
}

// Equal instructions are one intention, which goes by the number of the first.
pub fn without_repeats(instructions: [Instruction]) -> List<Instruction> {
  claim result == firsts(instructions)

  var seen = Set<Action>(), kept = List<Instruction>()
  for at, instruction in instructions {
    invariant kept == firsts(instructions[..at])
    invariant every action: Action {
      seen.has(action) == instructions[..at].any(each => each.action == action)
    }

    if seen.add(instruction.action) { kept.push(instruction) }
  }

  kept
}

pub fn price(entries: [Entry], instructions: [Instruction]) -> List<Charge> {
  reductions = without_repeats(instructions).filter_map(each => each.reduction())
  pricing.reduce(entries.map(entry => Charge(entry)), reductions)
}

// Taking a repeated instruction away leaves every entry billed as it was.
pub proof fn a_repeat_changes_nothing(entries: [Entry], instructions: [Instruction], repeat: Int) {
  require 0 <= repeat < instructions.size
  require instructions[..repeat].any(each => each.action == instructions[repeat].action)
  claim price(entries, instructions) == price(entries, instructions.without(repeat))

  firsts_skip_a_repeat(instructions, repeat)
}

proof fn firsts_skip_a_repeat(instructions: [Instruction], repeat: Int) {
  require 0 <= repeat < instructions.size
  require instructions[..repeat].any(each => each.action == instructions[repeat].action)
  claim firsts(instructions) == firsts(instructions.without(repeat))

  last = instructions.size - 1
  if repeat < last { firsts_skip_a_repeat(instructions[..last], repeat) }
}
