// Merges everyone's instructions into one set of changes to the bill.
import ./combining
import ./conflicts { Conflict }
import ./entries { Entry }
import ./instructions { Action, Instruction }
import ./pricing { Charge, Placing, Removal }
import ./reductions { Reduction }

// The rule for `without_repeats`.
spec fn firsts(instructions: [Instruction]) -> [Instruction] {
  last = instructions.last() else return []
  earlier = instructions[..instructions.size - 1]
  if earlier.any(each => each.action == last.action) {
    firsts(earlier)
  } else {
    firsts(earlier) + [last]
  }
}

// Equal instructions are one intention, which goes by the number of the first.
fn without_repeats(instructions: [Instruction]) -> List<Instruction> {
  claim result == firsts(instructions)

  var seen = Set<Action>(), kept = List<Instruction>()
  for at, instruction in instructions {
    invariant every action: Action {
      seen.has(action) == instructions[..at].any(each => each.action == action)
    }

    if seen.add(instruction.action) { kept.push(instruction) }
  }

  kept
}

// `agreed` has the intentions that nothing contradicts, and `held` has the rest.
pub data Plan { agreed: List<Instruction>, held: List<Instruction>, conflicts: List<Conflict> }

pub fn merge(entries: [Entry], instructions: [Instruction]) -> Plan {
  intentions = without_repeats(instructions)
  found = conflicts.among(entries, intentions)
  contested = Set.of(found.flat_map(conflict => conflict.instructions))
  Plan {
    agreed: intentions.filter(each => not contested.has(each.number)),
    held: intentions.filter(each => contested.has(each.number)),
    conflicts: found,
  }
}

pub fn Plan.is_held(self) -> Bool { not @conflicts.is_empty() }

pub fn Plan.reductions(self) -> List<Reduction> { @agreed.filter_map(each => each.reduction()) }

// The charges before any discount, write-down or cap.
fn Plan.opening_charges(self, entries: [Entry]) -> List<Charge> {
  var tasks = Map<Text, Text>(), wordings = Map<Text, Text>(), removals = Map<Text, Removal>()
  for intention in @agreed {
    match intention.action {
      :reword(reword) => wordings[reword.entry] = reword.description
      :move(move) => tasks[move.entry] = move.task
      :remove_hours(removal) => {
        removals[removal.entry] = Removal { instruction: intention.number, hours: removal.hours }
      }
      :combine(_) | :discount(_) | :write_down(_) | :cap(_) => {}
    }
  }

  var lines = Map<Text, Text>()
  for line in combining.lines(@agreed) {
    own_wording = line.wordings().first()
    for id in line.entries {
      lines[id] = line.entries[0]
      if own_wording is some((_, text)) { wordings[id] = text }
    }
  }

  entries.map(entry => {
    placing = Placing {
      task: tasks.get(entry.id) else entry.task,
      line: lines.get(entry.id) else entry.id,
      wording: wordings.get(entry.id) else entry.description,
    }

    Charge(entry, placing, removals.get(entry.id))
  })
}

// The bill as it stands, with a charge for each entry.
pub data Draft { plan: Plan, charges: List<Charge> }

pub fn draft(entries: [Entry], instructions: [Instruction]) -> Draft {
  // Each entry has one charge, which holds it just as it was recorded.
  claim result.charges.size == entries.size and every at in 0..entries.size {
    result.charges[at].entry == entries[at] and result.charges[at].recorded == entries[at].value()
  }

  // The client is never billed more than an agreed cap allows.
  claim every each in result.plan.agreed {
    if each.action is :cap(cap) { pricing.cents_in(result.charges, cap.on) <= cap.amount.units }
  }

  plan = merge(entries, instructions)
  charges = pricing.reduce(plan.opening_charges(entries), plan.reductions())
  Draft { plan, charges }
}

// Taking a repeated instruction away leaves every entry billed as it was.
pub proof fn a_repeat_changes_nothing(entries: [Entry], instructions: [Instruction], repeat: Int) {
  require 0 <= repeat < instructions.size
  require instructions[..repeat].any(each => each.action == instructions[repeat].action)
  claim if draft(entries, instructions.without(repeat)) returns once {
    if draft(entries, instructions) returns twice { twice.charges == once.charges }
  }

  firsts_skip_a_repeat(instructions, repeat)
}

proof fn firsts_skip_a_repeat(instructions: [Instruction], repeat: Int) {
  require 0 <= repeat < instructions.size
  require instructions[..repeat].any(each => each.action == instructions[repeat].action)
  claim firsts(instructions) == firsts(instructions.without(repeat))

  last = instructions.size - 1
  if repeat < last { firsts_skip_a_repeat(instructions[..last], repeat) }
}
