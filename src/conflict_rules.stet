// What it means for instructions to contradict each other. Only claims use these, and they have to
// stay apart from the code that finds conflicts.
part of conflicts

spec fn overlap(one: Scope, other: Scope) -> Bool {
  match (one, other) {
    (:entries(a), :entries(b)) => a.sorted.any(id => b.sorted.has(id))
    else => one == other
  }
}

// The two give different answers to the same question, whatever else is asked of the bill.
pub spec fn disagree(one: Action, other: Action) -> Bool {
  one.intent() != other.intent() and match (one, other) {
    (:reword(a), :reword(b)) => a.entry == b.entry
    (:move(a), :move(b)) => a.entry == b.entry
    (:remove_hours(a), :remove_hours(b)) => a.entry == b.entry
    (:set_rate(a), :set_rate(b)) => a.lawyer == b.lawyer
    (:discount(a), :discount(b)) => overlap(a.on, b.on)
    (:write_down(a), :write_down(b)) => overlap(a.on, b.on)
    else => false
  }
}

// `one` gives its line a wording, and `other` gives a different one to some of the same entries.
pub spec fn words_over(one: Action, other: Action) -> Bool {
  one is :combine(a) and a.description is some(text) and match other {
    :reword(b) => a.entries.sorted.has(b.entry) and b.description != text
    :combine(b) => a.entries.sorted.any(id => b.entries.sorted.has(id))
      and b.description is some(own)
      and own != text
    else => false
  }
}

pub spec fn contradict(one: Action, other: Action) -> Bool {
  disagree(one, other) or words_over(one, other)
}

// If the action is a combination, no two of its entries are sent to different tasks.
pub spec fn stays_in_one_task(action: Action, entries: [Entry], among: [Instruction]) -> Bool {
  :combine(combine) = action else return true
  every one: Text {
    every other: Text {
      if reaches(combine, one, entries, among) and reaches(combine, other, entries, among) {
        one == other
      }
    }
  }
}

pub spec fn reaches(combine: Combine, task: Str, entries: [Entry], among: [Instruction]) -> Bool {
  any entry in entries {
    combine.entries.sorted.has(entry.id) and is_sent_to(entry, task, among)
  }
}

pub spec fn are_settled(entries: [Entry], instructions: [Instruction]) -> Bool {
  every one in instructions {
    stays_in_one_task(one.action, entries, instructions)
      and every other in instructions { not contradict(one.action, other.action) }
  }
}

pub spec fn is_disputed(number: Int, among: [Instruction]) -> Bool {
  any one in among {
    one.number == number and any other in among { disagree(one.action, other.action) }
  }
}

// Only these kinds of instruction can be held for what they'd do to a combined line.
pub spec fn shapes_a_line(action: Action) -> Bool { action is :combine(_) | :reword(_) | :move(_) }

pub spec fn is_about_lines(number: Int, among: [Instruction]) -> Bool {
  any each in among { each.number == number and shapes_a_line(each.action) }
}

pub spec fn is_contested(conflicts: [Conflict], number: Int) -> Bool {
  any conflict in conflicts { conflict.instructions.has(number) }
}

// One conflict has both numbers.
pub spec fn are_opposed(conflicts: [Conflict], one: Int, other: Int) -> Bool {
  any conflict in conflicts {
    conflict.instructions.has(one) and conflict.instructions.has(other)
  }
}

pub spec fn has_each_contradiction(found: [Conflict], intentions: [Instruction]) -> Bool {
  every one in intentions {
    every other in intentions {
      if contradict(one.action, other.action) { are_opposed(found, one.number, other.number) }
    }
  }
}

pub spec fn has_each_split_line(
  found: [Conflict],
  entries: [Entry],
  intentions: [Instruction],
) -> Bool {
  every each in intentions {
    stays_in_one_task(each.action, entries, intentions) or is_contested(found, each.number)
  }
}

pub spec fn has_grounds(found: [Conflict], intentions: [Instruction]) -> Bool {
  every conflict in found {
    every number in conflict.instructions {
      is_disputed(number, intentions) or is_about_lines(number, intentions)
    }
  }
}
