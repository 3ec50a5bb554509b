// Merges everyone's instructions into a plan, which says which of them are agreed and which held.
import ./conflicts {
  Conflict, contradict, disagree, is_contested, shapes_a_line, stays_in_one_task,
}
import ./coverage { Coverage, Place }
import ./duplicates { are_rivals }
import ./editions { Edition }
import ./empty_tasks { is_stranded }
import ./entries { Entry, have_own_ids }
import ./instructions { Action, have_own_numbers, Instruction, is_sent_to }
import ./lookups { removals_in, tasks_in }
import ./reductions { Reduction }

part merging_rules, proofs/merging

// The rule for `without_repeats`.
pub spec fn firsts(instructions: [Instruction]) -> [Instruction] {
  claim every each in result { instructions.has(each) }
  claim every each in instructions { asks_for(result, each.action) }
  claim result.all_distinct(each => each.action.intent())
  claim if have_own_numbers(instructions) { have_own_numbers(result) }

  last = instructions.last() else return []
  earlier = instructions[..instructions.size - 1]
  if earlier.any(each => each.action.intent() == last.action.intent()) {
    firsts(earlier)
  } else {
    firsts(earlier) + [last]
  }
}

// Equal instructions are one intention, which goes by the number of the first.
fn without_repeats(instructions: [Instruction]) -> List<Instruction> {
  claim result == firsts(instructions)

  var seen = Set<Action>(), kept = List<Instruction>()
  for at, instruction in instructions {
    invariant every intent: Action {
      seen.has(intent) == instructions[..at].any(each => each.action.intent() == intent)
    }

    if seen.add(instruction.action.intent()) { kept.push(instruction) }
  }

  kept
}

// `agreed` has the intentions that nothing contradicts, and `held` has the rest.
pub data Plan {
  agreed: List<Instruction>,
  held: List<Instruction>,
  conflicts: List<Conflict>,
  coverage: Coverage,
}

pub fn merge(entries: [Entry], instructions: [Instruction], edition: Edition) -> Plan {
  proved require have_own_numbers(instructions)
  claim result.is_merge_of(instructions, edition) and all_agree(result.agreed)
  claim are_places_for(result.coverage.places, entries, result.agreed)
  claim if have_own_ids(entries) { result.holds_split_lines(entries, instructions) }
  claim if have_own_ids(entries) and not result.is_held() {
    conflicts.are_settled(entries, instructions)
  }

  claim if edition.includes(:all_by_coverage) and not result.is_held() {
    empty_tasks.none_is_reduced(entries, instructions)
  }

  intentions = without_repeats(instructions)
  named = conflicts.among(entries, intentions)
  edits = moves_and_removals(intentions, named)
  coverage = Coverage(places_of(entries, edits))
  plan = split(intentions, all_conflicts(named, intentions, coverage, edition), coverage)
  proof named_conflicts_stay(plan.conflicts, named, entries, intentions)
  proof a_split_accounts_for_all(plan, instructions)
  proof a_split_holds_contradictions(plan, instructions)
  proof a_split_follows_the_rest(plan, instructions, named, edition)
  proof a_split_holds_split_lines(plan, entries, instructions)
  proof a_split_holds_by_coverage(plan, instructions, named, edition)
  proof a_split_keeps_the_edits(plan, intentions, edits, named, edition)
  proof what_is_agreed_agrees(plan, instructions)
  proof only_edits_change_places(plan, entries, edits)
  proof a_free_plan_strands_nothing(plan, entries, instructions)
  plan
}

// `named` has the conflicts between instructions that name the same thing. Those that are added
// hold only reductions, so they can't change what any scope covers.
fn all_conflicts(
  named: [Conflict],
  intentions: [Instruction],
  coverage: Coverage,
  edition: Edition,
) -> List<Conflict> {
  claim are_all_conflicts(result, named, intentions, coverage.places, edition)

  if not edition.includes(:all_by_coverage) { return named }
  rivalries = duplicates.rivalries(intentions, coverage)
  conflicts.once_each(named, rivalries + empty_tasks.conflicts_in(intentions, coverage))
}

fn numbers_in(found: [Conflict]) -> Set<Int> {
  claim every number: Int { result.has(number) == is_contested(found, number) }

  Set.of(found.flat_map(conflict => conflict.instructions))
}

// Leaves out those that are held.
fn moves_and_removals(intentions: [Instruction], found: [Conflict]) -> List<Instruction> {
  claim are_free_edits(result, intentions, found)

  contested = numbers_in(found)
  intentions.filter(each => {
    each.action is :move(_) | :remove_hours(_) and not contested.has(each.number)
  })
}

spec fn Plan.is_split_of(self, intentions: [Instruction]) -> Bool {
  @agreed == intentions.filter(each => not is_contested(@conflicts, each.number))
    and @held == intentions.filter(each => is_contested(@conflicts, each.number))
}

fn split(intentions: [Instruction], take found: List<Conflict>, take coverage: Coverage) -> Plan {
  claim result.coverage.places == old coverage.places
  claim result.conflicts == old found and result.is_split_of(intentions)

  contested = numbers_in(found)
  Plan {
    agreed: intentions.filter(each => not contested.has(each.number)),
    held: intentions.filter(each => contested.has(each.number)),
    conflicts: found,
    coverage,
  }
}

pub fn Plan.is_held(self) -> Bool { not @conflicts.is_empty() }

pub fn Plan.reductions(self) -> List<Reduction> {
  claim if have_own_numbers(@agreed) { result.all_distinct(reduction => reduction.instruction) }

  // The claims of a Draft call this too, so only these would notice if it left one out or added
  // one.
  claim every each in @agreed {
    if each.reduction() is some(reduction) { result.has(reduction) }
  }

  claim every reduction in result {
    any each in @agreed { each.reduction() == reduction }
  }

  @agreed.filter_map(each => each.reduction())
}

fn places_of(entries: [Entry], agreed: [Instruction]) -> List<Place> {
  claim if all_agree(agreed) { are_places_for(result, entries, agreed) }

  (tasks, removals) = (tasks_in(agreed), removals_in(agreed))
  entries.map(entry => Place {
    id: entry.id,
    task: tasks.get(entry.id) else entry.task,
    has_hours: entry.hours > (removals.get(entry.id)?.hours else 0),
  })
}
