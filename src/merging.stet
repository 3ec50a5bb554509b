// Merges everyone's instructions into one set of changes to the bill.
import ./combining
import ./conflicts {
  Conflict, contradict, disagree, is_contested, shapes_a_line, stays_in_one_task,
}
import ./coverage { cover_alike, Coverage, Place }
import ./describing
import ./duplicates { are_rivals, are_twins, has_earlier_twin }
import ./editions { Edition }
import ./empty_tasks { is_stranded }
import ./entries { Entry, have_own_ids }
import ./instructions {
  Action, all_fit, does_not_fit, have_own_numbers, Instruction, is_billed_at, is_left_with,
  is_sent_to,
}
import ./names { Wording }
import ./ordering { in_order, is_in_order }
import ./pricing { AgreedRate, Charge, Placing, Removal }
import ./reductions { Reduction }

part merging_rules, proofs/merging

// The rule for `without_repeats`.
spec fn firsts(instructions: [Instruction]) -> [Instruction] {
  claim every each in result { instructions.has(each) }
  claim every each in instructions { asks_for(result, each.action) }
  claim result.all_distinct(each => each.action.intent())
  claim if have_own_numbers(instructions) { have_own_numbers(result) }

  last = instructions.last() else return []
  earlier = instructions[..instructions.size - 1]
  if earlier.any(each => each.action.intent() == last.action.intent()) {
    firsts(earlier)
  } else {
    firsts(earlier) + [last]
  }
}

// Equal instructions are one intention, which goes by the number of the first.
fn without_repeats(instructions: [Instruction]) -> List<Instruction> {
  claim result == firsts(instructions)

  var seen = Set<Action>(), kept = List<Instruction>()
  for at, instruction in instructions {
    invariant every intent: Action {
      seen.has(intent) == instructions[..at].any(each => each.action.intent() == intent)
    }

    if seen.add(instruction.action.intent()) { kept.push(instruction) }
  }

  kept
}

// `agreed` has the intentions that nothing contradicts, and `held` has the rest.
pub data Plan {
  agreed: List<Instruction>,
  held: List<Instruction>,
  conflicts: List<Conflict>,
  coverage: Coverage,
}

pub fn merge(entries: [Entry], instructions: [Instruction], edition: Edition) -> Plan {
  proved require have_own_numbers(instructions)
  claim result.is_merge_of(instructions, edition)
  claim are_places_for(result.coverage.places, entries, result.agreed)
  claim if have_own_ids(entries) { result.holds_split_lines(entries, instructions) }
  claim if have_own_ids(entries) and not result.is_held() {
    conflicts.are_settled(entries, instructions)
  }

  claim if edition.includes(:all_by_coverage) and not result.is_held() {
    empty_tasks.none_is_reduced(entries, instructions)
  }

  intentions = without_repeats(instructions)
  named = conflicts.among(entries, intentions)
  edits = moves_and_removals(intentions, named)
  coverage = Coverage(places_of(entries, edits))
  plan = split(intentions, all_conflicts(named, intentions, coverage, edition), coverage)
  proof named_conflicts_stay(plan.conflicts, named, entries, intentions)
  proof a_split_accounts_for_all(plan, instructions)
  proof a_split_holds_contradictions(plan, instructions)
  proof a_split_follows_the_rest(plan, instructions, named, edition)
  proof a_split_holds_split_lines(plan, entries, instructions)
  proof a_split_holds_by_coverage(plan, instructions, named, edition)
  proof a_split_keeps_the_edits(plan, intentions, edits, named, edition)
  proof what_is_agreed_agrees(plan, instructions)
  proof only_edits_change_places(plan, entries, edits)
  proof a_free_plan_strands_nothing(plan, entries, instructions)
  plan
}

// `named` has the conflicts between instructions that name the same thing. Those that are added
// hold only reductions, so they can't change what any scope covers.
fn all_conflicts(
  named: [Conflict],
  intentions: [Instruction],
  coverage: Coverage,
  edition: Edition,
) -> List<Conflict> {
  claim are_all_conflicts(result, named, intentions, coverage.places, edition)

  if not edition.includes(:all_by_coverage) { return named }
  rivalries = duplicates.rivalries(intentions, coverage)
  conflicts.once_each(named, rivalries + empty_tasks.conflicts_in(intentions, coverage))
}

fn numbers_in(found: [Conflict]) -> Set<Int> {
  claim every number: Int { result.has(number) == is_contested(found, number) }

  Set.of(found.flat_map(conflict => conflict.instructions))
}

// Leaves out those that are held.
fn moves_and_removals(intentions: [Instruction], found: [Conflict]) -> List<Instruction> {
  claim are_free_edits(result, intentions, found)

  contested = numbers_in(found)
  intentions.filter(each => {
    each.action is :move(_) | :remove_hours(_) and not contested.has(each.number)
  })
}

spec fn Plan.is_split_of(self, intentions: [Instruction]) -> Bool {
  @agreed == intentions.filter(each => not is_contested(@conflicts, each.number))
    and @held == intentions.filter(each => is_contested(@conflicts, each.number))
}

fn split(intentions: [Instruction], take found: List<Conflict>, take coverage: Coverage) -> Plan {
  claim result.coverage.places == old coverage.places
  claim result.conflicts == old found and result.is_split_of(intentions)

  contested = numbers_in(found)
  Plan {
    agreed: intentions.filter(each => not contested.has(each.number)),
    held: intentions.filter(each => contested.has(each.number)),
    conflicts: found,
    coverage,
  }
}

pub fn Plan.is_held(self) -> Bool { not @conflicts.is_empty() }

pub fn Plan.reductions(self) -> List<Reduction> {
  claim if have_own_numbers(@agreed) { result.all_distinct(reduction => reduction.instruction) }
  claim every reduction in result {
    any each in @agreed {
      each.number == reduction.instruction and each.action is not :remove_hours(_) | :set_rate(_)
    }
  }

  // The claims of a Draft call this too, so only this one would notice if it left some out.
  claim every each in @agreed {
    if each.reduction() is some(reduction) { result.has(reduction) }
  }

  claim every reduction in result {
    any each in @agreed { each.reduction() == reduction }
  }

  @agreed.filter_map(each => each.reduction())
}

fn Plan.reductions_to_take(self, edition: Edition) -> List<Reduction> {
  proved require have_own_numbers(@agreed)
  claim @takes(result, edition)

  agreed = @reductions()
  if edition.includes(:all_by_coverage) {
    duplicates.without_twins(agreed, @coverage)
  } else {
    agreed
  }
}

// The new task of each entry that's moved, by its id.
fn tasks_in(agreed: [Instruction]) -> Map<Text, Text> {
  claim every each in agreed {
    if each.action is :move(move) { result.has(move.entry) }
  }

  claim every id, task in result {
    any each in agreed {
      each.action is :move(move) and move.entry == id and move.task == task
    }
  }

  var tasks = Map<Text, Text>()
  for each in agreed {
    if each.action is :move(move) { tasks[move.entry] = move.task }
  }

  tasks
}

fn removals_in(agreed: [Instruction]) -> Map<Text, Removal> {
  claim every each in agreed {
    if each.action is :remove_hours(asked) { result.has(asked.entry) }
  }

  claim every id, removal in result {
    any each in agreed {
      each.number == removal.instruction
        and each.action is :remove_hours(asked)
        and asked.entry == id
        and asked.hours == removal.hours
    }
  }

  var removals = Map<Text, Removal>()
  for each in agreed {
    if each.action is :remove_hours(asked) {
      removals[asked.entry] = Removal { instruction: each.number, hours: asked.hours }
    }
  }

  removals
}

// The rate of each lawyer who has one, by name.
fn rates_in(agreed: [Instruction]) -> Map<Text, AgreedRate> {
  claim every each in agreed {
    if each.action is :set_rate(asked) { result.has(asked.lawyer) }
  }

  claim every lawyer, found in result {
    any each in agreed {
      each.number == found.instruction
        and each.action is :set_rate(asked)
        and asked.lawyer == lawyer
        and asked.rate == found.rate
    }
  }

  var rates = Map<Text, AgreedRate>()
  for each in agreed {
    if each.action is :set_rate(asked) {
      rates[asked.lawyer] = AgreedRate { instruction: each.number, rate: asked.rate }
    }
  }

  rates
}

fn places_of(entries: [Entry], agreed: [Instruction]) -> List<Place> {
  claim if all_agree(agreed) { are_places_for(result, entries, agreed) }

  (tasks, removals) = (tasks_in(agreed), removals_in(agreed))
  entries.map(entry => Place {
    id: entry.id,
    task: tasks.get(entry.id) else entry.task,
    has_hours: entry.hours > (removals.get(entry.id)?.hours else 0),
  })
}

spec fn Plan.opens_with(self, charge: Charge) -> Bool {
  @is_followed_by(charge)
    and charge.billed.units == charge.opening_cents()
    and every cut in charge.cuts {
      @removes_hours_by(cut.instruction) or @sets_rate_by(cut.instruction, charge.entry.lawyer)
    }
}

// The charges before any discount, write-down or cap.
fn Plan.opening_charges(self, entries: [Entry]) -> List<Charge> {
  proved require all_agree(@agreed)
  claim are_charges_for(result, entries)
  claim every charge in result { @opens_with(charge) }
  claim before does_not_fit() { not all_fit(@agreed, entries) }

  var wordings = Map<Text, Text>()
  for each in @agreed {
    if each.action is :reword(reword) { wordings[reword.entry] = reword.description }
  }

  var lines = Map<Text, Text>()
  for line in combining.lines(@agreed) {
    own_wording = line.wordings().first()
    for id in line.entries {
      lines[id] = line.entries[0]
      if own_wording is some((_, text)) { wordings[id] = text }
    }
  }

  (tasks, removals, rates) = (tasks_in(@agreed), removals_in(@agreed), rates_in(@agreed))
  prove every entry in entries {
    if all_fit(@agreed, entries) and removals.get(entry.id) is some(removal) {
      removal.hours <= entry.hours
    }
  } by {
    prove every each in @agreed {
      if each.action is :remove_hours(asked) and asked.entry == entry.id {
        asked.hours <= entry.hours
      }
    } by {
      a_removal_fits_its_entry(each.action, entry, entries)
    }
  }

  entries.map(entry => {
    placing = Placing {
      task: tasks.get(entry.id) else entry.task,
      line: lines.get(entry.id) else entry.id,
      wording: wordings.get(entry.id) else entry.description,
    }

    var charge = Charge(entry, placing, removals.get(entry.id))
    if rates.get(entry.lawyer) is some(rate) { charge.lower_rate(rate) }
    charge
  })
}

// The bill as it stands, with a charge for each entry.
pub type Draft {
  pub readonly plan: Plan,
  pub readonly edition: Edition,
  pub readonly reductions: ProofOnly<List<Reduction>>,  // A real copy could take 30 MB.
  pub readonly order: List<Int>,                        // the numbers of their instructions
  pub readonly descriptions: Map<Int, Wording>,
  pub readonly charges: List<Charge>,
}
  claim every charge in @charges { @plan.is_followed_by(charge) }
  claim pricing.are_at(@charges, @plan.coverage.places)
  claim @plan.takes(@reductions, @edition)
    and is_in_order(@reductions, @plan.coverage.places, @edition)
  claim pricing.is_reduced_by(@charges, @reductions)
  claim @order == @reductions.map(reduction => reduction.instruction)
  // Each cut can be traced to just one instruction.
  claim have_own_numbers(@plan.agreed)
  claim every charge in @charges {
    every cut in charge.cuts {
      @plan.removes_hours_by(cut.instruction)
        or @plan.sets_rate_by(cut.instruction, charge.entry.lawyer)
        or @reductions.any(each => each.instruction == cut.instruction)
    }
  }

pub fn draft(
  entries: [Entry],
  instructions: [Instruction],
  edition: Edition = editions.latest,
) -> Draft {
  proved require have_own_numbers(instructions)
  claim result.edition == edition and result.plan.is_merge_of(instructions, edition)
  claim if have_own_ids(entries) { result.plan.holds_split_lines(entries, instructions) }

  claim are_charges_for(result.charges, entries)
  claim describing.are_earliest(result.descriptions, result.plan, instructions, edition)
  claim before does_not_fit() { not all_fit(instructions, entries) }

  // The client is never billed more than any cap allows, whatever else is held.
  claim every each in instructions {
    if each.action is :cap(cap) { pricing.cents_in(result.charges, cap.on) <= cap.amount.units }
  }

  // Nor do they pay more for an entry than its hours come to at the billed rate.
  claim every charge in result.charges { charge.billed.units <= charge.opening_cents() }

  claim if edition.includes(:all_by_coverage) {
    none_is_doubled(result.reductions, result.plan.coverage.places)
  }

  plan = merge(entries, instructions, edition)
  proof what_is_agreed_agrees(plan, instructions)
  opening = plan.opening_charges(entries)
  proof charges_open_at_their_places(plan, entries, opening)
  reductions = in_order(plan.reductions_to_take(edition), plan.coverage, edition)
  proof nothing_is_reduced_yet(plan, opening, reductions, edition)
  proof each_cap_is_taken(plan, instructions, reductions, edition)
  proof nothing_is_taken_twice(plan, instructions, reductions, edition)
  charges = pricing.reduce(opening, reductions, plan.coverage)
  order = reductions.map(reduction => reduction.instruction)
  descriptions = describing.descriptions(plan, instructions, edition)
  Draft { plan, edition, reductions: proof_only(reductions), order, descriptions, charges }
}

// Taking a repeated instruction away leaves every entry billed as it was.
pub proof fn a_repeat_changes_nothing(
  entries: [Entry],
  instructions: [Instruction],
  repeat: Int,
  edition: Edition,
) {
  require have_own_numbers(instructions)
  require 0 <= repeat < instructions.size
  require asks_for(instructions[..repeat], instructions[repeat].action)
  claim if draft(entries, instructions.without(repeat), edition) returns once {
    if draft(entries, instructions, edition) returns twice { twice.charges == once.charges }
  }

  firsts_skip_a_repeat(instructions, repeat)
}
