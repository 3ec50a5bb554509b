// Finds the instructions that contradict each other.
import ./combining { CombinedLine }
import ./entries { Entry }
import ./instructions { Action, Instruction }
import ./reductions { Scope }

pub type Reason =
  | wordings_differ
  | moves_differ
  | hours_differ
  | discounts_differ
  | write_downs_differ
  | line_spans_tasks

// `instructions` has the numbers of those that can't all be followed.
pub data Conflict { reason: Reason, instructions: List<Int> }

spec fn overlap(one: Scope, other: Scope) -> Bool {
  match (one, other) {
    (:entries(a), :entries(b)) => a.sorted.any(id => b.sorted.has(id))
    else => one == other
  }
}

// The two give different answers to the same question, whatever else is asked of the bill.
pub spec fn disagree(one: Action, other: Action) -> Bool {
  one != other and match (one, other) {
    (:reword(a), :reword(b)) => a.entry == b.entry
    (:move(a), :move(b)) => a.entry == b.entry
    (:remove_hours(a), :remove_hours(b)) => a.entry == b.entry
    (:discount(a), :discount(b)) => overlap(a.on, b.on)
    (:write_down(a), :write_down(b)) => overlap(a.on, b.on)
    else => false
  }
}

pub spec fn is_disputed(number: Int, among: [Instruction]) -> Bool {
  any one in among {
    one.number == number and any other in among { disagree(one.action, other.action) }
  }
}

// Only these kinds of instruction can be held for what they'd do to a combined line.
pub spec fn shapes_a_line(action: Action) -> Bool { action is :combine(_) | :reword(_) | :move(_) }

pub spec fn is_about_lines(number: Int, among: [Instruction]) -> Bool {
  any each in among { each.number == number and shapes_a_line(each.action) }
}

// One conflict has both numbers.
pub spec fn are_opposed(conflicts: [Conflict], one: Int, other: Int) -> Bool {
  any conflict in conflicts {
    conflict.instructions.has(one) and conflict.instructions.has(other)
  }
}

type Target = entry(Text) | task(Text) | bill

spec fn names(scope: Scope, target: Target) -> Bool {
  match scope {
    :entries(ids) => target is :entry(id) and ids.sorted.any(each => each == id)
    :task(task) => target is :task(name) and name == task
    :bill => target is :bill
  }
}

spec fn settles(action: Action, question: (Reason, Target)) -> Bool {
  match (action, question) {
    (:reword(reword), (:wordings_differ, :entry(id))) => id == reword.entry
    (:move(move), (:moves_differ, :entry(id))) => id == move.entry
    (:remove_hours(removal), (:hours_differ, :entry(id))) => id == removal.entry
    (:discount(discount), (:discounts_differ, target)) => names(discount.on, target)
    (:write_down(write_down), (:write_downs_differ, target)) => names(write_down.on, target)
    else => false
  }
}

fn targets(scope: Scope) -> List<Target> {
  claim every target: Target { result.has(target) == names(scope, target) }
  claim result.all_distinct(target => target)

  match scope {
    :entries(ids) => ids.sorted.map(id => :entry(id))
    :task(task) => [:task(task)]
    :bill => [:bill]
  }
}

// The questions that an action settles, such as what discount a task gets. Each is named by what
// would be wrong if it had two answers.
fn questions(action: Action) -> List<(Reason, Target)> {
  claim every question: (Reason, Target) { result.has(question) == settles(action, question) }
  claim result.all_distinct(question => question)

  match action {
    :reword(reword) => [(:wordings_differ, :entry(reword.entry))]
    :move(move) => [(:moves_differ, :entry(move.entry))]
    :remove_hours(removal) => [(:hours_differ, :entry(removal.entry))]
    :discount(discount) => targets(discount.on).map(target => (:discounts_differ, target))
    :write_down(write_down) => targets(write_down.on).map(target => (:write_downs_differ, target))
    :combine(_) => []  // `line_conflicts` looks at these.
    :cap(_) => []      // Any number of caps can be met together.
  }
}

spec fn settlers(intentions: [Instruction], question: (Reason, Target)) -> [Int] {
  intentions.filter(each => settles(each.action, question)).map(each => each.number)
}

// The numbers of the intentions that settle each question.
fn answers_in(intentions: [Instruction]) -> Map<(Reason, Target), List<Int>> {
  claim every question: (Reason, Target) {
    (result.get(question) else []) == settlers(intentions, question)
  }

  var answers = Map<(Reason, Target), List<Int>>()
  for at, intention in intentions {
    invariant every question: (Reason, Target) {
      (answers.get(question) else []) == settlers(intentions[..at], question)
    }

    asked = questions(intention.action)
    for done, question in asked {
      invariant every other: (Reason, Target) {
        (answers.get(other) else [])
          == if asked[..done].has(other) {
            settlers(intentions[..at], other) + [intention.number]
          } else {
            settlers(intentions[..at], other)
          }
      }

      answers.get_or_insert(question, []).push(intention.number)
    }
  }

  answers
}

fn disagreements(intentions: [Instruction]) -> List<Conflict> {
  proved require intentions.all_distinct(each => each.action)
  claim every one in intentions {
    every other in intentions {
      if disagree(one.action, other.action) { are_opposed(result, one.number, other.number) }
    }
  }

  claim every conflict in result {
    every number in conflict.instructions { is_disputed(number, intentions) }
  }

  answers = answers_in(intentions)
  found = answers.filter_map(((reason, _), numbers) => {
    if numbers.size > 1 { Conflict { reason, instructions: numbers } } else { none }
  })

  prove every question, numbers in answers {
    if numbers.size > 1 {
      every number in numbers { is_disputed(number, intentions) }
    }
  } by {
    settlers_are_disputed(intentions, question)
  }

  prove every _, numbers in answers {
    if numbers.size > 1 {
      any conflict in found { conflict.instructions == numbers }
    }
  }

  prove every one in intentions {
    every other in intentions {
      if disagree(one.action, other.action) { are_opposed(found, one.number, other.number) }
    }
  } by {
    both_settle(intentions, one, other, shared_question(one.action, other.action))
    prove answers.get(shared_question(one.action, other.action)) is some(numbers)
      and numbers.size > 1
      and numbers.has(one.number)
      and numbers.has(other.number)
  }

  found
}

spec fn shared_target(one: Scope, other: Scope) -> Target {
  claim if overlap(one, other) { names(one, result) and names(other, result) }

  match (one, other) {
    (:entries(a), :entries(b)) => {
      id = a.sorted.first_where(id => b.sorted.has(id)) else return :bill
      :entry(id)
    }
    (:task(task), _) => :task(task)
    else => :bill
  }
}

spec fn shared_question(one: Action, other: Action) -> (Reason, Target) {
  claim if disagree(one, other) { settles(one, result) and settles(other, result) }

  match (one, other) {
    (:reword(a), _) => (:wordings_differ, :entry(a.entry))
    (:move(a), _) => (:moves_differ, :entry(a.entry))
    (:remove_hours(a), _) => (:hours_differ, :entry(a.entry))
    (:discount(a), :discount(b)) => (:discounts_differ, shared_target(a.on, b.on))
    (:write_down(a), :write_down(b)) => (:write_downs_differ, shared_target(a.on, b.on))
    else => (:line_spans_tasks, :bill)
  }
}

proof fn both_settle(
  intentions: [Instruction],
  one: Instruction,
  other: Instruction,
  question: (Reason, Target),
) {
  require intentions.has(one), intentions.has(other), one.action != other.action
  require settles(one.action, question), settles(other.action, question)
  claim settlers(intentions, question).has(one.number)
    and settlers(intentions, question).has(other.number)
  claim settlers(intentions, question).size > 1

  sides = intentions.filter(each => settles(each.action, question))
  prove sides.has(one) and sides.has(other)
}

proof fn two_answers_disagree(one: Action, other: Action, question: (Reason, Target)) {
  claim if one != other and settles(one, question) and settles(other, question) {
    disagree(one, other)
  }
}

proof fn settlers_are_disputed(intentions: [Instruction], question: (Reason, Target)) {
  require intentions.all_distinct(each => each.action), settlers(intentions, question).size > 1
  claim every number in settlers(intentions, question) { is_disputed(number, intentions) }

  sides = intentions.filter(each => settles(each.action, question))
  prove sides.all_distinct(each => each.action)
  prove sides[0].action != sides[1].action
  prove every side in sides { is_disputed(side.number, intentions) } by {
    two_answers_disagree(side.action, sides[0].action, question)
    two_answers_disagree(side.action, sides[1].action, question)
  }
}

// What was said about each entry, as an instruction's number and its text, by the entry's id.
type Said = Map<Text, List<(Int, Text)>>

spec fn comes_from(conflict: Conflict, line: CombinedLine, said: Said) -> Bool {
  every number in conflict.instructions {
    line.combines.any(each => each.0 == number)
      or any _, texts in said { texts.any(each => each.0 == number) }
  }
}

// A line's own wording replaces its entries', so it contradicts any other wording for them.
fn wording_conflict(line: CombinedLine, rewordings: Said) -> Conflict? {
  claim if result is some(conflict) { comes_from(conflict, line, rewordings) }

  own = line.wordings()
  (_, text) = try own.first()
  wordings = own + line.entries.flat_map(id => rewordings.get(id) else [])
  if wordings.all(((_, other)) => other == text) { return none }
  Conflict {
    reason: :wordings_differ,
    instructions: wordings.map(((number, _)) => number).sorted(),
  }
}

// A line belongs to one task, so its entries have to end up in the same one.
fn task_conflict(line: CombinedLine, recorded_tasks: Map<Text, Text>, moves: Said) -> Conflict? {
  claim if result is some(conflict) { comes_from(conflict, line, moves) }

  var tasks = Set<Text>(), numbers = line.combines.map(((number, _)) => number)
  for id in line.entries {
    // If an entry has several moves they're held already, and it stays where it is.
    if (moves.get(id) else []) is [(number, task)] {
      tasks.add(task)
      numbers.push(number)
    } else {
      tasks.add(recorded_tasks.get(id) else panic("an instruction only names the bill's entries"))
    }
  }

  if tasks.size == 1 { return none }
  Conflict { reason: :line_spans_tasks, instructions: numbers.sorted() }
}

fn line_conflicts(entries: [Entry], intentions: [Instruction]) -> List<Conflict> {
  claim every conflict in result {
    every number in conflict.instructions { is_about_lines(number, intentions) }
  }

  var rewordings = Said(), moves = Said()
  for each in intentions {
    invariant every _, texts in rewordings { texts.all(said => is_about_lines(said.0, intentions)) }
    invariant every _, texts in moves { texts.all(said => is_about_lines(said.0, intentions)) }

    if each.action is :reword(reword) {
      rewordings.get_or_insert(reword.entry, []).push((each.number, reword.description))
    } else if each.action is :move(move) {
      moves.get_or_insert(move.entry, []).push((each.number, move.task))
    }
  }

  recorded_tasks = Map.of(entries, entry => (Text(entry.id), Text(entry.task)))
  lines = combining.lines(intentions)
  lines.filter_map(line => wording_conflict(line, rewordings))
    + lines.filter_map(line => task_conflict(line, recorded_tasks, moves))
}

pub fn among(entries: [Entry], intentions: [Instruction]) -> List<Conflict> {
  // Two that were equal would be taken to disagree.
  proved require intentions.all_distinct(each => each.action)
  claim every one in intentions {
    every other in intentions {
      if disagree(one.action, other.action) { are_opposed(result, one.number, other.number) }
    }
  }

  claim every conflict in result {
    every number in conflict.instructions {
      is_disputed(number, intentions) or is_about_lines(number, intentions)
    }
  }

  // Two instructions that disagree about several entries are one conflict.
  Set.of(disagreements(intentions) + line_conflicts(entries, intentions)).into_list()
}
