// Finds the instructions that contradict each other.
import ./combining { CombinedLine }
import ./entries { Entry, have_own_ids }
import ./instructions { Action, all_fit, Combine, does_not_fit, Instruction, is_sent_to }
import ./reductions { Scope }

part conflict_rules, proofs/conflicts

pub type Reason =
  | wordings_differ
  | moves_differ
  | hours_differ
  | rates_differ
  | discounts_differ
  | write_downs_differ
  | line_spans_tasks
  | task_is_empty

// `instructions` has the numbers of those that can't all be followed.
pub data Conflict { reason: Reason, instructions: List<Int> }

type Target = entry(Text) | task(Text) | lawyer(Text) | bill

spec fn names(scope: Scope, target: Target) -> Bool {
  match scope {
    :entries(ids) => target is :entry(id) and ids.sorted.any(each => each == id)
    :task(task) => target is :task(name) and name == task
    :bill => target is :bill
  }
}

spec fn settles(action: Action, question: (Reason, Target)) -> Bool {
  match (action, question) {
    (:reword(reword), (:wordings_differ, :entry(id))) => id == reword.entry
    (:move(move), (:moves_differ, :entry(id))) => id == move.entry
    (:remove_hours(removal), (:hours_differ, :entry(id))) => id == removal.entry
    (:set_rate(asked), (:rates_differ, :lawyer(name))) => name == asked.lawyer
    (:discount(discount), (:discounts_differ, target)) => names(discount.on, target)
    (:write_down(write_down), (:write_downs_differ, target)) => names(write_down.on, target)
    else => false
  }
}

fn targets(scope: Scope) -> List<Target> {
  claim every target: Target { result.has(target) == names(scope, target) }
  claim result.all_distinct(target => target)

  match scope {
    :entries(ids) => ids.sorted.map(id => :entry(id))
    :task(task) => [:task(task)]
    :bill => [:bill]
  }
}

// The questions that an action settles, such as what discount a task gets. Each is named by what
// would be wrong if it had two answers.
fn questions(action: Action) -> List<(Reason, Target)> {
  claim every question: (Reason, Target) { result.has(question) == settles(action, question) }
  claim result.all_distinct(question => question)

  match action {
    :reword(reword) => [(:wordings_differ, :entry(reword.entry))]
    :move(move) => [(:moves_differ, :entry(move.entry))]
    :remove_hours(removal) => [(:hours_differ, :entry(removal.entry))]
    :set_rate(asked) => [(:rates_differ, :lawyer(asked.lawyer))]
    :discount(discount) => targets(discount.on).map(target => (:discounts_differ, target))
    :write_down(write_down) => targets(write_down.on).map(target => (:write_downs_differ, target))
    :combine(_) => []  // `line_conflicts` looks at these.
    :cap(_) => []      // Any number of caps can be met together.
  }
}

spec fn settlers(intentions: [Instruction], question: (Reason, Target)) -> [Int] {
  intentions.filter(each => settles(each.action, question)).map(each => each.number)
}

// The numbers of the intentions that settle each question.
fn answers_in(intentions: [Instruction]) -> Map<(Reason, Target), List<Int>> {
  claim every question: (Reason, Target) {
    (result.get(question) else []) == settlers(intentions, question)
  }

  var answers = Map<(Reason, Target), List<Int>>()
  for at, intention in intentions {
    invariant every question: (Reason, Target) {
      (answers.get(question) else []) == settlers(intentions[..at], question)
    }

    asked = questions(intention.action)
    for done, question in asked {
      invariant every other: (Reason, Target) {
        (answers.get(other) else [])
          == if asked[..done].has(other) {
            settlers(intentions[..at], other) + [intention.number]
          } else {
            settlers(intentions[..at], other)
          }
      }

      answers.get_or_insert(question, []).push(intention.number)
    }
  }

  answers
}

fn disagreements(intentions: [Instruction]) -> List<Conflict> {
  proved require intentions.all_distinct(each => each.action.intent())
  claim every one in intentions {
    every other in intentions {
      if disagree(one.action, other.action) { are_opposed(result, one.number, other.number) }
    }
  }

  claim every conflict in result {
    every number in conflict.instructions { is_disputed(number, intentions) }
  }

  answers = answers_in(intentions)
  found = answers.filter_map(((reason, _), numbers) => {
    if numbers.size > 1 { Conflict { reason, instructions: numbers } } else { none }
  })

  prove every question, numbers in answers {
    if numbers.size > 1 {
      every number in numbers { is_disputed(number, intentions) }
    }
  } by {
    settlers_are_disputed(intentions, question)
  }

  prove every one in intentions {
    every other in intentions {
      if disagree(one.action, other.action) { are_opposed(found, one.number, other.number) }
    }
  } by {
    both_settle(intentions, one, other, shared_question(one.action, other.action))
  }

  found
}

// What was said about each entry, as an instruction's number and its text, by the entry's id.
type Said = Map<Text, List<(Int, Text)>>

spec fn comes_from(conflict: Conflict, line: CombinedLine, said: Said) -> Bool {
  every number in conflict.instructions {
    line.combines.any(each => each.0 == number)
      or any _, texts in said { texts.any(each => each.0 == number) }
  }
}

spec fn has_both(found: Conflict?, one: Int, other: Int) -> Bool {
  found is some(conflict) and conflict.instructions.has(one) and conflict.instructions.has(other)
}

// A line's own wording replaces its entries', so it contradicts any other wording for them.
fn wording_conflict(line: CombinedLine, rewordings: Said) -> Conflict? {
  claim if result is some(conflict) { comes_from(conflict, line, rewordings) }
  claim every (number, combine) in line.combines {
    if combine.description is some(text) {
      every (other, its) in line.combines {
        if its.description is some(own) and own != text { has_both(result, number, other) }
      }
    }
  }

  claim every (number, combine) in line.combines {
    if combine.description is some(text) {
      every id in line.entries {
        every (other, own) in rewordings.get(id) else [] {
          if own != text { has_both(result, number, other) }
        }
      }
    }
  }

  own = line.wordings()
  (_, text) = try own.first()
  wordings = own + line.entries.flat_map(id => rewordings.get(id) else [])
  if wordings.all(((_, other)) => other == text) { return none }
  Conflict {
    reason: :wordings_differ,
    instructions: wordings.map(((number, _)) => number).sorted(),
  }
}

spec fn destination(id: Text, recorded_tasks: Map<Text, Text>, moves: Said) -> Text? {
  if (moves.get(id) else []) is [(_, task)] { task } else { recorded_tasks.get(id) }
}

// A line belongs to one task, so its entries have to end up in the same one.
fn task_conflict(line: CombinedLine, recorded_tasks: Map<Text, Text>, moves: Said) -> Conflict? {
  claim before does_not_fit() {
    any id in line.entries { not recorded_tasks.has(id) }
  }

  claim if result is some(conflict) { comes_from(conflict, line, moves) }
  claim if result is some(conflict) {
    every (number, _) in line.combines { conflict.instructions.has(number) }
  } else {
    any task: Text {
      every id in line.entries { destination(id, recorded_tasks, moves) == task }
    }
  }

  var tasks = Set<Text>(), numbers = line.combines.map(((number, _)) => number)
  for at, id in line.entries {
    invariant every each in line.entries[..at] {
      destination(each, recorded_tasks, moves) is some(task) and tasks.has(task)
    }

    // If an entry has several moves they're held already, and it stays where it is.
    if (moves.get(id) else []) is [(number, task)] {
      tasks.add(task)
      numbers.push(number)
    } else {
      tasks.add(recorded_tasks.get(id) else does_not_fit())
    }
  }

  if tasks.size == 1 { return none }
  Conflict { reason: :line_spans_tasks, instructions: numbers.sorted() }
}

spec fn moves_of(id: Str, intentions: [Instruction]) -> [(Int, Text)] {
  intentions.filter_map(each => if each.action is :move(move) and move.entry == id {
    (each.number, Text(move.task))
  } else {
    none
  })
}

fn moves_in(intentions: [Instruction]) -> Said {
  claim every _, texts in result { texts.all(said => is_about_lines(said.0, intentions)) }
  claim every id: Text { (result.get(id) else []) == moves_of(id, intentions) }

  var moves = Said()
  for each in intentions {
    invariant every _, texts in moves { texts.all(said => is_about_lines(said.0, intentions)) }

    if each.action is :move(move) {
      moves.get_or_insert(move.entry, []).push((each.number, move.task))
    }
  }

  moves
}

fn rewordings_in(intentions: [Instruction]) -> Said {
  claim every _, texts in result { texts.all(said => is_about_lines(said.0, intentions)) }
  claim every each in intentions {
    if each.action is :reword(reword) {
      (result.get(reword.entry) else []).has((each.number, reword.description))
    }
  }

  var rewordings = Said()
  for each in intentions {
    invariant every _, texts in rewordings { texts.all(said => is_about_lines(said.0, intentions)) }

    if each.action is :reword(reword) {
      rewordings.get_or_insert(reword.entry, []).push((each.number, reword.description))
    }
  }

  rewordings
}

fn line_conflicts(entries: [Entry], intentions: [Instruction]) -> List<Conflict> {
  proved require intentions.all_distinct(each => each.action.intent())
  claim every conflict in result {
    every number in conflict.instructions { is_about_lines(number, intentions) }
  }

  claim every one in intentions {
    every other in intentions {
      if words_over(one.action, other.action) { are_opposed(result, one.number, other.number) }
    }
  }

  claim if have_own_ids(entries) { has_each_split_line(result, entries, intentions) }
  claim before does_not_fit() { not all_fit(intentions, entries) }

  rewordings = rewordings_in(intentions)
  moves = moves_in(intentions)
  recorded_tasks = Map.of(entries, entry => (Text(entry.id), Text(entry.task)))
  lines = combining.lines(intentions)
  prove if all_fit(intentions, entries) {
    every line in lines {
      every id in line.entries { recorded_tasks.has(id) }
    }
  }

  of_wording = lines.filter_map(line => wording_conflict(line, rewordings))
  of_task = lines.filter_map(line => task_conflict(line, recorded_tasks, moves))
  prove every one in intentions {
    every other in intentions {
      if words_over(one.action, other.action) { are_opposed(of_wording, one.number, other.number) }
    }
  } by {
    prove every line in lines {
      if line.includes(one) {
        has_both(wording_conflict(line, rewordings), one.number, other.number)
      }
    } by {
      prove if other.action is :combine(_) { line.includes(other) }
    }
  }

  prove every entry in entries {
    every task: Text {
      if have_own_ids(entries) and is_sent_to(entry, task, intentions) {
        destination(entry.id, recorded_tasks, moves) == task
      }
    }
  } by {
    one_move_at_most(entry, task, intentions)
  }

  prove every line in lines {
    every each in intentions {
      if have_own_ids(entries)
          and line.includes(each)
          and task_conflict(line, recorded_tasks, moves) is none {
        stays_in_one_task(each.action, entries, intentions)
      }
    }
  } by {
    prove every entry in entries {
      if each.action is :combine(combine) and combine.entries.sorted.has(entry.id) {
        line.entries.has(entry.id)
      }
    }
  }

  prove every line in lines {
    every each in intentions {
      if line.includes(each) and task_conflict(line, recorded_tasks, moves) is not none {
        is_contested(of_task, each.number)
      }
    }
  }

  of_wording + of_task
}

pub fn among(entries: [Entry], intentions: [Instruction]) -> List<Conflict> {
  // Two that were equal would be taken to disagree.
  proved require intentions.all_distinct(each => each.action.intent())
  claim has_each_contradiction(result, intentions)
  claim if have_own_ids(entries) { has_each_split_line(result, entries, intentions) }
  claim has_grounds(result, intentions)

  once_each(disagreements(intentions), line_conflicts(entries, intentions))
}

// Two instructions that disagree about several entries are one conflict.
pub fn once_each(found: [Conflict], others: [Conflict]) -> List<Conflict> {
  claim every conflict in found { result.has(conflict) }
  claim every conflict in others { result.has(conflict) }
  claim every conflict in result { found.has(conflict) or others.has(conflict) }

  Set.of(found + others).into_list()
}
