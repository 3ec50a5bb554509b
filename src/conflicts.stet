// Finds the instructions that contradict each other.
import ./combining { CombinedLine }
import ./entries { Entry }
import ./instructions { Action, Instruction }
import ./reductions { Scope }

pub type Reason =
  | wordings_differ
  | moves_differ
  | hours_differ
  | discounts_differ
  | write_downs_differ
  | line_spans_tasks

// `instructions` has the numbers of those that can't all be followed.
pub data Conflict { reason: Reason, instructions: List<Int> }

type Target = entry(Text) | task(Text) | bill

fn targets(scope: Scope) -> List<Target> {
  match scope {
    :entries(ids) => ids.sorted.map(id => :entry(id))
    :task(task) => [:task(task)]
    :bill => [:bill]
  }
}

// The questions that an action settles, such as what discount a task gets. Each is named by what
// would be wrong if it had two answers.
fn questions(action: Action) -> List<(Reason, Target)> {
  match action {
    :reword(reword) => [(:wordings_differ, :entry(reword.entry))]
    :move(move) => [(:moves_differ, :entry(move.entry))]
    :remove_hours(removal) => [(:hours_differ, :entry(removal.entry))]
    :discount(discount) => targets(discount.on).map(target => (:discounts_differ, target))
    :write_down(write_down) => targets(write_down.on).map(target => (:write_downs_differ, target))
    :combine(_) => []  // `line_conflicts` looks at these.
    :cap(_) => []      // Any number of caps can be met together.
  }
}

fn disagreements(intentions: [Instruction]) -> List<Conflict> {
  var answers = Map<(Reason, Target), List<Int>>()
  for intention in intentions {
    for question in questions(intention.action) {
      answers.get_or_insert(question, []).push(intention.number)
    }
  }

  answers.filter_map(((reason, _), numbers) => {
    if numbers.size > 1 { Conflict { reason, instructions: numbers } } else { none }
  })
}

// What was said about each entry, as an instruction's number and its text, by the entry's id.
type Said = Map<Text, List<(Int, Text)>>

// A line's own wording replaces its entries', so it contradicts any other wording for them.
fn wording_conflict(line: CombinedLine, rewordings: Said) -> Conflict? {
  own = line.wordings()
  (_, text) = try own.first()
  wordings = own + line.entries.flat_map(id => rewordings.get(id) else [])
  if wordings.all(((_, other)) => other == text) { return none }
  Conflict {
    reason: :wordings_differ,
    instructions: wordings.map(((number, _)) => number).sorted(),
  }
}

// A line belongs to one task, so its entries have to end up in the same one.
fn task_conflict(line: CombinedLine, recorded_tasks: Map<Text, Text>, moves: Said) -> Conflict? {
  var tasks = Set<Text>(), numbers = line.combines.map(((number, _)) => number)
  for id in line.entries {
    // If an entry has several moves they're held already, and it stays where it is.
    if (moves.get(id) else []) is [(number, task)] {
      tasks.add(task)
      numbers.push(number)
    } else {
      tasks.add(recorded_tasks.get(id) else panic("an instruction only names the bill's entries"))
    }
  }

  if tasks.size == 1 { return none }
  Conflict { reason: :line_spans_tasks, instructions: numbers.sorted() }
}

fn line_conflicts(entries: [Entry], intentions: [Instruction]) -> List<Conflict> {
  var rewordings = Said(), moves = Said()
  for each in intentions {
    if each.action is :reword(reword) {
      rewordings.get_or_insert(reword.entry, []).push((each.number, reword.description))
    } else if each.action is :move(move) {
      moves.get_or_insert(move.entry, []).push((each.number, move.task))
    }
  }

  recorded_tasks = Map.of(entries, entry => (Text(entry.id), Text(entry.task)))
  lines = combining.lines(intentions)
  lines.filter_map(line => wording_conflict(line, rewordings))
    + lines.filter_map(line => task_conflict(line, recorded_tasks, moves))
}

// No two of `intentions` may be equal, or they'd be taken to disagree.
pub fn among(entries: [Entry], intentions: [Instruction]) -> List<Conflict> {
  // Two instructions that disagree about several entries are one conflict.
  Set.of(disagreements(intentions) + line_conflicts(entries, intentions)).into_list()
}
