// Finds the instructions that contradict each other.
import ./instructions { Action, Instruction }
import ./reductions { Scope }

pub type Reason =
  | wordings_differ
  | moves_differ
  | hours_differ
  | discounts_differ
  | write_downs_differ

// `instructions` has the numbers of those that can't all be followed.
pub data Conflict { reason: Reason, instructions: List<Int> }

type Target = entry(Text) | task(Text) | bill

fn targets(scope: Scope) -> List<Target> {
  match scope {
    :entries(ids) => ids.sorted.map(id => :entry(id))
    :task(task) => [:task(task)]
    :bill => [:bill]
  }
}

// The questions that an action settles, such as what discount a task gets. Each is named by what
// would be wrong if it had two answers.
fn questions(action: Action) -> List<(Reason, Target)> {
  match action {
    :reword(reword) => [(:wordings_differ, :entry(reword.entry))]
    :move(move) => [(:moves_differ, :entry(move.entry))]
    :remove_hours(removal) => [(:hours_differ, :entry(removal.entry))]
    :discount(discount) => targets(discount.on).map(target => (:discounts_differ, target))
    :write_down(write_down) => targets(write_down.on).map(target => (:write_downs_differ, target))
    :cap(_) => []  // Any number of caps can be met together.
  }
}

// No two of `intentions` may be equal, or they'd be taken to disagree.
pub fn among(intentions: [Instruction]) -> List<Conflict> {
  var answers = Map<(Reason, Target), List<Int>>()
  for intention in intentions {
    for question in questions(intention.action) {
      answers.get_or_insert(question, []).push(intention.number)
    }
  }

  // Two instructions that disagree about several entries are one conflict.
  var conflicts = Set<Conflict>()
  for (reason, _), numbers in answers {
    if numbers.size > 1 { conflicts.add(Conflict { reason, instructions: numbers }) }
  }

  conflicts.into_list()
}
