// Two discounts, or two write-downs, may cover the same entries however each names them. They're
// twins if their sizes are equal, and count once. Otherwise they're rivals, and are held.
import ./conflicts { are_opposed, Conflict, Reason }
import ./coverage { cover_alike, Coverage, Place }
import ./instructions { Action, Instruction }
import ./reductions { Method, Reduction }

// ## Twins

pub spec fn are_twins(one: Reduction, other: Reduction, places: [Place]) -> Bool {
  one.method == other.method and one.method is not :cap(_) and cover_alike(one.on, other.on, places)
}

pub spec fn has_earlier_twin(reductions: [Reduction], at: Int, places: [Place]) -> Bool {
  0 <= at < reductions.size
    and any earlier in 0..at { are_twins(reductions[earlier], reductions[at], places) }
}

// Keeps the first of each set of twins. Caps all stay, since one that's already met takes nothing.
pub fn without_twins(reductions: [Reduction], coverage: Coverage) -> List<Reduction> {
  proved require reductions.all_distinct(each => each.instruction)
  claim result.all_distinct(each => each.instruction)
  claim every each in result { reductions.has(each) }
  claim every at, each in reductions {
    result.has(each) != has_earlier_twin(reductions, at, coverage.places)
  }

  var seen = Set<(Method, List<Bool>)>(), kept = List<Reduction>()
  for each in reductions {
    if each.method is not :cap(_) {
      covered = coverage.under(each.on)
      if covered.has(true) and not seen.add((each.method, covered)) { continue }
    }

    kept.push(each)
  }

  kept
}

// ## Rivals

pub spec fn are_rivals(one: Action, other: Action, places: [Place]) -> Bool {
  match (one, other) {
    (:discount(a), :discount(b)) => a.percent != b.percent and cover_alike(a.on, b.on, places)
    (:write_down(a), :write_down(b)) => a.amount != b.amount and cover_alike(a.on, b.on, places)
    else => false
  }
}

// A discount or a write-down, by the reason that it would be held for, and what it covers.
type Question = (Reason, List<Bool>)

// `size` is a percentage or an amount, in hundredths.
data Answer { number: Int, question: Question, size: Int }

fn answer(intention: Instruction, coverage: Coverage) -> Answer? {
  (reason, covered, size): (Reason, List<Bool>, Int) = match intention.action {
    :discount(asked) => (:discounts_differ, coverage.under(asked.on), asked.percent.units)
    :write_down(asked) => (:write_downs_differ, coverage.under(asked.on), asked.amount.units)
    else => return none
  }

  if not covered.has(true) { return none }
  Answer { number: intention.number, question: (reason, covered), size }
}

pub fn rivalries(intentions: [Instruction], coverage: Coverage) -> List<Conflict> {
  answers = intentions.filter_map(each => answer(each, coverage))
  answers.group_by(each => each.question).filter_map(((reason, _), group) => {
    if group.all(each => each.size == group[0].size) { return none }
    Conflict { reason, instructions: group.map(each => each.number) }
  })
}
