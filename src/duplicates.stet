// Two discounts, or two write-downs, may cover the same entries however each names them. They're
// twins if their sizes are equal, and count once. Otherwise they're rivals, and are held.
import ./conflicts { are_opposed, Conflict, Reason }
import ./coverage { cover_alike, Coverage, is_cover_of, Likeness, Place }
import ./instructions { Action, Instruction }
import ./reductions { Reduction }

part proofs/duplicates

// ## Twins

pub spec fn are_twins(one: Reduction, other: Reduction, places: [Place]) -> Bool {
  one.method == other.method and one.method is not :cap(_) and cover_alike(one.on, other.on, places)
}

pub spec fn has_earlier_twin(reductions: [Reduction], at: Int, places: [Place]) -> Bool {
  0 <= at < reductions.size
    and any earlier in 0..at { are_twins(reductions[earlier], reductions[at], places) }
}

spec fn can_have_twins(reduction: Reduction, places: [Place]) -> Bool {
  reduction.method is not :cap(_) and any place in places { place.is_covered_by(reduction.on) }
}

// What a twin would have in common with it. A cap needs no twins, since one that's already met
// takes nothing anyway.
fn twin_likeness(reduction: Reduction, coverage: Coverage) -> Likeness? {
  claim (result is not none) == can_have_twins(reduction, coverage.places)
  claim if result is some(likeness) { likeness.is_of(reduction, coverage.places) }

  if reduction.method is :cap(_) { return none }
  likeness = coverage.likeness_of(reduction)
  if likeness.covered.has(true) { likeness } else { none }
}

fn find_repeats(likenesses: [Likeness?]) -> List<Bool> {
  claim result.size == likenesses.size
  claim every at, each in likenesses {
    result[at] == (each is not none and likenesses[..at].has(each))
  }

  var seen = Set<Likeness?>(), repeats = List<Bool>()
  for at, each in likenesses {
    invariant every other: Likeness? { seen.has(other) == likenesses[..at].has(other) }

    repeats.push(not seen.add(each) and each is not none)
  }

  repeats
}

fn find_twins(reductions: [Reduction], coverage: Coverage) -> List<Bool> {
  claim result.size == reductions.size
  claim every at, is_twin in result { is_twin == has_earlier_twin(reductions, at, coverage.places) }

  likenesses = reductions.map(each => twin_likeness(each, coverage))
  prove every at in 0..reductions.size {
    every earlier in 0..at {
      are_twins(reductions[earlier], reductions[at], coverage.places)
        == (likenesses[at] is not none and likenesses[earlier] == likenesses[at])
    }
  }

  find_repeats(likenesses)
}

// Keeps the first of each set of twins.
pub fn without_twins(reductions: [Reduction], coverage: Coverage) -> List<Reduction> {
  proved require reductions.all_distinct(each => each.instruction)
  claim result.all_distinct(each => each.instruction)
  claim every each in result { reductions.has(each) }
  claim every at, each in reductions {
    result.has(each) != has_earlier_twin(reductions, at, coverage.places)
  }

  is_twin = find_twins(reductions, coverage)
  var kept = List<Reduction>()
  for at, each in reductions {
    invariant every one in kept {
      any done in 0..at { reductions[done] == one and not is_twin[done] }
    }

    invariant every done in 0..at { is_twin[done] or kept.has(reductions[done]) }

    if not is_twin[at] { kept.push(each) }
  }

  kept
}

// ## Rivals

pub spec fn are_rivals(one: Action, other: Action, places: [Place]) -> Bool {
  match (one, other) {
    (:discount(a), :discount(b)) => a.percent != b.percent and cover_alike(a.on, b.on, places)
    (:write_down(a), :write_down(b)) => a.amount != b.amount and cover_alike(a.on, b.on, places)
    else => false
  }
}

pub spec fn has_each_rivalry(found: [Conflict], among: [Instruction], places: [Place]) -> Bool {
  every one in among {
    every other in among {
      if are_rivals(one.action, other.action, places) {
        are_opposed(found, one.number, other.number)
      }
    }
  }
}

pub spec fn has_a_rival(number: Int, among: [Instruction], places: [Place]) -> Bool {
  any one in among {
    one.number == number and any other in among { are_rivals(one.action, other.action, places) }
  }
}

// What discount or write-down some entries get. It's named by what would be wrong if it had two
// answers.
type Question = (Reason, List<Bool>)

// `size` is a percentage or an amount, in hundredths.
spec fn settles(action: Action, question: Question, size: Int, places: [Place]) -> Bool {
  question.1.has(true) and match (action, question.0) {
    (:discount(asked), :discounts_differ) =>
      asked.percent.units == size and is_cover_of(question.1, asked.on, places)
    (:write_down(asked), :write_downs_differ) =>
      asked.amount.units == size and is_cover_of(question.1, asked.on, places)
    else => false
  }
}

fn answer(action: Action, coverage: Coverage) -> (Question, Int)? {
  claim if result is some((question, size)) {
    settles(action, question, size, coverage.places)
  } else {
    not takes_sides(action, coverage.places)
  }

  (reason, covered, size): (Reason, List<Bool>, Int) = match action {
    :discount(asked) => (:discounts_differ, coverage.under(asked.on), asked.percent.units)
    :write_down(asked) => (:write_downs_differ, coverage.under(asked.on), asked.amount.units)
    else => return none
  }

  if covered.has(true) { ((reason, covered), size) } else { none }
}

spec fn takes_sides(action: Action, places: [Place]) -> Bool {
  match action {
    :discount(asked) => any place in places { place.is_covered_by(asked.on) }
    :write_down(asked) => any place in places { place.is_covered_by(asked.on) }
    else => false
  }
}

data Side { number: Int, size: Int }

fn sides_in(intentions: [Instruction], coverage: Coverage) -> Map<Question, List<Side>> {
  claim every question, sides in result {
    every side in sides {
      any each in intentions {
        each.number == side.number and settles(each.action, question, side.size, coverage.places)
      }
    }
  }

  claim every each in intentions {
    if takes_sides(each.action, coverage.places) {
      any question, sides in result {
        any side in sides {
          each.number == side.number and settles(each.action, question, side.size, coverage.places)
        }
      }
    }
  }

  var sides = Map<Question, List<Side>>()
  for each in intentions {
    if answer(each.action, coverage) is some((question, size)) {
      sides.get_or_insert(question, []).push(Side { number: each.number, size })
    }
  }

  sides
}

spec fn are_split(sides: [Side]) -> Bool {
  any one in sides {
    any other in sides { one.size != other.size }
  }
}

fn rivalry(reason: Reason, sides: [Side]) -> Conflict? {
  claim (result is not none) == are_split(sides)
  claim if result is some(conflict) { conflict.instructions == sides.map(side => side.number) }

  if sides.all(side => side.size == sides[0].size) { return none }
  Conflict { reason, instructions: sides.map(side => side.number) }
}

pub fn rivalries(intentions: [Instruction], coverage: Coverage) -> List<Conflict> {
  claim has_each_rivalry(result, intentions, coverage.places)
  claim every conflict in result {
    every number in conflict.instructions { has_a_rival(number, intentions, coverage.places) }
  }

  by_question = sides_in(intentions, coverage)
  found = by_question.filter_map(((reason, _), sides) => rivalry(reason, sides))
  prove every one in intentions {
    every other in intentions {
      if are_rivals(one.action, other.action, coverage.places) {
        are_opposed(found, one.number, other.number)
      }
    }
  } by {
    rivals_share_a_question(one.action, other.action, coverage.places)
    prove any question, sides in by_question {
      are_split(sides)
        and sides.any(side => side.number == one.number)
        and sides.any(side => side.number == other.number)
    }
  }

  prove every question, sides in by_question {
    if are_split(sides) {
      every side in sides { has_a_rival(side.number, intentions, coverage.places) }
    }
  } by {
    split_sides_have_rivals(sides, question, intentions, coverage.places)
  }

  found
}
