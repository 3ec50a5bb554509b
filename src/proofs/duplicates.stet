// Lemmas for the claims in duplicates.stet.
part of duplicates

proof fn rivals_share_a_question(one: Action, other: Action, places: [Place]) {
  require are_rivals(one, other, places)
  claim takes_sides(one, places) and takes_sides(other, places)
  claim every own: (Question, Int) {
    every others: (Question, Int) {
      if settles(one, own.0, own.1, places) and settles(other, others.0, others.1, places) {
        own.0 == others.0 and own.1 != others.1
      }
    }
  }
}

proof fn split_sides_have_rivals(
  sides: [Side],
  question: Question,
  intentions: [Instruction],
  places: [Place],
) {
  require are_split(sides)
  require every side in sides {
    any each in intentions {
      each.number == side.number and settles(each.action, question, side.size, places)
    }
  }

  claim every side in sides { has_a_rival(side.number, intentions, places) }
}
