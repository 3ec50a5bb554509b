// Lemmas for the claims in duplicates.stet.
part of duplicates

proof fn twins_are_alike(
  one: Reduction,
  other: Reduction,
  own: Likeness?,
  others: Likeness?,
  places: [Place],
) {
  require is_likeness_of(own, one, places), is_likeness_of(others, other, places)
  claim are_twins(one, other, places) == (others is not none and own == others)
}

proof fn rivals_share_a_question(one: Action, other: Action, places: [Place]) {
  require are_rivals(one, other, places)
  claim takes_sides(one, places) and takes_sides(other, places)
  claim every own: (Question, Int) {
    every others: (Question, Int) {
      if settles(one, own.0, own.1, places) and settles(other, others.0, others.1, places) {
        own.0 == others.0 and own.1 != others.1
      }
    }
  }
}

proof fn two_sizes_are_rivals(
  one: Action,
  other: Action,
  question: Question,
  own: Int,
  others: Int,
  places: [Place],
) {
  claim if settles(one, question, own, places)
      and settles(other, question, others, places)
      and own != others {
    are_rivals(one, other, places)
  }
}

proof fn split_sides_have_rivals(
  sides: [Side],
  question: Question,
  intentions: [Instruction],
  places: [Place],
) {
  require are_split(sides)
  require every side in sides {
    any each in intentions {
      each.number == side.number and settles(each.action, question, side.size, places)
    }
  }

  claim every side in sides { has_a_rival(side.number, intentions, places) }

  prove every side in sides {
    every opposite in sides {
      every one in intentions {
        every other in intentions {
          if settles(one.action, question, side.size, places)
              and settles(other.action, question, opposite.size, places)
              and side.size != opposite.size {
            are_rivals(one.action, other.action, places)
          }
        }
      }
    }
  } by {
    two_sizes_are_rivals(one.action, other.action, question, side.size, opposite.size, places)
  }
}
