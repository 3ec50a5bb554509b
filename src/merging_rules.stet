// What a plan has to be like. Only claims use these.
part of merging

pub spec fn asks_for(instructions: [Instruction], action: Action) -> Bool {
  any each in instructions { each.action.intent() == action.intent() }
}

pub spec fn Plan.is_merge_of(self, instructions: [Instruction], edition: Edition) -> Bool {
  @accounts_for(instructions)
    and @holds_contradictions(instructions)
    and @shows_what_is_held()
    and @follows_the_rest(instructions, edition)
    and (not edition.includes(:all_by_coverage) or @holds_by_coverage(instructions))
}

// Nothing is lost or made up, and nothing is followed twice.
pub spec fn Plan.accounts_for(self, instructions: [Instruction]) -> Bool {
  (every each in instructions {
    asks_for(@agreed, each.action) != asks_for(@held, each.action)
  })
    and (every each in @agreed { instructions.has(each) })
    and (every each in @held { instructions.has(each) })
    and @agreed.all_distinct(each => each.action.intent())
    and have_own_numbers(@agreed)
}

// The conflicts name all that's held, and nothing else.
pub spec fn Plan.shows_what_is_held(self) -> Bool {
  (every each in @held { is_contested(@conflicts, each.number) }) and every conflict in @conflicts {
    every number in conflict.instructions {
      any each in @held { each.number == number }
    }
  }
}

pub spec fn Plan.holds_split_lines(self, entries: [Entry], instructions: [Instruction]) -> Bool {
  every each in instructions {
    stays_in_one_task(each.action, entries, instructions) or asks_for(@held, each.action)
  }
}

// Both sides are held, and the responsible partner is shown a conflict between them.
pub spec fn Plan.holds_contradictions(self, instructions: [Instruction]) -> Bool {
  every one in instructions {
    every other in instructions {
      if contradict(one.action, other.action) { @opposes(one.action, other.action) }
    }
  }
}

pub spec fn Plan.opposes(self, one: Action, other: Action) -> Bool {
  any a in @held {
    any b in @held {
      a.action.intent() == one.intent()
        and b.action.intent() == other.intent()
        and conflicts.are_opposed(@conflicts, a.number, b.number)
    }
  }
}

// Rivals are held in one conflict, and a reduction on an empty task is held too.
pub spec fn Plan.holds_by_coverage(self, instructions: [Instruction]) -> Bool {
  every one in instructions {
    (if is_stranded(one.action, @coverage.places) { asks_for(@held, one.action) })
      and every other in instructions {
        if are_rivals(one.action, other.action, @coverage.places) {
          @opposes(one.action, other.action)
        }
      }
  }
}

pub spec fn is_at_odds(action: Action, among: [Instruction], places: [Place]) -> Bool {
  is_stranded(action, places) or any other in among { are_rivals(action, other.action, places) }
}

// A reduction is followed unless another contradicts it, or its task is empty.
pub spec fn Plan.follows_the_rest(self, instructions: [Instruction], edition: Edition) -> Bool {
  every each in instructions {
    asks_for(@agreed, each.action)
      or shapes_a_line(each.action)
      or any other in instructions { disagree(each.action, other.action) }
      or (edition.includes(:all_by_coverage)
        and is_at_odds(each.action, instructions, @coverage.places))
  }
}

pub spec fn are_places_for(places: [Place], entries: [Entry], agreed: [Instruction]) -> Bool {
  places.size == entries.size and every at, entry in entries {
    places[at].id == entry.id
      and is_sent_to(entry, places[at].task, agreed)
      and places[at].has_hours == keeps_hours(entry, agreed)
  }
}

pub spec fn keeps_hours(entry: Entry, agreed: [Instruction]) -> Bool {
  entry.hours > 0 and every each in agreed {
    if each.action is :remove_hours(removal) and removal.entry == entry.id {
      removal.hours < entry.hours
    }
  }
}

pub spec fn all_agree(intentions: [Instruction]) -> Bool {
  every one in intentions {
    every other in intentions { not disagree(one.action, other.action) }
  }
}

spec fn are_all_conflicts(
  found: [Conflict],
  named: [Conflict],
  intentions: [Instruction],
  places: [Place],
  edition: Edition,
) -> Bool {
  (every conflict in named { found.has(conflict) })
    and (every conflict in found {
      named.has(conflict)
        or (edition.includes(:all_by_coverage) and every number in conflict.instructions {
          any each in intentions {
            each.number == number and is_at_odds(each.action, intentions, places)
          }
        })
    })
    and (if edition.includes(:all_by_coverage) {
      duplicates.has_each_rivalry(found, intentions, places) and every each in intentions {
        if is_stranded(each.action, places) { is_contested(found, each.number) }
      }
    })
}

// Only these change what a scope covers.
spec fn is_edit(action: Action) -> Bool { action is :move(_) | :remove_hours(_) }

spec fn are_free_edits(edits: [Instruction], intentions: [Instruction], found: [Conflict]) -> Bool {
  (every each in edits {
    intentions.has(each) and is_edit(each.action) and not is_contested(found, each.number)
  })
    and every each in intentions {
      if is_edit(each.action) and not is_contested(found, each.number) { edits.has(each) }
    }
}
