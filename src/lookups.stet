// The agreed moves, removals of hours and rates, by the entry or the lawyer that each is for.
import ./instructions { Instruction }
import ./pricing { AgreedRate, Removal }

// The new task of each entry that's moved, by its id.
pub fn tasks_in(agreed: [Instruction]) -> Map<Text, Text> {
  claim every each in agreed {
    if each.action is :move(move) { result.has(move.entry) }
  }

  claim every id, task in result {
    any each in agreed {
      each.action is :move(move) and move.entry == id and move.task == task
    }
  }

  var tasks = Map<Text, Text>()
  for each in agreed {
    if each.action is :move(move) { tasks[move.entry] = move.task }
  }

  tasks
}

pub fn removals_in(agreed: [Instruction]) -> Map<Text, Removal> {
  claim every each in agreed {
    if each.action is :remove_hours(asked) { result.has(asked.entry) }
  }

  claim every id, removal in result {
    any each in agreed {
      each.number == removal.instruction
        and each.action is :remove_hours(asked)
        and asked.entry == id
        and asked.hours == removal.hours
    }
  }

  var removals = Map<Text, Removal>()
  for each in agreed {
    if each.action is :remove_hours(asked) {
      removals[asked.entry] = Removal { instruction: each.number, hours: asked.hours }
    }
  }

  removals
}

// The rate of each lawyer who has one, by name.
pub fn rates_in(agreed: [Instruction]) -> Map<Text, AgreedRate> {
  claim every each in agreed {
    if each.action is :set_rate(asked) { result.has(asked.lawyer) }
  }

  claim every lawyer, found in result {
    any each in agreed {
      each.number == found.instruction
        and each.action is :set_rate(asked)
        and asked.lawyer == lawyer
        and asked.rate == found.rate
    }
  }

  var rates = Map<Text, AgreedRate>()
  for each in agreed {
    if each.action is :set_rate(asked) {
      rates[asked.lawyer] = AgreedRate { instruction: each.number, rate: asked.rate }
    }
  }

  rates
}
