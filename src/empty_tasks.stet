// A reduction on a task that has no entries would take nothing, with nobody the wiser. So it's
// held.
import ./conflicts { Conflict, is_contested }
import ./coverage { Coverage, Place }
import ./entries { Entry }
import ./instructions { Action, Cap, Discount, Instruction, is_sent_to, WriteDown }

spec fn reduces(action: Action, task: Str) -> Bool {
  match action {
    :discount(asked) => asked.on is :task(name) and name == task
    :write_down(asked) => asked.on is :task(name) and name == task
    :cap(asked) => asked.on is :task(name) and name == task
    else => false
  }
}

// It's a discount, a write-down or a cap, on a task that no entry is in.
pub spec fn is_stranded(action: Action, places: [Place]) -> Bool {
  reduced_task(action) is some(task) and every place in places { place.task != task }
}

// Some entry ends up in each task that's reduced.
pub spec fn none_is_reduced(entries: [Entry], instructions: [Instruction]) -> Bool {
  every each in instructions {
    if reduced_task(each.action) is some(task) {
      any entry in entries { is_sent_to(entry, task, instructions) }
    }
  }
}

pub fn reduced_task(action: Action) -> Text? {
  // The rules above call this too, so only this claim would notice a mistake in it.
  claim every task: Text { (result == task) == reduces(action, task) }

  match action {
    :discount(Discount { on, .. }) | :write_down(WriteDown { on, .. }) | :cap(Cap { on, .. }) => {
      if on is :task(task) { task } else { none }
    }
    :reword(_) | :combine(_) | :move(_) | :remove_hours(_) | :set_rate(_) => none
  }
}

fn stranded_by_task(intentions: [Instruction], coverage: Coverage) -> Map<Text, List<Int>> {
  claim every each in intentions {
    if is_stranded(each.action, coverage.places) {
      reduced_task(each.action) is some(task)
        and result.get(task) is some(numbers)
        and numbers.has(each.number)
    }
  }

  claim every _, numbers in result {
    every number in numbers {
      any each in intentions {
        each.number == number and is_stranded(each.action, coverage.places)
      }
    }
  }

  var stranded = Map<Text, List<Int>>()
  for each in intentions {
    if reduced_task(each.action) is some(task) and not coverage.has_task(task) {
      stranded.get_or_insert(task, []).push(each.number)
    }
  }

  stranded
}

// There's one for each empty task, with all of its reductions.
pub fn conflicts_in(intentions: [Instruction], coverage: Coverage) -> List<Conflict> {
  claim every each in intentions {
    if is_stranded(each.action, coverage.places) { is_contested(result, each.number) }
  }

  claim every conflict in result {
    every number in conflict.instructions {
      any each in intentions {
        each.number == number and is_stranded(each.action, coverage.places)
      }
    }
  }

  stranded_by_task(intentions, coverage)
    .map((_, numbers) => Conflict { reason: :task_is_empty, instructions: numbers })
}
