// A reduction on a task that has no entries would take nothing, with nobody the wiser. So it's
// held.
import ./conflicts { Conflict }
import ./coverage { Coverage, Place }
import ./instructions { Action, Cap, Discount, Instruction, WriteDown }

// It's a discount, a write-down or a cap, on a task that no entry is in.
pub spec fn is_stranded(action: Action, places: [Place]) -> Bool {
  reduced_task(action) is some(task) and every place in places { place.task != task }
}

pub fn reduced_task(action: Action) -> Text? {
  match action {
    :discount(Discount { on, .. }) | :write_down(WriteDown { on, .. }) | :cap(Cap { on, .. }) => {
      if on is :task(task) { task } else { none }
    }
    :reword(_) | :combine(_) | :move(_) | :remove_hours(_) => none
  }
}

// There's one for each empty task, with all of its reductions.
pub fn conflicts_in(intentions: [Instruction], coverage: Coverage) -> List<Conflict> {
  stranded = intentions.filter(
    each => reduced_task(each.action) is some(task) and not coverage.has_task(task)
  )
  stranded.group_by(each => reduced_task(each.action)).map((_, group) => {
    Conflict { reason: :task_is_empty, instructions: group.map(each => each.number) }
  })
}
