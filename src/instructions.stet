// What people can ask to have done to a bill.
import json { Json }
import ./entries { Entry }
import ./reductions { Amount, Percent, Reduction, Scope }

pub const max_instructions = 2_000  // on one bill

pub data Discount { on: Scope, percent: Percent }
pub data WriteDown { on: Scope, amount: Amount }
pub data Cap { on: Scope, amount: Amount }

pub type Action = discount(Discount) | write_down(WriteDown) | cap(Cap)
pub Action is Json { tag = :member("type") }

// A bill's instructions are numbered from 1, as they arrive.
pub data Instruction { number: Int, action: Action }

pub fn Instruction.reduction(self) -> Reduction? {
  (on, method): (Scope, reductions.Method) = match @action {
    :discount(Discount { on, percent }) => (on, :discount(percent))
    :write_down(WriteDown { on, amount }) => (on, :write_down(amount))
    :cap(Cap { on, amount }) => (on, :cap(amount))
  }

  Reduction { instruction: @number, on, method }
}

// The entries that the action is about.
pub fn Action.scope(self) -> Scope {
  match self {
    :discount(Discount { on, .. }) | :write_down(WriteDown { on, .. }) | :cap(Cap { on, .. }) => on
  }
}

pub type Flaw = unknown_entry | unknown_task

// Why the action makes no sense on this bill. Without this, a cap on a misspelled task would be
// accepted and do nothing.
pub fn Action.flaw(self, entries: [Entry]) -> Flaw? {
  match @scope() {
    :entries(ids) => if entries.count(entry => ids.has(entry.id)) < ids.sorted.size {
      return :unknown_entry
    }
    :task(task) => if not entries.any(entry => entry.task == task) { return :unknown_task }
    :bill => {}
  }

  none
}
