// What people can ask to have done to a bill.
import json { Json }
import ./entries { Entry, EntryHours, EntryId, EntryIds, have_own_ids, Rate }
import ./names { Name, Wording }
import ./reductions { Amount, Percent, Reduction, Scope }

pub const max_instructions = 2_000  // on one bill

pub type RemovedHours = EntryHours where it > 0

pub data Reword { entry: EntryId, description: Wording }

pub data Combine { entries: EntryIds, description: Wording? = none }
  where entries.sorted.size >= 2, "must name at least two entries"

pub data Move { entry: EntryId, task: Name }
pub data RemoveHours { entry: EntryId, hours: RemovedHours }
pub data SetRate { lawyer: Name, rate: Rate }
pub data Discount { on: Scope, percent: Percent, description: Wording? = none }
pub data WriteDown { on: Scope, amount: Amount, description: Wording? = none }
pub data Cap { on: Scope, amount: Amount, description: Wording? = none }

// `combine` comes first, since the access test only copies its set-up for the first case.
pub type Action =
  | combine(Combine)
  | reword(Reword)
  | move(Move)
  | remove_hours(RemoveHours)
  | discount(Discount)
  | write_down(WriteDown)
  | cap(Cap)
  | set_rate(SetRate)

pub Action is Json { tag = :member("type") }

// What it asks to have done, which leaves out a reduction's description. Instructions are equal if
// their intents are, so compare these and not the actions.
pub fn Action.intent(self) -> Action {
  // The claims about repeats and overruling call this too, so only this one would notice a mistake.
  claim match (self, result) {
    (:discount(asked), :discount(made)) =>
      made.on == asked.on and made.percent == asked.percent and made.description is none
    (:write_down(asked), :write_down(made)) =>
      made.on == asked.on and made.amount == asked.amount and made.description is none
    (:cap(asked), :cap(made)) =>
      made.on == asked.on and made.amount == asked.amount and made.description is none
    else => result == self
  }

  match self {
    :discount(asked) => :discount(Discount { ..asked, description: none })
    :write_down(asked) => :write_down(WriteDown { ..asked, description: none })
    :cap(asked) => :cap(Cap { ..asked, description: none })
    :reword(_) | :combine(_) | :move(_) | :remove_hours(_) | :set_rate(_) => self
  }
}

// A bill's instructions are numbered from 1, as they arrive.
pub data Instruction { number: Int, action: Action }

pub spec fn have_own_numbers(instructions: [Instruction]) -> Bool {
  instructions.all_distinct(each => each.number)
}

// Everyone who moves the entry moves it to this task, or nobody does and it was recorded there.
pub spec fn is_sent_to(entry: Entry, task: Str, instructions: [Instruction]) -> Bool {
  (every each in instructions {
    if each.action is :move(move) and move.entry == entry.id { move.task == task }
  })
    and (entry.task == task
      or any each in instructions { each.action is :move(move) and move.entry == entry.id })
}

pub spec fn Action.removes_hours_from(self, entry: Entry) -> Bool {
  self is :remove_hours(removal) and removal.entry == entry.id
}

// Only a removal takes hours off an entry, and it takes just those that it names.
pub spec fn is_left_with(entry: Entry, hours: EntryHours, instructions: [Instruction]) -> Bool {
  (every each in instructions {
    if each.action is :remove_hours(removal) and removal.entry == entry.id {
      hours.units == entry.hours.units - removal.hours.units
    }
  })
    and (hours == entry.hours or any each in instructions { each.action.removes_hours_from(entry) })
}

// It's the lowest of the entry's recorded rate and those that are set for its lawyer.
pub spec fn is_billed_at(entry: Entry, rate: Rate, instructions: [Instruction]) -> Bool {
  rate <= entry.rate
    and (every each in instructions {
      if each.action is :set_rate(asked) and asked.lawyer == entry.lawyer { rate <= asked.rate }
    })
    and (rate == entry.rate or any each in instructions {
      each.action is :set_rate(asked) and asked.lawyer == entry.lawyer and asked.rate == rate
    })
}

// Returns none unless it's a reduction that is spread over a scope.
pub fn Instruction.reduction(self) -> Reduction? {
  // The claims about pricing call this too, so only these would notice a mistake in it.
  claim if result is some(made) { made.instruction == @number }
  claim match (@action, result) {
    (:discount(asked), some(made)) =>
      made.on == asked.on and made.method == :discount(asked.percent)
    (:write_down(asked), some(made)) =>
      made.on == asked.on and made.method == :write_down(asked.amount)
    (:cap(asked), some(made)) => made.on == asked.on and made.method == :cap(asked.amount)
    (:reword(_) | :combine(_) | :move(_) | :remove_hours(_) | :set_rate(_), none) => true
    else => false
  }

  (on, method): (Scope, reductions.Method) = match @action {
    :discount(Discount { on, percent, description: _ }) => (on, :discount(percent))
    :write_down(WriteDown { on, amount, description: _ }) => (on, :write_down(amount))
    :cap(Cap { on, amount, description: _ }) => (on, :cap(amount))
    :reword(_) | :combine(_) | :move(_) | :remove_hours(_) | :set_rate(_) => return none
  }

  Reduction { instruction: @number, on, method }
}

// The entries that it names by id.
pub fn Action.named_entries(self) -> List<EntryId> {
  match self {
    :combine(combine) => combine.entries.sorted
    :reword(Reword { entry, .. })
      | :move(Move { entry, .. })
      | :remove_hours(RemoveHours { entry, .. }) => [entry]
    :discount(Discount { on, .. }) | :write_down(WriteDown { on, .. }) | :cap(Cap { on, .. }) => {
      if on is :entries(ids) { ids.sorted } else { [] }
    }
    :set_rate(_) => []
  }
}

pub fn Action.description(self) -> Wording? {
  match self {
    :reword(reword) => reword.description
    :combine(Combine { description, .. })
      | :discount(Discount { description, .. })
      | :write_down(WriteDown { description, .. })
      | :cap(Cap { description, .. }) => description
    :move(_) | :remove_hours(_) | :set_rate(_) => none
  }
}

// A reduction's description, for claims, which don't rely on the function above.
pub spec fn Action.reduction_description(self) -> Wording? {
  match self {
    :discount(asked) => asked.description
    :write_down(asked) => asked.description
    :cap(asked) => asked.description
    else => none
  }
}

pub fn Action.removed_hours(self) -> EntryHours {
  if self is :remove_hours(removal) { removal.hours } else { 0 }
}

// It only names entries that are among these, and removes no more hours than were recorded.
pub spec fn Action.fits(self, entries: [Entry]) -> Bool {
  every id in @named_entries() {
    any entry in entries { entry.id == id and @removed_hours() <= entry.hours }
  }
}

pub spec fn all_fit(instructions: [Instruction], entries: [Entry]) -> Bool {
  have_own_ids(entries) and every each in instructions { each.action.fits(entries) }
}

// `drafting.draft` is proved not to reach this if all of its instructions fit.
pub fn does_not_fit() -> never {
  panic("an instruction only names entries and hours that its bill has")
}

pub type Flaw = unknown_entry | unknown_task | unknown_lawyer | too_many_hours

// Why the action makes no sense on a bill with these entries and instructions. Without this, a cap
// on a misspelled task would be accepted and do nothing.
pub fn Action.flaw(self, entries: [Entry], standing: [Instruction]) -> Flaw? {
  claim if have_own_ids(entries) {
    @fits(entries) == (result is none | some(:unknown_task | :unknown_lawyer))
  }

  match self {
    :reword(Reword { entry: id, .. }) | :move(Move { entry: id, .. }) => {
      if entries.any(entry => entry.id == id) { none } else { :unknown_entry }
    }
    :combine(combine) => scope_flaw(:entries(combine.entries), entries, standing)
    :remove_hours(removal) => {
      entry = entries.first_where(entry => entry.id == removal.entry) else return :unknown_entry
      if removal.hours <= entry.hours { none } else { :too_many_hours }
    }
    :discount(Discount { on, .. }) | :write_down(WriteDown { on, .. }) | :cap(Cap { on, .. }) => {
      scope_flaw(on, entries, standing)
    }
    :set_rate(asked) => {
      if entries.any(entry => entry.lawyer == asked.lawyer) { none } else { :unknown_lawyer }
    }
  }
}

fn scope_flaw(scope: Scope, entries: [Entry], standing: [Instruction]) -> Flaw? {
  match scope {
    :entries(ids) => {
      found = entries.filter_map(entry => if ids.has(entry.id) { entry.id } else { none })
      if ids.sorted.all(id => found.has(id)) { none } else { :unknown_entry }
    }
    :task(task) => {
      is_known = entries.any(entry => entry.task == task)
        or standing.any(each => each.action is :move(move) and move.task == task)
      if is_known { none } else { :unknown_task }
    }
    :bill => none
  }
}
