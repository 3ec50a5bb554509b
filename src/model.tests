// Compares random bills with a slow, plain model of the rules. The model uses the code's types, but
// none of its functions, and has to stay that way.
import random { Rng }
import ./entries { Entry, EntryId, Hours, Money }
import ./instructions {
  Action, Cap, Combine, Discount, Instruction, Move, RemoveHours, Reword, WriteDown,
}
import ./merging { Draft }
import ./reductions { Percentage, Scope }
import ./samples
import ./statements
import ./tracing

// ## Random bills
// There are few of everything, so that instructions often overlap, repeat or contradict.

const ids: List<EntryId> = ["a", "b", "c", "d", "e"]

fn pick<T: Copy>(edit rng: Rng, choices: [T]) -> T { choices[rng.below(choices.size)] }

fn random_task(edit rng: Rng) -> Text { pick(edit rng, ["Research", "Research", "Drafting"]) }

fn random_entries(edit rng: Rng) -> List<Entry> {
  ids.map(id => {
    lawyer = pick(edit rng, ["Ann", "Bo", "Cy"])
    hours = Hours.units(pick(edit rng, [2, 10, 33, 100, 275]))
    rate = Money.units(pick(edit rng, [0, 7, 10_000, 33_335, 99_999]))
    samples.entry(id, lawyer, random_task(edit rng), hours, rate)
  })
}

fn random_scope(edit rng: Rng) -> Scope {
  match rng.below(4) {
    0 => :bill
    1 => :task(random_task(edit rng))
    else => :entries(samples.ids(List.filled_by(1 + rng.below(3), _ => pick(edit rng, ids))))
  }
}

fn random_action(edit rng: Rng, entries: [Entry]) -> Action {
  at = rng.below(entries.size)
  entry = entries[at]
  description: Text = pick(edit rng, ["Brief", "Memo"])
  amount = Money.units(pick(edit rng, [0, 1, 1_001, 25_000, 70_000]))
  match rng.below(7) {
    0 => :reword(Reword { entry: entry.id, description })
    1 => :move(Move { entry: entry.id, task: random_task(edit rng) })
    2 => {
      hours = Hours.units(pick(edit rng, [1, entry.hours.units]))
      :remove_hours(RemoveHours { entry: entry.id, hours })
    }
    3 => {
      pair = samples.ids([entry.id, ids[(at + 1 + rng.below(2)) % ids.size]])
      :combine(Combine {
        entries: pair,
        description: if rng.below(3) == 0 { description } else { none },
      })
    }
    4 => {
      percent = Percentage.units(pick(edit rng, [1_000, 3_333, 5_000, 10_000]))
      :discount(Discount { on: random_scope(edit rng), percent })
    }
    5 => :write_down(WriteDown { on: random_scope(edit rng), amount })
    else => :cap(Cap { on: random_scope(edit rng), amount })
  }
}

fn random_actions(edit rng: Rng, entries: [Entry]) -> List<Action> {
  var actions = List<Action>()
  for _ in 0..rng.below(14) {
    is_repeat = not actions.is_empty() and rng.below(8) == 0
    action = if is_repeat { pick(edit rng, actions) } else { random_action(edit rng, entries) }
    actions.push(action)
  }

  actions
}

// ## The model

fn overlap(one: Scope, other: Scope) -> Bool {
  match (one, other) {
    (:entries(a), :entries(b)) => a.sorted.any(id => b.sorted.has(id))
    else => one == other
  }
}

fn contradict(one: Action, other: Action) -> Bool {
  one != other and match (one, other) {
    (:reword(a), :reword(b)) => a.entry == b.entry
    (:move(a), :move(b)) => a.entry == b.entry
    (:remove_hours(a), :remove_hours(b)) => a.entry == b.entry
    (:discount(a), :discount(b)) => overlap(a.on, b.on)
    (:write_down(a), :write_down(b)) => overlap(a.on, b.on)
    else => false
  }
}

fn line_of(id: EntryId, actions: [Action]) -> List<EntryId> {
  var line: List<EntryId> = [id]
  for _ in actions {
    for action in actions {
      if action is :combine(combine) and combine.entries.sorted.any(each => line.has(each)) {
        for each in combine.entries.sorted { line.push_unique(each) }
      }
    }
  }

  line.sorted()
}

fn task_of(entry: Entry, actions: [Action]) -> Text {
  for action in actions {
    if action is :move(move) and move.entry == entry.id { return move.task }
  }

  entry.task
}

// The wording that an action gives to any of these entries.
fn wording_for(named: [EntryId], action: Action) -> Text? {
  match action {
    :reword(reword) if named.has(reword.entry) => reword.description
    :combine(combine) if named.has(combine.entries.sorted[0]) => Text(try combine.description)
    else => none
  }
}

fn followed(entries: [Entry], actions: [Action]) -> List<Action> {
  unopposed = actions.filter(action => not actions.any(other => contradict(action, other)))
  var kept = List<Action>()
  for action in unopposed { kept.push_unique(action) }
  for entry in entries {
    line = line_of(entry.id, actions)
    worded = actions.filter(action => wording_for(line, action) is not none)
    if worded.any(action => action is :combine(_))
        and worded.any(action => wording_for(line, action) != wording_for(line, worded[0])) {
      kept.retain(action => not worded.has(action))
    }

    if entries.any(
      other => line.has(other.id) and task_of(other, unopposed) != task_of(entry, unopposed)
    ) {
      kept.retain(action => match action {
        :combine(combine) => not line.has(combine.entries.sorted[0])
        :move(move) => not line.has(move.entry)
        else => true
      })
    }
  }

  kept
}

fn hours_of(entry: Entry, actions: [Action]) -> Int {
  entry.hours.units - actions.sum(action => match action {
    :remove_hours(removal) if removal.entry == entry.id => removal.hours.units
    else => 0
  })
}

fn covers(scope: Scope, entry: Entry, actions: [Action]) -> Bool {
  match scope {
    :entries(named) => named.sorted.has(entry.id)
    :task(task) => task_of(entry, actions) == task
    :bill => true
  }
}

// Each gets its exact part rounded down, and the cents left go to the largest remainders.
fn spread(cents: Int, weights: [Int]) -> List<Int> {
  whole = weights.sum()
  if whole == 0 { return copy weights }
  var parts = weights.map(weight => cents * weight / whole)
  by_remainder =
    List.filled_by(weights.size, at => at).sorted_by(at => -(cents * weights[at] % whole))
  for at in by_remainder[..cents - parts.sum()] { parts[at] += 1 }
  parts
}

// The stage of a reduction, its scope, and its percentage or amount in hundredths.
fn terms(action: Action) -> (Int, Scope, Int)? {
  match action {
    :discount(discount) => (1, discount.on, discount.percent.units)
    :write_down(write_down) => (2, write_down.on, write_down.amount.units)
    :cap(cap) => (3, cap.on, cap.amount.units)
    else => none
  }
}

fn cents_billed(entries: [Entry], actions: [Action]) -> List<Int> {
  var cents = entries.map(entry => (hours_of(entry, actions) * entry.rate.units + 50) / 100)
  ordered = actions.filter_map(terms).sorted_by(((stage, on, size)) => match on {
    :entries(named) => (stage, named.sorted.size, size, named.sorted.join(""))
    :task(_) => (stage, 100, size, Text(""))
    :bill => (stage, 101, size, Text(""))
  })

  for (stage, on, size) in ordered {
    weights = List.filled_by(entries.size, at => if covers(on, entries[at], actions) {
      cents[at]
    } else {
      0
    })

    taken = match stage {
      1 => (weights.sum() * size + 5_000) / 10_000
      2 => min(size, weights.sum())
      else => max(weights.sum() - size, 0)
    }

    for at, part in spread(taken, weights) { cents[at] -= part }
  }

  cents
}

// ## The comparison

fn real_draft(entries: [Entry], actions: [Action]) -> Draft {
  merging.draft(entries, List.filled_by(actions.size, at => Instruction {
    number: at + 1,
    action: actions[at],
  }))
}

fn compare_with_model(entries: [Entry], actions: [Action]) {
  draft = real_draft(entries, actions)
  kept = followed(entries, actions)
  expect draft.plan.agreed.map(each => each.action) == kept
  expect draft.plan.is_held() == actions.any(action => not kept.has(action))
  cents = cents_billed(entries, kept)
  for at, entry in entries {
    charge = draft.charges[at]
    line = line_of(entry.id, kept)
    own = kept.filter_map(
      action => wording_for(if action is :combine(_) { line } else { [entry.id] }, action)
    )
    expect charge.billed.units == cents[at] and charge.hours.units == hours_of(entry, kept)
    expect charge.placing.task == task_of(entry, kept) and charge.placing.line == line[0]
    expect charge.placing.wording == (own.first() else entry.description)
  }

  traced = tracing.of(draft)
  expect traced.recorded_value - traced.reductions.sum(step => step.amount) == traced.total
  for line in statements.invoice(draft.charges).tasks.flat_map(task => task.lines) {
    expect line.amount
      == traced.entries.filter(entry => entry.line == line.id).sum(entry => entry.billed)
  }
}

test "a random bill agrees with the model" (seed: u64) {
  var rng = random.new(seed)
  for _ in 0..20 {
    entries = random_entries(edit rng)
    compare_with_model(entries, random_actions(edit rng, entries))
  }
}

test "it never matters who wrote first" (seed: u64) {
  var rng = random.new(seed)
  for _ in 0..20 {
    entries = random_entries(edit rng)
    var actions = random_actions(edit rng, entries)
    invoice = statements.invoice(real_draft(entries, actions).charges)
    rng.shuffle(edit actions)
    expect statements.invoice(real_draft(entries, actions).charges) == invoice
  }
}
