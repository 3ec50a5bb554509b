// Compares random bills with a slow, plain model of the rules. The model uses the code's types, but
// none of its functions, and has to stay that way.
import random { Rng }
import ./client_version { ClientVersion, Line }
import ./conflicts { Conflict, Reason }
import ./drafting { Draft }
import ./editions { Edition }
import ./entries { Entry, EntryId, Hours, Money }
import ./instructions {
  Action, Cap, Combine, Discount, Instruction, Move, RemoveHours, Reword, SetRate, WriteDown,
}
import ./names { Wording }
import ./reductions { Percentage, Scope }
import ./samples { numbered }
import ./shares { Shares }
import ./statement { Portion, Row, ShownReduction, ShownScope, Statement }
import ./tracing { Trace }

// ## Random bills
// There are few of everything, so that instructions often overlap, repeat or contradict.

const ids: List<EntryId> = ["a", "b", "c", "d", "e"]

fn pick<T: Copy>(edit rng: Rng, choices: [T]) -> T { choices[rng.below(choices.size)] }

fn random_task(edit rng: Rng) -> Text { pick(edit rng, ["Research", "Research", "Drafting"]) }

pub fn random_entries(edit rng: Rng) -> List<Entry> {
  ids.map(id => {
    lawyer = pick(edit rng, ["Ann", "Bo", "Cy"])
    hours = Hours.units(pick(edit rng, [2, 10, 33, 100, 275]))
    rate = Money.units(pick(edit rng, [0, 7, 10_000, 33_335, 99_999]))
    samples.entry(id, lawyer, random_task(edit rng), hours, rate)
  })
}

fn random_scope(edit rng: Rng) -> Scope {
  match rng.below(4) {
    0 => :bill
    1 => :task(random_task(edit rng))
    else => :entries(samples.ids(List.filled_by(1 + rng.below(3), _ => pick(edit rng, ids))))
  }
}

fn random_action(edit rng: Rng, entries: [Entry]) -> Action {
  at = rng.below(entries.size)
  entry = entries[at]
  description: Text = pick(edit rng, ["Brief", "Memo"])
  amount = Money.units(pick(edit rng, [0, 1, 1_001, 25_000, 70_000]))
  match rng.below(8) {
    0 => :reword(Reword { entry: entry.id, description })
    1 => :move(Move { entry: entry.id, task: random_task(edit rng) })
    2 => {
      hours = Hours.units(pick(edit rng, [1, entry.hours.units]))
      :remove_hours(RemoveHours { entry: entry.id, hours })
    }
    3 => {
      pair = samples.ids([entry.id, ids[(at + 1 + rng.below(2)) % ids.size]])
      :combine(Combine {
        entries: pair,
        description: if rng.below(3) == 0 { description } else { none },
      })
    }
    4 => {
      percent = Percentage.units(pick(edit rng, [1_000, 3_333, 5_000, 10_000]))
      :discount(Discount { on: random_scope(edit rng), percent })
    }
    5 => :write_down(WriteDown { on: random_scope(edit rng), amount })
    6 => {
      rate = Money.units(pick(edit rng, [0, 6, 10_000, 25_005, 33_334]))
      :set_rate(SetRate { lawyer: entry.lawyer, rate })
    }
    else => :cap(Cap { on: random_scope(edit rng), amount })
  }
}

// Leaves anything but a reduction as it is.
fn described_as(take action: Action, description: Wording?) -> Action {
  match edit action {
    :discount(discount) => discount.description = description
    :write_down(write_down) => write_down.description = description
    :cap(cap) => cap.description = description
    else => {}
  }

  action
}

// No two reductions share a description, so one that leaks can't pass for another's.
pub fn random_actions(edit rng: Rng, entries: [Entry]) -> List<Action> {
  var actions = List<Action>()
  for at in 0..rng.below(16) {
    is_repeat = not actions.is_empty() and rng.below(8) == 0
    action = if is_repeat { pick(edit rng, actions) } else { random_action(edit rng, entries) }
    actions.push(described_as(action, if rng.below(2) == 0 { "Reason {at}" } else { none }))
  }

  actions
}

// ## The model

// A reduction's description has no say in what's held or billed, so the model works without it.
pub fn bare(action: Action) -> Action { described_as(action, none) }

fn all_bare(given: [Instruction]) -> List<Instruction> {
  given.map(each => Instruction { ..each, action: bare(each.action) })
}

// These are in the order that they're taken.
type Kind = discount | write_down | cap

// `size` is a percentage or an amount, in hundredths.
data Terms { kind: Kind, on: Scope, size: Int }

// Only a reduction has any.
fn terms(action: Action) -> Terms? {
  match action {
    :discount(asked) => Terms { kind: :discount, on: asked.on, size: asked.percent.units }
    :write_down(asked) => Terms { kind: :write_down, on: asked.on, size: asked.amount.units }
    :cap(asked) => Terms { kind: :cap, on: asked.on, size: asked.amount.units }
    else => none
  }
}

pub fn names_unknown_task(action: Action, entries: [Entry], given: [Instruction]) -> Bool {
  terms(action)?.on is some(:task(task))
    and not entries.any(entry => entry.task == task)
    and not given.any(each => each.action is :move(move) and move.task == task)
}

fn overlap(one: Scope, other: Scope) -> Bool {
  match (one, other) {
    (:entries(a), :entries(b)) => a.sorted.any(id => b.sorted.has(id))
    else => one == other
  }
}

fn contradict(one: Action, other: Action) -> Bool {
  one != other and match (one, other) {
    (:reword(a), :reword(b)) => a.entry == b.entry
    (:move(a), :move(b)) => a.entry == b.entry
    (:remove_hours(a), :remove_hours(b)) => a.entry == b.entry
    (:set_rate(a), :set_rate(b)) => a.lawyer == b.lawyer
    (:discount(a), :discount(b)) => overlap(a.on, b.on)
    (:write_down(a), :write_down(b)) => overlap(a.on, b.on)
    else => false
  }
}

fn line_of(id: EntryId, actions: [Action]) -> List<EntryId> {
  var line: List<EntryId> = [id]
  for _ in actions {
    for action in actions {
      if action is :combine(combine) and combine.entries.sorted.any(each => line.has(each)) {
        for each in combine.entries.sorted { line.push_unique(each) }
      }
    }
  }

  line.sorted()
}

fn task_of(entry: Entry, actions: [Action]) -> Text {
  for action in actions {
    if action is :move(move) and move.entry == entry.id { return move.task }
  }

  entry.task
}

// The wording that an action gives to any of these entries.
fn wording_for(named: [EntryId], action: Action) -> Text? {
  match action {
    :reword(reword) if named.has(reword.entry) => reword.description
    :combine(combine) if named.has(combine.entries.sorted[0]) => Text(try combine.description)
    else => none
  }
}

type Subject = scope(Scope) | lawyer(Text)

// The things that an action names, each with what's wrong if another of its kind names it too.
fn subjects(action: Action) -> List<(Reason, Subject)> {
  (reason, scope): (Reason, Scope) = match action {
    :reword(reword) => (:wordings_differ, :entries(samples.ids([reword.entry])))
    :move(move) => (:moves_differ, :entries(samples.ids([move.entry])))
    :remove_hours(removal) => (:hours_differ, :entries(samples.ids([removal.entry])))
    :discount(discount) => (:discounts_differ, discount.on)
    :write_down(write_down) => (:write_downs_differ, write_down.on)
    :set_rate(asked) => return [(:rates_differ, :lawyer(asked.lawyer))]
    :combine(_) | :cap(_) => return []
  }

  :entries(named) = scope else return [(reason, :scope(scope))]
  named.sorted.map(id => (reason, :scope(:entries(samples.ids([id])))))
}

// Equal instructions go by the number of the first.
fn number_of(action: Action, given: [Instruction]) -> Int {
  given.filter(each => each.action == action)[0].number
}

fn conflict_of(reason: Reason, sides: [Action], given: [Instruction]) -> Conflict {
  numbers = Set.of(sides.map(action => number_of(action, given)))
  Conflict { reason, instructions: numbers.keys().sorted() }
}

fn disputes(entries: [Entry], given: [Instruction], edition: Edition) -> List<Conflict> {
  actions = given.map(each => each.action)
  var found = List<Conflict>()
  for subject in actions.flat_map(subjects) {
    sides = actions.filter(action => subjects(action).has(subject))
    if sides.any(side => side != sides[0]) {
      found.push_unique(conflict_of(subject.0, sides, given))
    }
  }

  unopposed = actions.filter(action => not actions.any(other => contradict(action, other)))
  for entry in entries {
    line = line_of(entry.id, actions)
    worded = actions.filter(action => wording_for(line, action) is not none)
    if worded.any(action => action is :combine(_))
        and worded.any(action => wording_for(line, action) != wording_for(line, worded[0])) {
      found.push_unique(conflict_of(:wordings_differ, worded, given))
    }

    task = task_of(entry, unopposed)
    if entries.any(other => line.has(other.id) and task_of(other, unopposed) != task) {
      sides = unopposed.filter(action => match action {
        :combine(combine) => line.has(combine.entries.sorted[0])
        :move(move) => line.has(move.entry)
        else => false
      })

      found.push_unique(conflict_of(:line_spans_tasks, sides, given))
    }
  }

  if edition is :by_naming | :caps_by_coverage { return found }
  kept = uncontested(given, found)
  for action in actions {
    Terms { kind, on, size } = terms(action) else continue
    if on is :task(task) and entries.all(entry => task_of(entry, kept) != task) {
      on_task = actions.filter(other => terms(other)?.on == on)
      found.push_unique(conflict_of(:task_is_empty, on_task, given))
    }

    sides = actions.filter(other => are_doubles(action, other, entries, kept))
    if sides.any(side => terms(side)?.size != size) {
      reason: Reason = if kind is :discount { :discounts_differ } else { :write_downs_differ }
      found.push_unique(conflict_of(reason, sides, given))
    }
  }

  found
}

fn followed(
  entries: [Entry],
  given: [Instruction],
  edition: Edition = editions.latest,
) -> List<Action> {
  uncontested(given, disputes(entries, given, edition))
}

fn uncontested(given: [Instruction], found: [Conflict]) -> List<Action> {
  contested = found.flat_map(conflict => conflict.instructions)
  given
    .filter(each => each.number == number_of(each.action, given) and not contested.has(each.number))
    .map(each => each.action)
}

fn hours_of(entry: Entry, actions: [Action]) -> Int {
  entry.hours.units - actions.sum(action => match action {
    :remove_hours(removal) if removal.entry == entry.id => removal.hours.units
    else => 0
  })
}

fn covers(scope: Scope, entry: Entry, actions: [Action]) -> Bool {
  match scope {
    :entries(named) => named.sorted.has(entry.id)
    :task(task) => task_of(entry, actions) == task
    :bill => true
  }
}

fn covered_by(scope: Scope, entries: [Entry], actions: [Action]) -> List<EntryId> {
  entries
    .filter(entry => covers(scope, entry, actions) and hours_of(entry, actions) > 0)
    .map(entry => entry.id)
}

// They're two discounts or two write-downs, which cover the same entries, and at least one.
fn are_doubles(one: Action, other: Action, entries: [Entry], actions: [Action]) -> Bool {
  Terms { kind, on, .. } = terms(one) else return false
  Terms { kind: other_kind, on: other_on, .. } = terms(other) else return false
  covered = covered_by(on, entries, actions)
  kind == other_kind
    and kind is not :cap
    and not covered.is_empty()
    and covered == covered_by(other_on, entries, actions)
}

// Each gets its exact part rounded down, and the cents left go to the largest remainders.
fn spread(cents: Int, weights: [Int]) -> List<Int> {
  whole = weights.sum()
  if whole == 0 { return copy weights }
  var parts = weights.map(weight => cents * weight / whole)
  by_remainder =
    List.filled_by(weights.size, at => at).sorted_by(at => -(cents * weights[at] % whole))
  for at in by_remainder[..cents - parts.sum()] { parts[at] += 1 }
  parts
}

fn description_of(action: Action) -> Wording? {
  match action {
    :discount(discount) => discount.description
    :write_down(write_down) => write_down.description
    :cap(cap) => cap.description
    else => none
  }
}

fn cents_for(hours: Int, entry: Entry) -> Int { (hours * entry.rate.units + 50) / 100 }

// An entry as it's billed, in hundredths. `cuts` has what each action took from it, if anything.
data Billed { entry: Entry, hours: Int, rate: Int, cents: Int, cuts: List<(Action, Int)> = [] }

fn Billed.fee(self) -> Int { (@hours * @rate + 50) / 100 }

fn Billed.cut(edit self, action: Action, cents: Int) {
  @cents -= cents
  if cents > 0 { @cuts.push((action, cents)) }
}

fn reductions_in_order(
  entries: [Entry],
  actions: [Action],
  edition: Edition,
) -> List<(Action, Terms)> {
  var firsts = List<Action>()
  for action in actions {
    if edition is :by_naming | :caps_by_coverage
        or not firsts.any(first => are_doubles(first, action, entries, actions)) {
      firsts.push(action)
    }
  }

  firsts
    .filter_map(action => (action, try terms(action)))
    .sorted_by(((_, Terms { kind, on, size })) => match on {
      _
          if edition is not :by_naming | :caps_by_coverage
            or (edition is :caps_by_coverage and kind is :cap) => {
        // A random bill's entries are in the order of their ids.
        covered = covered_by(on, entries, actions)
        (Int(kind), covered.size, size, covered.join(""))
      }
      :entries(named) => (Int(kind), named.sorted.size, size, named.sorted.join(""))
      :task(task) => (Int(kind), 100, size, Text(task))
      :bill => (Int(kind), 101, size, Text(""))
    })
}

fn priced(entries: [Entry], actions: [Action], edition: Edition) -> List<Billed> {
  var bill = entries.map(entry => Billed {
    entry,
    hours: hours_of(entry, actions),
    rate: entry.rate.units,
    cents: cents_for(entry.hours.units, entry),
  })

  for edit each in bill {
    for action in actions {
      if action is :remove_hours(removal) and removal.entry == each.entry.id {
        each.cut(action, each.cents - cents_for(each.hours, each.entry))
      }
    }

    for action in actions {
      if action is :set_rate(asked) and asked.lawyer == each.entry.lawyer {
        each.rate = min(each.rate, asked.rate.units)
        each.cut(action, each.cents - each.fee())
      }
    }
  }

  for (action, Terms { kind, on, size }) in reductions_in_order(entries, actions, edition) {
    weights = bill.map(each => if covers(on, each.entry, actions) { each.cents } else { 0 })
    taken = match kind {
      :discount => (weights.sum() * size + 5_000) / 10_000
      :write_down => min(size, weights.sum())
      :cap => max(weights.sum() - size, 0)
    }

    for at, part in spread(taken, weights) { bill[at].cut(action, part) }
  }

  bill
}

// ## The comparison

fn compare_client_version(client: ClientVersion, bill: [Billed], kept: [Action]) {
  shown = bill.filter(each => each.hours > 0)
  by_task = shown.group_by(each => task_of(each.entry, kept))
  expect client.total.units == bill.sum(each => each.cents)
  expect client.tasks.map(section => section.task) == by_task.keys()
  for section in client.tasks {
    by_line = by_task[section.task].group_by(each => Text(line_of(each.entry.id, kept)[0]))
    expect section.amount.units == by_task[section.task].sum(each => each.cents)
    expect section.lines.map(line => line.id) == by_line.keys()
    for line in section.lines {
      expect line.amount.units == by_line[line.id].sum(each => each.cents)
      expect line.hours.units == by_line[line.id].sum(each => each.hours)
    }
  }
}

fn compare_shares(lawyers: Shares, bill: [Billed]) {
  by_lawyer = bill.group_by(each => Text(each.entry.lawyer))
  expect lawyers.total.units == bill.sum(each => each.cents)
  expect lawyers.shares.map(share => share.lawyer) == by_lawyer.keys()
  for share in lawyers.shares {
    own = by_lawyer[share.lawyer]
    expect share.recorded_hours.units == own.sum(each => each.entry.hours.units)
    expect share.recorded_value.units
      == own.sum(each => cents_for(each.entry.hours.units, each.entry))
    expect share.billed_hours.units == own.sum(each => each.hours)
    expect share.credited.units == own.sum(each => each.cents)
  }
}

fn compare_trace(
  traced: Trace,
  bill: [Billed],
  kept: [Action],
  standing: [Instruction],
  edition: Edition,
) {
  given = all_bare(standing)
  removals = kept.filter(action => action is :remove_hours(_))
  removal_numbers = removals.map(action => number_of(action, given))
  expect traced.entries.map(each => each.recorded) == bill.map(each => each.entry)
  for at, each in traced.entries {
    Billed { entry, hours, cents, cuts, .. } = bill[at]
    expect each.billed.units == cents and each.billed_hours.units == hours
    expect each.task == task_of(entry, kept)
    expect if hours > 0 { each.line == Text(line_of(entry.id, kept)[0]) } else { each.line is none }
    expect each.reductions
        .filter(cut => cut.amount != 0 or not removal_numbers.has(cut.instruction))
        .map(cut => (cut.instruction, cut.amount.units))
      == cuts.map(((action, part)) => (number_of(action, given), part))
  }

  expect traced.recorded_value - traced.reductions.sum(step => step.amount) == traced.total
  expect traced.reductions.map(step => bare(step.action))
    == removals
      + kept.filter(action => action is :set_rate(_))
      + reductions_in_order(bill.map(each => each.entry), kept, edition).map(each => each.0)
  for step in traced.reductions {
    parts = bill.flat_map(each => each.cuts).filter(((action, _)) => action == bare(step.action))
    expect step.instruction == number_of(bare(step.action), given)
    expect standing.has(Instruction { number: step.instruction, action: step.action })
    expect step.amount.units == parts.sum(((_, part)) => part)
  }
}

fn compare_rows(rows: [Row], bill: [Billed]) {
  keys = Set.of(bill.map(each => (Text(each.entry.lawyer), -each.rate))).keys().sorted()
  expect rows.map(row => (row.lawyer, -row.rate.units)) == keys
  for row in rows {
    own = bill.filter(each => each.entry.lawyer == row.lawyer and each.rate == row.rate.units)
    expect row.hours.units == own.sum(each => each.hours)
    expect row.amount.units == own.sum(each => each.fee())
  }
}

// `client` has already been compared with the model.
fn compare_statement(statement: Statement, client: ClientVersion, bill: [Billed], kept: [Action]) {
  shown = bill.filter(each => each.hours > 0)
  expect statement.tasks.map(each => (each.task, each.lines.size))
    == client.tasks.map(each => (each.task, each.lines.size))
  for at, section in statement.tasks {
    in_task = shown.filter(each => task_of(each.entry, kept) == section.task)
    expect section.amount.units == in_task.sum(each => each.fee())
    for position, line in client.tasks[at].lines {
      own = in_task.filter(each => line_of(each.entry.id, kept)[0] == line.id)
      amount = Money.units(own.sum(each => each.fee()))
      expect section.lines[position].line.value == Line { ..line, amount }
      compare_rows(section.lines[position].time, own)
    }
  }

  compare_rows(statement.summary, shown)
  expect statement.subtotal.units == bill.sum(each => each.fee())
  expect statement.total == client.total
}

// The trace's steps, and the statement's lines, have already been compared with the model.
fn compare_reductions(
  statement: Statement,
  traced: Trace,
  entries: [Entry],
  kept: [Action],
  standing: [Instruction],
  edition: Edition,
) {
  is_older = edition is :by_naming | :caps_by_coverage | :all_by_coverage
  shown_ids = covered_by(:bill, entries, kept)
  lines = statement.tasks.flat_map(task => task.lines.map(each => each.line.value.id))
  expected = traced.reductions.filter(step => step.amount >= 0.01).filter_map(step => {
    Terms { kind, on: scope, size } = try terms(step.action)
    covered = covered_by(scope, entries, kept)
    on: ShownScope = match scope {
      :entries(_) => {
        var portion = Portion {}
        for line in lines {
          own = shown_ids.filter(id => line_of(id, kept)[0] == line)
          count = own.count(id => covered.has(id))
          if count == 0 { continue }
          if count == own.size or is_older {
            portion.lines.push(line)
          } else {
            portion.parts_of_lines.push(line)
          }
        }

        :portion(portion)
      }
      :task(task) => :portion(Portion { task })
      :bill => :whole(:bill)
    }

    shown = match kind {
      :discount => ShownReduction {
        kind: :discount,
        on,
        percent: Percentage.units(size),
        amount: step.amount,
      }
      :write_down => ShownReduction { kind: :write_down, on, amount: step.amount }
      :cap => ShownReduction { kind: :cap, on, limit: Money.units(size), amount: step.amount }
    }

    same = standing.filter(each => {
      if is_older { return bare(each.action) == bare(step.action) }
      terms(each.action) is some(own)
        and kept.has(bare(each.action))
        and (own.kind, own.size) == (kind, size)
        and covered_by(own.on, entries, kept) == covered
    })

    ShownReduction {
      ..shown,
      description: same.filter_map(each => description_of(each.action)).first(),
    }
  })

  expect statement.reductions == expected
  expect statement.subtotal - statement.reductions.sum(each => each.amount) == statement.total
}

// All that the service says about one bill.
pub data Reports {
  conflicts: List<Conflict>,
  client: ClientVersion,
  shares: Shares,
  traced: Trace,
  statement: Statement,
}

pub fn compare_reports(
  reports: Reports,
  entries: [Entry],
  standing: [Instruction],
  edition: Edition = editions.latest,
) {
  given = all_bare(standing)
  disputed = disputes(entries, given, edition)
  expect Set.of(reports.conflicts) == Set.of(disputed) and reports.conflicts.size == disputed.size
  kept = followed(entries, given, edition)
  bill = priced(entries, kept, edition)
  compare_client_version(reports.client, bill, kept)
  compare_shares(reports.shares, bill)
  compare_trace(reports.traced, bill, kept, standing, edition)
  compare_statement(reports.statement, reports.client, bill, kept)
  compare_reductions(reports.statement, reports.traced, entries, kept, standing, edition)
}

fn real_draft(entries: [Entry], actions: [Action]) -> Draft {
  drafting.draft(entries, numbered(actions))
}

fn compare_with_model(entries: [Entry], actions: [Action]) {
  for edition in Edition.all { compare_under(edition, entries, actions) }
}

fn compare_under(edition: Edition, entries: [Entry], actions: [Action]) {
  draft = drafting.draft(entries, numbered(actions), edition)
  kept = followed(entries, all_bare(numbered(actions)), edition)
  expect draft.plan.agreed.map(each => bare(each.action)) == kept
  expect draft.plan.is_held() == actions.any(action => not kept.has(bare(action)))
  for at, entry in entries {
    placing = draft.charges[at].placing
    line = line_of(entry.id, kept)
    own = kept.filter_map(
      action => wording_for(if action is :combine(_) { line } else { [entry.id] }, action)
    )
    expect placing.line == line[0] and placing.wording == (own.first() else entry.description)
  }

  reports = Reports {
    conflicts: draft.plan.conflicts,
    client: client_version.of(draft.charges),
    shares: shares.of(draft.charges),
    traced: tracing.of(draft),
    statement: statement.of(draft),
  }

  compare_reports(reports, entries, numbered(actions), edition)
}

test "a random bill agrees with the model" (seed: u64) {
  var rng = random.new(seed)
  for _ in 0..20 {
    entries = random_entries(edit rng)
    compare_with_model(entries, random_actions(edit rng, entries))
  }
}

test "it never matters who wrote first" (seed: u64) {
  var rng = random.new(seed)
  for _ in 0..20 {
    entries = random_entries(edit rng)
    var actions = random_actions(edit rng, entries)
    client = client_version.of(real_draft(entries, actions).charges)
    rng.shuffle(edit actions)
    expect client_version.of(real_draft(entries, actions).charges) == client
  }
}

// ## What caps must never do
// These don't depend on the order of reductions, which the model only restates.

fn random_cap(edit rng: Rng) -> Cap {
  Cap { on: random_scope(edit rng), amount: Money.units(pick(edit rng, [700, 1_001, 25_000])) }
}

// The entries with hours to bill that a scope covers.
fn billed_in(scope: Scope, entries: [Entry], actions: [Action]) -> Set<EntryId> {
  Set.of(covered_by(scope, entries, followed(entries, all_bare(numbered(actions)))))
}

fn amounts(entries: [Entry], actions: [Action]) -> List<Money> {
  real_draft(entries, actions).charges.map(charge => charge.billed)
}

test "a cap that's set again changes no amount, however its entries are named" (seed: u64) {
  var rng = random.new(seed)
  for _ in 0..20 {
    entries = random_entries(edit rng)
    caps = List.filled_by(3, _ => random_cap(edit rng))
    actions = random_actions(edit rng, entries) + caps.map(cap => Action.cap(cap))
    covered = billed_in(caps[0].on, entries, actions)
    if covered.is_empty() { continue }
    for on in [Scope.bill, :task("Research"), :entries(samples.ids(covered.keys()))] {
      if billed_in(on, entries, actions) != covered { continue }
      again = Action.cap(Cap { ..caps[0], on })
      expect amounts(entries, actions + [again]) == amounts(entries, actions)
    }
  }
}

fn partly_overlap(one: Set<EntryId>, other: Set<EntryId>) -> Bool {
  shared = one.intersection(other).size
  0 < shared < min(one.size, other.size)
}

// README.md warns of the caps that this leaves out.
test "a cap that the bill already meets leaves its total alone, unless caps partly overlap" (
  seed: u64,
) {
  var rng = random.new(seed)
  for _ in 0..20 {
    entries = random_entries(edit rng)
    actions = random_actions(edit rng, entries) + [Action.cap(random_cap(edit rng))]
    on = random_scope(edit rng)
    covered = billed_in(on, entries, actions)
    charges = real_draft(entries, actions).charges
    amount = charges.filter(charge => covered.has(charge.entry.id)).sum(charge => charge.billed)
    with_cap = actions + [Action.cap(Cap { on, amount })]
    capped = with_cap.filter_map(action => {
      :cap(cap) = action else return none
      billed_in(cap.on, entries, actions)
    })

    if capped.any(one => capped.any(other => partly_overlap(one, other))) { continue }
    expect amounts(entries, with_cap).sum() == amounts(entries, actions).sum()
  }
}

// ## What discounts and write-downs must never do

fn reduction_of(kind: Kind, on: Scope, size: Int) -> Action {
  match kind {
    :discount => :discount(Discount { on, percent: Percentage.units(size) })
    :write_down => :write_down(WriteDown { on, amount: Money.units(size) })
    :cap => :cap(Cap { on, amount: Money.units(size) })
  }
}

// Ways to name just the entries that the scope covers.
fn namings(scope: Scope, entries: [Entry], actions: [Action]) -> List<Scope> {
  covered = billed_in(scope, entries, actions)
  if covered.is_empty() { return [] }
  [Scope.bill, :task("Research"), :task("Drafting"), :entries(samples.ids(covered.keys()))].filter(
    on => billed_in(on, entries, actions) == covered
  )
}

test "the same entries are never discounted twice, or written down twice" (seed: u64) {
  var rng = random.new(seed)
  for _ in 0..10 {
    entries = random_entries(edit rng)
    var actions = random_actions(edit rng, entries)
    kind = pick(edit rng, [Kind.discount, :write_down])
    for on in namings(random_scope(edit rng), entries, actions) {
      actions.push(reduction_of(kind, on, pick(edit rng, [1_000, 1_000, 2_500])))
    }

    taken = tracing.of(real_draft(entries, actions)).reductions.filter_map(step => {
      own = try terms(step.action)
      covered = billed_in(own.on, entries, actions).keys()
      if own.kind is :cap or covered.is_empty() { none } else { (own.kind, covered) }
    })

    expect taken == Set.of(taken).keys()
    compare_with_model(entries, actions)
  }
}

// Each is given for an amount that its entries can still bear, so there's room for them all.
test "write-downs that fit are taken in full, unless they partly overlap" (seed: u64) {
  var rng = random.new(seed)
  for _ in 0..20 {
    entries = random_entries(edit rng)
    wide = Scope.entries(samples.ids(ids[rng.below(2)..]))
    scopes = [random_scope(edit rng), random_scope(edit rng), wide]
    covered = scopes.map(on => billed_in(on, entries, []))
    if covered.any(one => covered.any(other => partly_overlap(one, other))) { continue }
    var left = entries.map(entry => cents_for(entry.hours.units, entry)), actions = List<Action>()
    for on in scopes {
      var cents = 0
      for at, entry in entries {
        part = if covers(on, entry, []) { left[at] * rng.below(5) / 4 } else { 0 }
        left[at] -= part
        cents += part
      }

      actions.push(reduction_of(:write_down, on, cents))
    }

    for step in tracing.of(real_draft(entries, actions)).reductions {
      expect step.amount.units == terms(step.action)?.size
    }
  }
}

// ## Descriptions

test "however a reduction is named and repeated, its description agrees with the model" (
  seed: u64,
) {
  var rng = random.new(seed)
  for _ in 0..10 {
    entries = random_entries(edit rng)
    var actions = random_actions(edit rng, entries)
    kind = pick(edit rng, Kind.all)
    for on in namings(random_scope(edit rng), entries, actions) {
      for _ in 0..2 {
        description: Wording? = if rng.below(2) == 0 { "Reason {actions.size}" } else { none }
        actions.push(described_as(reduction_of(kind, on, 1_000), description))
      }
    }

    rng.shuffle(edit actions)
    compare_with_model(entries, actions)
  }
}

// ## What moves must never do

test "however entries are moved, no reduction is left agreed on a task without any" (seed: u64) {
  var rng = random.new(seed)
  for _ in 0..10 {
    entries = random_entries(edit rng)
    (from, task) = (random_task(edit rng), pick(edit rng, [Text("Drafting"), Text("Filing")]))
    moved = entries.filter(entry => entry.task == from and rng.below(8) > 0)
    actions = random_actions(edit rng, entries)
      + moved.map(entry => Action.move(Move { entry: entry.id, task }))
    draft = real_draft(entries, actions)
    tasks = tracing.of(draft).entries.map(entry => entry.task)
    for agreed in draft.plan.agreed {
      if terms(agreed.action)?.on is some(:task(reduced)) { expect tasks.has(reduced) }
    }

    compare_with_model(entries, actions)
  }
}
