// Lemmas for the claims in conflicts.stet.
part of conflicts

spec fn shared_target(one: Scope, other: Scope) -> Target {
  claim if overlap(one, other) { names(one, result) and names(other, result) }

  match (one, other) {
    (:entries(a), :entries(b)) => {
      id = a.sorted.first_where(id => b.sorted.has(id)) else return :bill
      :entry(id)
    }
    (:task(task), _) => :task(task)
    else => :bill
  }
}

spec fn shared_question(one: Action, other: Action) -> (Reason, Target) {
  claim if disagree(one, other) { settles(one, result) and settles(other, result) }

  match (one, other) {
    (:reword(a), _) => (:wordings_differ, :entry(a.entry))
    (:move(a), _) => (:moves_differ, :entry(a.entry))
    (:remove_hours(a), _) => (:hours_differ, :entry(a.entry))
    (:set_rate(a), _) => (:rates_differ, :lawyer(a.lawyer))
    (:discount(a), :discount(b)) => (:discounts_differ, shared_target(a.on, b.on))
    (:write_down(a), :write_down(b)) => (:write_downs_differ, shared_target(a.on, b.on))
    else => (:line_spans_tasks, :bill)
  }
}

proof fn both_settle(
  intentions: [Instruction],
  one: Instruction,
  other: Instruction,
  question: (Reason, Target),
) {
  require intentions.has(one), intentions.has(other), one.action.intent() != other.action.intent()
  require settles(one.action, question), settles(other.action, question)
  claim settlers(intentions, question).has(one.number)
    and settlers(intentions, question).has(other.number)
  claim settlers(intentions, question).size > 1
}

proof fn two_answers_disagree(one: Action, other: Action, question: (Reason, Target)) {
  claim if one.intent() != other.intent() and settles(one, question) and settles(other, question) {
    disagree(one, other)
  }
}

proof fn settlers_are_disputed(intentions: [Instruction], question: (Reason, Target)) {
  require intentions.all_distinct(each => each.action.intent()),
    settlers(intentions, question).size > 1
  claim every number in settlers(intentions, question) { is_disputed(number, intentions) }

  sides = intentions.filter(each => settles(each.action, question))
  prove every side in sides { is_disputed(side.number, intentions) } by {
    two_answers_disagree(side.action, sides[0].action, question)
  }
}

proof fn each_move_is_listed(id: Str, intentions: [Instruction]) {
  claim moves_of(id, intentions).size
    == intentions.filter(each => each.action is :move(move) and move.entry == id).size
}

proof fn one_move_at_most(entry: Entry, task: Text, intentions: [Instruction]) {
  require intentions.all_distinct(each => each.action.intent()), is_sent_to(entry, task, intentions)
  claim if moves_of(entry.id, intentions) is [(_, to)] { to == task } else { entry.task == task }

  moving = intentions.filter(each => each.action is :move(move) and move.entry == entry.id)
  prove moving.all_distinct(each => each.action)

  prove if moving.size > 1 { moving[0].action == moving[1].action }
  each_move_is_listed(entry.id, intentions)
}
