// The routes that give, withdraw and overrule instructions, and show what became of them.
import error
import json { Json }
import server/http { Created, Request, Response, SignedIn }
import server/private_rows { Private }
import server/verbs { Verbs }
import ./access { Record, Viewer }
import ./conflicts { Conflict }
import ./instructions { Action, max_instructions }
import ./merging
import ./names { check_new_name, check_new_wording }
import ./state { database, Ending, Given, State }

pub fn add_routes(edit router: http.Router<Text>) {
  router.read("GET /bills/:id/instructions", list)
  router.write("POST /bills/:id/instructions", give)
  router.write("POST /bills/:id/instructions/:number/withdraw", withdraw)
  router.write("POST /bills/:id/instructions/:number/overrule", overrule)
}

type Status = applied | held | withdrawn | overruled

// `same_as` is the earlier instruction that this one repeats, and is merged with.
data Outcome is Json {
  number: Int,
  by: Text,
  at: Moment,
  action: Action,
  status: Status,
  same_as: Int? = none,
  ended_by: Text? = none,
  ended_at: Moment? = none,
}

// `fates` has the first number and the status of each intent that still counts.
fn outcome(record: Record, fates: Map<Action, (Int, Status)>) -> Outcome {
  Record { number, given: Given { author, action }, ending } = record
  applied = Outcome { number, by: author.name, at: author.at, action, status: :applied }
  match ending {
    some(:withdrawn(by)) => Outcome {
      ..applied,
      status: :withdrawn,
      ended_by: by.name,
      ended_at: by.at,
    }
    some(:overruled(by)) => Outcome {
      ..applied,
      status: :overruled,
      ended_by: by.name,
      ended_at: by.at,
    }
    none => {
      (first, status) = fates.get(action.intent()) else panic("each intent is agreed or held")
      Outcome { ..applied, status, same_as: if first == number { none } else { first } }
    }
  }
}

data Markup is Json { revision: Int, instructions: List<Outcome>, conflicts: List<Conflict> }

fn markup(state: State, viewer: Viewer) -> Markup {
  plan = merging.merge(viewer.entries(state), viewer.instructions(state), viewer.edition(state))
  var fates = Map<Action, (Int, Status)>()
  for each in plan.agreed { fates[each.action.intent()] = (each.number, :applied) }
  for each in plan.held { fates[each.action.intent()] = (each.number, :held) }

  outcomes = viewer.history(state).map(record => outcome(record, fates))
  Markup { revision: viewer.revision(state), instructions: outcomes, conflicts: plan.conflicts }
}

// The JSON is written inside the read, since the longest list would go over the CPU limit after it.
fn list(caller: SignedIn<Text>, request: Request, id: Str) -> Response {
  database.read(request, state => {
    http.json(200, json.encode(markup(state, access.viewer_for(state, caller, id))))
  })
}

fn give(caller: SignedIn<Text>, request: Request, id: Str, action: Action) -> Response {
  if action.description() is some(wording) { check_new_wording("description", wording) }

  database.write(request, caller, (state, tx) => {
    viewer = access.reviser_for(state, tx, id)
    if action is :move(move) { check_new_name("task", move.task) }
    if viewer.flaw_in(state, action) is some(flaw) { fail refusal(flaw) }
    viewer.require_right_to_give(state, action)

    number = state.instructions.count_under(id) + 1
    if number > max_instructions {
      fail error.conflict("a bill has at most {max_instructions} instructions", code: "bill_full")
    }

    state.instructions.insert((id, number), Private(id, Given { author: viewer.sign(tx), action }))
    Created(markup(state, viewer).instructions[number - 1]).respond()
  })
}

fn refusal(flaw: instructions.Flaw) -> error.Error {
  match flaw {
    :unknown_entry => error.new(422, "the bill has no such entry", code: "unknown_entry")
    :unknown_task => error.new(422, "the bill has no such task", code: "unknown_task")
    :unknown_lawyer => error.new(422, "the bill has no such lawyer", code: "unknown_lawyer")
    :too_many_hours => error.new(422, "the entry has fewer hours than that", code: "too_many_hours")
  }
}

fn require_standing(state: State, id: Str, number: Int) {
  if state.endings.has((id, number)) {
    fail error.conflict("it was already withdrawn or overruled", code: "already_ended")
  }
}

// If someone else gave the same instruction, theirs still stands.
fn withdraw(caller: SignedIn<Text>, request: Request, id: Str, number: Int) -> Response {
  database.write(request, caller, (state, tx) => {
    viewer = access.reviser_for(state, tx, id)
    access.require_author(tx, viewer.instruction(state, number))
    require_standing(state, id, number)
    state.endings.insert((id, number), Private(id, Ending.withdrawn(viewer.sign(tx))))
    http.empty(204)
  })
}

fn overrule(caller: SignedIn<Text>, request: Request, id: Str, number: Int) -> Response {
  database.write(request, caller, (state, tx) => {
    viewer = access.reviser_for(state, tx, id)
    viewer.require_responsible_partner()
    target = viewer.instruction(state, number)
    require_standing(state, id, number)
    for ended in viewer.overruled_with(state, tx, target) {
      state.endings.insert((id, ended), Private(id, Ending.overruled(viewer.sign(tx))))
    }

    http.empty(204)
  })
}
