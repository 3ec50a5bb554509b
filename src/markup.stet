// The routes that give instructions, and show what became of them.
import error
import json { Json }
import server/http { Created, Request, Response, SignedIn }
import server/private_rows { Private }
import server/verbs { Verbs }
import ./access { Viewer }
import ./conflicts { Conflict }
import ./instructions { Action, max_instructions }
import ./merging
import ./state { database, Given, State }

pub fn add_routes(edit router: http.Router<Text>) {
  router.read("GET /bills/:id/instructions", list)
  router.write("POST /bills/:id/instructions", give)
}

type Status = applied | held

// `same_as` is the earlier instruction that this one repeats, and is merged with.
data Outcome is Json {
  number: Int,
  by: Text,
  at: Moment,
  action: Action,
  status: Status,
  same_as: Int?,
}

data Markup is Json { instructions: List<Outcome>, conflicts: List<Conflict> }

fn markup(state: State, viewer: Viewer) -> Markup {
  plan = merging.merge(viewer.instructions(state))
  var fates = Map<Action, (Int, Status)>()
  for each in plan.agreed { fates[each.action] = (each.number, :applied) }
  for each in plan.held { fates[each.action] = (each.number, :held) }

  outcomes = viewer.history(state).map(((number, given)) => {
    (first, status) = fates.get(given.action) else panic("each action is agreed or held")
    Outcome {
      number,
      by: given.author.name,
      at: given.author.at,
      action: given.action,
      status,
      same_as: if first == number { none } else { first },
    }
  })

  Markup { instructions: outcomes, conflicts: plan.conflicts }
}

fn list(caller: SignedIn<Text>, request: Request, id: Str) -> Markup {
  database.read(request, state => markup(state, access.viewer_for(state, caller, id)))
}

fn give(caller: SignedIn<Text>, request: Request, id: Str, action: Action) -> Response {
  database.write(request, caller, (state, tx) => {
    viewer = access.writer_for(state, tx, id)
    if action.flaw(viewer.entries(state)) is some(flaw) { fail refusal(flaw) }
    number = state.instructions.count_under(id) + 1
    if number > max_instructions {
      fail error.conflict("a bill has at most {max_instructions} instructions", code: "bill_full")
    }

    state.instructions.insert((id, number), Private(id, Given { author: viewer.sign(tx), action }))
    Created(markup(state, viewer).instructions[number - 1]).respond()
  })
}

fn refusal(flaw: instructions.Flaw) -> error.Error {
  match flaw {
    :unknown_entry => error.new(422, "the bill has no such entry", code: "unknown_entry")
    :unknown_task => error.new(422, "the bill has no such task", code: "unknown_task")
  }
}
