// The routes that show what a bill comes to.
import format { Flat }
import json { Json }
import server/http { Request, Response, SignedIn }
import server/verbs { Verbs }
import ./access { Viewer }
import ./drafting { Draft }
import ./itemizing
import ./state { Bill, database, State }
import ./statements { Credit, Invoice }
import ./tracing { Trace }

pub fn add_routes(edit router: http.Router<Text>) {
  // The client's version of the largest bill takes nearly all of the usual 256 MiB.
  router.with(http.Options { memory: 512 << 20 }, group => {
    group.read("GET /bills/:id/client", client_version)
    group.read("GET /bills/:id/shares", shares)
    group.read("GET /bills/:id/trace", show_trace)
    group.read("GET /bills/:id/statement", statement)
  })
}

// A bill is `held` while any of its instructions is. Its amounts leave those out.
type Status = draft | held | approved

// Says which bill a report is about.
data Report<T> { client: Text, matter: Text, revision: Int, status: Status, body: Flat<T> }
Report<T: Json> is Json

fn report<T: Owned>(state: State, viewer: Viewer, make: fn(Draft) -> T) -> Report<T> {
  Bill { client, matter, .. } = viewer.bill(state)
  draft = drafting.draft(viewer.entries(state), viewer.instructions(state), viewer.edition(state))
  status: Status = if viewer.approval(state) is not none {
    :approved
  } else if draft.plan.is_held() {
    :held
  } else {
    :draft
  }

  Report { client, matter, revision: viewer.revision(state), status, body: Flat(make(draft)) }
}

fn client_version(caller: SignedIn<Text>, request: Request, id: Str) -> Report<Invoice> {
  database.read(request, state => {
    report(state, access.viewer_for(state, caller, id), draft => statements.invoice(draft.charges))
  })
}

fn shares(caller: SignedIn<Text>, request: Request, id: Str) -> Report<Credit> {
  database.read(request, state => {
    report(state, access.viewer_for(state, caller, id), draft => statements.credit(draft.charges))
  })
}

// Call this inside the read, which shares its core. With texts that are full of escapes, a trace or
// a statement can have 200 MB of JSON, and writing that afterwards would go over the CPU limit.
fn encoded<T: Json>(made: Report<T>) -> Response { http.json(200, json.encode(made)) }

fn show_trace(caller: SignedIn<Text>, request: Request, id: Str) -> Response {
  database.read(request, state => {
    encoded(report(state, access.viewer_for(state, caller, id), tracing.of))
  })
}

fn statement(caller: SignedIn<Text>, request: Request, id: Str) -> Response {
  database.read(request, state => {
    encoded(report(state, access.viewer_for(state, caller, id), itemizing.statement))
  })
}
