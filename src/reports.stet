// The routes that show what a bill comes to.
import format { Flat }
import json { Json }
import server/http { Request, Response, SignedIn }
import server/verbs { Verbs }
import ./access { Viewer }
import ./client_version { ClientVersion }
import ./drafting { Draft }
import ./shares { Shares }
import ./state { Bill, database, State }
import ./statement
import ./tracing { Trace }

pub fn add_routes(edit router: http.Router<Text>) {
  // The client's version of the largest bill takes nearly all of the usual 256 MiB.
  router.with(http.Options { memory: 512 << 20 }, group => {
    group.read("GET /bills/:id/client", show_client_version)
    group.read("GET /bills/:id/shares", show_shares)
    group.read("GET /bills/:id/trace", show_trace)
    group.read("GET /bills/:id/statement", show_statement)
  })
}

// A bill is `held` while any of its instructions is. Its amounts leave those out.
type Status = draft | held | approved

// Says which bill a report is about.
data Report<T> { client: Text, matter: Text, revision: Int, status: Status, body: Flat<T> }
Report<T: Json> is Json

fn report<T: Owned>(state: State, viewer: Viewer, make: fn(Draft) -> T) -> Report<T> {
  Bill { client, matter, .. } = viewer.bill(state)
  draft = drafting.draft(viewer.entries(state), viewer.instructions(state), viewer.edition(state))
  status: Status = if viewer.approval(state) is not none {
    :approved
  } else if draft.plan.is_held() {
    :held
  } else {
    :draft
  }

  Report { client, matter, revision: viewer.revision(state), status, body: Flat(make(draft)) }
}

fn show_client_version(caller: SignedIn<Text>, request: Request, id: Str) -> Report<ClientVersion> {
  database.read(request, state => {
    report(state, access.viewer_for(state, caller, id), draft => client_version.of(draft.charges))
  })
}

fn show_shares(caller: SignedIn<Text>, request: Request, id: Str) -> Report<Shares> {
  database.read(request, state => {
    report(state, access.viewer_for(state, caller, id), draft => shares.of(draft.charges))
  })
}

// Call this inside the read, which shares its core. With texts that are full of escapes, a trace or
// a statement can have 200 MB of JSON, and writing that afterwards would go over the CPU limit.
fn encoded<T: Json>(made: Report<T>) -> Response { http.json(200, json.encode(made)) }

fn show_trace(caller: SignedIn<Text>, request: Request, id: Str) -> Response {
  database.read(request, state => {
    encoded(report(state, access.viewer_for(state, caller, id), tracing.of))
  })
}

fn show_statement(caller: SignedIn<Text>, request: Request, id: Str) -> Response {
  database.read(request, state => {
    encoded(report(state, access.viewer_for(state, caller, id), statement.of))
  })
}
