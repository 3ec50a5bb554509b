// The routes that show what a bill comes to.
import format { Flat }
import json { Json }
import server/http { Request, SignedIn }
import server/verbs { Verbs }
import ./access { Viewer }
import ./merging
import ./pricing { Charge }
import ./state { Bill, database, State }
import ./statements { Credit, Invoice }

pub fn add_routes(edit router: http.Router<Text>) {
  router.read("GET /bills/:id/client", client_version)
  router.read("GET /bills/:id/shares", shares)
}

// Says which bill a report is about.
data Report<T> { client: Text, matter: Text, body: Flat<T> }
Report<T: Json> is Json

fn report<T: Owned>(state: State, viewer: Viewer, make: fn([Charge]) -> T) -> Report<T> {
  Bill { client, matter } = viewer.bill(state)
  charges = merging.draft(viewer.entries(state), viewer.instructions(state)).charges
  Report { client, matter, body: Flat(make(charges)) }
}

fn client_version(caller: SignedIn<Text>, request: Request, id: Str) -> Report<Invoice> {
  database.read(request, state => {
    report(state, access.viewer_for(state, caller, id), statements.invoice)
  })
}

fn shares(caller: SignedIn<Text>, request: Request, id: Str) -> Report<Credit> {
  database.read(request, state => {
    report(state, access.viewer_for(state, caller, id), statements.credit)
  })
}
