// The route by which the responsible partner makes a bill final.
import error
import json { Json }
import server/http { Request, Response, SignedIn }
import server/private_rows { Private }
import server/verbs { Verbs }
import ./access
import ./editions
import ./merging
import ./state { Approval, database, Signature }

pub fn add_routes(edit router: http.Router<Text>) {
  router.write("POST /bills/:id/approve", approve)
}

// The revision that the partner read, so that they can't approve a change that they haven't seen.
data Reviewed is Json { revision: Int }

fn approve(caller: SignedIn<Text>, request: Request, id: Str, reviewed: Reviewed) -> Response {
  database.write(request, caller, (state, tx) => {
    viewer = access.reviser_for(state, tx, id)
    viewer.require_responsible_partner()
    if reviewed.revision != viewer.revision(state) {
      fail error.conflict("the bill has changed since that revision", code: "stale_revision")
    }

    if merging.merge(viewer.entries(state), viewer.instructions(state), editions.latest).is_held() {
      fail error.conflict("contradictory instructions have to be settled first", code: "held")
    }

    Signature { member_id, name, at } = viewer.sign(tx)
    approval = Approval { member_id, name, at, edition: editions.latest }
    state.approvals.insert(id, Private(id, approval))
    http.empty(204)
  })
}
