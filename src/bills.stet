// The routes that open bills.
import json { Json }
import server/http { Created, Request, Response, SignedIn }
import server/private_rows { Private }
import server/verbs { Verbs }
import ./access
import ./names { Name }
import ./state { Bill, database }

pub fn add_routes(edit router: http.Router<Text>) { router.write("POST /bills", open) }

data NewBill is Json { client: Name, matter: Name, responsible_partner: Name }
data Heading is Json { id: Text, client: Text, matter: Text, responsible_partner: Text }

fn heading(id: Str, bill: Bill) -> Heading {
  Heading {
    id,
    client: bill.client,
    matter: bill.matter,
    responsible_partner: bill.responsible_partner.name,
  }
}

fn open(caller: SignedIn<Text>, request: Request, new: NewBill) -> Response {
  database.write(request, caller, (state, tx) => {
    responsible_partner = access.person_named(tx, new.responsible_partner)
    bill = Bill { client: new.client, matter: new.matter, responsible_partner }
    id = tx.new_id()
    state.bills.insert(id, Private(id, bill))
    Created(heading(id, bill)).respond()
  })
}
