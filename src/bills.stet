// The routes that open, list and show bills, and choose who works on them.
import error
import json { Json }
import server/http { Created, Request, Response, SignedIn }
import server/members { Member }
import server/private_rows { Private }
import server/saved_state { Tx }
import server/verbs { Verbs }
import ./access { Viewer }
import ./editions
import ./names { check_new_name, Name }
import ./state { Bill, database, max_team_size, Role, Seat, State }

pub fn add_routes(edit router: http.Router<Text>) {
  router.write("POST /bills", open)
  router.read("GET /bills", list)
  router.read("GET /bills/:id", show)
  router.write("PUT /bills/:id/team/:name", add_reviewer)
  router.write("DELETE /bills/:id/team/:name", remove_reviewer)
}

data Colleague { name: Text, role: Role }

data Overview is Json {
  id: Text,
  client: Text,
  matter: Text,
  team: List<Colleague>,
  approved_at: Moment?,
}

fn overview(state: State, viewer: Viewer) -> Overview {
  Bill { client, matter, .. } = viewer.bill(state)
  team = viewer.team(state).map(seat => Colleague { name: seat.name, role: seat.role })
  Overview { id: viewer.bill_id(), client, matter, team, approved_at: viewer.approval(state)?.at }
}

fn unknown_person() -> error.Error {
  error.new(422, "nobody has an account with that name", code: "unknown_person")
}

fn member_named(tx: Tx, name: Str) -> Member { tx.members.by_name(name) else fail unknown_person() }

data NewBill is Json { client: Name, matter: Name, responsible_partner: Name }

fn open(caller: SignedIn<Text>, request: Request, new: NewBill) -> Response {
  database.write(request, caller, (state, tx) => {
    check_new_name("client", new.client)
    check_new_name("matter", new.matter)
    partner = member_named(tx, new.responsible_partner)
    opener = tx.members.get(tx.user_id) else panic("the caller has an account")
    id = tx.new_id()
    bill = Bill { client: new.client, matter: new.matter, opened_under: editions.latest }
    state.bills.insert(id, Private(id, bill))

    // The partner's seat comes second, since they may be opening the bill themselves.
    state.seats.put((id, opener.id), Seat { name: opener.name, role: :reviewer })
    state.seats.put((id, partner.id), Seat { name: partner.name, role: :responsible_partner })
    Created(overview(state, access.writer_for(state, tx, id))).respond()
  })
}

type PageSize = Int where 1 <= it <= 200
data Wanted is http.Query { from: Text = "", limit: PageSize = 50 }

data Heading { id: Text, client: Text, matter: Text }
data Headings { bills: List<Heading>, next: Text? }
Headings is Json { writes_null = true }

fn list(caller: SignedIn<Text>, request: Request, wanted: Wanted) -> Headings {
  database.read(request, state => {
    seats = state.seats.all_with_key(it => it.member, caller.id)
    page = seats.page(wanted.from, wanted.limit, ((id, _), _) => {
      Bill { client, matter, .. } = access.viewer_for(state, caller, id).bill(state)
      Heading { id, client, matter }
    })

    Headings { bills: page.items, next: page.next }
  })
}

fn show(caller: SignedIn<Text>, request: Request, id: Str) -> Overview {
  database.read(request, state => overview(state, access.viewer_for(state, caller, id)))
}

fn add_reviewer(caller: SignedIn<Text>, request: Request, id: Str, name: Str) -> Response {
  database.write(request, caller, (state, tx) => {
    access.writer_for(state, tx, id).require_responsible_partner()
    member = member_named(tx, name)
    if state.role(id, member.id) is none {
      if state.seats.count_under(id) >= max_team_size {
        fail error.conflict("a team has at most {max_team_size} people", code: "team_full")
      }

      state.seats.insert((id, member.id), Seat { name: member.name, role: :reviewer })
    }

    http.empty(204)
  })
}

fn remove_reviewer(caller: SignedIn<Text>, request: Request, id: Str, name: Str) -> Response {
  database.write(request, caller, (state, tx) => {
    access.writer_for(state, tx, id).require_responsible_partner()

    // An older account may be named by an address, which `by_name` skips, and can still open a
    // bill.
    member = tx.members.any_by_name(name) else fail unknown_person()
    if error.found(state.role(id, member.id)) is :responsible_partner {
      fail error.conflict("the responsible partner can't leave the bill", code: "partner_stays")
    }

    state.seats.remove((id, member.id))
    tx.withhold_stored_responses(member.id)  // Else a repeated request would show them the bill.
    http.empty(204)
  })
}
