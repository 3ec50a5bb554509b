// Who may do what. Handlers look inside a bill's rows only through a Viewer, and don't test the
// caller themselves.
import error
import server/http
import server/private_rows { Private, Reader }
import server/saved_state { Tx }
import ./editions { Edition }
import ./entries { Entry, have_own_ids }
import ./instructions { Action, all_fit, Flaw, have_own_numbers, Instruction }
import ./revisions
import ./state { Approval, Bill, Ending, Given, Seat, Signature, State }

// Someone on a bill's team, at work on that bill.
pub check Viewer { reader: Reader, seat: Seat }

// To anyone who isn't on its team, a bill doesn't exist.
pub fn viewer_for(state: State, caller: http.SignedIn<Text>, bill_id: Str) -> Viewer {
  claim succeeds == (state.seats.row((bill_id, caller.id)) is not none)
  claim if succeeds { result.reader.owner == bill_id }

  seat = error.found(state.seats.get((bill_id, caller.id)))
  Viewer { reader: private_rows.read_as(bill_id), seat }
}

// The same, for whoever a change is made for.
pub fn writer_for(state: State, tx: Tx, bill_id: Str) -> Viewer {
  claim succeeds == (state.seats.row((bill_id, tx.user_id)) is not none)
  claim if succeeds { result.reader.owner == bill_id }

  seat = error.found(state.seats.get((bill_id, tx.user_id)))
  Viewer { reader: private_rows.read_as(bill_id), seat }
}

// For a change to what the bill says, which is refused once it's approved.
pub fn reviser_for(state: State, tx: Tx, bill_id: Str) -> Viewer {
  viewer = writer_for(state, tx, bill_id)
  if state.approvals.has(bill_id) {
    fail error.conflict("the bill has been approved, and is final", code: "approved")
  }

  viewer
}

type Admission = admitted | refused(error.Error)

fn admission(admit: fn() -> Viewer fails error.Error) -> Admission {
  _ = admit() catch refusal { return :refused(refusal) }
  :admitted
}

// An outsider gets the same refusal from any two states, so it can't tell them whether the bill
// exists or is approved. Only the prover uses this.
pub fn outsiders_learn_nothing(
  one: State,
  other: State,
  caller: http.SignedIn<Text>,
  tx: Tx,
  bill_id: Str,
) -> ProofOnly<Bool> fails nothing {
  claim result

  is_outsider = tx.user_id == caller.id
    and one.role(bill_id, caller.id) is none
    and other.role(bill_id, caller.id) is none
  if not is_outsider { return proof_only(true) }
  (first, second) = (admissions(one, caller, tx, bill_id), admissions(other, caller, tx, bill_id))
  proof_only(identical(first, second))
}

fn admissions(
  state: State,
  caller: http.SignedIn<Text>,
  tx: Tx,
  bill_id: Str,
) -> (Admission, Admission, Admission) {
  (
    admission(() => viewer_for(state, caller, bill_id)),
    admission(() => writer_for(state, tx, bill_id)),
    admission(() => reviser_for(state, tx, bill_id)),
  )
}

pub fn Viewer.bill_id(self) -> Str { @reader.owner }

pub fn Viewer.require_responsible_partner(self) {
  if @seat.role is not :responsible_partner {
    fail error.forbidden("only the responsible partner may do that", code: "not_responsible")
  }
}

pub fn require_author(tx: Tx, given: Given) {
  if given.author.member_id != tx.user_id {
    fail error.forbidden("only its author may withdraw an instruction", code: "not_author")
  }
}

pub fn Viewer.require_right_to_give(self, state: State, action: Action) {
  if @seat.role is not :responsible_partner and state.has_overruled(@reader, action) {
    fail error.conflict("the responsible partner has overruled that instruction", code: "overruled")
  }
}

pub fn Viewer.sign(self, tx: Tx) -> Signature {
  Signature { member_id: tx.user_id, name: @seat.name, at: tx.now }
}

fn Viewer.open<T: Copy>(self, row: Private<T>) -> T {
  row.read(@reader) else panic("a row is owned by the bill in its key")
}

pub fn Viewer.bill(self, state: State) -> Bill {
  @open(state.bills.get(@bill_id()) else panic("a seat's bill exists"))
}

pub fn Viewer.approval(self, state: State) -> Approval? {
  state.approvals.get(@bill_id()).map(row => @open(row))
}

pub fn Viewer.edition(self, state: State) -> Edition {
  @approval(state)?.edition else editions.latest
}

pub fn Viewer.revision(self, state: State) -> Int {
  revisions.of(state.change_count(@bill_id()), @bill(state).opened_under, @edition(state))
}

pub fn Viewer.team(self, state: State) -> List<Seat> {
  state.seats.all().under(@bill_id()).values().sorted_by(seat => seat.name[..])
}

// The earliest come first, and those of one day are in the order of their ids.
pub fn Viewer.entries(self, state: State) -> List<Entry> {
  claim state.has_entries(@reader.owner, result)
  claim if state.files_entries_by_id() { have_own_ids(result) }

  keys = state.entries.all().under(@bill_id()).keys()
  var entries = keys.map(key => @open(state.entries.get(key) else panic("the key was just listed")))
  prove every at, key in keys {
    key.0 == @reader.owner and state.entry(@reader.owner, key.1) == entries[at]
  }

  entries.sort_by(entry => entry.date)
  entries
}

pub data Record { number: Int, given: Given, ending: Ending? }

// Every instruction that was ever given, in order.
pub fn Viewer.history(self, state: State) -> List<Record> {
  claim result.all_distinct(record => record.number)
  claim every record in result {
    state.given(@reader.owner, record.number) == record.given
      and (record.ending is none) == (state.endings.row((@reader.owner, record.number)) is none)
  }

  claim every number: Int {
    if state.given(@reader.owner, number) is not none {
      any record in result { record.number == number }
    }
  }

  keys = state.instructions.all().under(@bill_id()).keys()
  prove every key in keys { key.0 == @bill_id() }
  keys.map(key => Record {
    number: key.1,
    given: @open(state.instructions.get(key) else panic("the key was just listed")),
    ending: state.endings.get(key).map(ending => @open(ending)),
  })
}

// The instructions that haven't been withdrawn or overruled.
pub fn Viewer.instructions(self, state: State) -> List<Instruction> {
  claim have_own_numbers(result) and state.has_standing(@reader.owner, result)

  @history(state).filter_map(record => {
    if record.ending is not none { return none }
    Instruction { number: record.number, action: record.given.action }
  })
}

pub proof fn what_is_stored_fits(state: State, viewer: Viewer) {
  require state.is_valid()
  claim if viewer.entries(state) returns entries {
    if viewer.instructions(state) returns standing { all_fit(standing, entries) }
  }
}

pub fn Viewer.flaw_in(self, state: State, action: Action) -> Flaw? {
  claim if state.files_entries_by_id() and result is none {
    state.has_what_is_named(@reader.owner, action)
  }

  action.flaw(@entries(state), @instructions(state))
}

pub fn Viewer.instruction(self, state: State, number: Int) -> Given {
  @open(error.found(state.instructions.get((@bill_id(), number))))
}

// The numbers of the instructions that end when the responsible partner overrules `target`. Equal
// ones end with it, or the next would just take its place. But the partner's own end only with one
// of their own.
pub fn Viewer.overruled_with(self, state: State, tx: Tx, target: Given) -> List<Int> {
  claim every number: Int {
    result.has(number)
      == (state.given(@reader.owner, number) is some(given)
        and state.endings.row((@reader.owner, number)) is none
        and given.action.intent() == target.action.intent()
        and (if given.author.member_id == tx.user_id { target.author.member_id == tx.user_id }))
  }

  (intent, is_own) = (target.action.intent(), target.author.member_id == tx.user_id)
  @history(state).filter_map(record => {
    if record.ending is not none or record.given.action.intent() != intent { return none }
    if is_own or record.given.author.member_id != tx.user_id { record.number } else { none }
  })
}
