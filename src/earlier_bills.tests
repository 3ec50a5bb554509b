// Bills as earlier builds stored them, which no route can make any more.
import json
import server/members
import server/private_rows { Private }
import server/rules
import server/saved_state
import server/store
import ./access { Viewer }
import ./entries { Entry }
import ./instructions { Action }
import ./samples
import ./state { Approval, Bill, Given, Seat, Signature, State }

// The bill "b", for which Ann is responsible.
pub fn draft(entries: [Entry], actions: [Str]) -> State {
  var state = State {}
  author = Signature { member_id: "ann", name: "ann", at: Moment.epoch() }
  state.bills.put("b", Private("b", Bill { client: "Acme", matter: "Acme v. Bolt" }))
  state.seats.put(("b", "ann"), Seat { name: "ann", role: :responsible_partner })
  for entry in entries { state.entries.put(("b", entry.id), Private("b", entry)) }
  for at, action in actions {
    given = Given { author, action: json.decode<Action>(action) }
    state.instructions.put(("b", at + 1), Private("b", given))
  }

  state
}

pub fn partner(state: State) -> Viewer {
  access.writer_for(state, saved_state.fake_tx("ann", Moment.epoch()), "b")
}

// A bill that was approved when only caps went by the entries that they cover.
fn approved(actions: [Str], entries: List<Entry> = samples.week()) -> State {
  var state = draft(entries, actions)
  approval = Approval {
    member_id: "ann",
    name: "ann",
    at: Moment.epoch(),
    edition: :caps_by_coverage,
  }

  state.approvals.put("b", Private("b", approval))
  state
}

pub fn written_down_twice(entries: List<Entry> = samples.week()) -> State {
  approved(
    [
      `{"type":"write_down","on":{"task":"Research"},"amount":500}`,
      `{"type":"write_down","on":{"entries":["a","b"]},"amount":500}`,
      `{"type":"reword","entry":"a","description":"x\u007fy"}`,
    ],
    entries,
  )
}

pub fn discounted_differently() -> State {
  approved([
    `{"type":"discount","on":{"task":"Research"},"percent":10}`,
    `{"type":"discount","on":{"entries":["a","b"]},"percent":20}`,
  ])
}

pub fn capped_on_an_empty_task() -> State {
  approved([
    `{"type":"cap","on":{"task":"Research"},"amount":1500}`,
    `{"type":"move","entry":"a","task":"Legal research"}`,
    `{"type":"move","entry":"b","task":"Legal research"}`,
  ])
}

pub fn written_down_list_first() -> State {
  approved([
    `{"type":"write_down","on":{"entries":["a","b","c"]},"amount":1400}`,
    `{"type":"write_down","on":{"task":"Research"},"amount":2000}`,
  ])
}

// ## On the disk

// The tables of the last build before `statement_by_coverage`. They have none of today's rules.
data OldBill { client: Text, matter: Text }

type OldState {
  bills: store.Table<Text, Private<OldBill>> = store.Table(),
  seats: store.Table<(Text, Text), Seat> = store.Table(),
  entries: store.Table<(Text, Text), Private<Entry>> = store.Table(),
  instructions: store.Table<(Text, Int), Private<Given>> = store.Table(),
  approvals: store.Table<Text, Private<Approval>> = store.Table(),
}

OldState is store.Tables

OldState is saved_state.Stored {
  keeps_members = true

  fn rules(_before: OldState, _after: OldState, edit _tx: saved_state.Tx) {}
}

// Saves Ann's account and two equal bills, "final" and "draft", of which she approved the first.
pub fn save_two(entries: [Entry], actions: [Str]) {
  database = saved_state.Database<OldState>.new()
  with saved_state.Store = database.open() {
    password = members.hash_password("ann has a long password", database)
    database.change(rules.no_caller(), (state, tx) => {
      ann = members.add_account(edit tx, "ann", password, database)
      author = Signature { member_id: ann.id, name: "ann", at: tx.now }
      for id in ["final", "draft"] {
        state.bills.put(id, Private(id, OldBill { client: "Ac\tme", matter: "Acme\u{85}v. Bolt" }))
        state.seats.put((id, ann.id), Seat { name: "ann", role: :responsible_partner })
        for entry in entries { state.entries.put((id, entry.id), Private(id, entry)) }
        for at, action in actions {
          given = Given { author, action: json.decode<Action>(action) }
          state.instructions.put((id, at + 1), Private(id, given))
        }
      }

      approval = Approval { member_id: ann.id, name: "ann", at: tx.now, edition: :all_by_coverage }
      state.approvals.put("final", Private("final", approval))
    })
  }
}
