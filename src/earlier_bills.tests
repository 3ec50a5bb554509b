// Bills as earlier builds stored them, which no route can make any more.
import json
import server/private_rows { Private }
import server/saved_state
import ./access { Viewer }
import ./entries { Entry }
import ./instructions { Action }
import ./samples
import ./state { Approval, Bill, Given, Seat, Signature, State }

// The bill "b", for which Ann is responsible.
pub fn draft(entries: [Entry], actions: [Str]) -> State {
  var state = State {}
  author = Signature { member_id: "ann", name: "ann", at: Moment.epoch() }
  state.bills.put("b", Private("b", Bill { client: "Acme", matter: "Acme v. Bolt" }))
  state.seats.put(("b", "ann"), Seat { name: "ann", role: :responsible_partner })
  for entry in entries { state.entries.put(("b", entry.id), Private("b", entry)) }
  for at, action in actions {
    given = Given { author, action: json.decode<Action>(action) }
    state.instructions.put(("b", at + 1), Private("b", given))
  }

  state
}

pub fn partner(state: State) -> Viewer {
  access.writer_for(state, saved_state.fake_tx("ann", Moment.epoch()), "b")
}

// A bill that was approved when only caps went by the entries that they cover.
fn approved(actions: [Str], entries: List<Entry> = samples.week()) -> State {
  var state = draft(entries, actions)
  approval = Approval {
    member_id: "ann",
    name: "ann",
    at: Moment.epoch(),
    edition: :caps_by_coverage,
  }

  state.approvals.put("b", Private("b", approval))
  state
}

pub fn written_down_twice(entries: List<Entry> = samples.week()) -> State {
  approved(
    [
      `{"type":"write_down","on":{"task":"Research"},"amount":500}`,
      `{"type":"write_down","on":{"entries":["a","b"]},"amount":500}`,
      `{"type":"reword","entry":"a","description":"x\u007fy"}`,
    ],
    entries,
  )
}

pub fn discounted_differently() -> State {
  approved([
    `{"type":"discount","on":{"task":"Research"},"percent":10}`,
    `{"type":"discount","on":{"entries":["a","b"]},"percent":20}`,
  ])
}

pub fn capped_on_an_empty_task() -> State {
  approved([
    `{"type":"cap","on":{"task":"Research"},"amount":1500}`,
    `{"type":"move","entry":"a","task":"Legal research"}`,
    `{"type":"move","entry":"b","task":"Legal research"}`,
  ])
}

pub fn written_down_list_first() -> State {
  approved([
    `{"type":"write_down","on":{"entries":["a","b","c"]},"amount":1400}`,
    `{"type":"write_down","on":{"task":"Research"},"amount":2000}`,
  ])
}
