// Starts the server on data as an earlier build saved it, which no route can make any more.
import json
import server/members
import server/private_rows { Private }
import server/rules
import server/saved_state { Tx }
import server/scenarios
import server/store
import ../editions { Edition }
import ../entries { Entry }
import ../instructions { Action }
import ../main
import ../samples
import ../state { Approval, Given, Seat, Signature }
import ./steps { log_in, password_of, Team, team_of_one }

// With no edition, the approval is as it's read from a build that didn't save one.
pub data EarlierBill {
  entries: List<Entry> = samples.week(),
  actions: List<Text> = [],
  approved_under: Edition?,
}

// The tables of the last build before `statement_by_coverage`. They have none of today's rules.
data OldBill { client: Text, matter: Text }

type OldState {
  bills: store.Table<Text, Private<OldBill>> = store.Table(),
  seats: store.Table<(Text, Text), Seat> = store.Table(),
  entries: store.Table<(Text, Text), Private<Entry>> = store.Table(),
  instructions: store.Table<(Text, Int), Private<Given>> = store.Table(),
  approvals: store.Table<Text, Private<Approval>> = store.Table(),
}

OldState is store.Tables

OldState is saved_state.Stored {
  keeps_members = true

  fn rules(_before: OldState, _after: OldState, edit _tx: Tx) {}
}

fn OldState.add_draft(edit self, id: Text, bill: EarlierBill, author: Signature) {
  @bills.put(id, Private(id, OldBill { client: "Ac\tme", matter: "Acme\u{85}v. Bolt" }))
  @seats.put((id, author.member_id), Seat { name: author.name, role: :responsible_partner })
  for entry in bill.entries { @entries.put((id, entry.id), Private(id, entry)) }
  for each in samples.numbered(bill.actions.map(action => json.decode<Action>(action))) {
    @instructions.put((id, each.number), Private(id, Given { author, action: each.action }))
  }
}

fn save(bill: EarlierBill) {
  database = saved_state.Database<OldState>.new()
  with saved_state.Store = database.open() {
    anns_password = members.hash_password(password_of("ann"), database)
    sams_password = members.hash_password(password_of("sam@firm.example"), database)
    database.change(rules.no_caller(), (state, tx) => {
      ann = members.add_account(edit tx, "ann", anns_password, database)
      _ = members.add_account(edit tx, "sam@firm.example", sams_password, database)
      for id in ["final", "draft"] {
        state.add_draft(id, bill, Signature { member_id: ann.id, name: "ann", at: tx.now })
      }

      var approval = Approval { member_id: ann.id, name: "ann", at: tx.now }
      if bill.approved_under is some(edition) { approval.edition = edition }
      state.approvals.put("final", Private("final", approval))
    })
  }
}

fn main_after_upgrade(bill: EarlierBill) -> u8 {
  if Env.get("DATA_FROM") == "earlier" {
    save(bill) catch e {
      Log.line("{e}")
      return 1
    }
  }

  main.main()
}

// The data has the accounts "ann" and "sam@firm.example", and two copies of the bill, for which Ann
// is responsible. The scene is given the one that she approved, and then the one that's a draft.
pub fn after_upgrade(bill: EarlierBill, scene: fn(Team, Team)) {
  scenarios.run(() => main_after_upgrade(bill), settings: ["DATA_FROM=earlier"], () => {
    ann = log_in("ann")
    scene(team_of_one(ann, "/bills/final"), team_of_one(ann, "/bills/draft"))
  })
}

// Starts the server again, without saving the earlier data a second time.
pub fn restart() { scenarios.start(["DATA_FROM=now"]) }
