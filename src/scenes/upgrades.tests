// Running on data that an earlier build saved.
import server/members
import server/rules
import server/saved_state
import server/scenarios { as_user, start }
import ../earlier_bills
import ../entries { Entry }
import ../main
import ../samples
import ../state { database }
import ./actions { cap, combine, reword, set_rate }
import ./steps { log_in, new_team, open_bill, refusal, sign_up, Team, team_of_one, try_log_in }

// The server. With DATA_FROM=earlier, it first saves two bills as an earlier build did.
fn main_after_upgrade() -> u8 {
  if Env.get("DATA_FROM") == "earlier" {
    odd = Entry { ..samples.entry("e", "B\no", "X\u{1b}Y", 1, 100), id: "e\u{0}" }
    earlier_bills.save_two(samples.two_rates() + [odd], [
      combine(["a", "b"]),
      cap(:entries(["a"]), 500),
    ]) catch e {
      Log.line("{e}")
      return 1
    }
  }

  main.main()
}

// The scene is given the approved bill and the draft. Each was at revision 7, and came to 3,500.
fn after_upgrade(scene: fn(Team, Team)) {
  scenarios.run(main_after_upgrade, settings: ["DATA_FROM=earlier"], () => {
    ann = log_in("ann")
    scene(team_of_one(ann, "/bills/final"), team_of_one(ann, "/bills/draft"))
  })
}

// The revision in each reply that has one.
fn Team.revisions(self) -> List<Int> {
  ["instructions", "client", "shares", "trace", "statement"].map(report => {
    @get(report).int_at("revision")
  })
}

test "an upgrade leaves an approved bill its revision and its statement" with scenarios {
  after_upgrade((final, _) => {
    expect final.revisions() == [7, 7, 7, 7, 7] and final.status() == "approved"
    expect final.statement().body.ends_with(
      `[{"type":"cap","on":{"lines":["a"]},"limit":500.00,"amount":500.00}],"total":3500.00}`
    )
  })
}

test "after an upgrade that changes the rules, a draft has to be read again" with scenarios {
  after_upgrade((_, draft) => {
    expect draft.statement().json_at("reductions.0.on") == `{"parts_of_lines":["a"]}`
    expect refusal(draft.try_approve(draft.partner, 7)) == "409 stale_revision"
    revision = draft.revision()
    expect revision > 7 and draft.revisions().all(each => each == revision)
    start(["DATA_FROM=now"])
    expect draft.revision() == revision
    expect draft.try_approve(draft.partner, revision).status() == 204
    start([])
    expect draft.revisions().all(each => each == revision)
    expect draft.statement().json_at("reductions.0.on") == `{"parts_of_lines":["a"]}`
  })
}

test "a stored name with a control character still shows, and instructions can use it"
    with scenarios {
  after_upgrade((_, draft) => {
    for action in [reword("e\u{0}", "Memo"), set_rate("B\no", 80), cap(:task("X\u{1b}Y"), 50)] {
      expect draft.try_give(draft.partner, action).text_at("status") == "applied"
    }

    (statement, revision) = (draft.statement(), draft.revision())
    expect statement.text_at("client") == "Ac\tme" and statement.json_at("total") == "3450.00"
    expect statement.text_at("tasks.1.task") == "X\u{1b}Y"
    expect statement.text_at("tasks.1.lines.0.id") == "e\u{0}"
    expect statement.text_at("tasks.1.lines.0.lawyers.0") == "B\no"
    expect draft.try_approve(draft.partner, revision).status() == 204
      and draft.revision() == revision
  })
}

test "a bill that's opened after an upgrade counts its revisions from 0" with scenarios {
  after_upgrade((_, _) => {
    team = new_team("bolt", samples.two_rates())
    team.give(team.partner, cap(:entries(["a"]), 500))
    start(["DATA_FROM=now"])
    expect team.try_approve(team.partner, 5).status() == 204 and team.revisions() == [5, 5, 5, 5, 5]
  })
}

fn store_account(name: Str) {
  with saved_state.Store = database.open() {
    password = members.hash_password("{name} has a long password", database)
    database.change(rules.no_caller(), (_, tx) => {
      _ = members.add_account(edit tx, name, password, database)
    })
  }
}

// The server, with data that already has an account whose name is an address.
fn main_with_address() -> u8 {
  store_account("sam@firm.example") catch e {
    Log.line("{e}")
    return 1
  }

  main.main()
}

test "someone whose name is an e-mail address can be taken off a team" with scenarios {
  scenarios.run(main_with_address, () => {
    login = try_log_in("sam@firm.example")
    expect login.json_at("unconfirmed") == "true"
    (ann, sam) = (sign_up("ann"), as_user("sam").with_login(login))
    team = team_of_one(ann, open_bill(sam, "Acme", "ann"))
    team.remove("sam@firm.example")
    expect sam.get(team.bill).status() == 404
  })
}
