// Running on data that an earlier build saved.
import server/scenarios { as_user }
import ../entries { Entry }
import ../samples
import ./actions { a_and_b, cap, combine, discount, move, research, reword, set_rate, write_down }
import ./earlier_build { after_upgrade, EarlierBill, restart }
import ./steps { new_team, open_bill, refusal, Team, team_of_one, try_log_in }

// ## Approved bills keep their edition's rules

test "a bill that was approved when caps went by their naming keeps its amounts" with scenarios {
  caps = [cap(research, 1_000), cap(:entries(["a", "b", "c", "d", "e"]), 2_000)]
  bill = EarlierBill { entries: samples.month(), actions: caps, approved_under: none }
  after_upgrade(bill, (final, draft) => {
    expect final.reports().traced.total == 1_750 and draft.reports().traced.total == 2_000
  })
}

fn written_down_twice() -> List<Text> {
  [write_down(research, 500), write_down(a_and_b, 500), reword("a", "x\u{7f}y")]
}

// The client's total, the lawyers' shares, and what each instruction in the trace took.
fn Team.amounts(self) -> Text { "{@total()} {@credited()} {@steps()}" }

test "a bill that was approved when only caps went by their coverage keeps its amounts and statuses"
    with scenarios {
  cases: List<(List<Text>, Text)> = [
    (written_down_twice(), "2500.00 [600.00, 900.00, 1000.00] [(2, 500.00), (1, 500.00)]"),
    (
      [discount(research, 10), discount(a_and_b, 20)],
      "2800.00 [720.00, 1080.00, 1000.00] [(2, 500.00), (1, 200.00)]",
    ),
    (
      [cap(research, 1_500), move("a", "Legal research"), move("b", "Legal research")],
      "3500.00 [1000.00, 1500.00, 1000.00] [(1, 0.00)]",
    ),
    (
      [write_down(:entries(["a", "b", "c"]), 1_400), write_down(research, 2_000)],
      "600.00 [0.00, 0.00, 600.00] [(1, 1400.00), (2, 1500.00)]",
    ),
  ]

  (actions, amounts) = each(cases)
  after_upgrade(EarlierBill { actions, approved_under: :caps_by_coverage }, (final, _) => {
    expect final.amounts() == amounts
    expect final.statuses() == List.filled(actions.size, "applied") and final.conflicts() == "[]"
    expect not final.get("instructions").contains("same_as")
  })
}

test "an approved bill's statement follows the rules that it was approved under" with scenarios {
  bill = EarlierBill {
    entries: samples.two_rates(),
    actions: written_down_twice(),
    approved_under: :caps_by_coverage,
  }

  after_upgrade(bill, (final, _) => {
    expect final.amounts() == "2900.00 [600.00, 1300.00, 1000.00] [(2, 500.00), (1, 500.00)]"
    statement = final.statement()
    expect statement.text_at("status") == "approved"
    expect statement.json_at("subtotal") == "3900.00" and statement.json_at("total") == "2900.00"
    expect statement.json_at("reductions")
      == `[{"type":"write_down","on":{"lines":["a","b"]},"amount":500.00},`
        + `{"type":"write_down","on":{"task":"Research"},"amount":500.00}]`
  })
}

// ## Revisions

// It was at revision 7, and came to 3,500. The names of its last entry have control characters.
fn part_of_a_line_capped() -> EarlierBill {
  odd = Entry { ..samples.entry("e", "B\no", "X\u{1b}Y", 1, 100), id: "e\u{0}" }
  EarlierBill {
    entries: samples.two_rates() + [odd],
    actions: [combine(["a", "b"]), cap(:entries(["a"]), 500)],
    approved_under: :all_by_coverage,
  }
}

// The revision in each reply that has one.
fn Team.revisions(self) -> List<Int> {
  ["instructions", "client", "shares", "trace", "statement"].map(report => {
    @get(report).int_at("revision")
  })
}

test "an upgrade leaves an approved bill its revision and its statement" with scenarios {
  after_upgrade(part_of_a_line_capped(), (final, _) => {
    expect final.revisions() == [7, 7, 7, 7, 7] and final.status() == "approved"
    expect final.statement().body.ends_with(
      `[{"type":"cap","on":{"lines":["a"]},"limit":500.00,"amount":500.00}],"total":3500.00}`
    )
  })
}

test "after an upgrade that changes the rules, a draft has to be read again" with scenarios {
  after_upgrade(part_of_a_line_capped(), (_, draft) => {
    expect draft.statement().json_at("reductions.0.on") == `{"parts_of_lines":["a"]}`
    expect refusal(draft.try_approve(draft.partner, 7)) == "409 stale_revision"
    revision = draft.revision()
    expect revision > 7 and draft.revisions().all(each => each == revision)
    restart()
    expect draft.revision() == revision
    draft.approve()
    restart()
    expect draft.revisions().all(each => each == revision)
    expect draft.statement().json_at("reductions.0.on") == `{"parts_of_lines":["a"]}`
  })
}

test "a bill that's opened after an upgrade counts its revisions from 0" with scenarios {
  after_upgrade(part_of_a_line_capped(), (_, _) => {
    team = new_team("bolt", samples.two_rates())
    team.give(team.partner, cap(:entries(["a"]), 500))
    restart()
    expect team.try_approve(team.partner, 5).status() == 204 and team.revisions() == [5, 5, 5, 5, 5]
  })
}

// ## Text and names that are no longer accepted

test "a stored description still shows, though it has a control character" with scenarios {
  bill = EarlierBill { actions: written_down_twice(), approved_under: :caps_by_coverage }
  after_upgrade(bill, (final, _) => {
    expect final.get("client").text_at("tasks.0.lines.0.description") == "x\u{7f}y"
  })
}

test "a stored name with a control character still shows, and instructions can use it"
    with scenarios {
  after_upgrade(part_of_a_line_capped(), (_, draft) => {
    for action in [reword("e\u{0}", "Memo"), set_rate("B\no", 80), cap(:task("X\u{1b}Y"), 50)] {
      expect draft.try_give(draft.partner, action).text_at("status") == "applied"
    }

    (statement, revision) = (draft.statement(), draft.revision())
    expect statement.text_at("client") == "Ac\tme" and statement.json_at("total") == "3450.00"
    expect statement.text_at("tasks.1.task") == "X\u{1b}Y"
    expect statement.text_at("tasks.1.lines.0.id") == "e\u{0}"
    expect statement.text_at("tasks.1.lines.0.lawyers.0") == "B\no"
    draft.approve()
    expect draft.revision() == revision
  })
}

test "someone whose name is an e-mail address can be taken off a team" with scenarios {
  after_upgrade(EarlierBill { approved_under: :by_naming }, (_, draft) => {
    login = try_log_in("sam@firm.example")
    expect login.json_at("unconfirmed") == "true"
    sam = as_user("sam").with_login(login)
    team = team_of_one(draft.partner, open_bill(sam, "Acme", "ann"))
    team.remove("sam@firm.example")
    expect sam.get(team.bill).status() == 404
  })
}
