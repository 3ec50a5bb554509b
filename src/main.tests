// These tests run the real server on a simulated network, disk and clock.
import json
import random
import tasks
import server/access_test { Customer }
import server/request_search
import server/rules
import server/scenarios { anonymous, as_user, kill, Reply, start, TestClient }
import server/two_worlds
import ./earlier_bills
import ./entries { Entry, Money }
import ./instructions { Action, Instruction }
import ./model
import ./samples
import ./scenes/actions {
  a_and_b, cap, combine, described, discount, move, Number, remove_hours, research, reword,
  set_rate, write_down,
}
import ./scenes/steps {
  disputed_bill, log_in, new_team, open_bill, refusal, sign_up, Team, team_of_one, try_log_in,
  with_server,
}

// ## Reports

test "an unrevised bill has a line for each entry, and a share for each lawyer" with scenarios {
  with_server(() => {
    team = new_team("acme")
    invoice = team.get("client")
    expect invoice.text_at("client") == "acme" and invoice.json_at("total") == "4000.00"
    expect invoice.text_at("tasks.0.task") == "Research"
    expect invoice.json_at("tasks.0.amount") == "2500.00"
    expect invoice.int_at("tasks.1.lines.size") == 3
    expect invoice.json_at("tasks.1.lines.2")
      == `{"id":"e","first_date":"2027-01-07","last_date":"2027-01-07","lawyers":["Cy"],"description":"Work on e","hours":1.00,"amount":200.00}`
    expect team.get("shares").json_at("shares.1")
      == `{"lawyer":"Bo","recorded_hours":6.00,"recorded_value":1800.00,"billed_hours":6.00,"credited":1800.00}`
  })
}

test "a bill with no entries comes to nothing" with scenarios {
  with_server(() => {
    ann = sign_up("ann")
    team = team_of_one(ann, open_bill(ann, "Acme", "ann"))
    for report in ["client", "shares"] { expect team.get(report).json_at("total") == "0.00" }
  })
}

// ## Instructions

test "two people giving the same instruction reduce the bill once" with scenarios {
  with_server(() => {
    team = new_team("acme")
    (action, total) = each((cap(research, 2_000), "3500.00"), (discount(:bill, 10), "3600.00"))
    first = team.try_give(team.partner, action)
    expect first.status() == 201 and first.text_at("status") == "applied"
    second = team.try_give(team.colleague, action)
    expect second.int_at("same_as") == 1 and second.text_at("by") == "acme-colleague"
    expect team.total() == total and team.get("shares").json_at("total") == total
  })
}

test "the order in which entries are named doesn't make an instruction different" with scenarios {
  with_server(() => {
    team = new_team("acme")
    team.give(team.partner, write_down(:entries(["d", "e"]), 50))
    team.give(team.staff, `{"type":"write_down","on":{"entries":["e","d"]},"amount":50.00}`)
    expect team.total() == "3950.00"
  })
}

test "an instruction that makes no sense on the bill is refused" with scenarios {
  with_server(() => {
    team = new_team("acme")
    for (action, expected) in [
      (cap(:task("research"), 1), "422 unknown_task"),
      (cap(:entries(["a", "z"]), 1), "422 unknown_entry"),
      (combine(["a", "z"]), "422 unknown_entry"),
      (move("z", "Drafting"), "422 unknown_entry"),
      (remove_hours("z", 1), "422 unknown_entry"),
      (remove_hours("a", 2.01), "422 too_many_hours"),
    ] {
      expect refusal(team.try_give(team.staff, action)) == expected
    }

    for action in [
      cap(:entries([]), 1),
      cap(:bill, -1),
      discount(:bill, 100.01),
      `{"type":"discount","percent":10}`,
      remove_hours("a", 0),
      combine(["a", "a"]),
      `{"type":"surcharge"}`,
    ] {
      expect team.try_give(team.staff, action).status() == 400
    }

    expect team.get("instructions").int_at("instructions.size") == 0
  })
}

test "the client sees the revised work, and the recorded entries stay as they were" with scenarios {
  with_server(() => {
    team = new_team("acme")
    for action in [
      reword("e", "Filed the brief"),
      move("e", "Filing"),
      cap(:task("Filing"), 80),
      remove_hours("e", 0.5),
      remove_hours("d", 1),
    ] {
      expect team.try_give(team.partner, action).text_at("status") == "applied"
    }

    invoice = team.get("client")
    expect invoice.text_at("tasks.2.task") == "Filing"
    expect invoice.json_at("tasks.2.lines.0")
      == `{"id":"e","first_date":"2027-01-07","last_date":"2027-01-07","lawyers":["Cy"],"description":"Filed the brief","hours":0.50,"amount":80.00}`
    expect not invoice.contains("Work on d") and not invoice.contains("Work on e")
    expect team.get("entries").json_at("entries") == json.encode(samples.month())
    expect team.get("shares").json_at("shares.1")
      == `{"lawyer":"Bo","recorded_hours":6.00,"recorded_value":1800.00,"billed_hours":5.00,"credited":1500.00}`
  })
}

test "a combined and discounted line keeps its hours, and each lawyer's part of it" with scenarios {
  with_server(() => {
    team = new_team("acme")
    team.give(team.staff, described(combine(["e", "d"]), "Brief"))
    team.give(team.partner, discount(:entries(["d", "e"]), 50))
    expect team.get("client").json_at("tasks.1.lines.1")
      == `{"id":"d","first_date":"2027-01-06","last_date":"2027-01-07","lawyers":["Bo","Cy"],`
        + `"description":"Brief","hours":2.00,"amount":250.00}`
    expect team.get("shares").json_at("shares.2")
      == `{"lawyer":"Cy","recorded_hours":1.00,"recorded_value":200.00,"billed_hours":1.00,"credited":100.00}`
  })
}

test "the trace says what each reduction took from each entry, in order" with scenarios {
  with_server(() => {
    team = new_team("acme")
    team.give(team.partner, cap(research, 2_000))
    team.give(team.partner, cap(:bill, 9_000))
    team.give(team.colleague, remove_hours("b", 1))
    team.give(team.colleague, remove_hours("e", 1))
    traced = team.get("trace")
    expect traced.json_at("recorded_value") == "4000.00" and traced.json_at("total") == "3300.00"
    steps = List.filled_by(traced.int_at("reductions.size"), at => {
      "{traced.int_at("reductions.{at}.instruction")}: {traced.json_at("reductions.{at}.amount")}"
    })

    expect steps == ["3: 300.00", "4: 200.00", "1: 200.00", "2: 0.00"]
    expect traced.json_at("entries.1.recorded") == json.encode(samples.month()[1])
    expect traced.json_at("entries.1.reductions")
      == `[{"instruction":3,"amount":300.00},{"instruction":1,"amount":109.09}]`
    expect traced.json_at("entries.1.billed") == "1090.91"
    expect traced.text_at("entries.1.line") == "b"
    expect not traced.json_at("entries.4").contains(`"line"`)
  })
}

// ## Contradictions

test "contradictory instructions are held, along with their repeats" with scenarios {
  with_server(() => {
    team = disputed_bill()
    expect team.statuses() == ["held", "held", "held"] and team.total() == "4000.00"
    expect team.conflicts() == `[{"reason":"discounts_differ","instructions":[1,3]}]`
  })
}

test "the responsible partner settles a contradiction by overruling one side" with scenarios {
  with_server(() => {
    team = disputed_bill()
    expect refusal(team.try_overrule(team.staff, 2)) == "403 not_responsible"
    team.overrule(2)
    expect team.statuses() == ["held", "overruled", "held"] and team.total() == "4000.00"
    team.overrule(1)
    expect team.statuses() == ["overruled", "overruled", "applied"] and team.total() == "3200.00"
    expect team.get("instructions").text_at("instructions.1.ended_by") == "acme-partner"
    expect refusal(team.try_overrule(team.partner, 2)) == "409 already_ended"
    expect team.try_overrule(team.partner, 4).status() == 404
  })
}

test "overruling a colleague's cap leaves the partner's own" with scenarios {
  with_server(() => {
    team = new_team("acme", samples.two_rates())
    team.give(team.colleague, described(cap(research, 2_000), "Bo was slow"))
    team.give(team.partner, described(cap(research, 2_000), "Budget agreed"))
    team.give(team.colleague, cap(research, 2_000))
    expect team.explained() == ["500.00 Bo was slow"]
    team.overrule(1)
    expect team.statuses() == ["overruled", "applied", "overruled"]
    expect not team.get("instructions").contains("same_as")
    expect team.explained() == ["500.00 Budget agreed"]
    expect team.statement().json_at("total") == "3400.00"
    expect refusal(team.try_give(team.colleague, cap(research, 2_000))) == "409 overruled"
  })
}

test "the partner's instruction stays held when a colleague's is overruled, and her own ends all"
    with scenarios {
  with_server(() => {
    team = new_team("acme", samples.two_rates())
    for author in [team.colleague, team.partner] { team.give(author, remove_hours("b", 1)) }
    team.give(team.colleague, remove_hours("b", 2))
    expect team.statuses() == ["held", "held", "held"]
    team.overrule(1)
    expect team.statuses() == ["overruled", "held", "held"] and team.total() == "3900.00"
    expect team.conflicts() == `[{"reason":"hours_differ","instructions":[2,3]}]`
    team.overrule(3)
    expect team.total() == "3600.00"

    for author in [team.colleague, team.partner, team.partner] {
      team.give(author, discount(:bill, 10))
    }

    team.overrule(5)
    expect team.statuses()[3..] == ["overruled", "overruled", "overruled"]
    expect team.total() == "3600.00"
  })
}

test "only the responsible partner can give an overruled instruction again" with scenarios {
  with_server(() => {
    team = new_team("acme", samples.week())
    again = write_down(:entries(["b", "a"]), 500)
    team.give(team.colleague, write_down(a_and_b, 500))
    team.overrule(1)
    before = team.get("instructions").body
    for author in [team.colleague, team.staff] {
      expect refusal(team.try_give(author, again)) == "409 overruled"
    }

    expect team.get("instructions").body == before
    expect team.try_give(team.partner, again).text_at("status") == "applied"
    expect team.total() == "3000.00"
    expect refusal(team.try_give(team.staff, again)) == "409 overruled"
  })
}

test "an instruction that was withdrawn, or overruled on another bill, can be given"
    with scenarios {
  with_server(() => {
    team = new_team("acme")
    other = Team { ..team, bill: open_bill(team.staff, "Bolt", team.partner.name) }
    for each in [team, other] { each.give(team.staff, discount(:bill, 10)) }
    team.withdraw(team.staff, 1)
    other.overrule(1)
    team.give(team.staff, discount(:bill, 10))
  })
}

test "an author withdraws only their own instruction" with scenarios {
  with_server(() => {
    team = disputed_bill()
    expect refusal(team.try_withdraw(team.staff, 1)) == "403 not_author"
    team.withdraw(team.partner, 1)
    expect team.statuses() == ["withdrawn", "held", "held"]
    team.withdraw(team.staff, 3)
    expect team.statuses() == ["withdrawn", "applied", "withdrawn"] and team.total() == "3600.00"
    expect refusal(team.try_withdraw(team.staff, 3)) == "409 already_ended"
  })
}

// ## Approval

test "a bill is approved once nothing is held, at the revision that was read" with scenarios {
  with_server(() => {
    team = disputed_bill()
    disputed = team.revision()
    expect team.status() == "held"
      and refusal(team.try_approve(team.partner, disputed)) == "409 held"
    team.overrule(3)
    expect team.status() == "draft"
    expect refusal(team.try_approve(team.partner, disputed)) == "409 stale_revision"
    expect refusal(team.try_approve(team.colleague, team.revision())) == "403 not_responsible"
    team.approve()
    expect team.status() == "approved" and team.total() == "3600.00"
    expect team.staff.get(team.bill).text_at("approved_at").starts_with("2027-03-01")
  })
}

test "approval keeps the order of caps that the partner saw" with scenarios {
  with_server(() => {
    team = new_team("acme")
    team.give(team.partner, cap(research, 2_000))
    team.give(team.staff, cap(:entries(["a", "b", "c"]), 3_000))
    expect team.total() == "3500.00"
    team.approve()
    expect team.total() == "3500.00"
  })
}

test "an approved bill can't be changed" with scenarios {
  with_server(() => {
    team = new_team("acme")
    team.give(team.partner, cap(research, 2_000))
    team.approve()
    for reply in [
      team.try_give(team.partner, discount(:bill, 10)),
      team.try_record(team.staff, [samples.entry("z", "Cy", "Research", 1, 100)]),
      team.try_withdraw(team.partner, 1),
      team.try_overrule(team.partner, 1),
      team.try_approve(team.partner, team.revision()),
    ] {
      expect refusal(reply) == "409 approved"
    }

    expect team.total() == "3500.00"
  })
}

// ## Reductions, by the entries that they cover

test "a write-down on a task, and the same on a list of its entries, count once" with scenarios {
  with_server(() => {
    team = new_team("acme", samples.week())
    team.give(team.partner, write_down(research, 500))
    team.give(team.colleague, write_down(a_and_b, 500))
    expect team.statuses() == ["applied", "applied"] and team.total() == "3000.00"
    expect team.credited() == [800, 1_200, 1_000] and team.steps() == [(1, 500)]
    team.withdraw(team.partner, 1)
    expect team.credited() == [800, 1_200, 1_000] and team.steps() == [(2, 500)]
  })
}

test "equal discounts count once for just as long as they cover the same entries" with scenarios {
  with_server(() => {
    team = new_team("acme", samples.week())
    team.give(team.partner, discount(:bill, 10))
    team.give(team.colleague, discount(research, 10))
    expect team.total() == "2925.00"
    team.give(team.partner, remove_hours("c", 4))
    expect team.total() == "2250.00" and team.credited() == [900, 1_350, 0]
    team.record([samples.entry("d", "Cy", "Drafting", 4, 250)])
    expect team.total() == "2925.00"
  })
}

test "different discounts on a task and on a list of its entries are held" with scenarios {
  with_server(() => {
    team = new_team("acme", samples.week())
    team.give(team.partner, discount(research, 10))
    team.give(team.colleague, discount(a_and_b, 20))
    expect team.statuses() == ["held", "held"] and team.total() == "3500.00"
    expect team.conflicts() == `[{"reason":"discounts_differ","instructions":[1,2]}]`
    expect refusal(team.try_approve(team.partner, team.revision())) == "409 held"
    team.overrule(2)
    expect team.total() == "3250.00"
  })
}

test "renaming a task holds its cap, until the cap follows it" with scenarios {
  with_server(() => {
    team = new_team("acme", samples.week())
    team.give(team.partner, cap(research, 1_500))
    expect team.total() == "2500.00"
    team.give(team.colleague, move("a", "Legal research"))
    expect team.conflicts() == "[]" and team.total() == "3500.00"
    team.give(team.colleague, move("b", "Legal research"))
    expect team.statuses() == ["held", "applied", "applied"] and team.status() == "held"
    expect team.conflicts() == `[{"reason":"task_is_empty","instructions":[1]}]`
    expect refusal(team.try_approve(team.partner, team.revision())) == "409 held"
    team.give(team.partner, cap(:task("Legal research"), 1_500))
    team.withdraw(team.partner, 1)
    expect team.total() == "2500.00"
    team.approve()
  })
}

test "a task's write-down goes before one on a wider list" with scenarios {
  with_server(() => {
    team = new_team("acme", samples.week())
    team.give(team.partner, write_down(:entries(["a", "b", "c"]), 1_400))
    team.give(team.colleague, write_down(research, 2_000))
    expect team.steps() == [(2, 2_000), (1, 1_400)]
    expect team.total() == "100.00" and team.credited() == [13.33, 20, 66.67]
  })
}

// ## Agreed rates

test "an agreed rate lowers its lawyer's dearer entries once, even those added later"
    with scenarios {
  with_server(() => {
    team = new_team("acme", samples.two_rates())
    team.give(team.partner, set_rate("Bo", 250))
    expect team.total() == "3650.00" and team.steps() == [(1, 250)]
    expect team.get("shares").json_at("shares.1")
      == `{"lawyer":"Bo","recorded_hours":7.00,"recorded_value":1900.00,"billed_hours":7.00,"credited":1650.00}`
    once = team.reports()
    expect once.traced.entries.map(entry => entry.reductions.size) == [0, 1, 0, 0]
    expect once.traced.entries.map(entry => entry.recorded) == samples.two_rates()
    again = team.try_give(team.colleague, `{"type":"set_rate","lawyer":"Bo","rate":250.00}`)
    expect again.text_at("status") == "applied" and again.int_at("same_as") == 1
    expect team.reports() == once
    team.record([samples.entry("e", "Bo", "Drafting", 1, 300)])
    expect team.total() == "3900.00"
  })
}

test "different rates for one lawyer are held, until one is overruled" with scenarios {
  with_server(() => {
    team = new_team("acme", samples.two_rates())
    team.give(team.partner, set_rate("Bo", 250))
    team.give(team.colleague, set_rate("Bo", 240))
    expect team.statuses() == ["held", "held"] and team.total() == "3900.00"
    expect team.conflicts() == `[{"reason":"rates_differ","instructions":[1,2]}]`
    expect refusal(team.try_approve(team.partner, team.revision())) == "409 held"
    team.overrule(2)
    expect team.total() == "3650.00"
    expect refusal(team.try_give(team.colleague, set_rate("Bo", 240))) == "409 overruled"
    team.withdraw(team.partner, 1)
    expect team.total() == "3900.00"
  })
}

test "different rates are held even if they'd lower nothing, and another lawyer's isn't"
    with scenarios {
  with_server(() => {
    team = new_team("acme", samples.two_rates())
    for rate in [Number(300), 400, 100_000] { team.give(team.staff, set_rate("Bo", rate)) }
    team.give(team.staff, set_rate("Cy", 200))
    expect team.conflicts() == `[{"reason":"rates_differ","instructions":[1,2,3]}]`
    expect team.steps() == [(4, 200)]
  })
}

test "a rate is for a lawyer on the bill, and has an entry's limits" with scenarios {
  with_server(() => {
    team = new_team("acme", samples.two_rates())
    expect refusal(team.try_give(team.staff, set_rate("bo", 250))) == "422 unknown_lawyer"
    for rate in [Number(-1), 250.001, 100_000.01] {
      expect team.try_give(team.staff, set_rate("Bo", rate)).status() == 400
    }

    expect team.statuses() == []
    team.give(team.staff, remove_hours("c", 4))
    team.give(team.staff, set_rate("Cy", 100))
    expect team.steps() == [(1, 1_000), (2, 0)]
  })
}

// Its instructions are given in the reverse of the order in which they apply.
fn bill_with_every_stage() -> Team {
  team = new_team("acme", samples.two_rates())
  team.give(team.partner, cap(research, 1_500))
  team.give(team.partner, discount(:bill, 10))
  team.give(team.partner, set_rate("Bo", 250))
  team.give(team.partner, remove_hours("b", 1))
  team
}

test "a rate applies after removed hours, and before discounts and caps" with scenarios {
  with_server(() => {
    team = bill_with_every_stage()
    expect team.steps() == [(4, 300), (3, 200), (2, 340), (1, 300)]
    expect team.credited() == [750, 1_110, 900]
    expect team.reports().invoice.tasks[0].lines[1].amount == 750
  })
}

// ## The statement

test "a statement has the fees, and then each reduction, and nothing else" with scenarios {
  with_server(() => {
    expect bill_with_every_stage().statement().body
      == [
        `{"client":"acme","matter":"acme v. Bolt","revision":8,"status":"draft","tasks":[`,
        `{"task":"Research","lines":[`,
        `{"id":"a","first_date":"2027-01-04","last_date":"2027-01-04","lawyers":["Ann"],`,
        `"description":"Work on a","hours":2.00,"amount":1000.00,`,
        `"time":[{"lawyer":"Ann","rate":500.00,"hours":2.00,"amount":1000.00}]},`,
        `{"id":"b","first_date":"2027-01-05","last_date":"2027-01-05","lawyers":["Bo"],`,
        `"description":"Work on b","hours":4.00,"amount":1000.00,`,
        `"time":[{"lawyer":"Bo","rate":250.00,"hours":4.00,"amount":1000.00}]}],"amount":2000.00},`,
        `{"task":"Drafting","lines":[`,
        `{"id":"c","first_date":"2027-01-06","last_date":"2027-01-06","lawyers":["Cy"],`,
        `"description":"Work on c","hours":4.00,"amount":1000.00,`,
        `"time":[{"lawyer":"Cy","rate":250.00,"hours":4.00,"amount":1000.00}]},`,
        `{"id":"d","first_date":"2027-01-07","last_date":"2027-01-07","lawyers":["Bo"],`,
        `"description":"Work on d","hours":2.00,"amount":400.00,`,
        `"time":[{"lawyer":"Bo","rate":200.00,"hours":2.00,"amount":400.00}]}],"amount":1400.00}],`,
        `"summary":[{"lawyer":"Ann","rate":500.00,"hours":2.00,"amount":1000.00},`,
        `{"lawyer":"Bo","rate":250.00,"hours":4.00,"amount":1000.00},`,
        `{"lawyer":"Bo","rate":200.00,"hours":2.00,"amount":400.00},`,
        `{"lawyer":"Cy","rate":250.00,"hours":4.00,"amount":1000.00}],"subtotal":3400.00,`,
        `"reductions":[{"type":"discount","on":"bill","percent":10.00,"amount":340.00},`,
        `{"type":"cap","on":{"task":"Research"},"limit":1500.00,"amount":300.00}],"total":2760.00}`,
      ].join("")
  })
}

test "a statement gives a reduction's list as the lines that it covers" with scenarios {
  with_server(() => {
    team = new_team("acme", samples.two_rates())
    team.give(team.colleague, move("d", "Research"))
    team.give(team.colleague, combine(["a", "b", "d"]))
    team.give(team.colleague, set_rate("Bo", 200))
    team.give(team.colleague, write_down(:entries(["b", "c", "d"]), 240))
    before = team.statement()
    expect before.json_at("tasks.0.lines.0").ends_with(
      `"hours":9.00,"amount":2400.00,"time":[`
        + `{"lawyer":"Ann","rate":500.00,"hours":2.00,"amount":1000.00},`
        + `{"lawyer":"Bo","rate":200.00,"hours":7.00,"amount":1400.00}]}`
    )
    expect before.json_at("subtotal") == "3400.00" and before.json_at("total") == "3160.00"
    expect before.json_at("reductions")
      == `[{"type":"write_down","on":{"lines":["c"],"parts_of_lines":["a"]},"amount":240.00}]`

    team.give(team.partner, remove_hours("c", 4))
    after = team.statement()
    expect not after.body.contains("Cy") and not after.body.contains("Drafting")
    expect after.json_at("subtotal") == "2400.00" and after.json_at("total") == "2160.00"
    expect after.json_at("reductions")
      == `[{"type":"write_down","on":{"parts_of_lines":["a"]},"amount":240.00}]`
  })
}

test "a reduction's lines go in the statement's order, and not by id or by date" with scenarios {
  with_server(() => {
    team = new_team("acme", samples.two_rates())
    team.give(team.staff, move("d", "Research"))
    team.give(team.staff, discount(:entries(["a", "c", "d"]), 10))
    expect team.statement().json_at("reductions.0.on.lines") == `["a","d","c"]`

    // Line a stays, for b's hours, but has no entry that the discount covers.
    team.give(team.staff, combine(["a", "b"]))
    team.give(team.staff, remove_hours("a", 2))
    expect team.statement().json_at("reductions.0.on.lines") == `["d","c"]`
  })
}

test "a cap is on part of a line while the line has other hours, even free ones" with scenarios {
  with_server(() => {
    team = new_team("acme", samples.two_rates())
    for action in [combine(["a", "b"]), cap(:entries(["a"]), 500)] {
      team.give(team.partner, action)
    }

    on_part = `[{"type":"cap","on":{"parts_of_lines":["a"]},"limit":500.00,"amount":500.00}]`
    expect team.statement().body.ends_with(`"reductions":` + on_part + `,"total":3400.00}`)
    team.give(team.partner, set_rate("Bo", 0))
    expect team.statement().body.ends_with(`"reductions":` + on_part + `,"total":1500.00}`)
    team.give(team.partner, remove_hours("b", 5))
    expect team.statement().json_at("reductions") == on_part.replace("parts_of_lines", "lines")
    expect team.statement().json_at("total") == "1500.00"
  })
}

test "a reduction can be on some whole lines and on parts of others" with scenarios {
  with_server(() => {
    team = new_team("acme", samples.two_rates())
    team.give(team.partner, combine(["a", "b"]))
    team.give(team.partner, discount(:entries(["b", "c", "d"]), 10))
    team.give(team.partner, write_down(a_and_b, 100))
    statement = team.statement()
    expect statement.json_at("reductions.0.on") == `{"lines":["c","d"],"parts_of_lines":["a"]}`
    expect statement.json_at("reductions.0.amount") == "290.00"
    expect statement.json_at("reductions.1.on") == `{"lines":["a"]}`
    expect statement.json_at("total") == "3510.00"
  })
}

test "a statement shows free work, but no reduction that took nothing" with scenarios {
  with_server(() => {
    team = new_team("acme", samples.two_rates())
    team.give(team.partner, set_rate("Cy", 0))
    team.give(team.partner, set_rate("Ann", 600))
    team.give(team.partner, write_down(research, 500))
    team.give(team.colleague, write_down(a_and_b, 500))
    team.give(team.colleague, cap(:bill, 5_000))
    expect team.steps() == [(1, 1_000), (2, 0), (3, 500), (5, 0)]
    statement = team.statement()
    expect statement.json_at("summary.0")
      == `{"lawyer":"Ann","rate":500.00,"hours":2.00,"amount":1000.00}`
    expect statement.json_at("summary.3")
      == `{"lawyer":"Cy","rate":0.00,"hours":4.00,"amount":0.00}`
    expect statement.json_at("subtotal") == "2900.00" and statement.json_at("total") == "2400.00"
    expect statement.json_at("reductions")
      == `[{"type":"write_down","on":{"task":"Research"},"amount":500.00}]`
  })
}

test "a statement's rows add up fees that were each rounded" with scenarios {
  with_server(() => {
    team = new_team("acme", ["a", "b"].map(id => samples.entry(id, "Bo", "Research", 0.1, 300)))
    team.give(team.partner, set_rate("Bo", 250.05))
    statement = team.statement()
    for at in 0..2 {
      expect statement.json_at("tasks.0.lines.{at}.amount") == "25.01"
    }

    expect team.steps() == [(1, 9.98)]
    expect statement.json_at("summary")
      == `[{"lawyer":"Bo","rate":250.05,"hours":0.20,"amount":50.02}]`
    team.give(team.partner, write_down(:bill, 100))
    expect team.statement().body
      .ends_with(`"reductions":[{"type":"write_down","on":"bill","amount":50.02}],"total":0.00}`)
  })
}

test "a statement shows the agreed rate, even if rounding leaves the fee as it was" with scenarios {
  with_server(() => {
    team = new_team("acme", [samples.entry("a", "Bo", "Research", 0.1, 300)])
    team.give(team.partner, set_rate("Bo", 299.99))
    expect team.steps() == [(1, 0)] and team.reports().traced.entries[0].reductions == []
    expect team.statement().json_at("summary")
      == `[{"lawyer":"Bo","rate":299.99,"hours":0.10,"amount":30.00}]`
  })
}

test "a statement's rows go by the bytes of each name, and then highest rate first" with scenarios {
  with_server(() => {
    sorted: List<(Text, Money)> = [("Bo", 1_000), ("Bo", 90), ("Zed", 2_000), ("al", 5), ("Éa", 7)]
    entries = sorted.map(((name, rate)) => samples.entry("{rate}", name, "Research", 1, rate))
    summary = new_team("acme", entries).reports().statement.summary
    expect summary.map(row => (row.lawyer, row.rate)) == sorted
  })
}

test "while rates are held, the statement says so and has the recorded ones" with scenarios {
  with_server(() => {
    team = new_team("acme", samples.two_rates())
    team.give(team.partner, set_rate("Bo", 250))
    team.give(team.colleague, set_rate("Bo", 240))
    statement = team.statement()
    expect statement.text_at("status") == "held" and statement.json_at("total") == "3900.00"
    expect statement.json_at("tasks.0.lines.1.time.0.rate") == "300.00"
  })
}

test "a bill with no entries has an empty statement, which only its team sees" with scenarios {
  with_server(() => {
    ann = sign_up("ann")
    path = "{open_bill(ann, "Acme", "ann")}/statement"
    expect ann.get(path).body
      == `{"client":"Acme","matter":"Acme v. Bolt","revision":0,"status":"draft",`
        + `"tasks":[],"summary":[],"subtotal":0.00,"reductions":[],"total":0.00}`
    expect sign_up("sam").get(path).status() == 404 and anonymous().get(path).status() == 401
  })
}

// ## After an upgrade

// The server. With DATA_FROM=earlier, it first saves two bills as an earlier build did.
fn main_after_upgrade() -> u8 {
  if Env.get("DATA_FROM") == "earlier" {
    odd = Entry { ..samples.entry("e", "B\no", "X\u{1b}Y", 1, 100), id: "e\u{0}" }
    earlier_bills.save_two(samples.two_rates() + [odd], [
      combine(["a", "b"]),
      cap(:entries(["a"]), 500),
    ]) catch e {
      Log.line("{e}")
      return 1
    }
  }

  main()
}

// The scene is given the approved bill and the draft. Each was at revision 7, and came to 3,500.
fn after_upgrade(scene: fn(Team, Team)) {
  scenarios.run(main_after_upgrade, settings: ["DATA_FROM=earlier"], () => {
    ann = log_in("ann")
    scene(team_of_one(ann, "/bills/final"), team_of_one(ann, "/bills/draft"))
  })
}

// The revision in each reply that has one.
fn Team.revisions(self) -> List<Int> {
  ["instructions", "client", "shares", "trace", "statement"].map(report => {
    @get(report).int_at("revision")
  })
}

test "an upgrade leaves an approved bill its revision and its statement" with scenarios {
  after_upgrade((final, _) => {
    expect final.revisions() == [7, 7, 7, 7, 7] and final.status() == "approved"
    expect final.statement().body.ends_with(
      `[{"type":"cap","on":{"lines":["a"]},"limit":500.00,"amount":500.00}],"total":3500.00}`
    )
  })
}

test "after an upgrade that changes the rules, a draft has to be read again" with scenarios {
  after_upgrade((_, draft) => {
    expect draft.statement().json_at("reductions.0.on") == `{"parts_of_lines":["a"]}`
    expect refusal(draft.try_approve(draft.partner, 7)) == "409 stale_revision"
    revision = draft.revision()
    expect revision > 7 and draft.revisions().all(each => each == revision)
    start(["DATA_FROM=now"])
    expect draft.revision() == revision
    expect draft.try_approve(draft.partner, revision).status() == 204
    start([])
    expect draft.revisions().all(each => each == revision)
    expect draft.statement().json_at("reductions.0.on") == `{"parts_of_lines":["a"]}`
  })
}

test "a stored name with a control character still shows, and instructions can use it"
    with scenarios {
  after_upgrade((_, draft) => {
    for action in [reword("e\u{0}", "Memo"), set_rate("B\no", 80), cap(:task("X\u{1b}Y"), 50)] {
      expect draft.try_give(draft.partner, action).text_at("status") == "applied"
    }

    (statement, revision) = (draft.statement(), draft.revision())
    expect statement.text_at("client") == "Ac\tme" and statement.json_at("total") == "3450.00"
    expect statement.text_at("tasks.1.task") == "X\u{1b}Y"
    expect statement.text_at("tasks.1.lines.0.id") == "e\u{0}"
    expect statement.text_at("tasks.1.lines.0.lawyers.0") == "B\no"
    expect draft.try_approve(draft.partner, revision).status() == 204
      and draft.revision() == revision
  })
}

test "a bill that's opened after an upgrade counts its revisions from 0" with scenarios {
  after_upgrade((_, _) => {
    team = new_team("bolt", samples.two_rates())
    team.give(team.partner, cap(:entries(["a"]), 500))
    start(["DATA_FROM=now"])
    expect team.try_approve(team.partner, 5).status() == 204 and team.revisions() == [5, 5, 5, 5, 5]
  })
}

fn store_account(name: Str) {
  with saved_state.Store = database.open() {
    password = members.hash_password("{name} has a long password", database)
    database.change(rules.no_caller(), (_, tx) => {
      _ = members.add_account(edit tx, name, password, database)
    })
  }
}

// The server, with data that already has an account whose name is an address.
fn main_with_address() -> u8 {
  store_account("sam@firm.example") catch e {
    Log.line("{e}")
    return 1
  }

  main()
}

test "someone whose name is an e-mail address can be taken off a team" with scenarios {
  scenarios.run(main_with_address, () => {
    login = try_log_in("sam@firm.example")
    expect login.json_at("unconfirmed") == "true"
    (ann, sam) = (sign_up("ann"), as_user("sam").with_login(login))
    team = team_of_one(ann, open_bill(sam, "Acme", "ann"))
    team.remove("sam@firm.example")
    expect sam.get(team.bill).status() == 404
  })
}

// ## Random bills

test "the replies agree with the model as instructions come and go" (seed: u64) with scenarios {
  set_time_limit(120s)
  with_server(() => {
    var rng = random.new(seed), standing = List<Instruction>(), overruled = List<Action>()
    entries = model.random_entries(edit rng)
    team = new_team("acme", entries)
    for at, action in model.random_actions(edit rng, entries) {
      reply = team.try_give(team.colleague, json.encode(action))
      if model.names_unknown_task(action, entries, standing) {
        expect refusal(reply) == "422 unknown_task"
        continue
      }

      if overruled.has(model.bare(action)) {
        expect refusal(reply) == "409 overruled"
        continue
      }

      standing.push(Instruction { number: reply.int_at("number"), action })
      if at % 3 == 2 {
        ended = standing[rng.below(standing.size)]
        if rng.below(2) == 0 {
          team.withdraw(team.colleague, ended.number)
          standing.retain(each => each.number != ended.number)
        } else {
          team.overrule(ended.number)
          standing.retain(each => model.bare(each.action) != model.bare(ended.action))
          overruled.push(model.bare(ended.action))
        }
      }

      model.compare_reports(team.reports(), entries, standing)
    }

    is_settled = team.reports().conflicts.is_empty()
    expect team.status() == if is_settled { "draft" } else { "held" }
    expect team.try_approve(team.partner, team.revision()).status()
      == if is_settled { 204 } else { 409 }
  })
}

// `ending` is its status, once it has been withdrawn or overruled.
data Order { author: TestClient, action: Action, ending: Text? = none }

test "however instructions are shared among people, each ends just when it should" (seed: u64)
    with scenarios {
  set_time_limit(120s)
  with_server(() => {
    var rng = random.new(seed), orders = List<Order>()
    entries = model.random_entries(edit rng)
    team = new_team("acme", entries)
    (partner, people) = (team.partner.name, [team.partner, team.colleague, team.staff])
    for action in model.random_actions(edit rng, entries).first_items(5) {
      for _ in 0..1 + rng.below(4) {
        author = people[rng.below(people.size)]
        reply = team.try_give(author, json.encode(action))
        if reply.status() == 201 { orders.push(Order { author, action: model.bare(action) }) }
      }
    }

    var turns = List.filled_by(orders.size, at => at)
    rng.shuffle(edit turns)
    for at in turns {
      Order { author, action, ending } = copy orders[at]
      if ending is not none { continue }
      if rng.below(3) == 0 {
        team.withdraw(author, at + 1)
        orders[at].ending = "withdrawn"
      } else {
        team.overrule(at + 1)
        for edit other in orders {
          is_spared = other.author.name == partner and author.name != partner
          if other.ending is none and other.action == action and not is_spared {
            other.ending = "overruled"
          }
        }
      }

      endings = team.statuses()
        .map(status => if status is "applied" | "held" { none } else { Text(status) })
      expect endings == orders.map(order => order.ending)
    }
  })
}

// ## Several people at once, and failures

test "instructions given at the same moment are all kept and merged" with scenarios {
  with_server(() => {
    team = new_team("acme")
    asked = [
      (team.partner, cap(research, 2_000)),
      (team.colleague, cap(research, 2_000)),
      (team.staff, remove_hours("b", 1)),
    ]

    replies =
      simulate(only: [], () => tasks.map_index(3, i => team.try_give(asked[i].0, asked[i].1)))
    expect replies.map(reply => reply.int_at("number")).sorted() == [1, 2, 3]
    expect team.statuses() == ["applied", "applied", "applied"] and team.total() == "3500.00"
  })
}

test "of an approval and an instruction that race, just one succeeds" with scenarios {
  with_server(() => {
    team = new_team("acme")
    revision = team.revision()
    statuses = simulate(only: [], () => tasks.map_index(2, i => {
      reply = if i == 0 {
        team.try_approve(team.partner, revision)
      } else {
        team.try_give(team.staff, cap(research, 2_000))
      }

      reply.status()
    }))

    expect (statuses == [204, 409] and team.total() == "4000.00")
      or (statuses == [409, 201] and team.total() == "3500.00")
  })
}

fn Team.try_give_with_key(self, i: Int) -> Reply {
  @try_give(
    @staff.with_header("idempotency-key", "key-{i}"),
    [cap(research, 2_000), discount(:bill, 10)][i],
  )
}

// This runs many times, with a crash, a power loss, a full disk or a failed sync at each step.
test "whatever fails, an acknowledged instruction is kept and a retry doesn't add it again"
    with scenarios {
  with_server(() => {
    team = new_team("acme")
    replies = simulate(() => tasks.map_index(2, i => team.try_give_with_key(i)))
    saved = team.get("instructions")
    for reply in replies {
      if reply.end is :status(201) { expect saved.body.contains(reply.body) }
    }

    expect tasks.map_index(2, i => team.try_give_with_key(i).status()) == [201, 201]
    expect team.statuses().size == 2 and team.total() == "3350.00"
  })
}

test "an approved bill and its history outlast a crash" with scenarios {
  with_server(() => {
    team = disputed_bill()
    team.give(team.staff, described(combine(["d", "c"]), "Brief"))
    team.give(team.staff, set_rate("Bo", 250))
    team.overrule(3)
    team.approve()
    paths = ["", "/instructions", "/client", "/shares", "/trace", "/statement"]
    before = paths.map(path => team.staff.get(team.bill + path).body)
    kill()
    start([])
    expect paths.map(path => team.staff.get(team.bill + path).body) == before
  })
}

// ## Every route

// A leak is recognized by the customer's name, so it's in every id and text.
fn set_up_customer(name: Str) -> Customer {
  entries = samples.month().map(
    entry => samples.entry(
      "{name}-{entry.id}",
      "{name} {entry.lawyer}",
      "{name} {entry.task}",
      1_000,  // enough for the removal of hours that the test makes up
      entry.rate,
    )
  )

  team = new_team(name, entries)

  // The test can't make up a combination, which needs two entries, so it copies the first request.
  for action in [
    described(combine(["{name}-d", "{name}-e"]), "Drafted {name}'s brief"),
    cap(:task("{name} Research"), 2_000),
    cap(:entries(["{name}-d", "{name}-e"]), 400),
    reword("{name}-a", "Read {name}'s cases"),
    move("{name}-c", "{name} Research"),
    remove_hours("{name}-b", 1),
    set_rate("{name} Bo", 250),
    write_down(:entries(["{name}-a", "{name}-b"]), 50),
    discount(:entries(["{name}-a", "{name}-b"]), 5),
    write_down(:task("{name} Research"), 50),
    discount(:task("{name} Research"), 5),
    discount(:bill, 10),
  ] {
    team.give(team.colleague, action)
  }

  spare = sign_up("{name}-spare")
  team.add(spare.name)
  Team { bill, partner, colleague, staff } = team
  Customer {
    people: [partner, colleague, staff],
    leavers: [(spare, partner.new_request("DELETE", "{bill}/team/{spare.name}", ""))],
    refused: [
      (staff, "PUT DELETE /bills/:id/team/*"),
      (staff, "POST /bills/:id/approve"),
      (staff, "POST /bills/:id/instructions/:number/overrule"),
    ],
  }
}

test "each route keeps teams apart" with scenarios {
  set_time_limit(5m)

  // The accounts are all one firm's, so anyone may be named for a team.
  exceptions: List<access_test.Exception> = [
    :shared_input("POST /bills", "responsible_partner"),
    :shared_input("PUT /bills/:id/team/:name", "name"),
  ]

  access_test.run(with_server, set_up_customer, exceptions)
}

test "nobody outside a team can tell what is done to its bill" with scenarios {
  set_time_limit(120s)
  two_worlds.run(with_server, worlds => {
    (team, rivals) = (new_team("acme"), new_team("bolt"))
    revision = team.revision()
    _ = worlds.secretly(owner: team.partner, outsiders: [rivals.partner, anonymous()], () => {
      expect team.try_record(team.partner, [samples.entry("z", "Di", "Tax", 1, 100)]).status()
        == 201
      team.give(team.partner, move("a", "Tax"))
      team.try_approve(team.partner, revision + 2)
    })

    for outsider in [rivals.partner, anonymous()] { _ = team.try_approve(outsider, revision) }

    // The rivals use the same names on a bill of their own.
    _ = rivals.try_give(rivals.partner, cap(:task("Tax"), 1))
    _ = rivals.try_give(rivals.partner, remove_hours("z", 1))
    _ = rivals.try_give(rivals.partner, move("a", "Tax"))
    _ = rivals.try_give(rivals.partner, set_rate("Di", 50))
  })
}

test "no sequence of requests breaks a rule" (seed: request_search.Seed) with scenarios {
  set_time_limit(120s)
  request_search.run(with_server, seed, set_up_customer)
}
