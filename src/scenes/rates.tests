// Agreed rates.
import server/scenarios
import ../samples
import ./actions { Number, remove_hours, set_rate }
import ./steps { bill_with_every_stage, new_team, refusal, with_server }

test "an agreed rate lowers its lawyer's dearer entries once, even those added later"
    with scenarios {
  with_server(() => {
    team = new_team("acme", samples.two_rates())
    team.give(team.partner, set_rate("Bo", 250))
    expect team.total() == "3650.00" and team.steps() == [(1, 250)]
    expect team.get("shares").json_at("shares.1")
      == `{"lawyer":"Bo","recorded_hours":7.00,"recorded_value":1900.00,"billed_hours":7.00,"credited":1650.00}`
    once = team.reports()
    expect once.traced.entries.map(entry => entry.reductions.size) == [0, 1, 0, 0]
    expect once.traced.entries.map(entry => entry.recorded) == samples.two_rates()
    again = team.try_give(team.colleague, `{"type":"set_rate","lawyer":"Bo","rate":250.00}`)
    expect again.text_at("status") == "applied" and again.int_at("same_as") == 1
    expect team.reports() == once
    team.record([samples.entry("e", "Bo", "Drafting", 1, 300)])
    expect team.total() == "3900.00"
  })
}

test "different rates for one lawyer are held, until one is overruled" with scenarios {
  with_server(() => {
    team = new_team("acme", samples.two_rates())
    team.give(team.partner, set_rate("Bo", 250))
    team.give(team.colleague, set_rate("Bo", 240))
    expect team.statuses() == ["held", "held"] and team.total() == "3900.00"
    expect team.conflicts() == `[{"reason":"rates_differ","instructions":[1,2]}]`
    expect refusal(team.try_approve(team.partner, team.revision())) == "409 held"
    team.overrule(2)
    expect team.total() == "3650.00"
    expect refusal(team.try_give(team.colleague, set_rate("Bo", 240))) == "409 overruled"
    team.withdraw(team.partner, 1)
    expect team.total() == "3900.00"
  })
}

test "different rates are held even if they'd lower nothing, and another lawyer's isn't"
    with scenarios {
  with_server(() => {
    team = new_team("acme", samples.two_rates())
    for rate in [Number(300), 400, 100_000] { team.give(team.staff, set_rate("Bo", rate)) }
    team.give(team.staff, set_rate("Cy", 200))
    expect team.conflicts() == `[{"reason":"rates_differ","instructions":[1,2,3]}]`
    expect team.steps() == [(4, 200)]
  })
}

test "a rate is for a lawyer on the bill, and has an entry's limits" with scenarios {
  with_server(() => {
    team = new_team("acme", samples.two_rates())
    expect refusal(team.try_give(team.staff, set_rate("bo", 250))) == "422 unknown_lawyer"
    for rate in [Number(-1), 250.001, 100_000.01] {
      expect team.try_give(team.staff, set_rate("Bo", rate)).status() == 400
    }

    expect team.statuses() == []
    team.give(team.staff, remove_hours("c", 4))
    team.give(team.staff, set_rate("Cy", 100))
    expect team.steps() == [(1, 1_000), (2, 0)]
  })
}

test "a rate applies after removed hours, and before discounts and caps" with scenarios {
  with_server(() => {
    team = bill_with_every_stage()
    expect team.steps() == [(4, 300), (3, 200), (2, 340), (1, 300)]
    expect team.credited() == [750, 1_110, 900]
    expect team.reports().client.tasks[0].lines[1].amount == 750
  })
}
