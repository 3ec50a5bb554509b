// Reductions go by the entries that they cover, however they name them.
import server/scenarios
import ../samples
import ./actions {
  a_and_b, cap, discount, drafting, move, remove_hours, research, set_rate, write_down,
}
import ./steps { new_team, refusal, with_server }

test "a write-down on a task, and the same on a list of its entries, count once" with scenarios {
  with_server(() => {
    team = new_team("acme", samples.week())
    team.give(team.partner, write_down(research, 500))
    team.give(team.colleague, write_down(a_and_b, 500))
    expect team.statuses() == ["applied", "applied"] and team.total() == "3000.00"
    expect team.credited() == [800, 1_200, 1_000] and team.steps() == [(1, 500)]
    team.withdraw(team.partner, 1)
    expect team.credited() == [800, 1_200, 1_000] and team.steps() == [(2, 500)]
  })
}

test "equal discounts count once for just as long as they cover the same entries" with scenarios {
  with_server(() => {
    team = new_team("acme", samples.week())
    team.give(team.partner, discount(:bill, 10))
    team.give(team.colleague, discount(research, 10))
    expect team.total() == "2925.00"
    team.give(team.partner, remove_hours("c", 4))
    expect team.total() == "2250.00" and team.credited() == [900, 1_350, 0]
    team.record([samples.entry("d", "Cy", "Drafting", 4, 250)])
    expect team.total() == "2925.00"
  })
}

test "different discounts on a task and on a list of its entries are held" with scenarios {
  with_server(() => {
    team = new_team("acme", samples.week())
    team.give(team.partner, discount(research, 10))
    team.give(team.colleague, discount(a_and_b, 20))
    expect team.statuses() == ["held", "held"] and team.total() == "3500.00"
    expect team.conflicts() == `[{"reason":"discounts_differ","instructions":[1,2]}]`
    expect refusal(team.try_approve(team.partner, team.revision())) == "409 held"
    team.overrule(2)
    expect team.total() == "3250.00"
  })
}

test "renaming a task holds its cap, until the cap follows it" with scenarios {
  with_server(() => {
    team = new_team("acme", samples.week())
    team.give(team.partner, cap(research, 1_500))
    expect team.total() == "2500.00"
    team.give(team.colleague, move("a", "Legal research"))
    expect team.conflicts() == "[]" and team.total() == "3500.00"
    team.give(team.colleague, move("b", "Legal research"))
    expect team.statuses() == ["held", "applied", "applied"] and team.status() == "held"
    expect team.conflicts() == `[{"reason":"task_is_empty","instructions":[1]}]`
    expect refusal(team.try_approve(team.partner, team.revision())) == "409 held"
    team.give(team.partner, cap(:task("Legal research"), 1_500))
    team.withdraw(team.partner, 1)
    expect team.total() == "2500.00"
    team.approve()
  })
}

test "a task's write-down goes before one on a wider list" with scenarios {
  with_server(() => {
    team = new_team("acme", samples.week())
    team.give(team.partner, write_down(:entries(["a", "b", "c"]), 1_400))
    team.give(team.colleague, write_down(research, 2_000))
    expect team.steps() == [(2, 2_000), (1, 1_400)]
    expect team.total() == "100.00" and team.credited() == [13.33, 20, 66.67]
  })
}

test "free work keeps two discounts apart, until its hours are removed" with scenarios {
  with_server(() => {
    team = new_team("acme", samples.two_rates())
    team.give(team.partner, set_rate("Cy", 0))
    team.give(team.partner, discount(drafting, 10))
    team.give(team.colleague, discount(:entries(["d"]), 10))
    on_d = `{"type":"discount","on":{"lines":["d"]},"percent":10.00,"amount":40.00}`
    on_drafting = `{"type":"discount","on":{"task":"Drafting"},"percent":10.00,"amount":`
    expect team.statement().json_at("reductions") == "[{on_d},{on_drafting}36.00}]"
    expect team.statement().json_at("total") == "2824.00"
    team.give(team.partner, remove_hours("c", 4))
    expect team.statement().json_at("reductions") == "[{on_drafting}40.00}]"
    expect team.statement().json_at("total") == "2860.00"
    expect team.statuses() == ["applied", "applied", "applied", "applied"]
  })
}

test "with caps that partly overlap, a discount can raise the total" with scenarios {
  with_server(() => {
    team = new_team("acme", samples.two_rates())
    team.give(team.partner, cap(a_and_b, 1_000))
    team.give(team.colleague, cap(:entries(["b", "c"]), 1_000))
    expect team.total() == "1800.00"
    team.give(team.partner, discount(:entries(["b"]), 100))
    expect team.total() == "2400.00" and team.steps() == [(3, 1_500), (1, 0), (2, 0)]
    expect team.credited() == [1_000, 400, 1_000]
  })
}
