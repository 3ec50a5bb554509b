// Giving instructions, and ending them.
import tasks
import server/scenarios
import ../samples
import ./actions {
  a_and_b, cap, combine, described, discount, move, remove_hours, research, write_down,
}
import ./steps { disputed_bill, new_team, open_bill, refusal, Team, with_server }

// ## Giving

test "two people giving the same instruction reduce the bill once" with scenarios {
  with_server(() => {
    team = new_team("acme")
    (action, total) = each((cap(research, 2_000), "3500.00"), (discount(:bill, 10), "3600.00"))
    first = team.try_give(team.partner, action)
    expect first.status() == 201 and first.text_at("status") == "applied"
    second = team.try_give(team.colleague, action)
    expect second.int_at("same_as") == 1 and second.text_at("by") == "acme-colleague"
    expect team.total() == total and team.get("shares").json_at("total") == total
  })
}

test "the order in which entries are named doesn't make an instruction different" with scenarios {
  with_server(() => {
    team = new_team("acme")
    team.give(team.partner, write_down(:entries(["d", "e"]), 50))
    team.give(team.staff, `{"type":"write_down","on":{"entries":["e","d"]},"amount":50.00}`)
    expect team.total() == "3950.00"
  })
}

test "an instruction that makes no sense on the bill is refused" with scenarios {
  with_server(() => {
    team = new_team("acme")
    for (action, expected) in [
      (cap(:task("research"), 1), "422 unknown_task"),
      (cap(:entries(["a", "z"]), 1), "422 unknown_entry"),
      (combine(["a", "z"]), "422 unknown_entry"),
      (move("z", "Drafting"), "422 unknown_entry"),
      (remove_hours("z", 1), "422 unknown_entry"),
      (remove_hours("a", 2.01), "422 too_many_hours"),
    ] {
      expect refusal(team.try_give(team.staff, action)) == expected
    }

    for action in [
      cap(:entries([]), 1),
      cap(:bill, -1),
      discount(:bill, 100.01),
      `{"type":"discount","percent":10}`,
      remove_hours("a", 0),
      combine(["a", "a"]),
      `{"type":"surcharge"}`,
    ] {
      expect team.try_give(team.staff, action).status() == 400
    }

    expect team.get("instructions").int_at("instructions.size") == 0
  })
}

test "instructions given at the same moment are all kept and merged" with scenarios {
  with_server(() => {
    team = new_team("acme")
    asked = [
      (team.partner, cap(research, 2_000)),
      (team.colleague, cap(research, 2_000)),
      (team.staff, remove_hours("b", 1)),
    ]

    replies =
      simulate(only: [], () => tasks.map_index(3, i => team.try_give(asked[i].0, asked[i].1)))
    expect replies.map(reply => reply.int_at("number")).sorted() == [1, 2, 3]
    expect team.statuses() == ["applied", "applied", "applied"] and team.total() == "3500.00"
  })
}

// ## Contradictions

test "contradictory instructions are held, along with their repeats" with scenarios {
  with_server(() => {
    team = disputed_bill()
    expect team.statuses() == ["held", "held", "held"] and team.total() == "4000.00"
    expect team.conflicts() == `[{"reason":"discounts_differ","instructions":[1,3]}]`
  })
}

test "the responsible partner settles a contradiction by overruling one side" with scenarios {
  with_server(() => {
    team = disputed_bill()
    expect refusal(team.try_overrule(team.staff, 2)) == "403 not_responsible"
    team.overrule(2)
    expect team.statuses() == ["held", "overruled", "held"] and team.total() == "4000.00"
    team.overrule(1)
    expect team.statuses() == ["overruled", "overruled", "applied"] and team.total() == "3200.00"
    expect team.get("instructions").text_at("instructions.1.ended_by") == "acme-partner"
    expect refusal(team.try_overrule(team.partner, 2)) == "409 already_ended"
    expect team.try_overrule(team.partner, 4).status() == 404
  })
}

// ## Withdrawing

test "an author withdraws only their own instruction" with scenarios {
  with_server(() => {
    team = disputed_bill()
    expect refusal(team.try_withdraw(team.staff, 1)) == "403 not_author"
    team.withdraw(team.partner, 1)
    expect team.statuses() == ["withdrawn", "held", "held"]
    team.withdraw(team.staff, 3)
    expect team.statuses() == ["withdrawn", "applied", "withdrawn"] and team.total() == "3600.00"
    expect refusal(team.try_withdraw(team.staff, 3)) == "409 already_ended"
  })
}

// ## Overruling

test "overruling a colleague's cap leaves the partner's own" with scenarios {
  with_server(() => {
    team = new_team("acme", samples.two_rates())
    team.give(team.colleague, described(cap(research, 2_000), "Bo was slow"))
    team.give(team.partner, described(cap(research, 2_000), "Budget agreed"))
    team.give(team.colleague, cap(research, 2_000))
    expect team.listed_reductions() == ["500.00 Bo was slow"]
    team.overrule(1)
    expect team.statuses() == ["overruled", "applied", "overruled"]
    expect not team.get("instructions").contains("same_as")
    expect team.listed_reductions() == ["500.00 Budget agreed"]
    expect team.statement().json_at("total") == "3400.00"
    expect refusal(team.try_give(team.colleague, cap(research, 2_000))) == "409 overruled"
  })
}

test "the partner's instruction stays held when a colleague's is overruled, and her own ends all"
    with scenarios {
  with_server(() => {
    team = new_team("acme", samples.two_rates())
    for author in [team.colleague, team.partner] { team.give(author, remove_hours("b", 1)) }
    team.give(team.colleague, remove_hours("b", 2))
    expect team.statuses() == ["held", "held", "held"]
    team.overrule(1)
    expect team.statuses() == ["overruled", "held", "held"] and team.total() == "3900.00"
    expect team.conflicts() == `[{"reason":"hours_differ","instructions":[2,3]}]`
    team.overrule(3)
    expect team.total() == "3600.00"

    for author in [team.colleague, team.partner, team.partner] {
      team.give(author, discount(:bill, 10))
    }

    team.overrule(5)
    expect team.statuses()[3..] == ["overruled", "overruled", "overruled"]
    expect team.total() == "3600.00"
  })
}

test "only the responsible partner can give an overruled instruction again" with scenarios {
  with_server(() => {
    team = new_team("acme", samples.week())
    again = write_down(:entries(["b", "a"]), 500)
    team.give(team.colleague, write_down(a_and_b, 500))
    team.overrule(1)
    before = team.get("instructions").body
    for author in [team.colleague, team.staff] {
      expect refusal(team.try_give(author, again)) == "409 overruled"
    }

    expect team.get("instructions").body == before
    expect team.try_give(team.partner, again).text_at("status") == "applied"
    expect team.total() == "3000.00"
    expect refusal(team.try_give(team.staff, again)) == "409 overruled"
  })
}

test "an instruction that was withdrawn, or overruled on another bill, can be given"
    with scenarios {
  with_server(() => {
    team = new_team("acme")
    other = Team { ..team, bill: open_bill(team.staff, "Bolt", team.partner.name) }
    for each in [team, other] { each.give(team.staff, discount(:bill, 10)) }
    team.withdraw(team.staff, 1)
    other.overrule(1)
    team.give(team.staff, discount(:bill, 10))
  })
}
