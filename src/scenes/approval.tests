// Approving a bill, which makes it final.
import tasks
import server/scenarios { kill, start }
import ../samples
import ./actions { cap, combine, described, discount, research, set_rate }
import ./steps { disputed_bill, new_team, refusal, with_server }

test "a bill is approved once nothing is held, at the revision that was read" with scenarios {
  with_server(() => {
    team = disputed_bill()
    disputed = team.revision()
    expect team.status() == "held"
      and refusal(team.try_approve(team.partner, disputed)) == "409 held"
    team.overrule(3)
    expect team.status() == "draft"
    expect refusal(team.try_approve(team.partner, disputed)) == "409 stale_revision"
    expect refusal(team.try_approve(team.colleague, team.revision())) == "403 not_responsible"
    team.approve()
    expect team.status() == "approved" and team.total() == "3600.00"
    expect team.staff.get(team.bill).text_at("approved_at").starts_with("2027-03-01")
  })
}

test "approval keeps the order of caps that the partner saw" with scenarios {
  with_server(() => {
    team = new_team("acme")
    team.give(team.partner, cap(research, 2_000))
    team.give(team.staff, cap(:entries(["a", "b", "c"]), 3_000))
    expect team.total() == "3500.00"
    team.approve()
    expect team.total() == "3500.00"
  })
}

test "an approved bill can't be changed" with scenarios {
  with_server(() => {
    team = new_team("acme")
    team.give(team.partner, cap(research, 2_000))
    team.approve()
    for reply in [
      team.try_give(team.partner, discount(:bill, 10)),
      team.try_record(team.staff, [samples.entry("z", "Cy", "Research", 1, 100)]),
      team.try_withdraw(team.partner, 1),
      team.try_overrule(team.partner, 1),
      team.try_approve(team.partner, team.revision()),
    ] {
      expect refusal(reply) == "409 approved"
    }

    expect team.total() == "3500.00"
  })
}

test "of an approval and an instruction that race, just one succeeds" with scenarios {
  with_server(() => {
    team = new_team("acme")
    revision = team.revision()
    statuses = simulate(only: [], () => tasks.map_index(2, i => {
      reply = if i == 0 {
        team.try_approve(team.partner, revision)
      } else {
        team.try_give(team.staff, cap(research, 2_000))
      }

      reply.status()
    }))

    expect (statuses == [204, 409] and team.total() == "4000.00")
      or (statuses == [409, 201] and team.total() == "3500.00")
  })
}

test "an approved bill and its history outlast a crash" with scenarios {
  with_server(() => {
    team = disputed_bill()
    team.give(team.staff, described(combine(["d", "c"]), "Brief"))
    team.give(team.staff, set_rate("Bo", 250))
    team.overrule(3)
    team.approve()
    paths = ["", "/instructions", "/client", "/shares", "/trace", "/statement"]
    before = paths.map(path => team.staff.get(team.bill + path).body)
    kill()
    start([])
    expect paths.map(path => team.staff.get(team.bill + path).body) == before
  })
}
