// These tests run the real server on a simulated network, disk and clock.
import json
import random
import tasks
import server/access_test { Customer }
import server/request_search
import server/rules
import server/scenarios { anonymous, as_user, kill, Reply, start, TestClient }
import server/two_worlds
import ./earlier_bills
import ./entries { Entry }
import ./instructions { Action, Instruction }
import ./model
import ./samples
import ./scenes/actions {
  a_and_b, cap, combine, described, discount, move, remove_hours, research, reword, set_rate,
  write_down,
}
import ./scenes/steps {
  disputed_bill, log_in, new_team, open_bill, refusal, sign_up, Team, team_of_one, try_log_in,
  with_server,
}

// ## Instructions

test "two people giving the same instruction reduce the bill once" with scenarios {
  with_server(() => {
    team = new_team("acme")
    (action, total) = each((cap(research, 2_000), "3500.00"), (discount(:bill, 10), "3600.00"))
    first = team.try_give(team.partner, action)
    expect first.status() == 201 and first.text_at("status") == "applied"
    second = team.try_give(team.colleague, action)
    expect second.int_at("same_as") == 1 and second.text_at("by") == "acme-colleague"
    expect team.total() == total and team.get("shares").json_at("total") == total
  })
}

test "the order in which entries are named doesn't make an instruction different" with scenarios {
  with_server(() => {
    team = new_team("acme")
    team.give(team.partner, write_down(:entries(["d", "e"]), 50))
    team.give(team.staff, `{"type":"write_down","on":{"entries":["e","d"]},"amount":50.00}`)
    expect team.total() == "3950.00"
  })
}

test "an instruction that makes no sense on the bill is refused" with scenarios {
  with_server(() => {
    team = new_team("acme")
    for (action, expected) in [
      (cap(:task("research"), 1), "422 unknown_task"),
      (cap(:entries(["a", "z"]), 1), "422 unknown_entry"),
      (combine(["a", "z"]), "422 unknown_entry"),
      (move("z", "Drafting"), "422 unknown_entry"),
      (remove_hours("z", 1), "422 unknown_entry"),
      (remove_hours("a", 2.01), "422 too_many_hours"),
    ] {
      expect refusal(team.try_give(team.staff, action)) == expected
    }

    for action in [
      cap(:entries([]), 1),
      cap(:bill, -1),
      discount(:bill, 100.01),
      `{"type":"discount","percent":10}`,
      remove_hours("a", 0),
      combine(["a", "a"]),
      `{"type":"surcharge"}`,
    ] {
      expect team.try_give(team.staff, action).status() == 400
    }

    expect team.get("instructions").int_at("instructions.size") == 0
  })
}

// ## Contradictions

test "contradictory instructions are held, along with their repeats" with scenarios {
  with_server(() => {
    team = disputed_bill()
    expect team.statuses() == ["held", "held", "held"] and team.total() == "4000.00"
    expect team.conflicts() == `[{"reason":"discounts_differ","instructions":[1,3]}]`
  })
}

test "the responsible partner settles a contradiction by overruling one side" with scenarios {
  with_server(() => {
    team = disputed_bill()
    expect refusal(team.try_overrule(team.staff, 2)) == "403 not_responsible"
    team.overrule(2)
    expect team.statuses() == ["held", "overruled", "held"] and team.total() == "4000.00"
    team.overrule(1)
    expect team.statuses() == ["overruled", "overruled", "applied"] and team.total() == "3200.00"
    expect team.get("instructions").text_at("instructions.1.ended_by") == "acme-partner"
    expect refusal(team.try_overrule(team.partner, 2)) == "409 already_ended"
    expect team.try_overrule(team.partner, 4).status() == 404
  })
}

test "overruling a colleague's cap leaves the partner's own" with scenarios {
  with_server(() => {
    team = new_team("acme", samples.two_rates())
    team.give(team.colleague, described(cap(research, 2_000), "Bo was slow"))
    team.give(team.partner, described(cap(research, 2_000), "Budget agreed"))
    team.give(team.colleague, cap(research, 2_000))
    expect team.explained() == ["500.00 Bo was slow"]
    team.overrule(1)
    expect team.statuses() == ["overruled", "applied", "overruled"]
    expect not team.get("instructions").contains("same_as")
    expect team.explained() == ["500.00 Budget agreed"]
    expect team.statement().json_at("total") == "3400.00"
    expect refusal(team.try_give(team.colleague, cap(research, 2_000))) == "409 overruled"
  })
}

test "the partner's instruction stays held when a colleague's is overruled, and her own ends all"
    with scenarios {
  with_server(() => {
    team = new_team("acme", samples.two_rates())
    for author in [team.colleague, team.partner] { team.give(author, remove_hours("b", 1)) }
    team.give(team.colleague, remove_hours("b", 2))
    expect team.statuses() == ["held", "held", "held"]
    team.overrule(1)
    expect team.statuses() == ["overruled", "held", "held"] and team.total() == "3900.00"
    expect team.conflicts() == `[{"reason":"hours_differ","instructions":[2,3]}]`
    team.overrule(3)
    expect team.total() == "3600.00"

    for author in [team.colleague, team.partner, team.partner] {
      team.give(author, discount(:bill, 10))
    }

    team.overrule(5)
    expect team.statuses()[3..] == ["overruled", "overruled", "overruled"]
    expect team.total() == "3600.00"
  })
}

test "only the responsible partner can give an overruled instruction again" with scenarios {
  with_server(() => {
    team = new_team("acme", samples.week())
    again = write_down(:entries(["b", "a"]), 500)
    team.give(team.colleague, write_down(a_and_b, 500))
    team.overrule(1)
    before = team.get("instructions").body
    for author in [team.colleague, team.staff] {
      expect refusal(team.try_give(author, again)) == "409 overruled"
    }

    expect team.get("instructions").body == before
    expect team.try_give(team.partner, again).text_at("status") == "applied"
    expect team.total() == "3000.00"
    expect refusal(team.try_give(team.staff, again)) == "409 overruled"
  })
}

test "an instruction that was withdrawn, or overruled on another bill, can be given"
    with scenarios {
  with_server(() => {
    team = new_team("acme")
    other = Team { ..team, bill: open_bill(team.staff, "Bolt", team.partner.name) }
    for each in [team, other] { each.give(team.staff, discount(:bill, 10)) }
    team.withdraw(team.staff, 1)
    other.overrule(1)
    team.give(team.staff, discount(:bill, 10))
  })
}

test "an author withdraws only their own instruction" with scenarios {
  with_server(() => {
    team = disputed_bill()
    expect refusal(team.try_withdraw(team.staff, 1)) == "403 not_author"
    team.withdraw(team.partner, 1)
    expect team.statuses() == ["withdrawn", "held", "held"]
    team.withdraw(team.staff, 3)
    expect team.statuses() == ["withdrawn", "applied", "withdrawn"] and team.total() == "3600.00"
    expect refusal(team.try_withdraw(team.staff, 3)) == "409 already_ended"
  })
}

// ## Approval

test "a bill is approved once nothing is held, at the revision that was read" with scenarios {
  with_server(() => {
    team = disputed_bill()
    disputed = team.revision()
    expect team.status() == "held"
      and refusal(team.try_approve(team.partner, disputed)) == "409 held"
    team.overrule(3)
    expect team.status() == "draft"
    expect refusal(team.try_approve(team.partner, disputed)) == "409 stale_revision"
    expect refusal(team.try_approve(team.colleague, team.revision())) == "403 not_responsible"
    team.approve()
    expect team.status() == "approved" and team.total() == "3600.00"
    expect team.staff.get(team.bill).text_at("approved_at").starts_with("2027-03-01")
  })
}

test "approval keeps the order of caps that the partner saw" with scenarios {
  with_server(() => {
    team = new_team("acme")
    team.give(team.partner, cap(research, 2_000))
    team.give(team.staff, cap(:entries(["a", "b", "c"]), 3_000))
    expect team.total() == "3500.00"
    team.approve()
    expect team.total() == "3500.00"
  })
}

test "an approved bill can't be changed" with scenarios {
  with_server(() => {
    team = new_team("acme")
    team.give(team.partner, cap(research, 2_000))
    team.approve()
    for reply in [
      team.try_give(team.partner, discount(:bill, 10)),
      team.try_record(team.staff, [samples.entry("z", "Cy", "Research", 1, 100)]),
      team.try_withdraw(team.partner, 1),
      team.try_overrule(team.partner, 1),
      team.try_approve(team.partner, team.revision()),
    ] {
      expect refusal(reply) == "409 approved"
    }

    expect team.total() == "3500.00"
  })
}

// ## Reductions, by the entries that they cover

test "a write-down on a task, and the same on a list of its entries, count once" with scenarios {
  with_server(() => {
    team = new_team("acme", samples.week())
    team.give(team.partner, write_down(research, 500))
    team.give(team.colleague, write_down(a_and_b, 500))
    expect team.statuses() == ["applied", "applied"] and team.total() == "3000.00"
    expect team.credited() == [800, 1_200, 1_000] and team.steps() == [(1, 500)]
    team.withdraw(team.partner, 1)
    expect team.credited() == [800, 1_200, 1_000] and team.steps() == [(2, 500)]
  })
}

test "equal discounts count once for just as long as they cover the same entries" with scenarios {
  with_server(() => {
    team = new_team("acme", samples.week())
    team.give(team.partner, discount(:bill, 10))
    team.give(team.colleague, discount(research, 10))
    expect team.total() == "2925.00"
    team.give(team.partner, remove_hours("c", 4))
    expect team.total() == "2250.00" and team.credited() == [900, 1_350, 0]
    team.record([samples.entry("d", "Cy", "Drafting", 4, 250)])
    expect team.total() == "2925.00"
  })
}

test "different discounts on a task and on a list of its entries are held" with scenarios {
  with_server(() => {
    team = new_team("acme", samples.week())
    team.give(team.partner, discount(research, 10))
    team.give(team.colleague, discount(a_and_b, 20))
    expect team.statuses() == ["held", "held"] and team.total() == "3500.00"
    expect team.conflicts() == `[{"reason":"discounts_differ","instructions":[1,2]}]`
    expect refusal(team.try_approve(team.partner, team.revision())) == "409 held"
    team.overrule(2)
    expect team.total() == "3250.00"
  })
}

test "renaming a task holds its cap, until the cap follows it" with scenarios {
  with_server(() => {
    team = new_team("acme", samples.week())
    team.give(team.partner, cap(research, 1_500))
    expect team.total() == "2500.00"
    team.give(team.colleague, move("a", "Legal research"))
    expect team.conflicts() == "[]" and team.total() == "3500.00"
    team.give(team.colleague, move("b", "Legal research"))
    expect team.statuses() == ["held", "applied", "applied"] and team.status() == "held"
    expect team.conflicts() == `[{"reason":"task_is_empty","instructions":[1]}]`
    expect refusal(team.try_approve(team.partner, team.revision())) == "409 held"
    team.give(team.partner, cap(:task("Legal research"), 1_500))
    team.withdraw(team.partner, 1)
    expect team.total() == "2500.00"
    team.approve()
  })
}

test "a task's write-down goes before one on a wider list" with scenarios {
  with_server(() => {
    team = new_team("acme", samples.week())
    team.give(team.partner, write_down(:entries(["a", "b", "c"]), 1_400))
    team.give(team.colleague, write_down(research, 2_000))
    expect team.steps() == [(2, 2_000), (1, 1_400)]
    expect team.total() == "100.00" and team.credited() == [13.33, 20, 66.67]
  })
}

// ## After an upgrade

// The server. With DATA_FROM=earlier, it first saves two bills as an earlier build did.
fn main_after_upgrade() -> u8 {
  if Env.get("DATA_FROM") == "earlier" {
    odd = Entry { ..samples.entry("e", "B\no", "X\u{1b}Y", 1, 100), id: "e\u{0}" }
    earlier_bills.save_two(samples.two_rates() + [odd], [
      combine(["a", "b"]),
      cap(:entries(["a"]), 500),
    ]) catch e {
      Log.line("{e}")
      return 1
    }
  }

  main()
}

// The scene is given the approved bill and the draft. Each was at revision 7, and came to 3,500.
fn after_upgrade(scene: fn(Team, Team)) {
  scenarios.run(main_after_upgrade, settings: ["DATA_FROM=earlier"], () => {
    ann = log_in("ann")
    scene(team_of_one(ann, "/bills/final"), team_of_one(ann, "/bills/draft"))
  })
}

// The revision in each reply that has one.
fn Team.revisions(self) -> List<Int> {
  ["instructions", "client", "shares", "trace", "statement"].map(report => {
    @get(report).int_at("revision")
  })
}

test "an upgrade leaves an approved bill its revision and its statement" with scenarios {
  after_upgrade((final, _) => {
    expect final.revisions() == [7, 7, 7, 7, 7] and final.status() == "approved"
    expect final.statement().body.ends_with(
      `[{"type":"cap","on":{"lines":["a"]},"limit":500.00,"amount":500.00}],"total":3500.00}`
    )
  })
}

test "after an upgrade that changes the rules, a draft has to be read again" with scenarios {
  after_upgrade((_, draft) => {
    expect draft.statement().json_at("reductions.0.on") == `{"parts_of_lines":["a"]}`
    expect refusal(draft.try_approve(draft.partner, 7)) == "409 stale_revision"
    revision = draft.revision()
    expect revision > 7 and draft.revisions().all(each => each == revision)
    start(["DATA_FROM=now"])
    expect draft.revision() == revision
    expect draft.try_approve(draft.partner, revision).status() == 204
    start([])
    expect draft.revisions().all(each => each == revision)
    expect draft.statement().json_at("reductions.0.on") == `{"parts_of_lines":["a"]}`
  })
}

test "a stored name with a control character still shows, and instructions can use it"
    with scenarios {
  after_upgrade((_, draft) => {
    for action in [reword("e\u{0}", "Memo"), set_rate("B\no", 80), cap(:task("X\u{1b}Y"), 50)] {
      expect draft.try_give(draft.partner, action).text_at("status") == "applied"
    }

    (statement, revision) = (draft.statement(), draft.revision())
    expect statement.text_at("client") == "Ac\tme" and statement.json_at("total") == "3450.00"
    expect statement.text_at("tasks.1.task") == "X\u{1b}Y"
    expect statement.text_at("tasks.1.lines.0.id") == "e\u{0}"
    expect statement.text_at("tasks.1.lines.0.lawyers.0") == "B\no"
    expect draft.try_approve(draft.partner, revision).status() == 204
      and draft.revision() == revision
  })
}

test "a bill that's opened after an upgrade counts its revisions from 0" with scenarios {
  after_upgrade((_, _) => {
    team = new_team("bolt", samples.two_rates())
    team.give(team.partner, cap(:entries(["a"]), 500))
    start(["DATA_FROM=now"])
    expect team.try_approve(team.partner, 5).status() == 204 and team.revisions() == [5, 5, 5, 5, 5]
  })
}

fn store_account(name: Str) {
  with saved_state.Store = database.open() {
    password = members.hash_password("{name} has a long password", database)
    database.change(rules.no_caller(), (_, tx) => {
      _ = members.add_account(edit tx, name, password, database)
    })
  }
}

// The server, with data that already has an account whose name is an address.
fn main_with_address() -> u8 {
  store_account("sam@firm.example") catch e {
    Log.line("{e}")
    return 1
  }

  main()
}

test "someone whose name is an e-mail address can be taken off a team" with scenarios {
  scenarios.run(main_with_address, () => {
    login = try_log_in("sam@firm.example")
    expect login.json_at("unconfirmed") == "true"
    (ann, sam) = (sign_up("ann"), as_user("sam").with_login(login))
    team = team_of_one(ann, open_bill(sam, "Acme", "ann"))
    team.remove("sam@firm.example")
    expect sam.get(team.bill).status() == 404
  })
}

// ## Random bills

test "the replies agree with the model as instructions come and go" (seed: u64) with scenarios {
  set_time_limit(120s)
  with_server(() => {
    var rng = random.new(seed), standing = List<Instruction>(), overruled = List<Action>()
    entries = model.random_entries(edit rng)
    team = new_team("acme", entries)
    for at, action in model.random_actions(edit rng, entries) {
      reply = team.try_give(team.colleague, json.encode(action))
      if model.names_unknown_task(action, entries, standing) {
        expect refusal(reply) == "422 unknown_task"
        continue
      }

      if overruled.has(model.bare(action)) {
        expect refusal(reply) == "409 overruled"
        continue
      }

      standing.push(Instruction { number: reply.int_at("number"), action })
      if at % 3 == 2 {
        ended = standing[rng.below(standing.size)]
        if rng.below(2) == 0 {
          team.withdraw(team.colleague, ended.number)
          standing.retain(each => each.number != ended.number)
        } else {
          team.overrule(ended.number)
          standing.retain(each => model.bare(each.action) != model.bare(ended.action))
          overruled.push(model.bare(ended.action))
        }
      }

      model.compare_reports(team.reports(), entries, standing)
    }

    is_settled = team.reports().conflicts.is_empty()
    expect team.status() == if is_settled { "draft" } else { "held" }
    expect team.try_approve(team.partner, team.revision()).status()
      == if is_settled { 204 } else { 409 }
  })
}

// `ending` is its status, once it has been withdrawn or overruled.
data Order { author: TestClient, action: Action, ending: Text? = none }

test "however instructions are shared among people, each ends just when it should" (seed: u64)
    with scenarios {
  set_time_limit(120s)
  with_server(() => {
    var rng = random.new(seed), orders = List<Order>()
    entries = model.random_entries(edit rng)
    team = new_team("acme", entries)
    (partner, people) = (team.partner.name, [team.partner, team.colleague, team.staff])
    for action in model.random_actions(edit rng, entries).first_items(5) {
      for _ in 0..1 + rng.below(4) {
        author = people[rng.below(people.size)]
        reply = team.try_give(author, json.encode(action))
        if reply.status() == 201 { orders.push(Order { author, action: model.bare(action) }) }
      }
    }

    var turns = List.filled_by(orders.size, at => at)
    rng.shuffle(edit turns)
    for at in turns {
      Order { author, action, ending } = copy orders[at]
      if ending is not none { continue }
      if rng.below(3) == 0 {
        team.withdraw(author, at + 1)
        orders[at].ending = "withdrawn"
      } else {
        team.overrule(at + 1)
        for edit other in orders {
          is_spared = other.author.name == partner and author.name != partner
          if other.ending is none and other.action == action and not is_spared {
            other.ending = "overruled"
          }
        }
      }

      endings = team.statuses()
        .map(status => if status is "applied" | "held" { none } else { Text(status) })
      expect endings == orders.map(order => order.ending)
    }
  })
}

// ## Several people at once, and failures

test "instructions given at the same moment are all kept and merged" with scenarios {
  with_server(() => {
    team = new_team("acme")
    asked = [
      (team.partner, cap(research, 2_000)),
      (team.colleague, cap(research, 2_000)),
      (team.staff, remove_hours("b", 1)),
    ]

    replies =
      simulate(only: [], () => tasks.map_index(3, i => team.try_give(asked[i].0, asked[i].1)))
    expect replies.map(reply => reply.int_at("number")).sorted() == [1, 2, 3]
    expect team.statuses() == ["applied", "applied", "applied"] and team.total() == "3500.00"
  })
}

test "of an approval and an instruction that race, just one succeeds" with scenarios {
  with_server(() => {
    team = new_team("acme")
    revision = team.revision()
    statuses = simulate(only: [], () => tasks.map_index(2, i => {
      reply = if i == 0 {
        team.try_approve(team.partner, revision)
      } else {
        team.try_give(team.staff, cap(research, 2_000))
      }

      reply.status()
    }))

    expect (statuses == [204, 409] and team.total() == "4000.00")
      or (statuses == [409, 201] and team.total() == "3500.00")
  })
}

fn Team.try_give_with_key(self, i: Int) -> Reply {
  @try_give(
    @staff.with_header("idempotency-key", "key-{i}"),
    [cap(research, 2_000), discount(:bill, 10)][i],
  )
}

// This runs many times, with a crash, a power loss, a full disk or a failed sync at each step.
test "whatever fails, an acknowledged instruction is kept and a retry doesn't add it again"
    with scenarios {
  with_server(() => {
    team = new_team("acme")
    replies = simulate(() => tasks.map_index(2, i => team.try_give_with_key(i)))
    saved = team.get("instructions")
    for reply in replies {
      if reply.end is :status(201) { expect saved.body.contains(reply.body) }
    }

    expect tasks.map_index(2, i => team.try_give_with_key(i).status()) == [201, 201]
    expect team.statuses().size == 2 and team.total() == "3350.00"
  })
}

test "an approved bill and its history outlast a crash" with scenarios {
  with_server(() => {
    team = disputed_bill()
    team.give(team.staff, described(combine(["d", "c"]), "Brief"))
    team.give(team.staff, set_rate("Bo", 250))
    team.overrule(3)
    team.approve()
    paths = ["", "/instructions", "/client", "/shares", "/trace", "/statement"]
    before = paths.map(path => team.staff.get(team.bill + path).body)
    kill()
    start([])
    expect paths.map(path => team.staff.get(team.bill + path).body) == before
  })
}

// ## Every route

// A leak is recognized by the customer's name, so it's in every id and text.
fn set_up_customer(name: Str) -> Customer {
  entries = samples.month().map(
    entry => samples.entry(
      "{name}-{entry.id}",
      "{name} {entry.lawyer}",
      "{name} {entry.task}",
      1_000,  // enough for the removal of hours that the test makes up
      entry.rate,
    )
  )

  team = new_team(name, entries)

  // The test can't make up a combination, which needs two entries, so it copies the first request.
  for action in [
    described(combine(["{name}-d", "{name}-e"]), "Drafted {name}'s brief"),
    cap(:task("{name} Research"), 2_000),
    cap(:entries(["{name}-d", "{name}-e"]), 400),
    reword("{name}-a", "Read {name}'s cases"),
    move("{name}-c", "{name} Research"),
    remove_hours("{name}-b", 1),
    set_rate("{name} Bo", 250),
    write_down(:entries(["{name}-a", "{name}-b"]), 50),
    discount(:entries(["{name}-a", "{name}-b"]), 5),
    write_down(:task("{name} Research"), 50),
    discount(:task("{name} Research"), 5),
    discount(:bill, 10),
  ] {
    team.give(team.colleague, action)
  }

  spare = sign_up("{name}-spare")
  team.add(spare.name)
  Team { bill, partner, colleague, staff } = team
  Customer {
    people: [partner, colleague, staff],
    leavers: [(spare, partner.new_request("DELETE", "{bill}/team/{spare.name}", ""))],
    refused: [
      (staff, "PUT DELETE /bills/:id/team/*"),
      (staff, "POST /bills/:id/approve"),
      (staff, "POST /bills/:id/instructions/:number/overrule"),
    ],
  }
}

test "each route keeps teams apart" with scenarios {
  set_time_limit(5m)

  // The accounts are all one firm's, so anyone may be named for a team.
  exceptions: List<access_test.Exception> = [
    :shared_input("POST /bills", "responsible_partner"),
    :shared_input("PUT /bills/:id/team/:name", "name"),
  ]

  access_test.run(with_server, set_up_customer, exceptions)
}

test "nobody outside a team can tell what is done to its bill" with scenarios {
  set_time_limit(120s)
  two_worlds.run(with_server, worlds => {
    (team, rivals) = (new_team("acme"), new_team("bolt"))
    revision = team.revision()
    _ = worlds.secretly(owner: team.partner, outsiders: [rivals.partner, anonymous()], () => {
      expect team.try_record(team.partner, [samples.entry("z", "Di", "Tax", 1, 100)]).status()
        == 201
      team.give(team.partner, move("a", "Tax"))
      team.try_approve(team.partner, revision + 2)
    })

    for outsider in [rivals.partner, anonymous()] { _ = team.try_approve(outsider, revision) }

    // The rivals use the same names on a bill of their own.
    _ = rivals.try_give(rivals.partner, cap(:task("Tax"), 1))
    _ = rivals.try_give(rivals.partner, remove_hours("z", 1))
    _ = rivals.try_give(rivals.partner, move("a", "Tax"))
    _ = rivals.try_give(rivals.partner, set_rate("Di", 50))
  })
}

test "no sequence of requests breaks a rule" (seed: request_search.Seed) with scenarios {
  set_time_limit(120s)
  request_search.run(with_server, seed, set_up_customer)
}
