// Scenes that try the whole server, with random bills, with faults, and on every route. Those about
// one subject are in scenes/, along with the steps that they all share.
import json
import random
import tasks
import server/access_test { Customer }
import server/request_search
import server/scenarios { anonymous, Reply, TestClient }
import server/two_worlds
import ./instructions { Action, Instruction }
import ./model
import ./samples
import ./scenes/actions {
  cap, combine, described, discount, move, remove_hours, research, reword, set_rate, write_down,
}
import ./scenes/steps { new_team, refusal, sign_up, Team, with_server }

// ## Random bills

test "the replies agree with the model as instructions come and go" (seed: u64) with scenarios {
  set_time_limit(120s)
  with_server(() => {
    var rng = random.new(seed), standing = List<Instruction>(), overruled = List<Action>()
    entries = model.random_entries(edit rng)
    team = new_team("acme", entries)
    for at, action in model.random_actions(edit rng, entries) {
      reply = team.try_give(team.colleague, json.encode(action))
      if model.names_unknown_task(action, entries, standing) {
        expect refusal(reply) == "422 unknown_task"
        continue
      }

      if overruled.has(model.bare(action)) {
        expect refusal(reply) == "409 overruled"
        continue
      }

      standing.push(Instruction { number: reply.int_at("number"), action })
      if at % 3 == 2 {
        ended = standing[rng.below(standing.size)]
        if rng.below(2) == 0 {
          team.withdraw(team.colleague, ended.number)
          standing.retain(each => each.number != ended.number)
        } else {
          team.overrule(ended.number)
          standing.retain(each => model.bare(each.action) != model.bare(ended.action))
          overruled.push(model.bare(ended.action))
        }
      }

      model.compare_reports(team.reports(), entries, standing)
    }

    is_settled = team.reports().conflicts.is_empty()
    expect team.status() == if is_settled { "draft" } else { "held" }
    expect team.try_approve(team.partner, team.revision()).status()
      == if is_settled { 204 } else { 409 }
  })
}

// `ending` is its status, once it has been withdrawn or overruled.
data Order { author: TestClient, action: Action, ending: Text? = none }

test "however instructions are shared among people, each ends just when it should" (seed: u64)
    with scenarios {
  set_time_limit(120s)
  with_server(() => {
    var rng = random.new(seed), orders = List<Order>()
    entries = model.random_entries(edit rng)
    team = new_team("acme", entries)
    (partner, people) = (team.partner.name, [team.partner, team.colleague, team.staff])
    for action in model.random_actions(edit rng, entries).first_items(5) {
      for _ in 0..1 + rng.below(4) {
        author = people[rng.below(people.size)]
        reply = team.try_give(author, json.encode(action))
        if reply.status() == 201 { orders.push(Order { author, action: model.bare(action) }) }
      }
    }

    var turns = List.filled_by(orders.size, at => at)
    rng.shuffle(edit turns)
    for at in turns {
      Order { author, action, ending } = copy orders[at]
      if ending is not none { continue }
      if rng.below(3) == 0 {
        team.withdraw(author, at + 1)
        orders[at].ending = "withdrawn"
      } else {
        team.overrule(at + 1)
        for edit other in orders {
          is_spared = other.author.name == partner and author.name != partner
          if other.ending is none and other.action == action and not is_spared {
            other.ending = "overruled"
          }
        }
      }

      endings = team.statuses()
        .map(status => if status is "applied" | "held" { none } else { Text(status) })
      expect endings == orders.map(order => order.ending)
    }
  })
}

// ## Failures

fn Team.try_give_with_key(self, i: Int) -> Reply {
  @try_give(
    @staff.with_header("idempotency-key", "key-{i}"),
    [cap(research, 2_000), discount(:bill, 10)][i],
  )
}

// This runs many times, with a crash, a power loss, a full disk or a failed sync at each step.
test "whatever fails, an acknowledged instruction is kept and a retry doesn't add it again"
    with scenarios {
  with_server(() => {
    team = new_team("acme")
    replies = simulate(() => tasks.map_index(2, i => team.try_give_with_key(i)))
    saved = team.get("instructions")
    for reply in replies {
      if reply.end is :status(201) { expect saved.body.contains(reply.body) }
    }

    expect tasks.map_index(2, i => team.try_give_with_key(i).status()) == [201, 201]
    expect team.statuses().size == 2 and team.total() == "3350.00"
  })
}

// ## Every route

// A leak is recognized by the customer's name, so it's in every id and text.
fn set_up_customer(name: Str) -> Customer {
  entries = samples.month().map(
    entry => samples.entry(
      "{name}-{entry.id}",
      "{name} {entry.lawyer}",
      "{name} {entry.task}",
      1_000,  // enough for the removal of hours that the test makes up
      entry.rate,
    )
  )

  team = new_team(name, entries)

  // The test can't make up a combination, which needs two entries, so it copies the first request.
  for action in [
    described(combine(["{name}-d", "{name}-e"]), "Drafted {name}'s brief"),
    cap(:task("{name} Research"), 2_000),
    cap(:entries(["{name}-d", "{name}-e"]), 400),
    reword("{name}-a", "Read {name}'s cases"),
    move("{name}-c", "{name} Research"),
    remove_hours("{name}-b", 1),
    set_rate("{name} Bo", 250),
    write_down(:entries(["{name}-a", "{name}-b"]), 50),
    discount(:entries(["{name}-a", "{name}-b"]), 5),
    write_down(:task("{name} Research"), 50),
    discount(:task("{name} Research"), 5),
    discount(:bill, 10),
  ] {
    team.give(team.colleague, action)
  }

  spare = sign_up("{name}-spare")
  team.add(spare.name)
  Team { bill, partner, colleague, staff } = team
  Customer {
    people: [partner, colleague, staff],
    leavers: [(spare, partner.new_request("DELETE", "{bill}/team/{spare.name}", ""))],
    refused: [
      (staff, "PUT DELETE /bills/:id/team/*"),
      (staff, "POST /bills/:id/approve"),
      (staff, "POST /bills/:id/instructions/:number/overrule"),
    ],
  }
}

test "each route keeps teams apart" with scenarios {
  set_time_limit(5m)

  // The accounts are all one firm's, so anyone may be named for a team.
  exceptions: List<access_test.Exception> = [
    :shared_input("POST /bills", "responsible_partner"),
    :shared_input("PUT /bills/:id/team/:name", "name"),
  ]

  access_test.run(with_server, set_up_customer, exceptions)
}

test "nobody outside a team can tell what is done to its bill" with scenarios {
  set_time_limit(120s)
  two_worlds.run(with_server, worlds => {
    (team, rivals) = (new_team("acme"), new_team("bolt"))
    revision = team.revision()
    _ = worlds.secretly(owner: team.partner, outsiders: [rivals.partner, anonymous()], () => {
      expect team.try_record(team.partner, [samples.entry("z", "Di", "Tax", 1, 100)]).status()
        == 201
      team.give(team.partner, move("a", "Tax"))
      team.try_approve(team.partner, revision + 2)
    })

    for outsider in [rivals.partner, anonymous()] { _ = team.try_approve(outsider, revision) }

    // The rivals use the same names on a bill of their own.
    _ = rivals.try_give(rivals.partner, cap(:task("Tax"), 1))
    _ = rivals.try_give(rivals.partner, remove_hours("z", 1))
    _ = rivals.try_give(rivals.partner, move("a", "Tax"))
    _ = rivals.try_give(rivals.partner, set_rate("Di", 50))
  })
}

test "no sequence of requests breaks a rule" (seed: request_search.Seed) with scenarios {
  set_time_limit(120s)
  request_search.run(with_server, seed, set_up_customer)
}
