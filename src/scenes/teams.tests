// Accounts, opening a bill, and choosing its team.
import random
import server/scenarios { anonymous, as_user, wait }
import ../samples
import ./actions { cap, discount, research }
import ./steps {
  new_team, open_bill, refusal, sign_up, team_of_one, try_log_in, try_open_bill, try_sign_up,
  with_server,
}

test "a bill is opened for a responsible partner who has an account" with scenarios {
  with_server(() => {
    (ann, sam) = (sign_up("ann"), sign_up("sam"))
    opened = try_open_bill(sam, "Acme", "Ann")
    expect opened.status() == 201
    expect opened.json_at("team")
      == `[{"name":"ann","role":"responsible_partner"},{"name":"sam","role":"reviewer"}]`
    expect try_open_bill(ann, "Acme", "ann").json_at("team")
      == `[{"name":"ann","role":"responsible_partner"}]`
    expect refusal(try_open_bill(sam, "Acme", "nobody")) == "422 unknown_person"
    expect try_open_bill(sam, " Acme", "ann").status() == 400
    expect try_open_bill(anonymous(), "Acme", "ann").status() == 401
  })
}

test "people's bills are listed a page at a time" with scenarios {
  with_server(() => {
    (ann, sam) = (sign_up("ann"), sign_up("sam"))
    for _ in 0..3 { _ = open_bill(sam, "Acme", "ann") }
    _ = open_bill(sam, "Other", "sam")
    first = ann.get("/bills?limit=2")
    second = ann.get("/bills?limit=2&from={first.text_at("next")}")
    expect first.int_at("bills.size") == 2 and second.int_at("bills.size") == 1
    expect second.json_at("next") == "null"
  })
}

test "the responsible partner chooses who sees the bill" with scenarios {
  with_server(() => {
    team = new_team("acme")
    cy = sign_up("cy")
    expect cy.get(team.bill).status() == 404
    expect refusal(team.try_add(team.staff, "cy")) == "403 not_responsible"
    team.add("cy")
    expect cy.get(team.bill).text_at("client") == "acme"
    expect refusal(team.try_remove(team.staff, "cy")) == "403 not_responsible"
    team.remove("cy")
    expect cy.get(team.bill).status() == 404 and cy.get("/bills").int_at("bills.size") == 0
    team.add(team.partner.name)
    expect refusal(team.try_remove(team.partner, team.partner.name)) == "409 partner_stays"
  })
}

test "an instruction stands when its author leaves the team, who can withdraw it on returning"
    with scenarios {
  with_server(() => {
    team = new_team("acme", samples.two_rates())
    team.give(team.colleague, discount(:bill, 10))
    team.remove(team.colleague.name)
    expect team.statuses() == ["applied"]
    expect team.get("instructions").text_at("instructions.0.by") == team.colleague.name
    expect team.total() == "3510.00" and team.revision() == 5
    expect team.try_withdraw(team.colleague, 1).status() == 404
    team.add(team.colleague.name)
    team.withdraw(team.colleague, 1)
    expect team.total() == "3900.00" and team.revision() == 6
  })
}

test "an approved bill's team can be changed, which leaves its statement as it was" with scenarios {
  with_server(() => {
    (team, cy) = (new_team("acme", samples.two_rates()), sign_up("cy"))
    team.give(team.partner, cap(research, 2_000))
    team.approve()
    before = team.statement()
    expect before.json_at("total") == "3400.00" and before.int_at("revision") == 5
    team.add("cy")
    team.remove(team.colleague.name)
    expect cy.get("{team.bill}/statement").body == before.body
    expect team.colleague.get("{team.bill}/statement").status() == 404
  })
}

const name_parts: List<Text> = ["Sam", "é", "firm.example", "@", "@", " ", ".", "/", "%", "+", "'"]

test "whoever can join can be given a bill, and be put on a team and taken off it" (seed: u64)
    with scenarios {
  set_time_limit(120s)
  with_server(() => {
    var rng = random.new(seed)
    ann = sign_up("ann")
    for _ in 0..8 {
      name = List.filled_by(1 + rng.below(4), _ => name_parts[rng.below(name_parts.size)]).join("")
      joined = try_sign_up(name)
      if joined.status() != 200 {
        expect refusal(joined) is "400 bad_name" | "409 taken"
        continue
      }

      person = as_user("person").with_login(joined)
      team = team_of_one(ann, open_bill(person, "Acme", "ann"))
      team.remove(name.percent_encode())
      expect person.get(team.bill).status() == 404
      team.add(name.percent_encode())
      expect person.get(team.bill).status() == 200
      expect try_open_bill(ann, "Acme", name).status() == 201
    }
  })
}

test "nobody can join under an e-mail address" with scenarios {
  with_server(() => {
    expect refusal(try_sign_up("sam@firm.example")) == "400 bad_name"
    expect try_log_in("sam@firm.example").status() == 401
  })
}

test "a team has at most 200 people" with scenarios {
  set_time_limit(120s)
  with_server(() => {
    team = new_team("acme")
    for size in 4..=201 {
      wait(1h)  // Sign-ups from one address are limited.
      reply = team.try_add(team.partner, sign_up("person{size}").name)
      expect if size <= 200 { reply.status() == 204 } else { refusal(reply) == "409 team_full" }
    }
  })
}
