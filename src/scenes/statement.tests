// The statement for the client.
import tasks
import server/scenarios { anonymous }
import ../entries { Money }
import ../samples
import ./actions {
  a_and_b, cap, combine, discount, move, remove_hours, research, set_rate, write_down,
}
import ./steps { bill_with_every_stage, new_team, open_bill, sign_up, with_server }

test "a statement has the fees, and then each reduction, and nothing else" with scenarios {
  with_server(() => {
    expect bill_with_every_stage().statement().body
      == [
        `{"client":"acme","matter":"acme v. Bolt","revision":8,"status":"draft","tasks":[`,
        `{"task":"Research","lines":[`,
        `{"id":"a","first_date":"2027-01-04","last_date":"2027-01-04","lawyers":["Ann"],`,
        `"description":"Work on a","hours":2.00,"amount":1000.00,`,
        `"time":[{"lawyer":"Ann","rate":500.00,"hours":2.00,"amount":1000.00}]},`,
        `{"id":"b","first_date":"2027-01-05","last_date":"2027-01-05","lawyers":["Bo"],`,
        `"description":"Work on b","hours":4.00,"amount":1000.00,`,
        `"time":[{"lawyer":"Bo","rate":250.00,"hours":4.00,"amount":1000.00}]}],"amount":2000.00},`,
        `{"task":"Drafting","lines":[`,
        `{"id":"c","first_date":"2027-01-06","last_date":"2027-01-06","lawyers":["Cy"],`,
        `"description":"Work on c","hours":4.00,"amount":1000.00,`,
        `"time":[{"lawyer":"Cy","rate":250.00,"hours":4.00,"amount":1000.00}]},`,
        `{"id":"d","first_date":"2027-01-07","last_date":"2027-01-07","lawyers":["Bo"],`,
        `"description":"Work on d","hours":2.00,"amount":400.00,`,
        `"time":[{"lawyer":"Bo","rate":200.00,"hours":2.00,"amount":400.00}]}],"amount":1400.00}],`,
        `"summary":[{"lawyer":"Ann","rate":500.00,"hours":2.00,"amount":1000.00},`,
        `{"lawyer":"Bo","rate":250.00,"hours":4.00,"amount":1000.00},`,
        `{"lawyer":"Bo","rate":200.00,"hours":2.00,"amount":400.00},`,
        `{"lawyer":"Cy","rate":250.00,"hours":4.00,"amount":1000.00}],"subtotal":3400.00,`,
        `"reductions":[{"type":"discount","on":"bill","percent":10.00,"amount":340.00},`,
        `{"type":"cap","on":{"task":"Research"},"limit":1500.00,"amount":300.00}],"total":2760.00}`,
      ].join("")
  })
}

test "a statement gives a reduction's list as the lines that it covers" with scenarios {
  with_server(() => {
    team = new_team("acme", samples.two_rates())
    team.give(team.colleague, move("d", "Research"))
    team.give(team.colleague, combine(["a", "b", "d"]))
    team.give(team.colleague, set_rate("Bo", 200))
    team.give(team.colleague, write_down(:entries(["b", "c", "d"]), 240))
    before = team.statement()
    expect before.json_at("tasks.0.lines.0").ends_with(
      `"hours":9.00,"amount":2400.00,"time":[`
        + `{"lawyer":"Ann","rate":500.00,"hours":2.00,"amount":1000.00},`
        + `{"lawyer":"Bo","rate":200.00,"hours":7.00,"amount":1400.00}]}`
    )
    expect before.json_at("subtotal") == "3400.00" and before.json_at("total") == "3160.00"
    expect before.json_at("reductions")
      == `[{"type":"write_down","on":{"lines":["c"],"parts_of_lines":["a"]},"amount":240.00}]`

    team.give(team.partner, remove_hours("c", 4))
    after = team.statement()
    expect not after.body.contains("Cy") and not after.body.contains("Drafting")
    expect after.json_at("subtotal") == "2400.00" and after.json_at("total") == "2160.00"
    expect after.json_at("reductions")
      == `[{"type":"write_down","on":{"parts_of_lines":["a"]},"amount":240.00}]`
  })
}

test "a reduction's lines go in the statement's order, and not by id or by date" with scenarios {
  with_server(() => {
    team = new_team("acme", samples.two_rates())
    team.give(team.staff, move("d", "Research"))
    team.give(team.staff, discount(:entries(["a", "c", "d"]), 10))
    expect team.statement().json_at("reductions.0.on.lines") == `["a","d","c"]`

    // Line a stays, for b's hours, but has no entry that the discount covers.
    team.give(team.staff, combine(["a", "b"]))
    team.give(team.staff, remove_hours("a", 2))
    expect team.statement().json_at("reductions.0.on.lines") == `["d","c"]`
  })
}

test "a cap is on part of a line while the line has other hours, even free ones" with scenarios {
  with_server(() => {
    team = new_team("acme", samples.two_rates())
    for action in [combine(["a", "b"]), cap(:entries(["a"]), 500)] {
      team.give(team.partner, action)
    }

    on_part = `[{"type":"cap","on":{"parts_of_lines":["a"]},"limit":500.00,"amount":500.00}]`
    expect team.statement().body.ends_with(`"reductions":` + on_part + `,"total":3400.00}`)
    team.give(team.partner, set_rate("Bo", 0))
    expect team.statement().body.ends_with(`"reductions":` + on_part + `,"total":1500.00}`)
    team.give(team.partner, remove_hours("b", 5))
    expect team.statement().json_at("reductions") == on_part.replace("parts_of_lines", "lines")
    expect team.statement().json_at("total") == "1500.00"
  })
}

test "a reduction can be on some whole lines and on parts of others" with scenarios {
  with_server(() => {
    team = new_team("acme", samples.two_rates())
    team.give(team.partner, combine(["a", "b"]))
    team.give(team.partner, discount(:entries(["b", "c", "d"]), 10))
    team.give(team.partner, write_down(a_and_b, 100))
    statement = team.statement()
    expect statement.json_at("reductions.0.on") == `{"lines":["c","d"],"parts_of_lines":["a"]}`
    expect statement.json_at("reductions.0.amount") == "290.00"
    expect statement.json_at("reductions.1.on") == `{"lines":["a"]}`
    expect statement.json_at("total") == "3510.00"
  })
}

test "a statement shows free work, but no reduction that took nothing" with scenarios {
  with_server(() => {
    team = new_team("acme", samples.two_rates())
    team.give(team.partner, set_rate("Cy", 0))
    team.give(team.partner, set_rate("Ann", 600))
    team.give(team.partner, write_down(research, 500))
    team.give(team.colleague, write_down(a_and_b, 500))
    team.give(team.colleague, cap(:bill, 5_000))
    expect team.steps() == [(1, 1_000), (2, 0), (3, 500), (5, 0)]
    statement = team.statement()
    expect statement.json_at("summary.0")
      == `{"lawyer":"Ann","rate":500.00,"hours":2.00,"amount":1000.00}`
    expect statement.json_at("summary.3")
      == `{"lawyer":"Cy","rate":0.00,"hours":4.00,"amount":0.00}`
    expect statement.json_at("subtotal") == "2900.00" and statement.json_at("total") == "2400.00"
    expect statement.json_at("reductions")
      == `[{"type":"write_down","on":{"task":"Research"},"amount":500.00}]`
  })
}

test "a statement's rows add up fees that were each rounded" with scenarios {
  with_server(() => {
    team = new_team("acme", ["a", "b"].map(id => samples.entry(id, "Bo", "Research", 0.1, 300)))
    team.give(team.partner, set_rate("Bo", 250.05))
    statement = team.statement()
    for at in 0..2 {
      expect statement.json_at("tasks.0.lines.{at}.amount") == "25.01"
    }

    expect team.steps() == [(1, 9.98)]
    expect statement.json_at("summary")
      == `[{"lawyer":"Bo","rate":250.05,"hours":0.20,"amount":50.02}]`
    team.give(team.partner, write_down(:bill, 100))
    expect team.statement().body
      .ends_with(`"reductions":[{"type":"write_down","on":"bill","amount":50.02}],"total":0.00}`)
  })
}

test "a statement shows the agreed rate, even if rounding leaves the fee as it was" with scenarios {
  with_server(() => {
    team = new_team("acme", [samples.entry("a", "Bo", "Research", 0.1, 300)])
    team.give(team.partner, set_rate("Bo", 299.99))
    expect team.steps() == [(1, 0)] and team.reports().traced.entries[0].reductions == []
    expect team.statement().json_at("summary")
      == `[{"lawyer":"Bo","rate":299.99,"hours":0.10,"amount":30.00}]`
  })
}

test "a statement's rows go by the bytes of each name, and then highest rate first" with scenarios {
  with_server(() => {
    sorted: List<(Text, Money)> = [("Bo", 1_000), ("Bo", 90), ("Zed", 2_000), ("al", 5), ("Éa", 7)]
    entries = sorted.map(((name, rate)) => samples.entry("{rate}", name, "Research", 1, rate))
    summary = new_team("acme", entries).reports().statement.summary
    expect summary.map(row => (row.lawyer, row.rate)) == sorted
  })
}

test "while rates are held, the statement says so and has the recorded ones" with scenarios {
  with_server(() => {
    team = new_team("acme", samples.two_rates())
    team.give(team.partner, set_rate("Bo", 250))
    team.give(team.colleague, set_rate("Bo", 240))
    statement = team.statement()
    expect statement.text_at("status") == "held" and statement.json_at("total") == "3900.00"
    expect statement.json_at("tasks.0.lines.1.time.0.rate") == "300.00"
  })
}

test "a bill with no entries has an empty statement, which only its team sees" with scenarios {
  with_server(() => {
    ann = sign_up("ann")
    path = "{open_bill(ann, "Acme", "ann")}/statement"
    expect ann.get(path).body
      == `{"client":"Acme","matter":"Acme v. Bolt","revision":0,"status":"draft",`
        + `"tasks":[],"summary":[],"subtotal":0.00,"reductions":[],"total":0.00}`
    expect sign_up("sam").get(path).status() == 404 and anonymous().get(path).status() == 401
  })
}
