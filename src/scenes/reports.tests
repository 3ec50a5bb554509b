// The client's version, the lawyers' shares and the trace.
import json
import tasks
import server/scenarios
import ../samples
import ./actions { cap, combine, described, discount, move, remove_hours, research, reword }
import ./steps { new_team, open_bill, sign_up, team_of_one, with_server }

test "an unrevised bill has a line for each entry, and a share for each lawyer" with scenarios {
  with_server(() => {
    team = new_team("acme")
    client = team.get("client")
    expect client.text_at("client") == "acme" and client.json_at("total") == "4000.00"
    expect client.text_at("tasks.0.task") == "Research"
    expect client.json_at("tasks.0.amount") == "2500.00"
    expect client.int_at("tasks.1.lines.size") == 3
    expect client.json_at("tasks.1.lines.2")
      == `{"id":"e","first_date":"2027-01-07","last_date":"2027-01-07","lawyers":["Cy"],"description":"Work on e","hours":1.00,"amount":200.00}`
    expect team.get("shares").json_at("shares.1")
      == `{"lawyer":"Bo","recorded_hours":6.00,"recorded_value":1800.00,"billed_hours":6.00,"credited":1800.00}`
  })
}

test "a bill with no entries comes to nothing" with scenarios {
  with_server(() => {
    ann = sign_up("ann")
    team = team_of_one(ann, open_bill(ann, "Acme", "ann"))
    for report in ["client", "shares"] { expect team.get(report).json_at("total") == "0.00" }
  })
}

test "the client sees the revised work, and the recorded entries stay as they were" with scenarios {
  with_server(() => {
    team = new_team("acme")
    for action in [
      reword("e", "Filed the brief"),
      move("e", "Filing"),
      cap(:task("Filing"), 80),
      remove_hours("e", 0.5),
      remove_hours("d", 1),
    ] {
      expect team.try_give(team.partner, action).text_at("status") == "applied"
    }

    client = team.get("client")
    expect client.text_at("tasks.2.task") == "Filing"
    expect client.json_at("tasks.2.lines.0")
      == `{"id":"e","first_date":"2027-01-07","last_date":"2027-01-07","lawyers":["Cy"],"description":"Filed the brief","hours":0.50,"amount":80.00}`
    expect not client.contains("Work on d") and not client.contains("Work on e")
    expect team.get("entries").json_at("entries") == json.encode(samples.month())
    expect team.get("shares").json_at("shares.1")
      == `{"lawyer":"Bo","recorded_hours":6.00,"recorded_value":1800.00,"billed_hours":5.00,"credited":1500.00}`
  })
}

test "a combined and discounted line keeps its hours, and each lawyer's part of it" with scenarios {
  with_server(() => {
    team = new_team("acme")
    team.give(team.staff, described(combine(["e", "d"]), "Brief"))
    team.give(team.partner, discount(:entries(["d", "e"]), 50))
    expect team.get("client").json_at("tasks.1.lines.1")
      == `{"id":"d","first_date":"2027-01-06","last_date":"2027-01-07","lawyers":["Bo","Cy"],`
        + `"description":"Brief","hours":2.00,"amount":250.00}`
    expect team.get("shares").json_at("shares.2")
      == `{"lawyer":"Cy","recorded_hours":1.00,"recorded_value":200.00,"billed_hours":1.00,"credited":100.00}`
  })
}

test "an instruction that uses a combined line's id reaches just that entry" with scenarios {
  with_server(() => {
    team = new_team("acme", samples.two_rates())
    team.give(team.partner, combine(["a", "b"]))
    team.give(team.partner, remove_hours("a", 2))
    team.give(team.partner, reword("a", "Legal research"))
    team.give(team.partner, cap(:entries(["a"]), 500))
    expect team.statuses() == ["applied", "applied", "applied", "applied"]
    expect team.get("client").json_at("tasks.0.lines")
      == `[{"id":"a","first_date":"2027-01-05","last_date":"2027-01-05","lawyers":["Bo"],`
        + `"description":"Work on b","hours":5.00,"amount":1500.00}]`
    expect team.statement().body.ends_with(`"reductions":[],"total":2900.00}`)
  })
}

test "the trace says what each reduction took from each entry, in order" with scenarios {
  with_server(() => {
    team = new_team("acme")
    team.give(team.partner, cap(research, 2_000))
    team.give(team.partner, cap(:bill, 9_000))
    team.give(team.colleague, remove_hours("b", 1))
    team.give(team.colleague, remove_hours("e", 1))
    traced = team.get("trace")
    expect traced.json_at("recorded_value") == "4000.00" and traced.json_at("total") == "3300.00"
    steps = List.filled_by(traced.int_at("reductions.size"), at => {
      "{traced.int_at("reductions.{at}.instruction")}: {traced.json_at("reductions.{at}.amount")}"
    })

    expect steps == ["3: 300.00", "4: 200.00", "1: 200.00", "2: 0.00"]
    expect traced.json_at("entries.1.recorded") == json.encode(samples.month()[1])
    expect traced.json_at("entries.1.reductions")
      == `[{"instruction":3,"amount":300.00},{"instruction":1,"amount":109.09}]`
    expect traced.json_at("entries.1.billed") == "1090.91"
    expect traced.text_at("entries.1.line") == "b"
    expect not traced.json_at("entries.4").contains(`"line"`)
  })
}
