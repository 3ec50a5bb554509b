// The descriptions of entries, lines and reductions.
import json
import tasks
import server/scenarios { kill, Reply, start }
import ../samples
import ./actions {
  a_and_b, cap, combine, described, discount, drafting, move, On, remove_hours, research, reword,
  set_rate, write_down,
}
import ./steps { new_team, refusal, Team, with_server }

// Each takes 500 off a and b, which are all of Research.
fn reductions_of_500(on: On) -> List<Text> {
  [discount(on, 20), write_down(on, 500), cap(on, 2_000)]
}

// Sends the text in a new entry, a rewording and a combination.
fn Team.try_as_description(self, id: Str, text: Str) -> List<Reply> {
  // An `Entry` can't hold every such text, so it goes straight into the JSON.
  plain = json.encode(samples.entry(id, "Cy", "Research", 1, 100))
  entry = plain.replace("\"Work on {id}\"", json.quote(text))
  [
    @staff.post("{@bill}/entries", "\{\"entries\":[{entry}]}"),
    @try_give(@staff, reword("a", text)),
    @try_give(@staff, described(combine(["a", "b"]), text)),
  ]
}

// ## What a description can hold

test "a description can have accents and line breaks, but no DEL or C1 character" with scenarios {
  with_server(() => {
    team = new_team("acme")
    for text in ["x\u{7f}y", "x\u{85}y", "x\u{9f}y"] {
      expect team.try_as_description("z", text).map(reply => reply.status()) == [400, 400, 400]
    }

    expect team.try_as_description("z", "Café § 2\nNext line").all(reply => reply.status() == 201)
  })
}

test "every control character but a tab or a line break gets the same refusal, and no other does"
    with scenarios {
  with_server(() => {
    team = new_team("acme")
    refusals = team.try_as_description("z", "\u{7}").map(reply => (reply.status(), reply.body))

    // The last two have bytes in UTF-8 that are those of C1 characters.
    for at, char in List.filled_by(256, code => Char(u8(code))) + ['’', '日'] {
      text = "x{char}y"
      replies = team.try_as_description("z{at}", text)
      if text.has_controls() and char is not '\t' | '\n' | '\r' {
        expect replies.map(reply => (reply.status(), reply.body)) == refusals
      } else {
        expect replies.all(reply => reply.status() == 201)
      }
    }
  })
}

test "a description keeps its spaces, line breaks and quotes" with scenarios {
  with_server(() => {
    (team, text) = (new_team("acme", samples.two_rates()), " As \"agreed\"\r\n\t<§ 2> ")
    team.give(team.partner, described(each(reductions_of_500(research)), text))
    expect team.statement().text_at("reductions.0.description") == text
  })
}

test "a reduction's description has an entry's limits" with scenarios {
  with_server(() => {
    team = new_team("acme", samples.two_rates())
    for action in [write_down(:bill, 100), discount(:bill, 10), cap(research, 2_000)] {
      for text in ["", " ", "x" + "é".repeat(1_000), "x\u{0}y", "x\u{7f}y", "x\u{85}y"] {
        expect team.try_give(team.partner, described(action, text)).status() == 400
      }
    }

    for action in [
      `{"type":"write_down","on":"bill","amount":100,"description":5}`,
      `{"type":"discount","on":"bill","percent":10,"description":5}`,
      `{"type":"cap","on":{"task":"Research"},"amount":2000,"description":5}`,
    ] {
      expect team.try_give(team.partner, action).status() == 400
    }

    expect team.statuses() == []
    team.give(team.partner, described(write_down(:bill, 100), "é".repeat(1_000)))
    expect team.listed_reductions() == ["100.00 {"é".repeat(1_000)}"]
  })
}

test "a move, a removal of hours and a rate have no description" with scenarios {
  with_server(() => {
    team = new_team("acme", samples.two_rates())
    for action in [set_rate("Bo", 250), move("a", "Drafting"), remove_hours("a", 1)] {
      expect team.try_give(team.partner, described(action, "Agreed")).status() == 400
    }

    expect team.statuses() == []
  })
}

// ## What a reduction is for

test "a description is on the statement and in its action, but not in the other reports"
    with scenarios {
  with_server(() => {
    team = new_team("acme", samples.two_rates())
    action = `{"type":"discount","on":"bill","percent":10.00,"description":"Professional courtesy"}`
    reply = team.try_give(team.partner, described(discount(:bill, 10), "Professional courtesy"))
    expect reply.json_at("action") == action
    expect team.get("instructions").json_at("instructions.0.action") == action
    expect team.get("trace").json_at("reductions.0.action") == action
    expect team.statement().json_at("reductions")
      == `[{"type":"discount","on":"bill","percent":10.00,"amount":390.00,"description":"Professional courtesy"}]`
    expect team.statement().json_at("total") == "3510.00" and team.credited() == [900, 1_710, 900]
    for report in ["client", "shares"] { expect not team.get(report).contains("courtesy") }
  })
}

test "each reduction has its own description, even after approval and a restart" with scenarios {
  with_server(() => {
    team = new_team("acme", samples.two_rates())
    c_and_d_less_140 = write_down(:entries(["c", "d"]), 140)
    team.give(team.colleague, described(cap(research, 2_000), "Budget agreed on 3 January"))
    team.give(team.partner, described(c_and_d_less_140, "Time spent learning the file"))
    team.give(team.partner, `{"type":"discount","on":"bill","percent":10,"description":null}`)
    ending = [
      `"reductions":[{"type":"discount","on":"bill","percent":10.00,"amount":390.00},`,
      `{"type":"write_down","on":{"lines":["c","d"]},"amount":140.00,`,
      `"description":"Time spent learning the file"},`,
      `{"type":"cap","on":{"task":"Research"},"limit":2000.00,"amount":250.00,`,
      `"description":"Budget agreed on 3 January"}],"total":3120.00}`,
    ].join("")

    expect team.statement().body.ends_with(ending)
    team.approve()
    kill()
    start([])
    expect team.statement().text_at("status") == "approved"
    expect team.statement().body.ends_with(ending)
  })
}

test "a cap's description reaches the client only once the cap takes something" with scenarios {
  with_server(() => {
    team = new_team("acme", samples.two_rates())
    team.give(team.colleague, described(cap(:bill, 5_000), "Our estimate"))
    expect team.statement().body.ends_with(`"reductions":[],"total":3900.00}`)
    expect team.steps() == [(1, 0)]
    expect team.get("trace").text_at("reductions.0.action.description") == "Our estimate"
    team.record([samples.entry("e", "Ann", "Drafting", 3, 500)])
    expect team.listed_reductions() == ["400.00 Our estimate"]
    expect team.statement().json_at("total") == "5000.00"
  })
}

test "the client reads no description that's held or overruled" with scenarios {
  with_server(() => {
    team = new_team("acme", samples.two_rates())
    team.give(team.partner, described(discount(research, 10), "Loyalty"))
    team.give(team.colleague, described(discount(research, 20), "Goodwill"))
    held = team.statement()
    expect team.statuses() == ["held", "held"] and held.json_at("total") == "3900.00"
    expect not held.contains("Loyalty") and not held.contains("Goodwill")
    team.overrule(2)
    expect team.listed_reductions() == ["250.00 Loyalty"]
      and team.statement().json_at("total") == "3650.00"
  })
}

test "a description is corrected by withdrawing it and giving another" with scenarios {
  with_server(() => {
    team = new_team("acme", samples.two_rates())
    action = write_down(drafting, 100)
    team.give(team.colleague, described(action, "Curtesy"))
    team.withdraw(team.colleague, 1)
    team.give(team.colleague, described(action, "Courtesy"))
    expect team.listed_reductions() == ["100.00 Courtesy"]
    expect team.statement().json_at("total") == "3800.00"
    expect team.statuses() == ["withdrawn", "applied"]
    expect team.get("instructions").text_at("instructions.0.action.description") == "Curtesy"
  })
}

// ## One reduction, given more than once

test "reductions that differ only in their descriptions count once" with scenarios {
  with_server(() => {
    (team, action) = (new_team("acme", samples.two_rates()), each(reductions_of_500(research)))
    team.give(team.partner, described(action, "Loyalty"))
    for again in [described(action, "Goodwill"), action] {
      reply = team.try_give(team.colleague, again)
      expect reply.int_at("same_as") == 1 and reply.json_at("action").replace(".00", "") == again
    }

    expect team.statuses() == ["applied", "applied", "applied"] and team.steps() == [(1, 500)]
  })
}

test "another description doesn't get round an overruling" with scenarios {
  with_server(() => {
    (team, action) = (new_team("acme", samples.two_rates()), each(reductions_of_500(research)))
    team.give(team.colleague, described(action, "Loyalty"))
    team.give(team.staff, described(action, "Goodwill"))
    team.give(team.staff, action)
    team.overrule(2)
    expect team.statuses() == ["overruled", "overruled", "overruled"]
    for again in [described(action, "Courtesy"), action] {
      expect refusal(team.try_give(team.colleague, again)) == "409 overruled"
    }

    team.give(team.partner, described(action, "Courtesy"))
    expect team.steps() == [(4, 500)] and team.listed_reductions() == ["500.00 Courtesy"]
  })
}

test "a repeated reduction has the earliest description that still stands" with scenarios {
  with_server(() => {
    (team, action) = (new_team("acme", samples.two_rates()), each(reductions_of_500(research)))
    team.give(team.staff, action)
    team.give(team.partner, described(action, "Loyalty"))
    team.give(team.colleague, described(action, "Goodwill"))
    expect team.listed_reductions() == ["500.00 Loyalty"]
    team.withdraw(team.partner, 2)
    expect team.listed_reductions() == ["500.00 Goodwill"]
    team.withdraw(team.colleague, 3)
    expect team.listed_reductions() == ["500.00 (none)"]
  })
}

test "a reduction that names the same entries another way lends its description" with scenarios {
  with_server(() => {
    (team, kind) = (new_team("acme", samples.two_rates()), each(0..3))
    (action, on_list) = (reductions_of_500(research)[kind], reductions_of_500(a_and_b)[kind])
    team.give(team.staff, action)
    team.give(team.partner, described(on_list, "Loyalty"))
    team.give(team.staff, described(action, "Goodwill"))
    expect team.listed_reductions() == ["500.00 Loyalty"] and team.steps()[0] == (1, 500)
    team.withdraw(team.staff, 1)
    expect team.listed_reductions() == ["500.00 Loyalty"]
  })
}

test "a reduction that's named in two ways has the description of either" with scenarios {
  with_server(() => {
    team = new_team("acme", samples.two_rates())
    team.give(team.partner, cap(a_and_b, 2_000))
    team.give(team.colleague, described(cap(research, 2_000), "Budget"))
    budget = `{"type":"cap","on":{"lines":["a","b"]},"limit":2000.00,"amount":500.00,"description":"Budget"}`
    expect team.statement().json_at("reductions") == "[{budget}]"

    drafting_less_100 = write_down(drafting, 100)
    team.give(team.colleague, described(drafting_less_100, "Curtesy"))
    team.give(team.partner, write_down(:entries(["c", "d"]), 100))
    team.withdraw(team.colleague, 3)
    team.give(team.colleague, described(drafting_less_100, "Courtesy"))
    courtesy =
      `{"type":"write_down","on":{"lines":["c","d"]},"amount":100.00,"description":"Courtesy"}`
    expect team.statement().json_at("reductions") == "[{courtesy},{budget}]"
    expect team.statement().json_at("total") == "3300.00"
  })
}

test "a reduction that's held doesn't lend its description to one that's taken" with scenarios {
  with_server(() => {
    team = new_team("acme", samples.two_rates())
    team.give(team.partner, discount(research, 10))
    team.give(team.colleague, described(discount(a_and_b, 10), "Goodwill"))
    expect team.listed_reductions() == ["250.00 Goodwill"]
    team.give(team.colleague, discount(:entries(["b", "c"]), 10))
    expect team.statuses() == ["applied", "held", "held"]
      and team.listed_reductions() == ["250.00 (none)"]
    expect team.statement().json_at("total") == "3650.00"
  })
}

test "a cap takes a description only from one of its own size, and only while that stands"
    with scenarios {
  with_server(() => {
    team = new_team("acme", samples.two_rates())
    team.give(team.partner, cap(research, 2_000))
    team.give(team.colleague, described(cap(a_and_b, 2_200), "Estimate"))
    expect team.listed_reductions() == ["500.00 (none)"]
    expect team.statement().json_at("reductions.0.on") == `{"task":"Research"}`
    team.give(team.colleague, described(cap(a_and_b, 2_000), "Budget"))
    expect team.listed_reductions() == ["500.00 Budget"]
    team.overrule(3)
    expect team.listed_reductions() == ["500.00 (none)"] and team.total() == "3400.00"
    expect team.statuses() == ["applied", "applied", "overruled"]
  })
}

test "of descriptions given at the same moment, the client reads the first's" with scenarios {
  with_server(() => {
    team = new_team("acme")
    authors = [team.partner, team.colleague]
    replies = simulate(only: [], () => tasks.map_index(2, i => {
      team.try_give(authors[i], described(discount(:bill, 10), authors[i].name))
    }))

    by_number = replies.sorted_by(reply => reply.int_at("number"))
    expect team.listed_reductions() == ["400.00 {by_number[0].text_at("by")}"]
  })
}
