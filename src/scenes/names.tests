// What the name of a client, a matter, a lawyer or a task can hold, and an entry's id.
import server/scenarios { Reply }
import ../entries { Entry }
import ../samples
import ./actions { move, reword }
import ./steps { new_team, refusal, sign_up, Team, try_open_bill, with_server }

// Sends the text as a bill's client and matter, an entry's id, lawyer and task, and a move's task.
fn Team.try_as_name(self, id: Str, text: Str) -> List<Reply> {
  entry = samples.entry(id, "Cy", "Tax", 1, 100)
  [
    try_open_bill(@staff, text, @partner.name, matter: "Lease"),
    try_open_bill(@staff, "Acme", @partner.name, matter: text),
    @try_record(@staff, [Entry { ..entry, id: text }]),
    @try_record(@staff, [Entry { ..entry, lawyer: text }]),
    @try_record(@staff, [Entry { ..entry, id: "{id}-2", task: text }]),
    @try_give(@staff, move("a", text)),
  ]
}

test "a new name with a control character is refused, and nothing is stored" with scenarios {
  with_server(() => {
    team = new_team("acme", samples.two_rates())
    for text in ["x\u{0}y", "x\ny", "x\ty", "x\u{1b}y", "x\u{7f}y", "x\u{85}y"] {
      replies = team.try_as_name("z", text)
      expect replies.all(reply => reply.status() == 400)
      expect replies.map(reply => reply.text_at("field"))
        == ["client", "matter", "entries[0].id", "entries[0].lawyer", "entries[0].task", "task"]
    }

    expect team.revision() == 4 and team.staff.get("/bills").int_at("bills.size") == 1
    expect team.try_as_name("z", "Zoë O’Neil & Søn").all(reply => reply.status() == 201)
  })
}

test "an approved bill is refused as final, whatever name is sent to it" with scenarios {
  with_server(() => {
    team = new_team("acme", samples.two_rates())
    team.approve()
    expect team.try_as_name("z", "x\ty")[2..].all(reply => refusal(reply) == "409 approved")
  })
}

test "a bad description is refused before approval and the team are looked at, and a bad name after"
    with scenarios {
  with_server(() => {
    (team, outsider) = (new_team("acme", samples.two_rates()), sign_up("cy"))
    team.approve()
    for author in [team.partner, outsider] {
      reply = team.try_give(author, reword("a", "x\u{7f}y"))
      expect reply.status() == 400 and reply.text_at("field") == "description"
    }

    expect refusal(team.try_give(team.partner, move("a", "x\u{7f}y"))) == "409 approved"
    expect team.try_give(outsider, move("a", "x\u{7f}y")).status() == 404
  })
}

test "in a batch, a bad description is refused first, then a bad name, and then a repeated id"
    with scenarios {
  with_server(() => {
    team = new_team("acme", samples.two_rates())
    bad_name = samples.entry("y", "x\ty", "Research", 1, 100)
    bad_description = Entry {
      ..samples.entry("z", "Cy", "Research", 1, 100),
      description: "x\u{7f}y",
    }

    first = team.try_record(team.partner, [bad_name, bad_description])
    expect first.status() == 400 and first.text_at("field") == "entries[1].description"
    second = team.try_record(team.partner, [samples.two_rates()[0], bad_name])
    expect second.status() == 400 and second.text_at("field") == "entries[1].lawyer"
    expect team.revision() == 4
  })
}

test "every control character is refused in every name, and no other character is" with scenarios {
  set_time_limit(120s)
  with_server(() => {
    team = new_team("acme", samples.two_rates())
    for at, char in List.filled_by(256, code => Char(u8(code))) + ['’', '日'] {
      status = if char is '\u{0}'..='\u{1f}' | '\u{7f}'..='\u{9f}' { 400 } else { 201 }
      expect team.try_as_name("z{at}", "x{char}y").all(reply => reply.status() == status)
    }
  })
}
