// Recording time entries.
import json
import server/scenarios
import ../samples
import ./steps { new_team, refusal, with_server }

test "entries are listed by date, and a batch with a repeated id adds nothing" with scenarios {
  with_server(() => {
    team = new_team("acme")
    late = samples.entry("z", "Cy", "Research", 1, 100, day: 1)
    repeated = team.try_record(team.staff, [late, samples.month()[0]])
    expect refusal(repeated) == "409 duplicate_entry"
    expect repeated.text_at("field") == "entries[1].id"
    expect refusal(team.try_record(team.staff, [late, late])) == "409 duplicate_entry"
    expect team.try_record(team.staff, [late]).int_at("added") == 1
    expect team.get("entries").json_at("entries") == json.encode([late] + samples.month())
  })
}

test "an entry that makes no sense is refused" with scenarios {
  with_server(() => {
    team = new_team("acme")
    entry = json.encode(samples.entry("z", "Cy", "Research", 1, 100))
    for (good, bad) in [
      ("1.00", "-1"),
      ("1.00", "1000.01"),
      ("100.00", "100.001"),
      ("01-04", "02-30"),
      ("Work on z", " "),
      ("Work on z", `\u0007`),
    ] {
      body = "\{\"entries\":[{entry.replace(good, bad)}]}"
      expect team.staff.post("{team.bill}/entries", body).status() == 400
    }
  })
}
