// The steps that scenes share. A scene runs the real server on a simulated network, disk and clock.
// Each step has to succeed, unless its name begins with `try_`, which leaves the reply to the
// scene.
import json { Json }
import server/scenarios { anonymous, as_user, Reply, TestClient }
import ../client_version { ClientVersion }
import ../conflicts { Conflict }
import ../entries { Entry, Money }
import ../main
import ../model
import ../samples
import ../shares { Shares }
import ../statement { Statement }
import ../tracing { Trace }
import ./actions { cap, discount, remove_hours, research, set_rate }

pub fn with_server(scene: fn()) { scenarios.run(main.main, scene) }

// The status and the code of a refusal, as in "403 not_responsible".
pub fn refusal(reply: Reply) -> Text { "{reply.status()} {reply.text_at("error")}" }

// ## Accounts

pub fn password_of(name: Str) -> Text { "{name} has a long password" }

fn credentials(name: Str) -> Text {
  json.object().put("name", name).put("password", password_of(name)).finish()
}

pub fn try_sign_up(name: Str) -> Reply { anonymous().post("/join", credentials(name)) }
pub fn sign_up(name: Str) -> TestClient { as_user(name).with_login(try_sign_up(name)) }

pub fn try_log_in(name: Str) -> Reply { anonymous().post("/login", credentials(name)) }
pub fn log_in(name: Str) -> TestClient { as_user(name).with_login(try_log_in(name)) }

// ## Bills and their teams

// A bill, by its path, and the people who work on it. `partner` is the responsible one.
pub data Team { bill: Text, partner: TestClient, colleague: TestClient, staff: TestClient }

pub fn try_open_bill(opener: TestClient, client: Str, partner: Str, matter: Str? = none) -> Reply {
  bill = json.object()
    .put("client", client)
    .put("matter", matter else "{client} v. Bolt")
    .put("responsible_partner", partner)
  opener.post("/bills", bill.finish())
}

// Returns the bill's path.
pub fn open_bill(opener: TestClient, client: Str, partner: Str) -> Text {
  "/bills/{try_open_bill(opener, client, partner).text_at("id")}"
}

// The partner plays every part.
pub fn team_of_one(partner: TestClient, bill: Str) -> Team {
  Team { bill, partner, colleague: partner, staff: partner }
}

// Each person's name is the client's, followed by their part in the team.
pub fn new_team(client: Str, entries: List<Entry> = samples.month()) -> Team {
  partner = sign_up("{client}-partner")
  colleague = sign_up("{client}-colleague")
  staff = sign_up("{client}-staff")
  team = Team { bill: open_bill(staff, client, partner.name), partner, colleague, staff }
  team.add(colleague.name)
  team.record(entries)
  team
}

pub fn Team.try_add(self, by: TestClient, name: Str) -> Reply { by.put("{@bill}/team/{name}", "") }
pub fn Team.add(self, name: Str) { expect @try_add(@partner, name).status() == 204 }

pub fn Team.try_remove(self, by: TestClient, name: Str) -> Reply {
  by.delete("{@bill}/team/{name}")
}

pub fn Team.remove(self, name: Str) { expect @try_remove(@partner, name).status() == 204 }

// ## Revising a bill

pub fn Team.try_record(self, by: TestClient, entries: List<Entry>) -> Reply {
  by.post("{@bill}/entries", json.object().put("entries", entries).finish())
}

pub fn Team.record(self, entries: List<Entry>) {
  expect @try_record(@staff, entries).status() == 201
}

pub fn Team.try_give(self, author: TestClient, action: Str) -> Reply {
  author.post("{@bill}/instructions", action)
}

pub fn Team.give(self, author: TestClient, action: Str) {
  expect @try_give(author, action).status() == 201
}

pub fn Team.try_withdraw(self, by: TestClient, number: Int) -> Reply {
  by.post("{@bill}/instructions/{number}/withdraw", "")
}

pub fn Team.withdraw(self, author: TestClient, number: Int) {
  expect @try_withdraw(author, number).status() == 204
}

pub fn Team.try_overrule(self, by: TestClient, number: Int) -> Reply {
  by.post("{@bill}/instructions/{number}/overrule", "")
}

pub fn Team.overrule(self, number: Int) { expect @try_overrule(@partner, number).status() == 204 }

pub fn Team.try_approve(self, by: TestClient, revision: Int) -> Reply {
  by.post("{@bill}/approve", json.object().put("revision", revision).finish())
}

pub fn Team.approve(self) { expect @try_approve(@partner, @revision()).status() == 204 }

// ## Reading a bill

// `part` ends the path, as "trace" does.
pub fn Team.get(self, part: Str) -> Reply { @staff.get("{@bill}/{part}") }

pub fn Team.statement(self) -> Reply { @get("statement") }
pub fn Team.total(self) -> Text { @get("client").json_at("total") }
pub fn Team.status(self) -> Text { @get("client").text_at("status") }
pub fn Team.revision(self) -> Int { @partner.get("{@bill}/client").int_at("revision") }
pub fn Team.conflicts(self) -> Text { @partner.get("{@bill}/instructions").json_at("conflicts") }

// The status of each instruction.
pub fn Team.statuses(self) -> List<Text> {
  markup = @get("instructions")
  List.filled_by(
    markup.int_at("instructions.size"),
    at => markup.text_at("instructions.{at}.status"),
  )
}

data Disputes is Json { conflicts: List<Conflict> }

pub fn Team.reports(self) -> model.Reports {
  model.Reports {
    conflicts: json.decode<Disputes>(@partner.get("{@bill}/instructions").body).conflicts,
    client: json.decode<ClientVersion>(@get("client").body),
    shares: json.decode<Shares>(@get("shares").body),
    traced: json.decode<Trace>(@get("trace").body),
    statement: json.decode<Statement>(@statement().body),
  }
}

pub fn Team.credited(self) -> List<Money> { @reports().shares.shares.map(share => share.credited) }

// Each instruction in the trace, with what it took.
pub fn Team.steps(self) -> List<(Int, Money)> {
  @reports().traced.reductions.map(step => (step.instruction, step.amount))
}

// Each reduction on the statement, as what it took and its description.
pub fn Team.listed_reductions(self) -> List<Text> {
  @reports().statement.reductions.map(each => "{each.amount} {each.description else "(none)"}")
}

// ## Bills that several subjects use

// Two people want 10% off the bill, and then the staff ask for 20%.
pub fn disputed_bill() -> Team {
  team = new_team("acme")
  for author in [team.partner, team.colleague] { team.give(author, discount(:bill, 10)) }
  expect team.try_give(team.staff, discount(:bill, 20)).text_at("status") == "held"
  team
}

// Its instructions are given in the reverse of the order in which they apply.
pub fn bill_with_every_stage() -> Team {
  team = new_team("acme", samples.two_rates())
  team.give(team.partner, cap(research, 1_500))
  team.give(team.partner, discount(:bill, 10))
  team.give(team.partner, set_rate("Bo", 250))
  team.give(team.partner, remove_hours("b", 1))
  team
}
