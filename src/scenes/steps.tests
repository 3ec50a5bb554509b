// Steps that the tests of the whole server share.
import json
import server/scenarios { Reply, TestClient, anonymous, as_user }
import ../entries { Entry }
import ../samples

// `path` is /join or /login.
pub fn post_login(path: Str, name: Str) -> Reply {
  anonymous().post(
    path,
    json.object().put("name", name).put("password", "{name} has a long password").finish(),
  )
}

pub fn sign_up(name: Str) -> TestClient { as_user(name).with_login(post_login("/join", name)) }

pub fn post_bill(opener: TestClient, client: Str, partner: Str) -> Reply {
  bill = json.object()
    .put("client", client)
    .put("matter", "{client} v. Bolt")
    .put("responsible_partner", partner)
  opener.post("/bills", bill.finish())
}

pub fn post_entries(sender: TestClient, bill: Str, entries: List<Entry>) -> Reply {
  sender.post("{bill}/entries", json.object().put("entries", entries).finish())
}

// A bill with some entries, by its path, and the people who work on it.
pub data Team { bill: Text, partner: TestClient, colleague: TestClient, staff: TestClient }

// Each person's name is the client's, followed by their part in the team.
pub fn new_team(client: Str, entries: List<Entry> = samples.month()) -> Team {
  partner = sign_up("{client}-partner")
  colleague = sign_up("{client}-colleague")
  staff = sign_up("{client}-staff")
  bill = "/bills/{post_bill(staff, client, partner.name).text_at("id")}"
  expect partner.put("{bill}/team/{colleague.name}", "").status() == 204
  expect post_entries(staff, bill, entries).status() == 201
  Team { bill, partner, colleague, staff }
}

// The status and the code of a refusal, as in "403 not_responsible".
pub fn refusal(reply: Reply) -> Text { "{reply.status()} {reply.text_at("error")}" }

pub fn Team.give(self, author: TestClient, action: Str) -> Reply {
  author.post("{@bill}/instructions", action)
}

pub fn Team.total(self) -> Text { @staff.get("{@bill}/client").json_at("total") }

pub fn Team.revision(self) -> Int { @partner.get("{@bill}/client").int_at("revision") }

pub fn Team.approve(self, approver: TestClient, revision: Int) -> Reply {
  approver.post("{@bill}/approve", json.object().put("revision", revision).finish())
}
