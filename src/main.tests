// These tests run the real server on a simulated network, disk and clock.
import json
import server/scenarios { Reply, TestClient, anonymous, as_user }

fn with_server(scenario: fn()) { scenarios.run(main, scenario) }

fn sign_up(name: Str) -> TestClient {
  as_user(name).with_login(anonymous().post("/join", "name={name}&password={name}+password", :form))
}

fn post_bill(opener: TestClient, client: Str, partner: Str) -> Reply {
  bill = json.object()
    .put("client", client)
    .put("matter", "{client} v. Bolt")
    .put("responsible_partner", partner)
  opener.post("/bills", bill.finish())
}

test "a bill is opened for a responsible partner who has an account" with scenarios {
  with_server(() => {
    (_, sam) = (sign_up("ann"), sign_up("sam"))
    opened = post_bill(sam, "Acme", "Ann")
    expect opened.status() == 201 and opened.text_at("responsible_partner") == "ann"
    expect post_bill(sam, "Acme", "nobody").text_at("error") == "unknown_person"
    expect post_bill(sam, " Acme", "ann").status() == 400
    expect post_bill(anonymous(), "Acme", "ann").status() == 401
  })
}
