// Runs a bill with the most entries allowed through the built server, with real sockets and files.
// slow/largest.py fills one to the other limits as well.
import exec
import json { Json }
import settings
import unix
import web

type Money = Decimal(2)

data Login is Json { name: Text, password: Text }
data Joined is Json { token: Text }
data Opened is Json { id: Text }
data Ignored is Json {}
data Share { credited: Money }
data Report is Json { total: Money, shares: List<Share> = [] }
data Part { amount: Money }

data Statement is Json {
  summary: List<Part>,
  subtotal: Money,
  reductions: List<Part>,
  total: Money,
}

data Entry {
  id: Text,
  date: Text = "2027-01-04",
  lawyer: Text,
  task: Text,
  hours: Int = 1_000,
  rate: Int = 100_000,
  description: Text,
}

data Batch is Json { entries: List<Entry> }

fn batch(first: Int, size: Size) -> Batch {
  entries = List.filled_by(size, at => Entry {
    id: "{first + at}",
    lawyer: "Lawyer {at % 7}",
    task: "Task {at % 4}",
    description: "a".repeat(2_000),
  })

  Batch { entries }
}

// Starts the server, and waits until it says that it's ready.
fn start() -> exec.Child {
  program = settings.program("PROGRAM") else panic("PROGRAM isn't set")
  options = exec.Start { output: :pipe, error: :inherit, overrides: exec.any_environment() }
  :started(server) = exec.start(program, options) else panic("the server didn't start")
  if Exec.stream(server, :output)?.next() is none { panic("the server didn't start") }
  server
}

fn is_full(api: web.Client, id: Str) -> Bool {
  reply = api.send("/bills/{id}/entries", web.Request {
    method: "POST",
    body: :json(json.encode(batch(10_000, 1))),
  })

  reply.status() == 409
}

// Lawyer 0 has 1,440 of the entries.
fn check_statement_at_half_rate(api: web.Client, id: Str) {
  rate = `{"type":"set_rate","lawyer":"Lawyer 0","rate":50000}`
  _ = api.post_json<Ignored>("/bills/{id}/instructions", rate)
  reply = api.request("/bills/{id}/statement", web.Request { max_body: 32 << 20 })
  Statement { summary, subtotal, reductions, total } = json.decode<Statement>(reply.body)
  if subtotal != 928_000_000_000 or total != 626_400_001_000.01 { panic("the statement is wrong") }
  if summary.sum(row => row.amount) != subtotal { panic("the summary doesn't add up") }
  if reductions.sum(each => each.amount) != subtotal - total { panic("a reduction is missing") }
}

fn main() {
  url = settings.url("URL") else panic("URL isn't set")
  var api = web.Client { site: web.site(url) }, server = start()
  login = Login { name: "ann", password: "a long password" }
  token = api.post_json<Joined>("/join", json.encode(login)).token
  api.auth = web.bearer_from_secret(copy token, url)
  bill = `{"client":"Acme","matter":"Acme v. Bolt","responsible_partner":"ann"}`
  id = api.post_json<Opened>("/bills", bill).id
  for first in 0..10_000 by 500 {
    _ = api.post_json<Ignored>("/bills/{id}/entries", json.encode(batch(first, 500)))
  }

  if not is_full(api, id) { panic("the bill took too many entries") }
  _ = api.post_json<Ignored>(
    "/bills/{id}/instructions",
    `{"type":"discount","on":"bill","percent":10}`,
  )
  _ = api.post_json<Ignored>(
    "/bills/{id}/instructions",
    `{"type":"cap","on":{"task":"Task 0"},"amount":1000.01}`,
  )

  // The bill is really on the disk.
  _ = exec.stop(server, :kill, 0s)
  server = start()
  report = api.get_json<Report>("/bills/{id}/shares")
  if report.total != 675_000_001_000.01 { panic("the total is wrong") }
  if report.shares.sum(share => share.credited) != report.total { panic("the shares don't add up") }
  check_statement_at_half_rate(api, id)

  // On Windows, :term is a kill.
  stopped = exec.stop(server, :term, 10s)
  if stopped is not :exited(0) and Process.system() is not :windows {
    panic("the server didn't stop cleanly")
  }
}
