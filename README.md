# Draft Legal Bill Markup

This is an HTTP service where a law firm's partners and billing staff revise a draft bill together,
before it goes to the client. They record the lawyers' time entries, and then give instructions: to
reword, combine or move entries, remove hours, set a rate, or discount, write down or cap an amount.

The service merges those instructions, and holds the ones that contradict each other until the bill's
responsible partner settles them. It gives back the client's version of the bill, each lawyer's
credited share, a trace of every cent, and a statement that the client can check.

## Running it
Build the service, and start it:

    stet build
    tmp/main

Then run this in another terminal, which needs curl and Python. Ann opens a bill with two entries,
caps their task at 2,000, removes an hour inside it, and bills Bo at an agreed rate of 275. She reads
the four reports, and approves the bill.

```sh
field() { python3 -c "import json, sys; print(json.load(sys.stdin)['$1'])"; }
token=$(curl -s 127.0.0.1:8080/join --json '{"name":"ann","password":"a long password"}' | field token)
api() { route=$1; shift; curl -s "127.0.0.1:8080$route" -H "Authorization: Bearer $token" "$@"; echo; }

bill=/bills/$(api /bills --json '{"client":"Acme","matter":"Lease","responsible_partner":"ann"}' | field id)
api $bill/entries --json '{"entries":[
  {"id":"a","date":"2027-01-04","lawyer":"Ann","task":"Research","hours":2,"rate":500,"description":"Read the lease"},
  {"id":"b","date":"2027-01-05","lawyer":"Bo","task":"Research","hours":5,"rate":300,"description":"Case law"}]}'
api $bill/instructions --json '{"type":"cap","on":{"task":"Research"},"amount":2000,
  "description":"Budget agreed on 3 January"}'
api $bill/instructions --json '{"type":"remove_hours","entry":"b","hours":1}'
api $bill/instructions --json '{"type":"set_rate","lawyer":"Bo","rate":275}'

api $bill/client     # a total of 2000.00, at revision 5
api $bill/shares     # 952.38 for Ann, and 1047.62 for Bo
api $bill/trace      # b lost 300.00 to the removed hour, 100.00 to the rate and 52.38 to the cap
api $bill/statement  # 2 hours at 500.00 and 4 at 275.00 make 2100.00, less 100.00 for the budget
api $bill/approve --json '{"revision":5}'
```

## Looking after it
The service listens on `HOST` and `PORT` (127.0.0.1:8080), and keeps its data in the folder `DATA`
(data/). `HOSTS` lists any other names that it answers to. Anyone who can reach it can make an
account, so run it on the firm's own network. An account sees only the bills whose teams it's on.

- **Stop the service before you restore or replace its data folder.** Otherwise it may accept writes
  and then lose them, while `/healthz` still answers 200.
- **Take a backup before you upgrade,** since an earlier build may refuse the newer data. To take one,
  stop the service and copy its data folder.

## Routes
Bodies are JSON. Hours, rates, amounts and percentages are numbers with up to two decimal places. A
refusal looks like `{"error":"unknown_task","message":"…"}`. To make a write to a bill safe to
retry, send an `Idempotency-Key` header.

| Route | Who | What it does |
|-|-|-|
| `POST /join`, `/login` | anyone | Take a `name` (not an e-mail address) and a `password`, and return a bearer `token`, which `POST /logout` ends |
| `POST /bills` | signed in | Opens a bill. Its team starts as the caller and the `responsible_partner` |
| `GET /bills?from=&limit=` | signed in | Lists the caller's bills. Pass a page's `next` as `from` |
| `GET /bills/:id` | team | Shows the client, the matter, the team, and when it was approved |
| `PUT`, `DELETE /bills/:id/team/:name` | responsible partner | Add or remove a partner or a member of the billing staff |
| `POST`, `GET /bills/:id/entries` | team | Add a batch of time entries, all or none, or list them as recorded |
| `POST /bills/:id/instructions` | team | Gives an instruction, and returns its `number` and `status`. One that equals an overruled one gets 409 `overruled`, except from the responsible partner |
| `GET /bills/:id/instructions` | team | Lists them as `applied`, `held`, `withdrawn` or `overruled`, and the `conflicts` to settle |
| `POST /bills/:id/instructions/:number/withdraw` | its author | Ends that instruction |
| `POST /bills/:id/instructions/:number/overrule` | responsible partner | Ends it, and every equal one: word for word, with lists in any order, and whatever a reduction's `description`. Overruling a colleague's leaves the partner's own standing |
| `GET /bills/:id/client` | team | The client's version: tasks, lines and the total, after all reductions |
| `GET /bills/:id/shares` | team | Each lawyer's recorded time, billed hours and credited share |
| `GET /bills/:id/trace` | team | The reductions in order, and each entry with its line and what each took from it |
| `GET /bills/:id/statement` | team | The statement for the client: the work at its billed rates, and then each reduction |
| `POST /bills/:id/approve` | responsible partner | Makes the bill final, if nothing is held and `revision` is still the latest |

The four reports have the bill's `revision`, and its `status`: `draft`, `held` or `approved`. A draft
follows the rules below. An approved bill keeps the rules that it was approved under.

The `revision` counts the entries, the instructions and those that have ended. An upgrade that changes
the rules also adds 100,000 to that of each stored draft, so it has to be read again to be approved.

## Instructions

| `type` | Fields | Contradicts |
|-|-|-|
| `reword` | `entry`, `description` | Another wording for that entry, or for its line |
| `combine` | `entries`, and perhaps a `description` for the line | Another wording for the line or its entries, or moves that leave them in different tasks |
| `move` | `entry`, `task` (which may be new) | A move of that entry to another task |
| `remove_hours` | `entry`, `hours` | A removal of other hours from that entry |
| `set_rate` | `lawyer` (who has an entry on the bill), `rate` | Another rate for that lawyer, even if neither lowers anything |
| `discount` | `on`, `percent`, and perhaps a `description` | A different discount that names the same entry, the same task or the bill, or one of another size that covers exactly the same entries |
| `write_down` | `on`, `amount`, and perhaps a `description` | A write-down, in the same ways |
| `cap` | `on`, `amount`, and perhaps a `description` | Nothing. Every cap is met |

`on` is `{"entries":["a","b"]}`, `{"task":"Research"}` or `"bill"`. A reduction *covers* the entries
there that have hours to bill, after agreed moves and removals of hours.

A reduction's `description` tells the client what it's for, and has the limits of an entry's. It shows
on the statement and in the instruction's `action`. To correct one, withdraw the instruction and give
a new one. Reductions that differ only in their descriptions are equal.

1. Equal instructions count once, and combinations that share an entry make one line. Two discounts,
   or two write-downs, of one size also count once if they cover exactly the same entries, and at
   least one. Both show as `applied`, and the trace lists the earlier.
2. Contradictory ones are held. None of them counts until one side is overruled or withdrawn. Each
   cap, discount and write-down on a task with no entries is held too, as `task_is_empty`, until it's
   ended or the task has an entry, even one with no hours left. The moves aren't held for that.
3. Entries are moved. Then hours come off, at their recorded rates. Each entry is then billed at the
   lower of its recorded rate and its lawyer's agreed one, even if it was added later. Its *fee* is
   its billed hours times that rate, with half a cent rounded up. Hours at a rate of 0 still show,
   and count as hours to bill.
4. Discounts come off the fees, then write-downs, and last caps. Within each kind, those that cover
   the fewest entries go first, however they name them.
5. Each reduction is spread over its entries in proportion to what they stand at by then. Odd cents
   go to the largest remainders, and in a tie to the earliest entry.

### What to watch for
In each of these, nothing is held and the bill can be approved, so read the instructions first. In the
examples, entries a and b are worth 1,000 and 1,500, and c is worth 1,000.

- **Naming the same entries another way gets round an overruling,** which is word for word. After a
  write-down on a and b is overruled, a colleague can still give it on their task. One that was
  already given that way stays in force.
- **Two write-downs of one size on the same entries count once, even for different reasons.** With 100
  off the bill for "Travel" and 100 for "Late filing", 100 comes off, and the client reads only
  "Travel". Different sizes would be held, so give one write-down of 200.
- **Counting once goes by the bill as it stands.** Once two discounts or write-downs cover different
  entries, as when an entry is added to a task but isn't on the other's list, both are taken. The
  reverse raises the total: with 500 off a task and 500 off the bill, removing all the hours outside
  that task leaves just 500 off.
- **Free work can double a discount,** since hours at a rate of 0 are still covered. If a task has one
  free entry and one that's paid for, 10% on the task and 10% on the paid entry take 19% off it.
- **With caps that partly overlap, a discount or a removal of hours can raise the total.** Each cap is
  met, but the later can leave the earlier with room to spare. Caps of 1,000 on a and b, and on b and
  c, bill 1,400. With 100% off b, or without b's hours, they bill 2,000.
- **Entries that are moved out of a task leave its reductions behind.** Nothing is held while one
  entry remains, so those that left may be billed in full.
- **An instruction that uses a combined line's id reaches just that one entry.** If a and b make line
  a, rewording a leaves b's words on the line, and a cap on a doesn't cover b. If a has no hours left,
  neither changes anything. To reach the line, list all of its entries, or describe the combination.
- **One colleague can use up a bill's 2,000 instructions.** Repeats count, and so do those that have
  ended. After that even the responsible partner gets 409 `bill_full`, for good.

## The statement
It can go to the client as it is. It has no removed hours, no recorded rate that was lowered, and no
instruction's number or author.

| Field | What it has |
|-|-|
| `tasks` | The tasks and lines of the client's version, but each `amount` is the sum of its entries' fees. A line's `time` has a row of `lawyer`, `rate`, `hours` and `amount` for each lawyer and billed rate, by name in byte order, and then highest rate first |
| `summary` | Such rows for the whole bill |
| `subtotal` | The sum of all the fees |
| `reductions` | Each discount, write-down and cap that took at least a cent, in the order taken: its `type`, `on`, a discount's `percent` or a cap's `limit`, the `amount` that it took, and any `description`. A list of entries becomes `{"lines":[…],"parts_of_lines":[…]}` |
| `total` | The subtotal less those reductions |

`lines` has each line where the reduction covers every entry with hours to bill, even free ones, and
`parts_of_lines` each line where it covers only some. Both keep the statement's order, and an empty
one is left out.

A reduction has the earliest description among the applied ones of its type and size that cover
exactly its entries, however they name them. The trace still has each instruction as it was given.

## What's proved, and what's only tested
What's proved holds for every bill, and what's tested was tried on examples and on random bills. An
instruction is *agreed*, and shows as `applied`, if it isn't held, withdrawn or overruled. A bill that
an earlier build approved may lack some of these rules, as NOTES.md says.

### The money adds up
It's proved that the lawyers' shares, the lines of the client's version and the statement all come to
the same total, to the cent. Each share, and each task and line of the client's version, is the sum
for its own entries. On a statement, the rows add up to their line and the lines to their task. The
tasks and the summary each add up to the sum of the fees, and the listed reductions take that down to
the total. In the trace, each entry's recorded value is what's billed plus what was taken from it,
and each listed reduction is the sum of its parts.

It's only tested that a statement has the same tasks and lines as the client's version, and that each
of its lines and rows has the right entries' time.

### The client is billed what was agreed
It's proved that:
- An entry keeps its recorded hours and task, except for an agreed removal or move. It's billed at the
  lower of its recorded rate and its lawyer's agreed one, less its part of each agreed reduction.
  Nothing else comes off it, and it's never billed below zero.
- Reductions are taken in the order of step 4. Each falls only on the entries that it covers, and each
  entry's part is within a cent of its exact share.
- Every cap that hasn't been withdrawn or overruled is met, whatever else is held.
- Repeating an instruction changes no entry's amount, even if a reduction has another description. No
  two discounts, and no two write-downs, are taken from exactly the same entries.

It's only tested that:
- A cap changes nothing when it's set again with its entries named another way.
- Unless two partly overlap, a cap that's already met leaves the total alone, and write-downs that fit
  are taken in full.
- Odd cents go to the right entries, and equally wide reductions of one kind go in the right order.

### Contradictions wait for the responsible partner
It's proved that these are held, and that no bill is approved while it has one:
- two instructions that contradict each other about something that they both name
- a combination that names entries in different tasks
- a reduction on a task with no entries

It's also proved that discounts, or write-downs, of different sizes are held if they cover the same
entries. A removal of hours, a rate or a reduction is held only for one of these reasons. The
`conflicts` show all that's held and nothing else, with one number standing for equal instructions.

It's only tested that:
- Approval waits for reductions of different sizes that name the same entries in different ways.
- Contradictions that arise through a chain of combinations are held, and stop approval.
- A rewording, a move or a combination is never held without cause.
- Each conflict has the right reason and members.

### The statement doesn't mislead
It's proved that each row of the summary has the lawyer and the billed rate of an entry with hours to
bill, and that a reduction is shown on a whole line only if it covers all of that line's hours. A
reduction has the first description among the agreed ones of its type and size on the same entries,
and so never one that only a held, withdrawn or overruled instruction gave.

It's only tested that:
- "First" means the earliest given, and a description changes no amount.
- Each line has the right entries, wording, dates and lawyers, and every list is in the right order.
- A statement lists the right reductions, with their terms and every line that they touch, and has no
  other fields.

### The record is kept, and an approved bill is final
It's proved that no route alters or removes an entry or an instruction, or adds one to an approved
bill. No route stores an instruction that names an unknown entry or removes too many hours, or a new
name with a control character. These are also checked on every save. It's proved too that a bill is
priced from all of its entries and all the instructions that haven't ended, and that, within a bill's
limits, the formula for revisions gives a draft a higher one under each new edition of the rules.

It's only tested that:
- Entries and instructions are stored as they were sent, under the right author, and outlast a crash.
- A new description with a control character is refused, and such text that's stored still shows.
- Only the latest revision can be approved, and the routes work that out from the right editions.
- An approved bill's reports and revision stay the same through restarts and upgrades. A checksum of
  each edition's reports on 300 bills is there to notice a change of rules that has no new edition.

### Only the right people act on a bill
It's proved that only a bill's team can read its entries and instructions, or add to them. Only the
responsible partner approves it, changes its team, ends someone else's instruction, or gives an
overruled one again. Overruling picks just the equal instructions, and picks her own only if she named
one of her own. The check that turns an outsider away gives the same refusal whatever is stored.

It's only tested that no whole reply to an outsider depends on the bill, that anyone but the partner
can be taken off a team, and that withdrawing and overruling mark just the right instructions.

### Where the proofs stop
They trust sign-in, the store and its replies to repeated requests, and that the data was saved under
these rules. They're about calls that return, so they don't rule out every panic, or running out of
time or memory. They end at a report's values, so it's only tested that each route sends the right
report and `status`, accepts a valid request, and gives the right refusal to a bad one. The claims and
the code share a few small helpers that are only tested, such as whether an entry has hours to show,
and which entries an instruction names.

Random bills are compared with a plain model, both directly and through the routes. The routes are
also tested with several people acting at once, and with crashes and disk faults.

## Working on it
To check a change, run `stet prove --thorough` and then `stet test --thorough --scripts`. To fill a
bill to its limits and time each route, run slow/largest.py. NOTES.md has the rules that must always
hold, and src/editions.stet says how to change the way that a bill is priced or shown.

| In src/ | What it does |
|-|-|
| state.stet, access.stet | Say what's stored, how it may change, and who may do what |
| merging.stet | Merges the instructions into a plan of what's agreed and what's held |
| drafting.stet | Prices each entry by that plan, with descriptions from describing.stet |
| client_version.stet, shares.stet, tracing.stet, statement.stet | Make the four reports |
| scenes/ | Tests the running server, with a file for each subject |
| model.tests | Compares random bills with a slow, plain model, which shares no function with the code |
