# Draft Legal Bill Markup

An HTTP service where a law firm's partners and billing staff revise one draft bill. Each person
gives instructions: reword, combine, move, remove hours, set a rate, discount, write down or cap. The
service merges them, holds the contradictory ones for the responsible partner, and spreads each
reduction over the entries that it covers. It gives back the client's version, each lawyer's
credited share, a trace of every cent, and a statement that the client can check.

## Running it

    stet build
    tmp/main

It listens on `HOST` and `PORT` (127.0.0.1:8080), and keeps its data in the folder `DATA` (data/).
`HOSTS` lists any other names that it answers to. Anyone who can reach it can make an account, so
run it on the firm's own network. An account sees only the bills whose teams it's on.

Here Ann caps a task at 2,000, removes an hour inside it, and bills Bo at an agreed rate of 275:

```sh
field() { python3 -c "import json, sys; print(json.load(sys.stdin)['$1'])"; }
token=$(curl -s 127.0.0.1:8080/join --json '{"name":"ann","password":"a long password"}' | field token)
api() { path=$1; shift; curl -s "127.0.0.1:8080$path" -H "Authorization: Bearer $token" "$@"; echo; }

bill=/bills/$(api /bills --json '{"client":"Acme","matter":"Lease","responsible_partner":"ann"}' | field id)
api $bill/entries --json '{"entries":[
  {"id":"a","date":"2027-01-04","lawyer":"Ann","task":"Research","hours":2,"rate":500,"description":"Read the lease"},
  {"id":"b","date":"2027-01-05","lawyer":"Bo","task":"Research","hours":5,"rate":300,"description":"Case law"}]}'
api $bill/instructions --json '{"type":"cap","on":{"task":"Research"},"amount":2000,
  "description":"Budget agreed on 3 January"}'
api $bill/instructions --json '{"type":"remove_hours","entry":"b","hours":1}'
api $bill/instructions --json '{"type":"set_rate","lawyer":"Bo","rate":275}'

api $bill/client     # a total of 2000.00, at revision 5
api $bill/shares     # 952.38 for Ann, and 1047.62 for Bo
api $bill/trace      # b lost 300.00 to the removed hour, 100.00 to the rate and 52.38 to the cap
api $bill/statement  # 2 hours at 500.00 and 4 at 275.00 make 2100.00, less 100.00 for the budget
api $bill/approve --json '{"revision":5}'
```

## Routes
Bodies are JSON. Hours, rates, amounts and percentages are numbers with up to two decimal places. A
refusal looks like `{"error":"unknown_task","message":"…"}`. To make a write to a bill safe to
retry, send an `Idempotency-Key` header.

| Route | Who | What it does |
|-|-|-|
| `POST /join`, `/login` | anyone | Take a `name` (not an e-mail address) and a `password`, and return a bearer `token`, which `POST /logout` ends |
| `POST /bills` | signed in | Opens a bill. Its team starts as the caller and the `responsible_partner` |
| `GET /bills?from=&limit=` | signed in | Lists the caller's bills. Pass a page's `next` as `from` |
| `GET /bills/:id` | team | Shows the client, the matter, the team, and when it was approved |
| `PUT`, `DELETE /bills/:id/team/:name` | responsible partner | Add or remove a partner or a member of the billing staff |
| `POST`, `GET /bills/:id/entries` | team | Add a batch of time entries, all or none, or list them as recorded |
| `POST /bills/:id/instructions` | team | Gives an instruction, and returns its `number` and `status`. One that equals an overruled one gets 409 `overruled`, except from the responsible partner |
| `GET /bills/:id/instructions` | team | Lists them as `applied`, `held`, `withdrawn` or `overruled`, and the `conflicts` to settle |
| `POST /bills/:id/instructions/:number/withdraw` | its author | Ends that instruction |
| `POST /bills/:id/instructions/:number/overrule` | responsible partner | Ends it, and every equal one: word for word, with lists in any order, and whatever a reduction's `description`. Overruling a colleague's leaves the partner's own standing |
| `GET /bills/:id/client` | team | The client's version: tasks, lines and the total, after all reductions |
| `GET /bills/:id/shares` | team | Each lawyer's recorded time, billed hours and credited share |
| `GET /bills/:id/trace` | team | The reductions in order, and each entry with its line and what each took from it |
| `GET /bills/:id/statement` | team | The statement for the client: the work at its billed rates, and then each reduction |
| `POST /bills/:id/approve` | responsible partner | Makes the bill final, if nothing is held and `revision` is still the latest |

The four reports have the bill's `revision`, and its `status`: `draft`, `held` or `approved`. A draft
follows the rules below. An approved bill keeps the rules that it was approved under.

The `revision` counts the entries, the instructions and those that have ended. An upgrade that changes
the rules also adds 100,000 to that of each stored draft, so it has to be read again to be approved.

## Instructions

| `type` | Fields | Contradicts |
|-|-|-|
| `reword` | `entry`, `description` | Another wording for that entry, or for its line |
| `combine` | `entries`, and perhaps a `description` for the line | Another wording for the line or its entries, or moves that leave them in different tasks |
| `move` | `entry`, `task` (which may be new) | A move of that entry to another task |
| `remove_hours` | `entry`, `hours` | A removal of other hours from that entry |
| `set_rate` | `lawyer` (who has an entry on the bill), `rate` | Another rate for that lawyer, even if neither lowers anything |
| `discount` | `on`, `percent`, and perhaps a `description` | A different discount that names the same entry, the same task or the bill, or one of another size that covers exactly the same entries |
| `write_down` | `on`, `amount`, and perhaps a `description` | A write-down, in the same ways |
| `cap` | `on`, `amount`, and perhaps a `description` | Nothing. Every cap is met |

`on` is `{"entries":["a","b"]}`, `{"task":"Research"}` or `"bill"`. A reduction *covers* the entries
there that have hours to bill, after agreed moves and removals of hours.

A reduction's `description` tells the client what it's for, and has the limits of an entry's. It shows
on the statement and in the instruction's `action`. To correct one, withdraw the instruction and give
a new one. Reductions that differ only in their descriptions are equal.

1. Equal instructions count once, and combinations that share an entry make one line. Two discounts,
   or two write-downs, of one size also count once if they cover exactly the same entries, and at
   least one. Both show as `applied`, and the trace lists the earlier.
2. Contradictory ones are held. None of them counts until one side is overruled or withdrawn. Each
   cap, discount and write-down on a task with no entries is held too, as `task_is_empty`, until it's
   ended or the task has an entry, even one with no hours left. The moves aren't held for that.
3. Entries are moved. Then hours come off, at their recorded rates. Each entry is then billed at the
   lower of its recorded rate and its lawyer's agreed one, even if it was added later. Its *fee* is
   its billed hours times that rate, with half a cent rounded up. Hours at a rate of 0 still show,
   and count as hours to bill.
4. Discounts come off the fees, then write-downs, and last caps. Within each kind, those that cover
   the fewest entries go first, however they name them.
5. Each reduction is spread over its entries in proportion to what they stand at by then. Odd cents
   go to the largest remainders, and in a tie to the earliest entry.

Watch for these:
- **Overruling is word for word, so naming the same entries another way gets round it.** After a
  write-down on a and b is overruled, a colleague can still give it on their task. One that was
  already given that way stays in force. Read the instructions again before you approve.
- **Counting once goes by the bill as it stands.** Once two discounts or write-downs cover different
  entries, as when an entry is added to a task but isn't on the other's list, both are taken.
- **Entries that are moved out of a task leave its reductions behind.** Nothing is held while one
  entry remains, so those that left may be billed in full.
- **With caps that partly overlap, removing hours can raise the total.** Each cap is met, but the
  later can leave the earlier with room to spare. With a, b and c worth 1,000, 1,500 and 1,000, caps
  of 1,000 on a and b, and on b and c, bill 1,400. Without b's hours they bill 2,000.

## The statement
It can go to the client as it is. It has no removed hours, no recorded rate that was lowered, and no
instruction's number or author.

| Field | What it has |
|-|-|
| `tasks` | The tasks and lines of the client's version, but each `amount` is the sum of its entries' fees. A line's `time` has a row of `lawyer`, `rate`, `hours` and `amount` for each lawyer and billed rate, by name in byte order, and then highest rate first |
| `summary` | Such rows for the whole bill |
| `subtotal` | The sum of all the fees |
| `reductions` | Each discount, write-down and cap that took at least a cent, in the order taken: its `type`, `on`, a discount's `percent` or a cap's `limit`, the `amount` that it took, and any `description`. A list of entries becomes `{"lines":[…],"parts_of_lines":[…]}` |
| `total` | The subtotal less those reductions |

`lines` has each line where the reduction covers every entry with hours to bill, even free ones, and
`parts_of_lines` each line where it covers only some. Both keep the statement's order, and an empty
one is left out.

A reduction has the earliest description among the applied ones of its type and size that cover
exactly its entries, however they name them. The trace still has each instruction as it was given.

## What's proved, and what's tested
### Proved, for every bill that the service prices
An instruction is *standing* until it's withdrawn or overruled. It's *agreed*, and shows as `applied`,
if it's standing and isn't held. Bills that an earlier build approved may lack the rules for empty
tasks, and those that order, merge, hold or show reductions by the entries that they cover.

**Amounts**
- Pricing leaves each entry as it was recorded. Its billed hours are those recorded, less any agreed
  removal, so no other instruction changes them. Its task changes only by an agreed move.
- An entry's billed rate is the lower of its recorded one and any that's applied for its lawyer. It's
  never billed for more than its billed hours come to at that rate.
- An entry is billed at those hours times that rate, less its part of each agreed discount,
  write-down and cap. Nothing else comes off it, and it's never billed below zero.
- Each of those reductions is taken once, in the order of step 4. Of two that count once, just the
  earlier is taken.
- A reduction falls only on the entries that it covers. Their parts add up to the whole, and each is
  within a cent of its exact share.
- No two discounts, and no two write-downs, are both taken from exactly the same entries, however
  each names them.
- Every cap that hasn't been withdrawn or overruled is met, whatever else is held.
- An instruction that's repeated word for word changes nothing about what any entry is billed at. Nor
  does a reduction that's repeated with another description.

**Contradictions**
- Each standing instruction is either agreed or held. The `conflicts` name all that's held and
  nothing else, with one number standing for equal instructions.
- Two instructions that contradict each other about an entry, a lawyer, a task or the bill that they
  both name are both held, and are shown in one conflict. A combination is held if it names entries
  that are left in, or moved to, different tasks.
- Two discounts, or two write-downs, of different sizes that cover exactly the same entries are both
  held, in one conflict. Every reduction on a task with no entries is held.
- A removal of hours or a rate is held only if another contradicts it, a cap only if its task is
  empty, and a discount or a write-down only for one of those reasons.

**Reports**
- The lawyers' shares add up to the client's total, to the cent, and so do the client's lines.
- Each lawyer has one share. Its recorded hours, recorded value, billed hours and credit are those
  of their own entries.
- In the client's version, each task with hours to bill appears once. A task's amount, and a line's
  amount and hours, are the sums for its entries.
- In the trace, an entry's recorded value is what's billed for it plus what was taken from it. Each
  listed reduction is the sum of what it took from the entries, and the list adds up to the recorded
  value less the total.
- A statement's subtotal is the sum of the fees. Its tasks add up to that, and so does its summary.
  Each task's lines add up to its amount, and each line's rows to its hours and its amount.
- The subtotal less the listed reductions is the statement's total, which is that of the client's
  version and of the shares.
- Each row of the summary has the lawyer and the billed rate of an entry with hours to bill.
- A reduction is shown on a whole line only if it covers all of that line's hours.
- Each reduction on a statement has the earliest description among the applied ones of its type and
  size that cover exactly its entries, if any has one. So it's never one that only a held, withdrawn
  or overruled instruction gave.

**Revisions**
- Within a bill's limits, each new edition of the rules gives a draft a revision above any that it had
  before. Under the edition that it was opened in, its revision is just the count of its changes.

### Proved, for every route
These are also checked on every save:
- No recorded entry or instruction is altered or removed.
- Only a bill's team adds to it, and only until it's approved. Only the responsible partner approves
  it, changes its team, or ends someone else's instruction.
- Only the responsible partner gives an overruled instruction again, even a reduction with a new
  description. This doesn't stop a colleague from naming the same entries another way.
- An entry is stored under its own id. An instruction names only entries that its bill has, and
  removes no more hours than were recorded.
- A new bill's client and matter, a new entry's id, lawyer and task, and a new move's task have no
  control characters.

These have no check on saving:
- No bill is approved while two instructions contradict each other about something that they both
  name, a combination names entries in different tasks, or a reduction is on a task with no entries.
  That approval waits for the other contradictions is only tested.
- A bill is read with all of its entries and standing instructions, and no others. Pricing them
  never panics on an unknown entry or on too many removed hours.
- Overruling picks the standing instructions that equal the one that's named, and no others. It picks
  the responsible partner's only if that one is hers too.
- Only a bill's team can read its entries and instructions. The check that turns an outsider away
  gives the same refusal whatever is stored.

### Where the proofs stop
They trust sign-in, the store and its replies to repeated requests, and that the data was saved
under these rules. They're about calls that return, so they don't rule out other panics, or running
out of time or memory. They end at a report's values, before a route sends those as JSON. The claims
and the code share a helper that's only tested: whether an entry has hours to show the client.

### Only tested
- That a cap changes nothing when it's set again with its entries named another way. Nor does one
  that the bill already meets change its total, unless two caps partly overlap.
- That write-downs which their entries can bear are taken in full, unless two partly overlap.
- That only the latest `revision` can be approved, and that the bill's amounts, trace, statement,
  revision and statuses then stay as they were, even if an earlier build approved it.
- That the routes work out a revision from the right editions, and that a restart leaves it alone.
- That a change of rules comes with a new edition, by a checksum of each one's reports on 300 bills.
- That a new description with a control character is refused, that such a name gets 400, and that
  those which are already stored still show and can be used.
- That entries and instructions are stored as they were sent, and who is recorded as an author.
- That withdrawing ends just that instruction, and that overruling marks just those that it picked
  as overruled. The proofs go by those marks.
- That anyone but the responsible partner can be taken off a team.
- That approval waits for discounts, or write-downs, of different sizes that cover the same entries
  but name them in different ways, such as by a task and by a list.
- Contradictions that arise only through a chain of combinations, and that approval waits for them.
- That a rewording, a move or a combination is never held without cause, and each conflict's reason
  and exact members.
- The order of reductions of one kind and breadth, the order of the trace's list, and which entries
  get the odd cents.
- Each entry's wording and line, and a line's dates and lawyers.
- That a statement has the same tasks and lines as the client's version, that each line and row has
  the hours and fees of the right entries, and the order of the rows.
- Which reductions a statement lists, with their order, terms and separate amounts, and that it has
  no other fields. That each lists every line that it touches, and as a part only if it is one.
- That instructions are read in the order that they were given, which "earliest" relies on, and that
  a description changes no amount or line.
- That a rate for an unknown lawyer is refused, that the trace lists a rate that took nothing, and
  that an entry there doesn't.
- That a valid request is accepted, and that each route sends the right report and `status`.
- That no whole reply to an outsider depends on what is done to a bill.

Random bills are compared with a plain model, both directly and through the routes, and with their
instructions shuffled. The routes are tested with people acting at once, crashes and disk faults,
and slow/largest.py fills a bill to its limits.
