# Notes

## Open questions
SPEC.md doesn't settle these. Each says what the service does today.

- **What is the fixed order of reductions?** Hours, then percentage discounts, then write-downs of
  a fixed amount, then caps. So a cap takes only what is still over it, and a discount on the whole
  bill doesn't come off a capped task a second time.
- **Do two different caps on the same thing contradict each other?** No. The lower one satisfies
  both people, so it wins. Two different discounts or removals of hours are held.
- **Do two removals of hours from one entry add up?** No. Each says how much should come off the
  recorded hours in all, so equal ones count once and unequal ones are held.
- **Where can an entry be moved?** To another task on the same bill, and not to another bill.
- **Who may see the lawyers' shares?** Everyone on the bill's team, since they can all see the
  entries and the reductions that the shares come from.
- **Should caps that partly overlap be held?** They aren't. Each is met, but the later can leave the
  earlier with room to spare, so removing hours can raise the total. With a, b and c worth 1,000,
  1,500 and 1,000, caps of 1,000 on a and b, and on b and c, bill 1,400. Without b they bill 2,000.
- **Does the same discount on two lists that overlap contradict itself?** Yes. 10% off a, and 10% off
  a and b, are both held. They could be merged.
- **How is a wrongly recorded entry corrected?** Remove its hours, and add another. The bill is then
  right, but the lawyer's recorded hours and value count both entries.
- **Are names that only look alike the same?** No. A lawyer's or a task's name with an invisible
  character, or an accent that's encoded another way, gets its own share, or escapes the task's cap.
- **Who runs the accounts?** Nobody. Anyone on the network can take a partner's name first, or open
  bills until the store is full. A password can't be changed or reset, so if a responsible partner
  leaves or forgets theirs, their bills can't be approved.

## Rules that must always hold
1. The lawyers' shares add up to the billed total, to the cent.
2. Two people setting the same cap, or giving any same instruction, reduce the bill only once. Caps,
   discounts or write-downs are the same if they have one size and cover the same entries, as a list,
   a task or the bill. A reduction covers the entries in its scope that have hours to bill, after
   agreed moves and removals of hours.
3. The hours that a lawyer recorded never change, whatever is done to the bill.
4. Every cent can be traced: an entry's recorded value is what's billed for it plus what each
   reduction took from it, and no entry is billed below zero.
5. The client is never billed more than a cap allows.
6. Contradictory instructions are held, and the bill can't be approved until they're settled. Only
   the responsible partner can overrule a colleague, give an overruled instruction again, or approve
   the bill.
7. Nobody outside a bill's team can see it or change it, and the responsible partner can take
   anyone else off the team.
8. Each agreed reduction is taken once, from just the entries that it covers, and nothing else is
   taken. Only a removal of hours changes the hours that are billed.
9. A stored instruction names only entries that its bill has, and removes no more hours than were
   recorded.
10. An approved bill keeps its amounts, its trace and the status of each instruction. It's merged and
    priced each time that it's read, so a new rule needs a new `Edition`, which leaves approved bills
    under the old one.
11. No bill can be approved while a reduction stands on a task with no entries.

## Other rules
- A bill is in one currency, with no tax or expenses.
- An entry's value is its hours times its rate, with half a cent rounded up. A discount is worked
  out on its whole scope, and its half cent goes to the client.
- A write-down that's larger than what's left takes what's left. The rest isn't carried elsewhere.
- Reductions of one kind that cover equally many entries go smallest first, then by the earliest
  entry that just one of them covers, and then in the order that they were given.
- Under the two earlier editions, discounts and write-downs go from named entries (fewest first) to
  tasks to the whole bill, and so do caps under the first. Nothing is held, or counts once, for the
  entries that it covers.
- A discount or write-down that's held still contradicts one of another size on the same entries, so
  it can be in several conflicts. One of its own size isn't held along with it, and is taken.
- `same_as` marks only a word-for-word repeat. Overruling a reduction leaves one standing that names
  the same entries another way.
- A reduction on a task or the bill also covers entries that are added or moved there later.
- Lawyers, tasks and entry ids are matched exactly, including case. A lawyer needs no account.
- An instruction is refused if it names an entry that the bill lacks, reduces a task that no entry
  or standing move names, or removes more hours than were recorded. A reduction on a task that's
  named, but empty, is accepted and held.
- An entry with no hours left to bill is left out of the client's version, and stays in the trace.
- A combined line with no wording of its own joins its entries' different wordings with "; ".
- A combination of entries in different tasks is held until they're all moved to one.
- One person's own instructions can contradict each other. To change one, withdraw it first.
- A new account's name can't have an @ after its first character, since no address can be confirmed.
  An older account with such a name can be taken off a team, but not added or made responsible.
- An overruled instruction is still refused to others after the responsible partner gives it again.
  One that a colleague gave again before that was refused stands until it's ended.
- Instructions still stand after their author is taken off the team.
- Approval can't be undone. Bills and accounts can't be deleted, and a bill's responsible partner
  can't be replaced.
- A bill has at most 10,000 entries, 2,000 instructions (including those that have ended) and 200
  people. An instruction names at most 200 entries, and a batch of entries is at most 2 MB.
- An entry has at most 1,000 hours at 100,000 an hour. An id has at most 64 bytes, a name 200 and
  a description 2,000.
- A new description has no control characters but tabs and line breaks. One that's already stored
  may have U+007F to U+009F, and is shown as it is.
