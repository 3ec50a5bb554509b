# Notes

## Open questions
None.

## Rules that must always hold
1. The lawyers' shares add up to the billed total, to the cent.
2. Two people setting the same cap, or giving any same instruction, reduce the bill only once. Caps,
   discounts or write-downs are the same if they have one size and cover the same entries, as a list,
   a task or the bill, whatever their descriptions. A reduction covers the entries in its scope that
   have hours to bill, after agreed moves and removals of hours.
3. The hours and the rate that a lawyer recorded never change, whatever is done to the bill.
4. Every cent can be traced: an entry's recorded value is what's billed for it plus what each
   reduction and agreed rate took from it, and no entry is billed below zero.
5. The client is never billed more than a cap allows.
6. Contradictory instructions are held, and the bill can't be approved until they're settled. Only
   the responsible partner can overrule a colleague, give an overruled instruction again, or approve
   the bill.
7. Nobody outside a bill's team can see it or change it, and the responsible partner can take
   anyone else off the team.
8. Each agreed reduction is taken once, from just the entries that it covers, and each agreed rate
   from just its lawyer's. Nothing else is taken. Only a removal of hours changes the hours that are
   billed.
9. A stored instruction names only entries that its bill has, and removes no more hours than were
   recorded.
10. An approved bill keeps its amounts, its trace, its statement, its revision and the status of each
    instruction. It's merged and priced each time that it's read, so any change to how a bill is
    merged, priced or shown needs a new `Edition`, which leaves approved bills under the old one.
11. No bill can be approved while a reduction stands on a task with no entries.
12. On a statement, the lines add up to the subtotal, and so does the summary. The subtotal less the
    listed reductions is the total of the client's version and of the lawyers' shares, to the cent.
13. No entry is billed at a higher rate than its recorded one, or than a `set_rate` that's applied
    for its lawyer.
14. A statement shows no removed hours, no recorded rate that was lowered, and no instruction's
    number or author.
15. The client never reads a reduction's description that only a held, withdrawn or overruled
    instruction gave.
16. An instruction that the responsible partner gave ends only when she withdraws it, or overrules it
    or an equal one of her own.
17. A list's reduction is shown on a whole line only if it covers all of that line's hours. Rule 10
    comes first, for bills that were approved before statements had `parts_of_lines`.
18. A build that changes the rules for drafts gives each stored draft a higher revision, which a new
    `Edition` does by itself. Neither a restart nor approval changes a revision.

## Other rules
- A bill is in one currency, with no tax or expenses.
- Of two different caps on the same entries, the lower wins. Caps that partly overlap aren't held.
- A removal of hours says how many come off the entry in all, so two never add up.
- Discounts, or write-downs, on different lists that overlap are held even if their sizes are equal.
- An entry can be moved to another task on its bill, and not to another bill.
- To correct an entry, remove its hours and add another. The lawyer's recorded hours and value then
  count both.
- An entry's value is its hours times its rate, with half a cent rounded up. A discount is worked
  out on its whole scope, and its half cent goes to the client.
- While a lawyer's rates are held, their entries are billed at the recorded rates.
- A rate can be set for a lawyer whose entries have no hours left to bill.
- A row on a statement adds up fees that are already rounded, so its amount can differ from its hours
  times its rate, by up to half a cent for each entry.
- Under the first three editions, a statement lists a whole line under a reduction that covers any
  entry on it, and takes a reduction's description only from word-for-word repeats.
- A write-down that's larger than what's left takes what's left. The rest isn't carried elsewhere.
- Reductions of one kind that cover equally many entries go smallest first, then by the earliest
  entry that just one of them covers, and then in the order that they were given.
- Under the first two editions, discounts and write-downs go from named entries (fewest first) to
  tasks to the whole bill, and so do caps under the first. Nothing is held, or counts once, for the
  entries that it covers.
- A discount or write-down that's held still contradicts one of another size on the same entries, so
  it can be in several conflicts. One of its own size isn't held along with it, and is taken.
- `same_as` marks only a word-for-word repeat. Overruling a reduction leaves one standing that names
  the same entries another way.
- Reductions that differ only in their descriptions are repeats. A new description doesn't let a
  colleague give an overruled one again. To replace a colleague's description, the responsible partner
  gives the reduction herself and overrules theirs, in either order.
- A reduction on a task or the bill also covers entries that are added or moved there later.
- Lawyers, tasks and entry ids are matched exactly, including case. A name with an invisible
  character, or an accent that's encoded another way, is a different one. A lawyer needs no account.
- An instruction is refused if it names an entry that the bill lacks, reduces a task that no entry
  or standing move names, or removes more hours than were recorded. A reduction on a task that's
  named, but empty, is accepted and held.
- An entry with no hours left to bill is left out of the client's version, and stays in the trace.
- A combined line with no wording of its own joins its entries' different wordings with "; ".
- A combined line has the lowest id of its entries, even if that entry has no hours left to bill.
- A combination of entries in different tasks is held until they're all moved to one.
- One person's own instructions can contradict each other. To change one, withdraw it first.
- Nobody runs the accounts. Anyone on the network can take any free name, and open any number of
  bills. A password can't be changed or reset.
- A new account's name can't have an @ after its first character, since no address can be confirmed.
  An older account with such a name can be taken off a team, but not added or made responsible.
- An overruled instruction is still refused to others after the responsible partner gives it again.
  One that a colleague gave again before that was refused stands until it's ended.
- Instructions still stand after their author is taken off the team.
- Approval can't be undone. Bills and accounts can't be deleted, and a bill's responsible partner
  can't be replaced.
- A bill has at most 10,000 entries, 2,000 instructions (including those that have ended) and 200
  people. An instruction names at most 200 entries, and a batch of entries is at most 2 MB.
- An entry has at most 1,000 hours at 100,000 an hour. An id has at most 64 bytes, a name 200 and
  a description 2,000.
- A new description has no control characters but tabs and line breaks. One that's already stored
  may have U+007F to U+009F, and is shown as it is.
- A new bill's client and matter, a new entry's id, lawyer and task, and a new move's task have no
  control characters at all (U+0000 to U+001F, and U+007F to U+009F). Those that are already stored
  may, and are shown as they are. An instruction can still name such an entry, set such a lawyer's
  rate or reduce such a task, but no entry can be added for that lawyer, or added or moved to that task.
