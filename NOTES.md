# Notes

## Open questions
None.

## Rules that must always hold
1. **The totals agree, to the cent.** The lawyers' shares add up to the total of the client's version.
   On a statement, the lines add up to the subtotal, and so does the summary. The subtotal less the
   listed reductions is that same total.
2. **Every cent can be traced.** An entry's recorded value is what's billed for it plus what each
   reduction and agreed rate took from it, and no entry is billed below zero.
3. **What a lawyer recorded stays.** An entry's recorded hours and rate never change, and only a
   removal of hours changes the hours that are billed. A stored instruction names only entries that
   its bill has, and removes no more hours than were recorded.
4. **What's agreed is taken once, and nothing else is taken.** A reduction comes off just the entries
   that it covers, and a rate off just its lawyer's. Two people giving the same instruction reduce the
   bill only once. Caps, discounts or write-downs are the same if they have one size and cover the
   same entries, as a list, a task or the bill, whatever their descriptions.
5. **The client is never overcharged.** No bill is for more than a cap allows. No entry is billed at a
   higher rate than its recorded one, or than a `set_rate` that's applied for its lawyer.
6. **Nothing that's in dispute is approved.** Contradictory instructions are held, and so is a
   reduction on a task with no entries. The bill can't be approved until they're settled.
7. **The responsible partner has the last word.** Only she can overrule a colleague, give an overruled
   instruction again, or approve the bill. An instruction that she gave ends only when she withdraws
   it, or overrules it or an equal one of her own.
8. **A bill is private to its team.** Nobody else can see it or change it, and the responsible partner
   can take anyone else off the team.
9. **A statement neither leaks nor misleads.** It shows no removed hours, no recorded rate that was
   lowered, no instruction's number or author, and no reduction's description that only a held,
   withdrawn or overruled instruction gave. It shows a list's reduction on a whole line only if that
   covers all of the line's hours. Rule 10 comes first, for bills approved under an older edition.
10. **The partner approves what she read, and it stays that way.** An approved bill keeps its amounts,
    its trace, its statement, its revision and the status of each instruction. So any change to how a
    bill is merged, priced or shown needs a new edition of the rules (src/editions.stet), which gives
    each stored draft a higher revision. Neither a restart nor approval changes a revision.

## Other rules
### Entries and lines
- A bill is in one currency, with no tax or expenses.
- Lawyers, tasks and entry ids are matched exactly, including case. A name with an invisible
  character, or an accent that's encoded another way, is a different one. A lawyer needs no account.
- An entry's recorded value is its hours times its rate, with half a cent rounded up.
- To correct an entry, remove its hours and add another. The lawyer's recorded hours and value then
  count both, and a reduction that lists the old entry doesn't cover the new one.
- An entry can be moved to another task on its bill, and not to another bill.
- An entry with no hours left to bill is left out of the client's version, and stays in the trace.
- A combined line has the lowest id of its entries, even if that entry has no hours left to bill. If
  it has no wording of its own, it joins its entries' different wordings with "; ".
- A combination of entries in different tasks is held until they're all moved to one.

### Instructions
- An instruction is refused if it names an entry that the bill lacks, reduces a task that no entry
  or standing move names, or removes more hours than were recorded. A reduction on a task that's
  named, but empty, is accepted and held.
- A removal of hours says how many come off the entry in all, so two never add up.
- A rate can be set for a lawyer whose entries have no hours left to bill.
- One person's own instructions can contradict each other. To change one, withdraw it first.
- `same_as` marks only a word-for-word repeat, whatever a reduction's description.
- An overruled instruction is still refused to others after the responsible partner gives it again.
- To replace a colleague's description of a reduction, the responsible partner gives the reduction
  herself and overrules theirs, in either order.
- Instructions still stand after their author is taken off the team.

### Reductions
- A reduction on a task or the bill also covers entries that are added or moved there later.
- Discounts, or write-downs, on different lists that overlap are held even if their sizes are equal.
- A discount or write-down that's held still contradicts one of another size on the same entries, so
  it can be in several conflicts. One of its own size isn't held along with it, and is taken.
- Reductions of one kind that cover equally many entries go smallest first, then by the earliest
  entry that just one of them covers, and then in the order that they were given.
- A discount is worked out on its whole scope, and its half cent goes to the client.
- A write-down that's larger than what's left takes what's left. The rest isn't carried elsewhere.
- A row on a statement adds up fees that are already rounded, so its amount can differ from its hours
  times its rate, by up to half a cent for each entry.

### Bills that were approved under an older edition
- Before `statement_by_coverage`, a statement lists a whole line under a reduction that covers any
  entry on it, and takes a reduction's description only from word-for-word repeats.
- Before `all_by_coverage`, discounts and write-downs go from named entries (fewest first) to tasks
  to the whole bill. Nothing is held, or counts once, for the entries that it covers, and a reduction
  on an empty task isn't held.
- Before `caps_by_coverage`, caps go in that order too.

### Accounts and teams
- Nobody runs the accounts. Whoever takes a name first has it, along with any bill that's later
  opened for that name. Anyone can open any number of bills. A password can't be changed or reset.
- A new account's name can't have an @ after its first character, since no address can be confirmed.
  An older account with such a name can be taken off a team, but not added or made responsible.
- Approval can't be undone, but the team can still be changed. Bills and accounts can't be deleted,
  and a bill's responsible partner can't be replaced.

### Limits
- A bill has at most 10,000 entries, 2,000 instructions (including those that have ended) and 200
  people. An instruction names at most 200 entries, and a batch of entries is at most 2 MB.
- An entry has at most 1,000 hours at 100,000 an hour. An id has at most 64 bytes, a name 200 and
  a description 2,000.
- New text has no control characters (U+0000 to U+001F, and U+007F to U+009F), except that a
  description may have tabs and line breaks. That covers a bill's client and matter, an entry's id,
  lawyer and task, and a move's task. A bad description is refused first, whoever sends it. A bad name
  is refused only after the 404 for an outsider and the 409 for an approved bill.
- Stored text that has a control character is shown as it is. An instruction can name such an entry,
  set such a lawyer's rate or reduce such a task, but no entry can be added for that lawyer, or added
  or moved to that task.
