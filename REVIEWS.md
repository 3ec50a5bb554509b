# Reviews

## 2027-01-08, at a0fe805
**No bug found.**

### What I tried, on the built program
- 4,000 random bills through the routes, with withdrawals, ties, free work and descriptions, against a
  model of my own. Statuses, each entry's cents, the statement's lines and reductions, the three
  totals and approval all agreed.
- Odd numbers, dates, ids, scopes, descriptions and account names, repeated JSON fields, paging, and
  README.md's example.
- A stranger, someone taken off a team, repeated and reused `Idempotency-Key`s, 16 callers at once, and
  approval racing an instruction.
- A kill during writes, and then retries: nothing was lost or doubled. It won't start beside another
  server on its data, or on a journal that was cut short after a clean stop. One that's cut short after
  a kill is taken for a torn write: that's logged, and it starts without the lost part.
- Four bills of 10,000 entries, with up to 2,000 instructions: one combined line, everything held,
  mixed reductions, and texts full of escapes. An instruction took at most 0.6 s, and a report 0.9 s,
  or 1.7 s with six reads at once.

### For the owner to decide
The program does what README.md or NOTES.md says in each of these, but each could hurt someone, and
nothing is held or flagged. Those that I'd decide first come first. The bill is worth 3,900: a (1,000)
and b (Bo, 5 hours, 1,500) in Research, and c (1,000) and d (Bo, 400) in Drafting. Ann is responsible.

1. **Overruling a colleague's wording ends the partner's own cap.** Bob caps Research at 2,000 as "Bo
   was slow", and Ann does as "Budget agreed". The client reads Bob's words. Ann overrules his, which
   ends hers too, so the total goes from 3,400 to 3,900 and can be approved. Should her own stay, and
   should her description win?
2. **Correcting a description can lose it.** Bob gives 10% on Research as "Curtesy", and Ann 10% on a
   and b with no description. Bob withdraws his and gives it as "Courtesy", as the ticket says to. It's
   `applied`, but the statement's discount now has no description. Likewise, a cap on Research has
   its description left off if an earlier one of that size lists a and b. This is NOTES.md's question.
3. **Work can slip out of a cap.** Cap Research at 1,200, remove all of a's hours, and move b to "Legal
   research". The cap is still `applied`, and b is billed in full: 2,900, up from 2,600. Or cap a and b
   at 2,000, and correct b by removing its hours and adding it again: 3,900, up from 3,400. Bo's
   recorded hours then count it twice, too.
4. **Adding an entry can double a discount.** 10% on Research and 10% on a and b take 250. Add an entry
   of 500 to Research, and they take 525, so a and b get 19% off.
5. **An overruling can be got round.** Ann overrules Bob's write-down of 500 on a and b, "Our
   mistake". He gives it on Research. It's applied, and the client reads "Our mistake".
6. **Whoever takes a name first gets that person's bills.** A stranger joins as "pat". Ann opens a bill
   for the partner "Pat". The stranger reads its entries and takes Ann off its team, for good.
7. **An agreed rate misses a name that looks the same.** With Bo's rate set to 100, entries for "bo", or
   for "Bo" and a zero-width space, are billed at their recorded 300.
8. **Removing hours can raise the total.** Caps of 1,000 on a and b, and on b and c, bill 1,800. Without
   b's hours they bill 2,400.
9. **Less can come off than people meant.** Ann and Bob each remove an hour from b, meaning different
   hours, and one comes off. A write-down of 1,000 on d takes 400, and the rest is dropped.
10. **Taking someone off a team leaves their instructions.** Bob's 100% discount still makes the total 0.
