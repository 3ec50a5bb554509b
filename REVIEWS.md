# Reviews
Points 1, 2, 11, 14 and 19 have since been fixed.

## 2027-01-08, at a0fe805
**No bug found.**

### What I tried, on the built program
- 4,000 random bills through the routes, with withdrawals, ties, free work and descriptions, against a
  model of my own. Statuses, each entry's cents, the statement's lines and reductions, the three
  totals and approval all agreed.
- Odd numbers, dates, ids, scopes, descriptions and account names, repeated JSON fields, paging, and
  README.md's example.
- A stranger, someone taken off a team, repeated and reused `Idempotency-Key`s, 16 callers at once, and
  approval racing an instruction.
- A kill during writes, and then retries: nothing was lost or doubled. It won't start beside another
  server on its data, or on a journal that was cut short after a clean stop. One that's cut short after
  a kill is taken for a torn write: that's logged, and it starts without the lost part.
- Four bills of 10,000 entries, with up to 2,000 instructions: one combined line, everything held,
  mixed reductions, and texts full of escapes. An instruction took at most 0.6 s, and a report 0.9 s,
  or 1.7 s with six reads at once.

### For the owner to decide
The program does what README.md or NOTES.md says in each of these, but each could hurt someone, and
nothing is held or flagged. Those that I'd decide first come first. The bill is worth 3,900: a (1,000)
and b (Bo, 5 hours, 1,500) in Research, and c (1,000) and d (Bo, 400) in Drafting. Ann is responsible.

1. **Overruling a colleague's wording ends the partner's own cap.** Bob caps Research at 2,000 as "Bo
   was slow", and Ann does as "Budget agreed". The client reads Bob's words. Ann overrules his, which
   ends hers too, so the total goes from 3,400 to 3,900 and can be approved. Should her own stay, and
   should her description win?
2. **Correcting a description can lose it.** Bob gives 10% on Research as "Curtesy", and Ann 10% on a
   and b with no description. Bob withdraws his and gives it as "Courtesy", as the ticket says to. It's
   `applied`, but the statement's discount now has no description. Likewise, a cap on Research has
   its description left off if an earlier one of that size lists a and b. This is NOTES.md's question.
3. **Work can slip out of a cap.** Cap Research at 1,200, remove all of a's hours, and move b to "Legal
   research". The cap is still `applied`, and b is billed in full: 2,900, up from 2,600. Or cap a and b
   at 2,000, and correct b by removing its hours and adding it again: 3,900, up from 3,400. Bo's
   recorded hours then count it twice, too.
4. **Adding an entry can double a discount.** 10% on Research and 10% on a and b take 250. Add an entry
   of 500 to Research, and they take 525, so a and b get 19% off.
5. **An overruling can be got round.** Ann overrules Bob's write-down of 500 on a and b, "Our
   mistake". He gives it on Research. It's applied, and the client reads "Our mistake".
6. **Whoever takes a name first gets that person's bills.** A stranger joins as "pat". Ann opens a bill
   for the partner "Pat". The stranger reads its entries and takes Ann off its team, for good.
7. **An agreed rate misses a name that looks the same.** With Bo's rate set to 100, entries for "bo", or
   for "Bo" and a zero-width space, are billed at their recorded 300.
8. **Removing hours can raise the total.** Caps of 1,000 on a and b, and on b and c, bill 1,800. Without
   b's hours they bill 2,400.
9. **Less can come off than people meant.** Ann and Bob each remove an hour from b, meaning different
   hours, and one comes off. A write-down of 1,000 on d takes 400, and the rest is dropped.
10. **Taking someone off a team leaves their instructions.** Bob's 100% discount still makes the total 0.

## 2027-01-08, a second review, at 0339a04
**No bug found.**

### What I tried, on the built program, where the first review didn't look
- Real upgrades. One data folder went through the builds of 09b35c4, 303e091, 10cb992, a29149f and
  this one. The 960 random bills that the older builds approved kept every reply, byte for byte, and
  their statements add up. Sessions and retries still work. The older builds refuse newer data, and
  leave it whole.
- 1,500 random bills of chained combinations, rewordings, moves and removals, settled a conflict at a
  time, against a model of my own. Each line's id, wording, dates and lawyers agreed, as did approval.
- Logging out, a replayed login with a wrong password, odd paths, and ids with U+0000 and the years
  0000 and 9999 across a kill.
- A journal that can't grow, too little memory, flipped bits, and data reached through a link. It
  refused the write, refused to start, or gave the same replies as before.
- 10,000 entries in one batch, 24 reads at once of reports of up to 94 MB (under 5 s), and reads
  during writes, each of which matched its `revision`. Ten instructions at once on a bill at its
  limits took 5.5 s in all, and a write to another bill took 0.7 s meanwhile.

### For the owner to decide
SPEC.md, README.md and NOTES.md rule out none of these. The bill is the one above, and the numbers go
on from that list. In 11 to 16, every instruction is `applied` and the bill can be approved.

11. **A statement can show a cap that its line doesn't meet.** Combine a and b into line a (2,500), and
    cap `{"entries":["a"]}` at 500. The client reads a cap on `{"lines":["a"]}` with a `limit` of 500,
    and is billed 2,000 for that line. Likewise, 10% on a reads as 10% on that line, but takes 100.
    Should the statement say when a reduction covers only part of a line?
12. **An instruction that uses a combined line's id reaches just one entry.** Reword a to "Legal
    research", and the line still has b's own words after that. If a's hours are all removed, the line
    is still called a, but rewording a, or capping it at 500, changes nothing: it's 1,500 in b's words.
13. **Two write-downs for different reasons count once if their sizes match.** Ann writes the bill down
    by 100 as "Travel", and by 100 as "Late filing". The total is 3,800, and the client reads only
    "Travel". With different sizes they'd be held, so she has to give one of 200.
14. **An upgrade can change a draft without changing its `revision`.** Under 303e091, Ann reads 2,900 at
    revision 6, with 500 off Research and 500 off a and b. After the upgrade, approving revision 6
    succeeds, and makes 3,400 final. Should a new edition make her read it again?
15. **The total can rise in ways that README.md doesn't warn of.** With caps of 1,000 on a and b, and on
    b and c, a 100% discount on b takes it from 1,800 to 2,400. Or on a bill without c, write 500 off
    the bill and 500 off Research. Removing d's hours makes those count once: 2,000, up from 1,900.
16. **Free work can double a discount.** Set Cy's rate to 0, so c is free. Then 10% on Drafting and 10%
    on d are both taken, from d alone, which gets 19% off.
17. **One colleague can use up a bill's instructions.** Bob sends one write-down 2,000 times. Ann
    overrules them, but her own cap then gets 409 `bill_full`, for good.
18. **`/healthz` stays 200 while nothing can be saved.** If the data folder is deleted or replaced under
    a running server, writes get 503, and the log says why. When it was replaced, the first write
    still got 201, and was missing after a restart. That's the store's way, so stop it before a restore.
19. **A name can have control characters,** though a description can't. Move a to the task
    `"X\u001b[2J\u0000\nY"`, and that goes on the client's statement.
