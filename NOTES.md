# Notes

## Open questions
SPEC.md doesn't settle these. Each says what the service does today.

- **What is the fixed order of reductions?** Hours, then percentage discounts, then write-downs of
  a fixed amount, then caps. So a cap takes only what is still over it, and a discount on the whole
  bill doesn't come off a capped task a second time.
- **Do two different caps on the same thing contradict each other?** No. The lower one satisfies
  both people, so it wins. Two different discounts or removals of hours are held.
- **Do two removals of hours from one entry add up?** No. Each says how much should come off the
  recorded hours in all, so equal ones count once and unequal ones are held.
- **Where can an entry be moved?** To another task on the same bill, and not to another bill.
- **Who may see the lawyers' shares?** Everyone on the bill's team, since they can all see the
  entries and the reductions that the shares come from.

## Rules that must always hold
1. The lawyers' shares add up to the billed total, to the cent.
2. Two people setting the same cap, or giving any same instruction, reduce the bill only once.
3. The hours that a lawyer recorded never change, whatever is done to the bill.
4. Every cent can be traced: an entry's recorded value is what's billed for it plus what each
   reduction took from it, and no entry is billed below zero.
5. The client is never billed more than a cap allows.
6. Contradictory instructions are held, and the bill can't be approved until they're settled. Only
   the responsible partner can overrule a colleague or approve the bill.
7. Nobody outside a bill's team can see it or change it.
