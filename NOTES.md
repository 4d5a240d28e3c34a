# Notes

## Open questions
- **Who enters an appeal's outcome?** No award may change without a reviewer, so a reviewer records
  it, and it takes effect at once. It comes from outside, so it doesn't wait for the queue, and it
  doesn't settle months that were reopened for another reason. A later review of such a month may
  change the amount that the appeal set.
- **Can a decision rely on one in another case?** Not now. Keep people whose benefits depend on each
  other, such as a household, in one case.
- **What if a decision is recorded after its ground was changed?** It's taken to rely on the amounts
  as they stand when it's recorded, so earlier changes don't reopen it.
- **How is a wrongly recorded ground corrected?** The spec doesn't say, and there's no way yet. A
  decision's months and grounds are final.

## Rules that must always hold
1. A decision is reviewed only after its affected grounds are settled.
2. Exactly the months linked to a change are reopened.
3. A confirmed decision passes no change onward.
4. No award is altered without a reviewer's recorded decision.
5. A review alters only months that were reopened.
6. No reopened month is forgotten: it stays in the queue until it's reviewed, and the first decision
   in the queue can always be reviewed.
7. A reviewer never settles a change that came after they read the decision.
