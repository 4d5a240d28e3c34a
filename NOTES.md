# Notes

## Rules that must always hold
1. A decision is reviewed only after its affected grounds are settled.
2. Exactly the months linked to a change are reopened. None is missed, even if the change came
   before a correction linked them.
3. A confirmed decision passes no change onward.
4. No award is altered without a reviewer's recorded decision.
5. A review alters only months that were reopened.
6. No reopened month is forgotten: it stays in the queue until it's reviewed, and the first decision
   in the queue can always be reviewed.
7. No ruling or new decision is saved on a version that's out of date, even when requests come at
   once. So a reviewer never settles a change that came after they read the decision.
8. No review changes an amount that an appeal granted unless its record names that appeal, whether
   or not the appeal had to change that month.
9. Grounds never form a circle, even when requests come at once, so each decision is queued after
   its grounds.
10. A correction alters no amount and settles no month.
11. A list of confirmations is saved whole or not at all, even through a crash or when requests come
    at once. It alters no amount, and settles no month of a decision that isn't listed.
12. A case is listed as under review exactly while its queue isn't empty, and as finished otherwise,
    even when requests come at once.

## Other rules
### Staff
- An admin is trusted with the tokens that they issue. The admin's own token can't rule, but nothing
  stops an admin from using a reviewer's.
- Restoring a backup brings back tokens that were ended since, so those accounts need new ones.
- A reviewer may review a decision that they recorded, or whose appeal or correction they recorded.

### Grounds
- Grounds stay within one case. Keep people whose benefits depend on each other, such as a
  household, in one case.
- A lag can't be negative, and each linked month has to be in its decision's award, at both ends.
- After a correction, only the new grounds decide what's at risk, what waits and what's reopened.

### Rulings
- An appeal or a correction takes effect at once, without waiting for the queue. An appeal doesn't
  settle months that were reopened for another reason.
- A month that's given the amount it already has isn't changed, so it reopens nothing, then or
  through a later correction. An appeal or an amendment that changes no month is refused, so a lost
  appeal isn't recorded, and sets nothing.
- A change counts even if it's put back. The months that it reopened stay reopened, even if their
  links are removed. A link that a correction adds to it reopens its month, even if the change came
  before that decision was recorded.
- No month can be reopened by hand. A mistaken confirmation, or an amount that came from a wrong
  ground, may have to be put right as an appeal.
- A ruling can't add months to a decision, so record the months of a refused claim as 0 kroner.
- In a list of confirmations, a decision that's only at risk has its version checked too. It may
  wait for one that isn't listed, and then it stays in the queue.

### Refusals and limits
- An appeal or a review gets `stale` after a 400 for periods that make no sense, and ahead of
  `unknown_month` and `nothing_changed`. A new decision gets it after any 400, for any of its
  grounds, and ahead of `case_full`.
- An award has up to 1,200 months, and a decision up to 200 grounds. A case holds up to 50,000
  months of awards and of current grounds together, and a month counts for each ground that names
  it. A title has up to 200 characters, and a reason 4,000.
- Many reviews at once in a very large case may be turned away with 500 or 503, and should be sent
  again.
- A list of confirmations takes longer for each unreviewed appeal on its months. With 12 on each
  month of a full case, a list of 200 got 503 while a colleague wrote to another case. After a 5xx,
  retry under the same key before you send the list in parts, since it may have been saved.
- A retry of an appeal whose answer was over 1 MiB gets 409 `already_done`.
