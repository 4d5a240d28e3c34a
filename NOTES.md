# Notes

## Open questions
None. REVIEWS.md has some smaller points that the owner hasn't taken up.

## Rules that must always hold
1. A decision is reviewed only after its affected grounds are settled.
2. Exactly the months linked to a change are reopened.
3. A confirmed decision passes no change onward.
4. No award is altered without a reviewer's recorded decision.
5. A review alters only months that were reopened.
6. No reopened month is forgotten: it stays in the queue until it's reviewed, and the first decision
   in the queue can always be reviewed.
7. A reviewer never settles a change that came after they read the decision.
8. No appeal, correction or new decision is saved on a version that's out of date, even when
   requests come at once.
9. No review changes an amount that an appeal granted unless its record names that appeal, whether
   or not the appeal had to change that month.
10. No change is missed: if a month relies on one that changed before a correction linked them, or
    that changes afterward, it's reopened.
11. Grounds never form a circle, even when requests come at once, so each decision is queued after
    its grounds.
12. A correction alters no amount and settles no month.
13. A request's confirmations are all saved or none is, even through a crash or when requests come
    at once.
14. A list of confirmations alters no amount, and settles no month of a decision that isn't listed.
15. A case is listed as under review exactly while its queue isn't empty, and as finished otherwise,
    even when requests come at once.

## Other rules
- A reviewer records an appeal, and it takes effect at once. It doesn't wait for the queue, and it
  doesn't settle months that were reopened for another reason.
- Grounds stay within one case. Keep people whose benefits depend on each other, such as a
  household, in one case.
- An admin is trusted with the tokens that they issue. The admin's own token can't rule, but nothing
  stops an admin from using a reviewer's.
- A decision waits only for the months that it relied on, and not for a ground's other months.
- Any ready decision may be reviewed, and not only the first in the queue.
- An appeal gets `stale` ahead of `unknown_month` and `nothing_changed`, but after a 400 for periods
  that make no sense, as a review does.
- A new decision gets `stale` after any 400, for any of its grounds, and ahead of `case_full`.
- A review settles all of its decision's reopened months. Those that it doesn't amend are confirmed.
- A list of confirmations that skips an unsettled ground gets 409 `grounds_unsettled`, and saves
  nothing. A `waiting` decision is confirmed if the same list settles all that it waits for.
- In a list of confirmations, a decision whose months are only at risk gets no ruling, but its
  version is checked. It may wait for one that isn't listed, and then it stays in the queue.
- A list's `grounds_unsettled` names the first entry that has reopened months and would still be
  waiting if all the listed decisions were confirmed.
- A month that's given the amount it already has isn't changed, though an appeal does set it. So it
  reopens nothing, then or through a later correction.
- An appeal or an amendment that changes no month is refused, so a lost appeal isn't recorded, and
  sets nothing.
- A retry under a key from before an upgrade may get its first answer as it was, without a field
  that has since been added, such as `unchanged`.
- A reopened month stays reopened even if a second appeal puts its ground back as it was, or a
  correction removes its link.
- A reviewer corrects a decision's grounds by replacing the whole list, and doesn't wait for the
  queue. From then on, only the new grounds decide what's at risk, what waits and what's reopened.
- A link that a correction adds reopens its month if any ruling has ever changed the month that it
  relies on, even if that was put back or came before the decision was recorded.
- A correction that only splits, joins, reorders or repeats grounds changes no link, and is refused.
- A ruling can't add months to a decision, so record the months of a refused claim as 0 kroner.
- A lag can't be negative, and each linked month has to be in its decision's award, at both ends.
- A reviewer may review a decision that they recorded, or whose appeal or correction they recorded.
- An award has up to 1,200 months, and a decision up to 200 grounds. A case holds up to 50,000
  months of awards and of current grounds together, and a month counts for each ground that names
  it. A title has up to 200 characters, and a reason 4,000.
- Many reviews at once in a very large case may be turned away with 500 or 503, and should be sent
  again.
- A list of confirmations takes longer for each unreviewed appeal on its months. If a full case has
  dozens on every month, a long list may run out of time with a 5xx, and should be sent in parts.
