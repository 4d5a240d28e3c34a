# Reviews

## 2027-01-08, an independent review
I read the spec, the code and the claims, and ran the built server on Postgres 15. I tried odd text,
months and amounts, paging, strangers, repeats with and without a key, and kills during an appeal. I
also tried 32 callers at once, full cases of several shapes (up to 25,000 decisions), a database of
500,000 cases, and the gaps that README.md and NOTES.md name. I saw no wrong month reopened, no
review out of order, and no lost change.

### Bugs, both since fixed
1. **Looking for work stalls a large agency.** With 500,000 cases, of which four had a queue,
   `GET /cases?under_review=true` took 2.4 s. When 20 reviewers asked at once, someone else's
   `GET /decisions/1` waited 19 s. When 60 asked, 37 got 504. It's the only way to find work, and
   finished cases are kept for good, so it should take as long as listing four cases does.
2. **A new token for the first admin doesn't end the old one.** `POST /accounts/1/token` answers 201,
   and ADMIN_TOKEN goes on working. After a restart with a new ADMIN_TOKEN, the issued token goes on
   working, and can add reviewers. README.md says that a new token ends the account's last one, so
   an admin who replaces a leaked token, in either way, wrongly believes that it's ended.

### For the owner to decide
Each of these was tried, and could hurt someone. SPEC.md doesn't settle them. Since then, 1, 2, the
grounds in 3 and the version in 4 have been fixed, and NOTES.md states the rest of 4, the tokens in
5, and 6, 8 and 10 as rules or limits.
1. **A review can undo an appeal.** A supplement is reopened, and then wins its own appeal, from 10
   to 50 kroner. A reviewer amends it back to 10, with no warning. The alternative is to refuse
   that, or to have the review name the appeal that it overrides.
2. **A decision that's recorded late is never reopened.** If it was worked out from the old amount,
   but is entered after the appeal, the queue stays empty. Recording could quote each ground's
   `version`, as a review does.
3. **A wrong or missing ground can't be corrected,** and nor can a decision be withdrawn. A missing
   ground means months that are never reopened. One mistaken request can also fill a case for good.
4. **An appeal quotes no version.** If an old one is sent again with no `Idempotency-Key`, it undoes
   a newer one. A reviewer can also change a waiting decision, or a settled month, by calling the
   change an appeal. Both are recorded in the reviewer's name.
5. **An admin can rule in a reviewer's name,** by issuing that reviewer a token and using it. The
   database doesn't record who issued a token. An account can't be closed either, so when someone
   leaves, issue a token and throw it away. Its name may be just a space, and can't be changed.
6. **A ground in another case is refused,** and cases can't be merged. If two people with separate
   cases become a household, one's appeal doesn't reach the other's decisions.
7. **A ruling can't add months,** so an appeal that moves a benefit's start back is refused, unless
   those months were recorded as 0 kroner. They can be a new decision, but nothing relies on that.
8. **A reviewer may review their own work,** and a month stays reopened when a second appeal puts its
   ground back.
9. **Another program can lose a change if it writes at read committed,** which is psql's default. A
   decision that psql was adding while its ground was appealed was saved, and wasn't reopened.
10. **Reviewers in one case take turns.** Twenty at once in a full case all succeeded, within 5 s.
    With 30 unreviewed appeals on all of its months, 11 of the 20 got 500 or 503.

## 2027-01-08, a second review, after corrections and lists of confirmations
**I found no bug.** I read the code and the claims, and ran two copies of the built server on
Postgres 15.
- They agreed with a model of my own through 20,000 random decisions, appeals, amendments,
  corrections and lists in 250 cases, with lags and with gaps in the awards. I compared each queue,
  ruling and refusal, and which entry a list's refusal named.
- I tried odd text and ids, the years 0000 and 9999, strangers and wrong roles, reused keys, and 16
  repeats at once. I raced lists with appeals, amendments and corrections, and had up to 32 reviewers
  send lists at once. Five kills cut off a list of 200, and each left all of it or none.
- The largest cases had 16,666 dependents of one decision, 200 decisions that each relied on all
  before them, and awards of 1,200 months. After one appeal, a list sent alone took under a second.

### For the owner to decide
Each of these was tried. Most follow from a rule or a gap that README.md or NOTES.md names.
1. **Correcting a wrong ground may reopen nothing.** A supplement was recorded as relying on a
   decision of 20,000 kroner, and is corrected to rely on one of 5,000. No ruling has changed that
   one, so the queue stays empty. If the supplement was worked out from the wrong amount, it can
   only be put right by calling the change an appeal.
2. **A mistaken confirmation can't be taken back,** and one request now makes up to 200. Amending
   one of those decisions afterward gets 409 `not_reopened`, so that too has to be called an appeal.
3. **An appeal doesn't protect a month that already had its amount.** An award is 10 kroner through
   June and 50 from July, and an appeal grants 50 for the year. A review that lowers June has to
   name the appeal, but one that lowers July to 10 is saved with no warning.
4. **A correction can take a decision out of its turn.** C waits for B. A reviewer removes that
   ground and confirms C, and amending B then leaves C alone. The correction is on record, and
   putting the ground back does reopen C.
5. **Work in another case can keep a long list from being saved.** A full case had 200 dependents of
   124 months, with 12 unreviewed appeals on every month. Such a list takes 6 s alone. While a
   colleague saved a ruling every 2 s in a small, unrelated case, it got 503 five times out of five,
   after 24 to 30 s, and saved nothing. Parts of 50 worked, and so did a whole list with 8 appeals.
   NOTES.md only warns of "dozens".
6. **A list that runs out of time may have been saved.** With 60 appeals in such a case, it got 500
   "it may have been done" after 30 s, and all 200 were confirmed. A retry under its key got 201.
   NOTES.md only says to send it in parts.
7. **The queue can't be sent "just as I read it".** A list of the queue's own entries gets 400 for
   `title`, so a client has to cut each down to `decision_id` and `version`. Sending a waiting
   decision without its reopened ground gets 409, which is the open question in NOTES.md.
8. **A retry of a very wide appeal doesn't get its first answer.** One that reopened 16,666 decisions
   answered with 1.2 MB, and its retry got 409 `already_done`, where a list's would get 201.
