# Reviews

## 2027-01-08, an independent review
I read the spec, the code and the claims, and ran the built server on Postgres 15. I tried odd text,
months and amounts, paging, strangers, repeats with and without a key, and kills during an appeal. I
also tried 32 callers at once, full cases of several shapes (up to 25,000 decisions), a database of
500,000 cases, and the gaps that README.md and NOTES.md name. I saw no wrong month reopened, no
review out of order, and no lost change.

### Bugs, both since fixed
1. **Looking for work stalls a large agency.** With 500,000 cases, of which four had a queue,
   `GET /cases?under_review=true` took 2.4 s. When 20 reviewers asked at once, someone else's
   `GET /decisions/1` waited 19 s. When 60 asked, 37 got 504. It's the only way to find work, and
   finished cases are kept for good, so it should take as long as listing four cases does.
2. **A new token for the first admin doesn't end the old one.** `POST /accounts/1/token` answers 201,
   and ADMIN_TOKEN goes on working. After a restart with a new ADMIN_TOKEN, the issued token goes on
   working, and can add reviewers. README.md says that a new token ends the account's last one, so
   an admin who replaces a leaked token, in either way, wrongly believes that it's ended.

### For the owner to decide
Each of these was tried, and could hurt someone. SPEC.md doesn't settle them. Since then, 1, 2, the
grounds in 3 and the version in 4 have been fixed, and NOTES.md states the rest of 4, the tokens in
5, and 6, 8 and 10 as rules or limits.
1. **A review can undo an appeal.** A supplement is reopened, and then wins its own appeal, from 10
   to 50 kroner. A reviewer amends it back to 10, with no warning. The alternative is to refuse
   that, or to have the review name the appeal that it overrides.
2. **A decision that's recorded late is never reopened.** If it was worked out from the old amount,
   but is entered after the appeal, the queue stays empty. Recording could quote each ground's
   `version`, as a review does.
3. **A wrong or missing ground can't be corrected,** and nor can a decision be withdrawn. A missing
   ground means months that are never reopened. One mistaken request can also fill a case for good.
4. **An appeal quotes no version.** If an old one is sent again with no `Idempotency-Key`, it undoes
   a newer one. A reviewer can also change a waiting decision, or a settled month, by calling the
   change an appeal. Both are recorded in the reviewer's name.
5. **An admin can rule in a reviewer's name,** by issuing that reviewer a token and using it. The
   database doesn't record who issued a token. An account can't be closed either, so when someone
   leaves, issue a token and throw it away. Its name may be just a space, and can't be changed.
6. **A ground in another case is refused,** and cases can't be merged. If two people with separate
   cases become a household, one's appeal doesn't reach the other's decisions.
7. **A ruling can't add months,** so an appeal that moves a benefit's start back is refused, unless
   those months were recorded as 0 kroner. They can be a new decision, but nothing relies on that.
8. **A reviewer may review their own work,** and a month stays reopened when a second appeal puts its
   ground back.
9. **Another program can lose a change if it writes at read committed,** which is psql's default. A
   decision that psql was adding while its ground was appealed was saved, and wasn't reopened.
10. **Reviewers in one case take turns.** Twenty at once in a full case all succeeded, within 5 s.
    With 30 unreviewed appeals on all of its months, 11 of the 20 got 500 or 503.

## 2027-01-08, a second review, after corrections and lists of confirmations
**I found no bug.** I read the code and the claims, and ran two copies of the built server on
Postgres 15.
- They agreed with a model of my own through 20,000 random decisions, appeals, amendments,
  corrections and lists in 250 cases, with lags and with gaps in the awards. I compared each queue,
  ruling and refusal, and which entry a list's refusal named.
- I tried odd text and ids, the years 0000 and 9999, strangers and wrong roles, reused keys, and 16
  repeats at once. I raced lists with appeals, amendments and corrections, and had up to 32 reviewers
  send lists at once. Five kills cut off a list of 200, and each left all of it or none.
- The largest cases had 16,666 dependents of one decision, 200 decisions that each relied on all
  before them, and awards of 1,200 months. After one appeal, a list sent alone took under a second.

### For the owner to decide
Each of these was tried. Most follow from a rule or a gap that README.md or NOTES.md names.
Since then, 3 has been fixed, and the owner has kept the 409 in 7 as a rule.
1. **Correcting a wrong ground may reopen nothing.** A supplement was recorded as relying on a
   decision of 20,000 kroner, and is corrected to rely on one of 5,000. No ruling has changed that
   one, so the queue stays empty. If the supplement was worked out from the wrong amount, it can
   only be put right by calling the change an appeal.
2. **A mistaken confirmation can't be taken back,** and one request now makes up to 200. Amending
   one of those decisions afterward gets 409 `not_reopened`, so that too has to be called an appeal.
3. **An appeal doesn't protect a month that already had its amount.** An award is 10 kroner through
   June and 50 from July, and an appeal grants 50 for the year. A review that lowers June has to
   name the appeal, but one that lowers July to 10 is saved with no warning.
4. **A correction can take a decision out of its turn.** C waits for B. A reviewer removes that
   ground and confirms C, and amending B then leaves C alone. The correction is on record, and
   putting the ground back does reopen C.
5. **Work in another case can keep a long list from being saved.** A full case had 200 dependents of
   124 months, with 12 unreviewed appeals on every month. Such a list takes 6 s alone. While a
   colleague saved a ruling every 2 s in a small, unrelated case, it got 503 five times out of five,
   after 24 to 30 s, and saved nothing. Parts of 50 worked, and so did a whole list with 8 appeals.
   NOTES.md only warns of "dozens".
6. **A list that runs out of time may have been saved.** With 60 appeals in such a case, it got 500
   "it may have been done" after 30 s, and all 200 were confirmed. A retry under its key got 201.
   NOTES.md only says to send it in parts.
7. **The queue can't be sent "just as I read it".** A list of the queue's own entries gets 400 for
   `title`, so a client has to cut each down to `decision_id` and `version`. Sending a waiting
   decision without its reopened ground gets 409, which is the open question in NOTES.md.
8. **A retry of a very wide appeal doesn't get its first answer.** One that reopened 16,666 decisions
   answered with 1.2 MB, and its retry got 409 `already_done`, where a list's would get 201.

## 2027-01-08, a third review, of upgrades, outages and backlogs
**I found two bugs, both in how long it takes to list a large agency's cases.** I saw no wrong answer
and no lost data. I ran the built server on Postgres 15, with its default planner and autovacuum.
- I upgraded databases that four older builds had filled, with kills during the migrations and with
  three copies starting at once. I restored a backup, and gave the months a Norwegian collation.
- I cut 4,000 connections to the database, some in a commit's reply, while six reviewers retried
  under their keys. Each write was saved once. I also had 40 reviewers work in separate cases.
- I tried misspelled and repeated fields, odd numbers and cursors, a retry with a new token, and
  README.md's example. Long histories stayed fast: 50 appeals and lists in a nearly full case, 2,000
  rulings in a small one, and 100 corrections of 200 grounds.

### Bugs, both since fixed
Both use 50,000 cases. In each, two decisions rely on all 24 months of a third, and an appeal has
changed all of those months. I loaded the cases by SQL, as test/large_archive.py does.
1. **After a wave of appeals, listing the finished cases stalls everyone.** Start with every case
   reviewed, and run `vacuum analyze`. Then send an appeal for all 24 months in each of the 4,000
   oldest cases. `GET /cases?under_review=false` took 23 s for its first page. When 20 asked at once,
   all got 504, and someone else's `GET /decisions/1` waited 30 s. With the appeals in 4,000 random
   cases, a page took 1.5 s, and the first 100 of the 460 pages took 148 s.

   A page should take a fraction of a second, as it does before the appeals (3 ms), or after
   `analyze reopening` is run by hand (0.14 s). Autovacuum didn't do that in the minutes that I
   watched, since under a tenth of the rows had changed. It also shows in a smaller database that
   only the API had written to: with 10,000 cases and appeals in the oldest 900, the first page went
   from 5 ms to 0.9 s.
2. **Listing a large backlog takes minutes.** Leave all 50,000 cases under review, as a judgment that
   overturns a whole practice might. Each page of `GET /cases?under_review=true` took 0.45 s, even
   with `limit=1` and just after `vacuum analyze`, and following `next` to the end took 230 s. When 60
   reviewers asked for the first page at once, the last waited 10 to 13 s, and someone else's
   `GET /decisions/1` waited 3 to 7 s.

   It's the only way to find work, and the whole list should take seconds: the same 500 pages take
   0.5 s with no filter. It takes a very large backlog to matter, since 5,000 cases took 3 s.

### For the owner to decide
Each of these was tried. Since then, README.md has come to state 1, and 4 has been fixed.
1. **A retry after a day records a decision twice.** README.md says that a write may be retried under
   its key, but not that a key lasts 24 hours. I aged one by SQL, and the retry added a second
   decision, which can't be withdrawn.
2. **Restoring a backup brings back tokens that were ended since.** A reviewer's replaced token
   recorded an appeal after the restore, and the new one got 401. README.md doesn't say to issue
   those tokens again.
3. **Two benefits can't rely on each other in different months.** B's January to June rely on A's.
   Correcting A's August to December to rely on B's July to November gets 409 `circular_grounds`, as
   README.md says, though no month would rely on itself. An appeal of B's July then reopens nothing.
4. **`GET /healthz` answers 200 while the database can't be reached,** and other requests get 503. So
   a monitor that watches only that route misses the outage.
