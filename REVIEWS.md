# Reviews

## 2027-01-08, an independent review
I read the spec, the code and the claims, and ran the built server on Postgres 15. I tried odd text,
months and amounts, paging, strangers, repeats with and without a key, and kills during an appeal. I
also tried 32 callers at once, full cases of several shapes (up to 25,000 decisions), a database of
500,000 cases, and the gaps that README.md and NOTES.md name. I saw no wrong month reopened, no
review out of order, and no lost change.

### Bugs, both since fixed
1. **Looking for work stalls a large agency.** With 500,000 cases, of which four had a queue,
   `GET /cases?under_review=true` took 2.4 s. When 20 reviewers asked at once, someone else's
   `GET /decisions/1` waited 19 s. When 60 asked, 37 got 504. It's the only way to find work, and
   finished cases are kept for good, so it should take as long as listing four cases does.
2. **A new token for the first admin doesn't end the old one.** `POST /accounts/1/token` answers 201,
   and ADMIN_TOKEN goes on working. After a restart with a new ADMIN_TOKEN, the issued token goes on
   working, and can add reviewers. README.md says that a new token ends the account's last one, so
   an admin who replaces a leaked token, in either way, wrongly believes that it's ended.

### For the owner to decide
Each of these was tried, and could hurt someone. SPEC.md doesn't settle them. Since then, 1, 2, the
grounds in 3 and the version in 4 have been fixed, and NOTES.md states the rest of 4, the tokens in
5, and 6, 8 and 10 as rules or limits.
1. **A review can undo an appeal.** A supplement is reopened, and then wins its own appeal, from 10
   to 50 kroner. A reviewer amends it back to 10, with no warning. The alternative is to refuse
   that, or to have the review name the appeal that it overrides.
2. **A decision that's recorded late is never reopened.** If it was worked out from the old amount,
   but is entered after the appeal, the queue stays empty. Recording could quote each ground's
   `version`, as a review does.
3. **A wrong or missing ground can't be corrected,** and nor can a decision be withdrawn. A missing
   ground means months that are never reopened. One mistaken request can also fill a case for good.
4. **An appeal quotes no version.** If an old one is sent again with no `Idempotency-Key`, it undoes
   a newer one. A reviewer can also change a waiting decision, or a settled month, by calling the
   change an appeal. Both are recorded in the reviewer's name.
5. **An admin can rule in a reviewer's name,** by issuing that reviewer a token and using it. The
   database doesn't record who issued a token. An account can't be closed either, so when someone
   leaves, issue a token and throw it away. Its name may be just a space, and can't be changed.
6. **A ground in another case is refused,** and cases can't be merged. If two people with separate
   cases become a household, one's appeal doesn't reach the other's decisions.
7. **A ruling can't add months,** so an appeal that moves a benefit's start back is refused, unless
   those months were recorded as 0 kroner. They can be a new decision, but nothing relies on that.
8. **A reviewer may review their own work,** and a month stays reopened when a second appeal puts its
   ground back.
9. **Another program can lose a change if it writes at read committed,** which is psql's default. A
   decision that psql was adding while its ground was appealed was saved, and wasn't reopened.
10. **Reviewers in one case take turns.** Twenty at once in a full case all succeeded, within 5 s.
    With 30 unreviewed appeals on all of its months, 11 of the 20 got 500 or 503.
