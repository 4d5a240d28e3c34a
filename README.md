# After the Appeal

An HTTP service on Postgres that follows an overturned benefit decision into the later decisions
that relied on it, and reopens only the affected months, in order.

Caseworkers record decisions, and which months of earlier ones they relied on. An appeal *reopens*
the months that relied directly on what it changed, and the months further down are *at risk*. A
reviewer then confirms a decision, which clears its branch, or amends it, which reopens the months
below. A reviewer can also *correct* grounds that were forgotten or wrong. The service never works
out an amount itself.

## Running it
It needs Postgres 14 or later. Build it with `stet build`, and set DATABASE_URL to an empty database.

    export ADMIN_TOKEN=$(openssl rand -hex 16)
    tmp/main &

It listens on 127.0.0.1:8080, unless you set HOST or PORT. Several copies can share a database.
When you upgrade from a build whose rulings have no `unchanged`, stop its copies first, since they
would let a review undo part of an appeal. Such a build won't start on the upgraded database. The
upgrade takes about 3 s for 50,000 cases. A retry under a key from before an upgrade may get its
first answer without a field that has since been added, such as `unchanged`.

    api() { curl -s "127.0.0.1:8080$1" -H "Authorization: Bearer $TOKEN" ${2:+--json} ${2:+"$2"}; echo; }
    TOKEN=$ADMIN_TOKEN
    api /accounts '{"name": "Ola", "role": "reviewer"}'
    TOKEN=$(api /accounts/2/token '{}' | cut -d'"' -f4)

    api /cases '{"title": "Familien Nordmann"}'
    api /cases/1/decisions '{"title": "Uføretrygd",
      "award": [{"from": "2026-01", "through": "2026-12", "kroner": 20000}]}'
    api /cases/1/decisions '{"title": "Bostøtte",
      "award": [{"from": "2026-02", "through": "2027-01", "kroner": 900}],
      "grounds": [{"decision_id": 1, "version": 1, "from": "2026-01", "through": "2026-12", "lag": 1}]}'

    api /decisions/1/appeals '{"version": 1, "reason": "Medhold i Trygderetten",
      "award": [{"from": "2026-03", "through": "2026-05", "kroner": 22000}]}'
    api /cases/1/queue    # Bostøtte is ready, with April to June reopened.
    api /decisions/2/reviews '{"version": 2, "outcome": "amended", "reason": "Høyere inntekt",
      "award": [{"from": "2026-04", "through": "2026-06", "kroner": 700}]}'
    api /cases/1/queue    # It's empty.

    api /cases/1/decisions '{"title": "Barnetillegg",
      "award": [{"from": "2026-01", "through": "2026-12", "kroner": 1200}]}'
    api /decisions/3/corrections '{"version": 1, "reason": "Glemt grunnlag",
      "grounds": [{"decision_id": 1, "version": 2, "from": "2026-01", "through": "2026-12"}]}'
    api /cases/1/queue    # Barnetillegg is ready, with March to May reopened.
    api /cases/1/confirmations '{"reason": "Ingen virkning",
      "decisions": [{"decision_id": 3, "version": 2}]}'
    api /cases/1/queue    # It's empty.

## The API
| Route | Who | What it does |
|-|-|-|
| `POST /accounts` | admin | Adds a `caseworker`, a `reviewer` or an `admin` |
| `POST /accounts/:id/token` | admin | Issues a token, which ends the account's last one. Account 1 gets 409, since its token is ADMIN_TOKEN |
| `GET /accounts` | anyone | Lists the staff |
| `POST /cases`, `GET /cases` | anyone | Opens a case, or lists them. `?under_review=true` finds those with a queue, and `false` the rest |
| `POST /cases/:id/decisions`, `GET /cases/:id/decisions` | anyone | Records a decision, or lists them |
| `GET /decisions/:id` | anyone | Shows a decision, with its grounds, its award as it stands, and the months that appeals set |
| `POST /decisions/:id/appeals` | reviewer | Records the amounts that an appeal set |
| `GET /cases/:id/queue` | anyone | Lists the decisions to review in order, each `ready` or `waiting` |
| `POST /decisions/:id/reviews` | reviewer | Records the outcome `confirmed`, or `amended` with an `award` |
| `POST /cases/:id/confirmations` | reviewer | Confirms 1 to 200 `decisions` from the queue with one `reason`, all or none |
| `POST /decisions/:id/corrections` | reviewer | Replaces the decision's whole list of `grounds`, which may be empty |
| `GET /cases/:id/rulings`, `GET /rulings/:id` | anyone | Lists the appeals, reviews and corrections, or shows what one changed, settled, reopened and overrode |
| `GET /healthz` | no token | Answers 200, or 503 while the database can't be reached or takes over 3 s to answer |

"Anyone" still needs a token. Periods include both ends. Amounts are whole kroner a month, and
negative for a deduction. A ground names months of another decision, and each was relied on for the
month that's `lag` later.

An appeal, a review or a correction quotes the decision's `version`, and each ground that's sent
quotes that of the decision that it relies on. A request gets 400 without one, and 409 `stale` if
that decision has been ruled on or reopened since, in any month. The service takes the quoted
version on trust: it can't tell whether the amounts were really worked out from that version. So
after a 409, go over them again before you quote the new one.

A list of confirmations has a `decision_id` and its `version` in each entry, in any order. Each
listed decision that has reopened months gets an ordinary ruling of kind `confirmed`, and the
answer's `items` has those in the queue's order. One that's only at risk gets none. A `waiting`
decision is confirmed only if the list settles all that it waits for, so a whole queue or the start
of one is never refused for waiting. The refusals come in this order, and name the first entry at
fault, as in `decisions[2]`:
1. 400 `unknown_decision`, for a decision that isn't in the case.
2. 400 `repeated_decision`.
3. 409 `stale`.
4. 409 `not_reopened`, for a decision that isn't in the queue, or if none has reopened months.
5. 409 `grounds_unsettled`, for a reopened decision that waits for a reopened one that isn't listed.

Every month in an appeal's `award` is *set by* that appeal, even one that already had its amount,
until a later appeal names the month or a review changes its amount. A decision's `set_by_appeal`
lists each such appeal's `ruling_id` and `months`, oldest first. A review may change such months,
but its `overrides` has to list exactly the appeals that set them, in any order. If it doesn't, and
isn't refused for another reason, it gets 409 `wrong_overrides`. Leaving the list out names none. A
ruling shows its `overrides` in rising order, and an appeal's is always empty.

A ruling's `before` and `after` have the months that it changed. An appeal's `unchanged` has the
rest of its award, in the same form, and any other ruling's is empty. An appeal that was saved by a
build without `unchanged` sets only the months that it changed, and shows no others.

A *link* is one month of a decision relying on one month of another. A link that a correction adds
reopens its month if any ruling has ever changed the month that it relies on. The correction is a
ruling of kind `corrected`, whose `follows` lists those rulings, and whose `grounds_before` and
`grounds_after` have the two lists. After the 400s that a new decision's grounds get, its refusals
are 409 `stale`, `circular_grounds`, `nothing_changed` if the links are the same, and `case_full`.

A correction may name any decision in the case, even a later one, but no decision may come to rely
on itself, in any months. The queue's order comes from repeatedly taking the case's lowest id whose
grounds have all been taken.

A write may be retried with the same `Idempotency-Key` header, and gets its first answer, though a
token is issued anew each time. **A key lasts 24 hours.** After that the request counts as a new
one, and would record a second decision, which can't be withdrawn. So before any later retry, look
at what was saved, as with `GET /cases/:id/decisions`.

Lists other than the queue take `limit` and `after`, and return `next`. NOTES.md has the smaller
rules and the limits.

## What's proved, and what isn't
**Proved,** for any case as it was loaded from the database:

*Appeals and reviews*
- An appeal or a review changes exactly the months that it gives a different amount. It reopens
  exactly the months that relied on those, with each ground's lag added.
- Each other month that an appeal names is in its `unchanged`, with the amount that was sent, and no
  other kind of ruling has such months. Saving and showing them are only tested.
- A decision can be reviewed only if it has reopened months, and no month that it relied on is
  reopened or at risk. It may then be confirmed, or amended in its reopened months.
- A confirmation changes and reopens nothing. An amendment reopens only months that were already
  reopened or at risk.
- A review is saved only if its `overrides` names exactly the appeals that set the months which it
  changes. Finding those appeals, and showing them on the review afterward, are only tested.

*Lists of confirmations*
- A list that passes the first three refusals above is accepted exactly if all of its decisions are
  in the queue, at least one has reopened months, and none with reopened months would still be
  waiting afterward. Refusing a repeated decision is only tested.
- Exactly the listed decisions that have reopened months are confirmed, in the queue's order and
  with the reason that was sent. Each could have been reviewed alone in its turn.

*Corrections*
- A correction with valid grounds and current versions is accepted exactly if it adds or removes a
  link, and forms no circle. It also has to fit in its case, which is only tested.
- A correction changes no amount, and reopens exactly the months that it newly links to changed
  ones. Finding which months have ever been changed is only tested.

*The queue*
- The queue shows exactly the months that are reopened or at risk, with each decision after its
  grounds, in the order given above. That the saved grounds form no circle is checked on every load.
- A decision is `ready` exactly if it may be reviewed, and the first always is. `waiting_for` names
  exactly the decisions that hold it up.

*Requests*
- A ruling is for the decision, and the amounts or grounds, that were sent.
- No route, even one that's added later, can save a ruling unless the rules above have worked out
  what it changes and reopens. Only a review of a decision settles its months.
- A ruling is saved only if it quotes its decision's version. A new decision or a correction is saved
  only if each ground quotes the version of the decision that it relies on.
- A ruling raises the versions of exactly its own decision and those that it reopens.
- The check for a reviewer lets in no other role.
- Turning periods into months, or back, adds no month, loses none, and keeps each amount. An award's
  periods are accepted exactly if each runs forward, none overlap, and they hold 1 to 1,200 months.

**No SQL is proved.** The proofs cover what's decided between loading a case and saving it. They
don't show that the whole case was loaded, or that amounts, reopened and settled months, and versions
are then saved as decided. The database checks much of that, and the rest is tested. Likewise,
"accepted" above means that the rules allow it. That the request then gets 201 is only tested.

**Checked by the database on each write,** which gets 500 and saves nothing if it breaks one of
these. The numbers are those of the rules in NOTES.md.

| Rule | What's checked |
|-|-|
| 1 | No month that a reviewed decision relied on, through any chain of current grounds, is still reopened. A list's decisions are checked together, once all of their months are settled |
| 2 | An appeal or a review reopens exactly the months linked to its changes. A ground is added only with its decision or a correction of it, and links months that exist in one case. It's never deleted or edited, except that a new correction marks all of its decision's as removed |
| 2 | A correction reopens exactly the months that it newly links to changed ones |
| 3 | A confirmation changes no amount, and an appeal or an amendment changes some |
| 4 | An amount is updated only with a recorded change under a reviewer's ruling, and each such change reaches the award. No month is added to an old decision, and no change to an old ruling. No award is deleted, and no ruling or change is edited or deleted |
| 5 | A review changes only reopened months, and settles all of its decision's |
| 6 | A reopened month is never moved or deleted. It's settled once, by a new review of its decision |
| 7 | After a ruling, the version of each decision that it touched counts all the rulings that have touched it |
| 8 | An unchanged month comes only with a new appeal, and has the amount that its award keeps. It's never edited or deleted |
| 9 | A new decision relies only on earlier ones, and a corrected one doesn't rely on itself through any chain |
| 10 | A correction changes no amount and settles no month |

For rule 12, the database itself works out whether a case is under review, whenever its months are
reopened or settled, and no case is ever deleted.

The triggers in src/database/ take no locks, so another program that
writes to the database has to use serializable transactions, as the server does. No check looks back
over rows that were saved before it was added.

**Only tested:**
- Whose a token is, which routes need which role, and that a ruling names the reviewer who sent it.
- That a case is loaded whole, and that amounts and grounds are stored as they were sent.
- That a quoted version is still current when its request is saved, if others come at once. That
  rests on serializable transactions. The database isn't told which version or appeals a request
  named, so rules 7 and 8 don't bind another program that writes to it, or an older build.
- That requests which come at once form no circle and miss no change, which rests on the same.
- That a list of confirmations is saved whole or not at all, which rests on its being one
  transaction, and that the statement which settles its months touches no other decision's. The
  database isn't told which decisions were listed.
- That each case is in the right list, even when requests come at once, and how fast the lists are.
- That `/healthz` follows the database, and how long an `Idempotency-Key` lasts.
- Which refusal comes first, and which entry of a list it names.
- What's shown in any answer but the queue, including the `items` of a list of confirmations. In the
  queue, each entry's `title`, `version` and `reopened_by`.
- The other limits, and the database's checks themselves.

The tests compare the server with a plain model over two cases, send bad writes straight to the
database, race rulings and new decisions on two copies, retry a review, a list of confirmations and
a correction through crashes, and run full cases. They also count the rows that each route reads
beside 10,000 finished cases, and that the lists of cases read with few, many or all under review,
which needs psql. slow/large_backlog.py, which is run by hand, times those lists with 50,000 cases.
