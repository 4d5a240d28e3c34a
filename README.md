# After the Appeal

When an appeal changes a benefit decision, the supplements and deductions that were based on it may
need another look. This HTTP service finds the months that are affected, and queues them for review
in the right order. It keeps its data in Postgres, and never works out an amount itself.

[Terms](#terms) · [Trying it](#trying-it) · [Running it](#running-it) · [The API](#the-api) ·
[What's proved and what's tested](#whats-proved-and-whats-tested)

## Terms
A *case* holds the decisions of one person or household. A caseworker records each *decision* with
its *award*, which is an amount for each month, and its *grounds*, which are the months of other
decisions that it relied on. A *link* is one month of a decision relying on one month of another.

A *ruling* is something that a reviewer records about a decision. There are three kinds:
- An *appeal* gives some of the decision's months new amounts. The months that relied directly on a
  changed one are then *reopened*, and the months further down are *at risk*.
- A *review* *settles* all of the decision's reopened months. It either *confirms* them, which
  passes nothing on, or *amends* some and confirms the rest. An amendment reopens the months that
  relied on those that it changed.
- A *correction* replaces grounds that were forgotten or wrong.

A case's *queue* lists the decisions that have reopened months or months at risk. A decision is
*waiting* while a month that it relied on is reopened or at risk. Otherwise it's *ready*, and may be
reviewed, even if it isn't the first.

## Trying it
You need Stet, Postgres 14 or later, openssl, and curl 7.82 or later. Run `stet build` in the
project's folder, and then paste this whole example there. Leave DATABASE_URL unset, so that it runs
on a new, temporary database.

```sh
export ADMIN_TOKEN=$(openssl rand -hex 16)
DATA=$(mktemp -d) kit/bin/with-database tmp/main &
SERVER=$!
curl -fs -o /dev/null --retry 60 --retry-delay 1 --retry-connrefused 127.0.0.1:8080/healthz

api() { curl -s "127.0.0.1:8080$1" -H "Authorization: Bearer $TOKEN" ${2:+--json} ${2:+"$2"}; echo; }
TOKEN=$ADMIN_TOKEN
api /accounts '{"name": "Ola", "role": "reviewer"}'
TOKEN=$(api /accounts/2/token '{}' | cut -d'"' -f4)

api /cases '{"title": "Familien Nordmann"}'
api /cases/1/decisions '{"title": "Uføretrygd",
  "award": [{"from": "2026-01", "through": "2026-12", "kroner": 20000}]}'
api /cases/1/decisions '{"title": "Bostøtte",
  "award": [{"from": "2026-02", "through": "2027-01", "kroner": 900}],
  "grounds": [{"decision_id": 1, "version": 1, "from": "2026-01", "through": "2026-12", "lag": 1}]}'

api /decisions/1/appeals '{"version": 1, "reason": "Medhold i Trygderetten",
  "award": [{"from": "2026-03", "through": "2026-05", "kroner": 22000}]}'
api /cases/1/queue
api /decisions/2/reviews '{"version": 2, "outcome": "amended", "reason": "Høyere inntekt",
  "award": [{"from": "2026-04", "through": "2026-06", "kroner": 700}]}'
api /cases/1/queue

api /cases/1/decisions '{"title": "Barnetillegg",
  "award": [{"from": "2026-01", "through": "2026-12", "kroner": 1200}]}'
api /decisions/3/corrections '{"version": 1, "reason": "Glemt grunnlag",
  "grounds": [{"decision_id": 1, "version": 2, "from": "2026-01", "through": "2026-12"}]}'
api /cases/1/queue
api /cases/1/confirmations '{"reason": "Ingen virkning",
  "decisions": [{"decision_id": 3, "version": 2}]}'
api /cases/1/queue

kill $SERVER
```

The example starts the server, waits for it, and adds a reviewer. It records a disability benefit
(Uføretrygd), and a housing allowance (Bostøtte) that follows it a month later. It then shows the
queue four times:
1. An appeal has raised the benefit for March to May, so the allowance is ready, with April to June
   reopened.
2. A review has amended the allowance, so the queue is empty.
3. A correction has added a forgotten ground to a child supplement (Barnetillegg), so that is ready,
   with March to May reopened.
4. The supplement has been confirmed, so the queue is empty again.

## Running it
Build it with `stet build`, and start `tmp/main` with these environment variables. It creates its
own tables, and several copies can share a database.

| Variable | What it's for |
|-|-|
| DATABASE_URL | It names the Postgres database, which should be empty the first time. |
| ADMIN_TOKEN | It's the first admin's token, and has to have at least 16 bytes. |
| HOST, PORT | They say where to listen, which is 127.0.0.1:8080 unless you set them. |

### Upgrading
A new build upgrades the database as it starts. If the old build's rulings have no `unchanged`, stop
its copies first, since they would let a review undo part of an appeal. That upgrade takes about 3 s
for 50,000 cases, and such a build won't start on the database afterward.

An appeal that such a build saved sets only the months that it changed, and shows no others. A retry
under a key from before an upgrade may get its first answer without a field that has since been
added.

## The API
Requests and answers are JSON. "Anyone" below still needs a token. NOTES.md has the smaller rules
and the limits.

| Route | Who | What it does |
|-|-|-|
| `POST /accounts` | admin | Adds a `caseworker`, a `reviewer` or an `admin` |
| `POST /accounts/:id/token` | admin | Issues a token, which ends the account's last one. Account 1 gets 409, since its token is ADMIN_TOKEN |
| `GET /accounts` | anyone | Lists the staff |
| `POST /cases`, `GET /cases` | anyone | Opens a case, or lists them. `?under_review=true` finds those with a queue, and `false` the rest |
| `POST /cases/:id/decisions`, `GET /cases/:id/decisions` | anyone | Records a decision, or lists them |
| `GET /decisions/:id` | anyone | Shows a decision, with its grounds, its award as it stands, and the months that appeals set |
| `POST /decisions/:id/appeals` | reviewer | Records the amounts that an appeal set |
| `GET /cases/:id/queue` | anyone | Lists the decisions to review in order, each `ready` or `waiting` |
| `POST /decisions/:id/reviews` | reviewer | Records the outcome `confirmed`, or `amended` with an `award` |
| `POST /cases/:id/confirmations` | reviewer | Confirms 1 to 200 `decisions` from the queue with one `reason`, all or none |
| `POST /decisions/:id/corrections` | reviewer | Replaces the decision's whole list of `grounds`, which may be empty |
| `GET /cases/:id/rulings`, `GET /rulings/:id` | anyone | Lists the appeals, reviews and corrections, or shows what one changed, settled, reopened and overrode |
| `GET /healthz` | no token | Answers 200, or 503 while the database can't be reached or takes over 3 s to answer |

### Months and amounts
A period includes both of its ends. Amounts are whole kroner a month, and are negative for a
deduction. A ground names months of another decision, and each was relied on for the month that's
`lag` months later.

### Lists and the queue
Each list but the queue comes in pages. It takes `limit` and `after`, and returns `next` if there's
more. The queue's order comes from repeatedly taking the case's lowest id whose grounds have all
been taken.

### Versions
An appeal, a review or a correction quotes its decision's `version`. Each ground that's sent quotes
the version of the decision that it relies on. A request gets 400 without one, and 409 `stale` if
that decision has been ruled on or reopened since, in any month.

The service can't tell whether the amounts were really worked out from the version that's quoted. So
after a 409, go over them again before you quote the new one.

### Months that an appeal set
Every month in an appeal's `award` is *set by* that appeal, even one that already had its amount. It
stays so until a later appeal names the month, or a review changes its amount.
- A ruling's `before` and `after` have the months that it changed. An appeal's `unchanged` has the
  rest of its award, in the same form, and any other ruling's is empty.
- A decision's `set_by_appeal` lists each such appeal's `ruling_id` and `months`, oldest first.
- A review may change such months, but its `overrides` has to list exactly the appeals that set
  them, in any order. Leaving the list out names none. A wrong list gets 409 `wrong_overrides`,
  unless the review is refused for another reason.
- A ruling shows its `overrides` in rising order, and an appeal's is always empty.

### Confirming several decisions
A *list of confirmations* has a `decision_id` and its `version` in each entry, in any order. Each
listed decision that has reopened months gets an ordinary ruling of kind `confirmed`, and one that's
only at risk gets none. The answer's `items` has those rulings in the queue's order.

A waiting decision is confirmed only if the list settles all that it waits for. So a whole queue, or
the start of one, is never refused for waiting.

The refusals come in this order, and name the first entry at fault, as in `decisions[2]`:
1. 400 `unknown_decision`, for a decision that isn't in the case.
2. 400 `repeated_decision`.
3. 409 `stale`.
4. 409 `not_reopened`, for a decision that isn't in the queue, or if none has reopened months.
5. 409 `grounds_unsettled`, for a reopened decision that waits for a reopened one that isn't listed.

### Correcting grounds
A correction may name any decision in the case, even a later one. But no decision may come to rely
on itself, in any months.

A link that a correction adds reopens its month if any ruling has ever changed the month that it
relies on. The correction is a ruling of kind `corrected`. Its `follows` lists those rulings, and
its `grounds_before` and `grounds_after` have the two lists.

The refusals come in this order:
1. The 400s that a new decision's grounds get.
2. 409 `stale`.
3. 409 `circular_grounds`.
4. 409 `nothing_changed`, if the links are the same, however the grounds are split or ordered.
5. 409 `case_full`.

### Retrying a write
A write may be retried with the same `Idempotency-Key` header, and then gets its first answer. A
token is issued anew each time, though.

**A key lasts 24 hours.** After that the request counts as a new one, and would record a second
decision, which can't be withdrawn. So before any later retry, look at what was saved, as with
`GET /cases/:id/decisions`.

## What's proved and what's tested
A ruling loads its case, applies the rules, and saves the result. The rules in the middle are
proved, for any case as it was loaded. **No SQL is proved.** So the proofs don't show that the whole
case was loaded, or that the result is saved as it was decided. The database checks much of that on
each write, and the rest is only tested.

### Proved
"Accepted" here means that the rules allow a request. That it then gets 201 is only tested.

#### Appeals and reviews
- An appeal or a review changes exactly the months that it gives a different amount. It reopens
  exactly the months that relied on those, with each ground's lag added.
- Each other month that an appeal names is in its `unchanged`, with the amount that was sent. No
  other kind of ruling has such months. Saving and showing them are only tested.
- A decision can be reviewed only if it has reopened months, and no month that it relied on is
  reopened or at risk. It may then be confirmed, or amended in its reopened months.
- A confirmation changes and reopens nothing. An amendment reopens only months that were already
  reopened or at risk.
- A review is saved only if its `overrides` names exactly the appeals that set the months which it
  changes. Finding those appeals, and showing them on the review afterward, are only tested.

#### Lists of confirmations
- A list that passes its first three refusals is accepted exactly if all of its decisions are in the
  queue, at least one has reopened months, and none with reopened months would still be waiting
  afterward. Refusing a repeated decision is only tested.
- Exactly the listed decisions that have reopened months are confirmed, in the queue's order and
  with the reason that was sent. Each could have been reviewed alone in its turn.

#### Corrections
- A correction with valid grounds and current versions is accepted exactly if it adds or removes a
  link, and forms no circle. It also has to fit in its case, which is only tested.
- A correction changes no amount, and reopens exactly the months that it newly links to changed
  ones. Finding which months have ever been changed is only tested.

#### The queue
- The queue shows exactly the months that are reopened or at risk, with each decision after its
  grounds, in the order given above. That the saved grounds form no circle is checked on every load.
- A decision is `ready` exactly if it may be reviewed, and the first always is. `waiting_for` names
  exactly the decisions that hold it up.

#### Every ruling
- A ruling is for the decision, and the amounts or grounds, that were sent.
- No route, even one that's added later, can save a ruling unless the rules above have worked out
  what it changes and reopens. Only a review of a decision settles its months.
- The check for a reviewer lets in no other role.

#### Versions and periods
- A ruling is saved only if it quotes its decision's version. A new decision or a correction is
  saved only if each ground quotes the version of the decision that it relies on.
- A ruling raises the versions of exactly its own decision and those that it reopens.
- Turning periods into months, or back, adds no month, loses none, and keeps each amount.
- An award's periods are accepted exactly if each runs forward, none overlap, and they hold 1 to
  1,200 months.

### Checked by the database
A write that breaks one of these checks gets 500, and saves nothing. The numbers are those of the
rules in NOTES.md.

#### Rulings and awards
- A confirmation changes no amount, and an appeal or an amendment changes some (rule 3).
- An amount is updated only with a recorded change under a reviewer's ruling, and each such change
  reaches the award (rule 4).
- No month is added to an old decision, and no change to an old ruling. No award is deleted, and no
  ruling or change is edited or deleted (rule 4).
- After a ruling, the version of each decision that it touched counts all the rulings that have
  touched it (rule 7).
- An unchanged month comes only with a new appeal, and has the amount that its award keeps. It's
  never edited or deleted (rule 8).

#### Reopened months
- No month that a reviewed decision relied on, through any chain of current grounds, is still
  reopened. A list's decisions are checked together, once all of their months are settled (rule 1).
- An appeal or a review reopens exactly the months linked to its changes. A correction reopens
  exactly the months that it newly links to changed ones (rule 2).
- A review changes only reopened months, and settles all of its decision's (rule 5).
- A reopened month is never moved or deleted. It's settled once, by a new review of its decision
  (rule 6).
- The database itself works out whether a case is under review, whenever its months are reopened or
  settled. No case is ever deleted (rule 12).

#### Grounds
- A ground is added only with its decision or a correction of it, and links months that exist in one
  case (rule 2).
- A ground is never deleted or edited, except that a new correction marks all of its decision's
  grounds as removed (rule 2).
- A new decision relies only on earlier ones, and a corrected one doesn't rely on itself through any
  chain (rule 9).
- A correction changes no amount and settles no month (rule 10).

#### What these checks don't cover
- No check looks back over rows that were saved before it was added.
- The triggers take no locks. So another program that writes to the database has to use serializable
  transactions, as the server does.
- The database isn't told which version or appeals a request named. So rules 7 and 8 don't bind
  another program that writes to it, or an older build. Nor is it told which decisions a list named.

### Only tested
Only the tests show that the server:
- knows whose a token is and which role each route needs, and names the right reviewer in a ruling.
- loads a case whole, and stores amounts and grounds as they were sent.
- saves no request on an old version, forms no circle and misses no change when requests come at
  once. That rests on serializable transactions.
- saves a list of confirmations whole or not at all, which rests on its being one transaction, and
  settles no other decision's months with it.
- keeps each case in the right list, even when requests come at once, and serves those lists fast.
- gives its refusals in the right order, and names the right entry of a list.
- shows the right things in any answer but the queue, including a list of confirmations' `items`.
- shows the right `title`, `version` and `reopened_by` for each entry in the queue.
- has `/healthz` follow the database, and keeps an `Idempotency-Key` for 24 hours.
- keeps its other limits.

The database's checks are themselves only tested.

### Running the proofs and the tests
`stet prove --thorough` runs the proofs. `stet test --thorough --scripts` runs the tests, and needs
Python 3 and psql.
- The tests in src/ compare the server with a plain model over two cases, send bad writes straight
  to the database, and upgrade old databases. They also retry a review, a list of confirmations and
  a correction through crashes.
- The scripts in test/ run full cases, and race rulings and new decisions on two copies of the
  server. They also count the rows that each route reads beside 10,000 finished cases, and that the
  lists of cases read with few, many or all under review.
- slow/large_backlog.py times those lists with 50,000 cases. It's run by hand, as its top says.
