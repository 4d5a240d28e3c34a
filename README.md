# After the Appeal

An HTTP service on Postgres that follows an overturned benefit decision into the later decisions
that relied on it, and reopens only the affected months, in order.

Caseworkers record decisions, and which months of earlier ones they relied on. An appeal *reopens*
the months that relied directly on what it changed, and the months further down are *at risk*. A
reviewer then confirms a decision, which clears its branch, or amends it, which reopens the months
below. The service never works out an amount itself.

## Running it
It needs Postgres 14 or later. Build it with `stet build`, and set DATABASE_URL to an empty database.

    export ADMIN_TOKEN=$(openssl rand -hex 16)
    tmp/main &

It listens on 127.0.0.1:8080, unless you set HOST or PORT. Several copies can share a database.

    api() { curl -s "127.0.0.1:8080$1" -H "Authorization: Bearer $TOKEN" ${2:+--json} ${2:+"$2"}; echo; }
    TOKEN=$ADMIN_TOKEN
    api /accounts '{"name": "Ola", "role": "reviewer"}'
    TOKEN=$(api /accounts/2/token '{}' | cut -d'"' -f4)

    api /cases '{"title": "Familien Nordmann"}'
    api /cases/1/decisions '{"title": "Uføretrygd",
      "award": [{"from": "2026-01", "through": "2026-12", "kroner": 20000}]}'
    api /cases/1/decisions '{"title": "Bostøtte",
      "award": [{"from": "2026-02", "through": "2027-01", "kroner": 900}],
      "grounds": [{"decision_id": 1, "from": "2026-01", "through": "2026-12", "lag": 1}]}'

    api /decisions/1/appeals '{"reason": "Medhold i Trygderetten",
      "award": [{"from": "2026-03", "through": "2026-05", "kroner": 22000}]}'
    api /cases/1/queue    # Bostøtte is ready, with April to June reopened.
    api /decisions/2/reviews '{"version": 2, "outcome": "amended", "reason": "Høyere inntekt",
      "award": [{"from": "2026-04", "through": "2026-06", "kroner": 700}]}'
    api /cases/1/queue    # It's empty.

## The API
| Route | Who | What it does |
|-|-|-|
| `POST /accounts` | admin | Adds a `caseworker`, a `reviewer` or an `admin` |
| `POST /accounts/:id/token` | admin | Issues a token, which ends the account's last one |
| `GET /accounts` | anyone | Lists the staff |
| `POST /cases`, `GET /cases` | anyone | Opens a case, or lists them. `?under_review=true` finds those with a queue |
| `POST /cases/:id/decisions`, `GET /cases/:id/decisions` | anyone | Records a decision, or lists them |
| `GET /decisions/:id` | anyone | Shows a decision, with its grounds and its award as it stands |
| `POST /decisions/:id/appeals` | reviewer | Records the amounts that an appeal set |
| `GET /cases/:id/queue` | anyone | Lists the decisions to review in order, each `ready` or `waiting` |
| `POST /decisions/:id/reviews` | reviewer | Records the outcome `confirmed`, or `amended` with an `award` |
| `GET /cases/:id/rulings`, `GET /rulings/:id` | anyone | Lists the appeals and reviews, or shows what one changed, settled and reopened |

"Anyone" still needs a token, and only `GET /healthz` doesn't. Periods include both ends. Amounts
are whole kroner a month, and negative for a deduction. A ground names months of the earlier
decision, and each was relied on for the month that's `lag` later. A review quotes the decision's
`version`, and gets 409 `stale` if the decision has been ruled on or reopened since.

Lists other than the queue take `limit` and `after`, and return `next`. A write may be retried with
the same `Idempotency-Key` header, though a token is issued anew each time. NOTES.md has the smaller
rules and the limits.

## What's proved, and what isn't
**Proved,** of the functions that decide, for any case that they're given:
- A review is accepted only if the decision has reopened months, and no month that it relied on is
  reopened or at risk. It's then accepted exactly if it confirms, or if it names only the decision's
  months and changes some reopened ones and no others.
- A ruling changes exactly the months that it gives a different amount, and reopens exactly the
  months linked to those. A ground's links are exactly its months, with its lag.
- A confirmation changes and reopens nothing. No review disturbs a month that was settled.
- The queue has exactly the months that are reopened or at risk, with each decision after its
  grounds, and its first decision is always ready.
- The check of a reviewer's role lets in no other role.

**Checked by the database on each write:** a month's amount is updated only with a recorded change
under a reviewer's ruling. No award is deleted, and no ruling or change is edited or deleted.

**Only tested:** loading a case, saving a ruling and marking its months as settled, converting
between periods and months, refusing a stale review, and which routes need which role. The tests
compare the server with a plain model, race reviewers on two copies, retry a review through crashes,
and run full cases.
