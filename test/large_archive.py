#!/usr/bin/env python3
"""Calls each route of the built server beside many finished cases, which none has a need to read.

It counts the rows that Postgres reads, since that's the same on a slow machine as on a fast one.
"""
from support.casework import award, draft_appeal, draft_confirmations, period
from support.client import ADMIN, call
from support.postgres import ARCHIVE, FINISHED_CASES, TABLES, reads_so_far, sql, without_triggers
from support.servers import running_server

MOST_READS = FINISHED_CASES // 5
too_costly = []


def measure(token, path, body=None):
    before = reads_so_far()
    with running_server():
        reply = call(token, path, body)
    reads = reads_so_far() - before
    print(f"{reads:6} reads for {'GET' if body is None else 'POST'} {path}")
    assert reads > 0, "Postgres isn't counting"
    if reads > MOST_READS:
        too_costly.append((path, reads))
    return reply


def main():
    with running_server():
        sql(without_triggers(ARCHIVE))
        sql(f"vacuum analyze casefile, decision, {', '.join(TABLES)}")

    account = measure(ADMIN, "/accounts", {"name": "ola", "role": "reviewer"})
    token = measure(ADMIN, f"/accounts/{account['id']}/token", {})["token"]
    case = measure(token, "/cases", {"title": "Sak"})
    in_case = f"/cases/{case['id']}"
    decision = {"title": "Vedtak", "award": award(6, 0)}
    pension = measure(token, f"{in_case}/decisions", decision)["id"]
    grounds = [{"decision_id": pension, "version": 1, **period(0, 5)}]
    supplement = measure(token, f"{in_case}/decisions", {**decision, "grounds": grounds})["id"]
    appeal = measure(token, *draft_appeal(pension, 1, award(6, 100)))

    assert measure(token, "/cases?under_review=true")["items"] == [case]
    for path in ["/accounts", "/cases", f"/decisions/{supplement}", f"/rulings/{appeal['id']}"]:
        measure(token, path)
    for part in ["decisions", "queue", "rulings"]:
        measure(token, f"{in_case}/{part}")
    first_page = measure(token, "/cases?under_review=false")
    measure(token, f"/cases?under_review=false&after={first_page['next']}")

    own_appeal = measure(token, *draft_appeal(supplement, 2, award(3, 50)))
    measure(token, f"/decisions/{supplement}")
    review = {"version": 3, "reason": "Grunn", "outcome": "amended", "award": award(6, 100)}
    measure(token, f"/decisions/{supplement}/reviews", {**review, "overrides": [own_appeal["id"]]})
    assert measure(token, "/cases?under_review=true")["items"] == []

    corrections = f"/decisions/{supplement}/corrections"
    lagged = [{"decision_id": pension, "version": 2, "lag": 1, **period(0, 4)}]
    correction = measure(token, corrections, {"version": 4, "reason": "Grunn", "grounds": lagged})
    assert measure(token, f"/rulings/{correction['id']}")["follows"] == [appeal["id"]]
    measure(token, *draft_confirmations(in_case, [{"decision_id": supplement, "version": 5}]))

    # Nor is other cases' open work read, even before Postgres has noticed how much there is.
    sql(without_triggers(f"update reopening set settled_by = null where ruling_id < {appeal['id']}"))
    measure(token, *draft_appeal(pension, 2, award(6, 200)))
    [entry] = measure(token, f"{in_case}/queue")["items"]
    assert entry["decision_id"] == supplement
    measure(token, *draft_confirmations(in_case, [entry]))
    assert not too_costly, too_costly


if __name__ == "__main__":
    main()
