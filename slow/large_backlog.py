#!/usr/bin/env python3
"""Times both lists of 50,000 cases, in a full backlog and after waves of appeals.

It takes several minutes, and needs an empty database. After `stet build`, run:

    DATA=$(mktemp -d) PROGRAM=tmp/main PORT=8090 kit/bin/with-database slow/large_backlog.py
"""
import random
import sys
import time
from concurrent.futures import ThreadPoolExecutor
from pathlib import Path

sys.path.insert(0, str(Path(__file__).resolve().parent.parent / "test"))
from support.casework import award, draft_appeal, draft_confirmations
from support.client import ADMIN, call, pages, send
from support.postgres import all_tables, sql, without_triggers
from support.servers import running_server

CASES = range(1, 50_001)
WAVE = 4_000
faults = []

# In case n, ruling n changed all 24 months of decision 3n - 2, and reopened the next two decisions.
BACKLOG = f"""
    create temp table cases as select generate_series(1, {len(CASES)}) as n;
    create temp table months as select to_char(first_day, 'YYYY-MM') as month
    from generate_series(date '2000-01-01', '2001-12-01', '1 month') first_day;
    insert into account (name, role) values ('berit', 'reviewer');
    insert into casefile (title, room_used) select 'Sak', 120 from cases;
    insert into decision (case_id, title, recorded_by, version)
    select n, 'Vedtak', 2, 2 from cases, generate_series(1, 3) order by n;
    insert into ground (dependent_id, ground_id, first_month, last_month, lag)
    select id, 3 * case_id - 2, '2000-01', '2001-12', 0 from decision where id % 3 <> 1;
    insert into ruling (decision_id, kind, reason, reviewer_id)
    select 3 * n - 2, 'overturned', 'Grunn', 2 from cases order by n;
    insert into award select id, month, 50, case id % 3 when 1 then case_id end
    from decision, months order by id, month;
    insert into award_change select n, 3 * n - 2, month, 0, 50 from cases, months order by n, month;
    insert into reopening select case_id, id, month
    from decision, months where id % 3 <> 1 order by id, month
"""

CONFIRM_ALL_BUT_FOUR = f"""
    with confirmed as (
      update decision set version = 3 where id % 3 <> 1 and case_id < {CASES[-4]} returning id
    ), review as (
      insert into ruling (decision_id, kind, reason, reviewer_id)
      select id, 'confirmed', 'Grunn', 2 from confirmed returning id, decision_id)
    update reopening set settled_by = review.id from review
    where review.decision_id = reopening.decision_id
"""


def timed(request):
    began = time.monotonic()
    return request(), time.monotonic() - began


def check_time(what, seconds, limit):
    print(f"{seconds:7.3f} s for {what}", flush=True)
    if seconds >= limit:
        faults.append(what)


def check_list(name, path, expected):
    listed, times, began = [], [], time.monotonic()
    for ids in pages(path):
        listed += ids
        times.append(time.monotonic() - began - sum(times))
        if sum(times) >= 15:  # That's a fault already, so the rest isn't fetched.
            expected = expected[: len(listed)]
            break
    check_time(f"{name}: the slowest page of {path}", max(times), 1)
    check_time(f"{name}: {len(times)} pages of {path}", sum(times), 15)
    assert listed == expected, (name, path)


def check_crowd(name, path):
    with ThreadPoolExecutor(60) as pool:
        replies = [pool.submit(send, ADMIN, path) for _ in range(60)]
        other, seconds = timed(lambda: send(ADMIN, "/decisions/1"))
    check_time(f"{name}: another read beside 60 of {path}", seconds, 1)
    statuses = {reply.result()[0] for reply in replies} | {other[0]}
    if statuses != {200}:
        faults.append(f"{name}: 60 of {path} got {statuses}")


def check_lists(name, under_review):
    for wanted, ids in [("true", under_review), ("false", set(CASES) - set(under_review))]:
        check_list(name, f"/cases?under_review={wanted}", sorted(ids))
        check_crowd(name, f"/cases?under_review={wanted}")


def appeal(token, case_id, kroner):
    id = 3 * case_id - 2
    call(token, *draft_appeal(id, call(token, f"/decisions/{id}")["version"], award(24, kroner)))


def confirm(token, case_id):
    queue = call(token, f"/cases/{case_id}/queue")["items"]
    call(token, *draft_confirmations(f"/cases/{case_id}", queue))


def check_wave(name, token, case_ids, kroner):
    sql(f"vacuum analyze {all_tables()}")
    with ThreadPoolExecutor(4) as pool:
        list(pool.map(lambda id: appeal(token, id, kroner), case_ids))
        check_lists(name, case_ids)
        list(pool.map(lambda id: confirm(token, id), case_ids))


def main():
    with running_server():
        sql(without_triggers(BACKLOG))
        sql(f"vacuum analyze {all_tables()}")
        check_lists("all", CASES)

        sql(without_triggers(CONFIRM_ALL_BUT_FOUR))
        check_lists("the four newest", CASES[-4:])

        token = call(ADMIN, "/accounts/2/token", {})["token"]
        for case_id in CASES[-4:]:
            confirm(token, case_id)
        check_wave("the oldest", token, CASES[:WAVE], 100)
        check_wave("some at random", token, random.Random(1).sample(CASES, WAVE), 200)
    assert not faults, faults


if __name__ == "__main__":
    main()
