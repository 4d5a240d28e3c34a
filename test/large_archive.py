#!/usr/bin/env python3
"""Calls each route of the built server beside many finished cases, which none has a need to read.

It counts the rows that Postgres reads, since that's the same on a slow machine as on a fast one.
"""
import os
import subprocess
import time
from contextlib import contextmanager

from full_size import ADMIN, PORTS, award, call, period, wait_until_up

FINISHED_CASES = 10_000
MOST_READS = FINISHED_CASES // 5
too_costly = []
TABLES = ["award", "ground", "ruling", "award_change", "reopening"]

# In each case, an appeal reopened a second decision, and a review confirmed it.
ARCHIVE = f"""
    create temp table cases as select generate_series(1, {FINISHED_CASES}) as n;
    insert into account (name, role) values ('berit', 'reviewer');
    insert into casefile (title, room_used) select 'Sak', 3 from cases;
    insert into decision (case_id, title, recorded_by, version)
    select n, 'Vedtak', 2, version from cases, generate_series(2, 3) version order by n, version;
    insert into ground (dependent_id, ground_id, first_month, last_month, lag)
    select 2 * n, 2 * n - 1, '2026-01', '2026-01', 0 from cases;
    insert into ruling (decision_id, kind, reason, reviewer_id)
    select id, case version when 2 then 'overturned' else 'confirmed' end, 'Grunn', 2
    from decision order by id;
    insert into award select id, '2026-01', 150, case version when 2 then id end from decision;
    insert into award_change select 2 * n - 1, 2 * n - 1, '2026-01', 100, 150 from cases;
    insert into reopening select 2 * n - 1, 2 * n, '2026-01', 2 * n from cases;
"""


def sql(statement):
    command = ["psql", "-XAtq", os.environ["DATABASE_URL"], "-c", statement]
    return subprocess.run(command, check=True, text=True, stdout=subprocess.PIPE).stdout.strip()


def all_tables():
    return sql("select string_agg(relname, ',') from pg_stat_user_tables")


def without_triggers(statements):
    """Turns off the triggers that check a write, and leaves those that keep each case's status."""
    def set_triggers(verb):
        return "".join(f"alter table {table} {verb} trigger user;" for table in TABLES)

    keep_status = """alter table reopening
        enable trigger status_follows_reopening, enable trigger status_follows_settling"""
    return f"{set_triggers('disable')} {keep_status}; {statements}; {set_triggers('enable')}"


@contextmanager
def running_server():
    env = {**os.environ, "ADMIN_TOKEN": ADMIN}
    server = subprocess.Popen([os.environ["PROGRAM"]], env=env)
    try:
        wait_until_up(PORTS[0])
        yield
    finally:
        server.terminate()
        server.wait()


def reads_so_far():
    """Counts rows, index entries and lookups. A session has reported its own once it has ended."""
    others = """
        select count(*) from pg_stat_activity where datname = current_database()
        and backend_type = 'client backend' and pid <> pg_backend_pid()"""
    while sql(others) != "0":
        time.sleep(0.05)
    return int(sql("""
        select (select sum(seq_tup_read) from pg_stat_user_tables)
          + (select sum(idx_scan + idx_tup_read) from pg_stat_user_indexes)"""))


def measure(token, path, body=None):
    before = reads_so_far()
    with running_server():
        reply = call(token, path, body)
    reads = reads_so_far() - before
    print(f"{reads:6} reads for {'GET' if body is None else 'POST'} {path}")
    assert reads > 0, "Postgres isn't counting"
    if reads > MOST_READS:
        too_costly.append((path, reads))
    return reply


def main():
    with running_server():
        sql(without_triggers(ARCHIVE))
        sql(f"vacuum analyze casefile, decision, {', '.join(TABLES)}")

    account = measure(ADMIN, "/accounts", {"name": "ola", "role": "reviewer"})
    token = measure(ADMIN, f"/accounts/{account['id']}/token", {})["token"]
    case = measure(token, "/cases", {"title": "Sak"})
    in_case = f"/cases/{case['id']}"
    decision = {"title": "Vedtak", "award": award(6, 0)}
    pension = measure(token, f"{in_case}/decisions", decision)["id"]
    grounds = [{"decision_id": pension, "version": 1, **period(0, 5)}]
    supplement = measure(token, f"{in_case}/decisions", {**decision, "grounds": grounds})["id"]
    ruling = {"version": 1, "reason": "Grunn", "award": award(6, 100)}
    appeal = measure(token, f"/decisions/{pension}/appeals", ruling)

    assert measure(token, "/cases?under_review=true")["items"] == [case]
    for path in ["/accounts", "/cases", f"/decisions/{supplement}", f"/rulings/{appeal['id']}"]:
        measure(token, path)
    for part in ["decisions", "queue", "rulings"]:
        measure(token, f"{in_case}/{part}")
    first_page = measure(token, "/cases?under_review=false")
    measure(token, f"/cases?under_review=false&after={first_page['next']}")

    own_appeal = {**ruling, "version": 2, "award": award(3, 50)}
    overrides = [measure(token, f"/decisions/{supplement}/appeals", own_appeal)["id"]]
    measure(token, f"/decisions/{supplement}")
    review = {**ruling, "version": 3, "outcome": "amended", "overrides": overrides}
    measure(token, f"/decisions/{supplement}/reviews", review)
    assert measure(token, "/cases?under_review=true")["items"] == []

    corrections = f"/decisions/{supplement}/corrections"
    lagged = [{"decision_id": pension, "version": 2, "lag": 1, **period(0, 4)}]
    correction = measure(token, corrections, {"version": 4, "reason": "Grunn", "grounds": lagged})
    assert measure(token, f"/rulings/{correction['id']}")["follows"] == [appeal["id"]]
    listed = {"reason": "Grunn", "decisions": [{"decision_id": supplement, "version": 5}]}
    measure(token, f"{in_case}/confirmations", listed)

    # Nor is other cases' open work read, even before Postgres has noticed how much there is.
    sql(without_triggers(f"update reopening set settled_by = null where ruling_id < {appeal['id']}"))
    measure(token, f"/decisions/{pension}/appeals", {**ruling, "version": 2, "award": award(6, 200)})
    [entry] = measure(token, f"{in_case}/queue")["items"]
    listed["decisions"][0]["version"] = entry["version"]
    measure(token, f"{in_case}/confirmations", listed)
    assert not too_costly, too_costly


if __name__ == "__main__":
    main()
