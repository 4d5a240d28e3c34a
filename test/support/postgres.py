"""Goes straight to the database by psql, to load many cases and to count the rows that are read."""
import os
import subprocess
import time

TABLES = ["award", "ground", "ruling", "award_change", "reopening"]
FINISHED_CASES = 10_000

# In each case, an appeal reopened a second decision, and a review confirmed it.
ARCHIVE = f"""
    create temp table cases as select generate_series(1, {FINISHED_CASES}) as n;
    insert into account (name, role) values ('berit', 'reviewer');
    insert into casefile (title, room_used) select 'Sak', 3 from cases;
    insert into decision (case_id, title, recorded_by, version)
    select n, 'Vedtak', 2, version from cases, generate_series(2, 3) version order by n, version;
    insert into ground (dependent_id, ground_id, first_month, last_month, lag)
    select 2 * n, 2 * n - 1, '2026-01', '2026-01', 0 from cases;
    insert into ruling (decision_id, kind, reason, reviewer_id)
    select id, case version when 2 then 'overturned' else 'confirmed' end, 'Grunn', 2
    from decision order by id;
    insert into award select id, '2026-01', 150, case version when 2 then id end from decision;
    insert into award_change select 2 * n - 1, 2 * n - 1, '2026-01', 100, 150 from cases;
    insert into reopening select 2 * n - 1, 2 * n, '2026-01', 2 * n from cases;
"""


def sql(statement):
    command = ["psql", "-XAtq", os.environ["DATABASE_URL"], "-c", statement]
    return subprocess.run(command, check=True, text=True, stdout=subprocess.PIPE).stdout.strip()


def all_tables():
    return sql("select string_agg(relname, ',') from pg_stat_user_tables")


def without_triggers(statements):
    """Turns off the triggers that check a write, and leaves those that keep each case's status."""
    def set_triggers(verb):
        return "".join(f"alter table {table} {verb} trigger user;" for table in TABLES)

    keep_status = """alter table reopening
        enable trigger status_follows_reopening, enable trigger status_follows_settling"""
    return f"{set_triggers('disable')} {keep_status}; {statements}; {set_triggers('enable')}"


def reads_so_far():
    """Counts rows, index entries and lookups. A session has reported its own once it has ended."""
    others = """
        select count(*) from pg_stat_activity where datname = current_database()
        and backend_type = 'client backend' and pid <> pg_backend_pid()"""
    while sql(others) != "0":
        time.sleep(0.05)
    return int(sql("""
        select (select sum(seq_tup_read) from pg_stat_user_tables)
          + (select sum(idx_scan + idx_tup_read) from pg_stat_user_indexes)"""))
