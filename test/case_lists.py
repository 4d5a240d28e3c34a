#!/usr/bin/env python3
"""Pages through both lists of cases, with few, many or all under review, wherever those lie.

Each list has to be exact, and to read little more than it shows, whatever Postgres believes about
the tables. As in large_archive.py, it's the rows that are counted, and not the time.
"""
import random

from support.client import pages
from support.postgres import ARCHIVE, FINISHED_CASES
from support.postgres import all_tables, reads_so_far, sql, without_triggers
from support.servers import running_server

CASES = range(1, FINISHED_CASES + 1)
MOST_READS_PER_PAGE = 1_000


def spreads():
    """Returns sets of cases to put under review, in an order that leaves the statistics far out."""
    rng = random.Random(1)
    drawn = [[], CASES]
    for count in [4, len(CASES) // 12, len(CASES) - 4]:
        drawn += [CASES[:count], CASES[-count:], rng.sample(CASES, count)]
    rng.shuffle(drawn)
    return map(set, drawn)


def put_under_review(case_ids):
    flags = "".join("1" if id in case_ids else "0" for id in CASES)
    review = f"case get_bit(b'{flags}', decision_id::int / 2 - 1) when 0 then decision_id end"
    change = f"update reopening set settled_by = {review} where settled_by is distinct from {review}"
    sql(without_triggers(change))


def remove_dead_rows(tables):
    """The first page would count their index entries. Another session can hold them back briefly."""
    while True:
        sql(f"vacuum (index_cleanup) {tables}")
        if sql("select sum(n_dead_tup) from pg_stat_user_tables") == "0":
            return


def check_lists(under_review, statistics):
    for wanted, ids in [("true", under_review), ("false", set(CASES) - under_review)]:
        before = reads_so_far()
        with running_server():
            listed = list(pages(f"/cases?under_review={wanted}"))
        assert sum(listed, []) == sorted(ids)

        reads = (reads_so_far() - before) // len(listed)
        what = f"{reads} reads a page for {len(ids)} of under_review={wanted}, with {statistics}"
        print(what)
        assert 0 < reads <= MOST_READS_PER_PAGE, what


def main():
    with running_server():
        tables = all_tables()
        for table in tables.split(","):
            sql(f"alter table {table} set (autovacuum_enabled = false)")
        sql(without_triggers(ARCHIVE))
    sql(f"analyze {tables}")

    for under_review in spreads():
        put_under_review(under_review)
        remove_dead_rows(tables)
        check_lists(under_review, "old statistics")
        sql(f"analyze {tables}")
        check_lists(under_review, "fresh statistics")


if __name__ == "__main__":
    main()
