#!/usr/bin/env python3
"""Races rulings that empty or fill a queue on two copies of the server, and checks both lists."""
from support.casework import Case
from support.client import call, send_at_once
from support.postgres import sql
from support.servers import two_servers


def draft_review(case, id):
    body = {"version": case.version(id), "reason": "Ingen virkning", "outcome": "confirmed"}
    return f"/decisions/{id}/reviews", body


def last_two_reviews(case, root, id):
    other = case.record([root])
    case.appeal(root, 100)
    return [draft_review(case, id), draft_review(case, other)]


def last_review_and_an_appeal_above_it(case, root, id):
    case.appeal(root, 100)
    return [draft_review(case, id), case.draft_appeal(root, 200)]


def last_review_and_an_appeal_beside_it(case, root, id):
    other_root = case.record([])
    case.record([other_root])
    case.appeal(root, 100)
    return [draft_review(case, id), case.draft_appeal(other_root, 100)]


def last_review_and_a_correction(case, root, id):
    case.appeal(root, 100)
    return [draft_review(case, id), case.draft_correction(case.record([]), [root])]


def is_listed(case, under_review):
    page = call(case.token, f"/cases?under_review={under_review}")
    assert page.get("next") is None
    return case.path in [f"/cases/{each['id']}" for each in page["items"]]


def check_race(token, draft_requests, leaves_a_queue):
    case = Case(token, 6)
    root = case.record([])
    replies = send_at_once(token, draft_requests(case, root, case.record([root])))
    assert all(status == 201 or reply.get("code") == "stale" for status, reply in replies), replies
    assert bool(case.queue()) == leaves_a_queue, replies
    assert is_listed(case, "true") == leaves_a_queue != is_listed(case, "false"), replies


def main():
    with two_servers() as token:
        for _ in range(25):
            check_race(token, last_two_reviews, leaves_a_queue=False)
            check_race(token, last_review_and_an_appeal_above_it, leaves_a_queue=True)
            check_race(token, last_review_and_an_appeal_beside_it, leaves_a_queue=True)
            check_race(token, last_review_and_a_correction, leaves_a_queue=True)

    # The server retries after one, so a caller would only notice the wait.
    assert sql("select deadlocks from pg_stat_database where datname = current_database()") == "0"


if __name__ == "__main__":
    main()
