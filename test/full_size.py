#!/usr/bin/env python3
"""Runs two copies of the built server on one database: full cases, and reviewers who race."""
from concurrent.futures import ThreadPoolExecutor

from support.casework import Case, award, draft_appeal, period, record_below_a_reopened_decision
from support.client import call, send_at_once
from support.servers import two_servers


def check_full_case(token, months, dependents, is_chain):
    case = Case(token, months)
    ids = [case.record([])]
    for _ in range(dependents):
        ids.append(case.record([ids[-1] if is_chain else ids[0]]))
    appeal = case.appeal(ids[0], 100)
    assert len(appeal["reopened"]) == (1 if is_chain else dependents)
    assert call(token, f"/rulings/{appeal['id']}") == appeal
    queue = case.queue()
    assert [entry["decision_id"] for entry in queue] == ids[1:]
    assert case.amend(queue[0], 100)[0] == 201
    assert call(token, f"/decisions/{ids[1]}")["award"] == award(months, 100)
    assert case.queue()[0]["reopened"] == [period(0, months - 1)]


def check_deepest_review(token, months, length, pieces):
    """Reviews the end of a full chain out of turn, so the database follows every ground back."""
    case = Case(token, months)
    chain = [record_below_a_reopened_decision(case)]
    while len(chain) < length:
        chain.append(case.record([chain[-1]], pieces))
    ends = [case.record([chain[-1]], pieces) for _ in range(2)]
    case.appeal(chain[-1], 100)
    above, *queue = case.queue()
    assert [entry["decision_id"] for entry in queue] == ends
    assert [case.amend(entry, 100)[0] for entry in reversed(queue)] == [201, 201]
    assert case.queue() == [above]


def check_many_overrides(token, months, appeals):
    """Appeals share out the longest award's months, and one review overrides them all."""
    case = Case(token, months)
    root = case.record([])
    id = case.record([root])
    set_by_appeal = []
    for first in range(appeals):
        own = [period(month, month) for month in range(first, months, appeals)]
        rates = [{**each, "kroner": 50} for each in own]
        ruling_id = call(token, *draft_appeal(id, first + 1, rates))["id"]
        set_by_appeal.append({"ruling_id": ruling_id, "months": own})
    case.appeal(root, 100)
    assert call(token, f"/decisions/{id}")["set_by_appeal"] == set_by_appeal

    [entry], named = case.queue(), [each["ruling_id"] for each in set_by_appeal]
    assert case.amend(entry, 100, overrides=named[1:])[1]["code"] == "wrong_overrides"
    status, review = case.amend(entry, 100, overrides=named[::-1])
    assert status == 201 and review["overrides"] == named, review
    assert call(token, f"/rulings/{review['id']}") == review
    assert call(token, f"/decisions/{id}")["set_by_appeal"] == []


def check_most_unchanged_months(token, months, appeals):
    """Each appeal names the whole of the longest award, and changes only its first month."""
    case = Case(token, months)
    root = case.record([])
    id, repeated = case.record([root]), award(months, 0)[1:]
    for version in range(1, appeals + 1):
        last = call(token, *draft_appeal(id, version, award(1, version) + repeated))
        assert last["unchanged"] == repeated
    case.appeal(root, 100)
    set_by_appeal = [{"ruling_id": last["id"], "months": [period(0, months - 1)]}]
    assert call(token, f"/decisions/{id}")["set_by_appeal"] == set_by_appeal

    status, review = case.amend(case.queue()[0], 100, overrides=[last["id"]])
    assert status == 201 and review["overrides"] == [last["id"]], review


def check_race(token):
    """Eight reviewers empty one queue. Each decision is reviewed once, after its grounds."""
    case = Case(token, 6)
    root = case.record([])
    grounds, layer = {}, [root]
    for _ in range(5):
        below = [case.record(layer) for _ in range(4)]
        grounds.update({id: layer for id in below})
        layer = below
    case.appeal(root, 100)

    def work(worker):
        while queue := case.queue():
            ready = [entry for entry in queue if entry["status"] == "ready"]
            status, reply = case.amend(ready[worker % len(ready)], 100 + worker, worker % 2)
            assert status == 201 or reply.get("code") == "stale", (status, reply)

    with ThreadPoolExecutor(8) as pool:
        list(pool.map(work, range(8)))
    rulings = call(token, f"{case.path}/rulings?limit=100")["items"]
    order = [ruling["decision_id"] for ruling in rulings]
    assert sorted(order) == [root, *grounds], order
    assert all(order.index(ground) < order.index(id) for id in grounds for ground in grounds[id])


def check_appeals_during_reviews(token):
    """Reviewers copy amounts down a chain while appeals keep coming. The last one reaches its end."""
    case = Case(token, 6)
    chain = [case.record([])]
    for _ in range(4):
        chain.append(case.record([chain[-1]]))

    def kroner(id):
        return call(token, f"/decisions/{id}")["award"][0]["kroner"]

    def work(worker):
        while not appeals.done() or case.queue():
            for entry in case.queue()[:1]:
                ground_id = chain[chain.index(entry["decision_id"]) - 1]
                status, reply = case.amend(entry, kroner(ground_id), worker % 2)
                was_overtaken = reply.get("code") in ["stale", "grounds_unsettled"]
                assert status == 201 or was_overtaken, (status, reply)

    with ThreadPoolExecutor(5) as pool:
        appeals = pool.submit(lambda: [case.appeal(chain[0], n, n % 2) for n in range(1, 41)])
        list(pool.map(work, range(4)))
        appeals.result()
    assert [kroner(id) for id in chain] == [40] * 5


def check_requests_that_quote_one_version(token):
    """Two appeals race with two decisions. One appeal is saved, and reopens each saved decision."""
    case = Case(token, 6)
    id = case.record([])
    ground = {"decision_id": id, "version": 1, **period(0, 5)}
    decision = {"title": "Vedtak", "award": award(6, 0), "grounds": [ground]}
    appeals = [draft_appeal(id, 1, award(6, kroner)) for kroner in [100, 200]]
    replies = send_at_once(token, [(f"{case.path}/decisions", decision)] * 2 + appeals)

    assert all(status == 201 or reply.get("code") == "stale" for status, reply in replies), replies
    assert sorted(status for status, _ in replies[2:]) == [201, 409], replies
    saved = sorted(reply["id"] for status, reply in replies[:2] if status == 201)
    reopened = [(entry["decision_id"], entry["reopened"]) for entry in case.queue()]
    assert reopened == [(each, [period(0, 5)]) for each in saved], (replies, reopened)


def main():
    with two_servers() as token:
        check_race(token)
        check_appeals_during_reviews(token)
        for _ in range(40):
            check_requests_that_quote_one_version(token)
        for is_chain in [False, True]:
            check_full_case(token, months=1200, dependents=20, is_chain=is_chain)
            check_full_case(token, months=25, dependents=999, is_chain=is_chain)
        check_deepest_review(token, months=1200, length=19, pieces=200)
        check_deepest_review(token, months=25, length=998, pieces=1)
        check_many_overrides(token, months=1200, appeals=100)
        check_most_unchanged_months(token, months=1200, appeals=20)


if __name__ == "__main__":
    main()
