#!/usr/bin/env python3
"""Runs two copies of the built server on one database: full cases, and reviewers who race."""
import json
import os
import subprocess
import time
import urllib.error
import urllib.request
from concurrent.futures import ThreadPoolExecutor
from contextlib import contextmanager

ADMIN = "an-admin-token-for-this-script"
PORTS = [int(os.environ["PORT"]), int(os.environ["PORT"]) + 1]
slowest = {}


def send(token, path, body=None, copy=0, key=None):
    request = urllib.request.Request(
        f"http://127.0.0.1:{PORTS[copy]}{path}",
        data=None if body is None else json.dumps(body).encode(),
        headers={"Authorization": f"Bearer {token}", "Content-Type": "application/json"},
    )
    if key is not None:
        request.add_header("Idempotency-Key", key)
    began = time.monotonic()
    try:
        response = urllib.request.urlopen(request, timeout=60)
    except urllib.error.HTTPError as refusal:
        response = refusal
    with response:
        reply = json.load(response)
    route = "/".join("N" if part.isdigit() else part for part in path.split("/"))
    slowest[route] = max(slowest.get(route, 0), time.monotonic() - began)
    return response.status, reply


def call(token, path, body=None, copy=0):
    status, reply = send(token, path, body, copy)
    assert status == (200 if body is None else 201), (path, status, reply)
    return reply


def period(first, last):
    return {
        name: f"{2000 + number // 12}-{number % 12 + 1:02}"
        for name, number in [("from", first), ("through", last)]
    }


def award(months, kroner):
    """No two neighboring months are equal, which makes the longest requests and replies."""
    return [{**period(month, month), "kroner": kroner + month % 2} for month in range(months)]


class Case:
    def __init__(self, token, months):
        self.token, self.months = token, months
        self.path = f"/cases/{call(token, '/cases', {'title': 'Sak'})['id']}"

    def grounds(self, ground_ids, pieces):
        """Relies on every month of each of those decisions, in `pieces` grounds of equal length."""
        length = self.months // pieces
        periods = [period(first, first + length - 1) for first in range(0, self.months, length)]
        quoted = [{"decision_id": id, "version": self.version(id)} for id in ground_ids]
        return [{**ground, **each} for ground in quoted for each in periods]

    def record(self, ground_ids, pieces=1):
        grounds = self.grounds(ground_ids, pieces)
        body = {"title": "Ø" * 200, "award": award(self.months, 0), "grounds": grounds}
        return call(self.token, f"{self.path}/decisions", body)["id"]

    def version(self, id):
        return call(self.token, f"/decisions/{id}")["version"]

    def appeal(self, id, kroner, copy=0):
        body = {"version": self.version(id), "reason": "Å" * 4000}
        body["award"] = award(self.months, kroner)
        return call(self.token, f"/decisions/{id}/appeals", body, copy)

    def draft_correction(self, id, ground_ids, pieces=1):
        body = {"version": self.version(id), "reason": "Å" * 4000}
        return f"/decisions/{id}/corrections", {**body, "grounds": self.grounds(ground_ids, pieces)}

    def correct(self, id, ground_ids, pieces=1):
        return send(self.token, *self.draft_correction(id, ground_ids, pieces))

    def queue(self):
        return call(self.token, f"{self.path}/queue")["items"]

    def amend(self, entry, kroner, copy=0, overrides=()):
        body = {"version": entry["version"], "outcome": "amended", "reason": "Ny vurdering"}
        body.update(award=award(self.months, kroner), overrides=overrides)
        return send(self.token, f"/decisions/{entry['decision_id']}/reviews", body, copy)


def check_full_case(token, months, dependents, is_chain):
    case = Case(token, months)
    ids = [case.record([])]
    for _ in range(dependents):
        ids.append(case.record([ids[-1] if is_chain else ids[0]]))
    appeal = case.appeal(ids[0], 100)
    assert len(appeal["reopened"]) == (1 if is_chain else dependents)
    assert call(token, f"/rulings/{appeal['id']}") == appeal
    queue = case.queue()
    assert [entry["decision_id"] for entry in queue] == ids[1:]
    assert case.amend(queue[0], 100)[0] == 201
    assert call(token, f"/decisions/{ids[1]}")["award"] == award(months, 100)
    assert case.queue()[0]["reopened"] == [period(0, months - 1)]


def record_below_a_reopened_decision(case):
    """It doesn't rely on the reopened month, but the database has to trace each month to see that."""
    def record(months, grounds):
        body = {"title": "Vedtak", "award": award(months, 0), "grounds": grounds}
        return call(case.token, f"{case.path}/decisions", body)["id"]

    root = record(1, [])
    above = record(2, [{"decision_id": root, "version": 1, **period(0, 0)}])
    appeal = {"version": 1, "reason": "Medhold", "award": award(1, 100)}
    call(case.token, f"/decisions/{root}/appeals", appeal)
    return record(case.months, [{"decision_id": above, "version": 2, **period(1, 1)}])


def check_deepest_review(token, months, length, pieces):
    """Reviews the end of a full chain out of turn, so the database follows every ground back."""
    case = Case(token, months)
    chain = [record_below_a_reopened_decision(case)]
    while len(chain) < length:
        chain.append(case.record([chain[-1]], pieces))
    ends = [case.record([chain[-1]], pieces) for _ in range(2)]
    case.appeal(chain[-1], 100)
    above, *queue = case.queue()
    assert [entry["decision_id"] for entry in queue] == ends
    assert [case.amend(entry, 100)[0] for entry in reversed(queue)] == [201, 201]
    assert case.queue() == [above]


def check_many_overrides(token, months, appeals):
    """Appeals share out the longest award's months, and one review overrides them all."""
    case = Case(token, months)
    root = case.record([])
    id = case.record([root])
    set_by_appeal = []
    for first in range(appeals):
        own = [period(month, month) for month in range(first, months, appeals)]
        body = {"version": first + 1, "reason": "Medhold"}
        body["award"] = [{**each, "kroner": 50} for each in own]
        ruling_id = call(token, f"/decisions/{id}/appeals", body)["id"]
        set_by_appeal.append({"ruling_id": ruling_id, "months": own})
    case.appeal(root, 100)
    assert call(token, f"/decisions/{id}")["set_by_appeal"] == set_by_appeal

    [entry], named = case.queue(), [each["ruling_id"] for each in set_by_appeal]
    assert case.amend(entry, 100, overrides=named[1:])[1]["code"] == "wrong_overrides"
    status, review = case.amend(entry, 100, overrides=named[::-1])
    assert status == 201 and review["overrides"] == named, review
    assert call(token, f"/rulings/{review['id']}") == review
    assert call(token, f"/decisions/{id}")["set_by_appeal"] == []


def check_most_unchanged_months(token, months, appeals):
    """Each appeal names the whole of the longest award, and changes only its first month."""
    case = Case(token, months)
    root = case.record([])
    id, repeated = case.record([root]), award(months, 0)[1:]
    for version in range(1, appeals + 1):
        body = {"version": version, "reason": "Medhold", "award": award(1, version) + repeated}
        last = call(token, f"/decisions/{id}/appeals", body)
        assert last["unchanged"] == repeated
    case.appeal(root, 100)
    set_by_appeal = [{"ruling_id": last["id"], "months": [period(0, months - 1)]}]
    assert call(token, f"/decisions/{id}")["set_by_appeal"] == set_by_appeal

    status, review = case.amend(case.queue()[0], 100, overrides=[last["id"]])
    assert status == 201 and review["overrides"] == [last["id"]], review


def check_race(token):
    """Eight reviewers empty one queue. Each decision is reviewed once, after its grounds."""
    case = Case(token, 6)
    root = case.record([])
    grounds, layer = {}, [root]
    for _ in range(5):
        below = [case.record(layer) for _ in range(4)]
        grounds.update({id: layer for id in below})
        layer = below
    case.appeal(root, 100)

    def work(worker):
        while queue := case.queue():
            ready = [entry for entry in queue if entry["status"] == "ready"]
            status, reply = case.amend(ready[worker % len(ready)], 100 + worker, worker % 2)
            assert status == 201 or reply.get("code") == "stale", (status, reply)

    with ThreadPoolExecutor(8) as pool:
        list(pool.map(work, range(8)))
    rulings = call(token, f"{case.path}/rulings?limit=100")["items"]
    order = [ruling["decision_id"] for ruling in rulings]
    assert sorted(order) == [root, *grounds], order
    assert all(order.index(ground) < order.index(id) for id in grounds for ground in grounds[id])


def check_appeals_during_reviews(token):
    """Reviewers copy amounts down a chain while appeals keep coming. The last one reaches its end."""
    case = Case(token, 6)
    chain = [case.record([])]
    for _ in range(4):
        chain.append(case.record([chain[-1]]))

    def kroner(id):
        return call(token, f"/decisions/{id}")["award"][0]["kroner"]

    def work(worker):
        while not appeals.done() or case.queue():
            for entry in case.queue()[:1]:
                ground_id = chain[chain.index(entry["decision_id"]) - 1]
                status, reply = case.amend(entry, kroner(ground_id), worker % 2)
                was_overtaken = reply.get("code") in ["stale", "grounds_unsettled"]
                assert status == 201 or was_overtaken, (status, reply)

    with ThreadPoolExecutor(5) as pool:
        appeals = pool.submit(lambda: [case.appeal(chain[0], n, n % 2) for n in range(1, 41)])
        list(pool.map(work, range(4)))
        appeals.result()
    assert [kroner(id) for id in chain] == [40] * 5


def check_requests_that_quote_one_version(token):
    """Two appeals race with two decisions. One appeal is saved, and reopens each saved decision."""
    case = Case(token, 6)
    id = case.record([])
    ground = {"decision_id": id, "version": 1, **period(0, 5)}
    decision = {"title": "Vedtak", "award": award(6, 0), "grounds": [ground]}
    appeals = [{"version": 1, "reason": "Medhold", "award": award(6, n)} for n in [100, 200]]
    requests = [(f"{case.path}/decisions", decision, copy) for copy in range(2)]
    requests += [(f"/decisions/{id}/appeals", appeals[copy], copy) for copy in range(2)]
    with ThreadPoolExecutor(4) as pool:
        replies = list(pool.map(lambda request: send(token, *request), requests))

    assert all(status == 201 or reply.get("code") == "stale" for status, reply in replies), replies
    assert sorted(status for status, _ in replies[2:]) == [201, 409], replies
    saved = sorted(reply["id"] for status, reply in replies[:2] if status == 201)
    reopened = [(entry["decision_id"], entry["reopened"]) for entry in case.queue()]
    assert reopened == [(each, [period(0, 5)]) for each in saved], (replies, reopened)


def wait_until_up(port):
    for _ in range(300):
        try:
            return urllib.request.urlopen(f"http://127.0.0.1:{port}/healthz", timeout=5).close()
        except OSError:
            time.sleep(0.1)
    raise TimeoutError("the server didn't start")


@contextmanager
def two_servers():
    """Gives a reviewer's token, and afterward prints how long each route took."""
    settings = [{**os.environ, "PORT": str(port), "ADMIN_TOKEN": ADMIN} for port in PORTS]
    servers = [subprocess.Popen([os.environ["PROGRAM"]], env=env) for env in settings]
    try:
        for port in PORTS:
            wait_until_up(port)
        account = call(ADMIN, "/accounts", {"name": "ola", "role": "reviewer"})
        yield call(ADMIN, f"/accounts/{account['id']}/token", {})["token"]
        for route, seconds in slowest.items():
            print(f"{seconds:6.3f} s at most for {route}")
    finally:
        for server in servers:
            server.terminate()
            server.wait()


def main():
    with two_servers() as token:
        check_race(token)
        check_appeals_during_reviews(token)
        for _ in range(40):
            check_requests_that_quote_one_version(token)
        for is_chain in [False, True]:
            check_full_case(token, months=1200, dependents=20, is_chain=is_chain)
            check_full_case(token, months=25, dependents=999, is_chain=is_chain)
        check_deepest_review(token, months=1200, length=19, pieces=200)
        check_deepest_review(token, months=25, length=998, pieces=1)
        check_many_overrides(token, months=1200, appeals=100)
        check_most_unchanged_months(token, months=1200, appeals=20)


if __name__ == "__main__":
    main()
