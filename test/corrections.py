#!/usr/bin/env python3
"""Corrects grounds on two copies of the built server: in full cases, and in races."""
from support.casework import Case, period
from support.client import call, send_at_once
from support.servers import two_servers


def check_largest_correction(token):
    """Fills a case with links to later decisions, all of whose months have been changed."""
    case = Case(token, 1200)
    id, *later = [case.record([]) for _ in range(21)]
    appeals = [case.appeal(each, kroner)["id"] for each in later for kroner in [100, 0]]
    assert case.correct(id, later * 10)[1]["code"] == "case_full"

    status, correction = case.correct(id, later, pieces=10)
    assert status == 201 and correction["follows"] == appeals, correction
    assert correction["reopened"] == [{"decision_id": id, "months": [period(0, 1199)]}]
    assert case.correct(id, later * 10)[1]["code"] == "nothing_changed"
    assert case.correct(later[0], [id] * 200)[1]["code"] == "circular_grounds"
    assert case.correct(id, [])[1]["grounds_before"] == correction["grounds_after"]
    assert call(token, f"/rulings/{correction['id']}") == correction


def check_longest_circle(token, months, length):
    """A full chain can't be closed, but its first decision can come to rely on the newest."""
    case = Case(token, months)
    chain = [case.record([])]
    while len(chain) < length:
        chain.append(case.record([chain[-1]]))
    newest = case.record([])
    assert case.correct(chain[0], [chain[-1]])[1]["code"] == "circular_grounds"
    assert case.correct(chain[-1], [newest])[0] == 201
    assert case.correct(chain[0], [chain[-1]])[0] == 201
    case.appeal(newest, 100)
    assert [entry["decision_id"] for entry in case.queue()] == [chain[-1], *chain[:-1]]


def check_corrections_that_would_form_a_circle(token):
    """Neither touches a decision whose version the other quotes."""
    case = Case(token, 6)
    tops = [case.record([]) for _ in range(2)]
    ends = [case.record([top]) for top in tops]
    drafts = [case.draft_correction(top, [end]) for top, end in zip(tops, reversed(ends))]
    outcomes = {(status, reply.get("code")) for status, reply in send_at_once(token, drafts)}
    assert outcomes == {(201, None), (409, "circular_grounds")}, outcomes


def check_correction_during_an_appeal(token):
    case = Case(token, 6)
    ground_id, id = case.record([]), case.record([])
    requests = [case.draft_correction(id, [ground_id]), case.draft_appeal(ground_id, 100)]
    (status, reply), (appeal_status, _) = send_at_once(token, requests)

    assert appeal_status == 201 and (status == 201 or reply.get("code") == "stale"), reply
    reopened = [entry["reopened"] for entry in case.queue()]
    assert reopened == ([[period(0, 5)]] if status == 201 else []), (reply, reopened)
    assert status != 201 or call(token, f"/rulings/{reply['id']}") == reply


def main():
    with two_servers() as token:
        for _ in range(40):
            check_corrections_that_would_form_a_circle(token)
            check_correction_during_an_appeal(token)
        check_largest_correction(token)
        check_longest_circle(token, months=25, length=999)


if __name__ == "__main__":
    main()
