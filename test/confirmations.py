#!/usr/bin/env python3
"""Confirms lists of decisions on two copies of the built server: in full cases, and in races."""
from support.casework import Case, award, draft_appeal, draft_confirmations, period
from support.casework import record_below_a_reopened_decision
from support.client import call, send, send_at_once
from support.servers import two_servers

LONGEST_REASON = "📝" * 4000


def draft(case, entries):
    return draft_confirmations(case.path, entries, LONGEST_REASON)


def confirmed_by(reply):
    return [ruling["decision_id"] for ruling in reply["items"]]


def check_longest_reply(token):
    """Each decision waits for the one before it. The reply is too long to be kept for a repeat."""
    case = Case(token, 83)
    root = case.record([])
    ids = [case.record([root])]
    while len(ids) < 200:
        ids.append(case.record([root, ids[-1]]))
    case.appeal(root, 100)
    queue = case.queue()
    assert send(token, *draft(case, queue[1:]))[1]["code"] == "grounds_unsettled"

    request = draft(case, reversed(queue))
    status, reply = send(token, *request, key="k")
    assert status == 201 and confirmed_by(reply) == ids and case.queue() == [], reply
    assert all(ruling == call(token, f"/rulings/{ruling['id']}") for ruling in reply["items"])
    assert send(token, *request, copy=1, key="k") == (201, reply)


def check_deepest_list(token, months, length):
    """The database has to follow each listed decision's grounds back through a full chain."""
    case = Case(token, months)
    chain = [record_below_a_reopened_decision(case)]
    while len(chain) < length:
        chain.append(case.record([chain[-1]]))
    ends = [case.record([chain[-1]]) for _ in range(200)]
    case.appeal(chain[-1], 100)
    above, *queue = case.queue()
    assert confirmed_by(call(token, *draft(case, queue))) == ends
    assert case.queue() == [above]


def after_an_appeal(token):
    """The first dependent is ready, and the other two wait for it."""
    case = Case(token, 6)
    root = case.record([])
    ids = [case.record([root])]
    ids += [case.record([root, ids[0]]) for _ in range(2)]
    call(token, *draft_appeal(root, 1, award(3, 50)))
    return case, root, ids


def check_list_during_an_appeal(token):
    case, root, ids = after_an_appeal(token)
    requests = [draft(case, case.queue()), draft_appeal(root, 2, [{**period(3, 3), "kroner": 50}])]
    (status, reply), (appeal_status, _) = send_at_once(token, requests)

    assert appeal_status == 201 and (status == 201 or reply.get("code") == "stale"), reply
    left = period(3 if status == 201 else 0, 3)
    assert [entry["reopened"] for entry in case.queue()] == [[left]] * len(ids), reply


def check_lists_that_overlap(token):
    case, _, _ = after_an_appeal(token)
    first, *others = case.queue()
    replies = send_at_once(token, [draft(case, [first, other]) for other in others])

    outcomes = [(status, reply.get("code")) for status, reply in replies]
    assert set(outcomes) == {(201, None), (409, "stale")}, outcomes
    refused = others[outcomes.index((409, "stale"))]
    assert [entry["decision_id"] for entry in case.queue()] == [refused["decision_id"]]


def main():
    with two_servers() as token:
        for _ in range(40):
            check_list_during_an_appeal(token)
            check_lists_that_overlap(token)
        check_longest_reply(token)
        check_deepest_list(token, months=25, length=799)


if __name__ == "__main__":
    main()
