import keys
import tasks
import server/scenarios
import ./office { Desk, admin, hire, test_keys, with_server }
import ./samples { ground, period, rate }

with scenarios
with Keys, keys.KeyChecks = test_keys()

test "confirming a decision clears the branch below it" {
  with_server(() => {
    desk = Desk()
    (pension, supplement, deduction) = desk.record_chain()
    _ = desk.appeal(pension, [rate(3, 5, 22_000)])
    expect desk.confirm(deduction).text_at("code") == "grounds_unsettled"

    ruling = desk.confirm(supplement)
    expect ruling.text_at("kind") == "confirmed"
    expect ruling.json_at("settled") == json.encode([period(4, 6)])
    expect desk.queue().is_empty() and desk.award(supplement) == [rate(2, 13, 900)]
    expect desk.reviewer.get("/cases?under_review=true").int_at("items.size") == 0
    expect desk.confirm(deduction).text_at("code") == "not_reopened"
  })
}

test "amending a decision continues the branch, for the amended months alone" {
  with_server(() => {
    desk = Desk()
    (pension, supplement, deduction) = desk.record_chain()
    _ = desk.appeal(pension, [rate(3, 5, 22_000)])

    ruling = desk.amend(supplement, [rate(5, 5, 700)])
    expect ruling.text_at("kind") == "amended" and ruling.json_at("follows") == "[1]"
    expect desk.award(supplement) == [rate(2, 4, 900), rate(5, 5, 700), rate(6, 13, 900)]
    expect desk.queue() is [next]
      and next.decision_id == deduction
      and next.status == :ready
      and next.reopened == [period(7, 7)]
      and next.reopened_by == [2]
    expect desk.award(deduction) == [rate(4, 15, -200)]

    expect desk.amend(deduction, [rate(7, 7, -100)]).json_at("follows") == "[2]"
    expect desk.queue().is_empty()
  })
}

test "a decision that's recorded during a review is reopened by it too" {
  with_server(() => {
    desk = Desk()
    (pension, supplement, _) = desk.record_chain()
    _ = desk.appeal(pension, [rate(3, 3, 22_000)])
    newest = desk.record([rate(4, 4, 50)], [ground(supplement, 4, 4)])
    expect desk.queue() is [_, _, last] and last.decision_id == newest and last.status == :waiting

    _ = desk.amend(supplement, [rate(4, 4, 700)])
    expect desk.queue() is [_, last] and last.reopened == [period(4, 4)]
  })
}

test "a review that's refused leaves the case as it was" {
  with_server(() => {
    desk = Desk()
    (pension, supplement, _) = desk.record_chain()
    _ = desk.appeal(pension, [rate(3, 5, 22_000)])
    before = desk.queue()

    for other in [desk.caseworker, admin()] {
      expect Desk { ..desk, reviewer: other }.confirm(supplement).status() == 403
    }

    expect desk.amend(supplement, [rate(6, 7, 700)]).text_at("code") == "month_not_reopened"
    expect desk.amend(supplement, [rate(4, 6, 900)]).text_at("code") == "nothing_changed"
    expect desk.amend(supplement, []).text_at("code") == "empty_award"
    expect desk.review(supplement, 2, "confirmed", [rate(4, 4, 1)]).status() == 400
    expect desk.queue() == before and desk.award(supplement) == [rate(2, 13, 900)]
  })
}

test "a review is refused if an appeal has come since the reviewer read the queue" {
  with_server(() => {
    desk = Desk()
    (pension, supplement, _) = desk.record_chain()
    _ = desk.appeal(pension, [rate(3, 3, 22_000)])

    // The same month again, another month, and the decision itself.
    for (id, number) in [(pension, 3), (pension, 4), (supplement, 9)] {
      seen = desk.queue()[0].version
      expect desk.appeal(id, [rate(number, number, 0)]).status() == 201
      expect desk.review(supplement, seen, "confirmed").text_at("code") == "stale"
    }

    ruling = desk.review(supplement, desk.queue()[0].version, "confirmed")
    expect ruling.json_at("follows") == "[1,2,3]"
  })
}

test "when two reviewers rule on a decision at once, only one ruling counts" {
  with_server(() => {
    desk = Desk()
    (pension, supplement, _) = desk.record_chain()
    _ = desk.appeal(pension, [rate(1, 12, 22_000)])
    desks = [desk, Desk { ..desk, reviewer: hire("ingrid", "reviewer") }]
    seen = desk.version(supplement)

    statuses = tasks.map_index(
      2,
      i => desks[i].review(supplement, seen, "amended", [rate(2, 13, i)]).status(),
    )
    expect statuses.has(201) and statuses.has(409)
    expect desk.award(supplement) == [rate(2, 13, if statuses[0] == 201 { 0 } else { 1 })]
  })
}

test "an appeal that races with a review is never lost" {
  with_server(() => {
    desk = Desk()
    (pension, supplement, _) = desk.record_chain()
    _ = desk.appeal(pension, [rate(3, 3, 22_000)])
    seen = desk.version(supplement)
    appeal = desk.draft_appeal(pension, [rate(3, 3, 0)])

    appeals_turn = each(0, 1)
    statuses = tasks.map_index(2, turn => {
      if turn == appeals_turn { return desk.send_appeal(appeal).status() }
      desk.review(supplement, seen, "confirmed").status()
    })

    expect statuses[appeals_turn] == 201 and statuses[1 - appeals_turn] is 201 | 409
    expect desk.queue()[0].reopened_by.size == if statuses.has(409) { 2 } else { 1 }
    expect desk.queue() is [first, _] and first.reopened == [period(4, 4)]
  })
}

test "a retried review is saved once and whole, whatever fails" {
  set_time_limit(5m)
  with_server(() => {
    desk = Desk()
    (pension, supplement, deduction) = desk.record_chain()
    _ = desk.appeal(pension, [rate(1, 12, 22_000)])
    retrying = desk.with_key("k")
    seen = desk.version(supplement)

    _ = simulate(() => retrying.review(supplement, seen, "amended", [rate(2, 13, 700)]))
    expect retrying.review(supplement, seen, "amended", [rate(2, 13, 700)]).status() == 201
    expect desk.version(supplement) == seen + 1 and desk.award(supplement) == [rate(2, 13, 700)]
    expect desk.queue() is [only]
      and only.decision_id == deduction
      and only.reopened == [period(4, 15)]
  })
}
