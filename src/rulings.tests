import keys
import server/scenarios
import ./history { Reopened }
import ./office { Desk, admin, test_keys, with_server }
import ./samples { ground, period, rate }

with scenarios
with Keys, keys.KeyChecks = test_keys()

test "an appeal changes its own decision, and only reopens the one that relied on it" {
  with_server(() => {
    desk = Desk()
    pension = desk.record([rate(1, 12, 20_000)])
    supplement = desk.record([rate(1, 14, 900)], [ground(pension, 6, 12, lag: 2)])

    ruling = desk.appeal(pension, [rate(4, 7, 22_000), rate(8, 11, 20_000), rate(12, 12, 0)])
    expect ruling.status() == 201
    expect ruling.text_at("kind") == "overturned" and ruling.int_at("reviewer_id") == 3
    expect ruling.json_at("before") == json.encode([rate(4, 7, 20_000), rate(12, 12, 20_000)])
    expect ruling.json_at("after") == json.encode([rate(4, 7, 22_000), rate(12, 12, 0)])
    expect ruling.json_at("reopened")
      == json.encode([Reopened { decision_id: supplement, months: [period(8, 9), period(14, 14)] }])

    expect desk.award(pension)
      == [rate(1, 3, 20_000), rate(4, 7, 22_000), rate(8, 11, 20_000), rate(12, 12, 0)]
    expect desk.award(supplement) == [rate(1, 14, 900)]
  })
}

test "an appeal needs a reviewer, and a new amount for one of the decision's months" {
  with_server(() => {
    desk = Desk()
    pension = desk.record([rate(1, 3, 100)])
    for other in [desk.caseworker, admin()] {
      expect Desk { ..desk, reviewer: other }.appeal(pension, [rate(1, 1, 5)]).status() == 403
    }

    expect desk.appeal(pension + 1, [rate(1, 1, 5)]).status() == 404
    expect desk.appeal(pension, []).text_at("code") == "empty_award"
    expect desk.appeal(pension, [rate(3, 4, 5)]).text_at("code") == "unknown_month"
    expect desk.appeal(pension, [rate(1, 3, 100)]).text_at("code") == "nothing_changed"
    expect desk.award(pension) == [rate(1, 3, 100)]
  })
}
