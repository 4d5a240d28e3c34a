import keys
import tasks
import server/scenarios
import ./history { Reopened }
import ./office { Appeal, Desk, admin, test_keys, with_server }
import ./samples { ground, period, rate }

with scenarios
with Keys, keys.KeyChecks = test_keys()

test "an appeal changes its own decision, and only reopens the one that relied on it" {
  with_server(() => {
    desk = Desk()
    pension = desk.record([rate(1, 12, 20_000)])
    supplement = desk.record([rate(1, 14, 900)], [ground(pension, 6, 12, lag: 2)])

    ruling = desk.appeal(pension, [rate(4, 7, 22_000), rate(8, 11, 20_000), rate(12, 12, 0)])
    expect ruling.status() == 201
    expect ruling.text_at("kind") == "overturned" and ruling.int_at("reviewer_id") == 3
    expect ruling.json_at("before") == json.encode([rate(4, 7, 20_000), rate(12, 12, 20_000)])
    expect ruling.json_at("after") == json.encode([rate(4, 7, 22_000), rate(12, 12, 0)])
    expect ruling.json_at("reopened")
      == json.encode([Reopened { decision_id: supplement, months: [period(8, 9), period(14, 14)] }])

    expect desk.award(pension)
      == [rate(1, 3, 20_000), rate(4, 7, 22_000), rate(8, 11, 20_000), rate(12, 12, 0)]
    expect desk.award(supplement) == [rate(1, 14, 900)]
  })
}

test "an appeal needs a reviewer, and a new amount for one of the decision's months" {
  with_server(() => {
    desk = Desk()
    pension = desk.record([rate(1, 3, 100)])
    for other in [desk.caseworker, admin()] {
      expect Desk { ..desk, reviewer: other }.appeal(pension, [rate(1, 1, 5)]).status() == 403
    }

    expect desk.send_appeal(Appeal(pension + 1, 1, [rate(1, 1, 5)])).status() == 404
    expect desk.appeal(pension, []).text_at("code") == "empty_award"
    expect desk.appeal(pension, [rate(3, 4, 5)]).text_at("code") == "unknown_month"
    expect desk.appeal(pension, [rate(1, 3, 100)]).text_at("code") == "nothing_changed"
    expect desk.award(pension) == [rate(1, 3, 100)]
  })
}

test "an old appeal that's sent again doesn't undo a newer one" {
  with_server(() => {
    desk = Desk()
    pension = desk.record([rate(1, 12, 20_000)])
    first = desk.draft_appeal(pension, [rate(3, 5, 22_000)])
    expect desk.send_appeal(first).status() == 201
    expect desk.appeal(pension, [rate(3, 5, 23_000)]).status() == 201

    again = desk.send_appeal(first)
    expect desk.award(pension) == [rate(1, 2, 20_000), rate(3, 5, 23_000), rate(6, 12, 20_000)]
    expect again.status() == 409 and again.text_at("code") == "stale"
  })
}

test "an old appeal gets its first answer under its key, and 400 with no version" {
  with_server(() => {
    desk = Desk()
    pension = desk.record([rate(1, 12, 20_000)])
    retrying = desk.with_key("k")
    first = Appeal(pension, 1, [rate(3, 5, 22_000)])
    answer = retrying.send_appeal(first)
    expect desk.send_appeal(Appeal(pension, 2, [rate(3, 5, 23_000)])).status() == 201

    again = retrying.send_appeal(first)
    expect again.status() == 201 and again.body == answer.body
    no_version = json.object().put("reason", "Medhold").put("award", [rate(3, 5, 22_000)])
    expect desk.send_appeal(Appeal { id: pension, body: no_version.finish() }).status() == 400
    expect desk.award(pension) == [rate(1, 2, 20_000), rate(3, 5, 23_000), rate(6, 12, 20_000)]
  })
}

test "a stale appeal doesn't use up its key" {
  with_server(() => {
    desk = Desk()
    pension = desk.record_year(20_000)
    _ = desk.appeal(pension, [rate(3, 5, 22_000)])

    (retrying, award) = (desk.with_key("r"), [rate(3, 5, 23_000)])
    refused = retrying.send_appeal(Appeal(pension, 1, award))
    expect refused.status() == 409 and refused.text_at("code") == "stale"
    expect retrying.send_appeal(Appeal(pension, 2, award)).status() == 201
  })
}

test "an appeal on any other version is stale, before its amounts are compared with the award" {
  with_server(() => {
    desk = Desk()
    (pension, supplement, _) = desk.record_chain()
    _ = desk.appeal(pension, [rate(3, 3, 22_000)])  // This raises the supplement's version to 2.

    for version in [-1, 0, 1, 3] {
      for award in [rate(9, 9, 0), rate(20, 20, 0), rate(9, 9, 900)] {
        expect desk.send_appeal(Appeal(supplement, version, [award])).text_at("code") == "stale"
      }
    }

    expect desk.send_appeal(Appeal(supplement, 1, [])).text_at("code") == "empty_award"
    expect desk.version(supplement) == 2
  })
}

test "of several appeals that quote one version at once, only one is saved" {
  with_server(() => {
    desk = Desk()
    pension = desk.record([rate(1, 12, 20_000)])

    // Each is for another month, so only the version sets them against each other.
    replies = tasks.map_index(3, i => desk.send_appeal(Appeal(pension, 1, [rate(i + 1, i + 1, 0)])))
    expect replies.count(reply => reply.status() == 201) == 1
    expect replies.all(reply => reply.status() == 201 or reply.text_at("code") == "stale")
    expect desk.version(pension) == 2
  })
}

test "an appeal doesn't wait for the queue, and settles nothing in it" {
  with_server(() => {
    desk = Desk()
    (pension, supplement, deduction) = desk.record_chain()
    _ = desk.appeal(pension, [rate(3, 3, 22_000)])
    expect desk.appeal(deduction, [rate(6, 6, 0)]).status() == 201
    expect desk.appeal(supplement, [rate(4, 4, 950)]).status() == 201
    expect desk.queue().map(entry => entry.reopened) == [[period(4, 4)], [period(6, 6)]]
  })
}
