import keys
import tasks
import server/scenarios { move_clock }
import ./office { Desk, decision_body, test_keys, with_server }
import ./samples { ground, period, quoting, rate }

with scenarios
with Keys, keys.KeyChecks = test_keys()

test "a decision is shown as it was recorded" {
  with_server(() => {
    desk = Desk()
    pension = desk.record([rate(1, 12, 20_000)])
    created = desk.caseworker.post(
      "/cases/1/decisions",
      """
        \{"title":"Bostøtte",
         "award":[\{"from":"2026-07","through":"2027-01","kroner":900},
                  \{"from":"2026-02","through":"2026-06","kroner":800}],
         "grounds":[\{"decision_id":{pension},"version":1,"from":"2026-01","through":"2026-12","lag":1}]}
        """,
    )
    expect created.status() == 201

    shown = desk.reviewer.get("/decisions/{created.int_at("id")}")
    expect shown.body == created.body
    expect shown.text_at("title") == "Bostøtte" and shown.int_at("recorded_by") == 2
    expect shown.json_at("award") == json.encode([rate(2, 6, 800), rate(7, 13, 900)])
    expect shown.json_at("set_by_appeal") == "[]"
    expect shown.json_at("grounds") == json.encode([ground(pension, 1, 12, lag: 1)])
    expect desk.reviewer.get("/cases/1/decisions").int_at("items.size") == 2
    expect desk.reviewer.get("/cases/2/decisions").status() == 404
    expect desk.reviewer.get("/decisions/3").status() == 404
    expect Desk { ..desk, case_id: 2 }.try_record([rate(1, 1, 5)]).status() == 404
  })
}

test "a ground links months that exist, within one case" {
  with_server(() => {
    desk = Desk()
    with_gap = desk.record([rate(1, 3, 100), rate(5, 6, 100)])
    elsewhere = desk.with_new_case().record([rate(1, 6, 100)])
    for (bad, code) in [
      (ground(elsewhere + 1, 1, 3), "unknown_ground"),  // This is the new decision's own id.
      (ground(elsewhere, 1, 3), "unknown_ground"),
      (ground(with_gap, 3, 5), "unknown_ground"),
      (ground(with_gap, 3, 2), "bad_period"),
      (ground(with_gap, 5, 6, lag: 1), "outside_award"),
      (ground(with_gap, 5, 6, lag: Int.max_value()), "outside_award"),
    ] {
      // These come ahead of `stale`, even if that's for an earlier ground.
      for version in [1, 2] {
        relied_on = [quoting(version, ground(with_gap, 1, 1)), quoting(version, bad)]
        refused = desk.send_decision(decision_body([rate(1, 6, 50)], relied_on))
        expect refused.status() == 400 and refused.text_at("code") == code
      }
    }

    expect desk.caseworker.get("/cases/1/decisions").int_at("items.size") == 1
  })
}

test "a decision that was worked out before an appeal isn't recorded after it" {
  with_server(() => {
    desk = Desk()
    pension = desk.record([rate(1, 12, 20_000)])
    supplement = desk.draft_decision([rate(1, 12, 900)], [ground(pension, 1, 12)])
    _ = desk.appeal(pension, [rate(3, 5, 22_000)])

    late = desk.send_decision(supplement)
    expect late.status() == 409 and late.text_at("code") == "stale"
    expect desk.caseworker.get("/cases/1/decisions").int_at("items.size") == 1
  })
}

test "each ground has to quote the current version, whichever months have changed" {
  with_server(() => {
    desk = Desk()
    pension = desk.record([rate(1, 12, 20_000)])
    _ = desk.appeal(pension, [rate(3, 5, 22_000)])
    (award, year, june) = ([rate(1, 12, 900)], ground(pension, 1, 12), ground(pension, 6, 6))

    no_version = json.object().put("title", "Vedtak").put("award", award).put("grounds", [year])
    expect desk.send_decision(no_version.finish()).status() == 400
    for wrong in [quoting(1, june), quoting(3, year)] {
      expect desk.send_decision(decision_body(award, [quoting(2, year), wrong])).text_at("code")
        == "stale"
      expect desk.send_decision(decision_body(award, [wrong, quoting(2, year)])).text_at("code")
        == "stale"
    }

    expect desk.caseworker.get("/cases/1/decisions").int_at("items.size") == 1
    expect desk.send_decision(decision_body(award, [quoting(2, year)])).status() == 201
    expect desk.queue().is_empty()
  })
}

test "a reopened ground has a new version, and a decision that quotes it waits for its review" {
  with_server(() => {
    desk = Desk()
    pension = desk.record([rate(1, 12, 20_000)])
    supplement = desk.record([rate(1, 12, 900)], [ground(pension, 1, 12)])
    _ = desk.appeal(pension, [rate(3, 5, 22_000)])
    (award, year) = ([rate(1, 12, 100)], ground(supplement, 1, 12))

    expect desk.send_decision(decision_body(award, [quoting(1, year)])).text_at("code") == "stale"
    id = desk.send_decision(decision_body(award, [quoting(2, year)])).int_at("id")
    expect desk.queue() is [_, last]
      and last.decision_id == id
      and last.status == :waiting
      and last.waiting_for == [supplement]
      and last.at_risk == [period(3, 5)]
  })
}

test "a decision that races with an appeal is either refused or reopened" {
  with_server(() => {
    desk = Desk()
    pension = desk.record([rate(1, 12, 20_000)])
    supplement = desk.draft_decision([rate(1, 12, 900)], [ground(pension, 1, 12)])
    appeal = desk.draft_appeal(pension, [rate(3, 5, 22_000)])

    appeals_turn = each(0, 1)
    replies = tasks.map_index(2, turn => {
      if turn == appeals_turn { desk.send_appeal(appeal) } else { desk.send_decision(supplement) }
    })

    expect replies[appeals_turn].status() == 201
    recorded = replies[1 - appeals_turn]
    if recorded.status() == 201 {
      expect desk.queue() is [only] and only.reopened == [period(3, 5)]
    } else {
      expect recorded.status() == 409 and recorded.text_at("code") == "stale"
      expect desk.caseworker.get("/cases/1/decisions").int_at("items.size") == 1
    }
  })
}

test "a full case refuses another decision" {
  with_server(() => {
    desk = Desk()
    base = desk.record([rate(1, 250, 100)])
    _ = desk.record([rate(1, 250, 50)], List.filled(198, ground(base, 1, 250)))
    expect desk.try_record([rate(1, 1, 50)]).text_at("code") == "case_full"
  })
}

test "a decision has up to 200 grounds, and none has a negative lag" {
  with_server(() => {
    desk = Desk()
    relied_on = ground(desk.record([rate(2, 2, 100)]), 2, 2)
    expect desk.try_record([rate(2, 2, 50)], List.filled(200, relied_on)).status() == 201
    expect desk.try_record([rate(2, 2, 50)], List.filled(201, relied_on)).status() == 400

    for (lag, status) in [(-1, 400), (0, 201)] {
      body = """
        \{"title":"Bostøtte","award":{json.encode([rate(1, 2, 50)])},
         "grounds":[\{"decision_id":1,"version":1,"from":"2026-02","through":"2026-02","lag":{lag}}]}
        """
      expect desk.caseworker.post("/cases/1/decisions", body).status() == status
    }
  })
}

test "a decision that's sent again under its key is recorded once, until the key is 24 hours old" {
  with_server(() => {
    desk = Desk()
    retrying = desk.with_key("k")
    first = retrying.try_record([rate(1, 12, 20_000)])

    move_clock(23h)
    again = retrying.try_record([rate(1, 12, 20_000)])
    expect again.status() == 201 and again.body == first.body
    expect desk.caseworker.get("/cases/1/decisions").int_at("items.size") == 1

    move_clock(59m)
    expect retrying.record([rate(1, 12, 20_000)]) == 1
    move_clock(2m)
    expect retrying.record([rate(1, 12, 20_000)]) == 2
  })
}
