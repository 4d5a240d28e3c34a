import keys
import server/scenarios
import ./office { Desk, test_keys, with_server }
import ./samples { ground, rate }

with scenarios
with Keys, keys.KeyChecks = test_keys()

test "a decision is shown as it was recorded" {
  with_server(() => {
    desk = Desk()
    pension = desk.record([rate(1, 12, 20_000)])
    created = desk.caseworker.post(
      "/cases/1/decisions",
      """
        \{"title":"Bostøtte",
         "award":[\{"from":"2026-07","through":"2027-01","kroner":900},
                  \{"from":"2026-02","through":"2026-06","kroner":800}],
         "grounds":[\{"decision_id":{pension},"from":"2026-01","through":"2026-12","lag":1}]}
        """,
    )
    expect created.status() == 201

    shown = desk.reviewer.get("/decisions/{created.int_at("id")}")
    expect shown.body == created.body
    expect shown.text_at("title") == "Bostøtte" and shown.int_at("recorded_by") == 2
    expect shown.json_at("award") == json.encode([rate(2, 6, 800), rate(7, 13, 900)])
    expect shown.json_at("grounds") == json.encode([ground(pension, 1, 12, lag: 1)])
    expect desk.reviewer.get("/cases/1/decisions").int_at("items.size") == 2
    expect desk.reviewer.get("/cases/2/decisions").status() == 404
    expect desk.reviewer.get("/decisions/3").status() == 404
    expect Desk { ..desk, case_id: 2 }.try_record([rate(1, 1, 5)]).status() == 404
  })
}

test "a ground links months that exist, within one case" {
  with_server(() => {
    desk = Desk()
    with_gap = desk.record([rate(1, 3, 100), rate(5, 6, 100)])
    elsewhere = desk.with_new_case().record([rate(1, 6, 100)])
    for (bad, code) in [
      (ground(elsewhere + 1, 1, 3), "unknown_ground"),  // This is the new decision's own id.
      (ground(elsewhere, 1, 3), "unknown_ground"),
      (ground(with_gap, 3, 5), "unknown_ground"),
      (ground(with_gap, 3, 2), "bad_period"),
      (ground(with_gap, 5, 6, lag: 1), "outside_award"),
      (ground(with_gap, 5, 6, lag: Int.max_value()), "outside_award"),
    ] {
      refused = desk.try_record([rate(1, 6, 50)], [ground(with_gap, 1, 1), bad])
      expect refused.status() == 400 and refused.text_at("code") == code
    }

    expect desk.caseworker.get("/cases/1/decisions").int_at("items.size") == 1
  })
}

test "a decision that was worked out before an appeal isn't recorded after it" {
  with_server(() => {
    desk = Desk()
    pension = desk.record([rate(1, 12, 20_000)])
    supplement = desk.draft_decision([rate(1, 12, 900)], [ground(pension, 1, 12)])
    _ = desk.appeal(pension, [rate(3, 5, 22_000)])

    late = desk.send_decision(supplement)
    expect late.status() == 409 and late.text_at("code") == "stale"
    expect desk.caseworker.get("/cases/1/decisions").int_at("items.size") == 1
  })
}

test "a full case refuses another decision" {
  with_server(() => {
    desk = Desk()
    base = desk.record([rate(1, 250, 100)])
    _ = desk.record([rate(1, 250, 50)], List.filled(198, ground(base, 1, 250)))
    expect desk.try_record([rate(1, 1, 50)]).text_at("code") == "case_full"
  })
}

test "a decision has up to 200 grounds, and none has a negative lag" {
  with_server(() => {
    desk = Desk()
    relied_on = ground(desk.record([rate(2, 2, 100)]), 2, 2)
    expect desk.try_record([rate(2, 2, 50)], List.filled(200, relied_on)).status() == 201
    expect desk.try_record([rate(2, 2, 50)], List.filled(201, relied_on)).status() == 400

    for (lag, status) in [(-1, 400), (0, 201)] {
      body = """
        \{"title":"Bostøtte","award":{json.encode([rate(1, 2, 50)])},
         "grounds":[\{"decision_id":1,"from":"2026-02","through":"2026-02","lag":{lag}}]}
        """
      expect desk.caseworker.post("/cases/1/decisions", body).status() == status
    }
  })
}
