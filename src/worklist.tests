import keys
import server/scenarios
import ./office { Desk, test_keys, with_server }
import ./samples { ground, period, rate }

with scenarios
with Keys, keys.KeyChecks = test_keys()

test "an appeal queues the decisions below it, with each lag added" {
  with_server(() => {
    desk = Desk()
    pension = desk.record([rate(1, 12, 20_000)])
    supplement = desk.record([rate(1, 13, 900)], [ground(pension, 1, 12, lag: 1)])
    _ = desk.record([rate(1, 9, 300)], [ground(pension, 1, 9)])
    deduction = desk.record([rate(1, 15, -200)], [ground(supplement, 1, 13, lag: 2)])
    expect desk.queue().is_empty()

    appeal_id = desk.appeal(pension, [rate(10, 11, 22_000)]).int_at("id")
    expect desk.queue() == [
      Entry {
        decision_id: supplement,
        title: "Vedtak",
        version: 2,
        status: :ready,
        reopened: [period(11, 12)],
        reopened_by: [appeal_id],
        at_risk: [],
        waiting_for: [],
      },
      Entry {
        decision_id: deduction,
        title: "Vedtak",
        version: 1,
        status: :waiting,
        reopened: [],
        reopened_by: [],
        at_risk: [period(13, 14)],
        waiting_for: [supplement],
      },
    ]

    expect desk.with_new_case().queue().is_empty()
    expect desk.reviewer.get("/cases/3/queue").status() == 404
    for (under_review, case_id) in [(true, 1), (false, 2)] {
      listed = desk.reviewer.get("/cases?under_review={under_review}")
      expect listed.int_at("items.size") == 1 and listed.int_at("items.0.id") == case_id
    }
  })
}
