import keys
import server/scenarios
import ./office { Desk, test_keys, with_server }
import ./samples { ground, period, rate }

with scenarios
with Keys, keys.KeyChecks = test_keys()

test "an appeal queues the decisions below it, with each lag added" {
  with_server(() => {
    desk = Desk()
    pension = desk.record([rate(1, 12, 20_000)])
    supplement = desk.record([rate(1, 13, 900)], [ground(pension, 1, 12, lag: 1)])
    _ = desk.record([rate(1, 9, 300)], [ground(pension, 1, 9)])
    deduction = desk.record([rate(1, 15, -200)], [ground(supplement, 1, 13, lag: 2)])
    expect desk.queue().is_empty()

    appeal_id = desk.appeal(pension, [rate(10, 11, 22_000)]).int_at("id")
    expect desk.queue() == [
      Entry {
        decision_id: supplement,
        title: "Vedtak",
        version: 2,
        status: :ready,
        reopened: [period(11, 12)],
        reopened_by: [appeal_id],
        at_risk: [],
        waiting_for: [],
      },
      Entry {
        decision_id: deduction,
        title: "Vedtak",
        version: 1,
        status: :waiting,
        reopened: [],
        reopened_by: [],
        at_risk: [period(13, 14)],
        waiting_for: [supplement],
      },
    ]

    expect desk.with_new_case().queue().is_empty()
    expect desk.reviewer.get("/cases/3/queue").status() == 404
    for (under_review, case_id) in [(true, 1), (false, 2)] {
      listed = desk.reviewer.get("/cases?under_review={under_review}")
      expect listed.int_at("items.size") == 1 and listed.int_at("items.0.id") == case_id
    }
  })
}

test "a decision with two grounds waits for both, and is reopened by each one's amendment" {
  with_server(() => {
    desk = Desk()
    a = desk.record_year(20_000)
    (b, c) = (desk.record_year(900, [a]), desk.record_year(100, [a]))
    d = desk.record_year(50, [b, c])
    _ = desk.appeal(a, [rate(3, 5, 22_000)])

    first = desk.amend(b, [rate(3, 4, 700)]).int_at("id")
    expect desk.queue().last() == Entry {
      decision_id: d,
      title: "Vedtak",
      version: 2,
      status: :waiting,
      reopened: [period(3, 4)],
      reopened_by: [first],
      at_risk: [period(5, 5)],
      waiting_for: [c],
    }

    second = desk.amend(c, [rate(4, 5, 80)]).int_at("id")
    expect desk.queue() == [
      Entry {
        decision_id: d,
        title: "Vedtak",
        version: 3,
        status: :ready,
        reopened: [period(3, 5)],
        reopened_by: [first, second],
        at_risk: [],
        waiting_for: [],
      },
    ]

    review = desk.confirm(d)
    expect review.json_at("settled") == json.encode([period(3, 5)])
    expect review.json_at("follows") == json.encode([first, second])
  })
}

test "the first and the last months of the calendar are linked like any others" {
  with_server(() => {
    desk = Desk()
    (first, last) = (1 - 2026 * 12, (10_000 - 2026) * 12)
    oldest = desk.record([rate(first, first + 1, 100)])
    newest =
      desk.record([rate(last - 1, last, 5)], [ground(oldest, first, first + 1, lag: 119_998)])
    expect desk.appeal(oldest, [rate(first, first + 1, 0)]).text_at("after.0.from") == "0000-01"
    expect desk.queue() is [only] and only.reopened == [period(last - 1, last)]
    expect desk.amend(newest, [rate(last, last, 0)]).text_at("after.0.from") == "9999-12"
  })
}
