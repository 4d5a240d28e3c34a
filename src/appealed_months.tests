import json
import keys
import tasks
import server/scenarios
import ./history { Reopened }
import ./office { Appeal, Desk, test_keys, with_server }
import ./samples { ground, period, rate }

with scenarios
with Keys, keys.KeyChecks = test_keys()

test "a month is set by the last appeal that named it, and the oldest appeal is shown first" {
  with_server(() => {
    desk = Desk()
    pension = desk.record([rate(1, 12, 20_000)])
    first = desk.appeal(pension, [rate(4, 8, 22_000)]).int_at("id")
    _ = desk.appeal(pension, [rate(6, 6, 23_000)])
    expect desk.reviewer.get("/decisions/{pension}").json_at("set_by_appeal.1")
      == `{"ruling_id":2,"months":[{"from":"2026-06","through":"2026-06"}]}`

    // This repeats April's amount, and takes the second appeal's only month.
    third =
      desk.appeal(pension, [rate(1, 1, 0), rate(4, 4, 22_000), rate(6, 6, 20_000)]).int_at("id")
    expect desk.set_by_appeal(pension) == [
      (first, [period(5, 5), period(7, 8)]),
      (third, [period(1, 1), period(4, 4), period(6, 6)]),
    ]
  })
}

// Ruling 1 reopens the supplement's March to May, and ruling 2 is its own appeal, which sets April.
fn after_both_appeals(desk: Desk) -> (Int, Int) {
  pension = desk.record([rate(1, 12, 20_000)])
  supplement = desk.record([rate(1, 12, 900)], [ground(pension, 1, 12)])
  expect desk.appeal(pension, [rate(3, 5, 22_000)]).int_at("id") == 1
  expect desk.appeal(supplement, [rate(4, 4, 1500)]).int_at("id") == 2
  (pension, supplement)
}

test "a review doesn't undo an appeal that it doesn't name" {
  with_server(() => {
    desk = Desk()
    (_, supplement) = after_both_appeals(desk)

    refused = desk.amend(supplement, [rate(3, 5, 700)])
    expect refused.status() == 409 and refused.text_at("code") == "wrong_overrides"
    expect desk.award(supplement) == [rate(1, 3, 900), rate(4, 4, 1500), rate(5, 12, 900)]
    expect desk.queue() is [only] and only.version == 3
  })
}

test "a review may override an appeal, if it names that one and no other" {
  with_server(() => {
    desk = Desk()
    (pension, supplement) = after_both_appeals(desk)
    expect desk.set_by_appeal(supplement) == [(2, [period(4, 4)])]
    wrong: List<List<Int>> = [[1], [1, 2], [2, 3]]
    for named in wrong {
      expect desk.amend(supplement, [rate(3, 5, 700)], named).text_at("code") == "wrong_overrides"
    }

    expect desk.queue() is [only] and only.version == 3
    review = desk.amend(supplement, [rate(3, 5, 700)], overrides: [2, 2])
    expect review.status() == 201 and review.json_at("overrides") == "[2]"
    expect desk.set_by_appeal(supplement).is_empty()
    expect desk.set_by_appeal(pension) == [(1, [period(3, 5)])]
  })
}

test "a review that keeps an appeal's amount doesn't override it" {
  with_server(() => {
    desk = Desk()
    (_, supplement) = after_both_appeals(desk)
    award = [rate(3, 3, 700), rate(4, 4, 1500), rate(5, 5, 700)]
    expect desk.amend(supplement, award, overrides: [2]).text_at("code") == "wrong_overrides"
    expect desk.review(supplement, 3, "confirmed", overrides: [2]).text_at("code")
      == "wrong_overrides"

    expect desk.amend(supplement, award).json_at("overrides") == "[]"
    expect desk.set_by_appeal(supplement) == [(2, [period(4, 4)])]
  })
}

test "appeals still set their months after those are reopened and confirmed" {
  with_server(() => {
    desk = Desk()
    pension = desk.record([rate(1, 12, 20_000)])
    supplement = desk.record([rate(1, 12, 900)], [ground(pension, 1, 12)])
    expect desk.appeal(supplement, [rate(4, 5, 1500)]).int_at("id") == 1
    expect desk.appeal(supplement, [rate(5, 5, 1600)]).json_at("overrides") == "[]"
    _ = desk.appeal(pension, [rate(3, 5, 22_000)])
    expect desk.review(supplement, 4, "confirmed").status() == 201
    _ = desk.appeal(pension, [rate(4, 5, 23_000)])
    expect desk.set_by_appeal(supplement) == [(1, [period(4, 4)]), (2, [period(5, 5)])]

    award = [rate(4, 5, 700)]
    expect desk.review(supplement, 6, "amended", award, [2]).text_at("code") == "wrong_overrides"
    review = desk.review(supplement, 6, "amended", award, [2, 1])
    expect review.status() == 201 and review.json_at("overrides") == "[1,2]"
  })
}

// Returns a pension and its supplement, which is 900 kroner through June and 1,500 from July.
fn record_rising_supplement(desk: Desk) -> (Int, Int) {
  pension = desk.record([rate(1, 12, 20_000)])
  (pension, desk.record([rate(1, 6, 900), rate(7, 12, 1500)], [ground(pension, 1, 12)]))
}

test "a review doesn't take away an amount that an appeal granted without having to change it" {
  with_server(() => {
    desk = Desk()
    (pension, supplement) = record_rising_supplement(desk)
    _ = desk.appeal(supplement, [rate(1, 12, 1500)])
    _ = desk.appeal(pension, [rate(1, 12, 22_000)])

    refused = desk.amend(supplement, [rate(7, 12, 900)])
    expect refused.status() == 409 and refused.text_at("code") == "wrong_overrides"
    expect desk.award(supplement) == [rate(1, 12, 1500)]
  })
}

test "an appeal's unchanged months reopen nothing, and a review that names it may change them" {
  with_server(() => {
    desk = Desk()
    (pension, supplement) = record_rising_supplement(desk)
    below = desk.record([rate(1, 12, 100)], [ground(supplement, 1, 12)])
    appeal = desk.appeal(supplement, [rate(1, 12, 1500)])
    expect appeal.json_at("after") == json.encode([rate(1, 6, 1500)])
    expect appeal.json_at("unchanged") == json.encode([rate(7, 12, 1500)])
    expect appeal.json_at("reopened")
      == json.encode([Reopened { decision_id: below, months: [period(1, 6)] }])
    expect desk.set_by_appeal(supplement) == [(1, [period(1, 12)])]

    _ = desk.appeal(pension, [rate(1, 12, 22_000)])
    review = desk.amend(supplement, [rate(7, 12, 900)], overrides: [1])
    expect review.status() == 201 and review.json_at("overrides") == "[1]"
    expect review.json_at("reopened")
      == json.encode([Reopened { decision_id: below, months: [period(7, 12)] }])
    expect desk.set_by_appeal(supplement) == [(1, [period(1, 6)])]
    expect desk.caseworker.get("/rulings/1").body == appeal.body
  })
}

test "a later appeal takes over a month whose amount it repeats" {
  with_server(() => {
    desk = Desk()
    (pension, supplement) = record_rising_supplement(desk)
    _ = desk.appeal(supplement, [rate(1, 12, 1500)])
    later = desk.appeal(supplement, [rate(11, 11, 1500), rate(12, 12, 1600)])
    expect later.json_at("unchanged") == json.encode([rate(11, 11, 1500)])
    expect desk.set_by_appeal(supplement) == [(1, [period(1, 10)]), (2, [period(11, 12)])]

    _ = desk.appeal(pension, [rate(1, 12, 22_000)])
    november = [rate(11, 11, 900)]
    expect desk.amend(supplement, november, overrides: [1]).text_at("code") == "wrong_overrides"
    expect desk.amend(supplement, november, overrides: [1, 2]).text_at("code") == "wrong_overrides"
    review = desk.amend(supplement, november, overrides: [2])
    expect review.status() == 201 and review.json_at("overrides") == "[2]"
  })
}

test "an unchanged month stays set through a refused appeal and a review, and is no change to link to" {
  with_server(() => {
    desk = Desk()
    (pension, supplement) = record_rising_supplement(desk)
    _ = desk.appeal(supplement, [rate(1, 12, 1500)])
    refused = desk.appeal(supplement, [rate(7, 7, 1500)])
    expect refused.status() == 409 and refused.text_at("code") == "nothing_changed"
    expect desk.set_by_appeal(supplement) == [(1, [period(1, 12)])]

    _ = desk.appeal(pension, [rate(1, 12, 22_000)])
    review = desk.amend(supplement, [rate(1, 1, 900), rate(2, 12, 1500)], overrides: [1])
    expect review.status() == 201 and review.json_at("unchanged") == "[]"
    expect desk.set_by_appeal(supplement) == [(1, [period(2, 12)])]

    correction = desk.correct(desk.record([rate(1, 12, 50)]), [ground(supplement, 7, 12)])
    expect ["reopened", "follows", "unchanged"].all(field => correction.json_at(field) == "[]")
  })
}

test "a review's other refusals come ahead of wrong_overrides" {
  with_server(() => {
    desk = Desk()
    (pension, supplement, deduction) = desk.record_chain()
    _ = desk.appeal(pension, [rate(3, 5, 22_000)])
    for (id, version, award, code) in [
      (supplement, 1, rate(4, 4, 0), "stale"),
      (supplement, 2, rate(20, 20, 0), "unknown_month"),
      (supplement, 2, rate(4, 4, 900), "nothing_changed"),
      (supplement, 2, rate(9, 9, 0), "month_not_reopened"),
      (deduction, 1, rate(6, 6, 0), "grounds_unsettled"),
      (pension, 2, rate(3, 3, 0), "not_reopened"),
    ] {
      expect desk.review(id, version, "amended", [award], overrides: [99]).text_at("code") == code
    }
  })
}

test "when a review races with an appeal of the same month, the appeal isn't overwritten" {
  with_server(() => {
    desk = Desk()
    (pension, supplement, _) = desk.record_chain()
    _ = desk.appeal(pension, [rate(3, 3, 22_000)])

    appeals_turn = each(0, 1)
    statuses = tasks.map_index(2, turn => {
      if turn == appeals_turn {
        return desk.send_appeal(Appeal(supplement, 2, [rate(4, 4, 1500)])).status()
      }

      desk.review(supplement, 2, "amended", [rate(4, 4, 700)]).status()
    })

    expect statuses.sorted() == [201, 409]
    expect desk.award(supplement)[1]
      == rate(4, 4, if statuses[appeals_turn] == 201 { 1500 } else { 700 })
  })
}
