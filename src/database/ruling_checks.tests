import keys
import server/db
import server/scenarios
import server/test_db
import ../access
import ../office { test_keys }
import ../samples { ground, period, rate }
import ./by_hand {
  ByHand, after_an_appeal, amendment, confirmation, correction, deduction, expect_statement_blocked,
  pension, second_appeal, supplement,
}

with scenarios
with Keys, keys.KeyChecks = test_keys()
with db.Pool = db.new_pool(), db.Db = test_db.of_scene()

test "the database takes an unchanged month only with a new appeal, at its own amount, and keeps it" {
  after_an_appeal(desk => {
    rule = "unchanged_month_comes_with_its_appeal"
    ByHand { ..amendment(), unchanged: [(5, 900)] }.expect_blocked(rule)
    expect_statement_blocked(rule, """
      insert into {access.unchanged_months()} (ruling_id, decision_id, month, kroner)
      values (1, {pension}, '2026-10', 20000)
      """)

    // Another amount, a month that isn't in the award, and one that the appeal changes.
    for wrong in [(10, 20_001), (13, 20_000), (11, 20_000), (11, 20_001)] {
      ByHand { ..second_appeal(), unchanged: [wrong] }.expect_blocked(
        "unchanged_month_keeps_its_amount"
      )
    }

    id = ByHand { ..second_appeal(), unchanged: [(10, 20_000)] }.save()
    expect_statement_blocked(
      "unchanged_month_is_final",
      "update {access.unchanged_months()} set kroner = 7",
    )
    expect_statement_blocked("unchanged_month_is_kept", "delete from {access.unchanged_months()}")
    expect desk.set_by_appeal(pension) == [(1, [period(3, 4)]), (id, [period(10, 12)])]
  })
}

test "the database takes a review only of reopened months, and of all of them" {
  after_an_appeal(desk => {
    rule = "review_is_of_the_reopened_months"
    ByHand { ..confirmation(), settled: [4] }.expect_blocked(rule)
    ByHand { ..confirmation(), decision_id: pension, new_versions: [pension] }.expect_blocked(rule)
    ByHand { ..amendment(), changed: [6], awarded: [6], reopened: [(deduction, 8)] }.expect_blocked(
      rule
    )

    amendment().save()
    ByHand { ..amendment(), settled: [] }.expect_blocked(rule)  // Its months were settled before.
    expect desk.queue() is [only] and only.reopened == [period(6, 6)]
  })
}

test "the database takes no confirmation that changes an amount, and no other ruling that doesn't" {
  after_an_appeal(_ => {
    rule = "only_a_confirmation_changes_nothing"
    ByHand { ..amendment(), kind: "confirmed" }.expect_blocked(rule)
    ByHand { ..confirmation(), kind: "amended" }.expect_blocked(rule)
    ByHand { ..confirmation(), kind: "overturned", settled: [] }.expect_blocked(rule)
  })
}

test "the database takes a ruling only if it reopens exactly the linked months" {
  after_an_appeal(desk => {
    rule = "ruling_reopens_the_linked_months"
    ByHand { ..second_appeal(), reopened: [], new_versions: [pension] }.expect_blocked(rule)
    wrong: List<List<Int>> = [[12], [11, 12], [11, 12, 13]]
    for months in wrong {
      ByHand {
        ..second_appeal(),
        reopened: months.map(number => (supplement, number)),
      }.expect_blocked(rule)
    }

    ByHand {
      ..second_appeal(),
      reopened: [(deduction, 12), (deduction, 13)],
      new_versions: [pension, deduction],
    }.expect_blocked(rule)

    ByHand { ..amendment(), kind: "confirmed", changed: [], awarded: [] }.expect_blocked(rule)
    second_appeal().save()
    expect desk.queue() is [first, _] and first.reopened == [period(4, 5), period(12, 13)]
  })
}

test "the database has a ruling neither wait for a removed ground nor reopen along it" {
  after_an_appeal(desk => {
    below = desk.record([rate(4, 15, 50)], [ground(deduction, 4, 15)])
    _ = desk.appeal(deduction, [rate(15, 15, 0)])

    // The deduction still relies on the supplement, but not on its reopened months.
    correction(deduction, [ground(supplement, 9, 9)]).save()
    expect desk.confirm(below).status() == 201
    amendment().expect_blocked("ruling_reopens_the_linked_months")
    expect desk.amend(supplement, [rate(4, 4, 0)]).json_at("reopened") == "[]"
  })
}

test "the database takes no correction that alters an amount, settles a month or keeps a version" {
  after_an_appeal(_ => {
    whole = correction(supplement, [])
    ByHand { ..whole, changed: [4], awarded: [4] }.expect_blocked("correction_changes_no_amount")
    ByHand { ..whole, settled: [4, 5] }.expect_blocked("only_a_new_review_settles")
    ByHand { ..whole, new_versions: [] }.expect_blocked("version_counts_the_rulings")
    whole.save()
  })
}

test "the database has a version rise with each ruling on its decision, and each that reopens it" {
  after_an_appeal(desk => {
    rule = "version_counts_the_rulings"
    ByHand { ..second_appeal(), new_versions: [pension] }.expect_blocked(rule)
    ByHand { ..second_appeal(), new_versions: [supplement] }.expect_blocked(rule)
    ByHand { ..confirmation(), new_versions: [] }.expect_blocked(rule)
    second_appeal().save()
    expect [pension, supplement, deduction].map(id => desk.version(id)) == [3, 3, 1]
  })
}

test "a stale review isn't saved even if its decision's version has been put back" {
  after_an_appeal(desk => {
    seen = desk.version(supplement)
    _ = desk.appeal(pension, [rate(3, 3, 0)])
    db.transaction(tx => {
      tx.execute("update {access.decisions()} set version = {seen} where id = {supplement}")
    })

    expect desk.review(supplement, seen, "confirmed").status() == 500
    expect desk.queue() is [first, _] and first.reopened == [period(4, 5)]
  })
}
