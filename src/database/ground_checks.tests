import keys
import server/db
import server/scenarios
import server/test_db
import ../access
import ../office { Desk, test_keys, with_server }
import ../samples { ground, rate }
import ./by_hand {
  ByHand, after_an_appeal, confirmation, correction, deduction, expect_blocked,
  expect_statement_blocked, pension, record_by_hand, supplement,
}

with scenarios
with Keys, keys.KeyChecks = test_keys()
with db.Pool = db.new_pool(), db.Db = test_db.of_scene()

test "the database keeps a decision's grounds, and its case, as they were recorded" {
  after_an_appeal(desk => {
    other_case = desk.with_new_case().case_id
    expect_statement_blocked("case_is_kept", "delete from {access.cases()} where id = {other_case}")
    expect_statement_blocked("ground_is_kept", "delete from {access.grounds()}")
    expect_statement_blocked(
      "only_a_new_correction_removes",
      "update {access.grounds()} set lag = 0",
    )
    expect_statement_blocked(
      "decision_stays_as_recorded",
      "update {access.decisions()} set case_id = {other_case} where id = {deduction}",
    )
    expect_statement_blocked(
      "ground_comes_with_its_decision",
      """
        insert into {access.grounds()} (dependent_id, ground_id, first_month, last_month, lag)
        values ({deduction}, {pension}, '2026-04', '2026-04', 0)
        """,
    )
  })
}

test "the database takes a ground only if it links months that exist, within one case" {
  with_server(() => {
    desk = Desk()
    with_gap = desk.record([rate(1, 3, 100), rate(5, 6, 100)])
    elsewhere = desk.with_new_case().record([rate(1, 3, 100)])
    for bad in [
      ground(elsewhere, 1, 3, lag: 11),
      ground(with_gap, 3, 5, lag: 9),
      ground(with_gap, 3, 2, lag: 10),
      ground(with_gap, 1, 3, lag: 10),
      ground(with_gap, 1, 3, lag: 12),
    ] {
      expect_blocked("ground_links_months_in_its_case", tx => _ = record_by_hand(edit tx, bad))
    }

    db.transaction(tx => _ = record_by_hand(edit tx, ground(with_gap, 1, 3, lag: 11)))

    expect desk.reviewer.get("/cases/1/decisions").int_at("items.size") == 2
  })
}

test "the database lets only a new correction remove a ground, or add one to an old decision" {
  after_an_appeal(desk => {
    june = ground(pension, 6, 6)
    ByHand { ..confirmation(), removes_grounds: true }.expect_blocked(
      "only_a_new_correction_removes"
    )
    ByHand { ..confirmation(), added_grounds: [june] }.expect_blocked(
      "ground_comes_with_its_correction"
    )
    correction(supplement, [ground(pension, 1, 1)])
      .expect_blocked("ground_links_months_in_its_case")

    old_id = correction(supplement, [june]).save()
    again = ByHand { ..correction(supplement, [june]), under_old_ruling: old_id }
    again.expect_blocked("only_a_new_correction_removes")
    ByHand { ..again, removes_grounds: false }.expect_blocked("ground_comes_with_its_correction")
    expect desk.grounds(supplement) == [june]
  })
}

test "the database lets no correction edit a ground, or alter the record of a correction" {
  after_an_appeal(_ => {
    old_id = correction(supplement, [ground(pension, 6, 6)]).save()
    next = correction(supplement, [ground(pension, 7, 7)])
    expect_blocked("ground_is_only_removed", tx => {
      id = ByHand { ..next, removes_grounds: false }.write(edit tx)
      tx.execute(
        "update {access.grounds()} set lag = 1, removed_by = {id} where added_by = {old_id}"
      )
    })

    expect_blocked("ground_is_only_removed", tx => {
      id = next.write(edit tx)
      tx.execute("update {access.grounds()} set removed_by = {id} where removed_by = {old_id}")
    })

    expect_blocked("ground_is_only_removed", tx => {
      id = next.write(edit tx)
      tx.execute("update {access.grounds()} set removed_by = {id} where added_by = {id}")
    })

    expect_blocked("ground_comes_with_its_correction", tx => {
      id = next.write(edit tx)
      tx.execute("""
        insert into {access.grounds()}
          (dependent_id, ground_id, first_month, last_month, lag, added_by, removed_by)
        values ({supplement}, {pension}, '2026-08', '2026-08', 0, {id}, {old_id})
        """)
    })
  })
}

test "the database takes a correction only if it replaces the whole list" {
  after_an_appeal(_ => {
    partial = ByHand { ..correction(supplement, [ground(pension, 6, 6)]), removes_grounds: false }
    partial.expect_blocked("correction_replaces_every_ground")
  })
}

test "the database takes a correction only if it reopens exactly its added links to changed months" {
  after_an_appeal(desk => {
    // The first ground's links are kept. Of the second's, only April's is to a changed month.
    whole = correction(supplement, [ground(pension, 3, 4, lag: 1), ground(pension, 4, 6)])
    wrong: List<List<(Int, Int)>> = [
      [],
      [(supplement, 4), (supplement, 5)],
      [(supplement, 4), (supplement, 6)],
      [(deduction, 4)],
    ]
    for reopened in wrong {
      ByHand { ..whole, reopened }.expect_blocked("correction_reopens_the_added_links")
    }

    ByHand { ..whole, reopened: [(supplement, 4)] }.save()
    expect desk.version(supplement) == 3
  })
}

test "the database takes no circle of current grounds, whichever months they link" {
  after_an_appeal(_ => {
    for id in [pension, supplement, deduction] {
      correction(pension, [ground(id, 8, 8, lag: 1)]).expect_blocked("grounds_form_no_circle")
    }

    correction(supplement, []).save()
    correction(pension, [ground(deduction, 8, 8, lag: 1)]).save()
  })
}
