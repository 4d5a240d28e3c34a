import keys
import server/db
import server/scenarios
import server/test_db
import ../access
import ../office { test_keys }
import ../samples { ground, rate }
import ./by_hand {
  ByHand, after_an_appeal, expect_blocked, expect_statement_blocked, pension, record_by_hand,
  second_appeal, supplement,
}

with scenarios
with Keys, keys.KeyChecks = test_keys()
with db.Pool = db.new_pool(), db.Db = test_db.of_scene()

test "the database adds no month to an old decision" {
  after_an_appeal(desk => {
    expect_statement_blocked(
      "award_comes_with_its_decision",
      """
        insert into {access.awards()} (decision_id, month, kroner) values ({pension}, '2027-01', 5)
        """,
    )
    expect_statement_blocked(
      "decision_stays_as_recorded",
      "update {access.decisions()} set recorded_at = now()",
    )
    expect desk.award(pension).last() == rate(5, 12, 20_000)
  })
}

test "the database adds no change to an old ruling, and no change misses its award" {
  after_an_appeal(desk => {
    ByHand {
      ..second_appeal(),
      reopened: [],
      new_versions: [],
      under_old_ruling: 1,
    }.expect_blocked("change_comes_with_its_ruling")

    ByHand { ..second_appeal(), awarded: [11] }.expect_blocked("changes_reach_the_award")
    second_appeal().save()
    expect desk.award(pension).last() == rate(11, 12, 20_001)
  })
}

test "the database takes no new month that an old ruling is said to have settled or set" {
  after_an_appeal(desk => {
    old_review = desk.confirm(supplement).int_at("id")
    expect_blocked("reopening_comes_with_its_ruling", tx => {
      id = ByHand { ..second_appeal(), reopened: [(supplement, 13)] }.write(edit tx)
      tx.execute("""
        insert into {access.reopenings()} (ruling_id, decision_id, month, settled_by)
        values ({id}, {supplement}, '2026-12', {old_review})
        """)
    })

    expect_blocked("award_comes_with_its_decision", tx => {
      id = record_by_hand(edit tx, ground(pension, 12, 12))
      tx.execute("""
        insert into {access.awards()} (decision_id, month, kroner, ruling_id)
        values ({id}, '2026-01', 5, {old_review})
        """)
    })
  })
}
