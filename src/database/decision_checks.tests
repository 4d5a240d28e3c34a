import keys
import server/db
import server/scenarios
import server/test_db
import ../access
import ../office { Desk, test_keys, with_server }
import ../samples { rate }
import ./by_hand { expect_blocked, pension }

with scenarios
with Keys, keys.KeyChecks = test_keys()
with db.Pool = db.new_pool(), db.Db = test_db.of_scene()

test "the database alters no award without a reviewer's ruling, and keeps the record" {
  with_server(() => {
    desk = Desk()
    expect desk.record([rate(1, 2, 100)]) == pension
    _ = desk.appeal(pension, [rate(1, 1, 150)])
    _ = desk.appeal(pension, [rate(1, 1, 100)])

    (awards, rulings, changes) = (access.awards(), access.rulings(), access.award_changes())
    expect_blocked("award_follows_a_ruling", tx => tx.execute("update {awards} set kroner = 7"))
    expect_blocked("award_follows_a_ruling", tx => {
      tx.execute("update {awards} set kroner = 150, ruling_id = 1 where month = '2026-01'")
    })

    expect_blocked("award_follows_a_ruling", tx => {
      tx.execute("update {awards} set kroner = 150, ruling_id = 1 where month = '2026-02'")
    })

    expect_blocked("ruling_is_by_a_reviewer", tx => tx.execute("""
      insert into {rulings} (decision_id, kind, reason, reviewer_id) values (1, 'amended', 'x', 2)
      """))
    expect_blocked(
      "award_is_kept",
      tx => tx.execute("delete from {awards} where month = '2026-02'"),
    )
    expect_blocked("ruling_is_final", tx => tx.execute("update {rulings} set reason = 'x'"))
    expect_blocked("award_change_is_final", tx => tx.execute("update {changes} set before = 7"))
    expect_blocked("award_change_is_kept", tx => tx.execute("delete from {changes}"))
    expect_blocked("ruling_is_kept", tx => {
      tx.execute("""
        insert into {rulings} (decision_id, kind, reason, reviewer_id)
        values (1, 'confirmed', 'x', 3)
        """)
      tx.execute("delete from {rulings} where kind = 'confirmed'")
    })

    expect desk.award(pension) == [rate(1, 2, 100)]
  })
}
