// These go around the routes, to show that the database itself refuses a bad write.
import keys
import server/scenarios
import server/test_db
import ./access
import ./office { Desk, test_keys, with_server }
import ./samples { rate }

with scenarios
with Keys, keys.KeyChecks = test_keys()

fn expect_refusal(rule: Str, write: fn(edit db.Tx)) {
  db.transaction(tx => write(edit tx)) catch e {
    expect e.operator_message().contains(rule)
    return
  }

  panic("the write was saved")
}

test "the database alters no award without a reviewer's ruling, and keeps the record" {
  with_server(() => {
    desk = Desk()
    pension = desk.record([rate(1, 2, 100)])
    _ = desk.appeal(pension, [rate(1, 1, 150)])
    _ = desk.appeal(pension, [rate(1, 1, 100)])

    with db.Pool = db.new_pool(), db.Db = test_db.of_scene() {
      (awards, rulings, changes) = (access.awards(), access.rulings(), access.award_changes())
      expect_refusal("award_follows_a_ruling", tx => tx.execute("update {awards} set kroner = 7"))
      expect_refusal("award_follows_a_ruling", tx => {
        tx.execute("update {awards} set kroner = 150, ruling_id = 1 where month = '2026-01'")
      })

      expect_refusal("award_follows_a_ruling", tx => {
        tx.execute("update {awards} set kroner = 150, ruling_id = 1 where month = '2026-02'")
      })

      expect_refusal("ruling_is_by_a_reviewer", tx => tx.execute("""
        insert into {rulings} (decision_id, kind, reason, reviewer_id) values (1, 'amended', 'x', 2)
        """))
      expect_refusal(
        "award_is_kept",
        tx => tx.execute("delete from {awards} where month = '2026-02'"),
      )
      expect_refusal("ruling_is_final", tx => tx.execute("update {rulings} set reason = 'x'"))
      expect_refusal("award_change_is_final", tx => tx.execute("update {changes} set before = 7"))
      expect_refusal("award_change_is_kept", tx => tx.execute("delete from {changes}"))
      expect_refusal("ruling_is_kept", tx => {
        tx.execute("""
          insert into {rulings} (decision_id, kind, reason, reviewer_id)
          values (1, 'confirmed', 'x', 3)
          """)
        tx.execute("delete from {rulings} where kind = 'confirmed'")
      })
    }

    expect desk.award(pension) == [rate(1, 2, 100)]
  })
}
