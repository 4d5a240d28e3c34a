import keys
import server/scenarios
import server/test_db
import ./access
import ./database/by_hand {
  ByHand, after_an_appeal, amendment, confirmation, correction, deduction, expect_blocked,
  expect_statement_blocked, pension, record_by_hand, second_appeal, supplement,
}
import ./office { Desk, test_keys, with_server }
import ./samples { ground, period, rate }

with scenarios
with Keys, keys.KeyChecks = test_keys()
with db.Pool = db.new_pool(), db.Db = test_db.of_scene()

test "the database alters no award without a reviewer's ruling, and keeps the record" {
  with_server(() => {
    desk = Desk()
    expect desk.record([rate(1, 2, 100)]) == pension
    _ = desk.appeal(pension, [rate(1, 1, 150)])
    _ = desk.appeal(pension, [rate(1, 1, 100)])

    (awards, rulings, changes) = (access.awards(), access.rulings(), access.award_changes())
    expect_blocked("award_follows_a_ruling", tx => tx.execute("update {awards} set kroner = 7"))
    expect_blocked("award_follows_a_ruling", tx => {
      tx.execute("update {awards} set kroner = 150, ruling_id = 1 where month = '2026-01'")
    })

    expect_blocked("award_follows_a_ruling", tx => {
      tx.execute("update {awards} set kroner = 150, ruling_id = 1 where month = '2026-02'")
    })

    expect_blocked("ruling_is_by_a_reviewer", tx => tx.execute("""
      insert into {rulings} (decision_id, kind, reason, reviewer_id) values (1, 'amended', 'x', 2)
      """))
    expect_blocked(
      "award_is_kept",
      tx => tx.execute("delete from {awards} where month = '2026-02'"),
    )
    expect_blocked("ruling_is_final", tx => tx.execute("update {rulings} set reason = 'x'"))
    expect_blocked("award_change_is_final", tx => tx.execute("update {changes} set before = 7"))
    expect_blocked("award_change_is_kept", tx => tx.execute("delete from {changes}"))
    expect_blocked("ruling_is_kept", tx => {
      tx.execute("""
        insert into {rulings} (decision_id, kind, reason, reviewer_id)
        values (1, 'confirmed', 'x', 3)
        """)
      tx.execute("delete from {rulings} where kind = 'confirmed'")
    })

    expect desk.award(pension) == [rate(1, 2, 100)]
  })
}

test "the database adds no month to an old decision" {
  after_an_appeal(desk => {
    expect_statement_blocked(
      "award_comes_with_its_decision",
      """
        insert into {access.awards()} (decision_id, month, kroner) values ({pension}, '2027-01', 5)
        """,
    )
    expect_statement_blocked(
      "decision_stays_as_recorded",
      "update {access.decisions()} set recorded_at = now()",
    )
    expect desk.award(pension).last() == rate(5, 12, 20_000)
  })
}

test "the database adds no change to an old ruling, and no change misses its award" {
  after_an_appeal(desk => {
    ByHand {
      ..second_appeal(),
      reopened: [],
      new_versions: [],
      under_old_ruling: 1,
    }.expect_blocked("change_comes_with_its_ruling")

    ByHand { ..second_appeal(), awarded: [11] }.expect_blocked("changes_reach_the_award")
    second_appeal().save()
    expect desk.award(pension).last() == rate(11, 12, 20_001)
  })
}

test "the first and the last months of the calendar are linked like any others" {
  with_server(() => {
    desk = Desk()
    (first, last) = (1 - 2026 * 12, (10_000 - 2026) * 12)
    oldest = desk.record([rate(first, first + 1, 100)])
    newest =
      desk.record([rate(last - 1, last, 5)], [ground(oldest, first, first + 1, lag: 119_998)])
    expect desk.appeal(oldest, [rate(first, first + 1, 0)]).text_at("after.0.from") == "0000-01"
    expect desk.queue() is [only] and only.reopened == [period(last - 1, last)]
    expect desk.amend(newest, [rate(last, last, 0)]).text_at("after.0.from") == "9999-12"
  })
}

test "the database takes no new month that an old ruling is said to have settled or set" {
  after_an_appeal(desk => {
    old_review = desk.confirm(supplement).int_at("id")
    expect_blocked("reopening_comes_with_its_ruling", tx => {
      id = ByHand { ..second_appeal(), reopened: [(supplement, 13)] }.write(edit tx)
      tx.execute("""
        insert into {access.reopenings()} (ruling_id, decision_id, month, settled_by)
        values ({id}, {supplement}, '2026-12', {old_review})
        """)
    })

    expect_blocked("award_comes_with_its_decision", tx => {
      id = record_by_hand(edit tx, ground(pension, 12, 12))
      tx.execute("""
        insert into {access.awards()} (decision_id, month, kroner, ruling_id)
        values ({id}, '2026-01', 5, {old_review})
        """)
    })
  })
}

test "the database stores no token for the first admin" {
  with_server(() => {
    db.transaction(tx => tx.execute("update account set token_hash = 'x' where id = 1")) catch e {
      expect e.operator_message().contains("first_admin_has_no_stored_token")
      return
    }

    panic("the write was saved")
  })
}
