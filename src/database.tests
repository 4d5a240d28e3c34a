import keys
import server/scenarios
import server/test_db
import ./access
import ./database/by_hand {
  ByHand, after_an_appeal, amendment, confirmation, correction, deduction, expect_blocked,
  expect_statement_blocked, pension, record_by_hand, second_appeal, supplement,
}
import ./office { Desk, test_keys, with_server }
import ./samples { ground, period, rate }

with scenarios
with Keys, keys.KeyChecks = test_keys()
with db.Pool = db.new_pool(), db.Db = test_db.of_scene()

test "the database alters no award without a reviewer's ruling, and keeps the record" {
  with_server(() => {
    desk = Desk()
    expect desk.record([rate(1, 2, 100)]) == pension
    _ = desk.appeal(pension, [rate(1, 1, 150)])
    _ = desk.appeal(pension, [rate(1, 1, 100)])

    (awards, rulings, changes) = (access.awards(), access.rulings(), access.award_changes())
    expect_blocked("award_follows_a_ruling", tx => tx.execute("update {awards} set kroner = 7"))
    expect_blocked("award_follows_a_ruling", tx => {
      tx.execute("update {awards} set kroner = 150, ruling_id = 1 where month = '2026-01'")
    })

    expect_blocked("award_follows_a_ruling", tx => {
      tx.execute("update {awards} set kroner = 150, ruling_id = 1 where month = '2026-02'")
    })

    expect_blocked("ruling_is_by_a_reviewer", tx => tx.execute("""
      insert into {rulings} (decision_id, kind, reason, reviewer_id) values (1, 'amended', 'x', 2)
      """))
    expect_blocked(
      "award_is_kept",
      tx => tx.execute("delete from {awards} where month = '2026-02'"),
    )
    expect_blocked("ruling_is_final", tx => tx.execute("update {rulings} set reason = 'x'"))
    expect_blocked("award_change_is_final", tx => tx.execute("update {changes} set before = 7"))
    expect_blocked("award_change_is_kept", tx => tx.execute("delete from {changes}"))
    expect_blocked("ruling_is_kept", tx => {
      tx.execute("""
        insert into {rulings} (decision_id, kind, reason, reviewer_id)
        values (1, 'confirmed', 'x', 3)
        """)
      tx.execute("delete from {rulings} where kind = 'confirmed'")
    })

    expect desk.award(pension) == [rate(1, 2, 100)]
  })
}

test "the database adds no month to an old decision" {
  after_an_appeal(desk => {
    expect_statement_blocked(
      "award_comes_with_its_decision",
      """
        insert into {access.awards()} (decision_id, month, kroner) values ({pension}, '2027-01', 5)
        """,
    )
    expect_statement_blocked(
      "decision_stays_as_recorded",
      "update {access.decisions()} set recorded_at = now()",
    )
    expect desk.award(pension).last() == rate(5, 12, 20_000)
  })
}

test "the database adds no change to an old ruling, and no change misses its award" {
  after_an_appeal(desk => {
    ByHand {
      ..second_appeal(),
      reopened: [],
      new_versions: [],
      under_old_ruling: 1,
    }.expect_blocked("change_comes_with_its_ruling")

    ByHand { ..second_appeal(), awarded: [11] }.expect_blocked("changes_reach_the_award")
    second_appeal().save()
    expect desk.award(pension).last() == rate(11, 12, 20_001)
  })
}

test "the database takes an unchanged month only with a new appeal, at its own amount, and keeps it" {
  after_an_appeal(desk => {
    rule = "unchanged_month_comes_with_its_appeal"
    ByHand { ..amendment(), unchanged: [(5, 900)] }.expect_blocked(rule)
    expect_statement_blocked(rule, """
      insert into {access.unchanged_months()} (ruling_id, decision_id, month, kroner)
      values (1, {pension}, '2026-10', 20000)
      """)

    // Another amount, a month that isn't in the award, and one that the appeal changes.
    for wrong in [(10, 20_001), (13, 20_000), (11, 20_000), (11, 20_001)] {
      ByHand { ..second_appeal(), unchanged: [wrong] }.expect_blocked(
        "unchanged_month_keeps_its_amount"
      )
    }

    id = ByHand { ..second_appeal(), unchanged: [(10, 20_000)] }.save()
    expect_statement_blocked(
      "unchanged_month_is_final",
      "update {access.unchanged_months()} set kroner = 7",
    )
    expect_statement_blocked("unchanged_month_is_kept", "delete from {access.unchanged_months()}")
    expect desk.set_by_appeal(pension) == [(1, [period(3, 4)]), (id, [period(10, 12)])]
  })
}

test "the database keeps a reopened month until a new review settles it" {
  after_an_appeal(desk => {
    before = desk.queue()
    expect_statement_blocked(
      "reopening_is_kept",
      "delete from {access.reopenings()} where month = '2026-05'",
    )
    ByHand { ..amendment(), kind: "overturned" }.expect_blocked("only_a_new_review_settles")
    expect desk.queue() == before

    confirmation().save()
    expect_statement_blocked(
      "only_a_new_review_settles",
      "update {access.reopenings()} set settled_by = null",
    )
    old_review = desk.reviewer.get("/cases/1/rulings").int_at("items.1.id")
    _ = desk.appeal(pension, [rate(3, 4, 0)])
    earlier = ByHand { ..confirmation(), new_versions: [], under_old_ruling: old_review }
    earlier.expect_blocked("only_a_new_review_settles")
    ByHand { ..earlier, settled: [], reopened: [(deduction, 6)] }.expect_blocked(
      "reopening_comes_with_its_ruling"
    )
    expect desk.queue() is [first, _] and first.reopened == [period(4, 5)]
  })
}

test "the database lets no review move a reopened month, or take over one that's settled" {
  after_an_appeal(desk => {
    _ = desk.confirm(supplement)
    _ = desk.appeal(pension, [rate(3, 4, 0)])
    expect_blocked("reopening_is_only_settled", tx => {
      id = ByHand { ..confirmation(), settled: [4] }.write(edit tx)
      tx.execute("""
        update {access.reopenings()} set month = '2026-09', settled_by = {id}
        where settled_by is null
        """)
    })

    expect_blocked("reopening_is_only_settled", tx => {
      id = confirmation().write(edit tx)
      tx.execute("update {access.reopenings()} set settled_by = {id} where ruling_id = 1")
    })
  })
}

test "the database takes a review only of reopened months, and of all of them" {
  after_an_appeal(desk => {
    rule = "review_is_of_the_reopened_months"
    ByHand { ..confirmation(), settled: [4] }.expect_blocked(rule)
    ByHand { ..confirmation(), decision_id: pension, new_versions: [pension] }.expect_blocked(rule)
    ByHand { ..amendment(), changed: [6], awarded: [6], reopened: [(deduction, 8)] }.expect_blocked(
      rule
    )

    amendment().save()
    ByHand { ..amendment(), settled: [] }.expect_blocked(rule)  // Its months were settled before.
    expect desk.queue() is [only] and only.reopened == [period(6, 6)]
  })
}

test "the database takes no confirmation that changes an amount, and no other ruling that doesn't" {
  after_an_appeal(_ => {
    rule = "only_a_confirmation_changes_nothing"
    ByHand { ..amendment(), kind: "confirmed" }.expect_blocked(rule)
    ByHand { ..confirmation(), kind: "amended" }.expect_blocked(rule)
    ByHand { ..confirmation(), kind: "overturned", settled: [] }.expect_blocked(rule)
  })
}

test "the database takes a ruling only if it reopens exactly the linked months" {
  after_an_appeal(desk => {
    rule = "ruling_reopens_the_linked_months"
    ByHand { ..second_appeal(), reopened: [], new_versions: [pension] }.expect_blocked(rule)
    wrong: List<List<Int>> = [[12], [11, 12], [11, 12, 13]]
    for months in wrong {
      ByHand {
        ..second_appeal(),
        reopened: months.map(number => (supplement, number)),
      }.expect_blocked(rule)
    }

    ByHand {
      ..second_appeal(),
      reopened: [(deduction, 12), (deduction, 13)],
      new_versions: [pension, deduction],
    }.expect_blocked(rule)

    ByHand { ..amendment(), kind: "confirmed", changed: [], awarded: [] }.expect_blocked(rule)
    second_appeal().save()
    expect desk.queue() is [first, _] and first.reopened == [period(4, 5), period(12, 13)]
  })
}

test "the first and the last months of the calendar are linked like any others" {
  with_server(() => {
    desk = Desk()
    (first, last) = (1 - 2026 * 12, (10_000 - 2026) * 12)
    oldest = desk.record([rate(first, first + 1, 100)])
    newest =
      desk.record([rate(last - 1, last, 5)], [ground(oldest, first, first + 1, lag: 119_998)])
    expect desk.appeal(oldest, [rate(first, first + 1, 0)]).text_at("after.0.from") == "0000-01"
    expect desk.queue() is [only] and only.reopened == [period(last - 1, last)]
    expect desk.amend(newest, [rate(last, last, 0)]).text_at("after.0.from") == "9999-12"
  })
}

test "the database takes a review only once the months that it relied on are settled" {
  after_an_appeal(desk => {
    // Each of these is reopened by an appeal against the deduction's month 15.
    below = [6, 8].map(number => {
      relied_on = [ground(deduction, number, number, lag: 1), ground(deduction, 15, 15)]
      desk.record([rate(7, 15, 50)], relied_on)
    })

    direct = desk.record([rate(5, 15, 50)], [ground(supplement, 5, 5), ground(deduction, 15, 15)])
    _ = desk.appeal(deduction, [rate(15, 15, 0)])
    reviews = (below + [direct]).map(id => {
      ByHand { decision_id: id, kind: "confirmed", settled: [15], new_versions: [id] }
    })

    // The deduction's month 6 relied on a reopened month of the supplement, and its month 8 didn't.
    reviews[0].expect_blocked("review_waits_for_its_grounds")
    reviews[2].expect_blocked("review_waits_for_its_grounds")
    reviews[1].save()
    confirmation().save()
    reviews[0].save()
    reviews[2].save()
    expect desk.queue().is_empty()
  })
}

test "the database has a version rise with each ruling on its decision, and each that reopens it" {
  after_an_appeal(desk => {
    rule = "version_counts_the_rulings"
    ByHand { ..second_appeal(), new_versions: [pension] }.expect_blocked(rule)
    ByHand { ..second_appeal(), new_versions: [supplement] }.expect_blocked(rule)
    ByHand { ..confirmation(), new_versions: [] }.expect_blocked(rule)
    second_appeal().save()
    expect [pension, supplement, deduction].map(id => desk.version(id)) == [3, 3, 1]
  })
}

test "a stale review isn't saved even if its decision's version has been put back" {
  after_an_appeal(desk => {
    seen = desk.version(supplement)
    _ = desk.appeal(pension, [rate(3, 3, 0)])
    db.transaction(tx => {
      tx.execute("update {access.decisions()} set version = {seen} where id = {supplement}")
    })

    expect desk.review(supplement, seen, "confirmed").status() == 500
    expect desk.queue() is [first, _] and first.reopened == [period(4, 5)]
  })
}

test "the database takes no new month that an old ruling is said to have settled or set" {
  after_an_appeal(desk => {
    old_review = desk.confirm(supplement).int_at("id")
    expect_blocked("reopening_comes_with_its_ruling", tx => {
      id = ByHand { ..second_appeal(), reopened: [(supplement, 13)] }.write(edit tx)
      tx.execute("""
        insert into {access.reopenings()} (ruling_id, decision_id, month, settled_by)
        values ({id}, {supplement}, '2026-12', {old_review})
        """)
    })

    expect_blocked("award_comes_with_its_decision", tx => {
      id = record_by_hand(edit tx, ground(pension, 12, 12))
      tx.execute("""
        insert into {access.awards()} (decision_id, month, kroner, ruling_id)
        values ({id}, '2026-01', 5, {old_review})
        """)
    })
  })
}

test "the database stores no token for the first admin" {
  with_server(() => {
    db.transaction(tx => tx.execute("update account set token_hash = 'x' where id = 1")) catch e {
      expect e.operator_message().contains("first_admin_has_no_stored_token")
      return
    }

    panic("the write was saved")
  })
}

test "the database takes no correction that alters an amount, settles a month or keeps a version" {
  after_an_appeal(_ => {
    whole = correction(supplement, [])
    ByHand { ..whole, changed: [4], awarded: [4] }.expect_blocked("correction_changes_no_amount")
    ByHand { ..whole, settled: [4, 5] }.expect_blocked("only_a_new_review_settles")
    ByHand { ..whole, new_versions: [] }.expect_blocked("version_counts_the_rulings")
    whole.save()
  })
}

test "the database has a ruling neither wait for a removed ground nor reopen along it" {
  after_an_appeal(desk => {
    below = desk.record([rate(4, 15, 50)], [ground(deduction, 4, 15)])
    _ = desk.appeal(deduction, [rate(15, 15, 0)])

    // The deduction still relies on the supplement, but not on its reopened months.
    correction(deduction, [ground(supplement, 9, 9)]).save()
    expect desk.confirm(below).status() == 201
    amendment().expect_blocked("ruling_reopens_the_linked_months")
    expect desk.amend(supplement, [rate(4, 4, 0)]).json_at("reopened") == "[]"
  })
}

test "the database has a review wait for a ground that was recorded later" {
  after_an_appeal(desk => {
    later = desk.record([rate(1, 12, 50)], [ground(pension, 1, 12)])
    _ = desk.appeal(pension, [rate(3, 3, 0)])
    correction(supplement, [ground(later, 3, 3)]).save()

    confirmation().expect_blocked("review_waits_for_its_grounds")
    expect desk.confirm(later).status() == 201
    confirmation().save()
  })
}

// Saves a confirmation of each decision, and then settles each group's months in one statement.
fn confirm_by_hand(edit tx: db.Tx, groups: [List<Int>]) {
  for id in groups.flat_map(ids => ids) {
    _ = ByHand { decision_id: id, kind: "confirmed", new_versions: [id] }.write(edit tx)
  }

  for ids in groups {
    tx.execute("""
      update {access.reopenings()} set settled_by = (
        select max(ruling.id) from {access.rulings()} where ruling.decision_id = reopening.decision_id)
      where decision_id = any({ids}) and settled_by is null
      """)
  }
}

test "the database takes several reviews together only if they leave none of them waiting" {
  after_an_appeal(desk => {
    ready = desk.record([rate(1, 1, 50)], [ground(pension, 1, 1)])
    below = desk.record([rate(1, 6, 50)], [ground(pension, 1, 1), ground(deduction, 6, 6)])
    _ = desk.appeal(pension, [rate(1, 1, 0)])

    rule = "review_waits_for_its_grounds"
    expect_blocked(rule, tx => confirm_by_hand(edit tx, [[ready, below]]))
    expect_blocked(rule, tx => confirm_by_hand(edit tx, [[below], [supplement]]))
    db.transaction(tx => confirm_by_hand(edit tx, [[supplement, ready, below]]))

    expect desk.queue().is_empty()
  })
}
