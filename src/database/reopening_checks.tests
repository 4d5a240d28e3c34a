import keys
import server/db
import server/scenarios
import server/test_db
import ../access
import ../office { test_keys }
import ../samples { ground, period, rate }
import ./by_hand {
  ByHand, after_an_appeal, amendment, confirmation, correction, deduction, expect_blocked,
  expect_statement_blocked, pension, supplement,
}

with scenarios
with Keys, keys.KeyChecks = test_keys()
with db.Pool = db.new_pool(), db.Db = test_db.of_scene()

test "the database keeps a reopened month until a new review settles it" {
  after_an_appeal(desk => {
    before = desk.queue()
    expect_statement_blocked(
      "reopening_is_kept",
      "delete from {access.reopenings()} where month = '2026-05'",
    )
    ByHand { ..amendment(), kind: "overturned" }.expect_blocked("only_a_new_review_settles")
    expect desk.queue() == before

    confirmation().save()
    expect_statement_blocked(
      "only_a_new_review_settles",
      "update {access.reopenings()} set settled_by = null",
    )
    old_review = desk.reviewer.get("/cases/1/rulings").int_at("items.1.id")
    _ = desk.appeal(pension, [rate(3, 4, 0)])
    earlier = ByHand { ..confirmation(), new_versions: [], under_old_ruling: old_review }
    earlier.expect_blocked("only_a_new_review_settles")
    ByHand { ..earlier, settled: [], reopened: [(deduction, 6)] }.expect_blocked(
      "reopening_comes_with_its_ruling"
    )
    expect desk.queue() is [first, _] and first.reopened == [period(4, 5)]
  })
}

test "the database lets no review move a reopened month, or take over one that's settled" {
  after_an_appeal(desk => {
    _ = desk.confirm(supplement)
    _ = desk.appeal(pension, [rate(3, 4, 0)])
    expect_blocked("reopening_is_only_settled", tx => {
      id = ByHand { ..confirmation(), settled: [4] }.write(edit tx)
      tx.execute("""
        update {access.reopenings()} set month = '2026-09', settled_by = {id}
        where settled_by is null
        """)
    })

    expect_blocked("reopening_is_only_settled", tx => {
      id = confirmation().write(edit tx)
      tx.execute("update {access.reopenings()} set settled_by = {id} where ruling_id = 1")
    })
  })
}

test "the database takes a review only once the months that it relied on are settled" {
  after_an_appeal(desk => {
    // Each of these is reopened by an appeal against the deduction's month 15.
    below = [6, 8].map(number => {
      relied_on = [ground(deduction, number, number, lag: 1), ground(deduction, 15, 15)]
      desk.record([rate(7, 15, 50)], relied_on)
    })

    direct = desk.record([rate(5, 15, 50)], [ground(supplement, 5, 5), ground(deduction, 15, 15)])
    _ = desk.appeal(deduction, [rate(15, 15, 0)])
    reviews = (below + [direct]).map(id => {
      ByHand { decision_id: id, kind: "confirmed", settled: [15], new_versions: [id] }
    })

    // The deduction's month 6 relied on a reopened month of the supplement, and its month 8 didn't.
    reviews[0].expect_blocked("review_waits_for_its_grounds")
    reviews[2].expect_blocked("review_waits_for_its_grounds")
    reviews[1].save()
    confirmation().save()
    reviews[0].save()
    reviews[2].save()
    expect desk.queue().is_empty()
  })
}

test "the database has a review wait for a ground that was recorded later" {
  after_an_appeal(desk => {
    later = desk.record([rate(1, 12, 50)], [ground(pension, 1, 12)])
    _ = desk.appeal(pension, [rate(3, 3, 0)])
    correction(supplement, [ground(later, 3, 3)]).save()

    confirmation().expect_blocked("review_waits_for_its_grounds")
    expect desk.confirm(later).status() == 201
    confirmation().save()
  })
}

// Saves a confirmation of each decision, and then settles each group's months in one statement.
fn confirm_by_hand(edit tx: db.Tx, groups: [List<Int>]) {
  for id in groups.flat_map(ids => ids) {
    _ = ByHand { decision_id: id, kind: "confirmed", new_versions: [id] }.write(edit tx)
  }

  for ids in groups {
    tx.execute("""
      update {access.reopenings()} set settled_by = (
        select max(ruling.id) from {access.rulings()} where ruling.decision_id = reopening.decision_id)
      where decision_id = any({ids}) and settled_by is null
      """)
  }
}

test "the database takes several reviews together only if they leave none of them waiting" {
  after_an_appeal(desk => {
    ready = desk.record([rate(1, 1, 50)], [ground(pension, 1, 1)])
    below = desk.record([rate(1, 6, 50)], [ground(pension, 1, 1), ground(deduction, 6, 6)])
    _ = desk.appeal(pension, [rate(1, 1, 0)])

    rule = "review_waits_for_its_grounds"
    expect_blocked(rule, tx => confirm_by_hand(edit tx, [[ready, below]]))
    expect_blocked(rule, tx => confirm_by_hand(edit tx, [[below], [supplement]]))
    db.transaction(tx => confirm_by_hand(edit tx, [[supplement, ready, below]]))

    expect desk.queue().is_empty()
  })
}
