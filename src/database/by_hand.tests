// Helpers that go around the routes, to show that the database itself refuses a bad write. A file
// that uses them provides `db.Pool` and `db.Db` at its top.
import sql
import server/db { Tx }
import server/row
import ../access
import ../cases { AwardRow, GroundRow }
import ../grounds { Ground }
import ../office { Desk, with_server }
import ../samples { month, rate }

// The ids that `Desk.record_chain` gives in an empty database.
pub const pension = 1
pub const supplement = 2
pub const deduction = 3

// Expects the database's check of this name to refuse the write.
pub fn expect_blocked(rule: Str, write: fn(edit Tx)) {
  db.transaction(tx => write(edit tx)) catch e {
    expect e.status == 500 and e.operator_message().contains(rule)
    return
  }

  panic("the write was saved")
}

pub fn expect_statement_blocked(rule: Str, statement: sql.Statement) {
  expect_blocked(rule, tx => tx.execute(statement))
}

// A test spoils one part of a ruling that's otherwise whole, and then saves the whole one.
pub data ByHand {
  decision_id: Int,
  kind: Text,
  changed: List<Int> = [],           // Months, each of which is recorded as rising by a krone.
  awarded: List<Int> = [],           // The months that do rise.
  unchanged: List<(Int, Int)> = [],  // Months and kroner.
  reopened: List<(Int, Int)> = [],   // Decisions and months.
  settled: List<Int> = [],
  new_versions: List<Int>,  // Decisions.
  under_old_ruling: Int? = none,
  removes_grounds: Bool = false,
  added_grounds: List<Ground> = [],
}

// Returns the ruling's id.
pub fn ByHand.write(self, edit tx: Tx) -> Int {
  id = @under_old_ruling else row.required(tx.execute_one<Int>("""
    insert into {access.rulings()} (decision_id, kind, reason, reviewer_id)
    values ({@decision_id}, {@kind}, 'x', 3) returning id
    """))

  tx.execute("""
    insert into {access.award_changes()} (ruling_id, decision_id, month, before, after)
    select {id}, award.decision_id, award.month, award.kroner, award.kroner + 1 from {access.awards()}
    where award.decision_id = {@decision_id} and award.month = any({@changed.map(month)})
    """)

  for (number, kroner) in @unchanged {
    tx.execute("""
      insert into {access.unchanged_months()} (ruling_id, decision_id, month, kroner)
      values ({id}, {@decision_id}, {month(number)}, {kroner})
      """)
  }

  if @removes_grounds {
    tx.execute("""
      update {access.grounds()} set removed_by = {id}
      where dependent_id = {@decision_id} and removed_by is null
      """)
  }

  for each in @added_grounds {
    tx.execute("""
      insert into {access.grounds()} (dependent_id, ground_id, first_month, last_month, lag, added_by)
      values ({@decision_id}, {each.decision_id}, {each.from}, {each.through}, {each.lag}, {id})
      """)
  }

  for (later_id, number) in @reopened {
    tx.execute("""
      insert into {access.reopenings()} (ruling_id, decision_id, month)
      values ({id}, {later_id}, {month(number)})
      """)
  }

  tx.execute("""
    update {access.awards()} set kroner = kroner + 1, ruling_id = {id}
    where decision_id = {@decision_id} and month = any({@awarded.map(month)})
    """)
  tx.execute("""
    update {access.reopenings()} set settled_by = {id}
    where decision_id = {@decision_id} and month = any({@settled.map(month)}) and settled_by is null
    """)
  tx.execute(
    "update {access.decisions()} set version = version + 1 where id = any({@new_versions})"
  )
  id
}

pub fn ByHand.expect_blocked(self, rule: Str) { expect_blocked(rule, tx => _ = @write(edit tx)) }

pub fn ByHand.save(self) -> ignorable Int { db.transaction(tx => @write(edit tx)) }

// Adds a decision for months 12 to 14 to the first case, and returns its id.
pub fn record_by_hand(edit tx: Tx, ground: Ground) -> Int {
  id = row.required(tx.execute_one<Int>("""
    insert into {access.decisions()} (case_id, title, recorded_by) values (1, 'x', 2) returning id
    """))
  award = [12, 13, 14].map(number => AwardRow { decision_id: id, month: month(number), kroner: 5 })
  _ = tx.insert_all(access.awards(), award)
  tx.insert(access.grounds(), GroundRow { dependent_id: id, ground })
  id
}

// Ruling 1 changes the pension's months 3 and 4, which reopens the supplement's months 4 and 5.
pub fn after_an_appeal(scene: fn(Desk)) {
  with_server(() => {
    desk = Desk()
    expect desk.record_chain() == (pension, supplement, deduction)
    expect desk.appeal(pension, [rate(3, 4, 22_000)]).int_at("id") == 1
    scene(desk)
  })
}

// It reopens months on both sides of a new year.
pub fn second_appeal() -> ByHand {
  ByHand {
    decision_id: pension,
    kind: "overturned",
    changed: [11, 12],
    awarded: [11, 12],
    reopened: [(supplement, 12), (supplement, 13)],
    new_versions: [pension, supplement],
  }
}

pub fn confirmation() -> ByHand {
  ByHand { decision_id: supplement, kind: "confirmed", settled: [4, 5], new_versions: [supplement] }
}

pub fn amendment() -> ByHand {
  ByHand {
    ..confirmation(),
    kind: "amended",
    changed: [4],
    awarded: [4],
    reopened: [(deduction, 6)],
    new_versions: [supplement, deduction],
  }
}

pub fn correction(decision_id: Int, added_grounds: [Ground]) -> ByHand {
  ByHand {
    decision_id,
    kind: "corrected",
    new_versions: [decision_id],
    removes_grounds: true,
    added_grounds,
  }
}
