// A ruling is a reviewer's recorded decision. Nothing else alters an award or a decision's grounds.
// This is the SQL that saves one. main.stet says which handlers may call it, and after what.
import sql { Row }
import time { YearMonth }
import server/db { Tx }
import server/row
import ./access
import ./effects { Change, Effect }
import ./grounds { AwardMonth, Ground }
import ./history { Kind }

pub type Reason = Text
  where not it.is_blank() and it.char_count() <= 4000, "must have 1 to 4000 characters"

pub data NewRuling { decision_id: Int, kind: Kind, reason: Text, reviewer_id: Int }

data ChangeRow is Row { ruling_id: Int, decision_id: Int, month: YearMonth, change: Change }
data UnchangedRow is Row { ruling_id: Int, decision_id: Int, month: YearMonth, kroner: Int }
data ReopeningRow is Row { ruling_id: Int, reopened: AwardMonth }

// Saves a ruling together with all that it does, and returns its id.
pub fn save(edit tx: Tx, ruling: NewRuling, effect: Effect) -> Int {
  // So a review that was prepared before this ruling is stale, if the ruling bears on it.
  claim if succeeds { raise_versions.calls.size == 1 }
  claim before raise_versions(_, ids) {
    every id: Int {
      ids.has(id)
        == (id == ruling.decision_id or any month in effect.reopened { month.decision_id == id })
    }
  }

  decision_id = ruling.decision_id
  ruling_id = row.required(tx.execute_one<Int>("""
    insert into {access.rulings()} (decision_id, kind, reason, reviewer_id)
    values ({decision_id}, {ruling.kind}, {ruling.reason}, {ruling.reviewer_id}) returning id
    """))

  _ = tx.insert_all(
    access.unchanged_months(),
    effect.unchanged.map((month, kroner) => UnchangedRow { ruling_id, decision_id, month, kroner }),
  )

  changes =
    effect.changes.map((month, change) => ChangeRow { ruling_id, decision_id, month, change })
  _ = tx.insert_all(access.award_changes(), changes)
  tx.execute("""
    update {access.awards()}
    set ruling_id = {ruling_id}, kroner = (
      select award_change.after from {access.award_changes()}
      where award_change.ruling_id = {ruling_id} and award_change.month = award.month)
    where decision_id = {decision_id} and month = any({effect.changes.keys()})
    """)

  // Reopening or settling months locks the case's status. Every ruling locks its decisions before
  // that, so that two can't deadlock.
  touched = Set.of(effect.reopened.map(month => month.decision_id) + [decision_id])
  raise_versions(edit tx, touched)
  _ = tx.insert_all(
    access.reopenings(),
    effect.reopened.map(reopened => ReopeningRow { ruling_id, reopened }),
  )

  ruling_id
}

fn raise_versions(edit tx: Tx, ids: Set<Int>) {
  tx.execute("update {access.decisions()} set version = version + 1 where id = any({ids})")
}

// A decision whose reopened months are to be settled, and the saved review that settles them.
pub data Settlement { decision_id: Int, ruling_id: Int }

// This is one statement, since the database follows the decisions' grounds back after each.
pub fn settle(edit tx: Tx, reviews: [Settlement]) {
  decision_ids = reviews.map(review => review.decision_id)
  ruling_ids = reviews.map(review => review.ruling_id)
  tx.execute("""
    update {access.reopenings()}
    set settled_by = ({ruling_ids}::int8[])[array_position({decision_ids}::int8[], decision_id)]
    where decision_id = any({decision_ids}) and settled_by is null
    """)
}

data AddedGroundRow is Row { dependent_id: Int, ground: Ground, added_by: Int }

pub fn replace_grounds(edit tx: Tx, decision_id: Int, correction_id: Int, relied_on: [Ground]) {
  tx.execute("""
    update {access.grounds()} set removed_by = {correction_id}
    where dependent_id = {decision_id} and removed_by is null
    """)

  added = relied_on.map(ground => AddedGroundRow {
    dependent_id: decision_id,
    ground,
    added_by: correction_id,
  })

  _ = tx.insert_all(access.grounds(), added)
}
