// Which appeal set a month. That isn't stored, but follows from the last ruling that changed the
// month or left it unchanged, which is the one with the highest id. If that ruling is an appeal, it
// set the month.
//
// The two queries here have to agree, since a review is checked against the first and then shown by
// the second. They're apart because the first can read each month's last change from its award, and
// the second has to look back. comparison.tests holds both to one model.
import sql { Row }
import time { YearMonth }
import server/db { Tx }
import ./access

data AppealedMonth is Row { month: YearMonth, ruling_id: Int }

// Returns each month that an appeal has named and no review has changed since, with the last such
// appeal's id.
pub fn load_set_by_appeal(edit tx: Tx, id: Int) -> Map<YearMonth, Int> {
  // With a join, Postgres might compare each month with each of the decision's rulings. `offset 0`
  // has it find each month's ruling just once.
  appealed = tx.all<AppealedMonth>("""
    select month, ruling_id from (
      select award.month, greatest(award.ruling_id, (
        select max(unchanged.ruling_id) from {access.unchanged_months()} unchanged
        where unchanged.decision_id = award.decision_id and unchanged.month = award.month
      )) as ruling_id
      from {access.awards()} where award.decision_id = {id} offset 0) latest
    where ruling_id is not null
      and (select ruling.kind from {access.rulings()} where ruling.id = latest.ruling_id) = 'overturned'
    """)

  Map.of(appealed, each => (each.month, each.ruling_id))
}

// Returns the appeals that `load_set_by_appeal` gave just before this review, for the months that
// the review changed.
pub fn load_overrides(edit tx: Tx, review_id: Int) -> List<Int> {
  tx.all<Int>("""
    select id from {access.rulings()} where kind = 'overturned' and id = any(array(
      select greatest((
        select max(earlier.ruling_id) from {access.award_changes()} earlier
        where earlier.decision_id = own.decision_id and earlier.month = own.month
          and earlier.ruling_id < own.ruling_id
      ), (
        select max(earlier.ruling_id) from {access.unchanged_months()} earlier
        where earlier.decision_id = own.decision_id and earlier.month = own.month
          and earlier.ruling_id < own.ruling_id))
      from {access.award_changes()} own where own.ruling_id = {review_id}))
    order by id
    """)
}
