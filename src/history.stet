// The record of each ruling: who made it, why, and what it did.
import error
import format
import json { Json }
import sql { Row }
import time { YearMonth }
import server/db { Page, Tx }
import server/http { SignedIn }
import server/row_ids { Id }
import server/verbs { Verbs }
import ./access { Rulings }
import ./appealed_months
import ./cases { AwardRow, Paging }
import ./grounds { AwardMonth, Ground }
import ./periods { Period, Rate }

pub fn add_routes(edit router: http.Router<Text>) {
  router.query("GET /cases/:case_id/rulings", list_rulings)
  router.query("GET /rulings/:id", show_ruling)
}

pub type Kind = overturned | confirmed | amended | corrected
pub Kind is Json
pub Kind is Row

pub data Ruling is Json, Row {
  id: Id<Rulings>,
  decision_id: Int,
  kind: Kind,
  reason: Text,
  reviewer_id: Int,
  recorded_at: Moment,
}

pub data Reopened is Json { decision_id: Int, months: List<Period> }

// `before` and `after` have only the months that changed. A field with a default belongs to some
// kinds of ruling, and is shown empty for the others.
pub data FullRuling is Json {
  ruling: format.Flat<Ruling>,
  settled: List<Period> = [],
  // The rulings that had reopened the settled months, or changed those that a correction linked to.
  follows: List<Int> = [],
  overrides: List<Int> = [],  // The appeals that had set the months which a review changed.
  before: List<Rate>,
  after: List<Rate>,
  unchanged: List<Rate> = [],  // The months that an appeal named and that already had their amount.
  reopened: List<Reopened>,
  grounds_before: List<Ground> = [],
  grounds_after: List<Ground> = [],
}

// Fails with 404 if there's no such ruling.
pub fn load_ruling(edit tx: Tx, id: Int) -> FullRuling {
  ruling = error.found(tx.find<Ruling>(access.rulings(), id))
  var full = load_common_fields(edit tx, id, ruling)
  match ruling.kind {
    :overturned => full.unchanged = load_unchanged(edit tx, id)
    :confirmed => full.add_settled_months(edit tx, id, ruling.decision_id)
    :amended => {
      full.add_settled_months(edit tx, id, ruling.decision_id)
      full.overrides = appealed_months.load_overrides(edit tx, id)
    }
    :corrected => full.add_replaced_grounds(edit tx, id, ruling.decision_id)
  }

  full
}

data ChangedMonth is Row { month: YearMonth, before: Int, after: Int }

fn load_common_fields(edit tx: Tx, id: Int, ruling: Ruling) -> FullRuling {
  changes = tx.all<ChangedMonth>("select * from {access.award_changes()} where ruling_id = {id}")
  reopened = tx.all<AwardMonth>(
    "select * from {access.reopenings()} where ruling_id = {id} order by decision_id"
  )

  FullRuling {
    ruling: format.Flat(ruling),
    before: periods.as_rates(Map.of(changes, change => (change.month, change.before))),
    after: periods.as_rates(Map.of(changes, change => (change.month, change.after))),
    reopened: reopened.group_by(each => each.decision_id).map((decision_id, group) => {
      Reopened { decision_id, months: periods.covering(group.map(each => each.month)) }
    }),
  }
}

fn load_unchanged(edit tx: Tx, appeal_id: Int) -> List<Rate> {
  months =
    tx.all<AwardRow>("select * from {access.unchanged_months()} where ruling_id = {appeal_id}")
  periods.as_rates(Map.of(months, each => (each.month, each.kroner)))
}

data SettledMonth is Row { month: YearMonth, ruling_id: Int }

// A review follows the rulings that had reopened the months which it settled.
fn FullRuling.add_settled_months(edit self, edit tx: Tx, review_id: Int, decision_id: Int) {
  settled = tx.all<SettledMonth>("""
    select * from {access.reopenings()}
    where decision_id = {decision_id} and settled_by = {review_id}
    """)

  @settled = periods.covering(settled.map(each => each.month))
  @follows = Set.of(settled.map(each => each.ruling_id)).keys().sorted()
}

// A correction follows the rulings that had changed the months which it newly linked to.
fn FullRuling.add_replaced_grounds(edit self, edit tx: Tx, correction_id: Int, decision_id: Int) {
  own = access.grounds().where("dependent_id = {decision_id}")
  @grounds_before =
    tx.all<Ground>("select * from {own} where removed_by = {correction_id} order by id")
  @grounds_after =
    tx.all<Ground>("select * from {own} where added_by = {correction_id} order by id")

  linked = newly_linked(decision_id, @grounds_before, @grounds_after)
  @follows = load_earlier_changes(edit tx, correction_id, linked)
}

// Returns the months that a correction's added links rely on.
fn newly_linked(decision_id: Int, before: [Ground], after: [Ground]) -> List<AwardMonth> {
  kept = Set.of(grounds.links_of(before, decision_id))
  added = grounds.links_of(after, decision_id).filter(link => not kept.has(link))
  Set.of(added.map(link => link.source)).keys()
}

// Returns the rulings that had changed any of these months. One that comes after the correction has
// to see its grounds, and so has a higher id.
fn load_earlier_changes(edit tx: Tx, correction_id: Int, months: [AwardMonth]) -> List<Int> {
  // `offset 0` has each month look up its own changes.
  tx.all<Int>("""
    select distinct earlier.ruling_id
    from unnest({months.map(each => each.decision_id)}::int8[], {months.map(each => each.month)}::text[])
      linked (decision_id, month),
    lateral (
      select award_change.ruling_id from {access.award_changes()}
      where award_change.decision_id = linked.decision_id and award_change.month = linked.month
        and award_change.ruling_id < {correction_id} offset 0) earlier
    order by 1
    """)
}

fn show_ruling(_: SignedIn<Text>, edit tx: Tx, id: Int) -> FullRuling { load_ruling(edit tx, id) }

fn list_rulings(_: SignedIn<Text>, edit tx: Tx, case_id: Int, paging: Paging) -> Page<Ruling> {
  cases.check_exists(edit tx, case_id)
  in_case = access.rulings().where(
    "decision_id in (select decision.id from {access.decisions()} where decision.case_id = {case_id})"
  )

  tx.page<Ruling>(in_case, "id", paging.page())
}
