// A case holds the decisions of one person or household, which may rely on each other.
import error
import json { Json }
import sql { Row }
import time { YearMonth }
import server/db { Page, Tx }
import server/http { Created, SignedIn }
import server/owned
import server/row
import server/row_ids { Id }
import server/verbs { Verbs }
import ./access { Cases }
import ./casefile { Casefile }
import ./grounds { AwardMonth, Ground, Link }

pub fn add_routes(edit router: http.Router<Text>) {
  router.change("POST /cases", open_case)
  router.read("GET /cases", list_cases)
}

// Reads a list's `after` and `limit` from the query string.
pub type Paging = owned.Wanted<100>

pub type Title = Text
  where not it.is_blank() and it.char_count() <= 200, "must have 1 to 200 characters"

data NewCase is Json { title: Title }
data Case is Json, Row { id: Id<Cases>, title: Text }

fn open_case(_: SignedIn<Text>, edit tx: Tx, new: NewCase) -> Created<Case> {
  Created(
    row.required(
      tx.execute_one<Case>("insert into {access.cases()} (title) values ({new.title}) returning *")
    )
  )
}

data Filter is http.Query { under_review: Bool? = none }

fn list_cases(_: SignedIn<Text>, filter: Filter, paging: Paging) -> Page<Case> {
  under_review = filter.under_review else return db.page<Case>(access.cases(), "id", paging.page())

  // `+ 0` leaves case_by_status as the only index in the list's order, and the title isn't joined.
  // So Postgres reads just the page, however far out its statistics are.
  rows: sql.Rows<Case> = """
    select case_status.case_id + 0 as id,
      (select casefile.title from {access.cases()} where casefile.id = case_status.case_id) as title
    from {access.case_statuses()} where case_status.is_under_review = {under_review}
    """

  db.page<Case>(rows, "id", paging.page())
}

// Fails with 404 if there's no such case.
pub fn check_exists(edit tx: Tx, id: Int) { _ = error.found(tx.find<Case>(access.cases(), id)) }

// A case is traced in memory as a whole, so this limits its awards' months and its links together.
const room_per_case = 50_000

// Counts some more months and links toward the case's limit, and fails with 409 if they don't fit.
// A negative count gives room back.
pub fn use_room(edit tx: Tx, id: Int, count: Int) {
  used = error.found(
    tx.execute_one<Int>(
      "update {access.cases()} set room_used = room_used + {count} where id = {id} returning room_used"
    )
  )

  if used > room_per_case {
    fail error.conflict("a case can hold up to {room_per_case} months and links", code: "case_full")
  }
}

pub data AwardRow is Row { decision_id: Int, month: YearMonth, kroner: Int }
pub data GroundRow is Row { dependent_id: Int, ground: Ground }

// Reads all that the rules need to know about a case.
pub fn load(edit tx: Tx, id: Int) -> Casefile {
  awards = tx.all<AwardRow>("""
    select award.* from {access.awards()} join {access.decisions()} on decision.id = decision_id
    where case_id = {id}
    """)
  relied_on = tx.all<GroundRow>("""
    select * from {access.grounds()}
    where removed_by is null and dependent_id = any(array(
      select decision.id from {access.decisions()} where decision.case_id = {id}))
    """)

  // With a join, Postgres might start from the reopened months of all cases.
  reopened = tx.all<AwardMonth>("""
    select distinct decision_id, month from {access.reopenings()}
    where settled_by is null and decision_id = any(array(
      select decision.id from {access.decisions()} where decision.case_id = {id}))
    """)

  as_casefile(awards, relied_on, reopened)
}

fn as_casefile(awards: [AwardRow], relied_on: [GroundRow], reopened: [AwardMonth]) -> Casefile {
  claim every each in awards {
    result.kroner.has(AwardMonth { decision_id: each.decision_id, month: each.month })
  }

  claim every key, kroner in result.kroner {
    awards.has(AwardRow { decision_id: key.decision_id, month: key.month, kroner })
  }

  claim every link: Link {
    result.links.has(link)
      == any each in relied_on { each.ground.describes(each.dependent_id, link) }
  }

  claim every month: AwardMonth { result.reopened.has(month) == reopened.has(month) }

  kroner = Map.of(
    awards,
    each => (AwardMonth { decision_id: each.decision_id, month: each.month }, each.kroner),
  )
  links = relied_on.flat_map(each => {
    each.ground.links_to(each.dependent_id) else panic("a ground is checked before it's saved")
  })

  Casefile(kroner, links, Set.of(reopened)) catch _ { panic("saved grounds form no circle") }
}
