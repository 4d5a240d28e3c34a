// A case holds the decisions of one person or household, which may rely on each other.
import error
import json { Json }
import sql { Row }
import server/db { Page, Tx }
import server/http { Created, SignedIn }
import server/owned
import server/row
import server/row_ids { Id }
import server/verbs { Verbs }
import ./access { Cases }

pub fn add_routes(edit router: http.Router<Text>) {
  router.change("POST /cases", open_case)
  router.read("GET /cases", list_cases)
}

// Reads a list's `after` and `limit` from the query string.
pub type Paging = owned.Wanted<100>

pub type Title = Text
  where not it.is_blank() and it.char_count() <= 200, "must have 1 to 200 characters"

data NewCase is Json { title: Title }
data Case is Json, Row { id: Id<Cases>, title: Text }

fn open_case(_: SignedIn<Text>, edit tx: Tx, new: NewCase) -> Created<Case> {
  Created(
    row.required(
      tx.execute_one<Case>("insert into {access.cases()} (title) values ({new.title}) returning *")
    )
  )
}

fn list_cases(_: SignedIn<Text>, paging: Paging) -> Page<Case> {
  db.page<Case>(access.cases(), "id", paging.page())
}

// Fails with 404 if there's no such case.
pub fn check_exists(edit tx: Tx, id: Int) { _ = error.found(tx.find<Case>(access.cases(), id)) }

// A case is traced in memory as a whole, so this limits its awards' months and its links together.
const room_per_case = 50_000

// Counts some more months and links toward the case's limit, and fails with 409 if they don't fit.
pub fn use_room(edit tx: Tx, id: Int, count: Int) {
  used = error.found(
    tx.execute_one<Int>(
      "update {access.cases()} set room_used = room_used + {count} where id = {id} returning room_used"
    )
  )

  if used > room_per_case {
    fail error.conflict("a case can hold up to {room_per_case} months and links", code: "case_full")
  }
}
