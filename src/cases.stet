// A case holds the decisions of one person or household, which may rely on each other.
import json { Json }
import sql { Row }
import server/db { Page, Tx }
import server/http { Created, SignedIn }
import server/owned
import server/row
import server/row_ids { Id }
import server/verbs { Verbs }
import ./access { Cases }

pub fn add_routes(edit router: http.Router<Text>) {
  router.change("POST /cases", open_case)
  router.read("GET /cases", list_cases)
}

// Reads a list's `after` and `limit` from the query string.
pub type Paging = owned.Wanted<100>

pub type Title = Text
  where not it.is_blank() and it.char_count() <= 200, "must have 1 to 200 characters"

data NewCase is Json { title: Title }
data Case is Json, Row { id: Id<Cases>, title: Text }

fn open_case(_: SignedIn<Text>, edit tx: Tx, new: NewCase) -> Created<Case> {
  Created(
    row.required(
      tx.execute_one<Case>("insert into {access.cases()} (title) values ({new.title}) returning *")
    )
  )
}

fn list_cases(_: SignedIn<Text>, paging: Paging) -> Page<Case> {
  db.page<Case>(access.cases(), "id", paging.page())
}
