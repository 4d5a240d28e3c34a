// Shows reviewers a case's queue.
import json { Json }
import sql { Row }
import server/db { Tx }
import server/http { SignedIn }
import server/verbs { Verbs }
import ./access
import ./casefile { Casefile }
import ./cases
import ./periods { Period }
import ./queue { Item }

pub fn add_routes(edit router: http.Router<Text>) {
  router.query("GET /cases/:case_id/queue", show_queue)
}

pub type Status = ready | waiting

pub data Entry is Json {
  decision_id: Int,
  title: Text,
  version: Int,
  status: Status,
  reopened: List<Period>,
  reopened_by: List<Int>,  // Rulings.
  at_risk: List<Period>,   // Other months, which are reopened only if a ground is amended.
  waiting_for: List<Int>,  // Decisions.
}

data Worklist is Json { items: List<Entry> }
data Details is Row { id: Int, title: Text, version: Int, reopened_by: List<Int> }

fn show_queue(_: SignedIn<Text>, edit tx: Tx, case_id: Int) -> Worklist {
  cases.check_exists(edit tx, case_id)
  case = cases.load(edit tx, case_id)
  items = queue.items(case)
  details = tx.all<Details>("""
    select id, title, version, array(
      select distinct reopening.ruling_id from {access.reopenings()}
      where reopening.decision_id = decision.id and reopening.settled_by is null order by 1
    ) as reopened_by
    from {access.decisions()} where id = any({items.map(item => item.decision_id)})
    """)

  details_by_id = Map.of(details, each => (each.id, each))
  Worklist { items: items.map(item => as_entry(case, item, details_by_id[item.decision_id])) }
}

fn as_entry(case: Casefile, item: Item, details: Details) -> Entry {
  at_risk = item.waiting.filter(link => not case.reopened.has(link.target))
  Entry {
    decision_id: item.decision_id,
    title: details.title,
    version: details.version,
    status: if item.is_ready() { :ready } else { :waiting },
    reopened: periods.covering(item.reopened.map(each => each.month)),
    reopened_by: details.reopened_by,
    at_risk: periods.covering(at_risk.map(link => link.target.month)),
    waiting_for: Set.of(item.waiting.map(link => link.source.decision_id)).keys().sorted(),
  }
}
