// Shows reviewers a case's queue.
import json { Json }
import sql { Row }
import time { YearMonth }
import server/db { Tx }
import server/http { SignedIn }
import server/verbs { Verbs }
import ./access
import ./casefile { Casefile }
import ./cases
import ./grounds { AwardMonth }
import ./periods { Period }
import ./queue { Item }

pub fn add_routes(edit router: http.Router<Text>) {
  router.query("GET /cases/:case_id/queue", show_queue)
}

pub type Status = ready | waiting

pub data Entry is Json {
  decision_id: Int,
  title: Text,
  version: Int,
  status: Status,
  reopened: List<Period>,
  reopened_by: List<Int>,  // Rulings.
  at_risk: List<Period>,   // Other months, which are reopened only if a ground is amended.
  waiting_for: List<Int>,  // Decisions.
}

// What the entry tells a reviewer is true of the case.
spec fn Entry.is_true_of(self, case: Casefile) -> Bool {
  (@status is :ready) == case.is_ready_for_review(@decision_id)
    and (@status is :ready) == @waiting_for.is_empty()
    and (every month: YearMonth {
      own = AwardMonth { decision_id: @decision_id, month }
      periods.include(@reopened, month) == case.reopened.has(own)
        and periods.include(@at_risk, month)
          == (case.is_unsettled(own) and not case.reopened.has(own))
    })
    and every id: Int {
      @waiting_for.has(id) == any link in case.links {
        link.source.decision_id == id
          and link.target.decision_id == @decision_id
          and case.is_unsettled(link.source)
      }
    }
}

data Worklist is Json { items: List<Entry> }
data Details is Row { id: Int, title: Text, version: Int, reopened_by: List<Int> }

spec fn Worklist.is_queue_of(self, case: Casefile) -> Bool {
  (every entry in @items { entry.is_true_of(case) })
    and (every month: AwardMonth {
      if case.is_unsettled(month) {
        any entry in @items { entry.decision_id == month.decision_id }
      }
    })
    and (every later in 0..@items.size {
      every earlier in 0..later {
        case.precedes(@items[earlier].decision_id, @items[later].decision_id)
      }
    })
    and if @items.first() is some(first) { first.status is :ready }
}

fn show_queue(_: SignedIn<Text>, edit tx: Tx, case_id: Int) -> Worklist {
  claim if succeeds {
    any cases.load(_, id) returned case { id == case_id and result.is_queue_of(case) }
  }

  cases.check_exists(edit tx, case_id)
  case = cases.load(edit tx, case_id)
  items = queue.items(case)
  details = tx.all<Details>("""
    select id, title, version, array(
      select distinct reopening.ruling_id from {access.reopenings()}
      where reopening.decision_id = decision.id and reopening.settled_by is null order by 1
    ) as reopened_by
    from {access.decisions()} where id = any({items.map(item => item.decision_id)})
    """)

  details_by_id = Map.of(details, each => (each.id, each))
  Worklist { items: items.map(item => as_entry(case, item, details_by_id[item.decision_id])) }
}

fn as_entry(case: Casefile, item: Item, details: Details) -> Entry {
  proved require item.is_exact(case)
  proved require item.is_ready() == case.is_ready_for_review(item.decision_id)
  claim result.decision_id == item.decision_id and result.version == details.version
  claim result.is_true_of(case)

  Entry {
    decision_id: item.decision_id,
    title: details.title,
    version: details.version,
    status: if item.is_ready() { :ready } else { :waiting },
    reopened: periods.covering(months_reopened(item)),
    reopened_by: details.reopened_by,
    at_risk: periods.covering(months_at_risk(case, item)),
    waiting_for: decisions_awaited(item),
  }
}

fn months_reopened(item: Item) -> List<YearMonth> {
  proved require every each in item.reopened { each.decision_id == item.decision_id }
  claim every month: YearMonth {
    result.has(month) == item.reopened.has(AwardMonth { decision_id: item.decision_id, month })
  }

  item.reopened.map(each => each.month)
}

fn months_at_risk(case: Casefile, item: Item) -> List<YearMonth> {
  proved require item.is_exact(case)
  claim every month: YearMonth {
    own = AwardMonth { decision_id: item.decision_id, month }
    result.has(month) == (case.is_unsettled(own) and not case.reopened.has(own))
  }

  item.waiting.filter(link => not case.reopened.has(link.target)).map(link => link.target.month)
}

fn decisions_awaited(item: Item) -> List<Int> {
  claim every id: Int {
    result.has(id) == any link in item.waiting { link.source.decision_id == id }
  }

  claim result.is_empty() == item.is_ready()

  Set.of(item.waiting.map(link => link.source.decision_id)).keys().sorted()
}
