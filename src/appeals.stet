// An appeal gives some of a decision's months new amounts, and reopens those that relied on them.
import json { Json }
import server/db { Tx }
import server/http { Created }
import server/verbs { Verbs }
import ./access { Reviewer }
import ./cases
import ./decisions
import ./effects
import ./history { FullRuling }
import ./periods { Rate }
import ./refusals
import ./ruling_specs
import ./rulings { NewRuling, Reason }

pub fn add_routes(edit router: http.Router<Text>) {
  router.change("POST /decisions/:id/appeals", record_appeal)
}

data NewAppeal is Json { version: Int, reason: Reason, award: List<Rate> }

fn record_appeal(reviewer: Reviewer, edit tx: Tx, id: Int, new: NewAppeal) -> Created<FullRuling> {
  claim before rulings.save(_, saved, _) {
    saved.decision_id == id and saved.reviewer_id == reviewer.id and saved.kind is :overturned
  }

  claim before rulings.save(_, _, _) { ruling_specs.was_found_at(id, new.version) }
  claim before effects.of_appeal(_, _, given) { periods.agree(new.award, given) }
  claim if succeeds { rulings.save.calls.size == 1 and rulings.save never failed }

  decision = decisions.find(edit tx, id)
  amounts = periods.by_month(new.award)
  decision.check_version(new.version)

  case = cases.load(edit tx, decision.case_id)
  effect = effects.of_appeal(case, id, amounts) catch refusal { fail refusals.as_error(refusal) }
  ruling = NewRuling {
    decision_id: id,
    kind: :overturned,
    reason: new.reason,
    reviewer_id: reviewer.id,
  }

  Created(history.load_ruling(edit tx, rulings.save(edit tx, ruling, effect)))
}
