// A correction replaces a decision's grounds, and reopens the months that it links to changed ones.
import json { Json }
import server/db { Tx }
import server/http { Created }
import server/verbs { Verbs }
import ./access { Reviewer }
import ./cases
import ./decisions { GroundList }
import ./effects
import ./history { FullRuling }
import ./refusals
import ./ruling_specs
import ./rulings { NewRuling, Reason }

pub fn add_routes(edit router: http.Router<Text>) {
  router.change("POST /decisions/:id/corrections", record_correction)
}

data NewCorrection is Json { version: Int, reason: Reason, grounds: GroundList }

fn record_correction(
  reviewer: Reviewer,
  edit tx: Tx,
  id: Int,
  new: NewCorrection,
) -> Created<FullRuling> {
  claim before rulings.save(_, saved, _) {
    saved.decision_id == id and saved.reviewer_id == reviewer.id and saved.kind is :corrected
  }

  claim before rulings.save(_, _, _) {
    ruling_specs.was_found_at(id, new.version) and decisions.were_current(new.grounds)
  }

  claim before effects.of_correction(_, _, given, changed) {
    given == new.grounds.map(each => each.ground.value)
      and any decisions.load_changed_months(_, ids) returned loaded {
        identical(loaded, changed) and every ground in given { ids.has(ground.decision_id) }
      }
  }

  claim if succeeds {
    rulings.save.calls.size == 1 and rulings.replace_grounds(decision_id: id) called
  }

  decision = decisions.find(edit tx, id)
  relied_on = new.grounds.map(each => each.ground.value)
  award = decisions.load_award(edit tx, id)
  link_count = decisions.check_grounds(edit tx, decision.case_id, id, award, relied_on)
  decision.check_version(new.version)
  decisions.check_ground_versions(edit tx, new.grounds)

  case = cases.load(edit tx, decision.case_id)
  changed = decisions.load_changed_months(edit tx, relied_on.map(ground => ground.decision_id))
  effect = effects.of_correction(case, id, relied_on, changed) catch refusal {
    fail refusals.as_error(refusal)
  }

  old_link_count = case.links.count(link => link.target.decision_id == id)
  cases.use_room(edit tx, decision.case_id, link_count - old_link_count)

  ruling = NewRuling {
    decision_id: id,
    kind: :corrected,
    reason: new.reason,
    reviewer_id: reviewer.id,
  }

  ruling_id = rulings.save(edit tx, ruling, effect)
  rulings.replace_grounds(edit tx, id, ruling_id, relied_on)
  Created(history.load_ruling(edit tx, ruling_id))
}
