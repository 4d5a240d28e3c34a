// The terms in which main.stet and the handlers claim what has to happen before a ruling is saved.
// Each speaks of the calls that were made earlier in the same request.
import ./casefile { Casefile }
import ./cases
import ./confirmations
import ./decisions
import ./effects { Effect }
import ./grounds { Ground }
import ./rulings { NewRuling, Settlement }

// Whoever quoted this version has read the decision as it now stands.
pub spec fn was_found_at(decision_id: Int, version: Int) -> Bool {
  any decisions.find(_, id) returned found { id == decision_id and found.version == version }
}

// The effect is what the rules gave for this ruling, on its own case as that was loaded.
pub spec fn was_decided(ruling: NewRuling, effect: Effect) -> Bool {
  match ruling.kind {
    :overturned => any effects.of_appeal(case, id, _) returned decided {
      id == ruling.decision_id and was_loaded_for(id, case) and identical(decided, effect)
    }
    :confirmed | :amended => any effects.of_review(case, id, verdict) returned decided {
      id == ruling.decision_id
        and was_loaded_for(id, case)
        and identical(decided, effect)
        and (verdict is :confirmed) == (ruling.kind is :confirmed)
    }
    :corrected => any effects.of_correction(case, id, _, _) returned decided {
      id == ruling.decision_id and was_loaded_for(id, case) and identical(decided, effect)
    }
  }
}

// The ruling confirms the decision whose turn it is, in a list that the rules took for a case as it
// was loaded.
pub spec fn is_next_in_list(ruling: NewRuling, effect: Effect) -> Bool {
  ruling.kind is :confirmed
    and effect.changes.is_empty()
    and effect.reopened.is_empty()
    and effect.unchanged.is_empty()
    and any confirmations.in_turn(case, _) returned ids {
      (any cases.load(_, _) returned loaded { identical(loaded, case) }) and any turn, id in ids {
        id == ruling.decision_id and every earlier in ids[..turn] { was_confirmed(earlier) }
      }
    }
}

pub spec fn was_confirmed(decision_id: Int) -> Bool {
  any rulings.save(_, ruling, _) returned _ {
    ruling.decision_id == decision_id and ruling.kind is :confirmed
  }
}

// The rules took these grounds for this decision, on its own case as that was loaded.
pub spec fn were_accepted(decision_id: Int, relied_on: [Ground]) -> Bool {
  any effects.of_correction(case, id, given, _) returned _ {
    id == decision_id and was_loaded_for(id, case) and given == relied_on
  }
}

spec fn was_loaded_for(decision_id: Int, case: Casefile) -> Bool {
  any decisions.find(_, id) returned decision {
    id == decision_id and any cases.load(_, case_id) returned loaded {
      case_id == decision.case_id and identical(loaded, case)
    }
  }
}

// A quoted version was checked against the ruling's own decision.
pub spec fn was_up_to_date(ruling: NewRuling) -> Bool {
  (any decisions.find(_, id) returned found {
    id == ruling.decision_id
      and any decisions.Decision.check_version(checked, _) returned _ { identical(checked, found) }
  })
    or any confirmations.check_listed(_, _, listed) returned _ {
      any each in listed { each.decision_id == ruling.decision_id }
    }
}

// A review of this decision was saved under this id.
pub spec fn was_saved(review: Settlement) -> Bool {
  any rulings.save(_, ruling, _) returned id {
    id == review.ruling_id
      and ruling.decision_id == review.decision_id
      and ruling.kind is :confirmed | :amended
  }
}
