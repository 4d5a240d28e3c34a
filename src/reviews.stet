// A review settles a decision's reopened months, by confirming or amending their amounts.
import error
import json { Json }
import server/db { Tx }
import server/http { Created }
import server/verbs { Verbs }
import ./access { Reviewer }
import ./appealed_months
import ./cases
import ./decisions
import ./effects { Verdict }
import ./history { FullRuling, Kind }
import ./periods { Rate }
import ./refusals
import ./ruling_specs
import ./rulings { NewRuling, Reason, Settlement }

pub fn add_routes(edit router: http.Router<Text>) {
  router.change("POST /decisions/:id/reviews", record_review)
}

type Outcome = confirmed | amended

data NewReview is Json {
  version: Int,
  outcome: Outcome,
  reason: Reason,
  award: List<Rate> = [],
  overrides: List<Int> = [],
}

spec fn NewReview.asks_for(self, verdict: Verdict) -> Bool {
  match verdict {
    :confirmed => @outcome is :confirmed and @award.is_empty()
    :amended(amounts) => @outcome is :amended and periods.agree(@award, amounts)
  }
}

fn NewReview.verdict(self) -> Verdict {
  if @outcome is :amended { return :amended(periods.by_month(@award)) }
  error.check(@award.is_empty(), "a confirmed decision keeps its award", code: "unexpected_award")
  :confirmed
}

fn record_review(reviewer: Reviewer, edit tx: Tx, id: Int, new: NewReview) -> Created<FullRuling> {
  claim before rulings.save(_, saved, _) {
    saved.decision_id == id
      and saved.reviewer_id == reviewer.id
      and saved.kind is :confirmed | :amended
  }

  claim before rulings.save(_, _, _) { ruling_specs.was_found_at(id, new.version) }

  // Nobody loses what an appeal gave them unless the reviewer has named that appeal. The next
  // claim implies this one, which is stated apart so that it would catch a slip in
  // `overrides_exactly`.
  claim before rulings.save(_, _, saved) {
    any appealed_months.load_set_by_appeal(_, loaded_id) returned appeals {
      loaded_id == id and every month, appeal in appeals {
        new.overrides.has(appeal) or not saved.changes.has(month)
      }
    }
  }

  // The whole rule: a review names those appeals, and no other ruling.
  claim before rulings.save(_, _, saved) {
    any appealed_months.load_set_by_appeal(_, loaded_id) returned appeals {
      loaded_id == id and saved.overrides_exactly(appeals, new.overrides)
    }
  }

  claim before effects.of_review(_, _, given) { new.asks_for(given) }
  claim if succeeds {
    rulings.save.calls.size == 1 and any rulings.settle(_, reviews) returned _ {
      any review in reviews { review.decision_id == id }
    }
  }

  decision = decisions.find(edit tx, id)
  verdict = new.verdict()
  decision.check_version(new.version)

  case = cases.load(edit tx, decision.case_id)
  effect = effects.of_review(case, id, verdict) catch refusal { fail refusals.as_error(refusal) }
  set_by_appeal = appealed_months.load_set_by_appeal(edit tx, id)
  effect.check_overrides(set_by_appeal, new.overrides) catch refusal {
    fail refusals.as_error(refusal)
  }

  kind: Kind = if verdict is :confirmed { :confirmed } else { :amended }
  ruling = NewRuling { decision_id: id, kind, reason: new.reason, reviewer_id: reviewer.id }
  ruling_id = rulings.save(edit tx, ruling, effect)
  rulings.settle(edit tx, [Settlement { decision_id: id, ruling_id }])
  Created(history.load_ruling(edit tx, ruling_id))
}
