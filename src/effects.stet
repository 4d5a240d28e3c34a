// What a ruling does to its case, and when it's refused.
import sql
import time { YearMonth }
import ./casefile { Casefile }
import ./grounds { AwardMonth }

pub data Change is sql.Row { before: Int, after: Int }

pub data Effect {
  // The months of the decision that's ruled on whose amounts change.
  changes: Map<YearMonth, Change>,
  // The months of later decisions that relied on those.
  reopened: Set<AwardMonth>,
}

pub type Refusal = unknown_month | nothing_changed

spec fn is_changed(
  case: Casefile,
  decision_id: Int,
  amounts: Map<YearMonth, Int>,
  month: YearMonth,
) -> Bool {
  amounts.has(month) and amounts.get(month) != case.kroner.get(AwardMonth { decision_id, month })
}

// The amounts are for the decision's own months, and at least one of them is new.
spec fn is_new_award(case: Casefile, decision_id: Int, amounts: Map<YearMonth, Int>) -> Bool {
  (every month, _ in amounts { case.kroner.has(AwardMonth { decision_id, month }) })
    and any month, _ in amounts { is_changed(case, decision_id, amounts, month) }
}

spec fn Effect.changes_exactly(
  self,
  case: Casefile,
  decision_id: Int,
  amounts: Map<YearMonth, Int>,
) -> Bool {
  every month: YearMonth {
    @changes.has(month) == is_changed(case, decision_id, amounts, month)
      and if @changes.get(month) is some(change) {
        case.kroner.get(AwardMonth { decision_id, month }) == change.before
          and amounts.get(month) == change.after
      }
  }
}

spec fn Effect.reopens_exactly(self, case: Casefile, decision_id: Int) -> Bool {
  every later: AwardMonth {
    @reopened.has(later) == any link in case.links {
      link.target == later
        and link.source.decision_id == decision_id
        and @changes.has(link.source.month)
    }
  }
}

// The effect of giving some of a decision's months new amounts. The others keep theirs.
pub fn of_new_amounts(case: Casefile, decision_id: Int, amounts: Map<YearMonth, Int>) -> Effect {
  claim succeeds == is_new_award(case, decision_id, amounts)
  claim if succeeds { result.changes_exactly(case, decision_id, amounts) }
  claim if succeeds { result.reopens_exactly(case, decision_id) }

  var changes = Map<YearMonth, Change>()
  for month, after in amounts {
    before = case.kroner.get(AwardMonth { decision_id, month }) else fail Refusal.unknown_month
    if before != after { changes[month] = Change { before, after } }
  }

  if changes.is_empty() { fail Refusal.nothing_changed }
  affected = case.links.filter(
    link => link.source.decision_id == decision_id and changes.has(link.source.month)
  )
  Effect { changes, reopened: Set.of(affected.map(link => link.target)) }
}
