// What a ruling does to its case, and when it's refused.
import sql
import time { YearMonth }
import ./casefile { Casefile }
import ./grounds { AwardMonth, Ground, Link }

pub data Change is sql.Row { before: Int, after: Int }

pub data Effect {
  // The months of the decision that's ruled on whose amounts change.
  changes: Map<YearMonth, Change>,
  // The months that relied on those, or that a correction has linked to earlier changes.
  reopened: Set<AwardMonth>,
  // The months that an appeal sets though they already have its amount, with their kroner.
  unchanged: Map<YearMonth, Int> = Map(),
}

pub type Refusal =
  | unknown_month
  | nothing_changed
  | grounds_unsettled
  | not_reopened
  | month_not_reopened
  | wrong_overrides
  | circular_grounds
  | same_links

spec fn is_changed(
  case: Casefile,
  decision_id: Int,
  amounts: Map<YearMonth, Int>,
  month: YearMonth,
) -> Bool {
  amounts.has(month) and amounts.get(month) != case.kroner.get(AwardMonth { decision_id, month })
}

// The amounts are for the decision's own months, and at least one of them is new.
spec fn is_new_award(case: Casefile, decision_id: Int, amounts: Map<YearMonth, Int>) -> Bool {
  (every month, _ in amounts { case.kroner.has(AwardMonth { decision_id, month }) })
    and any month, _ in amounts { is_changed(case, decision_id, amounts, month) }
}

spec fn Effect.changes_exactly(
  self,
  case: Casefile,
  decision_id: Int,
  amounts: Map<YearMonth, Int>,
) -> Bool {
  every month: YearMonth {
    @changes.has(month) == is_changed(case, decision_id, amounts, month)
      and if @changes.get(month) is some(change) {
        case.kroner.get(AwardMonth { decision_id, month }) == change.before
          and amounts.get(month) == change.after
      }
  }
}

spec fn Effect.reopens_exactly(self, case: Casefile, decision_id: Int) -> Bool {
  every later: AwardMonth {
    @reopened.has(later) == any link in case.links {
      link.target == later
        and link.source.decision_id == decision_id
        and @changes.has(link.source.month)
    }
  }
}

// The effect of giving some of a decision's months new amounts. The others keep theirs.
fn of_new_amounts(case: Casefile, decision_id: Int, amounts: Map<YearMonth, Int>) -> Effect {
  claim succeeds == is_new_award(case, decision_id, amounts)
  claim if succeeds { result.changes_exactly(case, decision_id, amounts) }
  claim if succeeds { result.reopens_exactly(case, decision_id) }
  claim if succeeds { result.unchanged.is_empty() }

  var changes = Map<YearMonth, Change>()
  for month, after in amounts {
    before = case.kroner.get(AwardMonth { decision_id, month }) else fail Refusal.unknown_month
    if before != after { changes[month] = Change { before, after } }
  }

  if changes.is_empty() { fail Refusal.nothing_changed }
  affected = case.links.filter(
    link => link.source.decision_id == decision_id and changes.has(link.source.month)
  )
  Effect { changes, reopened: Set.of(affected.map(link => link.target)) }
}

// An appeal sets every month that it names, whether or not it has to change it.
pub fn of_appeal(case: Casefile, decision_id: Int, amounts: Map<YearMonth, Int>) -> Effect {
  claim succeeds == is_new_award(case, decision_id, amounts)
  claim if succeeds { result.changes_exactly(case, decision_id, amounts) }
  claim if succeeds { result.reopens_exactly(case, decision_id) }
  claim if succeeds {
    every month, kroner in result.unchanged {
      amounts.get(month) == kroner and case.kroner.get(AwardMonth { decision_id, month }) == kroner
    }
  }

  // Nothing that it granted is left off its record.
  claim if succeeds {
    every month, _ in amounts { result.changes.has(month) != result.unchanged.has(month) }
  }

  effect = of_new_amounts(case, decision_id, amounts)
  repeated = amounts.keys().filter(month => not effect.changes.has(month))
  Effect { ..effect, unchanged: Map.of(repeated, month => (month, amounts[month])) }
}

pub type Verdict = confirmed | amended(Map<YearMonth, Int>)

spec fn Verdict.fits(self, case: Casefile, decision_id: Int) -> Bool {
  match self {
    :confirmed => true
    :amended(amounts) => is_new_award(case, decision_id, amounts) and every month, _ in amounts {
      if is_changed(case, decision_id, amounts, month) {
        case.reopened.has(AwardMonth { decision_id, month })
      }
    }
  }
}

// The effect of reviewing a decision's reopened months, which all become settled.
pub fn of_review(case: Casefile, decision_id: Int, verdict: Verdict) -> Effect {
  claim succeeds == (case.is_ready_for_review(decision_id) and verdict.fits(case, decision_id))
  claim if succeeds { result.reopens_exactly(case, decision_id) }
  claim if succeeds { result.unchanged.is_empty() }
  claim if succeeds {
    match verdict {
      :confirmed => result.changes.is_empty() and result.reopened.is_empty()
      :amended(amounts) => result.changes_exactly(case, decision_id, amounts)
    }
  }

  // Nobody's settled month is disturbed by a review, so work that's finished stays finished.
  claim if succeeds {
    (every month in result.reopened {
      case.is_unsettled(month) and case.precedes(decision_id, month.decision_id)
    }) and every month, _ in result.changes { case.is_unsettled(AwardMonth { decision_id, month }) }
  }

  if case.unsettled_links().any(link => link.target.decision_id == decision_id) {
    fail Refusal.grounds_unsettled
  }

  if not case.reopened.any(month => month.decision_id == decision_id) { fail Refusal.not_reopened }
  :amended(amounts) = verdict else return Effect { changes: Map(), reopened: Set() }
  effect = of_new_amounts(case, decision_id, amounts)
  if not effect.changes.all((month, _) => case.reopened.has(AwardMonth { decision_id, month })) {
    fail Refusal.month_not_reopened
  }

  effect
}

pub spec fn Effect.overrides_exactly(
  self,
  set_by_appeal: Map<YearMonth, Int>,
  named: [Int],
) -> Bool {
  every appeal: Int {
    named.has(appeal) == any month, _ in @changes { set_by_appeal.get(month) == appeal }
  }
}

// A review has to name the appeals that set the months which it changes, and no other ruling.
pub fn Effect.check_overrides(self, set_by_appeal: Map<YearMonth, Int>, named: [Int]) {
  claim succeeds == @overrides_exactly(set_by_appeal, named)

  overridden = @changes.keys().filter_map(month => set_by_appeal.get(month))
  if Set.of(named) != Set.of(overridden) { fail Refusal.wrong_overrides }
}

// The case has this link once the decision's grounds are replaced by `relied_on`.
spec fn is_linked_after(case: Casefile, decision_id: Int, relied_on: [Ground], link: Link) -> Bool {
  grounds.describe(relied_on, decision_id, link)
    or (link.target.decision_id != decision_id and case.links.has(link))
}

spec fn changes_links(case: Casefile, decision_id: Int, relied_on: [Ground]) -> Bool {
  any link: Link {
    is_linked_after(case, decision_id, relied_on, link) != case.links.has(link)
  }
}

// Each of these decisions would rely on one of them.
spec fn is_circle_after(case: Casefile, decision_id: Int, relied_on: [Ground], ids: [Int]) -> Bool {
  not ids.is_empty() and every id in ids {
    any link: Link {
      is_linked_after(case, decision_id, relied_on, link)
        and link.target.decision_id == id
        and ids.has(link.source.decision_id)
    }
  }
}

spec fn closes_circle(case: Casefile, decision_id: Int, relied_on: [Ground]) -> Bool {
  any ids: List<Int> { is_circle_after(case, decision_id, relied_on, ids) }
}

// The effect of replacing a decision's grounds. `changed` has those of the new grounds' months that
// any ruling has ever changed.
pub fn of_correction(
  case: Casefile,
  decision_id: Int,
  relied_on: [Ground],
  changed: Set<AwardMonth>,
) -> Effect {
  claim (fails :circular_grounds) == closes_circle(case, decision_id, relied_on)
  claim succeeds
    == (changes_links(case, decision_id, relied_on)
      and not closes_circle(case, decision_id, relied_on))
  claim if succeeds { result.changes.is_empty() and result.unchanged.is_empty() }
  claim if succeeds {
    every month: AwardMonth {
      result.reopened.has(month) == any link: Link {
        link.target == month
          and grounds.describe(relied_on, decision_id, link)
          and not case.links.has(link)
          and changed.has(link.source)
      }
    }
  }

  // No month comes to rely on a changed one unnoticed, and no other decision is disturbed.
  claim if succeeds {
    (every link: Link {
      if is_linked_after(case, decision_id, relied_on, link) and changed.has(link.source) {
        case.links.has(link) or result.reopened.has(link.target)
      }
    }) and every month in result.reopened { month.decision_id == decision_id }
  }

  if would_close_circle(case, decision_id, relied_on) { fail Refusal.circular_grounds }
  before = Set.of(case.links.filter(link => link.target.decision_id == decision_id))
  after = Set.of(grounds.links_of(relied_on, decision_id))
  prove every link: Link {
    before.has(link) == (case.links.has(link) and link.target.decision_id == decision_id)
  }

  prove every link: Link {
    after.has(link) == grounds.describe(relied_on, decision_id, link)
  }

  if after == before { fail Refusal.same_links }
  Effect { changes: Map(), reopened: reopened_by_added_links(before, after, changed) }
}

fn reopened_by_added_links(
  before: Set<Link>,
  after: Set<Link>,
  changed: Set<AwardMonth>,
) -> Set<AwardMonth> {
  claim every month: AwardMonth {
    result.has(month) == any link in after {
      link.target == month and not before.has(link) and changed.has(link.source)
    }
  }

  affected = after.keys().filter(link => not before.has(link) and changed.has(link.source))
  Set.of(affected.map(link => link.target))
}

fn would_close_circle(case: Casefile, decision_id: Int, relied_on: [Ground]) -> Bool {
  claim result == closes_circle(case, decision_id, relied_on)

  others = case.links.filter(link => link.target.decision_id != decision_id)
  links = others + grounds.links_of(relied_on, decision_id)

  prove every ids: List<Int> {
    casefile.is_circle(ids, links) == is_circle_after(case, decision_id, relied_on, ids)
  }

  casefile.check_for_circle(links) catch circle {
    prove is_circle_after(case, decision_id, relied_on, circle.ids)
    return true
  }

  false
}
