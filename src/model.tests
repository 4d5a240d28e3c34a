// A slow, plain model of the agency, written from SPEC.md and NOTES.md. It calls none of the
// server's code. A month is a number, and a ruling's id counts from 1.

pub type Amounts = Map<Int, Int>  // The kroner for each month.

pub data Reliance { on: Int, from: Int, through: Int, lag: Size }

pub data ModelDecision {
  case_id: Int,
  kroner: Amounts,
  relies: List<Reliance>,
  reopened_by: Map<Int, List<Int>> = Map(),  // For each reopened month, the rulings that did it.
  set_by_appeal: Map<Int, Int> = Map(),      // For each month that an appeal granted, that ruling.
  changed_by: Map<Int, List<Int>> = Map(),   // For each month, every ruling that has changed it.
  version: Int = 1,
  has_unread_news: Bool = false,
}

pub data ModelRuling {
  before: Amounts = Map(),
  after: Amounts = Map(),
  unchanged: Amounts = Map(),
  reopened: Set<(Int, Int)> = Set(),  // Decisions and months.
  settled: Map<Int, List<Int>> = Map(),
  follows: Set<Int> = Set(),
  overrides: Set<Int> = Set(),
  relied_before: List<Reliance> = [],
  relies_after: List<Reliance> = [],
}

// The code of every rule that a request breaks. The server may give any one of them.
pub data Refused { codes: List<Text> }

pub data Model { decisions: Map<Int, ModelDecision> = Map(), ruling_count: Int = 0 }

fn refuse_if_any(faults: [(Bool, Str)]) {
  var codes = List<Text>()
  for (is_broken, code) in faults {
    if is_broken { codes.push(code) }
  }

  if not codes.is_empty() { fail Refused { codes } }
}

pub fn Reliance.months(self) -> List<Int> { List.filled_by(@through - @from + 1, n => @from + n) }

fn Reliance.feeds(self, month: Int) -> Bool { @from <= month - @lag <= @through }

// The other decisions whose review could still affect this month.
pub fn Model.waits_for(self, id: Int, month: Int) -> List<Int> {
  @decisions[id].relies
    .filter(reliance => reliance.feeds(month) and @may_change(reliance.on, month - reliance.lag))
    .map(reliance => reliance.on)
}

pub fn Model.may_change(self, id: Int, month: Int) -> Bool {
  @decisions[id].reopened_by.has(month) or not @waits_for(id, month).is_empty()
}

pub fn Model.check_new(self, new: ModelDecision) {
  for reliance in new.relies {
    earlier = @decisions[reliance.on]
    refuse_if_any([
      (earlier.case_id != new.case_id, "unknown_ground"),
      (reliance.months().any(month => not earlier.kroner.has(month)), "unknown_ground"),
      (reliance.months().any(month => not new.kroner.has(month + reliance.lag)), "outside_award"),
    ])
  }

  refuse_if_any([(new.relies.any(reliance => @decisions[reliance.on].has_unread_news), "stale")])
}

pub fn Model.mark_as_read(edit self, id: Int) { @decisions[id].has_unread_news = false }

fn ModelDecision.months_changed_by(self, amounts: Amounts) -> List<Int> {
  amounts.keys().filter(month => @kroner.get(month) != amounts.get(month))
}

pub fn ModelDecision.appeals_changed_by(self, amounts: Amounts) -> Set<Int> {
  Set.of(@months_changed_by(amounts).filter_map(month => @set_by_appeal.get(month)))
}

pub fn Model.overturn(edit self, id: Int, amounts: Amounts) -> ModelRuling {
  decision = @decisions[id]
  refuse_if_any([(decision.has_unread_news, "stale")])
  refuse_if_any([
    (amounts.keys().any(month => not decision.kroner.has(month)), "unknown_month"),
    (decision.months_changed_by(amounts).is_empty(), "nothing_changed"),
  ])

  var ruling = @rule(id, amounts)
  for month, kroner in amounts {
    @decisions[id].set_by_appeal[month] = @ruling_count
    if decision.kroner[month] == kroner { ruling.unchanged[month] = kroner }
  }

  ruling
}

// Amends these months, or confirms the decision if there are none.
pub fn Model.review(edit self, id: Int, amounts: Amounts, named: [Int]) -> ModelRuling {
  decision = @decisions[id]
  changed = decision.months_changed_by(amounts)
  refuse_if_any([
    (decision.has_unread_news, "stale"),
    (decision.reopened_by.is_empty(), "not_reopened"),
    (decision.kroner.any((month, _) => not @waits_for(id, month).is_empty()), "grounds_unsettled"),
    (changed.any(month => not decision.kroner.has(month)), "unknown_month"),
    (changed.any(month => not decision.reopened_by.has(month)), "month_not_reopened"),
    (changed.is_empty() and not amounts.is_empty(), "nothing_changed"),
  ])

  overrides = Set.of(named)
  refuse_if_any([(overrides != decision.appeals_changed_by(amounts), "wrong_overrides")])

  @decisions[id].set_by_appeal.retain((month, _) => not changed.has(month))
  settled = replace(edit @decisions[id].reopened_by, Map())
  follows = Set.of(settled.values().flat_map(rulings => rulings))
  ModelRuling { ..@rule(id, amounts), settled, follows, overrides }
}

pub fn Model.is_queued(self, id: Int) -> Bool {
  @decisions[id].kroner.any((month, _) => @may_change(id, month))
}

// Reviews the listed decisions one at a time, and keeps the result only if every review is allowed.
pub fn Model.confirm_all(edit self, case_id: Int, listed: [Int]) -> List<(Int, ModelRuling)> {
  refuse_if_any([(listed.any(id => @decisions[id].case_id != case_id), "unknown_decision")])
  refuse_if_any([(Set.of(listed).size < listed.size, "repeated_decision")])
  refuse_if_any([(listed.any(id => @decisions[id].has_unread_news), "stale")])
  reopened = listed.filter(id => not @decisions[id].reopened_by.is_empty())
  refuse_if_any([(reopened.is_empty() or listed.any(id => not @is_queued(id)), "not_reopened")])

  var trial = copy self, rulings = List<(Int, ModelRuling)>()
  for id in @in_order(case_id) {
    if reopened.has(id) { rulings.push((id, trial.review(id, Map(), []))) }
  }

  self = trial
  rulings
}

// Each has the decision that's relied on, its month, and this decision's month.
fn ModelDecision.links(self) -> Set<(Int, Int, Int)> {
  Set.of(@relies.flat_map(each => each.months().map(month => (each.on, month, month + each.lag))))
}

fn Model.leads_to(self, id: Int, goal: Int) -> Bool {
  id == goal or @decisions[id].relies.any(reliance => @leads_to(reliance.on, goal))
}

pub fn Model.correct(edit self, id: Int, relies: [Reliance]) -> ModelRuling {
  before = @decisions[id]
  var after = ModelDecision { ..before, relies, version: before.version + 1, has_unread_news: true }
  @check_new(after)
  refuse_if_any([(before.has_unread_news, "stale")])
  refuse_if_any([(relies.any(reliance => @leads_to(reliance.on, id)), "circular_grounds")])
  refuse_if_any([(after.links() == before.links(), "nothing_changed")])

  @ruling_count += 1
  var ruling = ModelRuling { relied_before: before.relies, relies_after: relies }
  for (on, source, month) in after.links().difference(before.links()) {
    changed_by = @decisions[on].changed_by.get(source) else continue
    ruling.follows.extend(changed_by)
    ruling.reopened.add((id, month))
    after.reopened_by.get_or_insert(month, []).push(@ruling_count)
  }

  @decisions[id] = after
  ruling
}

pub fn Model.in_order(self, case_id: Int) -> List<Int> {
  ids = @decisions.keys().filter(id => @decisions[id].case_id == case_id).sorted()
  var taken = List<Int>()
  while taken.size < ids.size {
    lowest = ids.first_where(
      id => not taken.has(id) and @decisions[id].relies.all(each => taken.has(each.on))
    )
    taken.push(lowest else panic("the model has a circle"))
  }

  taken
}

fn Model.rule(edit self, id: Int, amounts: Amounts) -> ModelRuling {
  @ruling_count += 1
  var ruling = ModelRuling {}
  for month in @decisions[id].months_changed_by(amounts) {
    ruling.before[month] = replace(edit @decisions[id].kroner[month], amounts[month])
    ruling.after[month] = amounts[month]
    @decisions[id].changed_by.get_or_insert(month, []).push(@ruling_count)
    for later_id, later in @decisions {
      for reliance in later.relies {
        if reliance.on == id and reliance.months().has(month) {
          ruling.reopened.add((later_id, month + reliance.lag))
        }
      }
    }
  }

  for (later_id, month) in ruling.reopened {
    @decisions[later_id].reopened_by.get_or_insert(month, []).push(@ruling_count)
  }

  for touched in Set.of(ruling.reopened.map(each => each.0) + [id]) {
    @decisions[touched].version += 1
    @decisions[touched].has_unread_news = true
  }

  ruling
}
