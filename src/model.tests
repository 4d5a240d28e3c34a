// A slow, plain model of one case, written from SPEC.md. It calls none of the server's code.
// Decisions and months are counted from 0.

pub const month_count = 5

pub data Reliance { on: Int, from: Int, through: Int, lag: Size }

pub data ModelDecision {
  relies: List<Reliance>,
  kroner: [Int; month_count] = [0; month_count],
  is_reopened: [Bool; month_count] = [false; month_count],
}

pub data Model { decisions: List<ModelDecision> = [] }

fn Reliance.feeds(self, month: Int) -> Bool { @from <= month - @lag <= @through }

// The earlier decisions whose review could still affect this month.
pub fn Model.waits_for(self, decision: Int, month: Int) -> List<Int> {
  @decisions[decision].relies
    .filter(reliance => reliance.feeds(month) and @may_change(reliance.on, month - reliance.lag))
    .map(reliance => reliance.on)
}

pub fn Model.may_change(self, decision: Int, month: Int) -> Bool {
  @decisions[decision].is_reopened[month] or not @waits_for(decision, month).is_empty()
}

// Gives these months a new amount. Returns false if that changes nothing.
pub fn Model.overturn(edit self, decision: Int, months: [Int], kroner: Int) -> Bool {
  changed = months.filter(month => @decisions[decision].kroner[month] != kroner)
  for month in changed {
    @decisions[decision].kroner[month] = kroner
    for edit later in @decisions {
      for reliance in later.relies {
        if reliance.on == decision and reliance.from <= month <= reliance.through {
          later.is_reopened[month + reliance.lag] = true
        }
      }
    }
  }

  not changed.is_empty()
}

// Amends these months, or confirms the decision if there are none. Returns false if it's refused.
pub fn Model.review(edit self, decision: Int, months: [Int], kroner: Int) -> Bool {
  before = @decisions[decision]
  if not before.is_reopened.has(true) { return false }
  for month in 0..month_count {
    if not @waits_for(decision, month).is_empty() { return false }
  }

  if months.any(month => before.kroner[month] != kroner and not before.is_reopened[month]) {
    return false
  }

  if not months.is_empty() and not @overturn(decision, months, kroner) { return false }
  @decisions[decision].is_reopened = [false; month_count]
  true
}
