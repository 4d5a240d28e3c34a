// Which decisions a list of confirmations rules on, in what order, and when it's refused.
import ./casefile { Casefile }
import ./grounds { AwardMonth }
import ./queue { Item }

// `at` is the position in the list of the first decision that's at fault.
pub type ListRefusal = not_queued(at: Int) | none_reopened | still_waiting(at: Int)

spec fn is_queued(case: Casefile, id: Int) -> Bool {
  any month: AwardMonth { month.decision_id == id and case.is_unsettled(month) }
}

spec fn is_reopened(case: Casefile, id: Int) -> Bool {
  any month in case.reopened { month.decision_id == id }
}

spec fn is_waiting(case: Casefile, id: Int) -> Bool {
  any link in case.links {
    link.target.decision_id == id and case.is_unsettled(link.source)
  }
}

spec fn is_in_order(case: Casefile, ids: [Int]) -> Bool {
  every later in 0..ids.size {
    every earlier in 0..later { case.precedes(ids[earlier], ids[later]) }
  }
}

spec fn are_reopened_among(case: Casefile, listed: [Int], ids: [Int]) -> Bool {
  every id: Int { ids.has(id) == (listed.has(id) and is_reopened(case, id)) }
}

spec fn is_ready_after(case: Casefile, confirmed: [Int], id: Int) -> Bool {
  every then: Casefile {
    if then.is_after_confirming(case, confirmed) { then.is_ready_for_review(id) }
  }
}

// Returns the listed decisions that have reopened months, in the queue's order. One may wait for
// others in the list, since those are confirmed before it, but not for any that's left out.
pub fn in_turn(case: Casefile, listed: [Int]) -> List<Int> {
  claim succeeds
    == ((every id in listed { is_queued(case, id) })
      and (any id in listed { is_reopened(case, id) })
      and every id in listed {
        if is_reopened(case, id) { not is_waiting(case.after_confirming(listed), id) }
      })

  claim if succeeds {
    are_reopened_among(case, listed, result) and is_in_order(case, result)
  }

  // None is confirmed that couldn't have been reviewed alone, once those before it had been.
  claim if succeeds {
    every turn, id in result { is_ready_after(case, result[..turn], id) }
  }

  items = queue.items(case)
  queued = queued_ids(case, items)
  if listed.find_where(id => not queued.has(id)) is some(at) { fail ListRefusal.not_queued(at) }

  confirmed = reopened_among(case, items, listed)
  if confirmed.is_empty() { fail ListRefusal.none_reopened }
  prove confirmed.has(confirmed[0])

  after = case.after_confirming(listed)
  waiting = waiting_ids(after)
  if listed.find_where(id => confirmed.has(id) and waiting.has(id)) is some(at) {
    prove listed.has(listed[at]) and is_reopened(case, listed[at]) and is_waiting(after, listed[at])
    fail ListRefusal.still_waiting(at)
  }

  prove every id in confirmed { listed.has(id) and not is_waiting(after, id) }
  prove every turn, id in confirmed { is_ready_after(case, confirmed[..turn], id) } by {
    prove every before: Casefile {
      if before.is_after_confirming(case, confirmed[..turn]) { before.is_ready_for_review(id) }
    } by {
      if before.is_after_confirming(case, confirmed[..turn]) {
        is_ready_in_turn(case, listed, confirmed, turn, before, after)
      }
    }
  }

  confirmed
}

spec fn are_items_of(items: [Item], case: Casefile) -> Bool {
  (every item in items { item.is_exact(case) })
    and (every month: AwardMonth {
      if case.is_unsettled(month) {
        any item in items { item.decision_id == month.decision_id }
      }
    })
    and every later in 0..items.size {
      every earlier in 0..later {
        case.precedes(items[earlier].decision_id, items[later].decision_id)
      }
    }
}

fn queued_ids(case: Casefile, items: [Item]) -> Set<Int> {
  proved require are_items_of(items, case)
  claim every id: Int { result.has(id) == is_queued(case, id) }

  prove every item in items { is_queued(case, item.decision_id) } by { item_is_queued(case, item) }
  Set.of(items.map(item => item.decision_id))
}

proof fn item_is_queued(case: Casefile, item: Item) {
  require item.is_exact(case)
  claim is_queued(case, item.decision_id)
  claim item.reopened.is_empty() != is_reopened(case, item.decision_id)

  prove if item.reopened.first() is some(month) {
    item.reopened.has(month) and case.is_unsettled(month)
  }

  prove if item.waiting.first() is some(link) {
    item.waiting.has(link) and case.is_unsettled(link.target)
  }
}

fn reopened_among(case: Casefile, items: [Item], listed: [Int]) -> List<Int> {
  proved require are_items_of(items, case)
  claim are_reopened_among(case, listed, result)
  claim is_in_order(case, result)

  prove every item in items {
    item.reopened.is_empty() != is_reopened(case, item.decision_id)
  } by {
    item_is_queued(case, item)
  }

  items
    .filter(item => listed.has(item.decision_id) and not item.reopened.is_empty())
    .map(item => item.decision_id)
}

fn waiting_ids(case: Casefile) -> Set<Int> {
  claim every id: Int { result.has(id) == is_waiting(case, id) }

  Set.of(case.unsettled_links().map(link => link.target.decision_id))
}

// Confirming the decisions after this one can't have settled anything that it waited for.
proof fn is_ready_in_turn(
  case: Casefile,
  listed: [Int],
  confirmed: [Int],
  turn: Int,
  before: Casefile,
  after: Casefile,
) {
  require 0 <= turn < confirmed.size
  require are_reopened_among(case, listed, confirmed) and is_in_order(case, confirmed)
  require before.is_after_confirming(case, confirmed[..turn])
    and after.is_after_confirming(case, listed)
  require not is_waiting(after, confirmed[turn])
  claim before.is_ready_for_review(confirmed[turn])

  id = confirmed[turn]
  prove confirmed.has(id) and not confirmed[..turn].has(id)
  prove every other in confirmed {
    if case.precedes(other, id) { confirmed[..turn].has(other) }
  }

  prove every other in confirmed[..turn] { confirmed.has(other) }
  prove every each: AwardMonth {
    if before.precedes(each.decision_id, id) {
      before.reopened.has(each) == after.reopened.has(each)
    }
  }

  prove every link in before.links {
    if link.target.decision_id == id { not before.is_unsettled(link.source) }
  } by {
    if link.target.decision_id == id {
      casefile.later_months_are_ignored(before, after, id, link.source)
    }
  }
}
