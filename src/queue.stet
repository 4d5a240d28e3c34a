// The review queue. It isn't stored, but follows from the reopened months, so a branch leaves it as
// soon as nothing above it is unsettled.
import ./casefile { Casefile }
import ./grounds { AwardMonth, Link }

pub data Item {
  decision_id: Int,
  reopened: List<AwardMonth>,
  // The links to this decision from months that are still unsettled.
  waiting: List<Link>,
}

pub fn Item.is_ready(self) -> Bool { @waiting.is_empty() }

// Returns the decisions that have unsettled months, each after all that it relied on.
pub fn items(case: Casefile) -> List<Item> {
  claim every later in 0..result.size {
    every earlier in 0..later {
      case.precedes(result[earlier].decision_id, result[later].decision_id)
    }
  }

  // It has exactly the unsettled months.
  claim every month: AwardMonth {
    if case.is_unsettled(month) {
      any item in result { item.decision_id == month.decision_id }
    }
  }

  claim every item in result { item.is_exact(case) }

  claim every item in result {
    item.is_ready() == case.is_ready_for_review(item.decision_id)
  }

  // Reviewers are never stuck.
  claim if result.first() is some(first) { first.is_ready() }

  reopened = reopened_by_decision(case)
  waiting = waiting_by_decision(case)
  ids = case.in_order(Set.of(reopened.keys() + waiting.keys()))
  prove every id: Int { ids.has(id) == (reopened.has(id) or waiting.has(id)) }
  queue = ids.map(decision_id => Item {
    decision_id,
    reopened: reopened.get(decision_id) else [],
    waiting: waiting.get(decision_id) else [],
  })

  prove every month: AwardMonth {
    if case.is_unsettled(month) { ids.has(month.decision_id) }
  }

  prove every id in ids {
    any item in queue { item.decision_id == id }
  }

  prove every item in queue { item.is_exact(case) }
  prove every item in queue {
    item.is_ready() == case.is_ready_for_review(item.decision_id)
  } by {
    exact_item_shows_readiness(case, item)
  }

  // A link that the first item waited for would come from an earlier item.
  prove if queue.size > 0 and queue[0].waiting.size > 0 {
    ids.has(queue[0].waiting[0].source.decision_id)
  }

  prove every id in ids { not case.precedes(id, ids[0]) }
  queue
}

fn reopened_by_decision(case: Casefile) -> Map<Int, List<AwardMonth>> {
  claim every month in case.reopened {
    result.get(month.decision_id) is some(group) and group.has(month)
  }

  claim every id, group in result {
    not group.is_empty()
      and every month in group { month.decision_id == id and case.reopened.has(month) }
  }

  case.reopened.keys().group_by(month => month.decision_id)
}

fn waiting_by_decision(case: Casefile) -> Map<Int, List<Link>> {
  claim every link in case.links {
    if case.is_unsettled(link.source) {
      result.get(link.target.decision_id) is some(group) and group.has(link)
    }
  }

  claim every id, group in result {
    not group.is_empty() and every link in group {
      link.target.decision_id == id and case.links.has(link) and case.is_unsettled(link.source)
    }
  }

  case.unsettled_links().group_by(link => link.target.decision_id)
}

pub spec fn Item.is_exact(self, case: Casefile) -> Bool {
  @reopened.size + @waiting.size > 0
    and (every month: AwardMonth {
      @reopened.has(month) == (month.decision_id == @decision_id and case.reopened.has(month))
    })
    and every link: Link {
      @waiting.has(link)
        == (link.target.decision_id == @decision_id
          and case.links.has(link)
          and case.is_unsettled(link.source))
    }
}

proof fn exact_item_shows_readiness(case: Casefile, item: Item) {
  require item.is_exact(case)
  claim item.is_ready() == case.is_ready_for_review(item.decision_id)

  prove if item.waiting.first() is some(link) { item.waiting.has(link) }
}
