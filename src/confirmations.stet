// A list of confirmations reviews several of a case's decisions in one request, all or none.
import error
import json { Json }
import server/db { Tx }
import server/http { Created }
import server/verbs { Verbs }
import ./access { Reviewer }
import ./casefile { Casefile }
import ./cases
import ./decisions
import ./effects { Effect }
import ./grounds { AwardMonth }
import ./history { FullRuling }
import ./queue { Item }
import ./ruling_specs
import ./rulings { NewRuling, Reason, Settlement }

pub fn add_routes(edit router: http.Router<Text>) {
  // With `change`, a repeat would get 409 if the reply was over 1 MiB, as a long list's can be.
  router.change_then("POST /cases/:case_id/confirmations", record_confirmations, show_confirmations)
}

// ## The request and its answer

// `version` is the decision's, as the sender read it.
pub data Listed is Json { decision_id: Int, version: Int }

type DecisionList = List<Listed> where 1 <= it.size <= 200

data NewConfirmations is Json { reason: Reason, decisions: DecisionList }

spec fn NewConfirmations.lists(self, decision_id: Int) -> Bool {
  any each in @decisions { each.decision_id == decision_id }
}

// Returns the new rulings' ids.
fn record_confirmations(
  reviewer: Reviewer,
  edit tx: Tx,
  case_id: Int,
  new: NewConfirmations,
) -> http.Noted<db.NoNote, List<Int>> {
  claim before rulings.save(_, saved, effect) {
    saved.reviewer_id == reviewer.id
      and saved.reason == new.reason
      and saved.kind is :confirmed
      and effect.changes.is_empty()
      and effect.reopened.is_empty()
  }

  claim before rulings.save(_, saved, _) {
    were_listed_at_current(case_id, new.decisions) and new.lists(saved.decision_id)
  }

  claim before rulings.settle(_, settled) {
    every review in settled { new.lists(review.decision_id) }
  }

  claim before in_turn(given, ids) {
    ids == new.decisions.map(each => each.decision_id)
      and any cases.load(_, id) returned loaded { id == case_id and identical(loaded, given) }
  }

  // They're saved in turn, and none is left out.
  claim before rulings.save(_, saved, _) {
    any in_turn(_, _) returned ids { ids.get(rulings.save.calls.size) == saved.decision_id }
  }

  claim if succeeds {
    any in_turn(_, _) returned ids {
      rulings.save.calls.size == ids.size and any rulings.settle(_, settled) returned _ {
        settled.map(review => review.decision_id) == ids
      }
    }
  }

  cases.check_exists(edit tx, case_id)
  check_listed(edit tx, case_id, new.decisions)

  case = cases.load(edit tx, case_id)
  listed = new.decisions.map(each => each.decision_id)
  confirmed = in_turn(case, listed) catch refusal { fail as_error(refusal) }

  var reviews = List<Settlement>()
  for turn, decision_id in confirmed {
    invariant rulings.save.calls.size == turn and reviews.size == turn
    invariant every at, review in reviews { review.decision_id == confirmed[at] }
    invariant every review in reviews { ruling_specs.was_saved(review) }
    invariant every earlier in confirmed[..turn] { ruling_specs.was_confirmed(earlier) }

    ruling = NewRuling {
      decision_id,
      kind: :confirmed,
      reason: new.reason,
      reviewer_id: reviewer.id,
    }

    effect = Effect { changes: Map(), reopened: Set() }
    prove confirmed.has(decision_id) and new.lists(decision_id)
    prove ruling_specs.was_up_to_date(ruling)
    prove ruling_specs.is_next_in_list(ruling, effect)
    ruling_id = rulings.save(edit tx, ruling, effect)
    reviews.push(Settlement { decision_id, ruling_id })
  }

  rulings.settle(edit tx, reviews)
  http.Noted { note: (), reply: reviews.map(review => review.ruling_id) }
}

spec fn were_listed_at_current(case_id: Int, listed: [Listed]) -> Bool {
  any decisions.load_versions(_, _) returned current {
    every each in listed {
      current.get(each.decision_id) is some(found)
        and found.case_id == case_id
        and found.version == each.version
    }
  }
}

// Fails with 400 unless each entry names a different decision in the case, and then with 409 unless
// each quotes its current version.
pub fn check_listed(edit tx: Tx, case_id: Int, listed: [Listed]) {
  claim if succeeds { were_listed_at_current(case_id, listed) }

  ids = listed.map(each => each.decision_id)
  current = decisions.load_versions(edit tx, ids)
  if ids.find_where(id => current.get(id)?.case_id != case_id) is some(at) {
    fail error.bad_request("decisions[{at}] isn't in this case", code: "unknown_decision")
  }

  for at, id in ids {
    error.check(
      not ids[..at].has(id),
      "decisions[{at}] repeats an earlier entry's decision",
      code: "repeated_decision",
    )
  }

  if listed.find_where(each => current[each.decision_id].version != each.version) is some(at) {
    fail error.conflict("decisions[{at}] has to quote the current version", code: "stale")
  }
}

fn as_error(refusal: ListRefusal) -> error.Error {
  match refusal {
    :not_queued(at) => error.conflict("decisions[{at}] isn't in the queue", code: "not_reopened")
    :none_reopened => error.conflict("no listed decision has reopened months", code: "not_reopened")
    :still_waiting(at) => error.conflict(
      "decisions[{at}] waits for a reopened decision that isn't listed",
      code: "grounds_unsettled",
    )
  }
}

data Confirmations is Json { items: List<FullRuling> }

fn show_confirmations(_: Reviewer, edit tx: Tx, ruling_ids: List<Int>) -> Created<Confirmations>? {
  Created(Confirmations { items: ruling_ids.map(id => history.load_ruling(edit tx, id)) })
}

// ## Which decisions are confirmed, and in what order

// `at` is the position in the list of the first decision that's at fault.
type ListRefusal = not_queued(at: Int) | none_reopened | still_waiting(at: Int)

spec fn is_queued(case: Casefile, id: Int) -> Bool {
  any month: AwardMonth { month.decision_id == id and case.is_unsettled(month) }
}

spec fn is_reopened(case: Casefile, id: Int) -> Bool {
  any month in case.reopened { month.decision_id == id }
}

spec fn is_waiting(case: Casefile, id: Int) -> Bool {
  any link in case.links {
    link.target.decision_id == id and case.is_unsettled(link.source)
  }
}

spec fn is_in_order(case: Casefile, ids: [Int]) -> Bool {
  every later in 0..ids.size {
    every earlier in 0..later { case.precedes(ids[earlier], ids[later]) }
  }
}

spec fn are_reopened_among(case: Casefile, listed: [Int], ids: [Int]) -> Bool {
  every id: Int { ids.has(id) == (listed.has(id) and is_reopened(case, id)) }
}

spec fn is_ready_after(case: Casefile, confirmed: [Int], id: Int) -> Bool {
  every then: Casefile {
    if then.is_after_confirming(case, confirmed) { then.is_ready_for_review(id) }
  }
}

// Returns the listed decisions that have reopened months, in the queue's order. One may wait for
// others in the list, since those are confirmed before it, but not for any that's left out.
pub fn in_turn(case: Casefile, listed: [Int]) -> List<Int> {
  claim succeeds
    == ((every id in listed { is_queued(case, id) })
      and (any id in listed { is_reopened(case, id) })
      and every id in listed {
        if is_reopened(case, id) { not is_waiting(case.after_confirming(listed), id) }
      })

  claim if succeeds {
    are_reopened_among(case, listed, result) and is_in_order(case, result)
  }

  // None is confirmed that couldn't have been reviewed alone, once those before it had been.
  claim if succeeds {
    every turn, id in result { is_ready_after(case, result[..turn], id) }
  }

  items = queue.items(case)
  queued = queued_ids(case, items)
  if listed.find_where(id => not queued.has(id)) is some(at) { fail ListRefusal.not_queued(at) }

  confirmed = reopened_among(case, items, listed)
  if confirmed.is_empty() { fail ListRefusal.none_reopened }
  prove confirmed.has(confirmed[0])

  after = case.after_confirming(listed)
  waiting = waiting_ids(after)
  if listed.find_where(id => confirmed.has(id) and waiting.has(id)) is some(at) {
    prove listed.has(listed[at]) and is_reopened(case, listed[at]) and is_waiting(after, listed[at])
    fail ListRefusal.still_waiting(at)
  }

  prove every id in confirmed { listed.has(id) and not is_waiting(after, id) }
  prove every turn, id in confirmed { is_ready_after(case, confirmed[..turn], id) } by {
    prove every before: Casefile {
      if before.is_after_confirming(case, confirmed[..turn]) { before.is_ready_for_review(id) }
    } by {
      if before.is_after_confirming(case, confirmed[..turn]) {
        is_ready_in_turn(case, listed, confirmed, turn, before, after)
      }
    }
  }

  confirmed
}

spec fn are_items_of(items: [Item], case: Casefile) -> Bool {
  (every item in items { item.is_exact(case) })
    and (every month: AwardMonth {
      if case.is_unsettled(month) {
        any item in items { item.decision_id == month.decision_id }
      }
    })
    and every later in 0..items.size {
      every earlier in 0..later {
        case.precedes(items[earlier].decision_id, items[later].decision_id)
      }
    }
}

fn queued_ids(case: Casefile, items: [Item]) -> Set<Int> {
  proved require are_items_of(items, case)
  claim every id: Int { result.has(id) == is_queued(case, id) }

  prove every item in items { is_queued(case, item.decision_id) } by { item_is_queued(case, item) }
  Set.of(items.map(item => item.decision_id))
}

proof fn item_is_queued(case: Casefile, item: Item) {
  require item.is_exact(case)
  claim is_queued(case, item.decision_id)
  claim item.reopened.is_empty() != is_reopened(case, item.decision_id)

  prove if item.reopened.first() is some(month) {
    item.reopened.has(month) and case.is_unsettled(month)
  }

  prove if item.waiting.first() is some(link) {
    item.waiting.has(link) and case.is_unsettled(link.target)
  }
}

fn reopened_among(case: Casefile, items: [Item], listed: [Int]) -> List<Int> {
  proved require are_items_of(items, case)
  claim are_reopened_among(case, listed, result)
  claim is_in_order(case, result)

  prove every item in items {
    item.reopened.is_empty() != is_reopened(case, item.decision_id)
  } by {
    item_is_queued(case, item)
  }

  items
    .filter(item => listed.has(item.decision_id) and not item.reopened.is_empty())
    .map(item => item.decision_id)
}

fn waiting_ids(case: Casefile) -> Set<Int> {
  claim every id: Int { result.has(id) == is_waiting(case, id) }

  Set.of(case.unsettled_links().map(link => link.target.decision_id))
}

// Confirming the decisions after this one can't have settled anything that it waited for.
proof fn is_ready_in_turn(
  case: Casefile,
  listed: [Int],
  confirmed: [Int],
  turn: Int,
  before: Casefile,
  after: Casefile,
) {
  require 0 <= turn < confirmed.size
  require are_reopened_among(case, listed, confirmed) and is_in_order(case, confirmed)
  require before.is_after_confirming(case, confirmed[..turn])
    and after.is_after_confirming(case, listed)
  require not is_waiting(after, confirmed[turn])
  claim before.is_ready_for_review(confirmed[turn])

  id = confirmed[turn]
  prove confirmed.has(id) and not confirmed[..turn].has(id)
  prove every other in confirmed {
    if case.precedes(other, id) { confirmed[..turn].has(other) }
  }

  prove every other in confirmed[..turn] { confirmed.has(other) }
  prove every each: AwardMonth {
    if before.precedes(each.decision_id, id) {
      before.reopened.has(each) == after.reopened.has(each)
    }
  }

  prove every link in before.links {
    if link.target.decision_id == id { not before.is_unsettled(link.source) }
  } by {
    if link.target.decision_id == id {
      casefile.later_months_are_ignored(before, after, id, link.source)
    }
  }
}
