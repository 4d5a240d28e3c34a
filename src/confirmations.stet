// Which decisions a list of confirmations rules on, in what order, and when it's refused.
import ./casefile { Casefile }
import ./queue

// `at` is the position in the list of the first decision that's at fault.
pub type ListRefusal = not_queued(at: Int) | none_reopened | still_waiting(at: Int)

// Returns the listed decisions that have reopened months, in the queue's order. One may wait for
// others in the list, since those are confirmed before it, but not for any that's left out.
pub fn in_turn(case: Casefile, listed: [Int]) -> List<Int> {
  items = queue.items(case)
  queued = Set.of(items.map(item => item.decision_id))
  if listed.find_where(id => not queued.has(id)) is some(at) { fail ListRefusal.not_queued(at) }

  confirmed = items
    .filter(item => listed.has(item.decision_id) and not item.reopened.is_empty())
    .map(item => item.decision_id)
  if confirmed.is_empty() { fail ListRefusal.none_reopened }

  unsettled = case.after_confirming(listed).unsettled_links()
  waiting = Set.of(unsettled.map(link => link.target.decision_id))
  if listed.find_where(id => confirmed.has(id) and waiting.has(id)) is some(at) {
    fail ListRefusal.still_waiting(at)
  }

  confirmed
}
