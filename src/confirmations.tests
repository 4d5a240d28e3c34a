import json
import keys
import tasks
import server/scenarios { Reply, wait }
import ./office { Desk, admin, item_fields, test_keys, with_server }
import ./samples { award_month, diamond, ground, link, period, rate }

with scenarios
with Keys, keys.KeyChecks = test_keys()

// ## Through the server

// The ids that `after_the_appeal` gives its decisions, and its appeal.
const a = 1
const b = 2
const c = 3
const d = 4
const e = 5
const p = 1

// The whole queue, at its versions after the appeal.
const as_read: List<(Int, Int)> = [(b, 2), (c, 2), (d, 1), (e, 2)]

// Leaves b and e ready, c reopened but waiting for b, and d only at risk.
fn after_the_appeal(scene: fn(Desk)) {
  with_server(() => {
    desk = Desk()
    expect desk.record_year(20_000) == a
    expect desk.record_year(900, [a]) == b
    expect desk.record_year(100, [a, b]) == c
    expect desk.record_year(50, [c]) == d
    expect desk.record_year(50, [a]) == e
    expect desk.appeal(a, [rate(3, 5, 22_000)]).int_at("id") == p
    expect desk.queue().map(entry => (entry.decision_id, entry.version)) == as_read
    scene(desk)
  })
}

fn confirmed_by(reply: Reply) -> List<Int> {
  expect reply.status() == 201
  item_fields(reply, "decision_id")
}

fn ruling_ids(desk: Desk) -> List<Int> {
  item_fields(desk.caseworker.get("/cases/{desk.case_id}/rulings"), "id")
}

// `at` is the entry that the refusal has to name, or none if it's about the whole list.
fn expect_refused_list(reply: Reply, status: Int, code: Str, at: Int? = none) {
  expect reply.status() == status and reply.text_at("code") == code
  expect reply.contains(if at is some(index) { "decisions[{index}]" } else { "no listed decision" })
}

test "a whole queue is confirmed in its own order, with a ruling for each reopened decision" {
  after_the_appeal(desk => {
    reply = desk.confirm_all([e, d, c, b])
    expect confirmed_by(reply) == [b, c, e] and item_fields(reply, "id") == [2, 3, 4]
    for at, id in item_fields(reply, "id") {
      ruling = desk.caseworker.get("/rulings/{id}")
      expect reply.json_at("items.{at}") == ruling.body
      expect ruling.text_at("kind") == "confirmed" and ruling.json_at("follows") == "[{p}]"
      expect ruling.text_at("reason") == "Ingen virkning" and ruling.int_at("reviewer_id") == 3
      expect ruling.json_at("settled") == json.encode([period(3, 5)])
      for field in ["before", "after", "reopened"] { expect ruling.json_at(field) == "[]" }
    }

    expect desk.queue().is_empty() and ruling_ids(desk).size == 4
    expect [a, b, c, d, e].map(id => desk.version(id)) == [2, 3, 3, 1, 3]
    for (id, kroner) in [(b, 900), (c, 100), (d, 50), (e, 50)] {
      expect desk.award(id) == [rate(1, 12, kroner)]
    }
  })
}

test "confirming part of a queue leaves the rest as it was" {
  after_the_appeal(desk => {
    before = desk.queue()
    expect confirmed_by(desk.confirm_all([e])) == [e] and desk.queue() == before[..3]
    expect confirmed_by(desk.confirm_all([c, b])) == [b, c] and desk.queue().is_empty()
  })
}

test "one stale entry refuses a whole list, and a confirmation keeps what an appeal set" {
  after_the_appeal(desk => {
    q = desk.appeal(e, [rate(1, 1, 60)]).int_at("id")
    expect_refused_list(desk.send_confirmations(as_read), 409, "stale", at: 3)
    expect ruling_ids(desk) == [p, q]

    expect confirmed_by(desk.send_confirmations(as_read[..3] + [(e, 3)])) == [b, c, e]
    expect desk.award(e) == [rate(1, 1, 60), rate(2, 12, 50)]
    expect desk.set_by_appeal(e) == [(q, [period(1, 1)])]
  })
}

test "a decision that was only at risk when it was read isn't confirmed once it's reopened" {
  after_the_appeal(desk => {
    _ = desk.appeal(c, [rate(1, 1, 0)])
    expect_refused_list(desk.send_confirmations([(b, 2), (c, 3), (d, 1)]), 409, "stale", at: 2)
  })
}

test "a list has only decisions in the queue, and at least one with reopened months" {
  after_the_appeal(desk => {
    before = desk.queue()
    expect_refused_list(desk.confirm_all([b, a]), 409, "not_reopened", at: 1)
    expect_refused_list(desk.send_confirmations([(b, 2), (a, 1)]), 409, "stale", at: 1)
    expect_refused_list(desk.confirm_all([d]), 409, "not_reopened")
    expect desk.queue() == before and before[0].status == :ready
  })
}

test "a waiting decision isn't confirmed unless the list settles all that it waits for" {
  after_the_appeal(desk => {
    before = desk.queue()
    expect_refused_list(desk.confirm_all([c]), 409, "grounds_unsettled", at: 0)
    expect_refused_list(desk.confirm_all([e, d, c]), 409, "grounds_unsettled", at: 2)
    expect_refused_list(desk.confirm_all([c, a]), 409, "not_reopened", at: 1)
    expect desk.queue() == before and ruling_ids(desk) == [p]

    // One that's only at risk isn't reviewed, so it may go on waiting.
    expect confirmed_by(desk.confirm_all([d, e])) == [e] and desk.queue() == before[..3]
  })
}

test "a list names each decision once, and only those of its case" {
  after_the_appeal(desk => {
    elsewhere = desk.with_new_case().record_year(50)
    expect_refused_list(desk.confirm_all([b, e, b]), 400, "repeated_decision", at: 2)
    expect_refused_list(desk.confirm_all([b, b, elsewhere]), 400, "unknown_decision", at: 2)

    // These come ahead of a stale version, and name the first entry that's at fault.
    repeating = [(a, 1), (e, 2), (e, 1), (a, 1)]
    expect_refused_list(desk.send_confirmations(repeating), 400, "repeated_decision", at: 2)
    unknown = [(a, 1), (elsewhere + 1, 1), (elsewhere, 1)]
    expect_refused_list(desk.send_confirmations(unknown), 400, "unknown_decision", at: 1)
    expect ruling_ids(desk) == [p]
  })
}

test "a list needs a reviewer, a case, a reason and 1 to 200 entries with versions" {
  after_the_appeal(desk => {
    for other in [desk.caseworker, admin()] {
      expect Desk { ..desk, reviewer: other }.send_confirmations(as_read).status() == 403
    }

    nowhere = Desk { ..desk, case_id: desk.case_id + 1 }
    expect nowhere.send_confirmations(List.filled(200, (b, 2))).status() == 404
    for each in [desk, nowhere] {
      expect each.send_confirmations([]).status() == 400
      expect each.send_confirmations(List.filled(201, (b, 2))).status() == 400
    }

    for body in [
      `{"reason":"Ingen virkning","decisions":[{"decision_id":2}]}`,
      `{"reason":" ","decisions":[{"decision_id":2,"version":2}]}`,
      `{"decisions":[{"decision_id":2,"version":2}]}`,
      `{"reason":"Ingen virkning"}`,
    ] {
      expect desk.reviewer.post("/cases/{desk.case_id}/confirmations", body).status() == 400
    }

    expect ruling_ids(desk) == [p]
  })
}

test "a list is confirmed in the queue's order where that isn't the order of the ids" {
  with_server(() => {
    desk = Desk()
    (first, appealed) = (desk.record_year(50), desk.record_year(20_000))
    last = desk.record_year(900, [appealed])
    _ = desk.correct(first, [ground(appealed, 1, 12), ground(last, 1, 12)])
    _ = desk.appeal(appealed, [rate(3, 5, 22_000)])

    expect confirmed_by(desk.send_confirmations([(first, 3), (last, 2)])) == [last, first]
    expect desk.queue().is_empty()
  })
}

test "a list that's sent again gets its first answer under its key, and is stale without one" {
  after_the_appeal(desk => {
    retrying = desk.with_key("k")
    first = retrying.send_confirmations(as_read)
    again = retrying.send_confirmations(as_read)
    expect confirmed_by(first) == [b, c, e] and again.status() == 201 and again.body == first.body
    expect_refused_list(desk.send_confirmations(as_read), 409, "stale", at: 0)
    expect ruling_ids(desk).size == 4
  })
}

test "a list that races with an appeal is saved whole or not at all, and never settles the appeal" {
  after_the_appeal(desk => {
    appeal = desk.draft_appeal(a, [rate(6, 6, 21_000)])
    (appeals_turn, head_start) = (each(0, 1), each(0s, 1s))
    replies = tasks.map_index(2, turn => {
      wait(head_start * turn)
      if turn == appeals_turn { desk.send_appeal(appeal) } else { desk.send_confirmations(as_read) }
    })

    expect replies[appeals_turn].status() == 201
    reply = replies[1 - appeals_turn]
    is_saved = reply.status() == 201
    if is_saved {
      expect confirmed_by(reply) == [b, c, e]
    } else {
      expect_refused_list(reply, 409, "stale", at: 0)
    }

    left = period(if is_saved { 6 } else { 3 }, 6)
    expect desk.queue().map(entry => (entry.decision_id, entry.reopened))
      == [(b, [left]), (c, [left]), (d, []), (e, [left])]
    expect ruling_ids(desk).size == if is_saved { 5 } else { 2 }
  })
}

test "of two lists at once that share a decision, one is saved whole and the other not at all" {
  after_the_appeal(desk => {
    lasts = each([c, e], [e, c])
    replies = tasks.map_index(2, turn => desk.send_confirmations([(b, 2), (lasts[turn], 2)]))

    winner = if replies[0].status() == 201 { 0 } else { 1 }
    expect confirmed_by(replies[winner]) == [b, lasts[winner]]
    expect_refused_list(replies[1 - winner], 409, "stale", at: 0)
    expect desk.version(lasts[1 - winner]) == 2 and ruling_ids(desk).size == 3
  })
}

test "a list that races with an amendment doesn't settle what that passes on" {
  after_the_appeal(desk => {
    (reviews_turn, head_start) = (each(0, 1), each(0s, 1s))
    statuses = tasks.map_index(2, turn => {
      wait(head_start * turn)
      if turn == reviews_turn {
        return desk.review(b, 2, "amended", [rate(4, 4, 0)]).status()
      }

      desk.send_confirmations(as_read).status()
    })

    expect statuses.sorted() == [201, 409]
    expect desk.queue().map(entry => entry.decision_id)
      == if statuses[reviews_turn] == 201 { [c, d, e] } else { [] }
  })
}

test "a list is saved whole or not at all whatever fails, and once if it's retried" {
  set_time_limit(5m)
  after_the_appeal(desk => {
    before = desk.queue()
    retrying = desk.with_key("k")

    first = simulate(() => retrying.send_confirmations(as_read))
    saved = ruling_ids(desk).size - 1
    expect saved == 3 or (saved == 0 and first.end is not :status(201) and desk.queue() == before)

    expect confirmed_by(retrying.send_confirmations(as_read)) == [b, c, e]
    expect desk.queue().is_empty() and ruling_ids(desk).size == 4
    expect [b, c, d, e].map(id => desk.version(id)) == [3, 3, 1, 3]
  })
}

// ## `in_turn`, on a case in memory

test "the listed decisions that have reopened months are confirmed in the queue's order" {
  expect in_turn(diamond([(1, 1), (4, 2), (3, 1)]), [4, 3, 2, 1]) == [1, 3, 4]

  links = [link((2, 1), (1, 1))]
  case = Casefile(Map(), links, Set.of([1, 2].map(id => award_month(id, 1))))
  expect in_turn(case, [1, 2]) == [2, 1]
}

test "each listed decision has to be in the queue, and one has to have reopened months" {
  case = diamond([(2, 1)])
  expect in_turn(case, [2, 3, 1]) fails :not_queued(1)
  expect in_turn(case, [4]) fails :none_reopened
  expect in_turn(case, []) fails :none_reopened
}

test "a decision isn't confirmed ahead of one that's left out, however far up that is" {
  expect in_turn(diamond([(2, 1), (3, 2), (4, 2)]), [2, 4]) fails :still_waiting(1)
  expect in_turn(diamond([(1, 1), (4, 2)]), [2, 3, 4]) fails :still_waiting(2)
  expect in_turn(diamond([(1, 1), (2, 1), (3, 2)]), [3, 2]) fails :still_waiting(0)
}

test "a list may leave out a ground that's only at risk, or whose other months are reopened" {
  expect in_turn(diamond([(1, 1), (4, 2)]), [4, 1]) == [1, 4]
  expect in_turn(diamond([(2, 2), (4, 1)]), [4]) == [4]
}

test "a listed decision that's only at risk may go on waiting" {
  expect in_turn(diamond([(2, 1), (3, 2)]), [4, 2]) == [2]
}
