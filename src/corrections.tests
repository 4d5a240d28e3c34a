import json
import keys
import tasks
import server/scenarios { Reply, wait }
import ./grounds { Ground }
import ./history { Reopened }
import ./office { Correction, Desk, admin, test_keys, with_server }
import ./periods { Period }
import ./samples { ground, period, quoting, rate }

with scenarios
with Keys, keys.KeyChecks = test_keys()

fn all_of(id: Int) -> List<Ground> { [ground(id, 1, 12)] }

fn reopened(ruling: Reply) -> List<(Int, List<Period>)> {
  json.decode<List<Reopened>>(ruling.json_at("reopened"))
    .map(each => (each.decision_id, each.months))
}

fn refusal(reply: Reply) -> (Int, Text) { (reply.status(), reply.text_at("code")) }

// Ruling 1 is an appeal against a. Returns a, b, c and the correction that then links b to a.
fn add_forgotten_ground(desk: Desk) -> (Int, Int, Int, Reply) {
  (a, b) = (desk.record_year(20_000), desk.record_year(900))
  c = desk.record_year(100, [b])
  expect desk.appeal(a, [rate(3, 5, 22_000)]).int_at("id") == 1
  (a, b, c, desk.correct(b, [ground(a, 1, 11, lag: 1)]))
}

test "adding a forgotten ground reopens the months that relied on an earlier change" {
  with_server(() => {
    desk = Desk()
    (a, b, c, correction) = add_forgotten_ground(desk)
    expect correction.status() == 201 and correction.text_at("kind") == "corrected"
    expect correction.text_at("reason") == "Glemt grunnlag"
      and correction.int_at("reviewer_id") == 3
    expect reopened(correction) == [(b, [period(4, 6)])] and correction.json_at("follows") == "[1]"
    expect correction.json_at("grounds_after") == json.encode([ground(a, 1, 11, lag: 1)])
    for field in ["grounds_before", "before", "after", "settled", "overrides"] {
      expect correction.json_at(field) == "[]"
    }

    expect desk.caseworker.get("/cases/1/rulings").text_at("items.1.kind") == "corrected"
    expect [a, b, c].map(id => desk.version(id)) == [2, 2, 1]
    expect desk.award(b) == [rate(1, 12, 900)] and desk.grounds(b) == [ground(a, 1, 11, lag: 1)]
    expect desk.queue() is [first, second]
      and first.decision_id == b
      and first.status == :ready
      and first.reopened_by == [correction.int_at("id")]
      and second.decision_id == c
      and second.status == :waiting
      and second.at_risk == [period(4, 6)]

    review = desk.confirm(b)
    expect review.json_at("follows") == "[{correction.int_at("id")}]" and desk.queue().is_empty()
    for other in [review, desk.caseworker.get("/rulings/1")] {
      expect other.json_at("grounds_before") == "[]" and other.json_at("grounds_after") == "[]"
      expect reopened(other).is_empty()
    }
  })
}

test "links are compared one month at a time, however they're split into grounds" {
  with_server(() => {
    desk = Desk()
    (a, b, _, _) = add_forgotten_ground(desk)
    _ = desk.confirm(b)

    split = [ground(a, 1, 6, lag: 1), ground(a, 7, 11, lag: 1)]
    expect refusal(desk.correct(b, split)) == (409, "nothing_changed")
    correction = desk.correct(b, split + [ground(a, 5, 6)])
    expect correction.status() == 201 and reopened(correction) == [(b, [period(5, 5)])]
  })
}

test "a removed link leaves its month reopened, and carries no later change" {
  with_server(() => {
    desk = Desk()
    (a, b, c, first) = add_forgotten_ground(desk)
    _ = desk.correct(c, [])
    expect desk.queue().map(entry => entry.decision_id) == [b]

    removal = desk.correct(b, [])
    expect reopened(removal).is_empty() and removal.json_at("grounds_after") == "[]"
    expect removal.json_at("grounds_before") == first.json_at("grounds_after")
    expect desk.queue() is [only]
      and only.status == :ready
      and only.reopened == [period(4, 6)]
      and only.reopened_by == [first.int_at("id")]

    expect refusal(desk.review(b, 2, "confirmed")) == (409, "stale")
    expect desk.review(b, 3, "confirmed").status() == 201
    expect reopened(desk.appeal(a, [rate(4, 4, 23_000)])).is_empty()
    expect desk.caseworker.get("/rulings/{first.int_at("id")}").body == first.body
  })
}

test "a correction may name a later decision, which is then reviewed first" {
  with_server(() => {
    desk = Desk()
    b = desk.record_year(900)
    c = desk.record_year(100, [b])
    a = desk.record_year(20_000)
    (d, e) = (desk.record_year(50, [a]), desk.record_year(50, [a]))
    expect reopened(desk.correct(b, all_of(d))).is_empty()

    _ = desk.appeal(a, [rate(3, 5, 22_000)])
    expect desk.queue().map(entry => (entry.decision_id, entry.status))
      == [(d, :ready), (b, :waiting), (c, :waiting), (e, :ready)]
    expect refusal(desk.confirm(b)) == (409, "grounds_unsettled")
    expect reopened(desk.amend(d, [rate(4, 4, 60)])) == [(b, [period(4, 4)])]
    expect desk.queue().map(entry => entry.decision_id) == [b, c, e]
  })
}

test "a correction's refusals come in order, and save nothing" {
  with_server(() => {
    desk = Desk()
    (a, b) = (desk.record_year(20_000), desk.record_year(900))
    c = desk.record_year(100, [b])
    elsewhere = desk.with_new_case().record_year(50)

    for circular in [ground(c, 1, 1, lag: 1), ground(b, 1, 1, lag: 1)] {
      expect refusal(desk.correct(b, [circular])) == (409, "circular_grounds")
      for (own, other) in [(2, 1), (1, 2), (2, 2)] {
        expect refusal(desk.send_correction(Correction(b, own, [quoting(other, circular)])))
          == (409, "stale")
      }
    }

    for (bad, code) in [
      (ground(a, 12, 12, lag: 1), "outside_award"),
      (ground(a, 12, 12, lag: Int.max_value()), "outside_award"),
      (ground(elsewhere, 1, 1), "unknown_ground"),
      (ground(elsewhere + 1, 1, 1), "unknown_ground"),
      (ground(a, 2, 1), "bad_period"),
    ] {
      for version in [1, 2] {
        relied_on = [quoting(version, ground(c, 1, 1)), quoting(version, bad)]
        expect refusal(desk.send_correction(Correction(b, version, relied_on))) == (400, code)
      }
    }

    expect refusal(desk.send_correction(Correction(b, 2, []))) == (409, "stale")
    expect refusal(desk.correct(b, [])) == (409, "nothing_changed")
    expect desk.version(b) == 1 and desk.caseworker.get("/cases/1/rulings").json_at("items") == "[]"
  })
}

test "a correction needs a reviewer, a version, a reason and a list of up to 200 grounds" {
  with_server(() => {
    desk = Desk()
    (a, b) = (desk.record_year(20_000), desk.record_year(900))
    for other in [desk.caseworker, admin()] {
      expect Desk { ..desk, reviewer: other }.correct(b, all_of(a)).status() == 403
    }

    for body in [
      `{"version":1,"reason":"Feil"}`,
      `{"version":1,"reason":"Feil","grounds":null}`,
      `{"version":1,"grounds":[]}`,
      `{"version":1,"reason":" ","grounds":[]}`,
      `{"reason":"Feil","grounds":[]}`,
      `{"version":1,"reason":"Feil","grounds":[{"decision_id":1,"from":"2026-01","through":"2026-01"}]}`,
    ] {
      expect desk.send_correction(Correction { id: b, body }).status() == 400
    }

    expect desk.send_correction(Correction(b + 1, 1, [])).status() == 404
    january = quoting(1, ground(a, 1, 1))
    expect desk.send_correction(Correction(b, 1, List.filled(201, january))).status() == 400
    expect desk.send_correction(Correction(b, 1, List.filled(200, january))).status() == 201
  })
}

test "a month that's linked to a reopened one is only at risk" {
  with_server(() => {
    desk = Desk()
    a = desk.record_year(20_000)
    (d, b) = (desk.record_year(50, [a]), desk.record_year(900))
    _ = desk.appeal(a, [rate(3, 5, 22_000)])

    correction = desk.correct(b, all_of(d))
    expect reopened(correction).is_empty() and correction.json_at("follows") == "[]"
    expect desk.queue() is [_, last]
      and last.decision_id == b
      and last.status == :waiting
      and last.waiting_for == [d]
      and last.at_risk == [period(3, 5)]
    _ = desk.confirm(d)
    expect desk.queue().is_empty()
  })
}

test "a change counts each time it's linked, even if it was put back before the decision was recorded" {
  with_server(() => {
    desk = Desk()
    a = desk.record_year(20_000)
    for kroner in [22_000, 20_000] { _ = desk.appeal(a, [rate(3, 5, kroner)]) }
    b = desk.record_year(900)
    own_appeal = desk.appeal(b, [rate(4, 4, 1500)]).int_at("id")

    correction = desk.correct(b, all_of(a))
    expect reopened(correction) == [(b, [period(3, 5)])]
      and correction.json_at("follows") == "[1,2]"
    expect desk.set_by_appeal(b) == [(own_appeal, [period(4, 4)])]

    expect desk.confirm(b).status() == 201 and desk.correct(b, []).status() == 201
    expect reopened(desk.correct(b, all_of(a))) == [(b, [period(3, 5)])]
  })
}

test "of two corrections at once that would close a circle, only one is saved" {
  with_server(() => {
    desk = Desk()
    a = desk.record_year(20_000)
    (d, b) = (desk.record_year(50, [a]), desk.record_year(900))
    c = desk.record_year(100, [b])
    drafts = [desk.draft_correction(b, all_of(d)), desk.draft_correction(a, all_of(c))]

    first = each(0, 1)
    replies = tasks.map_index(2, turn => desk.send_correction(drafts[(first + turn) % 2]))
    expect replies.count(reply => reply.status() == 201) == 1
    expect replies.all(
      reply => reply.status() == 201 or refusal(reply) == (409, "circular_grounds")
    )
  })
}

test "a correction that races with an appeal is either refused or reopened" {
  with_server(() => {
    desk = Desk()
    (a, b) = (desk.record_year(20_000), desk.record_year(900))
    correction = desk.draft_correction(b, all_of(a))
    appeal = desk.draft_appeal(a, [rate(3, 5, 22_000)])

    (appeals_turn, head_start) = (each(0, 1), each(0s, 1s))
    replies = tasks.map_index(2, turn => {
      wait(head_start * turn)
      if turn == appeals_turn { desk.send_appeal(appeal) } else { desk.send_correction(correction) }
    })

    expect replies[appeals_turn].status() == 201
    corrected = replies[1 - appeals_turn]
    if corrected.status() == 201 {
      expect desk.queue() is [only] and only.decision_id == b and only.reopened == [period(3, 5)]
    } else {
      expect refusal(corrected) == (409, "stale") and desk.grounds(b).is_empty()
    }
  })
}

test "a retried correction is saved once and whole, whatever fails" {
  set_time_limit(5m)
  with_server(() => {
    desk = Desk()
    a = desk.record_year(20_000)
    b = desk.record([rate(1, 12, 900)], [ground(a, 12, 12)])
    _ = desk.appeal(a, [rate(3, 5, 22_000)])
    retrying = desk.with_key("k")
    correction = desk.draft_correction(b, all_of(a))

    _ = simulate(() => retrying.send_correction(correction))
    expect reopened(retrying.send_correction(correction)) == [(b, [period(3, 5)])]
    expect desk.version(b) == 2 and desk.grounds(b) == all_of(a)
    expect desk.queue() is [only] and only.reopened == [period(3, 5)] and only.reopened_by.size == 1
  })
}

test "only the current grounds take up a case's room" {
  with_server(() => {
    desk = Desk()
    base = desk.record([rate(1, 250, 100)])
    full = List.filled(198, ground(base, 1, 250))
    id = desk.record([rate(1, 250, 50)], full)

    // Other refusals come first.
    expect refusal(desk.correct(id, full + [ground(id, 1, 1)])) == (409, "circular_grounds")
    expect refusal(desk.correct(id, full + [ground(base, 1, 1)])) == (409, "nothing_changed")
    expect refusal(desk.correct(id, full + [ground(base, 1, 1, lag: 1)])) == (409, "case_full")
    expect desk.version(id) == 1 and desk.grounds(id) == full

    // This leaves room for just one month.
    expect desk.correct(id, full[1..] + [ground(base, 1, 249, lag: 1)]).status() == 201
    expect refusal(desk.try_record([rate(1, 2, 50)])) == (409, "case_full")
    expect desk.try_record([rate(1, 1, 50)]).status() == 201
  })
}
