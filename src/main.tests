// Tests of the server as a whole. Each feature's own tests are beside its module.
import random
import server/access_test { Customer }
import server/request_search
import server/scenarios { anonymous }
import server/test_db
import ./model { Model, ModelDecision, Reliance, month_count }
import ./office { Desk, admin, hire, test_keys, with_server }
import ./periods { Period }
import ./samples { ground, month, rate }

with scenarios
with Keys, KeyChecks = test_keys()

test "only the admin hands out tokens, and a new token ends the last one" {
  with_server(() => {
    kari = hire("kari", "reviewer")
    expect kari.get("/cases").status() == 200 and anonymous().get("/cases").status() == 401
    expect kari.post("/accounts", `{"name":"ola","role":"admin"}`).status() == 403
    expect kari.post("/accounts/2/token", "").status() == 403
    expect admin().post("/accounts/2/token", "").status() == 201
    expect kari.get("/cases").status() == 401
  })
}

// Leaves a case with one review done and another ready.
fn set_up_office(name: Str) -> Customer {
  (caseworker, reviewer) = (hire("{name} caseworker", "caseworker"), hire(name, "reviewer"))
  desk = Desk { caseworker, reviewer, case_id: 0 }.with_new_case()
  (pension, supplement, _) = desk.record_chain()
  _ = desk.appeal(pension, [rate(3, 5, 22_000)])
  _ = desk.amend(supplement, [rate(5, 5, 700)])
  Customer {
    people: [reviewer, caseworker],
    staff: [admin()],
    staff_only: ["POST /accounts/*"],
    refused: [(caseworker, "POST /decisions/*")],
    never_changes: [([caseworker], "select * from ruling")],
  }
}

test "every route needs a token, and the role that it's for" {
  set_time_limit(5m)
  access_test.run(with_server, set_up_office, [:shared("/*")], read_rows: test_db.rows)
}

test "no request gets a 500" (seed: request_search.Seed) {
  set_time_limit(5m)
  request_search.run(with_server, seed, set_up_office)
}

// ## The server against the model
// The model's first decision has the id 1 on the server, and so on.

fn random_period(edit rng: random.Rng, end: Int) -> (Int, Int) {
  (one, other) = (rng.below(end), rng.below(end))
  (min(one, other), max(one, other))
}

fn record_in_both(desk: Desk, edit expected: Model, edit rng: random.Rng) {
  earlier = expected.decisions.size
  var relies = List<Reliance>()
  for _ in 0..min(earlier * 2, 4) {
    lag = rng.below(2)
    (from, through) = random_period(edit rng, month_count - lag)
    relies.push(Reliance { on: rng.below(earlier), from, through, lag })
  }

  relied_on = relies.map(each => ground(each.on + 1, each.from, each.through, each.lag))
  expect desk.record([rate(0, month_count - 1, 0)], relied_on) == earlier + 1
  expected.decisions.push(ModelDecision { relies })
}

fn act_in_both(desk: Desk, edit expected: Model, edit rng: random.Rng) {
  decision = rng.below(expected.decisions.size)
  is_reopened = expected.decisions[decision].is_reopened
  kroner = rng.below(3)

  // Reopened months are likelier, so that many amendments are accepted.
  var months = List<Int>()
  while months.is_empty() {
    months = months_where(number => rng.below(8) < if is_reopened[number] { 6 } else { 1 })
  }

  award = months.map(number => rate(number, number, kroner))
  (reply, is_accepted) = match rng.below(12) {
    0 => return record_in_both(desk, edit expected, edit rng)
    1..=4 => (desk.appeal(decision + 1, award), expected.overturn(decision, months, kroner))
    5..=9 => (desk.amend(decision + 1, award), expected.review(decision, months, kroner))
    else => (desk.confirm(decision + 1), expected.review(decision, [], kroner))
  }

  expect reply.status() == if is_accepted { 201 } else { 409 }
}

fn months_where(is_wanted: fn(Int) -> Bool) -> List<Int> {
  List.filled_by(month_count, number => number).filter(number => is_wanted(number))
}

fn months_in(shown: [Period]) -> List<Int> {
  shown
    .flat_map(period => period.from.through(period.through))
    .map(each => month(0).months_until(each))
}

fn expect_same(desk: Desk, expected: Model) {
  var entries = desk.queue()
  for index, decision in expected.decisions {
    award = desk.award(index + 1)
    expect award.flat_map(each => each.from.through(each.through).map(_ => each.kroner))
      == decision.kroner

    unsettled = months_where(number => expected.may_change(index, number))
    if unsettled.is_empty() { continue }
    entry = entries.remove(0)
    waits_for = unsettled.flat_map(number => expected.waits_for(index, number))
    expect entry.decision_id == index + 1
    expect months_in(entry.reopened) == unsettled.filter(number => decision.is_reopened[number])
    expect months_in(entry.at_risk) == unsettled.filter(number => not decision.is_reopened[number])
    expect Set.of(entry.waiting_for) == Set.of(waits_for.map(earlier => earlier + 1))
    expect (entry.status == :ready) == waits_for.is_empty()
  }

  expect entries.is_empty()
}

test "the server agrees with a plain model, through appeals that overlap" (seed: u64) {
  set_time_limit(10m)
  with_server(() => {
    desk = Desk()
    var expected = Model {}, rng = random.new(seed)
    for _ in 0..4 { record_in_both(desk, edit expected, edit rng) }
    for _ in 0..25 {
      act_in_both(desk, edit expected, edit rng)
      expect_same(desk, expected)
    }
  })
}
