// Tests of the server as a whole. Each feature's own tests are beside its module.
import json
import keys { FakeKeys }
import server/access_test { Customer }
import server/request_search
import server/scenarios { anonymous, becomes_true, run_command, set_peer, wait }
import server/test_db
import ./comparison { Comparison }
import ./office { Desk, admin, hire, item_fields, test_keys, with_server }
import ./samples { ground, rate }

with scenarios
with Keys, KeyChecks = test_keys()

fn keys_without_a_good_admin_token() -> FakeKeys {
  if each(true, false) { return FakeKeys.with_keys([("DATABASE_URL", "".bytes)]) }
  FakeKeys.with_keys([("DATABASE_URL", "".bytes), ("ADMIN_TOKEN", "only 15 letters".bytes)])
}

test "the server doesn't start without an ADMIN_TOKEN of 16 bytes"
    with Keys, KeyChecks = keys_without_a_good_admin_token() {
  test_db.run(main, database.Migrations.steps, autostart: false, () => {
    ended = run_command("")
    expect ended.exit_code == 2 and ended.stderr.contains("ADMIN_TOKEN")
  })
}

test "a body may have 262,144 bytes, and no more" {
  with_server(() => {
    for (size, status) in [(262_144, 201), (262_145, 413)] {
      expect admin().post("/cases", `{"title":"x"}`.pad_end(size)).status() == status
    }
  })
}

// Follows `next` to the end of a list, two items at a time, and returns each page's ids.
fn pages_of(path: Str) -> List<List<Int>> {
  var pages = List<List<Int>>(), after = ""
  loop {
    page = admin().get("{path}?limit=2&after={after}")
    pages.push(item_fields(page, "id"))
    after = json.parse(page.body).at("next").opt_text() else return pages
  }
}

test "each list comes a page at a time in order of id, and its last page has no next" {
  with_server(() => {
    first = Desk()
    second = first.with_new_case()
    expect [first, second, first, first].map(desk => desk.record_year(100)) == [1, 2, 3, 4]
    for id in [4, 2, 1, 3] { _ = first.appeal(id, [rate(1, 12, 200)]) }

    expect pages_of("/cases/1/decisions") == [[1, 3], [4]]
    expect pages_of("/cases/1/rulings") == [[1, 3], [4]]
    expect pages_of("/accounts") == [[1, 2], [3]]
    expect pages_of("/cases") == [[1, 2]]
  })
}

test "/healthz needs no token, and shows that the database is down" {
  with_server(() => {
    expect anonymous().get("/healthz").status() == 200
    set_peer("sql", :down)
    wait(5s)
    expect anonymous().get("/healthz").status() == 503
  })
}

// The time includes the wait for each answer.
fn expect_health_within_10s(status: Int) {
  began = Clock.monotonic()
  expect becomes_true(10s, () => anonymous().get("/healthz").status() == status)
  expect Clock.monotonic() - began <= 10s
}

test "/healthz follows the database within 10 s, however it's lost and for however long" {
  with_server(() => {
    kari = hire("kari", "caseworker")
    expect_health_within_10s(200)

    set_peer("sql", each(:down, :drop, :stall))
    expect_health_within_10s(503)
    for _ in 0..each(0, 10) {
      expect kari.get("/cases").status() >= 500 and anonymous().get("/healthz").status() == 503
      wait(5s)
    }

    set_peer("sql", :ok)
    expect_health_within_10s(200)
    expect kari.get("/cases").status() == 200
  })
}

// Leaves a case with each kind of ruling done, and another review ready.
fn set_up_office(name: Str) -> Customer {
  (caseworker, reviewer) = (hire("{name} caseworker", "caseworker"), hire(name, "reviewer"))
  desk = Desk { caseworker, reviewer, case_id: 0 }.with_new_case()
  (pension, supplement, deduction) = desk.record_chain()
  _ = desk.appeal(pension, [rate(3, 5, 22_000)])
  _ = desk.amend(supplement, [rate(5, 5, 700)])
  _ = desk.correct(deduction, [ground(pension, 4, 6)])
  _ = desk.confirm_all([deduction])
  _ = desk.appeal(pension, [rate(4, 4, 21_000)])
  Customer {
    people: [reviewer, caseworker],
    staff: [admin()],
    staff_only: ["POST /accounts/*"],
    refused: [
      (caseworker, "POST /decisions/*"),
      (caseworker, "POST /cases/:case_id/confirmations"),
    ],
    never_changes: [([caseworker], "select * from ruling")],
  }
}

test "every route needs a token, and the role that it's for" {
  set_time_limit(5m)
  access_test.run(with_server, set_up_office, [:shared("/*")], read_rows: test_db.rows)
}

test "no request gets a 500" (seed: request_search.Seed) {
  set_time_limit(5m)
  request_search.run(with_server, seed, set_up_office)
}

fn compare_with_model(seed: u64, steps: Int) -> Comparison {
  var comparison = Comparison(seed)
  for _ in 0..steps { comparison.take_step() }
  comparison.compare_decisions()
  comparison.compare_old_rulings()
  comparison
}

test "the server agrees with a plain model, through appeals that overlap" (seed: u64) {
  set_time_limit(10m)
  with_server(() => _ = compare_with_model(seed, steps: 42))
}

// This also shows that the random work isn't just refused.
test "a long run against the model meets every kind of ruling and refusal" {
  set_time_limit(5m)
  with_server(() => {
    expect compare_with_model(seed: 1, steps: 560).outcomes.keys().sorted() == [
      "amended",
      "amended over an appeal",
      "appeal: nothing_changed",
      "appeal: stale",
      "appeal: unknown_month",
      "confirmed",
      "corrected",
      "corrected and reopened",
      "corrected to a later ground",
      "correction: circular_grounds",
      "correction: nothing_changed",
      "correction: outside_award",
      "correction: stale",
      "correction: unknown_ground",
      "decision: outside_award",
      "decision: stale",
      "decision: unknown_ground",
      "list: grounds_unsettled",
      "list: not_reopened",
      "list: repeated_decision",
      "list: stale",
      "list: unknown_decision",
      "listed while only at risk",
      "listed while ready",
      "listed while waiting",
      "overturned",
      "review: grounds_unsettled",
      "review: month_not_reopened",
      "review: not_reopened",
      "review: nothing_changed",
      "review: stale",
      "review: unknown_month",
      "review: wrong_overrides",
    ]
  })
}
