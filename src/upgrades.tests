// Today's server, on rows that an earlier build saved.
import json
import keys
import sql
import server/db { Schema }
import server/scenarios
import server/test_db
import ./access
import ./database
import ./database/by_hand { expect_statement_blocked }
import ./main
import ./office { Desk, admin, test_keys, with_token }
import ./samples { ground, period, rate }

with scenarios
with Keys, keys.KeyChecks = test_keys()
with db.Pool = db.new_pool(), db.Db = test_db.of_scene()

// How many migrations each build had. They keep their places, so these counts never change.
table OldBuild                  | migrations: Size {
  first_release                 | 14
  with_stored_first_admin_token | 25
  without_unchanged_months      | 40
}

// Saves the rows in that build's tables, and then starts the server, which runs the later
// migrations.
fn after_upgrading(build: OldBuild, inserts: [Sql], scene: fn()) {
  test_db.run(main.main, database.Migrations.steps[..build.migrations], inserts: inserts, scene)
}

test "a review that was waiting before the triggers were added can still be made" {
  // An appeal has reopened the second of three decisions in a chain.
  inserts: List<Sql> = [
    """
      insert into account (name, role) values ('berit', 'reviewer');
      insert into casefile (title, room_used) values ('x', 5);
      insert into decision (case_id, title, recorded_by, version)
      values (1, 'x', 2, 2), (1, 'x', 2, 2), (1, 'x', 2, 1);
      insert into ground (dependent_id, ground_id, first_month, last_month, lag)
      values (2, 1, '2026-01', '2026-01', 1), (3, 2, '2026-02', '2026-02', 1);
      insert into ruling (decision_id, kind, reason, reviewer_id) values (1, 'overturned', 'x', 2);
      insert into award values (1, '2026-01', 150, 1), (2, '2026-02', 50, null), (3, '2026-03', 5, null);
      insert into award_change values (1, 1, '2026-01', 100, 150);
      insert into reopening values (1, 2, '2026-02', null)
      """,
  ]

  after_upgrading(:first_release, inserts, () => {
    desk = Desk { ..Desk(), case_id: 1 }
    expect desk.amend(2, [rate(2, 2, 75)]).json_at("follows") == "[1]"
    expect desk.queue() is [only] and only.reopened == [period(3, 3)]
    expect_statement_blocked("reopening_is_kept", "delete from {access.reopenings()}")
  })
}

// The second decision is reopened for March to May, by ruling 7. Before that, it had these:
//
//     2  An appeal set March to May.
//     3  An appeal set April again.
//     4  A review changed March and April, and so overrode both.
//     6  A review changed April again, which overrode nothing.
fn with_old_rulings(scene: fn(Desk)) {
  inserts: List<Sql> = [
    """
      insert into account (name, role) values ('berit', 'reviewer');
      insert into casefile (title, room_used) values ('x', 9);
      insert into decision (case_id, title, recorded_by, version) values (1, 'x', 2, 4), (1, 'x', 2, 8);
      insert into ground (dependent_id, ground_id, first_month, last_month, lag)
      values (2, 1, '2026-03', '2026-05', 0);
      insert into ruling (decision_id, kind, reason, reviewer_id) values
        (1, 'overturned', 'x', 2), (2, 'overturned', 'x', 2), (2, 'overturned', 'x', 2),
        (2, 'amended', 'x', 2), (1, 'overturned', 'x', 2), (2, 'amended', 'x', 2),
        (1, 'overturned', 'x', 2);
      insert into award values
        (1, '2026-03', 103, 7), (1, '2026-04', 103, 7), (1, '2026-05', 103, 7),
        (2, '2026-03', 14, 4), (2, '2026-04', 16, 6), (2, '2026-05', 12, 2);
      insert into award_change
      select id, 1, month, before, before + 1
      from (values (1, 100), (5, 101), (7, 102)) appeal (id, before), award where decision_id = 1;
      insert into award_change values
        (2, 2, '2026-03', 10, 12), (2, 2, '2026-04', 10, 12), (2, 2, '2026-05', 10, 12),
        (3, 2, '2026-04', 12, 13),
        (4, 2, '2026-03', 12, 14), (4, 2, '2026-04', 13, 14),
        (6, 2, '2026-04', 14, 16);
      insert into reopening
      select id, 2, month, settled_by
      from (values (1, 4), (5, 6), (7, null)) appeal (id, settled_by), award where decision_id = 2
      """,
  ]

  after_upgrading(:first_release, inserts, () => { scene(Desk { ..Desk(), case_id: 1 }) })
}

test "after an upgrade, an old review shows the appeals that it overrode" {
  with_old_rulings(desk => {
    expect [2, 3, 4, 6].map(id => desk.caseworker.get("/rulings/{id}").json_at("overrides"))
      == ["[]", "[]", "[2,3]", "[]"]
    expect desk.set_by_appeal(2) == [(2, [period(5, 5)])]
  })
}

test "after an upgrade, an old appeal protects its months" {
  with_old_rulings(desk => {
    expect desk.amend(2, [rate(3, 5, 0)]).text_at("code") == "wrong_overrides"
    expect desk.amend(2, [rate(3, 5, 0)], overrides: [2]).json_at("overrides") == "[2]"
  })
}

test "after an upgrade, an old decision can be corrected, and old changes count" {
  with_old_rulings(desk => {
    correction = desk.correct(2, [ground(1, 3, 4, lag: 1)])
    expect correction.json_at("grounds_before") == json.encode([ground(1, 3, 5)])
    expect correction.json_at("follows") == "[1,5,7]"
    expect correction.json_at("reopened.0.months") == json.encode([period(4, 5)])
    expect desk.queue() is [only] and only.reopened_by == [7, 8] and only.version == 9
  })
}

test "an upgrade ends a token that the first admin was issued, and no other" {
  inserts: List<Sql> = [
    """
      update account set token_hash = sha256('the second token');
      insert into account (name, role, token_hash) values ('per', 'admin', sha256('the token of per'))
      """,
  ]

  after_upgrading(:with_stored_first_admin_token, inserts, () => {
    expect with_token("per", "the token of per").get("/cases").status() == 200
    expect admin().get("/cases").status() == 200
    expect with_token("holder", "the second token").get("/cases").status() == 401
  })
}

test "after an upgrade, an old appeal sets only the months that it changed" {
  // Ruling 1 granted the supplement 1,500 kroner for the year, which it already had from July.
  // Ruling 2 changed the pension, and so reopened all of the supplement. The triggers need all of
  // this in one statement.
  inserts: List<Sql> = [
    """
      do $$ begin
      insert into account (name, role) values ('berit', 'reviewer');
      insert into casefile (title, room_used) values ('x', 36), ('y', 0);
      insert into decision (case_id, title, recorded_by, version) values (1, 'x', 2, 2), (1, 'x', 2, 3);
      insert into ground (dependent_id, ground_id, first_month, last_month, lag)
      values (2, 1, '2026-01', '2026-12', 0);
      insert into award
      select id, to_char(n, 'FM"2026-"00'), case when id = 1 then 20000 when n <= 6 then 900 else 1500 end
      from decision, generate_series(1, 12) n;
      insert into ruling (decision_id, kind, reason, reviewer_id)
      values (2, 'overturned', 'x', 2), (1, 'overturned', 'x', 2);
      insert into award_change select 1, 2, month, kroner, 1500 from award where kroner = 900;
      insert into award_change select 2, 1, month, kroner, 22000 from award where decision_id = 1;
      update award set kroner = after, ruling_id = change.ruling_id from award_change change
      where change.decision_id = award.decision_id and change.month = award.month;
      insert into reopening select 2, 2, month from award where decision_id = 2;
      end $$
      """,
  ]

  after_upgrading(:without_unchanged_months, inserts, () => {
    desk = Desk { ..Desk(), case_id: 1 }  // This opens a third case.
    expect desk.caseworker.get("/rulings/1").json_at("unchanged") == "[]"
    expect desk.set_by_appeal(2) == [(1, [period(1, 6)])]
    expect desk.cases(under_review: true) == [1] and desk.cases(under_review: false) == [2, 3]

    review = desk.amend(2, [rate(7, 7, 900)])
    expect review.status() == 201 and review.json_at("overrides") == "[]"
    expect desk.cases(under_review: true).is_empty()
    expect desk.cases(under_review: false) == [1, 2, 3]

    _ = desk.appeal(2, [rate(7, 7, 900), rate(8, 8, 1600)])
    expect desk.set_by_appeal(2) == [(1, [period(1, 6)]), (4, [period(7, 8)])]
    expect desk.caseworker.get("/rulings/3").body == review.body
  })
}
