// The tables with their keys and constraints, and every migration in the order that it came. The
// other checks in force are in database/, each in a file for what it guards. Those that are no
// longer in force are in database/replaced_checks.stet.
import server/db
import server/db_rules
import server/idempotency_sql
import ./database/decision_checks
import ./database/ground_checks
import ./database/late_row_checks
import ./database/reopening_checks
import ./database/replaced_checks
import ./database/ruling_checks
import ./database/status_triggers
import ./database/trigger_helpers

pub type Migrations {}

// At startup the server runs any of these that it hasn't run before. To change a table or a check,
// add a step at the end, and never edit or move one that has run.
pub Migrations is db.Schema {
  steps = [
    // Another app has another id, so neither starts on the other's database.
    db.app_id("f2e983013eb65267"),
    idempotency_sql.create_table,
    db.step(
      "create_account",
      """
        create table account (
          id bigserial primary key,
          name text not null,
          role text not null,
          token_hash bytea unique);
        insert into account (name, role) values ('admin', 'admin')
        """,
    ),
    db.step(
      "create_casefile",
      "create table casefile (id bigserial primary key, title text not null)",
    ),
    // add_ground_corrections has since replaced the constraint ground_is_earlier.
    db.step(
      "create_decision",
      """
        alter table casefile add room_used bigint not null default 0;
        create table decision (
          id bigserial primary key,
          case_id bigint not null references casefile,
          title text not null,
          recorded_by bigint not null references account,
          recorded_at timestamptz not null default now());
        create index decision_by_case on decision (case_id, id);
        create table award (
          decision_id bigint not null references decision,
          month text not null,
          kroner bigint not null,
          primary key (decision_id, month));
        create table ground (
          id bigserial primary key,
          dependent_id bigint not null references decision,
          ground_id bigint not null references decision,
          first_month text not null,
          last_month text not null,
          lag bigint not null check (lag >= 0),
          constraint ground_is_earlier check (ground_id < dependent_id));
        create index ground_by_dependent on ground (dependent_id)
        """,
    ),
    db.step(
      "create_ruling",
      """
        create table ruling (
          id bigserial primary key,
          decision_id bigint not null references decision,
          kind text not null,
          reason text not null,
          reviewer_id bigint not null references account,
          recorded_at timestamptz not null default now(),
          unique (decision_id, id));
        create table award_change (
          ruling_id bigint not null,
          decision_id bigint not null,
          month text not null,
          before bigint not null,
          after bigint not null check (after <> before),
          primary key (ruling_id, month),
          foreign key (decision_id, ruling_id) references ruling (decision_id, id),
          foreign key (decision_id, month) references award);
        create table reopening (
          ruling_id bigint not null references ruling,
          decision_id bigint not null,
          month text not null,
          settled_by bigint,
          primary key (ruling_id, decision_id, month),
          foreign key (decision_id, month) references award,
          foreign key (decision_id, settled_by) references ruling (decision_id, id));
        create index reopening_by_decision on reopening (decision_id, settled_by);
        alter table award add ruling_id bigint references ruling
        """,
    ),

    decision_checks.award_follows_a_ruling,
    ruling_checks.ruling_is_by_a_reviewer,
    decision_checks.award_is_kept,
    ruling_checks.ruling_is_final,
    ruling_checks.ruling_is_kept,
    ruling_checks.award_change_is_final,
    ruling_checks.award_change_is_kept,

    db.step("add_decision_version", "alter table decision add version bigint not null default 1"),

    decision_checks.decision_stays_as_recorded,
    replaced_checks.ground_is_final,
    ground_checks.ground_is_kept,
    reopening_checks.reopening_is_kept,
    reopening_checks.reopening_is_only_settled,

    db.step(
      "index_ground_by_ground",
      "create index concurrently if not exists ground_by_ground on ground (ground_id)",
    ),
    db.step("create_trigger_helpers", trigger_helpers.basic),
    db.step("verify_that_parents_are_new", late_row_checks.verify_that_parents_are_new),
    db.step("verify_each_ground", replaced_checks.first_verify_ground),
    db.step("verify_each_ruling", replaced_checks.first_verify_ruling),

    db.step(
      "index_unsettled_reopenings",
      """
        create index concurrently if not exists unsettled_reopening on reopening (decision_id)
        where settled_by is null
        """,
    ),

    // The first admin's token is ADMIN_TOKEN, and changing that couldn't end a stored one.
    db.step(
      "store_no_token_for_first_admin",
      """
        update account set token_hash = null where id = 1;
        alter table account
        add constraint first_admin_has_no_stored_token check (id <> 1 or token_hash is null)
        """,
    ),

    db.step(
      "index_changes_by_month",
      """
        create index concurrently if not exists change_by_month
        on award_change (decision_id, month, ruling_id)
        """,
    ),

    // A correction marks the grounds that it replaces, and they stay as its record. An older build
    // would take them for current ones, so it must not start.
    db.step(
      "add_ground_corrections",
      """
        alter table ground
        add added_by bigint,
        add removed_by bigint,
        add constraint ground_is_added_by_own_ruling
          foreign key (dependent_id, added_by) references ruling (decision_id, id) not valid,
        add constraint ground_is_removed_by_own_ruling
          foreign key (dependent_id, removed_by) references ruling (decision_id, id) not valid,
        add constraint first_ground_is_earlier
          check (ground_id < dependent_id or added_by is not null) not valid,
        drop constraint ground_is_earlier
        """,
    ).block_rollback(),
    db.step(
      "validate_ground_corrections",
      """
        alter table ground
        validate constraint ground_is_added_by_own_ruling,
        validate constraint ground_is_removed_by_own_ruling,
        validate constraint first_ground_is_earlier
        """,
    ),
    db.step(
      "index_ground_by_removal",
      "create index concurrently if not exists ground_by_removal on ground (dependent_id, removed_by)",
    ),
    db.step("drop_ground_by_dependent", "drop index concurrently if exists ground_by_dependent"),
    db.step("create_correction_helpers", trigger_helpers.for_corrections),
    db.step("verify_each_removal", ground_checks.verify_removals),
    db.step("verify_corrected_grounds", ground_checks.verify_ground),
    db.step("verify_rulings_by_current_grounds", replaced_checks.second_verify_ruling),
    ground_checks.ground_is_only_removed,
    db_rules.drop("ground_is_final"),
    db.step("verify_each_correction", ground_checks.verify_correction),

    db.step("verify_each_settling", reopening_checks.verify_settling),
    db.step("leave_waiting_to_verify_settling", ruling_checks.verify_ruling),

    // These are the months that an appeal set without changing them. An older build would let a
    // review alter them with no warning, so it must not start.
    db.step(
      "create_unchanged_month",
      """
        create table unchanged_month (
          ruling_id bigint not null,
          decision_id bigint not null,
          month text not null,
          kroner bigint not null,
          primary key (ruling_id, month),
          foreign key (decision_id, ruling_id) references ruling (decision_id, id));
        create index unchanged_by_month on unchanged_month (decision_id, month, ruling_id)
        """,
    ).block_rollback(),
    ruling_checks.unchanged_month_is_final,
    ruling_checks.unchanged_month_is_kept,
    db.step("verify_that_appeals_are_new", late_row_checks.verify_that_appeals_are_new),
    db.step("verify_each_appeal", ruling_checks.verify_appeal),

    // As a column of casefile, the status would have rulings conflict with requests that only read
    // their case or its neighbors. A foreign key would have new cases conflict with each other, so
    // case_is_kept stands in for one.
    db.step(
      "create_case_status",
      """
        create table case_status (case_id bigint primary key, is_under_review boolean not null);
        create index case_by_status on case_status (is_under_review, (case_id + 0))
        """,
    ),
    decision_checks.case_is_kept,
    db.step("create_status_helpers", status_triggers.helpers),
    db.step("add_status_with_each_case", status_triggers.each_case),
    db.step("update_status_with_each_reopening", status_triggers.each_reopening),

    // This comes after the triggers, so that it misses nothing that's saved while it runs.
    db.step(
      "fill_case_status",
      """
        insert into case_status select id, has_reopened_months(id) from casefile order by id
        on conflict do nothing
        """,
    ),
  ]
}
