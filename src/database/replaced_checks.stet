// Checks that are no longer in force. They're kept because a migration that has run can't be
// changed, and a new database runs them too. Each one's comment says what took its place.
import sql
import server/db_rules

// Dropped for ground_checks.ground_is_only_removed.
pub const ground_is_final = db_rules.on_update("ground_is_final", "ground", "false")

// Replaced by ground_checks.verify_ground, which the trigger that's created here now calls.
pub const first_verify_ground: Sql = """
  create function verify_ground() returns trigger language plpgsql
  set enable_seqscan = off set jit = off set plan_cache_mode = force_generic_plan as $$
  declare
    first bigint := month_number(new.first_month);
    last bigint := month_number(new.last_month);
  begin
    perform require('ground_comes_with_its_decision',
      (select recorded_at = now() from decision where id = new.dependent_id));

    perform require('ground_links_months_in_its_case', first <= last
      and (select case_id from decision where id = new.ground_id)
        = (select case_id from decision where id = new.dependent_id)
      and last - first + 1 = (
        select count(*) from award
        where decision_id = new.ground_id and month between new.first_month and new.last_month)
      and last - first + 1 = (
        select count(*) from award
        where decision_id = new.dependent_id
          and month_number(month) - new.lag between first and last));
    return null;
  end $$;

  create constraint trigger verify_ground after insert on ground
  initially deferred for each row execute function verify_ground()
  """

// Replaced by second_verify_ruling. The trigger that's created here now calls
// ruling_checks.verify_ruling.
pub const first_verify_ruling: Sql = """
  create function verify_ruling() returns trigger language plpgsql
  set enable_seqscan = off set jit = off set plan_cache_mode = force_generic_plan as $$
  declare
    changed text[] := array(select month from award_change where ruling_id = new.id order by month);
    has_earlier_work boolean;
  begin
    -- Each of those updates has to meet award_follows_a_ruling, which checks the amounts.
    perform require('changes_reach_the_award', changed = array(
      select month from award where decision_id = new.decision_id and ruling_id = new.id
      order by month));

    perform require('only_a_confirmation_changes_nothing',
      (new.kind = 'confirmed') = (cardinality(changed) = 0));

    -- `offset 0` has each ground look up its own months, and not read every change.
    perform require('ruling_reopens_the_linked_months', array(
      select (decision_id, month_number(month)) from reopening where ruling_id = new.id
      order by decision_id, month_number(month)
    ) = array(
      select (dependent_id, later) from ground, lateral (
        select month_number(month) + lag as later from award_change
        where ruling_id = new.id and month between first_month and last_month offset 0) linked
      where ground_id = new.decision_id
      group by dependent_id, later order by dependent_id, later));

    -- So a reviewer who quotes the current version has seen every ruling that bears on the review.
    perform require('version_counts_the_rulings', version = 1
      + (select count(*) from ruling where decision_id = decision.id)
      + (select count(distinct ruling_id) from reopening where decision_id = decision.id))
    from decision where id = any(
      new.decision_id || array(select distinct decision_id from reopening where ruling_id = new.id));

    if new.kind = 'overturned' then return null; end if;

    -- It settles all of its decision's reopened months, and alters no others. If there are none
    -- this is null, which is refused.
    perform require('review_is_of_the_reopened_months',
      bool_and(settled_by is not null) and array_agg(month) @> changed)
    from reopening
    where decision_id = new.decision_id and (settled_by is null or settled_by = new.id);

    -- The last check is slow in a full case, and the first decision in a queue doesn't need it.
    has_earlier_work := exists (
      select 1 from reopening where settled_by is null and decision_id = any(array(
        select id from decision where id < new.decision_id
          and case_id = (select case_id from decision where id = new.decision_id))));
    if not has_earlier_work then return null; end if;

    -- No month that it relied on, through any chain of grounds, is still reopened.
    perform require('review_waits_for_its_grounds', not exists (
      with recursive relied_on (decision_id, number) as (
        select ground_id, generate_series(month_number(first_month), month_number(last_month))
        from ground where dependent_id = new.decision_id
        union
        select ground_id, number - lag from relied_on, lateral (
          select * from ground where dependent_id = relied_on.decision_id offset 0) its
        where number - lag between month_number(first_month) and month_number(last_month))
      select decision_id, number from relied_on
      intersect
      select decision_id, month_number(month) from reopening
      where decision_id = any(array(select distinct decision_id from relied_on))
        and settled_by is null));
    return null;
  end $$;

  create constraint trigger verify_ruling after insert on ruling
  initially deferred for each row execute function verify_ruling()
  """

// Replaced by ruling_checks.verify_ruling and reopening_checks.verify_settling.
pub const second_verify_ruling: Sql = """
  create or replace function verify_ruling() returns trigger language plpgsql
  set enable_seqscan = off set jit = off set plan_cache_mode = force_generic_plan as $$
  declare
    changed text[] := array(select month from award_change where ruling_id = new.id order by month);
    has_earlier_work boolean;
  begin
    -- Each of those updates has to meet award_follows_a_ruling, which checks the amounts.
    perform require('changes_reach_the_award', changed = array(
      select month from award where decision_id = new.decision_id and ruling_id = new.id
      order by month));

    if new.kind = 'corrected' then
      perform require('correction_changes_no_amount', cardinality(changed) = 0);
    else
      perform require('only_a_confirmation_changes_nothing',
        (new.kind = 'confirmed') = (cardinality(changed) = 0));

      -- `offset 0` has each ground look up its own months, and not read every change.
      perform require('ruling_reopens_the_linked_months', array(
        select (decision_id, month_number(month)) from reopening where ruling_id = new.id
        order by decision_id, month_number(month)
      ) = array(
        select (dependent_id, later) from ground, lateral (
          select month_number(month) + lag as later from award_change
          where ruling_id = new.id and month between first_month and last_month offset 0) linked
        where ground_id = new.decision_id and removed_by is null
        group by dependent_id, later order by dependent_id, later));
    end if;

    -- So a reviewer who quotes the current version has seen every ruling that bears on the review.
    perform require('version_counts_the_rulings', version = 1 + (
      select count(*) from (
        select ruling.id from ruling where decision_id = decision.id
        union
        select ruling_id from reopening where decision_id = decision.id) touching))
    from decision where id = any(
      new.decision_id || array(select distinct decision_id from reopening where ruling_id = new.id));

    if new.kind in ('overturned', 'corrected') then return null; end if;

    -- It settles all of its decision's reopened months, and alters no others. If there are none
    -- this is null, which is refused.
    perform require('review_is_of_the_reopened_months',
      bool_and(settled_by is not null) and array_agg(month) @> changed)
    from reopening
    where decision_id = new.decision_id and (settled_by is null or settled_by = new.id);

    -- The last check is slow in a full case, and the first decision in a queue doesn't need it.
    has_earlier_work := exists (
      select 1 from reopening where settled_by is null
        and decision_id = any(array(select unnest(decisions_above(new.decision_id)))));
    if not has_earlier_work then return null; end if;

    -- No month that it relied on, through any chain of grounds, is still reopened.
    perform require('review_waits_for_its_grounds', not exists (
      with recursive relied_on (decision_id, number) as (
        select ground_id, generate_series(month_number(first_month), month_number(last_month))
        from ground where dependent_id = new.decision_id and removed_by is null
        union
        select ground_id, number - lag from relied_on, lateral (
          select * from ground
          where dependent_id = relied_on.decision_id and removed_by is null offset 0) its
        where number - lag between month_number(first_month) and month_number(last_month))
      select decision_id, number from relied_on
      intersect
      select decision_id, month_number(month) from reopening
      where decision_id = any(array(select distinct decision_id from relied_on))
        and settled_by is null));
    return null;
  end $$
  """
