// The triggers that came or changed with lists of confirmations. triggers.stet says how they're
// written.

import sql

// A review waits for its grounds. This runs after each statement that settles months, and not for
// each ruling, so that it follows a chain of grounds once for a whole list of confirmations.
pub const each_settling: Sql = """
  create function verify_settling() returns trigger language plpgsql
  set enable_seqscan = off set jit = off set plan_cache_mode = force_generic_plan as $$
  declare
    reviewed bigint[] := array(select distinct decision_id from written);
    has_earlier_work boolean;
  begin
    -- The last check is slow in a full case, and the first decisions in a queue don't need it.
    has_earlier_work := exists (
      select 1 from reopening where settled_by is null and decision_id = any(array(
        with recursive above (decision_id) as (
          select ground_id from ground where dependent_id = any(reviewed) and removed_by is null
          union
          select ground_id from above, lateral (
            select ground_id from ground
            where dependent_id = above.decision_id and removed_by is null offset 0) its)
        select decision_id from above)));
    if not has_earlier_work then return null; end if;

    -- No month that they relied on, through any chain of grounds, is still reopened.
    perform require('review_waits_for_its_grounds', not exists (
      with recursive relied_on (decision_id, number) as (
        select ground_id, generate_series(month_number(first_month), month_number(last_month))
        from ground where dependent_id = any(reviewed) and removed_by is null
        union
        select ground_id, number - lag from relied_on, lateral (
          select * from ground
          where dependent_id = relied_on.decision_id and removed_by is null offset 0) its
        where number - lag between month_number(first_month) and month_number(last_month))
      select decision_id, number from relied_on
      intersect
      select decision_id, month_number(month) from reopening
      where decision_id = any(array(select distinct decision_id from relied_on))
        and settled_by is null));
    return null;
  end $$;

  create trigger verify_settling after update on reopening
  referencing new table as written execute function verify_settling()
  """

// A ruling does all that it should, and no more. This runs just before the commit. A review has to
// settle some months, so none escapes verify_settling.
pub const each_ruling: Sql = """
  create or replace function verify_ruling() returns trigger language plpgsql
  set enable_seqscan = off set jit = off set plan_cache_mode = force_generic_plan as $$
  declare
    changed text[] := array(select month from award_change where ruling_id = new.id order by month);
  begin
    -- Each of those updates has to meet award_follows_a_ruling, which checks the amounts.
    perform require('changes_reach_the_award', changed = array(
      select month from award where decision_id = new.decision_id and ruling_id = new.id
      order by month));

    if new.kind = 'corrected' then
      perform require('correction_changes_no_amount', cardinality(changed) = 0);
    else
      perform require('only_a_confirmation_changes_nothing',
        (new.kind = 'confirmed') = (cardinality(changed) = 0));

      -- `offset 0` has each ground look up its own months, and not read every change.
      perform require('ruling_reopens_the_linked_months', array(
        select (decision_id, month_number(month)) from reopening where ruling_id = new.id
        order by decision_id, month_number(month)
      ) = array(
        select (dependent_id, later) from ground, lateral (
          select month_number(month) + lag as later from award_change
          where ruling_id = new.id and month between first_month and last_month offset 0) linked
        where ground_id = new.decision_id and removed_by is null
        group by dependent_id, later order by dependent_id, later));
    end if;

    -- So a reviewer who quotes the current version has seen every ruling that bears on the review.
    perform require('version_counts_the_rulings', version = 1 + (
      select count(*) from (
        select ruling.id from ruling where decision_id = decision.id
        union
        select ruling_id from reopening where decision_id = decision.id) touching))
    from decision where id = any(
      new.decision_id || array(select distinct decision_id from reopening where ruling_id = new.id));

    if new.kind in ('overturned', 'corrected') then return null; end if;

    -- It settles all of its decision's reopened months, and alters no others. If there are none
    -- this is null, which is refused.
    perform require('review_is_of_the_reopened_months',
      bool_and(settled_by is not null) and array_agg(month) @> changed)
    from reopening
    where decision_id = new.decision_id and (settled_by is null or settled_by = new.id);
    return null;
  end $$
  """
