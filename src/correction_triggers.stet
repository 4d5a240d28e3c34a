// The triggers that came or changed with corrections. triggers.stet says how they're written.

import sql

// Returns the decisions that one now relies on through any chain, whichever months are involved.
pub const helpers: Sql = """
  create function decisions_above(below bigint) returns bigint[] language plpgsql
  set enable_seqscan = off set jit = off set plan_cache_mode = force_generic_plan as $$
  begin
    return array(
      with recursive above (decision_id) as (
        select ground_id from ground where dependent_id = below and removed_by is null
        union
        select ground_id from above, lateral (
          select ground_id from ground
          where dependent_id = above.decision_id and removed_by is null offset 0) its)
      select decision_id from above);
  end $$;

  create function is_new_correction(ruling_id bigint) returns boolean language plpgsql
  set enable_seqscan = off set jit = off set plan_cache_mode = force_generic_plan as $$
  begin
    return (select recorded_at = now() and kind = 'corrected' from ruling where id = ruling_id);
  end $$
  """

// This runs after each statement.
pub const each_removal: Sql = """
  create function verify_removals() returns trigger language plpgsql as $$
  begin
    perform require('only_a_new_correction_removes', is_new_correction(removed_by))
    from (select distinct removed_by from written) parents;
    return null;
  end $$;

  create trigger verify_removals after update on ground
  referencing new table as written execute function verify_removals()
  """

// A case is loaded by itself, so a link to another case or to a missing month would lose a change.
// This runs just before the commit.
pub const each_ground: Sql = """
  create or replace function verify_ground() returns trigger language plpgsql
  set enable_seqscan = off set jit = off set plan_cache_mode = force_generic_plan as $$
  declare
    first bigint := month_number(new.first_month);
    last bigint := month_number(new.last_month);
  begin
    if new.added_by is null then
      perform require('ground_comes_with_its_decision', new.removed_by is null
        and (select recorded_at = now() from decision where id = new.dependent_id));
    else
      perform require('ground_comes_with_its_correction',
        new.removed_by is null and is_new_correction(new.added_by));
    end if;

    perform require('ground_links_months_in_its_case', first <= last
      and (select case_id from decision where id = new.ground_id)
        = (select case_id from decision where id = new.dependent_id)
      and last - first + 1 = (
        select count(*) from award
        where decision_id = new.ground_id and month between new.first_month and new.last_month)
      and last - first + 1 = (
        select count(*) from award
        where decision_id = new.dependent_id
          and month_number(month) - new.lag between first and last));
    return null;
  end $$
  """

// A ruling does all that it should, and no more. This runs just before the commit.
// confirmation_triggers.stet has since replaced its function.
pub const each_ruling: Sql = """
  create or replace function verify_ruling() returns trigger language plpgsql
  set enable_seqscan = off set jit = off set plan_cache_mode = force_generic_plan as $$
  declare
    changed text[] := array(select month from award_change where ruling_id = new.id order by month);
    has_earlier_work boolean;
  begin
    -- Each of those updates has to meet award_follows_a_ruling, which checks the amounts.
    perform require('changes_reach_the_award', changed = array(
      select month from award where decision_id = new.decision_id and ruling_id = new.id
      order by month));

    if new.kind = 'corrected' then
      perform require('correction_changes_no_amount', cardinality(changed) = 0);
    else
      perform require('only_a_confirmation_changes_nothing',
        (new.kind = 'confirmed') = (cardinality(changed) = 0));

      -- `offset 0` has each ground look up its own months, and not read every change.
      perform require('ruling_reopens_the_linked_months', array(
        select (decision_id, month_number(month)) from reopening where ruling_id = new.id
        order by decision_id, month_number(month)
      ) = array(
        select (dependent_id, later) from ground, lateral (
          select month_number(month) + lag as later from award_change
          where ruling_id = new.id and month between first_month and last_month offset 0) linked
        where ground_id = new.decision_id and removed_by is null
        group by dependent_id, later order by dependent_id, later));
    end if;

    -- So a reviewer who quotes the current version has seen every ruling that bears on the review.
    perform require('version_counts_the_rulings', version = 1 + (
      select count(*) from (
        select ruling.id from ruling where decision_id = decision.id
        union
        select ruling_id from reopening where decision_id = decision.id) touching))
    from decision where id = any(
      new.decision_id || array(select distinct decision_id from reopening where ruling_id = new.id));

    if new.kind in ('overturned', 'corrected') then return null; end if;

    -- It settles all of its decision's reopened months, and alters no others. If there are none
    -- this is null, which is refused.
    perform require('review_is_of_the_reopened_months',
      bool_and(settled_by is not null) and array_agg(month) @> changed)
    from reopening
    where decision_id = new.decision_id and (settled_by is null or settled_by = new.id);

    -- The last check is slow in a full case, and the first decision in a queue doesn't need it.
    has_earlier_work := exists (
      select 1 from reopening where settled_by is null
        and decision_id = any(array(select unnest(decisions_above(new.decision_id)))));
    if not has_earlier_work then return null; end if;

    -- No month that it relied on, through any chain of grounds, is still reopened.
    perform require('review_waits_for_its_grounds', not exists (
      with recursive relied_on (decision_id, number) as (
        select ground_id, generate_series(month_number(first_month), month_number(last_month))
        from ground where dependent_id = new.decision_id and removed_by is null
        union
        select ground_id, number - lag from relied_on, lateral (
          select * from ground
          where dependent_id = relied_on.decision_id and removed_by is null offset 0) its
        where number - lag between month_number(first_month) and month_number(last_month))
      select decision_id, number from relied_on
      intersect
      select decision_id, month_number(month) from reopening
      where decision_id = any(array(select distinct decision_id from relied_on))
        and settled_by is null));
    return null;
  end $$
  """

// What verify_ruling leaves out of a correction. This runs just before the commit.
pub const each_correction: Sql = """
  create function verify_correction() returns trigger language plpgsql
  set enable_seqscan = off set jit = off set plan_cache_mode = force_generic_plan as $$
  begin
    -- So the grounds that it removed and added are the whole lists before and after.
    perform require('correction_replaces_every_ground', not exists (
      select 1 from ground where dependent_id = new.decision_id and removed_by is null
        and added_by is distinct from new.id));

    -- Only a correction can close a circle, since a new decision relies on earlier ones.
    perform require('grounds_form_no_circle',
      new.decision_id <> all(decisions_above(new.decision_id)));

    -- A month of an award has a `ruling_id` once any ruling has changed it.
    perform require('correction_reopens_the_added_links', array(
      select (decision_id, month_number(month)) from reopening where ruling_id = new.id
      order by decision_id, month_number(month)
    ) = array(
      select (new.decision_id, later) from (
        select month_number(month) + lag as later from ground, lateral (
          select month from award
          where decision_id = ground_id and month between first_month and last_month
            and ruling_id is not null offset 0) changed
        where dependent_id = new.decision_id and (removed_by is null or removed_by = new.id)
        group by ground_id, month, lag having every(removed_by is null)) added
      group by later order by later));
    return null;
  end $$;

  create constraint trigger verify_correction after insert on ruling
  initially deferred for each row when (new.kind = 'corrected') execute function verify_correction()
  """
