// The checks in force on a ruling, and on the record of what it changed or set. ground_checks.stet
// has more for a correction, and reopening_checks.stet for a review.
import sql
import server/db_rules

pub const ruling_is_by_a_reviewer = db_rules.on_insert(
  "ruling_is_by_a_reviewer",
  "ruling",
  "exists (select 1 from account where id = new.reviewer_id and role = 'reviewer')",
)

// The record of a ruling stays as it is.
pub const ruling_is_final = db_rules.on_update("ruling_is_final", "ruling", "false")
pub const ruling_is_kept = db_rules.on_delete("ruling_is_kept", "ruling", "false")

pub const award_change_is_final =
  db_rules.on_update("award_change_is_final", "award_change", "false")

pub const award_change_is_kept = db_rules.on_delete("award_change_is_kept", "award_change", "false")

pub const unchanged_month_is_final =
  db_rules.on_update("unchanged_month_is_final", "unchanged_month", "false")

pub const unchanged_month_is_kept =
  db_rules.on_delete("unchanged_month_is_kept", "unchanged_month", "false")

// A ruling does all that it should, and no more. A review has to settle some months, so none
// escapes reopening_checks.verify_settling. This runs for each new ruling, just before the commit,
// by the trigger that came with its first version.
pub const verify_ruling: Sql = """
  create or replace function verify_ruling() returns trigger language plpgsql
  set enable_seqscan = off set jit = off set plan_cache_mode = force_generic_plan as $$
  declare
    changed text[] := array(select month from award_change where ruling_id = new.id order by month);
  begin
    -- Each of those updates has to meet award_follows_a_ruling, which checks the amounts.
    perform require('changes_reach_the_award', changed = array(
      select month from award where decision_id = new.decision_id and ruling_id = new.id
      order by month));

    if new.kind = 'corrected' then
      perform require('correction_changes_no_amount', cardinality(changed) = 0);
    else
      perform require('only_a_confirmation_changes_nothing',
        (new.kind = 'confirmed') = (cardinality(changed) = 0));

      -- `offset 0` has each ground look up its own months, and not read every change.
      perform require('ruling_reopens_the_linked_months', array(
        select (decision_id, month_number(month)) from reopening where ruling_id = new.id
        order by decision_id, month_number(month)
      ) = array(
        select (dependent_id, later) from ground, lateral (
          select month_number(month) + lag as later from award_change
          where ruling_id = new.id and month between first_month and last_month offset 0) linked
        where ground_id = new.decision_id and removed_by is null
        group by dependent_id, later order by dependent_id, later));
    end if;

    -- So a reviewer who quotes the current version has seen every ruling that bears on the review.
    perform require('version_counts_the_rulings', version = 1 + (
      select count(*) from (
        select ruling.id from ruling where decision_id = decision.id
        union
        select ruling_id from reopening where decision_id = decision.id) touching))
    from decision where id = any(
      new.decision_id || array(select distinct decision_id from reopening where ruling_id = new.id));

    if new.kind in ('overturned', 'corrected') then return null; end if;

    -- It settles all of its decision's reopened months, and alters no others. If there are none
    -- this is null, which is refused.
    perform require('review_is_of_the_reopened_months',
      bool_and(settled_by is not null) and array_agg(month) @> changed)
    from reopening
    where decision_id = new.decision_id and (settled_by is null or settled_by = new.id);
    return null;
  end $$
  """

// Each of an appeal's unchanged months has the amount that the award had before it, and still has.
// This runs just before the commit.
pub const verify_appeal: Sql = """
  create function verify_appeal() returns trigger language plpgsql
  set enable_seqscan = off set jit = off set plan_cache_mode = force_generic_plan as $$
  begin
    perform require('unchanged_month_keeps_its_amount', not exists (
      select month, kroner from unchanged_month where ruling_id = new.id
      except
      select month, kroner from award
      where decision_id = new.decision_id and ruling_id is distinct from new.id));
    return null;
  end $$;

  create constraint trigger verify_appeal after insert on ruling
  initially deferred for each row when (new.kind = 'overturned') execute function verify_appeal()
  """
