// The checks in force on grounds, and on the corrections that replace them.
import sql
import server/db_rules

// A ground stays as it was recorded, except that a correction may mark it as removed.
pub const ground_is_kept = db_rules.on_delete("ground_is_kept", "ground", "false")

pub const ground_is_only_removed = db_rules.on_update(
  "ground_is_only_removed",
  "ground",
  """
    new.id = old.id and new.dependent_id = old.dependent_id and new.ground_id = old.ground_id
    and new.first_month = old.first_month and new.last_month = old.last_month
    and new.lag = old.lag and new.added_by is not distinct from old.added_by
    and old.removed_by is null and new.removed_by > coalesce(old.added_by, 0)
    """,
)

// This runs after each statement.
pub const verify_removals: Sql = """
  create function verify_removals() returns trigger language plpgsql as $$
  begin
    perform require('only_a_new_correction_removes', is_new_correction(removed_by))
    from (select distinct removed_by from written) parents;
    return null;
  end $$;

  create trigger verify_removals after update on ground
  referencing new table as written execute function verify_removals()
  """

// A case is loaded by itself, so a link to another case or to a missing month would lose a change.
// This runs for each new ground, just before the commit, by the trigger that came with its first
// version.
pub const verify_ground: Sql = """
  create or replace function verify_ground() returns trigger language plpgsql
  set enable_seqscan = off set jit = off set plan_cache_mode = force_generic_plan as $$
  declare
    first bigint := month_number(new.first_month);
    last bigint := month_number(new.last_month);
  begin
    if new.added_by is null then
      perform require('ground_comes_with_its_decision', new.removed_by is null
        and (select recorded_at = now() from decision where id = new.dependent_id));
    else
      perform require('ground_comes_with_its_correction',
        new.removed_by is null and is_new_correction(new.added_by));
    end if;

    perform require('ground_links_months_in_its_case', first <= last
      and (select case_id from decision where id = new.ground_id)
        = (select case_id from decision where id = new.dependent_id)
      and last - first + 1 = (
        select count(*) from award
        where decision_id = new.ground_id and month between new.first_month and new.last_month)
      and last - first + 1 = (
        select count(*) from award
        where decision_id = new.dependent_id
          and month_number(month) - new.lag between first and last));
    return null;
  end $$
  """

// What ruling_checks.verify_ruling leaves out of a correction. This runs just before the commit.
pub const verify_correction: Sql = """
  create function verify_correction() returns trigger language plpgsql
  set enable_seqscan = off set jit = off set plan_cache_mode = force_generic_plan as $$
  begin
    -- So the grounds that it removed and added are the whole lists before and after.
    perform require('correction_replaces_every_ground', not exists (
      select 1 from ground where dependent_id = new.decision_id and removed_by is null
        and added_by is distinct from new.id));

    -- Only a correction can close a circle, since a new decision relies on earlier ones.
    perform require('grounds_form_no_circle',
      new.decision_id <> all(decisions_above(new.decision_id)));

    -- A month of an award has a `ruling_id` once any ruling has changed it.
    perform require('correction_reopens_the_added_links', array(
      select (decision_id, month_number(month)) from reopening where ruling_id = new.id
      order by decision_id, month_number(month)
    ) = array(
      select (new.decision_id, later) from (
        select month_number(month) + lag as later from ground, lateral (
          select month from award
          where decision_id = ground_id and month between first_month and last_month
            and ruling_id is not null offset 0) changed
        where dependent_id = new.decision_id and (removed_by is null or removed_by = new.id)
        group by ground_id, month, lag having every(removed_by is null)) added
      group by later order by later));
    return null;
  end $$;

  create constraint trigger verify_correction after insert on ruling
  initially deferred for each row when (new.kind = 'corrected') execute function verify_correction()
  """
