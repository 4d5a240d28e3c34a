// The checks in force on a reopened month, and on when it may be settled. Which months a ruling has
// to reopen and settle is in ruling_checks.stet.
import sql
import server/db_rules

// A reopened month stays as it was recorded, except that it's settled once.
pub const reopening_is_kept = db_rules.on_delete("reopening_is_kept", "reopening", "false")

pub const reopening_is_only_settled = db_rules.on_update(
  "reopening_is_only_settled",
  "reopening",
  """
    new.ruling_id = old.ruling_id and new.decision_id = old.decision_id and new.month = old.month
    and old.settled_by is null
    """,
)

// A review waits for its grounds. This runs after each statement that settles months, and not for
// each ruling, so that it follows a chain of grounds once for a whole list of confirmations.
pub const verify_settling: Sql = """
  create function verify_settling() returns trigger language plpgsql
  set enable_seqscan = off set jit = off set plan_cache_mode = force_generic_plan as $$
  declare
    reviewed bigint[] := array(select distinct decision_id from written);
    has_earlier_work boolean;
  begin
    -- The last check is slow in a full case, and the first decisions in a queue don't need it.
    has_earlier_work := exists (
      select 1 from reopening where settled_by is null and decision_id = any(array(
        with recursive above (decision_id) as (
          select ground_id from ground where dependent_id = any(reviewed) and removed_by is null
          union
          select ground_id from above, lateral (
            select ground_id from ground
            where dependent_id = above.decision_id and removed_by is null offset 0) its)
        select decision_id from above)));
    if not has_earlier_work then return null; end if;

    -- No month that they relied on, through any chain of grounds, is still reopened.
    perform require('review_waits_for_its_grounds', not exists (
      with recursive relied_on (decision_id, number) as (
        select ground_id, generate_series(month_number(first_month), month_number(last_month))
        from ground where dependent_id = any(reviewed) and removed_by is null
        union
        select ground_id, number - lag from relied_on, lateral (
          select * from ground
          where dependent_id = relied_on.decision_id and removed_by is null offset 0) its
        where number - lag between month_number(first_month) and month_number(last_month))
      select decision_id, number from relied_on
      intersect
      select decision_id, month_number(month) from reopening
      where decision_id = any(array(select distinct decision_id from relied_on))
        and settled_by is null));
    return null;
  end $$;

  create trigger verify_settling after update on reopening
  referencing new table as written execute function verify_settling()
  """
