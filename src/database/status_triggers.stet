// The triggers that keep each case's row in case_status, which the lists of cases read. Nothing
// else writes to it.
import sql

// A case's queue is empty exactly if none of its months is reopened.
pub const helpers: Sql = """
  create function has_reopened_months(wanted bigint) returns boolean language plpgsql
  set enable_seqscan = off set jit = off set plan_cache_mode = force_generic_plan as $$
  begin
    return exists (
      select 1 from reopening where settled_by is null
        and decision_id = any(array(select id from decision where case_id = wanted)));
  end $$
  """

// This runs after each statement.
pub const each_case: Sql = """
  create function add_case_status() returns trigger language plpgsql as $$
  begin
    insert into case_status select id, false from written;
    return null;
  end $$;

  create trigger status_follows_opening after insert on casefile
  referencing new table as written execute function add_case_status()
  """

// This runs after each statement that reopens or settles months.
pub const each_reopening: Sql = """
  create function update_case_status() returns trigger language plpgsql
  set enable_seqscan = off set jit = off set plan_cache_mode = force_generic_plan as $$
  begin
    -- An `update` would count as reading a whole page of the index that it then adds to, so rulings
    -- in neighboring cases would conflict. `on conflict` finds the row without that.
    insert into case_status
    select case_id, has_reopened_months(case_id) from decision
    where id = any(array(select distinct decision_id from written)) group by case_id
    on conflict (case_id) do update set is_under_review = excluded.is_under_review;
    return null;
  end $$;

  create trigger status_follows_reopening after insert on reopening
  referencing new table as written execute function update_case_status();
  create trigger status_follows_settling after update on reopening
  referencing new table as written execute function update_case_status()
  """
