// The triggers for the months that an appeal sets without changing. triggers.stet says how they're
// written.

import sql

// This runs after each statement.
pub const parents_are_new: Sql = """
  create function verify_that_appeals_are_new() returns trigger language plpgsql
  set enable_seqscan = off set jit = off set plan_cache_mode = force_generic_plan as $$
  begin
    perform require('unchanged_month_comes_with_its_appeal', (
      select recorded_at = now() and kind = 'overturned' from ruling where id = ruling_id))
    from (select distinct ruling_id from written) parents;
    return null;
  end $$;

  create trigger unchanged_month_comes_with_its_appeal after insert on unchanged_month
  referencing new table as written execute function verify_that_appeals_are_new()
  """
