// The triggers for the months that an appeal sets without changing. triggers.stet says how they're
// written.

import sql

// This runs after each statement.
pub const parents_are_new: Sql = """
  create function verify_that_appeals_are_new() returns trigger language plpgsql
  set enable_seqscan = off set jit = off set plan_cache_mode = force_generic_plan as $$
  begin
    perform require('unchanged_month_comes_with_its_appeal', (
      select recorded_at = now() and kind = 'overturned' from ruling where id = ruling_id))
    from (select distinct ruling_id from written) parents;
    return null;
  end $$;

  create trigger unchanged_month_comes_with_its_appeal after insert on unchanged_month
  referencing new table as written execute function verify_that_appeals_are_new()
  """

// Each has the amount that the award had before the appeal, and still has. This runs just before
// the commit.
pub const each_appeal: Sql = """
  create function verify_appeal() returns trigger language plpgsql
  set enable_seqscan = off set jit = off set plan_cache_mode = force_generic_plan as $$
  begin
    perform require('unchanged_month_keeps_its_amount', not exists (
      select month, kroner from unchanged_month where ruling_id = new.id
      except
      select month, kroner from award
      where decision_id = new.decision_id and ruling_id is distinct from new.id));
    return null;
  end $$;

  create constraint trigger verify_appeal after insert on ruling
  initially deferred for each row when (new.kind = 'overturned') execute function verify_appeal()
  """
