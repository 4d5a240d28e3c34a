// The trigger for the months that an appeal sets without changing. triggers.stet says how it's
// written.

import sql

// Such a month comes with a new appeal, and has the amount that the award had before it and still
// has. This runs just before the commit.
pub const each_unchanged_month: Sql = """
  create function verify_unchanged_month() returns trigger language plpgsql
  set enable_seqscan = off set jit = off set plan_cache_mode = force_generic_plan as $$
  begin
    perform require('unchanged_month_comes_with_its_appeal', (
      select recorded_at = now() and kind = 'overturned' from ruling where id = new.ruling_id));

    perform require('unchanged_month_keeps_its_amount', (
      select kroner = new.kroner and ruling_id is distinct from new.ruling_id from award
      where decision_id = new.decision_id and month = new.month));
    return null;
  end $$;

  create constraint trigger verify_unchanged_month after insert on unchanged_month
  initially deferred for each row execute function verify_unchanged_month()
  """
