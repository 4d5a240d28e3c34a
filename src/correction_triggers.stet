// The triggers that came or changed with corrections. triggers.stet says how they're written.

import sql

// Returns the decisions that one now relies on through any chain, whichever months are involved.
pub const helpers: Sql = """
  create function decisions_above(below bigint) returns bigint[] language plpgsql
  set enable_seqscan = off set jit = off set plan_cache_mode = force_generic_plan as $$
  begin
    return array(
      with recursive above (decision_id) as (
        select ground_id from ground where dependent_id = below and removed_by is null
        union
        select ground_id from above, lateral (
          select ground_id from ground
          where dependent_id = above.decision_id and removed_by is null offset 0) its)
      select decision_id from above);
  end $$;

  create function is_new_correction(ruling_id bigint) returns boolean language plpgsql
  set enable_seqscan = off set jit = off set plan_cache_mode = force_generic_plan as $$
  begin
    return (select recorded_at = now() and kind = 'corrected' from ruling where id = ruling_id);
  end $$
  """
