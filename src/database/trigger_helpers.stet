// The SQL functions that the triggers share.
//
// Most checks that read other rows are triggers. server/db_rules could state them, but it locks a
// key for each rule, which doubled the time of a large appeal. For a rule that spans decisions it
// has no key, so all cases would take turns. The triggers lock nothing, and rely on main's
// serializable transactions.
//
// Each is planned once, and by index, since a plan that's made while the tables are small would go
// on scanning them.
import sql

// `require` raises the same code as db_rules, so a bug of ours gets 500, where a check's gives 400.
pub const basic: Sql = """
  create function month_number(month text) returns bigint language sql immutable
  return left(month, 4)::bigint * 12 + right(month, 2)::bigint;

  create function require(rule text, holds boolean) returns void language plpgsql as $$
  begin
    if holds is not true then raise sqlstate '23R01' using constraint = rule; end if;
  end $$
  """

// `decisions_above` returns those that one now relies on through any chain, whichever months are
// involved.
pub const for_corrections: Sql = """
  create function decisions_above(below bigint) returns bigint[] language plpgsql
  set enable_seqscan = off set jit = off set plan_cache_mode = force_generic_plan as $$
  begin
    return array(
      with recursive above (decision_id) as (
        select ground_id from ground where dependent_id = below and removed_by is null
        union
        select ground_id from above, lateral (
          select ground_id from ground
          where dependent_id = above.decision_id and removed_by is null offset 0) its)
      select decision_id from above);
  end $$;

  create function is_new_correction(ruling_id bigint) returns boolean language plpgsql
  set enable_seqscan = off set jit = off set plan_cache_mode = force_generic_plan as $$
  begin
    return (select recorded_at = now() and kind = 'corrected' from ruling where id = ruling_id);
  end $$
  """
