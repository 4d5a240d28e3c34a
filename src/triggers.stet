// The database's rules that read other rows, as triggers.
//
// server/db_rules could state them, but it locks a key for each rule, which doubled the time of a
// large appeal. For a rule that spans decisions it has no key, so all cases would take turns. These
// lock nothing, and rely on main's serializable transactions.
//
// Each is planned once, and by index, since a plan that's made while the tables are small would go
// on scanning them. Like any migration, they can't be edited once they've run.

import sql

// `require` raises the same code as db_rules, so a bug of ours gets 500, where a check's gives 400.
pub const helpers: Sql = """
  create function month_number(month text) returns bigint language sql immutable
  return left(month, 4)::bigint * 12 + right(month, 2)::bigint;

  create function require(rule text, holds boolean) returns void language plpgsql as $$
  begin
    if holds is not true then raise sqlstate '23R01' using constraint = rule; end if;
  end $$
  """

// Nothing is added to an old decision or an old ruling. `now()` is when the transaction began, so a
// row whose `recorded_at` equals it was added by this one. These run after each statement.
pub const parents_are_new: Sql = """
  create function verify_that_parents_are_new() returns trigger language plpgsql
  set enable_seqscan = off set jit = off set plan_cache_mode = force_generic_plan as $$
  begin
    case tg_name
    when 'award_comes_with_its_decision' then
      perform require(tg_name, ruling_id is null
        and (select recorded_at = now() from decision where id = decision_id))
      from (select distinct decision_id, ruling_id from written) parents;
    when 'change_comes_with_its_ruling' then
      perform require(tg_name, (select recorded_at = now() from ruling where id = ruling_id))
      from (select distinct ruling_id from written) parents;
    when 'reopening_comes_with_its_ruling' then
      perform require(tg_name, settled_by is null
        and (select recorded_at = now() from ruling where id = ruling_id))
      from (select distinct ruling_id, settled_by from written) parents;
    when 'only_a_new_review_settles' then
      perform require(tg_name, (
        select recorded_at = now() and kind in ('confirmed', 'amended')
        from ruling where id = settled_by))
      from (select distinct settled_by from written) parents;
    end case;
    return null;
  end $$;

  create trigger award_comes_with_its_decision after insert on award
  referencing new table as written execute function verify_that_parents_are_new();
  create trigger change_comes_with_its_ruling after insert on award_change
  referencing new table as written execute function verify_that_parents_are_new();
  create trigger reopening_comes_with_its_ruling after insert on reopening
  referencing new table as written execute function verify_that_parents_are_new();
  create trigger only_a_new_review_settles after update on reopening
  referencing new table as written execute function verify_that_parents_are_new()
  """
