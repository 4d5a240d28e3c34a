// The checks in force that nothing is added to an old decision or an old ruling: no month of an
// award, and no month that's changed, left unchanged, reopened or settled. ground_checks.stet does
// the same for grounds.
//
// `now()` is when the transaction began, so a row whose `recorded_at` equals it was added by this
// one. These run after each statement.
import sql

pub const verify_that_parents_are_new: Sql = """
  create function verify_that_parents_are_new() returns trigger language plpgsql
  set enable_seqscan = off set jit = off set plan_cache_mode = force_generic_plan as $$
  begin
    case tg_name
    when 'award_comes_with_its_decision' then
      perform require(tg_name, ruling_id is null
        and (select recorded_at = now() from decision where id = decision_id))
      from (select distinct decision_id, ruling_id from written) parents;
    when 'change_comes_with_its_ruling' then
      perform require(tg_name, (select recorded_at = now() from ruling where id = ruling_id))
      from (select distinct ruling_id from written) parents;
    when 'reopening_comes_with_its_ruling' then
      perform require(tg_name, settled_by is null
        and (select recorded_at = now() from ruling where id = ruling_id))
      from (select distinct ruling_id, settled_by from written) parents;
    when 'only_a_new_review_settles' then
      perform require(tg_name, (
        select recorded_at = now() and kind in ('confirmed', 'amended')
        from ruling where id = settled_by))
      from (select distinct settled_by from written) parents;
    end case;
    return null;
  end $$;

  create trigger award_comes_with_its_decision after insert on award
  referencing new table as written execute function verify_that_parents_are_new();
  create trigger change_comes_with_its_ruling after insert on award_change
  referencing new table as written execute function verify_that_parents_are_new();
  create trigger reopening_comes_with_its_ruling after insert on reopening
  referencing new table as written execute function verify_that_parents_are_new();
  create trigger only_a_new_review_settles after update on reopening
  referencing new table as written execute function verify_that_parents_are_new()
  """

pub const verify_that_appeals_are_new: Sql = """
  create function verify_that_appeals_are_new() returns trigger language plpgsql
  set enable_seqscan = off set jit = off set plan_cache_mode = force_generic_plan as $$
  begin
    perform require('unchanged_month_comes_with_its_appeal', (
      select recorded_at = now() and kind = 'overturned' from ruling where id = ruling_id))
    from (select distinct ruling_id from written) parents;
    return null;
  end $$;

  create trigger unchanged_month_comes_with_its_appeal after insert on unchanged_month
  referencing new table as written execute function verify_that_appeals_are_new()
  """
