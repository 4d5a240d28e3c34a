// The database's rules that span several decisions, as triggers that run just before a commit.
//
// server/db_rules could state them, but it has no one key to lock for such a rule, so the writes to
// all cases would take turns. These lock nothing, and rely on main's serializable transactions.
// They raise the same code as db_rules, so a bug of ours gets 500, where a check's would give 400.
//
// Each is planned once, and by index, since a plan that's made while the tables are small would go
// on scanning them. Like any migration, they can't be edited once they've run.

import sql

pub const month_number: Sql = """
  create function month_number(month text) returns bigint language sql immutable
  return left(month, 4)::bigint * 12 + right(month, 2)::bigint
  """

// A case is loaded by itself, so a link to another case or to a missing month would lose a change.
pub const ground_links_months_in_its_case: Sql = """
  create function ground_links_months_in_its_case() returns trigger language plpgsql
  set enable_seqscan = off set jit = off set plan_cache_mode = force_generic_plan as $$
  declare
    first bigint := month_number(new.first_month);
    last bigint := month_number(new.last_month);
  begin
    if first <= last
      and (select case_id from decision where id = new.ground_id)
        = (select case_id from decision where id = new.dependent_id)
      and last - first + 1 = (
        select count(*) from award
        where decision_id = new.ground_id and month between new.first_month and new.last_month)
      and last - first + 1 = (
        select count(*) from award
        where decision_id = new.dependent_id and month_number(month) - new.lag between first and last)
    then return null; end if;
    raise sqlstate '23R01' using constraint = tg_name;
  end $$;
  create constraint trigger ground_links_months_in_its_case after insert on ground
  initially deferred for each row execute function ground_links_months_in_its_case()
  """

// `offset 0` has each ground look up its own months, so that it isn't compared with every change.
pub const ruling_reopens_the_linked_months: Sql = """
  create function ruling_reopens_the_linked_months() returns trigger language plpgsql
  set enable_seqscan = off set jit = off set plan_cache_mode = force_generic_plan as $$
  begin
    if array(
      select (decision_id, month_number(month)) from reopening where ruling_id = new.id
      order by decision_id, month_number(month)
    ) = array(
      select (dependent_id, later) from ground, lateral (
        select month_number(month) + lag as later from award_change
        where ruling_id = new.id and month between first_month and last_month offset 0) changed
      where ground_id = new.decision_id
      group by dependent_id, later order by dependent_id, later)
    then return null; end if;
    raise sqlstate '23R01' using constraint = tg_name;
  end $$;
  create constraint trigger ruling_reopens_the_linked_months after insert on ruling
  initially deferred for each row execute function ruling_reopens_the_linked_months()
  """

// No month that the decision relied on, through any chain of grounds, is still reopened.
pub const review_waits_for_its_grounds: Sql = """
  create function review_waits_for_its_grounds() returns trigger language plpgsql
  set enable_seqscan = off set jit = off set plan_cache_mode = force_generic_plan as $$
  begin
    if not exists (
      with recursive relied_on (decision_id, number) as (
        select ground_id, generate_series(month_number(first_month), month_number(last_month))
        from ground where dependent_id = new.decision_id
        union
        select ground_id, number - lag from relied_on, lateral (
          select * from ground where dependent_id = relied_on.decision_id offset 0) its
        where number - lag between month_number(first_month) and month_number(last_month))
      select decision_id, number from relied_on
      intersect
      select decision_id, month_number(month) from reopening
      where decision_id = any(array(select distinct decision_id from relied_on))
        and settled_by is null)
    then return null; end if;
    raise sqlstate '23R01' using constraint = tg_name;
  end $$;
  create constraint trigger review_waits_for_its_grounds after insert on ruling
  initially deferred for each row when (new.kind <> 'overturned')
  execute function review_waits_for_its_grounds()
  """
