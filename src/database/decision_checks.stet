// The checks in force on a case, a decision and its award.
import server/db_rules

pub const case_is_kept = db_rules.on_delete("case_is_kept", "casefile", "false")

pub const decision_stays_as_recorded = db_rules.on_update(
  "decision_stays_as_recorded",
  "decision",
  "new.id = old.id and new.case_id = old.case_id and new.recorded_at = old.recorded_at",
)

// No award is altered without a reviewer's ruling.
pub const award_follows_a_ruling = db_rules.on_update(
  "award_follows_a_ruling",
  "award",
  """
    new.decision_id = old.decision_id and new.month = old.month
    and new.ruling_id > coalesce(old.ruling_id, 0)
    and exists (
      select 1 from award_change
      where ruling_id = new.ruling_id and decision_id = new.decision_id and month = new.month
        and before = old.kroner and after = new.kroner)
    """,
)

pub const award_is_kept = db_rules.on_delete("award_is_kept", "award", "false")
