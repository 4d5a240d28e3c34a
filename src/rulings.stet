// A ruling is a reviewer's recorded decision, and the only thing that alters an award.
import error
import json { Json }
import sql { Row }
import time { YearMonth }
import server/db { Tx }
import server/http { Created }
import server/row
import server/verbs { Verbs }
import ./access { Reviewer }
import ./cases
import ./decisions
import ./effects { Change, Effect, Refusal, Verdict }
import ./grounds { AwardMonth }
import ./history { FullRuling, Kind }
import ./periods { Rate }

pub fn add_routes(edit router: http.Router<Text>) {
  router.change("POST /decisions/:id/appeals", record_appeal)
  router.change("POST /decisions/:id/reviews", record_review)
}

type Reason = Text
  where not it.is_blank() and it.char_count() <= 4000, "must have 1 to 4000 characters"

data NewAppeal is Json { reason: Reason, award: List<Rate> }

fn record_appeal(reviewer: Reviewer, edit tx: Tx, id: Int, new: NewAppeal) -> Created<FullRuling> {
  case = cases.load(edit tx, decisions.find(edit tx, id).case_id)
  amounts = periods.by_month(new.award)
  effect = effects.of_new_amounts(case, id, amounts) catch refusal { fail as_error(refusal) }
  ruling = NewRuling {
    decision_id: id,
    kind: :overturned,
    reason: new.reason,
    reviewer_id: reviewer.id,
  }

  Created(history.load_ruling(edit tx, save(edit tx, ruling, effect)))
}

type Outcome = confirmed | amended
data NewReview is Json { version: Int, outcome: Outcome, reason: Reason, award: List<Rate> = [] }

fn NewReview.verdict(self) -> Verdict {
  if @outcome is :amended { return :amended(periods.by_month(@award)) }
  error.check(@award.is_empty(), "a confirmed decision keeps its award", code: "unexpected_award")
  :confirmed
}

fn record_review(reviewer: Reviewer, edit tx: Tx, id: Int, new: NewReview) -> Created<FullRuling> {
  decision = decisions.find(edit tx, id)
  verdict = new.verdict()
  if new.version != decision.version {
    fail error.conflict("the decision or its grounds have changed since then", code: "stale")
  }

  case = cases.load(edit tx, decision.case_id)
  effect = effects.of_review(case, id, verdict) catch refusal { fail as_error(refusal) }
  kind: Kind = if verdict is :confirmed { :confirmed } else { :amended }
  ruling = NewRuling { decision_id: id, kind, reason: new.reason, reviewer_id: reviewer.id }
  ruling_id = save(edit tx, ruling, effect)
  tx.execute("""
    update {access.reopenings()} set settled_by = {ruling_id}
    where decision_id = {id} and settled_by is null
    """)

  Created(history.load_ruling(edit tx, ruling_id))
}

fn as_error(refusal: Refusal) -> error.Error {
  match refusal {
    :grounds_unsettled =>
      error.conflict("a ground has to be reviewed first", code: "grounds_unsettled")
    :not_reopened => error.conflict("the decision has no reopened months", code: "not_reopened")
    :month_not_reopened =>
      error.conflict("only reopened months can be amended", code: "month_not_reopened")
    :unknown_month =>
      error.bad_request("a month isn't in the decision's award", code: "unknown_month")
    :nothing_changed =>
      error.conflict("the award already has those amounts", code: "nothing_changed")
  }
}

data NewRuling { decision_id: Int, kind: Kind, reason: Text, reviewer_id: Int }
data ChangeRow is Row { ruling_id: Int, decision_id: Int, month: YearMonth, change: Change }
data ReopeningRow is Row { ruling_id: Int, reopened: AwardMonth }

// Saves a ruling together with all that it does, and returns its id.
fn save(edit tx: Tx, ruling: NewRuling, effect: Effect) -> Int {
  decision_id = ruling.decision_id
  ruling_id = row.required(tx.execute_one<Int>("""
    insert into {access.rulings()} (decision_id, kind, reason, reviewer_id)
    values ({decision_id}, {ruling.kind}, {ruling.reason}, {ruling.reviewer_id}) returning id
    """))

  changes =
    effect.changes.map((month, change) => ChangeRow { ruling_id, decision_id, month, change })
  _ = tx.insert_all(access.award_changes(), changes)
  tx.execute("""
    update {access.awards()}
    set ruling_id = {ruling_id}, kroner = (
      select award_change.after from {access.award_changes()}
      where award_change.ruling_id = {ruling_id} and award_change.month = award.month)
    where decision_id = {decision_id} and month = any({effect.changes.keys()})
    """)

  _ = tx.insert_all(
    access.reopenings(),
    effect.reopened.map(reopened => ReopeningRow { ruling_id, reopened }),
  )

  touched = Set.of(effect.reopened.map(month => month.decision_id) + [decision_id])
  tx.execute("update {access.decisions()} set version = version + 1 where id = any({touched})")
  ruling_id
}
