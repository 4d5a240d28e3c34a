// A ruling is a reviewer's recorded decision. Nothing else alters an award or a decision's grounds.
import error
import json { Json }
import sql { Row }
import time { YearMonth }
import server/db { Tx }
import server/http { Created }
import server/row
import server/verbs { Verbs }
import ./access { Reviewer }
import ./cases
import ./confirmations { ListRefusal }
import ./decisions { Listed }
import ./effects { Change, Effect }
import ./grounds { AwardMonth, Ground }
import ./history { FullRuling, Kind }
import ./ruling_specs

pub fn add_routes(edit router: http.Router<Text>) {
  // With `change`, a repeat would get 409 if the reply was over 1 MiB, as a long list's can be.
  router.change_then("POST /cases/:case_id/confirmations", record_confirmations, show_confirmations)
}

pub type Reason = Text
  where not it.is_blank() and it.char_count() <= 4000, "must have 1 to 4000 characters"

type DecisionList = List<Listed> where 1 <= it.size <= 200

data NewConfirmations is Json { reason: Reason, decisions: DecisionList }

spec fn NewConfirmations.lists(self, decision_id: Int) -> Bool {
  any each in @decisions { each.decision_id == decision_id }
}

// Returns the new rulings' ids.
fn record_confirmations(
  reviewer: Reviewer,
  edit tx: Tx,
  case_id: Int,
  new: NewConfirmations,
) -> http.Noted<db.NoNote, List<Int>> {
  claim before save(_, saved, effect) {
    saved.reviewer_id == reviewer.id
      and saved.reason == new.reason
      and saved.kind is :confirmed
      and effect.changes.is_empty()
      and effect.reopened.is_empty()
  }

  claim before save(_, saved, _) {
    decisions.were_listed_at_current(case_id, new.decisions) and new.lists(saved.decision_id)
  }

  claim before settle(_, settled) {
    every review in settled { new.lists(review.decision_id) }
  }

  claim before confirmations.in_turn(given, ids) {
    ids == new.decisions.map(each => each.decision_id)
      and any cases.load(_, id) returned loaded { id == case_id and identical(loaded, given) }
  }

  // They're saved in turn, and none is left out.
  claim before save(_, saved, _) {
    any confirmations.in_turn(_, _) returned ids { ids.get(save.calls.size) == saved.decision_id }
  }

  claim if succeeds {
    any confirmations.in_turn(_, _) returned ids {
      save.calls.size == ids.size
        and any settle(_, settled) returned _ { settled.map(review => review.decision_id) == ids }
    }
  }

  cases.check_exists(edit tx, case_id)
  decisions.check_listed(edit tx, case_id, new.decisions)

  case = cases.load(edit tx, case_id)
  listed = new.decisions.map(each => each.decision_id)
  confirmed = confirmations.in_turn(case, listed) catch refusal { fail as_list_error(refusal) }

  var reviews = List<Settlement>()
  for turn, decision_id in confirmed {
    invariant save.calls.size == turn and reviews.size == turn
    invariant every at, review in reviews { review.decision_id == confirmed[at] }
    invariant every review in reviews { ruling_specs.was_saved(review) }
    invariant every earlier in confirmed[..turn] { ruling_specs.was_confirmed(earlier) }

    ruling = NewRuling {
      decision_id,
      kind: :confirmed,
      reason: new.reason,
      reviewer_id: reviewer.id,
    }

    effect = Effect { changes: Map(), reopened: Set() }
    prove confirmed.has(decision_id) and new.lists(decision_id)
    prove ruling_specs.was_up_to_date(ruling)
    prove ruling_specs.is_next_in_list(ruling, effect)
    ruling_id = save(edit tx, ruling, effect)
    reviews.push(Settlement { decision_id, ruling_id })
  }

  settle(edit tx, reviews)
  http.Noted { note: (), reply: reviews.map(review => review.ruling_id) }
}

fn as_list_error(refusal: ListRefusal) -> error.Error {
  match refusal {
    :not_queued(at) => error.conflict("decisions[{at}] isn't in the queue", code: "not_reopened")
    :none_reopened => error.conflict("no listed decision has reopened months", code: "not_reopened")
    :still_waiting(at) => error.conflict(
      "decisions[{at}] waits for a reopened decision that isn't listed",
      code: "grounds_unsettled",
    )
  }
}

data Confirmations is Json { items: List<FullRuling> }

fn show_confirmations(_: Reviewer, edit tx: Tx, ruling_ids: List<Int>) -> Created<Confirmations>? {
  Created(Confirmations { items: ruling_ids.map(id => history.load_ruling(edit tx, id)) })
}

pub data NewRuling { decision_id: Int, kind: Kind, reason: Text, reviewer_id: Int }
data ChangeRow is Row { ruling_id: Int, decision_id: Int, month: YearMonth, change: Change }
data UnchangedRow is Row { ruling_id: Int, decision_id: Int, month: YearMonth, kroner: Int }
data ReopeningRow is Row { ruling_id: Int, reopened: AwardMonth }

// Saves a ruling together with all that it does, and returns its id.
pub fn save(edit tx: Tx, ruling: NewRuling, effect: Effect) -> Int {
  // So a review that was prepared before this ruling is stale, if the ruling bears on it.
  claim if succeeds { raise_versions.calls.size == 1 }
  claim before raise_versions(_, ids) {
    every id: Int {
      ids.has(id)
        == (id == ruling.decision_id or any month in effect.reopened { month.decision_id == id })
    }
  }

  decision_id = ruling.decision_id
  ruling_id = row.required(tx.execute_one<Int>("""
    insert into {access.rulings()} (decision_id, kind, reason, reviewer_id)
    values ({decision_id}, {ruling.kind}, {ruling.reason}, {ruling.reviewer_id}) returning id
    """))

  _ = tx.insert_all(
    access.unchanged_months(),
    effect.unchanged.map((month, kroner) => UnchangedRow { ruling_id, decision_id, month, kroner }),
  )

  changes =
    effect.changes.map((month, change) => ChangeRow { ruling_id, decision_id, month, change })
  _ = tx.insert_all(access.award_changes(), changes)
  tx.execute("""
    update {access.awards()}
    set ruling_id = {ruling_id}, kroner = (
      select award_change.after from {access.award_changes()}
      where award_change.ruling_id = {ruling_id} and award_change.month = award.month)
    where decision_id = {decision_id} and month = any({effect.changes.keys()})
    """)

  // Reopening or settling months locks the case's status. Every ruling locks its decisions before
  // that, so that two can't deadlock.
  touched = Set.of(effect.reopened.map(month => month.decision_id) + [decision_id])
  raise_versions(edit tx, touched)
  _ = tx.insert_all(
    access.reopenings(),
    effect.reopened.map(reopened => ReopeningRow { ruling_id, reopened }),
  )

  ruling_id
}

fn raise_versions(edit tx: Tx, ids: Set<Int>) {
  tx.execute("update {access.decisions()} set version = version + 1 where id = any({ids})")
}

// A decision whose reopened months are to be settled, and the saved review that settles them.
pub data Settlement { decision_id: Int, ruling_id: Int }

// This is one statement, since the database follows the decisions' grounds back after each.
pub fn settle(edit tx: Tx, reviews: [Settlement]) {
  decision_ids = reviews.map(review => review.decision_id)
  ruling_ids = reviews.map(review => review.ruling_id)
  tx.execute("""
    update {access.reopenings()}
    set settled_by = ({ruling_ids}::int8[])[array_position({decision_ids}::int8[], decision_id)]
    where decision_id = any({decision_ids}) and settled_by is null
    """)
}

data AddedGroundRow is Row { dependent_id: Int, ground: Ground, added_by: Int }

pub fn replace_grounds(edit tx: Tx, decision_id: Int, correction_id: Int, relied_on: [Ground]) {
  tx.execute("""
    update {access.grounds()} set removed_by = {correction_id}
    where dependent_id = {decision_id} and removed_by is null
    """)

  added = relied_on.map(ground => AddedGroundRow {
    dependent_id: decision_id,
    ground,
    added_by: correction_id,
  })

  _ = tx.insert_all(access.grounds(), added)
}
