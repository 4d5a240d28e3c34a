// Caseworkers record decisions, each with its award and the grounds that it relied on.
import error
import format
import json { Json }
import sql { Row }
import time { YearMonth }
import server/db { Page, Tx }
import server/http { Created, SignedIn }
import server/row
import server/row_ids { Id }
import server/verbs { Verbs }
import ./access { Decisions }
import ./appealed_months
import ./cases { AwardRow, GroundRow, Paging, Title }
import ./grounds { AwardMonth, Ground }
import ./periods { Period, Rate }

pub fn add_routes(edit router: http.Router<Text>) {
  router.change("POST /cases/:case_id/decisions", record_decision)
  router.query("GET /cases/:case_id/decisions", list_decisions)
  router.query("GET /decisions/:id", show_decision)
}

pub data Decision is Json, Row {
  id: Id<Decisions>,
  case_id: Int,
  title: Text,
  version: Int,  // It rises with each ruling on the decision, and each one that reopens it.
  recorded_by: Int,
  recorded_at: Moment,
}

// Fails with 404 if there's no such decision.
pub fn find(edit tx: Tx, id: Int) -> Decision {
  error.found(tx.find<Decision>(access.decisions(), id))
}

// Fails with 409 unless whoever quoted this version has read the decision as it now stands.
pub fn Decision.check_version(self, quoted: Int) {
  claim succeeds == (quoted == @version)

  if quoted != @version {
    fail error.conflict("the decision or its grounds have changed since then", code: "stale")
  }
}

pub fn load_award(edit tx: Tx, id: Int) -> Map<YearMonth, Int> {
  award = tx.all<AwardRow>("select * from {access.awards()} where decision_id = {id}")
  Map.of(award, each => (each.month, each.kroner))
}

// Returns the months of these decisions that any ruling has changed, even if it's been put back.
pub fn load_changed_months(edit tx: Tx, ids: [Int]) -> Set<AwardMonth> {
  Set.of(tx.all<AwardMonth>("""
    select decision_id, month from {access.awards()}
    where decision_id = any({ids}) and ruling_id is not null
    """))
}

pub data SetByAppeal is Json { ruling_id: Int, months: List<Period> }

fn group_by_appeal(appeals: Map<YearMonth, Int>) -> List<SetByAppeal> {
  appeals.keys()
    .group_by(month => appeals[month])
    .map((ruling_id, months) => SetByAppeal { ruling_id, months: periods.covering(months) })
    .sorted_by(each => each.ruling_id)
}

data FullDecision is Json {
  decision: format.Flat<Decision>,
  award: List<Rate>,
  set_by_appeal: List<SetByAppeal>,
  grounds: List<Ground>,
}

// `version` is that of the decision that's relied on, as the sender read it.
pub data NewGround is Json { ground: format.Flat<Ground>, version: Int }

pub type GroundList = List<NewGround> where it.size <= 200

pub spec fn were_current(quoted: [NewGround]) -> Bool {
  any load_versions(_, _) returned current {
    every each in quoted {
      current.get(each.ground.value.decision_id)?.version == each.version
    }
  }
}

data NewDecision is Json { title: Title, award: List<Rate>, grounds: GroundList = [] }

fn record_decision(
  caller: SignedIn<Text>,
  edit tx: Tx,
  case_id: Int,
  new: NewDecision,
) -> Created<FullDecision> {
  claim if succeeds { were_current(new.grounds) }

  cases.check_exists(edit tx, case_id)
  award = periods.by_month(new.award)
  id = row.required(tx.execute_one<Int>("""
    insert into {access.decisions()} (case_id, title, recorded_by)
    values ({case_id}, {new.title}, {access.account_id(caller)}) returning id
    """))

  relied_on = new.grounds.map(each => each.ground.value)
  link_count = check_grounds(edit tx, case_id, id, award, relied_on)
  check_ground_versions(edit tx, new.grounds)
  cases.use_room(edit tx, case_id, award.size + link_count)
  _ = tx.insert_all(
    access.awards(),
    award.map((month, kroner) => AwardRow { decision_id: id, month, kroner }),
  )
  _ = tx.insert_all(
    access.grounds(),
    relied_on.map(ground => GroundRow { dependent_id: id, ground }),
  )
  Created(show_decision(caller, edit tx, id))
}

// Fails with 400 unless each link leads from a month of a recorded decision in the case to a month
// of `award`. Returns how many links there are.
pub fn check_grounds(
  edit tx: Tx,
  case_id: Int,
  id: Int,
  award: Map<YearMonth, Int>,
  relied_on: [Ground],
) -> Int {
  decided = Set.of(tx.all<AwardMonth>("""
    select decision_id, month from {access.awards()}
    join {access.decisions()} on decision.id = decision_id
    where case_id = {case_id} and decision_id = any({relied_on.map(ground => ground.decision_id)})
    """))

  var link_count = 0
  for index, ground in relied_on {
    error.check(
      ground.from <= ground.through,
      "grounds[{index}] ends before it begins",
      code: "bad_period",
    )
    error.check(
      ground.from.through(ground.through)
        .all(month => decided.has(AwardMonth { decision_id: ground.decision_id, month })),
      "grounds[{index}] has to name months of a recorded decision in this case",
      code: "unknown_ground",
    )

    links = ground.links_to(id) else fail outside_award(index)
    if not links.all(link => award.has(link.target.month)) { fail outside_award(index) }
    link_count += links.size
  }

  link_count
}

fn outside_award(index: Int) -> error.Error {
  error.bad_request(
    "grounds[{index}] leads to a month that isn't in the award",
    code: "outside_award",
  )
}

// Fails with 409 unless each ground quotes its decision's current version.
pub fn check_ground_versions(edit tx: Tx, quoted: [NewGround]) {
  current = load_versions(edit tx, quoted.map(each => each.ground.value.decision_id))
  for index, each in quoted {
    if current.get(each.ground.value.decision_id)?.version != each.version {
      fail error.conflict("grounds[{index}] has to quote the current version", code: "stale")
    }
  }
}

pub data CurrentVersion is Row { id: Int, case_id: Int, version: Int }

// Leaves out an id that no decision has.
pub fn load_versions(edit tx: Tx, ids: [Int]) -> Map<Int, CurrentVersion> {
  found = tx.all<CurrentVersion>(
    "select id, case_id, version from {access.decisions()} where id = any({ids})"
  )
  Map.of(found, each => (each.id, each))
}

fn list_decisions(_: SignedIn<Text>, edit tx: Tx, case_id: Int, paging: Paging) -> Page<Decision> {
  cases.check_exists(edit tx, case_id)
  tx.page<Decision>(access.decisions().where("case_id = {case_id}"), "id", paging.page())
}

fn show_decision(_: SignedIn<Text>, edit tx: Tx, id: Int) -> FullDecision {
  decision = find(edit tx, id)
  FullDecision {
    decision: format.Flat(decision),
    award: periods.as_rates(load_award(edit tx, id)),
    set_by_appeal: group_by_appeal(appealed_months.load_set_by_appeal(edit tx, id)),
    grounds: tx.all<Ground>(
      "select * from {access.grounds()} where dependent_id = {id} and removed_by is null order by id"
    ),
  }
}
