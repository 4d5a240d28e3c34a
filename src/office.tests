// Helpers for tests that run the real server beside an empty database.
import json
import keys { FakeKeys }
import server/db { Schema }
import server/scenarios { Reply, TestClient, as_user }
import server/test_db
import ./confirmations { Listed }
import ./database
import ./decisions { NewGround, SetByAppeal }
import ./grounds { Ground }
import ./main
import ./periods { Period, Rate }
import ./samples { ground, quoting, rate }
import ./worklist { Entry }

const admin_token: Str = "the admin's token for tests"

// The test database accepts any client, so its password is empty.
pub fn test_keys() -> FakeKeys {
  FakeKeys.with_keys([("DATABASE_URL", "".bytes), ("ADMIN_TOKEN", admin_token.bytes)])
}

pub fn with_server(scene: fn()) { test_db.run(main.main, database.Migrations.steps, scene) }

pub fn with_token(name: Str, token: Str) -> TestClient {
  as_user(name).with_header("authorization", "Bearer {token}")
}

pub fn admin() -> TestClient { with_token("admin", admin_token) }

pub fn hire(name: Str, role: Str) -> TestClient {
  body = json.object().put("name", name).put("role", role).finish()
  id = admin().post("/accounts", body).int_at("id")
  with_token(name, admin().post("/accounts/{id}/token", "").text_at("token"))
}

// Returns one field of each of a reply's `items`.
pub fn item_fields(reply: Reply, field: Str) -> List<Int> {
  List.filled_by(reply.int_at("items.size"), at => reply.int_at("items.{at}.{field}"))
}

// A caseworker and a reviewer, at work on one case.
pub data Desk { caseworker: TestClient, reviewer: TestClient, case_id: Int }

fn open_case(caseworker: TestClient) -> Int {
  caseworker.post("/cases", `{"title":"Familien Nordmann"}`).int_at("id")
}

pub fn Desk.new() -> Desk {
  caseworker = hire("kari", "caseworker")
  Desk { caseworker, reviewer: hire("ola", "reviewer"), case_id: open_case(caseworker) }
}

pub fn Desk.with_new_case(self) -> Desk { Desk { ..self, case_id: open_case(@caseworker) } }

// The same desk, with each of its requests sent under this Idempotency-Key.
pub fn Desk.with_key(self, key: Str) -> Desk {
  Desk {
    caseworker: @caseworker.with_header("idempotency-key", key),
    reviewer: @reviewer.with_header("idempotency-key", key),
    case_id: @case_id,
  }
}

pub fn Desk.cases(self, under_review: Bool) -> List<Int> {
  item_fields(@reviewer.get("/cases?under_review={under_review}"), "id")
}

pub fn decision_body(award: [Rate], relied_on: [NewGround]) -> Text {
  json.object().put("title", "Vedtak").put("award", award).put("grounds", relied_on).finish()
}

// Returns a request that quotes the current versions, and can be sent later.
pub fn Desk.draft_decision(self, award: [Rate], relied_on: [Ground]) -> Text {
  decision_body(award, relied_on.map(each => quoting(@version(each.decision_id), each)))
}

pub fn Desk.send_decision(self, body: Str) -> Reply {
  @caseworker.post("/cases/{@case_id}/decisions", body)
}

pub fn Desk.try_record(self, award: [Rate], relied_on: [Ground] = []) -> Reply {
  @send_decision(@draft_decision(award, relied_on))
}

// Returns the new decision's id.
pub fn Desk.record(self, award: [Rate], relied_on: [Ground] = []) -> Int {
  @try_record(award, relied_on).int_at("id")
}

// Records an award for months 1 to 12, which relies on the same months of each of these decisions.
pub fn Desk.record_year(self, kroner: Int, ground_ids: [Int] = []) -> Int {
  @record([rate(1, 12, kroner)], ground_ids.map(id => ground(id, 1, 12)))
}

pub fn Desk.award(self, id: Int) -> List<Rate> {
  json.decode<List<Rate>>(@caseworker.get("/decisions/{id}").json_at("award"))
}

pub fn Desk.grounds(self, id: Int) -> List<Ground> {
  json.decode<List<Ground>>(@caseworker.get("/decisions/{id}").json_at("grounds"))
}

pub fn Desk.set_by_appeal(self, id: Int) -> List<(Int, List<Period>)> {
  json.decode<List<SetByAppeal>>(@caseworker.get("/decisions/{id}").json_at("set_by_appeal"))
    .map(each => (each.ruling_id, each.months))
}

// An appeal that has been written, and can be sent later or more than once.
pub data Appeal { id: Int, body: Text }

pub fn Appeal.new(id: Int, version: Int, award: [Rate]) -> Appeal {
  body = json.object().put("version", version).put("reason", "Medhold i Trygderetten")
  Appeal { id, body: body.put("award", award).finish() }
}

pub fn Desk.draft_appeal(self, id: Int, award: [Rate]) -> Appeal { Appeal(id, @version(id), award) }

pub fn Desk.send_appeal(self, appeal: Appeal) -> Reply {
  @reviewer.post("/decisions/{appeal.id}/appeals", appeal.body)
}

pub fn Desk.appeal(self, id: Int, award: [Rate]) -> Reply { @send_appeal(@draft_appeal(id, award)) }

pub fn Desk.queue(self) -> List<Entry> {
  json.decode<List<Entry>>(@reviewer.get("/cases/{@case_id}/queue").json_at("items"))
}

pub fn Desk.version(self, id: Int) -> Int { @reviewer.get("/decisions/{id}").int_at("version") }

pub fn Desk.review(
  self,
  id: Int,
  version: Int,
  outcome: Str,
  award: [Rate] = [],
  overrides: [Int] = [],
) -> Reply {
  var body = json.object().put("version", version).put("outcome", outcome).put("award", award)
  if not overrides.is_empty() { body = body.put("overrides", overrides) }
  @reviewer.post("/decisions/{id}/reviews", body.put("reason", "Ny vurdering").finish())
}

pub fn Desk.confirm(self, id: Int) -> Reply { @review(id, @version(id), "confirmed") }

pub fn Desk.amend(self, id: Int, award: [Rate], overrides: [Int] = []) -> Reply {
  @review(id, @version(id), "amended", award, overrides)
}

// Each entry has a decision and the version that's quoted for it.
pub fn Desk.send_confirmations(self, entries: [(Int, Int)]) -> Reply {
  listed = entries.map(((decision_id, version)) => Listed { decision_id, version })
  body = json.object().put("reason", "Ingen virkning").put("decisions", listed).finish()
  @reviewer.post("/cases/{@case_id}/confirmations", body)
}

pub fn Desk.confirm_all(self, ids: [Int]) -> Reply {
  @send_confirmations(ids.map(id => (id, @version(id))))
}

// A correction that has been written, and can be sent later or more than once.
pub data Correction { id: Int, body: Text }

pub fn Correction.new(id: Int, version: Int, relied_on: [NewGround]) -> Correction {
  body = json.object().put("version", version).put("reason", "Glemt grunnlag")
  Correction { id, body: body.put("grounds", relied_on).finish() }
}

pub fn Desk.draft_correction(self, id: Int, relied_on: [Ground]) -> Correction {
  Correction(id, @version(id), relied_on.map(each => quoting(@version(each.decision_id), each)))
}

pub fn Desk.send_correction(self, correction: Correction) -> Reply {
  @reviewer.post("/decisions/{correction.id}/corrections", correction.body)
}

pub fn Desk.correct(self, id: Int, relied_on: [Ground]) -> Reply {
  @send_correction(@draft_correction(id, relied_on))
}

// Records a pension, a supplement that follows it a month later, and a deduction that follows the
// supplement two months after that.
pub fn Desk.record_chain(self) -> (Int, Int, Int) {
  pension = @record([rate(1, 12, 20_000)])
  supplement = @record([rate(2, 13, 900)], [ground(pension, 1, 12, lag: 1)])
  (pension, supplement, @record([rate(4, 15, -200)], [ground(supplement, 2, 13, lag: 2)]))
}
