// Who is calling, and the tables that a statement may name.

import error
import json { Json }
import keys
import sql { Row }
import server/auth
import server/http { SignedIn, Staff }
import server/row_ids { Id }
import server/tables
import server/verbs

// ## Callers

// In order of rank, since the library knows a role by its number.
pub type Role = caseworker | reviewer | admin
pub Role is Json
pub Role is Row

// The first migration adds this account.
pub const admin_id = 1

data TokenOwner is Row { id: Int, role: Role }

// The admin's token is a setting. Every other is stored, as its hash.
pub fn sign_in(request: http.SignInRequest, admin_token: keys.Key) -> auth.SignIn<Text> {
  proof = auth.verify_key("ADMIN_TOKEN", request.bearer(), admin_token) catch e {
    return auth.key_unavailable(e)
  }

  if proof is not none {
    return auth.by_proof_lookup(proof, _ => :found("{admin_id}", Int(Role.admin)))
  }

  auth.by_hash(request.bearer(), hash => {
    owner = Accounts.whole().find_by_token<TokenOwner>("token_hash", hash) else return :unknown
    :found("{owner.id}", Int(owner.role))
  })
}

pub fn account_id(caller: SignedIn<Text>) -> Int {
  caller.id.to_int() else panic("sign_in names each caller by their account's id")
}

// Only a reviewer may rule. That leaves out the admin, whose token needn't be any one person's.
pub check Reviewer { pub id: Int }

pub Reviewer is verbs.Caller<Text> {
  checks = ["reviewer"]
  fn admit(take by: SignedIn<Text>, _given: (), edit _tx: verbs.NoDatabase) -> Reviewer {
    claim succeeds == (by.role == Int(Role.reviewer))

    if by.role != Int(Role.reviewer) { fail error.forbidden("only a reviewer may do that") }
    Reviewer { id: account_id(by) }
  }
}

// ## Tables
// The agency's staff work together, so everyone who is signed in reaches every case.

pub type Accounts {}
Accounts is tables.Shared { name = "account" }
pub fn accounts(_admin: Staff<Text>) -> sql.Writable<Accounts, sql.Everyone> { Accounts.rows() }

// Everyone may see who their colleagues are, since a ruling names its reviewer by id.
pub data Colleague is Json, Row { id: Int, name: Text, role: Role }

pub fn colleagues() -> sql.Rows<Colleague> { "select id, name, role from {Accounts.rows()}" }

pub type Cases {}
Cases is tables.Shared { name = "casefile" }

pub Cases is row_ids.Table {
  Key = Int
  fn column() -> row_ids.Column { Cases.whole().ids_in("id") }
}

pub fn cases() -> sql.Writable<Cases, sql.Everyone> { Cases.rows() }

// Triggers keep these, so no route writes to them.
pub type CaseStatuses {}
CaseStatuses is tables.Shared { name = "case_status" }
pub fn case_statuses() -> sql.Rows<CaseStatuses> { CaseStatuses.rows().read_only() }

pub type Decisions {}
Decisions is tables.Shared { name = "decision" }

pub Decisions is row_ids.Table {
  Key = Int
  fn column() -> row_ids.Column { Decisions.whole().ids_in("id") }
}

pub fn decisions() -> sql.Writable<Decisions, sql.Everyone> { Decisions.rows() }

pub type Awards {}
Awards is tables.Shared { name = "award" }
pub fn awards() -> sql.Writable<Awards, sql.Everyone> { Awards.rows() }

pub type Grounds {}
Grounds is tables.Shared { name = "ground" }
pub fn grounds() -> sql.Writable<Grounds, sql.Everyone> { Grounds.rows() }

pub type Rulings {}
Rulings is tables.Shared { name = "ruling" }

pub Rulings is row_ids.Table {
  Key = Int
  fn column() -> row_ids.Column { Rulings.whole().ids_in("id") }
}

pub fn rulings() -> sql.Writable<Rulings, sql.Everyone> { Rulings.rows() }

pub type AwardChanges {}
AwardChanges is tables.Shared { name = "award_change" }
pub fn award_changes() -> sql.Writable<AwardChanges, sql.Everyone> { AwardChanges.rows() }

pub type UnchangedMonths {}
UnchangedMonths is tables.Shared { name = "unchanged_month" }
pub fn unchanged_months() -> sql.Writable<UnchangedMonths, sql.Everyone> { UnchangedMonths.rows() }

pub type Reopenings {}
Reopenings is tables.Shared { name = "reopening" }
pub fn reopenings() -> sql.Writable<Reopenings, sql.Everyone> { Reopenings.rows() }
