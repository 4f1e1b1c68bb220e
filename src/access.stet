// Who is calling, and which rows they may reach. A statement takes each table from one of these
// functions, and the library adds the owner's condition, so a handler can't forget it.

import error
import json { Json }
import keys
import sql { Row }
import server/auth
import server/http { SignedIn, Staff }
import server/rate
import server/tables
import server/verbs { NoDatabase }
import ./courses { Code, College, Credits, Year }
import ./grades { Minimum }
import ./trails { Refusal }

// ## Callers

// The library knows a role by its number, and counts those from `faculty` on as staff. An account's
// role never changes.
pub type Role = applicant | faculty | admissions | admin
pub Role is Json
pub Role is Row

// The first migration adds this account, which is the admin.
pub const admin_id = 1

data TokenOwner is Row { id: Int, role: Role }

// The admin's token is a setting. Every other is stored, as its hash.
pub fn sign_in(request: http.SignInRequest, admin_token: keys.Key) -> auth.SignIn<Text> {
  proof = auth.verify_key("ADMIN_TOKEN", request.bearer(), admin_token) catch e {
    return auth.key_unavailable(e)
  }

  if proof is not none {
    return auth.by_proof_lookup(proof, _ => :found("{admin_id}", Int(Role.admin)))
  }

  auth.by_hash(request.bearer(), hash => {
    owner = Accounts.whole().find_by_token<TokenOwner>("token_hash", hash) else return :unknown
    :found("{owner.id}", Int(owner.role))
  })
}

fn account_id(caller_id: Str) -> Int {
  caller_id.to_int() else panic("sign_in gives an account's id")
}

// The roles aren't ranks. For instance, admissions mustn't be able to lift what faculty have
// refused.
fn require_role(actual: Int, needed: Role) {
  if actual != Int(needed) { fail error.forbidden() }
}

pub check Admin { staff: Staff<Text> }

pub Admin is verbs.Caller<Text> {
  checks = ["admin"]

  fn admit(take by: Staff<Text>, _given: (), edit _tx: NoDatabase) -> Admin {
    require_role(by.role, :admin)
    Admin { staff: by }
  }
}

pub check Admissions { staff: Staff<Text> }

pub Admissions is verbs.Caller<Text> {
  checks = ["admissions"]

  fn admit(take by: Staff<Text>, _given: (), edit _tx: NoDatabase) -> Admissions {
    require_role(by.role, :admissions)
    Admissions { staff: by }
  }
}

pub check Faculty { pub readonly staff: Staff<Text> }

pub Faculty is verbs.Caller<Text> {
  checks = ["faculty"]

  fn admit(take by: Staff<Text>, _given: (), edit _tx: NoDatabase) -> Faculty {
    require_role(by.role, :faculty)
    Faculty { staff: by }
  }
}

pub fn Faculty.id(self) -> Int { account_id(@staff.id) }

// Each change can keep an idempotency key for a day. This is enough to enter the largest records,
// remove them and enter them again.
const applicant_changes = rate.Rate { name: "applicant_changes", n: 5_000, per: 24h }

pub check Applicant { caller: SignedIn<Text> }

pub Applicant is verbs.Caller<Text> {
  checks = ["applicant"]

  fn enter(by: SignedIn<Text>, request: http.Request) {
    if request.may_write() { rate.enforce(applicant_changes, by.id) }
  }

  fn admit(take by: SignedIn<Text>, _given: (), edit _tx: NoDatabase) -> Applicant {
    require_role(by.role, :applicant)
    Applicant { caller: by }
  }
}

// ## Tables

pub type Accounts {}

Accounts is tables.OfMember {
  name = "account"
  member_column = "id"
}

pub fn accounts_to_edit(admin: Admin) -> sql.Writable<Accounts, sql.Everyone> {
  Accounts.whole().for_staff(admin.staff)
}

pub data Person is Json, Row { id: Int, name: Text }

pub fn applicants(staff: Staff<Text>) -> sql.Rows<Person> {
  "select id, name from {Accounts.whole().for_staff(staff)} where role = 'applicant'"
}

pub type Catalog {}

pub data CatalogEntry is Json, Row {
  code: Code,
  title: Text,
  credits: Credits,
  min_grade: Minimum?,
}

Catalog is tables.Unowned {
  name = "catalog_course"
  Public = CatalogEntry
}

pub fn catalog() -> sql.Rows<CatalogEntry> { Catalog.readable() }

pub fn catalog_to_edit(admissions: Admissions) -> sql.Writable<Catalog, sql.Everyone> {
  Catalog.whole().for_staff(admissions.staff)
}

pub type Equivalents {}

pub data EquivalentRow is Row {
  id: Int,
  first_college: College,
  first_code: Code,
  second_college: College?,
  second_code: Code?,
  to_college: College?,
  to_code: Code?,
  to_catalog: Code?,
  from_year: Year?,
  to_year: Year?,
}

Equivalents is tables.Unowned {
  name = "equivalent"
  Public = EquivalentRow
}

pub fn equivalents() -> sql.Rows<EquivalentRow> { Equivalents.readable() }

pub fn equivalents_to_edit(admissions: Admissions) -> sql.Writable<Equivalents, sql.Everyone> {
  Equivalents.whole().for_staff(admissions.staff)
}

pub type Refusals {}

Refusals is tables.Shared { name = "refusal" }

// Anyone's estimate may read these, which leave out who refused a course and why.
pub fn refusals() -> sql.Rows<Refusal> { "select college, code, catalog from {Refusals.rows()}" }

pub fn refusals_in_full(_: Staff<Text>) -> sql.Rows<Refusals> { Refusals.rows().read_only() }

pub fn refusals_to_edit(_: Faculty) -> sql.Writable<Refusals, sql.Everyone> { Refusals.rows() }

pub type Courses {}

Courses is tables.OfMember {
  name = "course"
  member_column = "applicant_id"
}

pub fn own_courses(applicant: Applicant) -> sql.Writable<Courses> {
  Courses.writable(applicant.caller.owner())
}

pub type Transfers {}

Transfers is tables.OfMember {
  name = "transfer"
  member_column = "applicant_id"
}

pub fn own_transfers(applicant: Applicant) -> sql.Writable<Transfers> {
  Transfers.writable(applicant.caller.owner())
}

// Faculty write these, and the applicant's estimate reads them.
pub type Approvals {}
Approvals is tables.Shared { name = "approval" }

fn approvals_for(applicant_id: Int) -> sql.Rows<Approvals> {
  Approvals.rows().where("applicant_id = {applicant_id}").read_only()
}

pub fn approvals_in_full(_: Staff<Text>) -> sql.Rows<Approvals> { Approvals.rows().read_only() }

pub fn approvals_to_edit(_: Faculty) -> sql.Writable<Approvals, sql.Everyone> { Approvals.rows() }

// One applicant's rows, to read.
pub data Records {
  courses: sql.Rows<Courses>,
  transfers: sql.Rows<Transfers>,
  approvals: sql.Rows<Approvals>,
}

pub fn own_records(applicant: Applicant) -> Records {
  owner = applicant.caller.owner()
  Records {
    courses: Courses.readable(owner),
    transfers: Transfers.readable(owner),
    approvals: approvals_for(account_id(applicant.caller.id)),
  }
}

pub fn records_of(staff: Staff<Text>, applicant_id: Int) -> Records {
  Records {
    courses: Courses.whole().for_staff(staff).where("applicant_id = {applicant_id}").read_only(),
    transfers: Transfers.whole()
      .for_staff(staff)
      .where("applicant_id = {applicant_id}")
      .read_only(),
    approvals: approvals_for(applicant_id),
  }
}
