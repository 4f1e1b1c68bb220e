// Faculty's rulings in favor of one applicant's referred trail.
import error
import json { Json }
import sql { Row }
import server/db { Page, Tx }
import server/http { Created, Staff }
import server/owned
import server/row
import server/verbs { Verbs }
import ./access { Faculty }
import ./courses { Code }
import ./database { Added }
import ./estimate { Estimate }
import ./estimates

pub fn add_routes(edit router: http.Router<Text>) {
  router.read("GET /approvals", list_approvals)
  router.with(
    http.Options { cpu: estimates.cpu_limit },
    group => group.change("POST /approvals", approve),
  )
  router.change("DELETE /approvals/:id", withdraw)
}

data Ruling is Json, Row {
  id: Int,
  applicant_id: Int,
  catalog: Code,
  class_ids: List<Int>,
  step_ids: List<Int>,
  faculty_id: Int,
}

data Filter is http.Query { applicant_id: Int? = none }

fn list_approvals(staff: Staff<Text>, filter: Filter, paging: owned.Wanted<100>) -> Page<Ruling> {
  var rows = access.approvals_in_full(staff)
  if filter.applicant_id is some(id) { rows = rows.where("applicant_id = {id}") }
  db.page<Ruling>(rows, "id", paging.page())
}

data NewApproval is Json {
  applicant_id: Int,
  catalog: Code,
  class_ids: List<Int>,
  step_ids: List<Int>? = none,  // The trail that the caller saw, which may have changed since.
}

// The estimate is worked out in the same transaction, so of two approvals that want the same class,
// the second finds that its referral has gone.
fn approve(faculty: Faculty, edit tx: Tx, new: NewApproval) -> Created<Added> {
  class_ids = new.class_ids.sorted()
  facts = estimates.load_facts(edit tx, access.records_of(faculty.staff, new.applicant_id))
  step_ids = Estimate.of(facts).referred_steps(new.catalog, class_ids) else fail not_referred()
  if new.step_ids is some(seen) and seen != step_ids { fail not_referred() }

  Created(row.required(tx.execute_one<Added>("""
    insert into {access.approvals_to_edit(faculty)}
      (applicant_id, catalog, class_ids, step_ids, faculty_id)
    values ({new.applicant_id}, {new.catalog}, {class_ids}::bigint[], {step_ids}::bigint[],
      {faculty.id()})
    returning *
    """)))
}

fn not_referred() -> error.Error {
  error.conflict("That isn't one of the applicant's referrals.", code: "not_referred")
}

fn withdraw(faculty: Faculty, edit tx: Tx, id: Int) {
  tx.must_change("delete from {access.approvals_to_edit(faculty)} where id = {id}")
}
