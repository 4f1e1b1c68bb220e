// What an applicant enters: each course on each of their transcripts, and the transfers between
// them.
import error
import json { Json }
import sql { Row }
import server/db { Page, Tx }
import server/http { Created }
import server/owned
import server/row
import server/verbs { Verbs }
import ./access { Applicant }
import ./courses { Course, Credits, Line, System, Title, Year }
import ./database { Added }
import ./grades { Grade }
import ./tracing { History, Transfer }

const max_courses = 500
const max_transfers = 1_000

pub fn add_routes(edit router: http.Router<Text>) {
  router.read("GET /courses", list_courses)
  router.change("POST /courses", add_course)
  router.change("PUT /courses/:id/details", put_details)
  router.change("DELETE /courses/:id", remove_course)
  router.read("GET /transfers", list_transfers)
  router.change("POST /transfers", add_transfer)
  router.change("DELETE /transfers/:id", remove_transfer)
}

fn list_courses(applicant: Applicant, paging: owned.Wanted<500>) -> Page<Line> {
  db.page<Line>(access.own_courses(applicant), "id", paging.page())
}

data NewCourse is Json {
  course: Course,
  title: Title,
  credits: Credits,
  grade: Grade? = none,
  year: Year? = none,
  system: System? = none,
}

fn require_worth(credits: Credits, system: System?) {
  error.check(
    courses.is_worth_something(credits, system),
    "A quarter course needs at least 0.02 credits.",
  )
}

fn add_course(applicant: Applicant, edit tx: Tx, new: NewCourse) -> Created<Added> {
  require_worth(new.credits, new.system)
  lines = access.own_courses(applicant)
  if row.required(tx.one<Int>("select count(*) from {lines}")) >= max_courses {
    fail error.conflict("You can enter at most {max_courses} courses.", code: "quota")
  }

  // The unique index leaves out twins (see database.stet), so the conflict has to say so too.
  Created(
    tx.execute_one<Added>("""
      insert into {lines} (college, code, title, credits, grade, year, system)
      values ({new.course.college}, {new.course.code}, {new.title}, {new.credits},
        {new.grade}, {new.year}, {new.system})
      on conflict (applicant_id, college, code) where twin_of is null do nothing returning *
      """)
      else fail error.conflict("You have already entered that course.", code: "duplicate")
  )
}

data Details is Json { grade: Grade? = none, year: Year? = none, system: System? = none }

fn put_details(applicant: Applicant, edit tx: Tx, id: Int, details: Details) {
  lines = access.own_courses(applicant)
  require_worth(error.found(tx.find<Line>(lines, id)).credits, details.system)
  tx.must_change("""
    update {lines} set grade = {details.grade}, year = {details.year}, system = {details.system}
    where id = {id}
    """)
}

// A foreign key refuses this with 409 while a later line comes from the course, since that copy
// would then pass for an original.
fn remove_course(applicant: Applicant, edit tx: Tx, id: Int) {
  tx.must_change("delete from {access.own_courses(applicant)} where id = {id}")
}

data SavedTransfer is Json, Row { id: Int, from_course_id: Int, to_course_id: Int }

fn list_transfers(applicant: Applicant, paging: owned.Wanted<1_000>) -> Page<SavedTransfer> {
  db.page<SavedTransfer>(access.own_transfers(applicant), "id", paging.page())
}

data NewTransfer is Json { from_course_id: Int, to_course_id: Int }

fn add_transfer(applicant: Applicant, edit tx: Tx, new: NewTransfer) -> Created<Added> {
  for id in [new.from_course_id, new.to_course_id] {
    _ = error.found(tx.find<Line>(access.own_courses(applicant), id))
  }

  transfers = access.own_transfers(applicant)
  earlier = tx.all<Transfer>("select * from {transfers}")
  if earlier.size >= max_transfers {
    fail error.conflict("You can enter at most {max_transfers} transfers.", code: "quota")
  }

  if History(earlier).would_loop(new.from_course_id, new.to_course_id) {
    fail error.conflict("A course can't have been transferred from itself.", code: "loop")
  }

  Created(
    tx.execute_one<Added>("""
      insert into {transfers} (from_course_id, to_course_id)
      values ({new.from_course_id}, {new.to_course_id})
      on conflict (applicant_id, from_course_id, to_course_id) do nothing returning *
      """)
      else fail error.conflict("You have already entered that transfer.", code: "duplicate")
  )
}

fn remove_transfer(applicant: Applicant, edit tx: Tx, id: Int) {
  tx.must_change("delete from {access.own_transfers(applicant)} where id = {id}")
}
