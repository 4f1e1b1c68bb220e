// What an applicant enters: each course on each of their transcripts.
import error
import json { Json }
import server/db { Page, Tx }
import server/http { Created }
import server/owned
import server/row
import server/verbs { Verbs }
import ./access { Applicant }
import ./courses { Course, Credits, Line, Title }
import ./database { Added }

const max_courses = 500

pub fn add_routes(edit router: http.Router<Text>) {
  router.read("GET /courses", list_courses)
  router.change("POST /courses", add_course)
  router.change("DELETE /courses/:id", remove_course)
}

fn list_courses(applicant: Applicant, paging: owned.Wanted<500>) -> Page<Line> {
  db.page<Line>(access.own_courses(applicant), "id", paging.page())
}

data NewCourse is Json { course: Course, title: Title, credits: Credits }

fn add_course(applicant: Applicant, edit tx: Tx, new: NewCourse) -> Created<Added> {
  lines = access.own_courses(applicant)
  if row.required(tx.one<Int>("select count(*) from {lines}")) >= max_courses {
    fail error.conflict("You can enter at most {max_courses} courses.", code: "quota")
  }

  Created(
    tx.execute_one<Added>("""
      insert into {lines} (college, code, title, credits)
      values ({new.course.college}, {new.course.code}, {new.title}, {new.credits})
      on conflict (applicant_id, college, code) do nothing returning *
      """)
      else fail error.conflict("You have already entered that course.", code: "duplicate")
  )
}

fn remove_course(applicant: Applicant, edit tx: Tx, id: Int) {
  tx.must_change("delete from {access.own_courses(applicant)} where id = {id}")
}
