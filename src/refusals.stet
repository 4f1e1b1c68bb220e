// Faculty's rulings that another college's course doesn't count toward a catalog course.
import error
import json { Json }
import sql { Row }
import server/db { Page, Tx }
import server/http { Created, Staff }
import server/owned
import server/verbs { Verbs }
import ./access { Faculty }
import ./catalog
import ./courses { Code, Course }
import ./database { Added }
import ./trails { Refusal }

pub fn add_routes(edit router: http.Router<Text>) {
  router.read("GET /refusals", list_refusals)
  router.change("POST /refusals", refuse)
  router.change("DELETE /refusals/:id", lift)
}

data Ruling is Json, Row { id: Int, course: Course, catalog: Code, reason: Text, faculty_id: Int }

fn list_refusals(staff: Staff<Text>, paging: owned.Wanted<100>) -> Page<Ruling> {
  db.page<Ruling>(access.refusals_in_full(staff), "id", paging.page())
}

type Reason = Text where 1 <= it.char_count() <= 1_000
data NewRefusal is Json { course: Course, catalog: Code, reason: Reason }

fn refuse(faculty: Faculty, edit tx: Tx, new: NewRefusal) -> Created<Added> {
  catalog.require_listed(edit tx, new.catalog)
  Created(
    tx.execute_one<Added>("""
      insert into {access.refusals_to_edit(faculty)} (college, code, catalog, reason, faculty_id)
      values ({new.course.college}, {new.course.code}, {new.catalog}, {new.reason}, {faculty.id()})
      on conflict do nothing returning *
      """)
      else fail error.conflict("That has already been refused.", code: "duplicate")
  )
}

fn lift(faculty: Faculty, edit tx: Tx, id: Int) {
  tx.must_change("delete from {access.refusals_to_edit(faculty)} where id = {id}")
}

pub fn of_catalog_courses(edit tx: Tx, codes: [Code]) -> Set<Refusal> {
  Set.of(tx.all<Refusal>("select * from {access.refusals()} where catalog = any({codes}::text[])"))
}
