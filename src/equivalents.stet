// The table of accepted equivalents, which admissions keep.
import error
import json { Json }
import server/db { Page, Tx }
import server/http { Created, SignedIn }
import server/owned
import server/verbs { Verbs }
import ./access { Admissions, EquivalentRow }
import ./catalog
import ./courses { Code, College, Course, Year }
import ./database { Added }
import ./trails { Equivalent, Target }

pub fn add_routes(edit router: http.Router<Text>) {
  router.read("GET /equivalents", list_equivalents)
  router.change("POST /equivalents", add_equivalent)
  router.change("DELETE /equivalents/:id", remove_equivalent)
}

fn list_equivalents(_: SignedIn<Text>, paging: owned.Wanted<100>) -> Page<Equivalent> {
  page = db.page<EquivalentRow>(access.equivalents(), "id", paging.page())
  Page { items: page.items.map(from_row), next: page.next }
}

fn from_row(stored: EquivalentRow) -> Equivalent {
  to: Target = match course_of(stored.to_college, stored.to_code) {
    some(course) => :course(course)
    none => :catalog(stored.to_catalog else panic("the table requires one target"))
  }

  Equivalent {
    id: stored.id,
    first: Course { college: stored.first_college, code: stored.first_code },
    second: course_of(stored.second_college, stored.second_code),
    to,
    from_year: stored.from_year,
    to_year: stored.to_year,
  }
}

fn course_of(college: College?, code: Code?) -> Course? {
  Course { college: try college, code: try code }
}

data NewEquivalent is Json {
  first: Course,
  second: Course? = none,
  to: Target,
  from_year: Year? = none,
  to_year: Year? = none,
}

fn add_equivalent(admissions: Admissions, edit tx: Tx, new: NewEquivalent) -> Created<Added> {
  error.check(new.second != new.first, "A pair needs two different courses.")
  if new.from_year is some(first) and new.to_year is some(last) {
    error.check(first <= last, "from_year can't be after to_year.")
  }

  var to_course: Course? = none, to_catalog: Code? = none
  match new.to {
    :course(course) => {
      error.check(course != new.first and new.second != course, "A course can't lead to itself.")
      to_course = course
    }
    :catalog(code) => {
      catalog.require_listed(edit tx, code)
      to_catalog = code
    }
  }

  Created(
    tx.execute_one<Added>("""
      insert into {access.equivalents_to_edit(admissions)}
        (first_college, first_code, second_college, second_code, to_college, to_code, to_catalog,
          from_year, to_year)
      values ({new.first.college}, {new.first.code}, {new.second?.college}, {new.second?.code},
        {to_course?.college}, {to_course?.code}, {to_catalog}, {new.from_year}, {new.to_year})
      on conflict do nothing returning *
      """)
      else fail error.conflict("That equivalent is already in the table.", code: "duplicate")
  )
}

fn remove_equivalent(admissions: Admissions, edit tx: Tx, id: Int) {
  tx.must_change("delete from {access.equivalents_to_edit(admissions)} where id = {id}")
}

// Every equivalent that a trail from these courses could use, or could use with other courses.
pub fn reachable_from(edit tx: Tx, starts: [Course]) -> List<Frozen<Equivalent>> {
  (colleges, codes) = (starts.map(start => start.college), starts.map(start => start.code))
  stored = tx.all<EquivalentRow>("""
    with recursive reached (college, code) as (
      select * from unnest({colleges}::text[], {codes}::text[])
      union
      select to_college, to_code from reached join {access.equivalents()} step
        on (college, code) in ((first_college, first_code), (second_college, second_code))
      where to_college is not null)
    select distinct step.* from reached join {access.equivalents()} step
      on (college, code) in ((first_college, first_code), (second_college, second_code))
    order by step.id
    """)

  table = stored.map(each => Frozen.of(from_row(each)))
  table + stand_ins(edit tx, table)
}

// A pair that's partway along a trail may need a course which that trail has already spent. These
// are the other equivalents by which the applicant could get it again.
fn stand_ins(edit tx: Tx, table: [Frozen<Equivalent>]) -> List<Frozen<Equivalent>> {
  if table.all(step => step.second is none) { return [] }
  led_to = Set.of(table.map(step => step.to))
  var halves = Set<Course>()
  for pair in table {
    second = pair.second else continue
    if led_to.has(:course(pair.first)) { halves.add(second) }
    if led_to.has(:course(second)) { halves.add(pair.first) }
  }

  if halves.is_empty() { return [] }
  (colleges, codes) = (halves.map(half => half.college), halves.map(half => half.code))
  stored = tx.all<EquivalentRow>("""
    with recursive needed (college, code) as (
      select * from unnest({colleges}::text[], {codes}::text[])
      union
      select source.college, source.code from needed
        join {access.equivalents()} step on (needed.college, needed.code) = (to_college, to_code),
        lateral (values (step.first_college, step.first_code), (step.second_college, step.second_code))
          source (college, code)
      where source.college is not null)
    select * from {access.equivalents()} wanted where id in (
      select step.id from needed
        join {access.equivalents()} step on (college, code) = (step.to_college, step.to_code)
      except select unnest({table.map(step => step.id)}::bigint[]))
    order by id
    """)

  stored.map(each => Frozen.of(from_row(each)))
}
