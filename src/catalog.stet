// The university's own courses, which every trail has to end at.
import error
import json { Json }
import server/db { Page, Tx }
import server/http { SignedIn, WithSlashes }
import server/owned
import server/verbs { Verbs }
import ./access { Admissions, CatalogEntry }
import ./courses { Code, Credits, Listing, Title }
import ./grades { Minimum }

pub fn add_routes(edit router: http.Router<Text>) {
  router.read("GET /catalog", list_courses)
  router.change("PUT /catalog/:code*", put_course)
  router.change("DELETE /catalog/:code*", remove_course)
}

fn list_courses(_: SignedIn<Text>, paging: owned.Wanted<100>) -> Page<CatalogEntry> {
  db.page<CatalogEntry>(access.catalog(), "code", paging.page())
}

// A cross-listed course has a code such as CS/ECE252.
fn code_in(path: WithSlashes) -> Code { error.found(Code.read(path.text)) }

data Details is Json { title: Title, credits: Credits, min_grade: Minimum? = none }

fn put_course(admissions: Admissions, edit tx: Tx, code: WithSlashes, details: Details) {
  tx.execute("""
    insert into {access.catalog_to_edit(admissions)} (code, title, credits, min_grade)
    values ({code_in(code)}, {details.title}, {details.credits}, {details.min_grade})
    on conflict (code) do update
    set title = excluded.title, credits = excluded.credits, min_grade = excluded.min_grade
    """)
}

// A foreign key refuses this with 409 while anything names the course.
fn remove_course(admissions: Admissions, edit tx: Tx, code: WithSlashes) {
  tx.must_change("delete from {access.catalog_to_edit(admissions)} where code = {code_in(code)}")
}

pub fn require_listed(edit tx: Tx, code: Code) {
  if tx.one<Code>("select code from {access.catalog()} where code = {code}") is none {
    fail error.new(422, "That course isn't in the catalog.", code: "not_in_catalog")
  }
}

pub fn listings_of(edit tx: Tx, codes: [Code]) -> Map<Code, Listing> {
  entries =
    tx.all<CatalogEntry>("select * from {access.catalog()} where code = any({codes}::text[])")
  Map.of(
    entries,
    entry => (entry.code, Listing { credits: entry.credits, min_grade: entry.min_grade }),
  )
}
