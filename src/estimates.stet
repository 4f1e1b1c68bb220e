// The routes that give an estimate. None is stored, so a new equivalent or refusal counts at once.
import error
import json { Json }
import server/db { Page, Tx }
import server/http { Staff }
import server/owned
import server/slots
import server/verbs { Verbs }
import ./access { Applicant, Person, Records }
import ./catalog
import ./courses { Line }
import ./equivalents
import ./estimate { Estimate, Facts }
import ./refusals
import ./search { Rules }
import ./tracing { Transfer }
import ./trails { Approval }

// For a route that works out estimates. One may load and search 100,000 equivalents.
pub const cpu_limit = 20s

// An estimate holds its equivalents in memory, which is about 60 MB for 100,000, so the rest wait.
const max_at_once = 4
const max_at_once_per_caller = 2
const max_wait = 20s

// How long a page of referrals goes on looking.
const max_scan_time = 2s

pub fn add_routes(edit router: http.Router<Text>) {
  router.read("GET /applicants", list_applicants)
  router.with(http.Options { cpu: cpu_limit }, group => {
    group.read("GET /estimate", show_own)
    group.read("GET /applicants/:id/estimate", show_to_staff)
    group.read("GET /referrals", list_referred)
  })
}

fn list_applicants(staff: Staff<Text>, paging: owned.Wanted<100>) -> Page<Person> {
  db.page<Person>(access.applicants(staff), "id", paging.page())
}

fn show_own(applicant: Applicant, request: http.Request) -> Estimate {
  work_out(request, access.own_records(applicant))
}

fn show_to_staff(staff: Staff<Text>, request: http.Request, id: Int) -> Estimate {
  _ = error.found(db.one<Person>("select * from {access.applicants(staff)} where id = {id}"))
  work_out(request, access.records_of(staff, id))
}

data Referred is Json { applicant: Person, waiting_course_ids: List<Int> }

// Works out one applicant after another, until the page is full or its time is up. So a page can be
// short or empty and still have a `next`.
fn list_referred(
  staff: Staff<Text>,
  request: http.Request,
  paging: owned.Wanted<100>,
) -> Page<Referred> {
  (wanted, deadline) = (paging.page(), Clock.monotonic() + max_scan_time)
  var items = List<Referred>(), after = wanted.after
  loop {
    one = db.page<Person>(access.applicants(staff), "id", db.PageRequest { after, limit: 1 })
    for applicant in one.items {
      waiting_course_ids = work_out(request, access.records_of(staff, applicant.id)).waiting_ids()
      if not waiting_course_ids.is_empty() {
        items.push(Referred { applicant, waiting_course_ids })
      }
    }

    after = one.next
    if after is none or items.size == wanted.limit or Clock.monotonic() >= deadline {
      return Page { items, next: after }
    }
  }
}

// The search runs after the snapshot has ended, so that it doesn't hold a connection.
fn work_out(request: http.Request, records: Records) -> Estimate {
  slots.run_when_free(
    "estimates",
    () => max_at_once,
    max_wait,
    max_per_tenant: max_at_once_per_caller,
    () => {
      facts = db.snapshot(tx => load_facts(edit tx, records))
      request.compute(() => Estimate.of(facts))
    },
  ) else fail error.unavailable("Too many estimates are waiting.", code: "busy")
}

pub fn load_facts(edit tx: Tx, records: Records) -> Facts {
  lines = tx.all<Line>("select * from {records.courses} order by id")
  transfers = tx.all<Transfer>("select * from {records.transfers} order by id")
  taught = tracing.passed_originals(lines, transfers).map(class => class.course)
  table = equivalents.reachable_from(edit tx, taught)
  targets = table.filter_map(step => if step.to is :catalog(code) { code } else { none })
  rules = Rules {
    catalog: catalog.listings_of(edit tx, targets),
    equivalents: table,
    refusals: refusals.of_catalog_courses(edit tx, targets),
    approvals: tx.all<Approval>("select * from {records.approvals} order by id desc"),
  }

  Facts { lines, transfers, rules }
}
