// The routes that give an estimate. None is stored, so a new equivalent or refusal counts at once.
import error
import json { Json }
import tasks
import server/db { Page, Tx }
import server/http { Staff }
import server/owned
import server/slots
import server/verbs { Verbs }
import ./access { Applicant, Person, Records }
import ./catalog
import ./courses { Line }
import ./equivalents
import ./estimate { Estimate, Facts }
import ./refusals
import ./search { Rules }
import ./tracing { Transfer }
import ./trails { Approval }

// For a route that works out estimates. One may load and search 100,000 equivalents.
pub const cpu_limit = 20s

// An estimate holds its equivalents in memory, which is about 60 MB for 100,000, so the rest wait.
const max_at_once = 4
const max_at_once_per_caller = 2
const max_wait = 20s

// How long a page of referrals goes on looking.
const max_scan_time = 2s

// What a page of referrals spends on one applicant. The memory is what their own estimate would
// have, and the time leaves the page enough to finish in.
const max_time_each = 15s
const max_memory_each = 256 << 20

pub fn add_routes(edit router: http.Router<Text>) {
  router.read("GET /applicants", list_applicants)
  router.with(http.Options { cpu: cpu_limit }, group => {
    group.read("GET /estimate", show_own)
    group.read("GET /applicants/:id/estimate", show_to_staff)
  })

  router.with(
    http.Options { cpu: cpu_limit, memory: 2 * max_memory_each },
    group => group.read("GET /referrals", list_referred),
  )
}

fn list_applicants(staff: Staff<Text>, paging: owned.Wanted<100>) -> Page<Person> {
  db.page<Person>(access.applicants(staff), "id", paging.page())
}

fn show_own(applicant: Applicant, request: http.Request) -> Estimate {
  in_turn(() => work_out(request, access.own_records(applicant)))
}

fn show_to_staff(staff: Staff<Text>, request: http.Request, id: Int) -> Estimate {
  _ = error.found(db.one<Person>("select * from {access.applicants(staff)} where id = {id}"))
  in_turn(() => work_out(request, access.records_of(staff, id)))
}

data Referred is Json { applicant: Person, waiting_course_ids: List<Int> }

// Works out one applicant after another, until the page is full or its time is up. So a page can be
// short or empty and still have a `next`.
fn list_referred(
  staff: Staff<Text>,
  request: http.Request,
  paging: owned.Wanted<100>,
) -> Page<Referred> {
  (wanted, deadline) = (paging.page(), Clock.monotonic() + max_scan_time)
  var items = List<Referred>(), after = wanted.after
  loop {
    one = db.page<Person>(access.applicants(staff), "id", db.PageRequest { after, limit: 1 })
    for applicant in one.items {
      records = access.records_of(staff, applicant.id)
      waiting_course_ids = in_turn(() => classes_for_faculty(request, records))
      if not waiting_course_ids.is_empty() {
        items.push(Referred { applicant, waiting_course_ids })
      }
    }

    after = one.next
    if after is none or items.size == wanted.limit or Clock.monotonic() >= deadline {
      return Page { items, next: after }
    }
  }
}

// If an applicant's estimate can't be worked out, all of their classes wait for faculty, as they do
// when a search gives up. Failing would keep staff from everyone who comes after.
fn classes_for_faculty(request: http.Request, records: Records) -> List<Int> {
  if waiting_within_limits(request, records) is some(ids) { return ids }
  (lines, transfers, _) = db.snapshot(tx => load_records(edit tx, records))
  tracing.passed_originals(lines, transfers).map(class => class.id)
}

// Returns none if the estimate runs out of time or memory, or panics, since the applicant's own
// records may be the cause. Any other failure, such as a database that's down, fails the page, or
// staff would be told that everyone was waiting.
fn waiting_within_limits(request: http.Request, records: Records) -> List<Int>? {
  tried = tasks.within(max_time_each, () => {
    tasks.isolated(
      limits: tasks.Limits { memory: max_memory_each },
      // A request's limit leaves out Frozen values, such as the equivalents. Counting them here
      // would give up on an estimate that its applicant can get.
      count_frozen: false,
      () => some(work_out(request, records).waiting_ids()),
    ) catch e {
      // The deadline cancels the work, so a query that it cuts off fails too.
      if e is error.Error(cause) and not tasks.is_canceled() { fail cause }
      none
    }
  })

  :whole(ids) = tried else return none
  ids
}

fn in_turn<R>(work: fn() -> R fails error.Error) -> R {
  slots.run_when_free(
    "estimates",
    () => max_at_once,
    max_wait,
    max_per_tenant: max_at_once_per_caller,
    work,
  ) else fail error.unavailable("Too many estimates are waiting.", code: "busy")
}

// The search runs after the snapshot has ended, so that it doesn't hold a connection.
fn work_out(request: http.Request, records: Records) -> Estimate {
  facts = db.snapshot(tx => load_facts(edit tx, records))
  request.compute(() => Estimate.of(facts))
}

fn load_records(edit tx: Tx, records: Records) -> (List<Line>, List<Transfer>, List<Approval>) {
  lines = tx.all<Line>("select * from {records.courses} order by id")
  entered = tx.all<Transfer>("select * from {records.transfers} order by id")
  approvals = tx.all<Approval>("select * from {records.approvals} order by id desc")
  transfers = tracing.link_twins(lines, entered, approvals)
  (lines, transfers, approvals)
}

pub fn load_facts(edit tx: Tx, records: Records) -> Facts {
  (lines, transfers, approvals) = load_records(edit tx, records)
  taught = tracing.passed_originals(lines, transfers).map(class => class.course)
  table = equivalents.reachable_from(edit tx, taught)
  targets = table.filter_map(step => if step.to is :catalog(code) { code } else { none })
  rules = Rules {
    catalog: catalog.listings_of(edit tx, targets),
    equivalents: table,
    refusals: refusals.of_catalog_courses(edit tx, targets),
    approvals,
  }

  Facts { lines, transfers, rules }
}
