// The routes that give an estimate. None is stored, so a new equivalent or refusal counts at once.
import server/db { Tx }
import server/http
import server/verbs { Verbs }
import ./access { Applicant, Records }
import ./catalog
import ./courses { Line }
import ./equivalents
import ./estimate { Estimate, Facts }
import ./refusals
import ./search { Rules }
import ./tracing { Transfer }

pub fn add_routes(edit router: http.Router<Text>) { router.read("GET /estimate", show_own) }

fn show_own(applicant: Applicant, request: http.Request) -> Estimate {
  work_out(request, access.own_records(applicant))
}

// The search runs after the snapshot has ended, so that it doesn't hold a connection.
fn work_out(request: http.Request, records: Records) -> Estimate {
  facts = db.snapshot(tx => load_facts(edit tx, records))
  request.compute(() => Estimate.of(facts))
}

fn load_facts(edit tx: Tx, records: Records) -> Facts {
  lines = tx.all<Line>("select * from {records.courses} order by id")
  transfers = tx.all<Transfer>("select * from {records.transfers} order by id")
  taught = tracing.originals(lines, transfers).map(class => class.course)
  table = equivalents.reachable_from(edit tx, taught)
  targets = table.filter_map(step => if step.to is :catalog(code) { code } else { none })
  rules = Rules {
    catalog: catalog.credits_of(edit tx, targets),
    equivalents: table,
    refusals: refusals.of_catalog_courses(edit tx, targets),
  }

  Facts { lines, transfers, rules }
}
