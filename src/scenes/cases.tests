// What most of the server's tests start from, and short ways to read an estimate.
import json
import sql
import server/scenarios { TestClient }
import ../courses { Amount }
import ../estimate { Estimate, Valuation }
import ../outcomes { Outcome }
import ./requests { accept, enter, list_course }
import ./setup { add_account, join, sign_in, with_rows, with_server }

// ## Setting one up

// An applicant, and the staff who keep a table for them.
pub data Case { office: TestClient, prof: TestClient, ann: TestClient, ann_id: Int }

// Starts a server that has these equivalents, as in "A>B B+C>U1", and Ann's classes with their
// credits. The ids of the equivalents count from 1, and so do those of the classes.
pub fn with_case(equivalents: Str, classes: [(Str, Amount)], scene: fn(Case)) {
  with_server(() => {
    (office, prof) = (open_office(), join("prof", :faculty))
    ann_id = add_account("ann", :applicant)
    ann = sign_in("ann", ann_id)
    accept_all(office, equivalents)
    for (name, credits) in classes { expect enter(ann, name, credits).status() == 201 }
    scene(Case { office, prof, ann, ann_id })
  })
}

// Starts on rows that a build with this many migrations stored. They can name Ann as account 2,
// and the professor as 3.
pub fn with_old_case(rows: Sql, migrations: Int, scene: fn(Case)) {
  accounts: Sql =
    "insert into account (name, role) values ('ann', 'applicant'), ('prof', 'faculty')"
  with_rows([accounts, rows], migrations, () => {
    (office, prof) = (join("office", :admissions), sign_in("prof", 3))
    scene(Case { office, prof, ann: sign_in("ann", 2), ann_id: 2 })
  })
}

// Returns someone in admissions, who has listed U1 and U2 at four credits each.
pub fn open_office() -> TestClient {
  office = join("office", :admissions)
  for code in ["U1", "U2"] { expect list_course(office, code).status() == 204 }
  office
}

pub fn accept_all(office: TestClient, texts: Str) {
  for text in texts.words() { expect accept(office, text).status() == 201 }
}

// ## Changing its details

pub fn Case.put_details(self, id: Int, details: Str) {
  expect requests.put_details(@ann, id, details).status() == 204
}

pub fn Case.put_grade(self, id: Int, grade: Str) {
  @put_details(id, json.object().put("grade", grade).finish())
}

pub fn Case.put_year(self, id: Int, year: Int) {
  @put_details(id, json.object().put("year", year).finish())
}

// ## Reading it

pub fn Case.estimate(self) -> Estimate { json.decode<Estimate>(@ann.get("/estimate").body) }

// The estimate's three figures, which faculty have to be shown too.
pub fn Case.figures(self) -> Text {
  reply = @ann.get("/estimate")
  expect @prof.get("/applicants/{@ann_id}/estimate").body == reply.body
  ["credits", "elective_credits", "total_credits"].map(field => reply.json_at(field)).join(" ")
}

pub fn Case.outcomes(self) -> List<Outcome> { @estimate().courses.map(each => each.outcome) }

// The credits, the awards and then the referrals.
pub fn Case.summary(self) -> Text {
  shown = @estimate()
  referrals = shown.referrals.map(each => "{each.reason.name} {describe(each.valuation.value)}")
  "{shown.credits}: {(shown.awards.map(describe) + referrals).join("; ")}"
}

// Each trail that's declined, with what it doesn't meet.
pub fn Case.declined(self) -> List<Text> {
  @estimate().declined.map(each => "{describe(each.valuation.value)} {json.encode(each.unmet)}")
}

fn describe(trail: Valuation) -> Text {
  "{trail.catalog}={trail.credits} by {trail.steps.map(step => step.id)}"
}

// Each trail's credits and any elective ones, with the awards first.
pub fn Case.electives(self) -> Text {
  shown = @estimate()
  trails = shown.awards.map(award => with_elective("awarded", award))
    + shown.referrals.map(each => with_elective(each.reason.name, each.valuation.value))
    + shown.declined.map(each => with_elective(each.reason.name, each.valuation.value))
  trails.join("; ")
}

fn with_elective(fate: Str, trail: Valuation) -> Text {
  elective = trail.elective_credits.map(credits => "+{credits}") else ""
  names = trail.classes.map(class => "{class.course.code}").join("")
  "{names} {fate} {trail.catalog}={trail.credits}{elective}"
}

// The first class's outcome, and any courses that it's told to take.
pub fn Case.advice(self) -> Text {
  line = @estimate().courses[0]
  needed = line.needs_one_of else return line.outcome.name
  "{line.outcome.name}: {needed.map(course => "{course.code}").join(" ")}"
}

pub fn Case.approved_steps(self) -> List<Text> {
  listed = @prof.get("/approvals")
  List.filled_by(listed.int_at("items.size"), at => listed.json_at("items.{at}.step_ids"))
}
