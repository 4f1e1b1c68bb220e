// One function for each request that changes the records. Each sends names just as they're given,
// so that it's the server which spells them, and returns the reply for the test to check.
import json
import server/scenarios { Reply, TestClient }
import ../courses { Amount }
import ../samples

// ## Admissions

pub fn list_course(
  office: TestClient,
  code: Str,
  credits: Amount = 4,
  min_grade: Str? = none,
  title: Str = "Art",
) -> Reply {
  var body = json.object().put("title", title).raw("credits", as_typed(credits))
  if min_grade is some(letter) { body = body.put("min_grade", letter) }
  office.put("/catalog/{code}", body.finish())
}

// Takes an equivalent as samples.tests writes it, such as "A+B>U1".
pub fn accept(office: TestClient, text: Str, college: Str = "Elm") -> Reply {
  office.post("/equivalents", samples.equivalent_json(text, college).finish())
}

// ## Applicants

// `details` is a JSON object with any grade, year and system.
pub fn enter(
  applicant: TestClient,
  code: Str,
  credits: Amount = 3,
  details: Str? = none,
  college: Str = "Elm",
) -> Reply {
  var body = json
    .object()
    .object("course", samples.course_json(code, college))
    .put("title", "Notes of {applicant.name}")
    .raw("credits", as_typed(credits))
    .finish()

  if details is some(more) { body = body.trim_suffix("}") + "," + more.trim_prefix("\{") }
  applicant.post("/courses", body)
}

pub fn put_details(applicant: TestClient, course_id: Int, details: Str) -> Reply {
  applicant.put("/courses/{course_id}/details", details)
}

pub fn transfer(applicant: TestClient, from_id: Int, to_id: Int) -> Reply {
  body = json.object().put("from_course_id", from_id).put("to_course_id", to_id)
  applicant.post("/transfers", body.finish())
}

// ## Faculty

pub fn refuse(prof: TestClient, code: Str, catalog: Str, college: Str = "Elm") -> Reply {
  body = json.object().object("course", samples.course_json(code, college)).put("catalog", catalog)
  prof.post("/refusals", body.put("reason", "It has no lab.").finish())
}

pub fn approve(
  prof: TestClient,
  applicant_id: Int,
  catalog: Str,
  class_ids: List<Int>,
  step_ids: List<Int>? = none,
) -> Reply {
  var body = json.object().put("applicant_id", applicant_id).put("catalog", catalog)
  if step_ids is some(seen) { body = body.put("step_ids", seen) }
  prof.post("/approvals", body.put("class_ids", class_ids).finish())
}

// As in 3 or 3.5, so that the two places in a reply are the server's doing.
fn as_typed(credits: Amount) -> Text { credits.text().without_trailing_zeros() }
