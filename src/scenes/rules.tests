// What staff enter: the catalog, the table of equivalents and the refusals.
import json
import server/scenarios
import ../access { Role }
import ../samples
import ./cases { open_office, with_case }
import ./requests { accept, list_course, refuse }
import ./setup { admin, join, with_server }

with scenarios

// ## The catalog

test "a catalog course is added, and then changed under any spelling of its code" {
  with_server(() => {
    office = join("office", :admissions)
    expect list_course(office, "MATH101", 3, title: "Calculus").status() == 204
    expect list_course(office, "math-101", 4.5, title: "Calculus I").status() == 204
    expect list_course(office, "MATH101", 0).status() == 400
    expect office.get("/catalog").json_at("items")
      == `[{"code":"MATH101","title":"Calculus I","credits":4.50}]`
  })
}

test "a cross-listed course, whose code has a slash, is added and removed" {
  with_server(() => {
    office = join("office", :admissions)
    expect list_course(office, "CS%2FECE-252").status() == 204
    expect office.get("/catalog").text_at("items.0.code") == "CS/ECE252"
    expect office.delete("/catalog/cs%2Fece252").status() == 204
    expect list_course(office, "-").status() == 404
  })
}

test "only admissions change the catalog" {
  with_server(() => {
    for role in [Role.applicant, :faculty, :admin] {
      expect list_course(join("ann", role), "U1").status() == 403
    }
  })
}

test "a catalog course's minimum is a letter grade, and is shown with it and its trails" {
  with_case("K>U1", [("K", 3)], case => {
    expect list_course(case.office, "U1", min_grade: "D-").status() == 204
    for grade in ["P", "F", "W", "E", "c"] {
      expect list_course(case.office, "U1", min_grade: grade).status() == 400
    }

    expect case.ann.get("/catalog").text_at("items.0.min_grade") == "D-"
    expect case.ann.get("/estimate").text_at("declined.0.min_grade") == "D-"
    expect list_course(case.office, "U1").status() == 204
    expect ["/catalog", "/estimate"].all(path => not case.ann.get(path).contains("min_grade"))
  })
}

// ## Equivalents

test "equivalents are added, listed and removed" {
  with_server(() => {
    office = open_office()
    expect accept(office, "a>b").status() == 201
    id = accept(office, "B+C>U1").int_at("id")
    listed = office.get("/equivalents")
    expect listed.json_at("items.0.to") == `{"course":{"college":"ELM","code":"B"}}`
    expect listed.json_at("items.1") == json.encode(samples.equivalent("B+C>U1", id).value)

    expect office.delete("/catalog/U1").status() == 409
    expect office.delete("/equivalents/{id}").status() == 204
    expect office.delete("/equivalents/{id}").status() == 404
    expect office.delete("/catalog/U1").status() == 204
  })
}

test "an equivalent has to be new, and has to lead somewhere" {
  with_server(() => {
    office = open_office()
    for text in ["A>B", "A>U1", "A+B>U1"] { expect accept(office, text).status() == 201 }
    for text in ["A>B", "a>U1", "B+A>U1"] { expect accept(office, text).status() == 409 }
    for text in ["A>A", "A+A>B", "A+B>B"] { expect accept(office, text).status() == 400 }
    expect accept(office, "A>U9").status() == 422
    expect accept(join("prof", :faculty), "C>U1").status() == 403
  })
}

test "an equivalent's years are shown with it, and don't make it a new one" {
  with_case("K>L@2020-2020 L>M@1900- M>U1@-2100", [("K", 3)], case => {
    case.put_details(1, `{"year":2020}`)
    listed = case.ann.get("/equivalents")
    expect listed.json_at("items.0").ends_with(`}},"from_year":2020,"to_year":2020}`)
    expect listed.json_at("items.1").ends_with(`}},"from_year":1900}`)
    expect listed.json_at("items.2").ends_with(`"U1"},"to_year":2100}`)
    expect case.ann.get("/estimate").json_at("awards.0.steps") == listed.json_at("items")

    for text in ["K>L", "K>L@2021-"] { expect accept(case.office, text).status() == 409 }
    for text in ["K>U2@2021-2020", "K>U2@1899-", "K>U2@-2101"] {
      expect accept(case.office, text).status() == 400
    }

    expect case.ann.get("/equivalents").body == listed.body
  })
}

// ## Refusals

test "only faculty make and lift refusals" {
  with_case("", [], case => {
    id = refuse(case.prof, "A", "U1").int_at("id")
    expect refuse(case.prof, "a", "u1").status() == 409
      and refuse(case.prof, "A", "U9").status() == 422
    expect case.office.get("/refusals").text_at("items.0.reason") == "It has no lab."
    expect case.ann.get("/refusals").status() == 403

    for other in [case.office, case.ann, admin()] {
      expect refuse(other, "B", "U1").status() == 403
      expect other.delete("/refusals/{id}").status() == 403
    }

    expect case.office.delete("/catalog/U1").status() == 409
    expect case.prof.delete("/refusals/{id}").status() == 204
    expect case.prof.get("/refusals").int_at("items.size") == 0
  })
}
