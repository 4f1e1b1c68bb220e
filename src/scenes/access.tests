// Who may call each route, and that applicants are kept apart.
import server/access_test { Customer }
import server/scenarios { anonymous }
import server/two_worlds
import ../access { Role }
import ./cases { accept_all, open_office }
import ./requests { approve, enter, put_details, transfer }
import ./setup { add_account, admin, join, sign_in, with_server }

with scenarios

// ## Roles

// README.md's table of routes. An empty body or an unknown id is only refused after the caller's
// role.
const roles_by_route: List<(Text, List<Role>)> = [
  ("POST /accounts", [:admin]),
  ("POST /accounts/99/token", [:admin]),
  ("GET /catalog", [:applicant, :faculty, :admissions, :admin]),
  ("PUT /catalog/U9", [:admissions]),
  ("DELETE /catalog/U9", [:admissions]),
  ("GET /equivalents", [:applicant, :faculty, :admissions, :admin]),
  ("POST /equivalents", [:admissions]),
  ("DELETE /equivalents/99", [:admissions]),
  ("GET /courses", [:applicant]),
  ("POST /courses", [:applicant]),
  ("PUT /courses/99/details", [:applicant]),
  ("DELETE /courses/99", [:applicant]),
  ("GET /transfers", [:applicant]),
  ("POST /transfers", [:applicant]),
  ("DELETE /transfers/99", [:applicant]),
  ("GET /estimate", [:applicant]),
  ("GET /applicants", [:faculty, :admissions, :admin]),
  ("GET /applicants/99/estimate", [:faculty, :admissions, :admin]),
  ("GET /referrals", [:faculty, :admissions, :admin]),
  ("GET /refusals", [:faculty, :admissions, :admin]),
  ("POST /refusals", [:faculty]),
  ("DELETE /refusals/99", [:faculty]),
  ("GET /approvals", [:faculty, :admissions, :admin]),
  ("POST /approvals", [:faculty]),
  ("DELETE /approvals/99", [:faculty]),
]

test "each route lets in just its roles" {
  with_server(() => {
    callers = Role.all.map(role => (role, join(role.name, role)))
    for (route, roles) in roles_by_route {
      (method, some(path)) = route.cut(' ') else panic("a route has a path")
      (body, admitted) = match method {
        "GET" => ("", if path.contains("99") { 404 } else { 200 })
        "DELETE" => ("", 404)
        "PUT" if path.contains("99") => ("\{}", 404)
        else => if path.contains("99") { ("", 404) } else { ("\{}", 400) }
      }

      expect anonymous().call(method, path, body).status() == 401
      for (role, caller) in callers {
        expect caller.call(method, path, body).status()
          == if roles.has(role) { admitted } else { 403 }
      }
    }
  })
}

// ## Privacy

fn with_rules(scene: fn()) {
  with_server(() => {
    accept_all(open_office(), "A>U1 A>U2")
    scene()
  })
}

fn set_up_applicant(name: Str) -> Customer {
  id = add_account(name, :applicant)
  (applicant, prof) = (sign_in(name, id), join("prof", :faculty))
  details = `{"grade":"B","year":2020,"system":"quarter"}`
  ids = ["A", "B", "C", "D"].map(course => enter(applicant, course, 3, details).int_at("id"))
  for at in 1..=2 { expect transfer(applicant, ids[0], ids[at]).status() == 201 }
  expect put_details(applicant, ids[0], details).status() == 204
  expect approve(prof, id, "U1", [ids[0]]).status() == 201
  for list in ["/courses", "/transfers"] {
    _ = applicant.get("{list}?after={applicant.get("{list}?limit=1").text_at("next")}")
  }

  Customer {
    people: [applicant],
    staff: [admin(), prof, join("office", :admissions)],
    staff_only: [
      "/accounts/*",
      "/applicants/*",
      "/approvals/*",
      "/referrals",
      "/refusals/*",
      "PUT DELETE /catalog/:code*",
      "POST DELETE /equivalents/*",
    ],
  }
}

// This finds each route by itself, and fails if one applicant can see or change another's records.
test "each route keeps applicants apart" {
  set_time_limit(5m)
  access_test.run(with_rules, set_up_applicant, [
    :shared("GET /catalog"),
    :shared("GET /equivalents"),
  ])
}

// Both worlds add as many rows, since ids come from counters that all applicants share.
test "no reply to one applicant depends on what another entered, or was approved for" {
  set_time_limit(5m)
  two_worlds.run(with_rules, worlds => {
    (prof, bo) = (join("prof", :faculty), join("bo", :applicant))
    ann_id = add_account("ann", :applicant)
    ann = sign_in("ann", ann_id)
    (a, b) = (enter(ann, "A").int_at("id"), enter(ann, "B").int_at("id"))
    last = worlds.secretly_either(
      owner: ann,
      outsiders: [bo, anonymous()],
      () => {
        expect transfer(ann, enter(ann, "C").int_at("id"), b).status() == 201
        approve(prof, ann_id, "U1", [a])
      },
      () => {
        expect transfer(ann, b, enter(ann, "D", 5).int_at("id")).status() == 201
        approve(prof, ann_id, "U2", [a])
      },
    )

    expect last.status() == 201

    // Bo has the same courses, and tries Ann's ids beside his own.
    own = ["A", "B", "C"].map(name => enter(bo, name).int_at("id"))
    for (from, to) in [(a, b), (b, b + 1), (b + 1, b), (a, own[0]), (own[0], b), (own[1], own[2])] {
      _ = transfer(bo, from, to)
    }
  })
}
