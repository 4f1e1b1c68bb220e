// What an applicant enters: courses, their details and the transfers between them.
import sql
import tasks
import server/scenarios
import ./cases { with_case }
import ./requests { enter, put_details, transfer }
import ./setup { admin, is_saved, join, sign_in, with_rows, with_server }

with scenarios

// ## Courses

test "an applicant enters each course once, and nobody else can remove it" {
  with_server(() => {
    (ann, bo) = (join("ann", :applicant), join("bo", :applicant))
    id = enter(ann, "BIO 1").int_at("id")
    expect enter(ann, "bio-1").status() == 409 and enter(ann, "B", 0).status() == 400
    expect enter(admin(), "B").status() == 403
    expect ann.get("/courses").text_at("items.0.course.code") == "BIO1"
    expect bo.get("/courses").int_at("items.size") == 0
    expect bo.delete("/courses/{id}").status() == 404 and enter(bo, "BIO 1").status() == 201
    expect ann.delete("/courses/{id}").status() == 204
  })
}

test "a retry doesn't enter a course twice, even if a reply is lost" {
  with_server(() => {
    ann = join("ann", :applicant).with_header("idempotency-key", "k")
    _ = simulate(only: [:lost_reply], () => enter(ann, "A"))
    expect enter(ann, "A").status() == 201
    expect ann.get("/courses").int_at("items.size") == 1
  })
}

test "of two courses sent at once for the last place, one is refused" {
  nearly_full: Sql = """
    insert into account (name, role) values ('ann', 'applicant');
    insert into course (applicant_id, college, code, title, credits)
    select 2, 'OAK', 'C' || n, 'Art', 3 from generate_series(1, 499) n
    """

  with_rows([nearly_full], () => {
    ann = sign_in("ann", 2)
    expect tasks.map_index(2, i => enter(ann, "A{i}").status()).sorted() == [201, 409]
  })
}

// ## Details

test "a course's details are shown with it, and are replaced as a whole" {
  with_case("K>U1", [], case => {
    details = `"grade":"B+","year":1900,"system":"semester"`
    expect enter(case.ann, "K", 3, "\{{details}}").status() == 201
    expect enter(case.ann, "L").status() == 201
    expect transfer(case.ann, 1, 2).status() == 201
    expect case.ann.get("/courses").json_at("items.0").contains(`"credits":3.00,` + details)
    for path in ["courses.0", "awards.0.classes.0"] {
      expect case.ann.get("/estimate").json_at(path).contains(`"credits":3.00,` + details)
    }

    case.put_details(1, `{"year":2100}`)
    expect case.ann.get("/courses").json_at("items.0").ends_with(`"credits":3.00,"year":2100}`)
    case.put_details(1, `{}`)
    reply = case.ann.get("/estimate")
    expect reply.json_at("awards.0.classes.0")
      == `{"id":1,"course":{"college":"ELM","code":"K"},"credits":3.00}`
    expect reply.json_at("courses.1.transferred_from") == "[1]"
  })
}

test "each grade is stored as it's written" {
  with_case("", [("K", 3)], case => {
    for grade in "A+ A A- B+ B B- C+ C C- D+ D D- F W P".words() {
      case.put_grade(1, grade)
      expect case.ann.get("/courses").text_at("items.0.grade") == grade
    }
  })
}

test "details that are wrong, or aren't the applicant's own, change nothing" {
  with_case("", [], case => {
    expect enter(case.ann, "K", 0.01, `{"grade":"A","year":2020}`).status() == 201
    before = case.ann.get("/courses").body
    wrong = [
      `"grade":"E"`,
      `"grade":"a"`,
      `"grade":"F+"`,
      `"grade":"a_plus"`,
      `"grade":""`,
      `"year":1899`,
      `"year":2101`,
      `"year":2020.5`,
      `"system":"trimester"`,
      `"system":"quarter"`,
    ]

    for field in wrong {
      expect put_details(case.ann, 1, "\{{field}}").status() == 400
      expect enter(case.ann, "L", 0.01, "\{{field}}").status() == 400
    }

    expect put_details(join("bo", :applicant), 1, `{}`).status() == 404
    expect put_details(case.prof, 1, `{}`).status() == 403
    expect not is_saved("update course set system = 'quarter'")
    expect case.ann.get("/courses").body == before
    expect enter(case.ann, "L", 0.02, `{"system":"quarter"}`).status() == 201
  })
}

// ## Transfers

test "a transfer joins two of the applicant's own courses, and keeps its source in place" {
  with_server(() => {
    (ann, bo) = (join("ann", :applicant), join("bo", :applicant))
    (a, b) = (enter(ann, "A").int_at("id"), enter(ann, "B").int_at("id"))
    expect transfer(bo, a, enter(bo, "B").int_at("id")).status() == 404
    id = transfer(ann, a, b).int_at("id")
    expect transfer(ann, a, b).status() == 409 and transfer(ann, a, a).status() == 409
    expect ann.delete("/courses/{a}").status() == 409
    expect ann.delete("/transfers/{id}").status() == 204

    expect transfer(ann, b, a).status() == 201 and ann.delete("/courses/{a}").status() == 204
    expect ann.get("/transfers").int_at("items.size") == 0
  })
}

test "transfers that are sent at once can't close a loop" {
  with_server(() => {
    ann = join("ann", :applicant)
    ids = ["A", "B", "C"].map(name => enter(ann, name).int_at("id"))
    statuses = simulate(only: [], () => {
      tasks.map_index(3, i => transfer(ann, ids[i], ids[(i + 1) % 3]).status())
    })

    expect statuses.sorted() == [201, 201, 409]
  })
}

// Courses 1 to 4 are Ann's, and 1 was transferred to 2, and 2 to 3.
const a_chain: Sql = """
  insert into account (name, role) values ('ann', 'applicant');
  insert into course (id, applicant_id, college, code, title, credits)
  select n, 2, 'OAK', 'C' || n, 'Art', 3 from generate_series(1, 4) n;
  insert into transfer (applicant_id, from_course_id, to_course_id) values (2, 1, 2), (2, 2, 3)
  """

fn saves_transfer(from: Int, to: Int) -> Bool {
  is_saved(
    "insert into transfer (applicant_id, from_course_id, to_course_id) values (2, {from}, {to})"
  )
}

test "the database itself refuses to transfer a course from itself, by any chain" {
  with_rows([a_chain], () => {
    for (from, to) in [(4, 4), (2, 1), (3, 1)] { expect not saves_transfer(from, to) }
    expect saves_transfer(1, 3) and saves_transfer(3, 4)
    expect not is_saved("update transfer set to_course_id = 1 where to_course_id = 4")
    expect is_saved("update transfer set from_course_id = 2 where to_course_id = 4")
  })
}

test "writers that race outside the server can't close a loop either" {
  with_rows([a_chain], () => {
    links = [(3, 4), (4, 1)]
    saved = simulate(only: [], () => tasks.map(links, ((from, to)) => saves_transfer(from, to)))
    expect saved.sorted() == [false, true]
  })
}
