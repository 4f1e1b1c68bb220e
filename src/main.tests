// These tests run the real server beside an empty database, on a simulated network and clock.
import sql
import tasks
import server/access_test { Customer }
import server/scenarios { Reply, TestClient, anonymous, as_user }
import server/two_worlds
import ./mirror { Mirror }
import ./model
import ./scenes/cases { Case, accept_all, open_office, with_case, with_old_case }
import ./scenes/requests { accept, approve, enter, list_course, put_details, refuse, transfer }
import ./scenes/setup { add_account, admin, is_saved, join, sign_in, with_rows, with_server }

with scenarios

test "faculty see who has been referred, until a refusal settles the conflict" {
  with_case("A>U1 A>B B>U2", [("A", 3)], case => {
    bo = join("bo", :applicant)
    _ = enter(bo, "B")

    expect case.prof.get("/applicants").int_at("items.size") == 2
    queue = case.prof.get("/referrals")
    expect queue.int_at("items.size") == 1 and queue.int_at("items.0.applicant.id") == case.ann_id
    expect queue.json_at("items.0.waiting_course_ids") == "[1]"

    seen = case.prof.get("/applicants/{case.ann_id}/estimate")
    expect seen.body == case.ann.get("/estimate").body and seen.json_at("credits") == "0.00"
    expect seen.text_at("referrals.1.reason") == "conflicting"
    expect bo.get("/applicants/{case.ann_id}/estimate").status() == 403
    expect case.prof.get("/applicants/1/estimate").status() == 404

    _ = refuse(case.prof, "A", "U2")
    expect case.prof.get("/referrals").int_at("items.size") == 0
    expect case.ann.get("/estimate").text_at("awards.0.catalog") == "U1"
  })
}

test "a page of referrals skips applicants who aren't waiting, and the next takes up after it" {
  with_server(() => {
    accept_all(open_office(), "A>U1 A>U2")
    for (name, course) in [("ann", "B"), ("bo", "A"), ("cy", "B"), ("di", "A")] {
      _ = enter(join(name, :applicant), course)
    }

    first = admin().get("/referrals?limit=1")
    expect first.int_at("items.size") == 1 and first.text_at("items.0.applicant.name") == "bo"
    rest = admin().get("/referrals?after={first.text_at("next")}")
    expect rest.int_at("items.size") == 1 and rest.text_at("items.0.applicant.name") == "di"
  })
}

test "a long trail earns its credits while faculty's approval stands" {
  with_case("A>B B>C C>D D+E>U1", [("E", 3), ("A", 3)], case => {
    (e, a) = (1, 2)
    expect case.ann.get("/estimate").text_at("referrals.0.reason") == "long"

    for other in [case.ann, case.office] {
      expect approve(other, case.ann_id, "U1", [a, e]).status() == 403
    }

    expect approve(case.prof, case.ann_id, "U1", [a]).status() == 409
    expect approve(case.prof, case.ann_id, "U2", [a, e]).status() == 409
    id = approve(case.prof, case.ann_id, "U1", [a, e]).int_at("id")
    expect case.ann.get("/estimate").json_at("credits") == "4.00"
    expect case.office.get("/approvals?applicant_id={case.ann_id}").int_at("items.0.id") == id
    expect case.office.get("/approvals?applicant_id=1").int_at("items.size") == 0

    expect case.office.delete("/approvals/{id}").status() == 403
    expect case.prof.delete("/approvals/{id}").status() == 204
    expect case.ann.get("/estimate").json_at("credits") == "0.00"
  })
}

test "a refusal overrides an approval, and of two approvals for one class the later wins" {
  with_case("A>U1 A>B B>C C>D D>U2 A>E E>U2", [("A", 3)], case => {
    expect approve(case.prof, case.ann_id, "U1", [1]).status() == 201
    id = refuse(case.prof, "A", "U1").int_at("id")
    expect refuse(case.prof, "E", "U2").status() == 201
    expect case.ann.get("/estimate").json_at("credits") == "0.00"

    expect approve(case.prof, case.ann_id, "U2", [1]).status() == 201
    expect case.prof.delete("/refusals/{id}").status() == 204
    reply = case.ann.get("/estimate")
    expect reply.int_at("awards.size") == 1 and reply.text_at("awards.0.catalog") == "U2"
  })
}

test "faculty can approve a class alone for a course that its pair is referred for too" {
  with_case("A>U1 A+B>U1 A>U2", [("A", 3), ("B", 3)], case => {
    expect approve(case.prof, case.ann_id, "U1", [1]).status() == 201
    expect case.ann.get("/estimate").json_at("credits") == "3.00"
  })
}

test "when two faculty approve different uses of one class at once, only one is saved" {
  with_case("A>U1 A>U2", [("A", 3)], case => {
    profs = [case.prof, join("di", :faculty)]
    statuses = simulate(only: [], () => {
      tasks.map_index(2, i => approve(profs[i], case.ann_id, "U{i + 1}", [1]).status())
    })

    expect statuses.sorted() == [201, 409]
    reply = case.ann.get("/estimate")
    expect reply.json_at("credits") == "3.00"
    expect reply.text_at("awards.0.catalog") == if statuses[0] == 201 { "U1" } else { "U2" }
  })
}

test "an approval is listed with the steps that its referral showed, in their order" {
  with_case("D+E>U1 C>D B>C A>B", [("E", 3), ("A", 3)], case => {
    expect case.summary() == "0.00: long U1=4.00 by [4, 3, 2, 1]"
    expect approve(case.prof, case.ann_id, "U1", [2, 1]).status() == 201
    expect case.approved_steps() == ["[4,3,2,1]"]
  })
}

const two_long_trails: Str = "A>B B>C C>D D>U1 A>P P>Q Q>R R>S S>U1"

test "a request that names its steps only approves those that the referral shows" {
  with_case(two_long_trails, [("A", 3)], case => {
    others: List<List<Int>> = [[], [4, 3, 2, 1], [1, 2, 3], [1, 2, 3, 4, 4], [5, 6, 7, 8, 9]]
    for step_ids in others {
      reply = approve(case.prof, case.ann_id, "U1", [1], step_ids: step_ids)
      expect reply.status() == 409 and reply.text_at("code") == "not_referred"
    }

    // The referral changes after faculty have looked at it.
    expect case.office.delete("/equivalents/2").status() == 204
    expect approve(case.prof, case.ann_id, "U1", [1], step_ids: [1, 2, 3, 4]).status() == 409
    expect approve(case.prof, case.ann_id, "U1", [1], step_ids: [5, 6, 7, 8, 9]).status() == 201
    expect case.approved_steps() == ["[5,6,7,8,9]"]
  })
}

test "an approval lapses while its trail is refused, and another long trail is referred" {
  with_case(two_long_trails, [("A", 3)], case => {
    expect case.summary() == "0.00: long U1=3.00 by [1, 2, 3, 4]"
    expect approve(case.prof, case.ann_id, "U1", [1]).status() == 201
    expect case.summary() == "3.00: U1=3.00 by [1, 2, 3, 4]"

    id = refuse(case.prof, "C", "U1").int_at("id")
    expect case.summary() == "0.00: long U1=3.00 by [5, 6, 7, 8, 9]"
    expect case.approved_steps() == ["[1,2,3,4]"]
    expect case.prof.delete("/refusals/{id}").status() == 204
    expect case.summary() == "3.00: U1=3.00 by [1, 2, 3, 4]"
  })
}

test "an approval lapses for good when an equivalent is removed, and another can be made" {
  with_case(two_long_trails, [("A", 3)], case => {
    expect approve(case.prof, case.ann_id, "U1", [1]).status() == 201
    expect case.office.delete("/equivalents/2").status() == 204
    expect case.summary() == "0.00: long U1=3.00 by [5, 6, 7, 8, 9]"

    id = approve(case.prof, case.ann_id, "U1", [1]).int_at("id")
    expect case.summary() == "3.00: U1=3.00 by [5, 6, 7, 8, 9]"
    expect case.approved_steps() == ["[1,2,3,4]", "[5,6,7,8,9]"]

    expect case.prof.delete("/approvals/{id}").status() == 204
    accept_all(case.office, "B>C")
    expect case.summary() == "0.00: long U1=3.00 by [1, 10, 3, 4]"
  })
}

test "an award shows the trail that was approved, though a shorter one has appeared" {
  with_case("A>B B>U1 A>U2", [("A", 3)], case => {
    expect case.summary() == "0.00: conflicting U2=3.00 by [3]; conflicting U1=3.00 by [1, 2]"
    expect approve(case.prof, case.ann_id, "U1", [1]).status() == 201
    accept_all(case.office, "A>U1")
    expect case.summary() == "3.00: U1=3.00 by [1, 2]"

    expect refuse(case.prof, "B", "U1").status() == 201
    expect case.summary() == "0.00: conflicting U2=3.00 by [3]; conflicting U1=3.00 by [4]"
  })
}

const approved_with_no_steps: Sql = """
  insert into catalog_course values ('U1', 'Art', 4), ('U2', 'Art', 4);
  insert into course (applicant_id, college, code, title, credits) values (2, 'ELM', 'A', 'Art', 3);
  insert into equivalent (first_college, first_code, to_catalog)
  values ('ELM', 'A', 'U1'), ('ELM', 'A', 'U2');
  insert into approval (applicant_id, catalog, class_ids, faculty_id) values (2, 'U1', array[1], 3)
  """

test "an approval that was stored with no trail lapses, and is listed with no steps" {
  with_old_case(approved_with_no_steps, migrations: 14, case => {
    expect case.summary() == "0.00: conflicting U1=3.00 by [1]; conflicting U2=3.00 by [2]"
    expect approve(case.prof, case.ann_id, "U1", [1]).status() == 201
    expect case.summary() == "3.00: U1=3.00 by [1]" and case.approved_steps() == ["[]", "[1]"]
  })
}

test "a long trail is referred beside a smaller award, which its approval replaces" {
  with_case("A>B B>C C>D D>U1 E>U1", [("A", 4), ("E", 1)], case => {
    expect case.summary() == "1.00: U1=1.00 by [5]; long U1=4.00 by [1, 2, 3, 4]"
    expect case.outcomes() == [:referred, :awarded]
    expect case.prof.get("/referrals").int_at("items.0.applicant.id") == case.ann_id

    expect approve(case.prof, case.ann_id, "U1", [1]).status() == 201
    expect case.summary() == "4.00: U1=4.00 by [1, 2, 3, 4]"
    expect case.outcomes() == [:awarded, :already_awarded]
  })
}

test "a long trail isn't referred beside an award that's worth as much" {
  with_case("A>B B>C C>D D>U1 E>U1", [("A", 4), ("E", 4)], case => {
    expect case.summary() == "4.00: U1=4.00 by [5]"
    expect case.outcomes() == [:already_awarded, :awarded]
  })
}

test "a long trail isn't referred beside a smaller award that faculty approved" {
  with_case("A>B B>C C>D D>U1 E>U1 E>U2", [("A", 4), ("E", 1)], case => {
    expect approve(case.prof, case.ann_id, "U1", [2]).status() == 201
    expect case.summary() == "1.00: U1=1.00 by [5]"
    expect approve(case.prof, case.ann_id, "U1", [1]).status() == 409
  })
}

test "a long pair is referred beside its own class's award, until the other is spent elsewhere" {
  with_case("A>U1 A+B>L L>M M>N N>U1", [("A", 3), ("B", 1)], case => {
    expect case.summary() == "3.00: U1=3.00 by [1]; long U1=4.00 by [2, 3, 4, 5]"
    expect case.outcomes() == [:awarded, :referred]
    accept_all(case.office, "B>U2")
    expect case.summary() == "4.00: U1=3.00 by [1]; U2=1.00 by [6]"
  })
}

test "a quarter credit is worth two thirds, and is shown as it was entered" {
  with_case("K>U1 L>U1 M+N>U2", [], case => {
    _ = enter(case.ann, "K", 5, `{"system":"quarter"}`)
    expect case.summary() == "3.33: U1=3.33 by [1]"
    expect case.estimate().awards[0].classes[0].credits == 5

    _ = enter(case.ann, "L", 3.5, `{"system":"semester"}`)
    expect case.summary() == "3.50: U1=3.50 by [2]"
    expect case.outcomes() == [:already_awarded, :awarded]

    _ = enter(case.ann, "M", 4, `{"system":"quarter"}`)
    _ = enter(case.ann, "N", 2, `{"system":"quarter"}`)
    expect case.summary() == "7.50: U2=4.00 by [3]; U1=3.50 by [2]"
  })
}

test "a class that wasn't passed earns nothing by a copy or a pair, and can be taken again" {
  with_case("K+L>U1 L>M M>U2", [("K", 3), ("L", 3), ("M", 3)], case => {
    expect transfer(case.ann, 2, 3).status() == 201
    case.put_details(2, each(`{"grade":"F"}`, `{"grade":"W"}`))
    case.put_details(3, `{"grade":"A"}`)
    expect case.summary() == "0.00: " and case.advice() == "needs_partner: L"
    expect case.outcomes() == [:needs_partner, :not_passed, :copy_of_original]

    // A copy's grade doesn't count against its original either.
    case.put_details(2, `{"grade":"D-"}`)
    case.put_details(3, `{"grade":"F"}`)
    expect case.outcomes() == [:referred, :referred, :copy_of_original]
  })
}

test "a minimum is met by the original's grade, and never by its copy's" {
  with_case("K>L L>U1", [("K", 3), ("L", 3)], case => {
    expect list_course(case.office, "U1", min_grade: "C").status() == 204
      and transfer(case.ann, 1, 2).status() == 201
    case.put_grade(2, "A")
    for details in [`{"grade":"D"}`, `{"grade":"C-"}`, `{}`] {
      case.put_grade(1, "P")
      expect case.summary() == "3.00: U1=3.00 by [1, 2]"
      case.put_details(1, details)
      expect case.summary() == "0.00: " and case.outcomes() == [:not_qualified, :copy_of_original]
      expect case.declined() == [`U1=3.00 by [1, 2] [{"class_id":1,"condition":"grade"}]`]
    }

    expect list_course(case.office, "U1").status() == 204
    expect case.summary() == "3.00: U1=3.00 by [1, 2]"
  })
}

test "an approval lapses while its class is under the minimum, and then counts again" {
  with_case("K>L L>M M>N N>U1", [("K", 3)], case => {
    case.put_grade(1, "C")
    expect approve(case.prof, case.ann_id, "U1", [1], step_ids: [4, 3, 2, 1]).status() == 409
    expect approve(case.prof, case.ann_id, "U1", [1], step_ids: [1, 2, 3, 4]).status() == 201
    expect case.summary() == "3.00: U1=3.00 by [1, 2, 3, 4]"

    expect list_course(case.office, "U1", min_grade: "B").status() == 204
    expect case.summary() == "0.00: " and case.prof.get("/referrals").int_at("items.size") == 0
    expect approve(case.prof, case.ann_id, "U1", [1], step_ids: [1, 2, 3, 4]).status() == 409
    expect approve(case.prof, case.ann_id, "U1", [1]).status() == 409

    case.put_grade(1, "B")
    expect case.summary() == "3.00: U1=3.00 by [1, 2, 3, 4]"
    expect case.approved_steps() == ["[1,2,3,4]"]
  })
}

test "an approval that races a lower grade earns nothing, whichever is saved first" {
  with_case("K>L L>M M>N N>U1", [("K", 3)], case => {
    expect list_course(case.office, "U1", min_grade: "C").status() == 204
    case.put_grade(1, "C")
    statuses = simulate(only: [], () => tasks.map_index(2, i => {
      if i == 0 {
        return approve(case.prof, case.ann_id, "U1", [1], step_ids: [1, 2, 3, 4]).status()
      }

      put_details(case.ann, 1, `{"grade":"D"}`).status()
    }))

    expect [201, 409].has(statuses[0]) and statuses[1] == 204
    expect case.approved_steps().size == if statuses[0] == 201 { 1 } else { 0 }
    expect case.summary() == "0.00: " and case.outcomes() == [:not_qualified]
  })
}

test "a class's year chooses between equivalents, with no conflict" {
  with_case("K>U1@-2019 K>U2@2020-", [("K", 3)], case => {
    case.put_year(1, 2019)
    expect case.summary() == "3.00: U1=3.00 by [1]"
    case.put_year(1, 2020)
    expect case.summary() == "3.00: U2=3.00 by [2]"
    case.put_details(1, `{}`)
    expect case.summary() == "0.00: " and case.outcomes() == [:not_qualified]
  })
}

test "a trail that's out of its years hides no longer one" {
  with_case("K>U1@-2019 K>L L>U1@2020-2024", [("K", 3)], case => {
    case.put_year(1, 2022)
    expect case.summary() == "3.00: U1=3.00 by [2, 3]"
    case.put_year(1, 2025)
    expect case.outcomes() == [:not_qualified]
    expect case.declined() == [`U1=3.00 by [1] [{"class_id":1,"condition":"year","step_id":1}]`]
    accept_all(case.office, "K>M M>N N>Q Q>U1")
    expect case.summary() == "0.00: long U1=3.00 by [4, 5, 6, 7]"
  })
}

test "a step's years apply to each class that leads into it, and to no other" {
  with_case("K>M@2020- M+L>U1@-2022", [("K", 3), ("L", 3)], case => {
    case.put_year(1, 2021)
    case.put_year(2, 2015)
    expect case.summary() == "4.00: U1=4.00 by [1, 2]"
    case.put_year(1, 2023)
    expect case.outcomes() == [:not_qualified, :not_qualified]
    expect case.declined() == [`U1=4.00 by [1, 2] [{"class_id":1,"condition":"year","step_id":2}]`]
  })
}

test "what's unmet is listed by class, with the grade and then the steps in the trail's order" {
  with_case("M+L>U1@-2022 K>M@2020-", [("L", 3), ("K", 3)], case => {
    expect list_course(case.office, "U1", min_grade: "D").status() == 204
    unmet = case.estimate().declined[0].unmet else []
    expect unmet.map(each => (each.class_id, each.step_id))
      == [(1, none), (1, some(1)), (2, none), (2, some(2)), (2, some(1))]
  })
}

// Q can enter at either pair, with A at the other, and the ids of the classes and steps are the
// same.
test "an approval holds if its steps can be read in two ways, and just one is within their years" {
  with_case("A>Q P+Q>R@2020- Q+R>U1 Q>U2", [("A", 3), ("P", 3), ("Q", 3)], case => {
    case.put_year(2, 2020)
    case.put_year(each(1, 3), 2020)
    expect case.summary().starts_with("0.00: conflicting U1=4.00 by [1, 2, 3]")
    expect approve(case.prof, case.ann_id, "U1", [1, 2, 3]).status() == 201

    // The search now keeps only this shorter trail.
    accept_all(case.office, "A+P>S S+Q>U1")
    expect case.summary() == "4.00: U1=4.00 by [1, 2, 3]"
  })
}

test "what an award's classes are worth beyond the catalog's credits is elective" {
  with_case("K>U1 L>U2", [], case => {
    expect case.figures() == "0.00 0.00 0.00"
    expect enter(case.ann, "K", 5).status() == 201 and enter(case.ann, "L", 3).status() == 201
    expect case.electives() == "K awarded U1=4.00+1.00; L awarded U2=3.00+0.00"
    expect case.ann.get("/estimate").json_at("awards.0.elective_credits") == "1.00"
    expect case.figures() == "7.00 1.00 8.00"

    expect list_course(case.office, "U1", 5).status() == 204
    expect case.figures() == "8.00 0.00 8.00"
  })
}

test "a pair's quarter credits are added up before its elective credit is rounded down" {
  with_case("K+L>U1", [("K", 5), ("L", 2)], case => {
    for id in [1, 2] { case.put_details(id, `{"system":"quarter"}`) }
    expect case.electives() == "KL awarded U1=4.00+0.66" and case.figures() == "4.00 0.66 4.66"
  })
}

test "a referral gives no elective credit until it's approved" {
  with_case("K>L L>M M>N N>U1", [("K", 5)], case => {
    expect case.electives() == "K long U1=4.00" and case.figures() == "0.00 0.00 0.00"
    expect not case.ann.get("/estimate").json_at("referrals.0").contains("elective_credits")
    expect approve(case.prof, case.ann_id, "U1", [1]).status() == 201
    expect case.figures() == "4.00 1.00 5.00"
  })
}

test "a second class for an awarded course is all elective, unless it's refused" {
  with_case("K>U1 L>U1", [("K", 5), ("L", 6)], case => {
    expect case.electives() == "K awarded U1=4.00+1.00; L already_awarded U1=4.00+6.00"
    expect case.ann.get("/estimate").json_at("declined.0.elective_credits") == "6.00"
    expect case.figures() == "4.00 7.00 11.00"

    expect refuse(case.prof, "L", "U1").status() == 201
    expect case.electives() == "K awarded U1=4.00+1.00; L refused U1=4.00"
    expect not case.ann.get("/estimate").json_at("declined.0").contains("elective_credits")
    expect case.figures() == "4.00 1.00 5.00"
  })
}

test "a pair for an awarded course is elective too" {
  with_case("K+L>U1 M>U1", [("K", 2), ("L", 1), ("M", 4)], case => {
    expect case.electives() == "M awarded U1=4.00+0.00; KL already_awarded U1=3.00+3.00"
    expect case.figures() == "4.00 3.00 7.00"
  })
}

test "a class that doesn't qualify, wasn't passed or has no equivalent gives no elective credit" {
  with_case("K>U1 L>U1 M>U1", [("K", 5), ("L", 3), ("M", 3), ("N", 3)], case => {
    expect list_course(case.office, "U1", min_grade: "C").status() == 204
    for at, grade in ["B", "D", "F", "A"] { case.put_grade(at + 1, grade) }
    expect case.electives() == "K awarded U1=4.00+1.00; L not_qualified U1=3.00"
    expect case.figures() == "4.00 1.00 5.00"
    case.put_grade(2, "C")
    expect case.figures() == "4.00 4.00 8.00"
  })
}

test "a declined pair gives nothing if an award has spent one of its classes" {
  with_case("K>U1 K+L>U1", [("K", 5), ("L", 3)], case => {
    expect case.electives() == "K awarded U1=4.00+1.00; KL already_awarded U1=4.00+0.00"
    expect case.figures() == "4.00 1.00 5.00"
  })
}

test "a class that's in two declined trails counts in the first" {
  with_case("K+L>U1 K+M>U1 N>U1", [("K", 2), ("L", 2), ("M", 1), ("N", 4)], case => {
    expect case.electives()
      == "N awarded U1=4.00+0.00; KL already_awarded U1=4.00+4.00; KM already_awarded U1=3.00+0.00"
    expect case.figures() == "4.00 4.00 8.00"
  })
}

test "a declined pair gives nothing while one of its classes is in a long referral, or is awarded" {
  with_case("M>U1 K+L>U1 K>P P>Q Q>R R>U2", [("K", 2), ("L", 1), ("M", 4)], case => {
    expect case.electives()
      == "M awarded U1=4.00+0.00; K long U2=2.00; KL already_awarded U1=3.00+0.00"
    expect approve(case.prof, case.ann_id, "U2", [1]).status() == 201
    expect case.figures() == "6.00 0.00 6.00"
  })
}

test "a long trail that faculty haven't approved gives no elective credit, and spends no class" {
  with_case("K>P P>Q Q>R R>U1 M>U1", [("K", 4), ("L", 1), ("M", 4)], case => {
    expect case.electives() == "M awarded U1=4.00+0.00; K already_awarded U1=4.00+0.00"
    expect case.figures() == "4.00 0.00 4.00"

    accept_all(case.office, "K+L>U1")
    expect case.electives() == "M awarded U1=4.00+0.00; KL already_awarded U1=4.00+5.00"
  })
}

test "an approved long trail is elective when a later approval takes its course" {
  with_case("K>R L>R R>S S>T T>U1", [("K", 3), ("L", 2)], case => {
    expect approve(case.prof, case.ann_id, "U1", [1]).status() == 201
    expect case.electives() == "K awarded U1=3.00+0.00; L already_awarded U1=2.00+0.00"

    id = refuse(case.prof, "K", "U1").int_at("id")
    expect approve(case.prof, case.ann_id, "U1", [2]).status() == 201
    expect case.prof.delete("/refusals/{id}").status() == 204
    expect case.electives() == "L awarded U1=2.00+0.00; K already_awarded U1=3.00+3.00"
  })
}

test "a long trail to another course doesn't take away a direct one's elective credit" {
  with_case("K>U1 L>U1 M>U2", [("K", 3), ("L", 5), ("M", 4)], case => {
    expect list_course(case.office, "U1", 3).status() == 204
    expect case.figures() == "7.00 5.00 12.00"
    accept_all(case.office, "L>A A>B B>C C>U2")
    expect case.figures() == "7.00 5.00 12.00"
    expect case.electives()
      == "M awarded U2=4.00+0.00; K awarded U1=3.00+0.00; L already_awarded U1=3.00+5.00"
  })
}

test "a long pair doesn't take away the elective credit of one of its classes" {
  with_case("K>U1 L>U1 L+M>A A>B B>C C>U1", [("K", 4), ("L", 3)], case => {
    expect case.figures() == "4.00 3.00 7.00"
    expect enter(case.ann, "M", 1).status() == 201
    expect case.figures() == "4.00 3.00 7.00"
    expect case.electives()
      == "K awarded U1=4.00+0.00; LM already_awarded U1=4.00+0.00; L already_awarded U1=3.00+3.00"
    expect case.outcomes() == [:awarded, :already_awarded, :already_awarded]
  })
}

test "an approved trail keeps its elective credit when a shorter long one appears" {
  with_case("L>A A>B B>C C>D D>U1 M>E E>F F>G G>U1", [("L", 4), ("M", 4)], case => {
    expect approve(case.prof, case.ann_id, "U1", [1]).status() == 201
    case.put_grade(1, "F")
    expect approve(case.prof, case.ann_id, "U1", [2]).status() == 201
    case.put_grade(1, "A")
    expect case.figures() == "4.00 4.00 8.00"

    accept_all(case.office, "A>C")
    expect case.figures() == "4.00 4.00 8.00"
    expect case.declined() == ["U1=4.00 by [1, 2, 3, 4, 5] null"]
  })
}

test "one lab serves one lecture" {
  with_case("K+X>U1 L+X>U1 M+X>U1 L+Y>U1", [("K", 3), ("L", 3), ("M", 3), ("X", 1)], case => {
    expect case.electives()
      == "KX awarded U1=4.00+0.00; LX already_awarded U1=4.00+0.00; MX already_awarded U1=4.00+0.00"
    expect case.figures() == "4.00 0.00 4.00"
    expect case.outcomes() == [:awarded, :already_awarded, :already_awarded, :awarded]

    expect enter(case.ann, "Y", 1).status() == 201
    expect case.electives()
      == "KX awarded U1=4.00+0.00; LY already_awarded U1=4.00+4.00; MX already_awarded U1=4.00+0.00"
    expect case.figures() == "4.00 4.00 8.00"
  })
}

test "of two declined pairs that share a class, only the first gives elective credit" {
  with_case("N>U1 K+L>U1 K+M>U1", [("N", 4), ("K", 2), ("L", 1), ("M", 1)], case => {
    first = "N awarded U1=4.00+0.00; KL already_awarded U1=3.00+3.00"
    expect case.electives() == "{first}; KM already_awarded U1=3.00+0.00"
    expect case.figures() == "4.00 3.00 7.00"

    accept_all(case.office, "M>U1")
    expect case.electives() == "{first}; M already_awarded U1=1.00+1.00"
    expect case.figures() == "4.00 4.00 8.00"
  })
}

test "a pair gives no elective credit while one of its classes waits for faculty" {
  with_case("K>U1 K>U2", [("K", 5), ("L", 3), ("M", 4)], case => {
    for code in ["U3", "U4"] { expect list_course(case.office, code, 4).status() == 204 }
    accept_all(case.office, "K+L>U3 M>U3 M>U4")
    expect approve(case.prof, case.ann_id, "U3", [3]).status() == 201
    expect case.outcomes() == [:referred, :already_awarded, :awarded]
    expect case.electives().ends_with("K conflicting U2=4.00; KL already_awarded U3=4.00+0.00")
    expect case.figures() == "4.00 0.00 4.00"

    expect approve(case.prof, case.ann_id, "U1", [1]).status() == 201
    expect case.figures() == "8.00 1.00 9.00"
  })
}

fn new_mirror(seed: u32) -> Mirror {
  applicants = ["ann", "bo"].map(name => {
    id = add_account(name, :applicant)
    (id, sign_in(name, id))
  })

  Mirror(seed, join("office", :admissions), join("prof", :faculty), applicants)
}

test "the server agrees with the model after every change" (seed: u32) {
  set_time_limit(5m)
  with_server(() => {
    var played = new_mirror(seed)
    for has_details in [false, true] { played.play_round(has_details) }
  })
}

test "the server's worlds reach every kind of case and change" {
  set_time_limit(5m)
  with_server(() => {
    var played = new_mirror(1)
    for round in 0..18 { played.play_round(has_details: round >= 12) }

    expect "{model.kinds} {model.detailed_kinds}".words().filter(kind => not played.seen.has(kind))
      == []
    expect mirror.Change.all.filter(change => not played.seen.has(change.name)) == []
  })
}

fn with_rules(scene: fn()) {
  with_server(() => {
    accept_all(open_office(), "A>U1 A>U2")
    scene()
  })
}

fn set_up_applicant(name: Str) -> Customer {
  id = add_account(name, :applicant)
  (applicant, prof) = (sign_in(name, id), join("prof", :faculty))
  details = `{"grade":"B","year":2020,"system":"quarter"}`
  ids = ["A", "B", "C", "D"].map(course => enter(applicant, course, 3, details).int_at("id"))
  for at in 1..=2 { expect transfer(applicant, ids[0], ids[at]).status() == 201 }
  expect put_details(applicant, ids[0], details).status() == 204
  expect approve(prof, id, "U1", [ids[0]]).status() == 201
  for list in ["/courses", "/transfers"] {
    _ = applicant.get("{list}?after={applicant.get("{list}?limit=1").text_at("next")}")
  }

  Customer {
    people: [applicant],
    staff: [admin(), prof, join("office", :admissions)],
    staff_only: [
      "/accounts/*",
      "/applicants/*",
      "/approvals/*",
      "/referrals",
      "/refusals/*",
      "PUT DELETE /catalog/:code*",
      "POST DELETE /equivalents/*",
    ],
  }
}

// This finds each route by itself, and fails if one applicant can see or change another's records.
test "each route keeps applicants apart" {
  set_time_limit(5m)
  access_test.run(with_rules, set_up_applicant, [
    :shared("GET /catalog"),
    :shared("GET /equivalents"),
  ])
}

// Both worlds add as many rows, since ids come from counters that all applicants share.
test "no reply to one applicant depends on what another entered, or was approved for" {
  set_time_limit(5m)
  two_worlds.run(with_rules, worlds => {
    (prof, bo) = (join("prof", :faculty), join("bo", :applicant))
    ann_id = add_account("ann", :applicant)
    ann = sign_in("ann", ann_id)
    (a, b) = (enter(ann, "A").int_at("id"), enter(ann, "B").int_at("id"))
    last = worlds.secretly_either(
      owner: ann,
      outsiders: [bo, anonymous()],
      () => {
        expect transfer(ann, enter(ann, "C").int_at("id"), b).status() == 201
        approve(prof, ann_id, "U1", [a])
      },
      () => {
        expect transfer(ann, b, enter(ann, "D", 5).int_at("id")).status() == 201
        approve(prof, ann_id, "U2", [a])
      },
    )

    expect last.status() == 201

    // Bo has the same courses, and tries Ann's ids beside his own.
    own = ["A", "B", "C"].map(name => enter(bo, name).int_at("id"))
    for (from, to) in [(a, b), (b, b + 1), (b + 1, b), (a, own[0]), (own[0], b), (own[1], own[2])] {
      _ = transfer(bo, from, to)
    }
  })
}

// README.md's table of routes. An empty body or an unknown id is only refused after the caller's
// role.
const roles_by_route: List<(Text, List<Role>)> = [
  ("POST /accounts", [:admin]),
  ("POST /accounts/99/token", [:admin]),
  ("GET /catalog", [:applicant, :faculty, :admissions, :admin]),
  ("PUT /catalog/U9", [:admissions]),
  ("DELETE /catalog/U9", [:admissions]),
  ("GET /equivalents", [:applicant, :faculty, :admissions, :admin]),
  ("POST /equivalents", [:admissions]),
  ("DELETE /equivalents/99", [:admissions]),
  ("GET /courses", [:applicant]),
  ("POST /courses", [:applicant]),
  ("PUT /courses/99/details", [:applicant]),
  ("DELETE /courses/99", [:applicant]),
  ("GET /transfers", [:applicant]),
  ("POST /transfers", [:applicant]),
  ("DELETE /transfers/99", [:applicant]),
  ("GET /estimate", [:applicant]),
  ("GET /applicants", [:faculty, :admissions, :admin]),
  ("GET /applicants/99/estimate", [:faculty, :admissions, :admin]),
  ("GET /referrals", [:faculty, :admissions, :admin]),
  ("GET /refusals", [:faculty, :admissions, :admin]),
  ("POST /refusals", [:faculty]),
  ("DELETE /refusals/99", [:faculty]),
  ("GET /approvals", [:faculty, :admissions, :admin]),
  ("POST /approvals", [:faculty]),
  ("DELETE /approvals/99", [:faculty]),
]

test "each route lets in just its roles" {
  with_server(() => {
    callers = Role.all.map(role => (role, join(role.name, role)))
    for (route, roles) in roles_by_route {
      (method, some(path)) = route.cut(' ') else panic("a route has a path")
      (body, admitted) = match method {
        "GET" => ("", if path.contains("99") { 404 } else { 200 })
        "DELETE" => ("", 404)
        "PUT" if path.contains("99") => ("\{}", 404)
        else => if path.contains("99") { ("", 404) } else { ("\{}", 400) }
      }

      expect anonymous().call(method, path, body).status() == 401
      for (role, caller) in callers {
        expect caller.call(method, path, body).status()
          == if roles.has(role) { admitted } else { 403 }
      }
    }
  })
}
