// Faculty's approvals of referred trails.
import sql
import tasks
import server/scenarios
import ./cases { accept_all, with_case, with_old_case }
import ./requests { approve, list_course, put_details, refuse, transfer }
import ./setup { join }

with scenarios

const two_long_trails: Str = "A>B B>C C>D D>U1 A>P P>Q Q>R R>S S>U1"

// ## Making one

test "a long trail earns its credits while faculty's approval stands" {
  with_case("A>B B>C C>D D+E>U1", [("E", 3), ("A", 3)], case => {
    (e, a) = (1, 2)
    expect case.ann.get("/estimate").text_at("referrals.0.reason") == "long"

    for other in [case.ann, case.office] {
      expect approve(other, case.ann_id, "U1", [a, e]).status() == 403
    }

    expect approve(case.prof, case.ann_id, "U1", [a]).status() == 409
    expect approve(case.prof, case.ann_id, "U2", [a, e]).status() == 409
    id = approve(case.prof, case.ann_id, "U1", [a, e]).int_at("id")
    expect case.ann.get("/estimate").json_at("credits") == "4.00"
    expect case.office.get("/approvals?applicant_id={case.ann_id}").int_at("items.0.id") == id
    expect case.office.get("/approvals?applicant_id=1").int_at("items.size") == 0

    expect case.office.delete("/approvals/{id}").status() == 403
    expect case.prof.delete("/approvals/{id}").status() == 204
    expect case.ann.get("/estimate").json_at("credits") == "0.00"
  })
}

test "faculty can approve a class alone for a course that its pair is referred for too" {
  with_case("A>U1 A+B>U1 A>U2", [("A", 3), ("B", 3)], case => {
    expect approve(case.prof, case.ann_id, "U1", [1]).status() == 201
    expect case.ann.get("/estimate").json_at("credits") == "3.00"
  })
}

test "an approval is listed with the steps that its referral showed, in their order" {
  with_case("D+E>U1 C>D B>C A>B", [("E", 3), ("A", 3)], case => {
    expect case.summary() == "0.00: long U1=4.00 by [4, 3, 2, 1]"
    expect approve(case.prof, case.ann_id, "U1", [2, 1]).status() == 201
    expect case.approved_steps() == ["[4,3,2,1]"]
  })
}

test "a request that names its steps only approves those that the referral shows" {
  with_case(two_long_trails, [("A", 3)], case => {
    others: List<List<Int>> = [[], [4, 3, 2, 1], [1, 2, 3], [1, 2, 3, 4, 4], [5, 6, 7, 8, 9]]
    for step_ids in others {
      reply = approve(case.prof, case.ann_id, "U1", [1], step_ids: step_ids)
      expect reply.status() == 409 and reply.text_at("code") == "not_referred"
    }

    // The referral changes after faculty have looked at it.
    expect case.office.delete("/equivalents/2").status() == 204
    expect approve(case.prof, case.ann_id, "U1", [1], step_ids: [1, 2, 3, 4]).status() == 409
    expect approve(case.prof, case.ann_id, "U1", [1], step_ids: [5, 6, 7, 8, 9]).status() == 201
    expect case.approved_steps() == ["[5,6,7,8,9]"]
  })
}

// ## When one holds, and when it lapses

test "an award shows the trail that was approved, though a shorter one has appeared" {
  with_case("A>B B>U1 A>U2", [("A", 3)], case => {
    expect case.summary() == "0.00: conflicting U2=3.00 by [3]; conflicting U1=3.00 by [1, 2]"
    expect approve(case.prof, case.ann_id, "U1", [1]).status() == 201
    accept_all(case.office, "A>U1")
    expect case.summary() == "3.00: U1=3.00 by [1, 2]"

    expect refuse(case.prof, "B", "U1").status() == 201
    expect case.summary() == "0.00: conflicting U2=3.00 by [3]; conflicting U1=3.00 by [4]"
  })
}

test "a refusal overrides an approval, and of two approvals for one class the later wins" {
  with_case("A>U1 A>B B>C C>D D>U2 A>E E>U2", [("A", 3)], case => {
    expect approve(case.prof, case.ann_id, "U1", [1]).status() == 201
    id = refuse(case.prof, "A", "U1").int_at("id")
    expect refuse(case.prof, "E", "U2").status() == 201
    expect case.ann.get("/estimate").json_at("credits") == "0.00"

    expect approve(case.prof, case.ann_id, "U2", [1]).status() == 201
    expect case.prof.delete("/refusals/{id}").status() == 204
    reply = case.ann.get("/estimate")
    expect reply.int_at("awards.size") == 1 and reply.text_at("awards.0.catalog") == "U2"
  })
}

test "an approval lapses while its trail is refused, and another long trail is referred" {
  with_case(two_long_trails, [("A", 3)], case => {
    expect case.summary() == "0.00: long U1=3.00 by [1, 2, 3, 4]"
    expect approve(case.prof, case.ann_id, "U1", [1]).status() == 201
    expect case.summary() == "3.00: U1=3.00 by [1, 2, 3, 4]"

    id = refuse(case.prof, "C", "U1").int_at("id")
    expect case.summary() == "0.00: long U1=3.00 by [5, 6, 7, 8, 9]"
    expect case.approved_steps() == ["[1,2,3,4]"]
    expect case.prof.delete("/refusals/{id}").status() == 204
    expect case.summary() == "3.00: U1=3.00 by [1, 2, 3, 4]"
  })
}

test "an approval lapses for good when an equivalent is removed, and another can be made" {
  with_case(two_long_trails, [("A", 3)], case => {
    expect approve(case.prof, case.ann_id, "U1", [1]).status() == 201
    expect case.office.delete("/equivalents/2").status() == 204
    expect case.summary() == "0.00: long U1=3.00 by [5, 6, 7, 8, 9]"

    id = approve(case.prof, case.ann_id, "U1", [1]).int_at("id")
    expect case.summary() == "3.00: U1=3.00 by [5, 6, 7, 8, 9]"
    expect case.approved_steps() == ["[1,2,3,4]", "[5,6,7,8,9]"]

    expect case.prof.delete("/approvals/{id}").status() == 204
    accept_all(case.office, "B>C")
    expect case.summary() == "0.00: long U1=3.00 by [1, 10, 3, 4]"
  })
}

test "an approval lapses while its class is under the minimum, and then counts again" {
  with_case("K>L L>M M>N N>U1", [("K", 3)], case => {
    case.put_grade(1, "C")
    expect approve(case.prof, case.ann_id, "U1", [1], step_ids: [4, 3, 2, 1]).status() == 409
    expect approve(case.prof, case.ann_id, "U1", [1], step_ids: [1, 2, 3, 4]).status() == 201
    expect case.summary() == "3.00: U1=3.00 by [1, 2, 3, 4]"

    expect list_course(case.office, "U1", min_grade: "B").status() == 204
    expect case.summary() == "0.00: " and case.prof.get("/referrals").int_at("items.size") == 0
    expect approve(case.prof, case.ann_id, "U1", [1], step_ids: [1, 2, 3, 4]).status() == 409
    expect approve(case.prof, case.ann_id, "U1", [1]).status() == 409

    case.put_grade(1, "B")
    expect case.summary() == "3.00: U1=3.00 by [1, 2, 3, 4]"
    expect case.approved_steps() == ["[1,2,3,4]"]
  })
}

test "an approval has no effect while its class is a copy, and then counts again" {
  with_case("K>U1 K>U2 J>U2", [("K", 4), ("J", 3)], case => {
    expect approve(case.prof, case.ann_id, "U1", [1]).status() == 201
    expect case.figures() == "7.00 0.00 7.00"

    id = transfer(case.ann, 2, 1).int_at("id")
    expect case.electives() == "J awarded U2=3.00+0.00" and case.figures() == "3.00 0.00 3.00"
    expect case.ann.delete("/transfers/{id}").status() == 204
    expect case.figures() == "7.00 0.00 7.00"
  })
}

test "a lapsed approval keeps its course in the catalog, until any faculty member withdraws it" {
  with_case("K>U1 K>U2", [("K", 4)], case => {
    id = approve(case.prof, case.ann_id, "U1", [1]).int_at("id")
    expect case.office.delete("/equivalents/1").status() == 204
    expect case.summary() == "4.00: U2=4.00 by [2]"

    expect case.office.delete("/catalog/U1").status() == 409
    expect join("di", :faculty).delete("/approvals/{id}").status() == 204
    expect case.office.delete("/catalog/U1").status() == 204
  })
}

// Q can enter at either pair, with A at the other, and the ids of the classes and steps are the
// same.
test "an approval holds if its steps can be read in two ways, and just one is within their years" {
  with_case("A>Q P+Q>R@2020- Q+R>U1 Q>U2", [("A", 3), ("P", 3), ("Q", 3)], case => {
    case.put_year(2, 2020)
    case.put_year(each(1, 3), 2020)
    expect case.summary().starts_with("0.00: conflicting U1=4.00 by [1, 2, 3]")
    expect approve(case.prof, case.ann_id, "U1", [1, 2, 3]).status() == 201

    // The search now keeps only this shorter trail.
    accept_all(case.office, "A+P>S S+Q>U1")
    expect case.summary() == "4.00: U1=4.00 by [1, 2, 3]"
  })
}

const approved_with_no_steps: Sql = """
  insert into catalog_course values ('U1', 'Art', 4), ('U2', 'Art', 4);
  insert into course (applicant_id, college, code, title, credits) values (2, 'ELM', 'A', 'Art', 3);
  insert into equivalent (first_college, first_code, to_catalog)
  values ('ELM', 'A', 'U1'), ('ELM', 'A', 'U2');
  insert into approval (applicant_id, catalog, class_ids, faculty_id) values (2, 'U1', array[1], 3)
  """

test "an approval that was stored with no trail lapses, and is listed with no steps" {
  with_old_case(approved_with_no_steps, migrations: 14, case => {
    expect case.summary() == "0.00: conflicting U1=3.00 by [1]; conflicting U2=3.00 by [2]"
    expect approve(case.prof, case.ann_id, "U1", [1]).status() == 201
    expect case.summary() == "3.00: U1=3.00 by [1]" and case.approved_steps() == ["[]", "[1]"]
  })
}

// ## Races

test "when two faculty approve different uses of one class at once, only one is saved" {
  with_case("A>U1 A>U2", [("A", 3)], case => {
    profs = [case.prof, join("di", :faculty)]
    statuses = simulate(only: [], () => {
      tasks.map_index(2, i => approve(profs[i], case.ann_id, "U{i + 1}", [1]).status())
    })

    expect statuses.sorted() == [201, 409]
    reply = case.ann.get("/estimate")
    expect reply.json_at("credits") == "3.00"
    expect reply.text_at("awards.0.catalog") == if statuses[0] == 201 { "U1" } else { "U2" }
  })
}

test "an approval that races a lower grade earns nothing, whichever is saved first" {
  with_case("K>L L>M M>N N>U1", [("K", 3)], case => {
    expect list_course(case.office, "U1", min_grade: "C").status() == 204
    case.put_grade(1, "C")
    statuses = simulate(only: [], () => tasks.map_index(2, i => {
      if i == 0 {
        return approve(case.prof, case.ann_id, "U1", [1], step_ids: [1, 2, 3, 4]).status()
      }

      put_details(case.ann, 1, `{"grade":"D"}`).status()
    }))

    expect [201, 409].has(statuses[0]) and statuses[1] == 204
    expect case.approved_steps().size == if statuses[0] == 201 { 1 } else { 0 }
    expect case.summary() == "0.00: " and case.outcomes() == [:not_qualified]
  })
}
