// Which trails are referred to faculty, and the list of the applicants who are waiting.
import server/scenarios
import ./cases { accept_all, open_office, with_case }
import ./requests { approve, enter, refuse }
import ./setup { admin, join, with_server }

with scenarios

// ## The list of referrals

test "faculty see who has been referred, until a refusal settles the conflict" {
  with_case("A>U1 A>B B>U2", [("A", 3)], case => {
    bo = join("bo", :applicant)
    _ = enter(bo, "B")

    expect case.prof.get("/applicants").int_at("items.size") == 2
    queue = case.prof.get("/referrals")
    expect queue.int_at("items.size") == 1 and queue.int_at("items.0.applicant.id") == case.ann_id
    expect queue.json_at("items.0.waiting_course_ids") == "[1]"

    seen = case.prof.get("/applicants/{case.ann_id}/estimate")
    expect seen.body == case.ann.get("/estimate").body and seen.json_at("credits") == "0.00"
    expect seen.text_at("referrals.1.reason") == "conflicting"
    expect bo.get("/applicants/{case.ann_id}/estimate").status() == 403
    expect case.prof.get("/applicants/1/estimate").status() == 404

    _ = refuse(case.prof, "A", "U2")
    expect case.prof.get("/referrals").int_at("items.size") == 0
    expect case.ann.get("/estimate").text_at("awards.0.catalog") == "U1"
  })
}

test "a page of referrals skips applicants who aren't waiting, and the next takes up after it" {
  with_server(() => {
    accept_all(open_office(), "A>U1 A>U2")
    for (name, course) in [("ann", "B"), ("bo", "A"), ("cy", "B"), ("di", "A")] {
      _ = enter(join(name, :applicant), course)
    }

    first = admin().get("/referrals?limit=1")
    expect first.int_at("items.size") == 1 and first.text_at("items.0.applicant.name") == "bo"
    rest = admin().get("/referrals?after={first.text_at("next")}")
    expect rest.int_at("items.size") == 1 and rest.text_at("items.0.applicant.name") == "di"
  })
}

// ## A long trail beside an award

test "a long trail is referred beside a smaller award, which its approval replaces" {
  with_case("A>B B>C C>D D>U1 E>U1", [("A", 4), ("E", 1)], case => {
    expect case.summary() == "1.00: U1=1.00 by [5]; long U1=4.00 by [1, 2, 3, 4]"
    expect case.outcomes() == [:referred, :awarded]
    expect case.prof.get("/referrals").int_at("items.0.applicant.id") == case.ann_id

    expect approve(case.prof, case.ann_id, "U1", [1]).status() == 201
    expect case.summary() == "4.00: U1=4.00 by [1, 2, 3, 4]"
    expect case.outcomes() == [:awarded, :already_awarded]
  })
}

test "a long trail isn't referred beside an award that's worth as much" {
  with_case("A>B B>C C>D D>U1 E>U1", [("A", 4), ("E", 4)], case => {
    expect case.summary() == "4.00: U1=4.00 by [5]"
    expect case.outcomes() == [:already_awarded, :awarded]
  })
}

test "a long trail isn't referred beside a smaller award that faculty approved" {
  with_case("A>B B>C C>D D>U1 E>U1 E>U2", [("A", 4), ("E", 1)], case => {
    expect approve(case.prof, case.ann_id, "U1", [2]).status() == 201
    expect case.summary() == "1.00: U1=1.00 by [5]"
    expect approve(case.prof, case.ann_id, "U1", [1]).status() == 409
  })
}

test "a long pair is referred beside its own class's award, until the other is spent elsewhere" {
  with_case("A>U1 A+B>L L>M M>N N>U1", [("A", 3), ("B", 1)], case => {
    expect case.summary() == "3.00: U1=3.00 by [1]; long U1=4.00 by [2, 3, 4, 5]"
    expect case.outcomes() == [:awarded, :referred]
    accept_all(case.office, "B>U2")
    expect case.summary() == "4.00: U1=3.00 by [1]; U2=1.00 by [6]"
  })
}
