// Which missing half of a pair an applicant is told to take.
import server/scenarios
import ./cases { accept_all, with_case }
import ./requests { list_course, refuse }

with scenarios

test "a partner isn't named if its pair is refused or leads nowhere" {
  with_case("A+B>U1 A+C>L A+D>U2", [("A", 3)], case => {
    expect refuse(case.prof, "B", "U1").status() == 201
    expect case.advice() == "needs_partner: D"
    expect refuse(case.prof, "A", "U2").status() == 201
    expect case.advice() == "no_equivalent"
  })
}

test "a partner is named if it needs one more course, unless that's refused" {
  with_case("A+B>L L+C>U1", [("A", 3)], case => {
    expect case.advice() == "needs_partner: B"
    expect refuse(case.prof, "C", "U1").status() == 201
    expect case.advice() == "no_equivalent"
  })
}

test "a partner that's needed twice is only named if other courses could stand in for it" {
  with_case("A+B>L L+B>U1", [("A", 3)], case => {
    expect case.advice() == "no_equivalent"

    // Nothing that the applicant has leads to these.
    accept_all(case.office, each("Z>B", "Y+Z>B"))
    expect case.advice() == "needs_partner: B"
    expect refuse(case.prof, "Z", "U1").status() == 201
    expect case.advice() == "no_equivalent"
  })
}

test "a stand-in that the trail needs too has to have one of its own" {
  with_case("A+B>L L+C>M M+B>U1 C+Y>B", [("A", 3)], case => {
    expect case.advice() == "no_equivalent"
    accept_all(case.office, "Z>C")
    expect case.advice() == "needs_partner: B"
  })
}

test "a partner is only named if the class's own grade would do" {
  with_case("K+L>U1", [("K", 3), ("L", 3)], case => {
    case.put_grade(1, "B")
    case.put_grade(2, "F")
    expect case.advice() == "needs_partner: L" and case.outcomes()[1] == :not_passed
    case.put_grade(2, "D")
    expect case.summary() == "4.00: U1=4.00 by [1]"

    expect list_course(case.office, "U1", min_grade: "C").status() == 204
    expect case.outcomes() == [:not_qualified, :not_qualified]
    expect case.declined() == [`U1=4.00 by [1] [{"class_id":2,"condition":"grade"}]`]
    case.put_grade(2, "W")
    expect case.advice() == "needs_partner: L"
    case.put_grade(1, "D")
    expect case.advice() == "no_equivalent"
  })
}
