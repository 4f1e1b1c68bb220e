// How a class's credit system, grade and year bear on what it earns.
import server/scenarios
import ./cases { accept_all, with_case }
import ./requests { enter, list_course, transfer }

with scenarios

// ## Credit systems

test "a quarter credit is worth two thirds, and is shown as it was entered" {
  with_case("K>U1 L>U1 M+N>U2", [], case => {
    _ = enter(case.ann, "K", 5, `{"system":"quarter"}`)
    expect case.summary() == "3.33: U1=3.33 by [1]"
    expect case.estimate().awards[0].classes[0].credits == 5

    _ = enter(case.ann, "L", 3.5, `{"system":"semester"}`)
    expect case.summary() == "3.50: U1=3.50 by [2]"
    expect case.outcomes() == [:already_awarded, :awarded]

    _ = enter(case.ann, "M", 4, `{"system":"quarter"}`)
    _ = enter(case.ann, "N", 2, `{"system":"quarter"}`)
    expect case.summary() == "7.50: U2=4.00 by [3]; U1=3.50 by [2]"
  })
}

// ## Grades

test "a class that wasn't passed earns nothing by a copy or a pair, and can be taken again" {
  with_case("K+L>U1 L>M M>U2", [("K", 3), ("L", 3), ("M", 3)], case => {
    expect transfer(case.ann, 2, 3).status() == 201
    case.put_details(2, each(`{"grade":"F"}`, `{"grade":"W"}`))
    case.put_details(3, `{"grade":"A"}`)
    expect case.summary() == "0.00: " and case.advice() == "needs_partner: L"
    expect case.outcomes() == [:needs_partner, :not_passed, :copy_of_original]

    // A copy's grade doesn't count against its original either.
    case.put_details(2, `{"grade":"D-"}`)
    case.put_details(3, `{"grade":"F"}`)
    expect case.outcomes() == [:referred, :referred, :copy_of_original]
  })
}

test "a minimum is met by the original's grade, and never by its copy's" {
  with_case("K>L L>U1", [("K", 3), ("L", 3)], case => {
    expect list_course(case.office, "U1", min_grade: "C").status() == 204
      and transfer(case.ann, 1, 2).status() == 201
    case.put_grade(2, "A")
    for details in [`{"grade":"D"}`, `{"grade":"C-"}`, `{}`] {
      case.put_grade(1, "P")
      expect case.summary() == "3.00: U1=3.00 by [1, 2]"
      case.put_details(1, details)
      expect case.summary() == "0.00: " and case.outcomes() == [:not_qualified, :copy_of_original]
      expect case.declined() == [`U1=3.00 by [1, 2] [{"class_id":1,"condition":"grade"}]`]
    }

    expect list_course(case.office, "U1").status() == 204
    expect case.summary() == "3.00: U1=3.00 by [1, 2]"
  })
}

// ## Years

test "a class's year chooses between equivalents, with no conflict" {
  with_case("K>U1@-2019 K>U2@2020-", [("K", 3)], case => {
    case.put_year(1, 2019)
    expect case.summary() == "3.00: U1=3.00 by [1]"
    case.put_year(1, 2020)
    expect case.summary() == "3.00: U2=3.00 by [2]"
    case.put_details(1, `{}`)
    expect case.summary() == "0.00: " and case.outcomes() == [:not_qualified]
  })
}

test "a trail that's out of its years hides no longer one" {
  with_case("K>U1@-2019 K>L L>U1@2020-2024", [("K", 3)], case => {
    case.put_year(1, 2022)
    expect case.summary() == "3.00: U1=3.00 by [2, 3]"
    case.put_year(1, 2025)
    expect case.outcomes() == [:not_qualified]
    expect case.declined() == [`U1=3.00 by [1] [{"class_id":1,"condition":"year","step_id":1}]`]
    accept_all(case.office, "K>M M>N N>Q Q>U1")
    expect case.summary() == "0.00: long U1=3.00 by [4, 5, 6, 7]"
  })
}

test "a step's years apply to each class that leads into it, and to no other" {
  with_case("K>M@2020- M+L>U1@-2022", [("K", 3), ("L", 3)], case => {
    case.put_year(1, 2021)
    case.put_year(2, 2015)
    expect case.summary() == "4.00: U1=4.00 by [1, 2]"
    case.put_year(1, 2023)
    expect case.outcomes() == [:not_qualified, :not_qualified]
    expect case.declined() == [`U1=4.00 by [1, 2] [{"class_id":1,"condition":"year","step_id":2}]`]
  })
}

test "what's unmet is listed by class, with the grade and then the steps in the trail's order" {
  with_case("M+L>U1@-2022 K>M@2020-", [("L", 3), ("K", 3)], case => {
    expect list_course(case.office, "U1", min_grade: "D").status() == 204
    unmet = case.estimate().declined[0].unmet else []
    expect unmet.map(each => (each.class_id, each.step_id))
      == [(1, none), (1, some(1)), (2, none), (2, some(2)), (2, some(1))]
  })
}
