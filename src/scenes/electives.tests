// Elective credit.
import server/scenarios
import ./cases { accept_all, with_case }
import ./requests { approve, enter, list_course, refuse }

with scenarios

// ## From an award

test "what an award's classes are worth beyond the catalog's credits is elective" {
  with_case("K>U1 L>U2", [], case => {
    expect case.figures() == "0.00 0.00 0.00"
    expect enter(case.ann, "K", 5).status() == 201 and enter(case.ann, "L", 3).status() == 201
    expect case.electives() == "K awarded U1=4.00+1.00; L awarded U2=3.00+0.00"
    expect case.ann.get("/estimate").json_at("awards.0.elective_credits") == "1.00"
    expect case.figures() == "7.00 1.00 8.00"

    expect list_course(case.office, "U1", 5).status() == 204
    expect case.figures() == "8.00 0.00 8.00"
  })
}

test "a pair's quarter credits are added up before its elective credit is rounded down" {
  with_case("K+L>U1", [("K", 5), ("L", 2)], case => {
    for id in [1, 2] { case.put_details(id, `{"system":"quarter"}`) }
    expect case.electives() == "KL awarded U1=4.00+0.66" and case.figures() == "4.00 0.66 4.66"
  })
}

test "a referral gives no elective credit until it's approved" {
  with_case("K>L L>M M>N N>U1", [("K", 5)], case => {
    expect case.electives() == "K long U1=4.00" and case.figures() == "0.00 0.00 0.00"
    expect not case.ann.get("/estimate").json_at("referrals.0").contains("elective_credits")
    expect approve(case.prof, case.ann_id, "U1", [1]).status() == 201
    expect case.figures() == "4.00 1.00 5.00"
  })
}

// ## From a trail whose course was already awarded

test "a second class for an awarded course is all elective, unless it's refused" {
  with_case("K>U1 L>U1", [("K", 5), ("L", 6)], case => {
    expect case.electives() == "K awarded U1=4.00+1.00; L already_awarded U1=4.00+6.00"
    expect case.ann.get("/estimate").json_at("declined.0.elective_credits") == "6.00"
    expect case.figures() == "4.00 7.00 11.00"

    expect refuse(case.prof, "L", "U1").status() == 201
    expect case.electives() == "K awarded U1=4.00+1.00; L refused U1=4.00"
    expect not case.ann.get("/estimate").json_at("declined.0").contains("elective_credits")
    expect case.figures() == "4.00 1.00 5.00"
  })
}

test "a pair for an awarded course is elective too" {
  with_case("K+L>U1 M>U1", [("K", 2), ("L", 1), ("M", 4)], case => {
    expect case.electives() == "M awarded U1=4.00+0.00; KL already_awarded U1=3.00+3.00"
    expect case.figures() == "4.00 3.00 7.00"
  })
}

test "a class that doesn't qualify, wasn't passed or has no equivalent gives no elective credit" {
  with_case("K>U1 L>U1 M>U1", [("K", 5), ("L", 3), ("M", 3), ("N", 3)], case => {
    expect list_course(case.office, "U1", min_grade: "C").status() == 204
    for at, grade in ["B", "D", "F", "A"] { case.put_grade(at + 1, grade) }
    expect case.electives() == "K awarded U1=4.00+1.00; L not_qualified U1=3.00"
    expect case.figures() == "4.00 1.00 5.00"
    case.put_grade(2, "C")
    expect case.figures() == "4.00 4.00 8.00"
  })
}

// ## Declined pairs that share a class

test "a declined pair gives nothing if an award has spent one of its classes" {
  with_case("K>U1 K+L>U1", [("K", 5), ("L", 3)], case => {
    expect case.electives() == "K awarded U1=4.00+1.00; KL already_awarded U1=4.00+0.00"
    expect case.figures() == "4.00 1.00 5.00"
  })
}

test "a class that's in two declined trails counts in the first" {
  with_case("K+L>U1 K+M>U1 N>U1", [("K", 2), ("L", 2), ("M", 1), ("N", 4)], case => {
    expect case.electives()
      == "N awarded U1=4.00+0.00; KL already_awarded U1=4.00+4.00; KM already_awarded U1=3.00+0.00"
    expect case.figures() == "4.00 4.00 8.00"
  })
}

test "one lab serves one lecture" {
  with_case("K+X>U1 L+X>U1 M+X>U1 L+Y>U1", [("K", 3), ("L", 3), ("M", 3), ("X", 1)], case => {
    expect case.electives()
      == "KX awarded U1=4.00+0.00; LX already_awarded U1=4.00+0.00; MX already_awarded U1=4.00+0.00"
    expect case.figures() == "4.00 0.00 4.00"
    expect case.outcomes() == [:awarded, :already_awarded, :already_awarded, :awarded]

    expect enter(case.ann, "Y", 1).status() == 201
    expect case.electives()
      == "KX awarded U1=4.00+0.00; LY already_awarded U1=4.00+4.00; MX already_awarded U1=4.00+0.00"
    expect case.figures() == "4.00 4.00 8.00"
  })
}

test "of two declined pairs that share a class, only the first gives elective credit" {
  with_case("N>U1 K+L>U1 K+M>U1", [("N", 4), ("K", 2), ("L", 1), ("M", 1)], case => {
    first = "N awarded U1=4.00+0.00; KL already_awarded U1=3.00+3.00"
    expect case.electives() == "{first}; KM already_awarded U1=3.00+0.00"
    expect case.figures() == "4.00 3.00 7.00"

    accept_all(case.office, "M>U1")
    expect case.electives() == "{first}; M already_awarded U1=1.00+1.00"
    expect case.figures() == "4.00 4.00 8.00"
  })
}

test "declined pairs are ranked by their capped credits, and then by which was entered first" {
  with_case("N>U1 K+L>U1 K+M>U1", [("N", 4), ("K", 3), ("L", 1), ("M", 5)], case => {
    expect case.electives()
      == "N awarded U1=4.00+0.00; KL already_awarded U1=4.00+4.00; KM already_awarded U1=4.00+0.00"
    expect case.figures() == "4.00 4.00 8.00"

    // Now L is entered after M.
    expect case.ann.delete("/courses/3").status() == 204 and enter(case.ann, "L", 1).status() == 201
    expect case.electives()
      == "N awarded U1=4.00+0.00; KM already_awarded U1=4.00+8.00; KL already_awarded U1=4.00+0.00"
    expect case.figures() == "4.00 8.00 12.00"
  })
}

test "a declined pair gives nothing while one of its classes is in a long referral, or is awarded" {
  with_case("M>U1 K+L>U1 K>P P>Q Q>R R>U2", [("K", 2), ("L", 1), ("M", 4)], case => {
    expect case.electives()
      == "M awarded U1=4.00+0.00; K long U2=2.00; KL already_awarded U1=3.00+0.00"
    expect approve(case.prof, case.ann_id, "U2", [1]).status() == 201
    expect case.figures() == "6.00 0.00 6.00"
  })
}

test "a pair gives no elective credit while one of its classes waits for faculty" {
  with_case("K>U1 K>U2", [("K", 5), ("L", 3), ("M", 4)], case => {
    for code in ["U3", "U4"] { expect list_course(case.office, code, 4).status() == 204 }
    accept_all(case.office, "K+L>U3 M>U3 M>U4")
    expect approve(case.prof, case.ann_id, "U3", [3]).status() == 201
    expect case.outcomes() == [:referred, :already_awarded, :awarded]
    expect case.electives().ends_with("K conflicting U2=4.00; KL already_awarded U3=4.00+0.00")
    expect case.figures() == "4.00 0.00 4.00"

    expect approve(case.prof, case.ann_id, "U1", [1]).status() == 201
    expect case.figures() == "8.00 1.00 9.00"
  })
}

// ## Long trails

test "a long trail that faculty haven't approved gives no elective credit, and spends no class" {
  with_case("K>P P>Q Q>R R>U1 M>U1", [("K", 4), ("L", 1), ("M", 4)], case => {
    expect case.electives() == "M awarded U1=4.00+0.00; K already_awarded U1=4.00+0.00"
    expect case.figures() == "4.00 0.00 4.00"

    accept_all(case.office, "K+L>U1")
    expect case.electives() == "M awarded U1=4.00+0.00; KL already_awarded U1=4.00+5.00"
  })
}

test "an approved long trail is elective when a later approval takes its course" {
  with_case("K>R L>R R>S S>T T>U1", [("K", 3), ("L", 2)], case => {
    expect approve(case.prof, case.ann_id, "U1", [1]).status() == 201
    expect case.electives() == "K awarded U1=3.00+0.00; L already_awarded U1=2.00+0.00"

    id = refuse(case.prof, "K", "U1").int_at("id")
    expect approve(case.prof, case.ann_id, "U1", [2]).status() == 201
    expect case.prof.delete("/refusals/{id}").status() == 204
    expect case.electives() == "L awarded U1=2.00+0.00; K already_awarded U1=3.00+3.00"
  })
}

test "a long trail to another course doesn't take away a direct one's elective credit" {
  with_case("K>U1 L>U1 M>U2", [("K", 3), ("L", 5), ("M", 4)], case => {
    expect list_course(case.office, "U1", 3).status() == 204
    expect case.figures() == "7.00 5.00 12.00"
    accept_all(case.office, "L>A A>B B>C C>U2")
    expect case.figures() == "7.00 5.00 12.00"
    expect case.electives()
      == "M awarded U2=4.00+0.00; K awarded U1=3.00+0.00; L already_awarded U1=3.00+5.00"
  })
}

test "a long pair doesn't take away the elective credit of one of its classes" {
  with_case("K>U1 L>U1 L+M>A A>B B>C C>U1", [("K", 4), ("L", 3)], case => {
    expect case.figures() == "4.00 3.00 7.00"
    expect enter(case.ann, "M", 1).status() == 201
    expect case.figures() == "4.00 3.00 7.00"
    expect case.electives()
      == "K awarded U1=4.00+0.00; LM already_awarded U1=4.00+0.00; L already_awarded U1=3.00+3.00"
    expect case.outcomes() == [:awarded, :already_awarded, :already_awarded]
  })
}

test "an approved trail keeps its elective credit when a shorter long one appears" {
  with_case("L>A A>B B>C C>D D>U1 M>E E>F F>G G>U1", [("L", 4), ("M", 4)], case => {
    expect approve(case.prof, case.ann_id, "U1", [1]).status() == 201
    case.put_grade(1, "F")
    expect approve(case.prof, case.ann_id, "U1", [2]).status() == 201
    case.put_grade(1, "A")
    expect case.figures() == "4.00 4.00 8.00"

    accept_all(case.office, "A>C")
    expect case.figures() == "4.00 4.00 8.00"
    expect case.declined() == ["U1=4.00 by [1, 2, 3, 4, 5] null"]
  })
}
