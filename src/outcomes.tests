import ./samples { classes, course, rules }
import ./search { Budget }

fn explained(names: Str, equivalents: Str, refused: Str, budget: Budget = Budget {}) -> Outcomes {
  (taken, table) = (classes(names), rules(equivalents, refused))
  explain(taken, assessment.assess(taken, table, budget), [], table, budget)
}

fn names_of(outcomes: Outcomes) -> Text {
  outcomes.by_class.keys().sorted().map(id => outcomes.by_class[id].name).join(" ")
}

fn outcome(names: Str, equivalents: Str, refused: Str) -> Text {
  names_of(explained(names, equivalents, refused))
}

test outcome {
  "A B C", "A>U1 B>U1 C>D", ""         => "awarded already_awarded no_equivalent"
  "A B", "A>U1 A+B>U2", ""             => "referred referred"
  "A B", "A>U1 A>C C>D D>E E+B>U2", "" => "awarded partner_spent"
  "A B", "A+B>U1", "A>U1"              => "refused refused"
  "A", "A>B A>C B+C>U1", ""            => "needs_partner"
  "A B", "A+B>L L+C>U1 A>C", ""        => "needs_partner needs_partner"
  "A B", "A+B>L A+B>R L+R>U1", ""      => "needs_partner needs_partner"
  "A B", "A+B>C", ""                   => "no_equivalent no_equivalent"
}

test "a class gets the first outcome that applies, even if its best trail has a later one" {
  outcomes = explained("A B C", "A>U3 B>U1 C>U1 A>D D>E E>F F+C>U2", "")
  expect names_of(outcomes) == "awarded awarded already_awarded"
}

test "a class that earns nothing is shown its best trail, or the course that it lacks" {
  outcomes = explained("A C", "A>B B>U1 C>D E+D>U2 A+F>U3", "A>U1")
  expect outcomes.declined.map(each => each.offer.trail.steps.map(step => step.id)) == [[1, 2]]
  expect outcomes.partners.keys() == [2] and outcomes.partners[2] == [course("E")]
}

test "a class that wasn't passed doesn't wait for a search that didn't finish" {
  (taken, table) = (classes("A"), rules("A>B B>C C>U1"))
  failed = Class { ..samples.class(2, "B"), grade: :f }
  outcomes =
    explain(taken + [failed], assessment.assess(taken, table, Budget { tries: 1 }), [], table)
  expect names_of(outcomes) == "unfinished not_passed"
}

test "a class isn't turned down by a search that didn't finish" {
  outcomes = explained("A B", "A>U1 B>C C>D D>E E>F F>U2", "", Budget { tries: 4 })
  expect names_of(outcomes) == "awarded unfinished"
}

test "trails that years rule out don't use up the search for those that qualify" {
  table = "A>U1 B>U2@2020- B>C@2020- C>D D>E E>F F>G G>U3 Z>Y@2020- Y>X X>W W>U3"
  outcomes = explained("A B Z", table, "", Budget { tries: 6 })
  expect names_of(outcomes) == "awarded not_qualified unfinished"
}

test "a class that takes too long to explain is unfinished, and the others are as they were" {
  // Only the last of A's three goals is open to it, and Z's goal comes after those.
  table = "K>U1 A+B>L L>M M>N N>O O>P P>Q Q>U1 Q>U2 Q>U3 Z+Y>U3"
  exact = explained("K A Z", table, "L>U1 M>U2")
  expect names_of(exact) == "awarded needs_partner needs_partner"

  hurried = explained("K A Z", table, "L>U1 M>U2", Budget { looks: 8 })
  expect names_of(hurried) == "awarded unfinished needs_partner"
  expect hurried.partners.keys() == [3] and hurried.partners[3] == exact.partners[3]
}

test "refusals count against the search for what years rule out, and not against awards" {
  (table, refused) = ("K>U1 A>H@2000- H>U1 H>U2 H>U3", "H>U1 H>U2 H>U3 K>U2 K>U3")
  expect outcome("K A", table, refused) == "awarded refused"
  expect names_of(explained("K A", table, refused, Budget { looks: 30 })) == "awarded unfinished"
}

test "a class whose year keeps it from the catalog costs nothing for each refusal" {
  outcomes = explained("A", "A+B>L L>U1@2000- L>U2@2000-", "L>U2", Budget { looks: 1 })
  expect names_of(outcomes) == "no_equivalent"
}

test "a class that misses one step twice has one entry for it" {
  taken = [samples.class(1, "A", 1), samples.class(2, "B", 1), samples.class(3, "C", 1)]
  table = rules("A>H@2020- H+B>A H+C>U1")
  declined = explain(taken, assessment.assess(taken, table), [], table).declined
  expect declined.map(each => each.offer.trail.step_ids()) == [[1, 2, 1, 3]]
  expect declined[0].unmet()
    == [1, 2].map(class_id => Unmet { class_id, condition: :year, step_id: 1 })
}
