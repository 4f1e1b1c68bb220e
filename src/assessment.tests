import ./samples { class, classes, code, rules }

fn describe(offer: Offer) -> Text { "{offer.catalog}={offer.credits} {offer.trail.class_ids()}" }

// Lists the awards, and then the referrals. Each catalog course lists four credits.
fn summary(assessment: Assessment) -> Text {
  referrals = assessment.referrals.map(each => "{each.reason.name} {describe(each.offer)}")
  (assessment.awards.map(describe) + referrals).join("; ")
}

fn outcome(names: Str, equivalents: Str, refused: Str = "") -> Text {
  summary(assess(classes(names), rules(equivalents, refused)))
}

test outcome {
  "", "A>U1", ""                     => ""
  "A", "A>B B>C C>U1", ""            => "U1=3.00 [1]"

  // A pair needs both, and is preferred when it earns more.
  "A", "A+B>U1", ""                  => ""
  "A B", "A+B>U1", ""                => "U1=4.00 [1, 2]"
  "A B", "A>U1 A+B>U1", ""           => "U1=4.00 [1, 2]"

  // A refusal stops every way to its course, and nothing else.
  "A", "A>U1", "A>U1"                => ""
  "A", "A>B B>U1", "A>U1"            => ""
  "A", "A>B B>U1", "B>U1"            => ""
  "A B", "A+B>C C>U1", "B>U1"        => ""
  "A", "A>B B>U1 A>C C>U1", "B>U1"   => "U1=3.00 [1]"
  "A", "A>U1 A>B B>U2", "A>U1"       => "U2=3.00 [1]"

  // A long trail is referred, unless a short one has spent its class or earned as much for its
  // course.
  "A", "A>B B>C C>D D>U1", ""        => "long U1=3.00 [1]"
  "A", "A>B B>C C>D D>U1", "A>U1"    => ""
  "A", "A>B B>C C>D D>U1 A>U2", ""   => "U2=3.00 [1]"
  "A E", "A>B B>C C>D D>U1 E>U1", "" => "U1=3.00 [2]"

  // Two ways to one course agree, and ways to two courses conflict.
  "A", "A>U1 A>B B>U1", ""           => "U1=3.00 [1]"
  "B A", "A>U1 B>U1", ""             => "U1=3.00 [1]"
  "A", "A>U1 A>B B>U2", ""           => "conflicting U1=3.00 [1]; conflicting U2=3.00 [1]"
  "A B", "A>U1 A+B>U2", ""           => "conflicting U2=4.00 [1, 2]; conflicting U1=3.00 [1]"
}

test "a second class isn't spent if the first earns the whole course" {
  taken = [class(1, "A", 4), class(2, "B", 1)]
  expect summary(assess(taken, rules("A+B>U1 A>U1"))) == "U1=4.00 [1]"
}

test "a short trail is awarded, and a long one that would earn more is referred" {
  taken = [class(1, "A", 4), class(2, "E", 1)]
  expect summary(assess(taken, rules("A>B B>C C>D D>U1 E>U1"))) == "U1=1.00 [2]; long U1=4.00 [1]"
}

test "a long pair is referred, though each of its classes is referred alone for that course" {
  referred = outcome("A B", "A>U1 A>U2 B>U1 B>U2 A+B>C C>D D>E E>U1")
  expect referred.ends_with("; long U1=4.00 [1, 2]")
}

test "a crowded list of referrals is abridged, and still takes each class to each course" {
  names = List.filled_by(80, n => "C{n}")
  halves = List.filled_by(80, n => "C{n}>{if n < 40 { "L" } else { "R" }}")
  referrals = assess(classes(names.join(" ")), rules("{halves.join(" ")} L+R>U1 L+R>U2")).referrals
  ways =
    referrals.flat_map(each => each.offer.trail.class_ids().map(id => (id, each.offer.catalog)))

  // Of the 3,200 pairs, the first 1,000 have 13 of the first halves, and each other adds two.
  expect referrals.size == 1_000 + 27 * 2 and Set.of(ways).size == 80 * 2
}

test "nothing is awarded unless every short trail was found" {
  table = rules("A>U1 A>B B>C C>D D>E E>U2")
  expect summary(assess(classes("A"), table, Budget { tries: 3 })) == "unfinished U1=3.00 [1]"
  expect summary(assess(classes("A"), table, Budget { tries: 4 })) == "U1=3.00 [1]"
}

// Each approval is of one class and some steps, and the latest is first.
fn approved(
  names: Str,
  equivalents: Str,
  refused: Str,
  approvals: [(Int, Str, List<Int>)],
) -> Text {
  var table = rules(equivalents, refused)
  table.approvals = approvals.map(((id, name, step_ids)) => {
    Approval { catalog: code(name), class_ids: [id], step_ids }
  })

  summary(assess(classes(names), table))
}

test "an approval grants a long trail, but not one that's refused or gone" {
  expect approved("A", "A>B B>C C>D D>U1", "", [(1, "U1", [1, 2, 3, 4])]) == "U1=3.00 [1]"
  expect approved("A", "A>B B>C C>D D>U1", "C>U1", [(1, "U1", [1, 2, 3, 4])]) == ""
  expect approved("A", "A>B B>C D>U1", "", [(1, "U1", [1, 2, 4, 3])]) == ""
}

test "an approval doesn't pass to another trail if its own is refused" {
  expect approved("A", "A>B B>C C>D D>U1 C>E E>F F>U1", "D>U1", [(1, "U1", [1, 2, 3, 4])])
    == "long U1=3.00 [1]"
}

test "an approval holds even if the search gives up before it reaches that trail" {
  var table = rules("A>B B>C C>D D>U1")
  table.approvals = [Approval { catalog: code("U1"), class_ids: [1], step_ids: [1, 2, 3, 4] }]
  expect summary(assess(classes("A"), table, Budget { tries: 1 })) == "U1=3.00 [1]"
}

test "an approval settles a conflict, and frees the classes that it doesn't spend" {
  expect approved("A B", "A>U1 A>U2 B>U1 B>U2", "", [(1, "U2", [2])]) == "U2=3.00 [1]; U1=3.00 [2]"
  expect approved("A", "A>U1 A>U2", "", [(1, "U2", [2]), (1, "U1", [1])]) == "U2=3.00 [1]"
}
