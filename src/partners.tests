import ./samples { classes, rules }

// The courses that the first class is told to take.
fn named(names: Str, equivalents: Str, refused: Str, budget: Budget = Budget {}) -> Text {
  (taken, table) = (classes(names), rules(equivalents, refused))
  listed = worth_taking(
    taken[..1],
    search.find_trails(taken, table, purpose: :explanations).trails,
    table,
    budget,
  )
  (listed.partners.get(1) else []).map(course => "{course.code}").join(" ")
}

fn advice(names: Str, equivalents: Str, refused: Str) -> Text { named(names, equivalents, refused) }

test advice {
  "A", "A+B>U1 A+C>L A+B>U2 D+A>U2", ""    => "B D"

  // The trail may be long, and its catalog course may be awarded already.
  "A Z", "A+B>L L>M M>N N>O O>U1 Z>U1", "" => "B"

  // No course along the whole trail may be refused for the one that it ends at.
  "A", "A>H H+B>L L>U1", "A>U1"            => ""
  "A", "A>H H+B>L L>U1", "L>U1"            => ""
  "A", "A>H H+B>L L>U1", "A>U2 B>U2 L>U2"  => "B"
  "A", "A+B>L L>U1 L>U2", "A>U1 L>U2"      => ""
  "A", "A>X X>H H+B>U1 A>U2", "X>U1"       => ""

  // Z is refused, but taking O would bring A to the second pair without it.
  "A Z", "A+O>L Z>O L+C>U1", "Z>U1"        => "C"

  // No course can be taken twice, though an equivalent may stand in for one.
  "A", "A+B>L L+B>U1", ""                  => ""
  "A", "A+B>L L+C>M M+C>U1", ""            => ""
  "A", "A+B>L L+A>U1", ""                  => "L"
  "A", "A>B A+B>U1", ""                    => "B"
  "A", "A+B>L L+B>U1 Z>B", ""              => "B"
  "A", "A+B>L L+B>U1 Z>B", "Z>U1"          => ""
  "A", "A+B>L L+B>U1 Y+Z>B", ""            => "B"
  "A", "A+B>L L+C>M M+B>U1 C>B", ""        => ""

  // A has no year, so it can't take a step that has any. The other courses are assumed to.
  "A", "A>H@2020- H+B>U1", ""              => ""
  "A", "A+B>U1@2020- A+C>U1", ""           => "C"
  "A", "A+B>L L>U1@2020-", ""              => ""
  "A", "A+B>L L>U1@2020- L>M M>U1", ""     => "B"
  "A", "A+B>L L+B>U1 L>U1@2020-", ""       => ""
  "A", "A+B>L L+B>U1 Z>B@2020-", ""        => "B"
  "A Z", "Z>B@2020- A+B>L L+C>U1", ""      => "C"
}

test "when the tries run out, a half is only left out if it's refused, untimely or leads nowhere" {
  table = "A+B>L L+B>U1 A+C>M A+D>U2 A+E>N N>U1@2020-"
  expect named("A", table, "D>U2", Budget { tries: 0 }) == "B"
}
