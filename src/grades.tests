fn named(letter: Str) -> Grade { Grade.read(letter) else panic("that's a grade") }

// Every grade that's enough for this minimum.
fn enough_for(minimum: Str) -> Text {
  Grade.all.filter(grade => meets(grade, named(minimum))).map(grade => grade.letter).join(" ")
}

test enough_for {
  "A+" => "A+"
  "B"  => "A+ A A- B+ B"
  "C+" => "A+ A A- B+ B B- C+"
  "C"  => "A+ A A- B+ B B- C+ C P"
  "D-" => "A+ A A- B+ B B- C+ C C- D+ D D- P"
}

test "a missing grade fails any minimum" {
  expect not meets(none, named("D-")) and meets(none, none)
}
