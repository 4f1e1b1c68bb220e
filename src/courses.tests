test "a code has one spelling" {
  typed = each("MATH101", "math 101", " Math-101\t", "MATH\u{a0}101")
  expect Code.read(typed)?.spelling == "MATH101"
}

test "a code can't be blank, long or unprintable" {
  expect Code.read(each("", " - ", "A\u{0}B", "A".repeat(31))) is none
}

test "a stored code reads back as itself" (typed: Text) {
  if Code.read(typed) is some(code) { expect Code.read("{code}") == code }
}

test "a college has one spelling" {
  typed = each("École du Nord", " ÉCOLE  DU\tNORD ", "e\u{301}cole du nord")
  expect College.read(typed)?.spelling == "ÉCOLE DU NORD"
}

test "a stored college reads back as itself" (typed: Text) {
  if College.read(typed) is some(college) { expect College.read("{college}") == college }
}
