// The grades that a transcript can show.

// A higher rank is a better grade. P is a pass, and W is a withdrawal.
pub table Grade | letter: Str | rank: Int {
  a_plus        | "A+"        | 12
  a             | "A"         | 11
  a_minus       | "A-"        | 10
  b_plus        | "B+"        | 9
  b             | "B"         | 8
  b_minus       | "B-"        | 7
  c_plus        | "C+"        | 6
  c             | "C"         | 5
  c_minus       | "C-"        | 4
  d_plus        | "D+"        | 3
  d             | "D"         | 2
  d_minus       | "D-"        | 1
  f             | "F"         | 0
  w             | "W"         | 0
  p             | "P"         | 5
}

pub Grade is Shown {
  fn text(self) -> Text { @letter }
}

pub Grade is FromText {
  misfit = "must be a grade from A+ to D-, or F, W or P"

  fn read(text: Str) -> Grade? { Grade.all.first_where(grade => grade.letter == text) }
}

// The least that a catalog course accepts.
pub type Minimum = Grade where it is not (:f | :w | :p), "must be a grade from A+ to D-"

pub fn meets(grade: Grade?, minimum: Grade?) -> Bool {
  needed = minimum else return true
  grade is some(earned) and earned.rank >= needed.rank
}
