// What it means for classes to lead to a course. Only claims use this, so it's never built.
import ./courses { Class, Course }
import ./trails { Equivalent, Target }

// A tree with a class at each leaf. A branch feeds exactly one equivalent, so nothing in it can be
// used twice or lead nowhere.
pub spec type Derivation =
  | taught(Class)
  | followed(Derivation, Frozen<Equivalent>)
  | joined(Derivation, Derivation, Frozen<Equivalent>)

// Each equivalent needs just the courses that its branches end at.
pub spec fn Derivation.joins_up(self) -> Bool {
  match self {
    :taught(_) => true
    :followed(from, step) => from.joins_up() and from.ends_at(step.first) and step.second is none
    :joined(left, right, step) => left.joins_up()
      and left.ends_at(step.first)
      and right.joins_up()
      and step.second is some(second)
      and right.ends_at(second)
  }
}

pub spec fn Derivation.end(self) -> Target {
  match self {
    :taught(class) => :course(class.course)
    :followed(_, step) | :joined(_, _, step) => step.to
  }
}

spec fn Derivation.ends_at(self, course: Course) -> Bool { @end() == :course(course) }

pub spec fn Derivation.classes(self) -> [Class] {
  match self {
    :taught(class) => [class]
    :followed(from, _) => from.classes()
    :joined(left, right, _) => left.classes() + right.classes()
  }
}

pub spec fn Derivation.steps(self) -> [Frozen<Equivalent>] {
  match self {
    :taught(_) => []
    :followed(from, step) => from.steps() + [step]
    :joined(left, right, step) => left.steps() + right.steps() + [step]
  }
}

// The most equivalents between any one class and the end.
pub spec fn Derivation.length(self) -> Int {
  claim result >= 0

  match self {
    :taught(_) => 0
    :followed(from, _) => from.length() + 1
    :joined(left, right, _) => max(left.length(), right.length()) + 1
  }
}
